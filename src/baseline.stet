// Finds the main baseline of a region, and reads along it.
import ./formula { Row }
import ./piece { Piece }

// The main baseline is the line of the leftmost piece, since nothing to its left could own it.
pub fn arrange(take pieces: List<Piece>) -> Row {
  pieces.sort_by(piece => piece.reading_order())
  line = pieces.first()?.line() else return []
  if pieces.first_where(piece => piece.line() != line) is some(stray) { fail stray.as_stray() }
  pieces.flat_map(piece => piece.nodes())
}
