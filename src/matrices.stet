// Reads what's between a pair of tall brackets.
import ./formula { Fence }
import ./piece { Piece }
import ./reader
import ./region { Region }

pub fn read_bracketed(edit region: Region, brackets: Piece, fence: Fence) -> Piece {
  inside = reader.read_baseline(region.remove_contents(brackets, brackets.area))
    else fail brackets.as_stray()
  Piece {
    ..brackets,
    kind: :part(:group(fence, inside.row(), fence)),
    head: brackets.area.on_line(inside.line),
  }
}
