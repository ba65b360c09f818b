// Reads combinations and permutations, which are the only symbols with a raised part on their left.
//
//    n        5
//     C        P
//      r        2
import ../formula { Form }
import ../geometry { Area, Position }
import ./matrices
import ./neighbors
import ./piece { Piece }
import ./reader
import ./region { Region, Side }

pub fn read_all(edit region: Region, except: Set<Position>) {
  claim if succeeds and not (old region).pieces.is_empty() { not region.pieces.is_empty() }

  letters = region.pieces.filter(piece => is_letter(piece) and not except.has(piece.start()))
  for letter in letters.sorted_by(piece => piece.reading_order()) {
    if region.has(letter) and is_selection(region, letter) { read_one(edit region, letter) }
  }
}

pub fn is_letter(piece: Piece) -> Bool {
  piece.kind is :part(:symbol(symbol)) and symbol.shown is "C" | "P"
}

fn upper_left(letter: Piece) -> Area { Area(letter.start().moved(down: -1, right: -1)) }
fn lower_right(letter: Piece) -> Area { Area(letter.start().moved(down: 1, right: 1)) }

pub fn is_selection(region: Region, letter: Piece) -> Bool {
  is_letter(letter)
    and [upper_left(letter), lower_right(letter)].all(
      corner => region.has_substance(corner)
        and is_clear(region, letter, corner.on_line(letter.line()))
    )
}

// The comma that ends an entry may be over its lower part, unless there are rows close enough to be
// what's at the corners.
fn is_clear(region: Region, letter: Piece, beside: Area) -> Bool {
  if not region.has_material(beside) { return true }
  beside.left == letter.area.right
    and not region.has_substance(beside)
    and not Side.all.any(
      side => region.has_material(letter.head.on_line(letter.line() + side.step))
    )
}

fn read_one(edit region: Region, letter: Piece) {
  claim if succeeds { not region.pieces.is_empty() }

  :part(:symbol(symbol)) = letter.kind else panic("the piece isn't a letter")
  line = letter.line()
  total = remove_total(edit region, letter)
  chosen = neighbors.remove_cluster(
    edit region,
    lower_right(letter),
    piece => piece.area == piece.area.on_line(line + 1) and piece.area.left >= letter.area.right,
  )
  if is_subscript(region, letter, total) {
    region.pieces.append(total + chosen)
    return
  }

  if total.is_empty() or chosen.is_empty() { fail letter.as_stray() }
  for piece in total + chosen { neighbors.refuse_if_contested(region, piece, letter) }

  form = Form.selection(symbol, reader.read_region(total), reader.read_region(chosen))
  region.replace(letter, [
    Piece { ..letter, kind: :part(form), area: letter.area_with(total + chosen) },
  ])
}

pub fn remove_total(edit region: Region, letter: Piece) -> List<Piece> {
  corner = upper_left(letter)
  neighbors.remove_cluster(
    edit region,
    corner,
    piece => piece.area == piece.area.on_line(corner.top) and piece.area.right <= corner.right,
  )
}

// A subscript has a neighbor on its upper left too. But an equation isn't a total, and a selection
// doesn't reach down to the main baseline.
fn is_subscript(region: Region, letter: Piece, total: [Piece]) -> Bool {
  first = region.pieces.min_by(piece => piece.reading_order()) else return false
  total.any(piece => piece.class() == :relation)
    or (first.line() == letter.line() + 1 and not matrices.is_tall_matrix(first))
}
