// Decides whether a run of dashes is a fraction bar or a minus sign.
import ../geometry { Area, Position }
import ../vocabulary
import ./overhangs
import ./piece { Piece }
import ./reader
import ./region { Region, Side }
import ./roots

// Two can stand together, as in "5--3". A longer run is a bar that has lost one of its parts.
pub const most_minus_signs = 2

spec fn has_piece_on(pieces: [Piece], line: Int, bar: Area) -> Bool {
  any piece in pieces {
    piece.area.top <= line < piece.area.bottom
      and (piece.area.bottom <= bar.top or bar.top < piece.area.top)
      and piece.area.left < bar.right
      and bar.left < piece.area.right
  }
}

pub fn is_bar(region: Region, piece: Piece) -> Bool {
  if piece.kind is not :dashes { return false }
  bar = piece.area
  has_material_on(region, bar.top - 1, bar) and has_material_on(region, bar.bottom, bar)
}

// A root or a pair of brackets that surrounds the dashes is neither above nor below them.
fn has_material_on(region: Region, line: Int, bar: Area) -> Bool {
  region.pieces.any(
    piece => piece.area.meets(bar.on_line(line)) and not piece.area.has_line(bar.top)
  )
}

// The bar that has a roofed root in its numerator, and is exactly as long as it.
pub fn fitted_bar(region: Region, root: Piece) -> Piece? {
  region.pieces.first_where(
    piece => piece.area == root.area.on_line(piece.line())
      and is_bar(region, piece)
      and region.stretch(piece.area, :above).holds(root.area)
  )
}

pub fn fits_its_root(region: Region, bar: Piece) -> Bool {
  root = roots.first_roofed(region, region.stretch(bar.area, :above)) else return false
  fitted_bar(region, root)?.start() == bar.start()
}

// If the dashes are a bar, takes its parts out of the region and returns the fraction.
pub fn read_fraction(edit region: Region, dashes: Piece) -> Piece? {
  // Dashes become a bar only if something is typed directly above them, and directly below.
  claim if succeeds and result is not none {
    has_piece_on((old region).pieces, dashes.area.top - 1, dashes.area)
      and has_piece_on((old region).pieces, dashes.area.bottom, dashes.area)
  }

  // No fraction has an empty numerator or denominator.
  claim if succeeds and result is some(made) {
    made.kind is :part(:fraction(over, under)) and not over.is_empty() and not under.is_empty()
  }

  if not is_bar(region, dashes) { return none }
  if region.may_have_rows and dashes.ink.size == 1 and is_sign_in_matrix(region, dashes) {
    return none
  }

  above = region.stretch(dashes.area, :above)
  below = region.stretch(dashes.area, :below)

  // What's on one side may be just a sum's sign, which stays out of the fraction.
  if above == dashes.area or below == dashes.area { return none }

  has_root_above = roots.first_roofed(region, above) is not none
  upper = overhangs.remove(edit region, dashes, above)
  lower: List<Piece> = if has_root_above {
    overhangs.remove(edit region, dashes, below)
  } else {
    []
  }

  numerator = reader.read_region(remove_part(edit region, dashes, above) + upper)
  denominator = reader.read_region(remove_part(edit region, dashes, below) + lower)
  var fraction = Piece {
    ..dashes,
    kind: :part(:fraction(numerator, denominator)),
    area: above.union(below),
  }

  fraction.area = overhangs.area_with(region, fraction, upper + lower)
  fraction
}

// In a matrix, a minus sign also has material above and below it: the other rows.
fn is_sign_in_matrix(region: Region, dash: Piece) -> Bool {
  at = dash.start()
  is_between_terms =
    Side.all.all(side => region.piece_at(at.moved(down: side.step))?.starts_term() == true)
  touching = region.piece_at(at.moved(right: 1))
  if not is_between_terms or touching?.class() == :number { return true }

  before = region.piece_at(at.moved(right: -1)) else region.piece_at(at.moved(right: -2))
  after = touching else region.piece_at(at.moved(right: 2))
  if after?.starts_term() == true and (touching is not none or before?.ends_term() == true) {
    // A bar has to be as wide as its parts, so a wider neighbor settles it.
    if Side.all.any(side => is_wider_than_dash(region, at.moved(down: side.step))) { return true }
    fail dash.problem(:sign_or_bar)
  }

  false
}

fn is_wider_than_dash(region: Region, at: Position) -> Bool {
  [-1, 1].any(step => region.has_material(Area(at.moved(right: step))))
}

fn remove_part(edit region: Region, bar: Piece, area: Area) -> List<Piece> {
  part = Region { pieces: region.remove_contents(bar, area) }
  if part.pieces.is_empty() { fail bar.problem(:not_a_bar) }
  for piece in part.pieces {
    if piece.area.width() == bar.area.width() and is_bar(part, piece) {
      fail bar.problem(:equal_bars(piece.located()))
    }
  }

  part.pieces
}

pub fn minus_signs(dashes: Piece) -> List<Piece> {
  if dashes.ink.size > most_minus_signs { fail dashes.problem(:not_a_bar) }
  dashes.ink.map(at => Piece(:part(:symbol(vocabulary.known("−"))), [at], Area(at)))
}
