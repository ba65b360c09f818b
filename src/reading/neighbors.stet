// Limits and indexes have no bar or roof to show how far they reach. They go by what touches what.
import ../geometry { Area }
import ./piece { Piece }
import ./region { Region }

// Removes the pieces in `start`, and all the allowed ones that are joined to them, and returns them
// in reading order.
pub fn remove_cluster(
  edit region: Region,
  start: Area,
  is_allowed: fn(Piece) -> Bool,
) -> List<Piece> {
  var cluster = region.remove_where(piece => is_allowed(piece) and piece.area.meets(start))
  var next = 0
  while next < cluster.size {
    joined = region.pieces.filter(
      piece => is_allowed(piece) and are_joined(region, cluster, cluster[next], piece)
    )
    for piece in joined { region.replace(piece, []) }
    cluster.append(joined)
    next += 1
  }

  cluster.sorted_by(piece => piece.reading_order())
}

// Pieces are joined if they touch, or if one space parts a term from its operator.
fn are_joined(region: Region, taken: [Piece], left: Piece, right: Piece) -> Bool {
  if right.area.left < left.area.left { return are_joined(region, taken, right, left) }
  gap = right.area.left - left.area.right
  if gap > 1 or not left.area.is_within_a_line_of(right.area) { return false }
  if gap <= 0 or not (left.ends_term() or closes_modulus(region, taken, left)) { return true }

  if right.class() != :sign { return not right.starts_term() }

  // A sign that touches what follows it, as in "n -x", starts a term of its own.
  after = Area(right.start().moved(right: right.area.width()))
  not region.has_material(after) and not taken.any(piece => piece.area.meets(after))
}

fn closes_modulus(region: Region, taken: [Piece], upright: Piece) -> Bool {
  if upright.kind is not :upright { return false }
  earlier = (region.pieces + taken).count(
    piece => piece.kind is :upright
      and piece.line() == upright.line()
      and piece.area.left < upright.area.left
  )
  earlier % 2 == 1
}

// Fails if a part on `owner`'s baseline could have `piece` in its exponent or its subscript.
pub fn refuse_if_contested(region: Region, piece: Piece, owner: Piece) {
  var reached = piece.area
  loop {
    rival = region.pieces.first_where(
      other => other.line() == owner.line()
        and other.start() != owner.start()
        and other.takes_scripts()
        and reached.covers_corner_of(other.area)
    )
    if rival is some(base) { fail piece.as_ambiguous(base, owner.located()) }

    // The piece may also be the end of a longer script.
    before = region.pieces.first_where(
      other => not other.area.has_line(owner.line())
        and other.area.right == reached.left
        and reached.covers_corner_of(other.area)
    )
    reached = before?.area else return
  }
}
