// Reads what's under a root sign, and the index in its crook.
import ../formula { Form }
import ../geometry { Area }
import ./baseline { Base }
import ./neighbors
import ./piece { Kind, Piece }
import ./reader
import ./region { Region }

// Takes what's under the roof out of the region, and returns the root.
pub fn read_roofed(edit region: Region, sign: Piece, roof: Area) -> Piece {
  // A subscript or a denominator may hang below the foot of the sign.
  floor = roof.on_line(sign.start().line)
  var under = roof.union(region.stretch(floor, :below))
  if region.may_have_rows {
    refuse_if_hanging(region, sign, under)
    under = roof.union(floor)
  }

  inside =
    reader.read_baseline(region.remove_contents(sign, under)) else fail sign.problem(:empty_root)
  area = sign.area.union(under)
  Piece { ..sign, kind: :part(:root([], inside.row())), area, head: area.on_line(inside.line) }
}

// In a matrix, what's below the foot is the next row. Fails if it could be in the root as well.
fn refuse_if_hanging(region: Region, sign: Piece, under: Area) {
  contents =
    region.pieces.filter(piece => piece.area.meets(under) and piece.start() != sign.start())
  hanging = contents.first_where(piece => piece.area.top > sign.line()) else return
  if not contents.all(piece => under.holds(piece.area)) { return }

  // Trying those with tall brackets in them would double the time at each level.
  if not contents.any(piece => piece.kind is :tall_brackets(_)) {
    _ = reader.read_region(contents) catch _ { return }
  }

  fail hanging.as_script_or_row(sign)
}

pub fn awaits_index(piece: Piece) -> Bool { piece.kind is :root_sign([]) | :part(:root([], _)) }

// Where a root's index can be, once all that's under its roof has been taken away.
pub fn crook(root: Piece) -> Area {
  foot = root.start().line
  Area { ..root.area, top: min(root.area.top, foot - 1), bottom: foot }
}

pub fn read_indexes(edit region: Region) {
  claim if succeeds and not (old region).pieces.is_empty() { not region.pieces.is_empty() }

  roots = region.pieces.filter(awaits_index)
  for root in roots {
    // In a matrix, what's above a sign with no roof is the previous row.
    if not region.has(root) or (region.may_have_rows and root.kind is :root_sign(_)) { continue }
    pieces = remove_index(edit region, root)
    if pieces.is_empty() { continue }

    index = reader.read_region(pieces)
    kind: Kind = if root.kind is :part(:root(_, radicand)) {
      :part(:root(index, radicand))
    } else {
      :root_sign(index)
    }

    region.replace(root, [Piece { ..root, kind, area: root.area_with(pieces) }])
  }
}

// An index may also end just left of the sign, unless that puts it on the baseline.
pub fn can_end_index(piece: Piece, root: Piece) -> Bool {
  corner = Area(root.start().moved(down: -1, right: -1))
  is_at_corner = piece.area.meets(corner) and piece.line() < root.line()
  (is_at_corner or piece.area.meets(crook(root)))
    and piece.class() is some(:number | :letter | :name)
}

// The leftmost roofed root in the area whose inside hasn't been read.
pub fn first_roofed(region: Region, area: Area) -> Piece? {
  radicals = region.pieces.filter(piece => piece.kind is :radical(_) and area.holds(piece.area))
  radicals.min_by(piece => piece.area.left)
}

// The pieces that stand where such a root would have its index, in reading order.
pub fn possible_index(region: Region, root: Piece) -> List<Piece> {
  :radical(roof) = root.kind else panic("the piece isn't a roofed sign")
  sign = Piece { ..root, area: Area { ..root.area, right: roof.left } }
  last = region.pieces.first_where(piece => can_end_index(piece, sign)) else return []
  joined_to(region, last, Area { ..last.head, left: 0, right: roof.left })
}

// Only what's in `room` counts, since the root's own area covers the spaces in its index.
fn joined_to(region: Region, last: Piece, room: Area) -> List<Piece> {
  var line = Region { pieces: region.pieces.filter(piece => room.holds(piece.area)) }
  neighbors.remove_cluster(edit line, last.area, _ => true)
}

// An index is one line tall.
fn remove_index(edit region: Region, root: Piece) -> List<Piece> {
  last = region.pieces.first_where(piece => can_end_index(piece, root)) else return []
  if last.line() >= root.line() { fail last.problem(:index_or_factor(root.located())) }

  room = Area { ..last.head, left: 0, right: root.area.right }
  if not room.holds(last.area) { fail last.problem(:sticks_out(last.name(), root.located())) }
  index = joined_to(region, last, room)

  // An equation isn't an index. It has the root in a subscript.
  if index.any(piece => piece.class() == :relation) { return [] }
  for piece in index { region.replace(piece, []) }
  for piece in index { neighbors.refuse_if_contested(region, piece, root) }
  if not index[0].starts_term() { fail index[0].as_stray() }
  index
}

// A sign with no roof covers the one term that follows it.
pub fn apply_bare_signs(take terms: List<Base>) -> List<Base> {
  var done = List<Base>()
  while terms.pop() is some(term) {
    if term.piece.kind is :root_sign(_) {
      radicand = done.pop() else fail term.piece.problem(:empty_root)
      done.push(bare_root(term.piece, radicand))
    } else {
      done.push(term)
    }
  }

  done.reverse()
  done
}

fn bare_root(sign: Piece, radicand: Base) -> Base {
  :root_sign(index) = sign.kind else panic("the piece isn't a root sign")
  covered = radicand.piece
  if not (covered.starts_term() and covered.ends_term()) { fail sign.problem(:empty_root) }
  if radicand.raised is [exponent, ..] { fail exponent.as_ambiguous(covered, sign.located()) }

  area = sign.area.union(radicand.area())
  form = Form.root(index, radicand.nodes())
  Base { piece: Piece { ..sign, kind: :part(form), area } }
}
