// A root's index may stick out past the left end of its fraction's bar.
//
//    n+1 _
//      \/x
//      ---
//       2
import ../geometry { Area }
import ./fractions
import ./limits
import ./piece { Piece }
import ./region { Region, Side }
import ./roots

// Removes the pieces of an index that stick out of `part`, unless a neighbor could have them.
// `part` is the bar's line and one side of it.
pub fn remove(edit region: Region, bar: Piece, part: Area) -> List<Piece> {
  root = roots.first_roofed(region, part) else return []
  outside = roots.possible_index(region, root).filter(piece => not part.holds(piece.area))

  // A neighbor's bar, which hasn't been read yet, looks like a minus sign in the index.
  other_bar = outside.find_last_where(piece => fractions.is_bar(region, piece))
  overhang = if other_bar is some(at) { outside[at + 1..] } else { outside[..] }
  first = overhang.first() else return []
  area = first.area_with(overhang)
  if not first.starts_term() or is_limit(region, bar, area) { return [] }

  // A bar that just fits its root doesn't show whether the index was meant to be left out.
  is_exact = fractions.fits_its_root(region, bar)
  if script_before(region, bar, part, area) is some(script) {
    if is_exact and script.is_touching { fail first.as_ambiguous(script.owner, root.located()) }
    if script.is_touching or not (is_exact or reads_as_exact(region, bar, root)) { return [] }
  }

  if touches_neighbor(region, bar, part, area) { return [] }
  if region.may_have_rows and touches_line_above(region, part, area) {
    if is_exact { fail first.as_ambiguous(root, "another row of a matrix") }
    return []
  }

  region.remove_where(piece => area.holds(piece.area))
}

// A fraction covers the columns of its overhangs, unless something else stands in them.
pub fn area_with(region: Region, fraction: Piece, overhangs: [Piece]) -> Area {
  area = fraction.area_with(overhangs)
  margin = Area { ..area, right: fraction.area.left }
  if overhangs.is_empty() or region.has_material(margin) { fraction.area } else { area }
}

// A dash more at each end of an exact bar mustn't change the answer. Such a bar reaches under the
// end of the root's index, so the rest of the index comes with it.
fn reads_as_exact(region: Region, bar: Piece, root: Piece) -> Bool {
  top = roots.first_roofed(region, region.stretch(bar.area, :above)) else return false
  top.area.left == bar.area.left + 1
    and top.area.right == bar.area.right - 1
    and root.area.left > bar.area.left
}

fn is_limit(region: Region, bar: Piece, overhang: Area) -> Bool {
  region.pieces.any(
    sign => sign.awaits_limits()
      and sign.area.has_line(bar.line())
      and Side.all.any(side => limits.limit_zone(sign, side).meets(overhang))
  )
}

data NeighborScript { owner: Piece, is_touching: Bool }

// The script, of a part on the bar's line, that the overhang could start or continue.
fn script_before(region: Region, bar: Piece, part: Area, overhang: Area) -> NeighborScript? {
  bases = region.pieces.filter(
    piece => piece.area.has_line(bar.line())
      and piece.area.right <= overhang.left
      and piece.may_own_script()
  )
  base = try bases.max_by(piece => piece.area.right)
  if overhang.covers_corner_of(base.area) {
    return NeighborScript { owner: base, is_touching: true }
  }

  // A script starts at its owner's corner, and may have single spaces inside it.
  between = Area { ..part, left: base.area.right, right: overhang.left }
  script = region.pieces.filter(piece => piece.area.meets(between) and piece.line() != bar.line())
  var last_start = between.left  // The last column that its next piece could start in.
  for piece in script.sorted_by(each => each.area.left) {
    if piece.area.left <= last_start { last_start = max(last_start, piece.area.right + 1) }
  }

  if script.is_empty() or last_start < overhang.left { return none }
  NeighborScript { owner: base, is_touching: last_start > overhang.left }
}

// Symbols on the bar's line don't count, and nor does what's above the fraction.
fn touches_neighbor(region: Region, bar: Piece, part: Area, overhang: Area) -> Bool {
  top = max(overhang.top - 1, part.top)
  around = Area { top, bottom: overhang.bottom + 1, left: overhang.left - 1, right: part.left }
  region.pieces.any(piece => {
    if not piece.area.meets(around) or overhang.holds(piece.area) { return false }
    piece.area != piece.area.on_line(bar.line()) or fractions.is_bar(region, piece)
  })
}

fn touches_line_above(region: Region, part: Area, overhang: Area) -> Bool {
  above = Area { ..overhang, left: overhang.left - 1, right: part.left }.on_line(overhang.top - 1)
  overhang.top == part.top and region.has_material(above)
}
