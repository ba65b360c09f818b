// Reads the limits of sums, products, integrals and "lim". They may be over and under the sign, or
// at its right-hand corners.
import ../formula { Form, Node, Row }
import ../geometry { Area }
import ../problem { Problem }
import ../vocabulary
import ./baseline { Baseline }
import ./cut_limits
import ./matrices
import ./neighbors
import ./piece { Piece }
import ./reader
import ./region { Region, Side }
import ./roots

pub fn read_all(edit region: Region) {
  claim if succeeds and not (old region).pieces.is_empty() { not region.pieces.is_empty() }

  signs = region.pieces.filter(piece => piece.awaits_limits())
  for typed in signs.sorted_by(piece => piece.reading_order()) {
    sign = Piece { ..typed, head: typed.area.on_line(line_of(region, typed)) }
    :part(:symbol(symbol)) = sign.kind else panic("only a symbol awaits limits")
    upper = remove_limit(edit region, sign, :above)
    lower = remove_limit(edit region, sign, :below)
    form = Form.operation(symbol, read_limit(lower, sign), read_limit(upper, sign)) catch problem {
      fail cut_by_fraction(region, sign, :operation(symbol, nodes_of(lower), nodes_of(upper)))
        else problem
    }

    if lower.is_empty() and not upper.is_empty() { refuse_if_slipped(region, sign) }

    area = sign.area_with(upper + lower)
    region.replace(sign, [Piece { ..sign, kind: :part(form), area }])
  }
}

// A limit such as "x ->" may be unreadable because a fraction has the rest of it, which makes a
// better report.
fn cut_by_fraction(region: Region, sign: Piece, unfinished: Form) -> Problem? {
  cut_limits.find(nodes_of(region.pieces) + [Node { form: unfinished, ink: sign.ink }])
}

fn nodes_of(pieces: [Piece]) -> Row {
  pieces.filter(piece => piece.kind is :part(_)).map(piece => piece.node())
}

// A drawn integral has room for limits beside its two ends, so those lines aren't its baseline.
fn body(sign: Piece) -> Area {
  area = sign.area
  has_ends = sign.class() == :integral and area.bottom - area.top >= 3
  if has_ends { Area { ..area, top: area.top + 1, bottom: area.bottom - 1 } } else { area }
}

// A sign that's several lines tall stands on the line of the term after it.
fn line_of(region: Region, sign: Piece) -> Int {
  lines = body(sign)
  if lines.bottom - lines.top == 1 { return lines.top }
  beside =
    region.pieces.filter(piece => piece.area.left >= lines.right and lines.has_line(piece.line()))
  term = beside.min_by(piece => piece.reading_order()) else return sign.line()

  if not matrices.is_tall_matrix(term) { return term.line() }

  // A matrix hasn't been given its line yet, so its first row counts only if the rest is on that.
  rest = region.pieces.filter(
    piece => piece.start() != sign.start() and not matrices.is_tall_matrix(piece)
  )
  [sign.line(), term.line()].first_where(line => rest.any(piece => piece.line() == line))
    else sign.line()
}

// Where a limit usually has some of its characters.
pub fn limit_zone(sign: Piece, side: Side) -> Area {
  right = sign.area.right + if body(sign) == sign.area { 1 } else { 2 }
  match side {
    :above => Area { ..sign.area, top: sign.area.top - 1, bottom: body(sign).top, right }
    :below => Area { ..sign.area, top: body(sign).bottom, bottom: sign.area.bottom + 1, right }
  }
}

// A limit at a corner stands a line further out if its own script comes between.
pub fn limit_start(region: Region, sign: Piece, side: Side) -> Area {
  zone = limit_zone(sign, side)
  script = Area { ..zone, left: zone.right, right: zone.right + 1 }
  if region.has_material(zone) or not region.has_substance(script) { return zone }
  Area { ..zone, top: zone.top + side.step, bottom: zone.bottom + side.step }
}

fn remove_limit(edit region: Region, sign: Piece, side: Side) -> List<Piece> {
  start = limit_start(region, sign, side)

  // Under a word, a limit such as "x, y" would have more than its comma in line.
  if sign.class() == :limit and not region.has_substance(start) { return [] }

  limit = neighbors.remove_cluster(edit region, start, piece => match side {
    :above => piece.area.bottom <= body(sign).top
    :below => piece.area.top >= body(sign).bottom
  })

  if limit.is_empty() { return limit }

  refuse_if_shared(region, limit, sign, side)
  for index, piece in limit {
    if piece.awaits_limits() { fail piece.as_stray() }
    if not is_needed(limit, index, sign) { neighbors.refuse_if_contested(region, piece, sign) }
  }

  limit
}

fn read_limit(limit: [Piece], sign: Piece) -> Row {
  baseline = reader.read_baseline(limit) else return []
  refuse_if_script(baseline, sign)
  for base in baseline.bases.first_items(1) + baseline.bases.last_items(1) {
    if base.piece.class() == :relation { fail base.piece.as_stray() }
  }

  baseline.row()
}

// If a limit's baseline is some way off and has nothing in line with the sign, it may be an outer
// baseline, which has the sign and its true limit in a script.
fn refuse_if_script(limit: Baseline, sign: Piece) {
  last = limit.bases.last_where(base => base.piece.area.left <= sign.area.right) else return
  if last.piece.area.right <= sign.area.left
      and not last.piece.head.is_within_a_line_of(sign.area) {
    fail sign.as_ambiguous(last.piece, "the main baseline")
  }
}

// A word with something over it, but nothing under or after it, is a subscript that's out of place.
fn refuse_if_slipped(region: Region, sign: Piece) {
  is_word = sign.area == sign.head and sign.area.width() > 1
  has_term = region.pieces.any(
    piece => piece.area.has_line(sign.line()) and piece.area.left >= sign.area.right
  )
  if is_word and not has_term { fail sign.as_stray() }
}

fn refuse_if_shared(region: Region, limit: [Piece], sign: Piece, side: Side) {
  for other in region.pieces {
    if not (other.awaits_limits() or roots.awaits_index(other)) or other.start() == sign.start() {
      continue
    }

    zone = if other.awaits_limits() { limit_zone(other, side) } else { roots.crook(other) }
    if limit.first_where(piece => piece.area.meets(zone)) is some(piece) {
      fail piece.as_ambiguous(sign, other.located())
    }
  }
}

// A limit such as "x -> 0" can't spare any of its pieces for a neighbor's script.
fn is_needed(limit: [Piece], index: Int, sign: Piece) -> Bool {
  // As a plain name, a later "max" could end a script instead of joining it to the limit.
  if limit[index..].any(piece => piece.class() == :limit) { return false }

  line = limit[index].line()
  is_unfinished(limit[..index].filter(piece => piece.line() == line), sign)
    or limit[index].kind is :closing(_)
    or limit[index].class() == :relation
    or limit[index + 1..].first_where(piece => piece.line() == line)?.class() == :relation
}

// Besides a term, a limit may end with the upright of "|S|", or under "lim" with the sign of "0+".
fn is_unfinished(start: [Piece], sign: Piece) -> Bool {
  last = start.last() else return false
  if last.kind is :upright { return start.count(piece => piece.kind is :upright) % 2 == 1 }

  is_one_sided = sign.kind == :part(:symbol(vocabulary.known("lim")))
    and last.class() == :sign
    and start.get(start.size - 2)?.ends_term() == true
  not last.ends_term() and not is_one_sided
}
