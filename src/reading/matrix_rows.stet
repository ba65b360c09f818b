// Between tall brackets there may be several baselines. This tells them from lines of scripts.
import ../geometry { Area }
import ./baseline { Baseline }
import ./matrix_commas
import ./ownership { is_left_to_right }
import ./piece { Piece }

// Returns the rows from top to bottom, with their scripts attached.
pub fn find(take pieces: List<Piece>) -> List<Baseline> {
  rows = bands(pieces).flat_map(band => rows_in(band))

  // In a single row, a comma is like any other sign.
  if rows is [only] and matrix_commas.overruns(only) is [script, ..] {
    fail script.first.as_script_or_row(script.owner)
  }

  rows
}

// Fails if all of a row could be exponents that run on over the signs of the row under it.
pub fn refuse_if_exponents(upper: Baseline, take lower: Baseline) {
  first = upper.bases[0]
  owner = lower.bases.find_where(base => first.area().covers_corner_of(base.piece.area)) else return
  pieces = upper.bases.flat_map(base => [base.piece] + base.scripts())
  for piece in pieces.sorted_by(each => each.reading_order()) {
    :script(index) | :overhang(index) = lower.place(piece) else return
    lower.attach(index, piece)
  }

  fail first.piece.as_script_or_row(lower.bases[owner].piece)
}

// Splits the pieces at blank lines, which no script crosses. Each band is in reading order.
fn bands(take pieces: List<Piece>) -> List<List<Piece>> {
  claim every band in result { is_left_to_right(band) }

  var found = List<List<Piece>>(), bottom = 0
  for piece in pieces.sorted_by(each => each.area.top) {
    if found.is_empty() or piece.area.top > bottom { found.push([]) }
    bottom = max(bottom, piece.area.bottom)
    found[found.size - 1].push(piece)
  }

  found.map(band => band.sorted_by(piece => piece.reading_order()))
}

// A base in one of the rows.
data Owner { row: Int, base: Int, is_overhung: Bool }

fn Owner.piece(self, rows: [Baseline]) -> read Piece { rows[@row].bases[@base].piece }

fn rows_in(band: [Piece]) -> List<Baseline> {
  proved require is_left_to_right(band)

  var rows = row_lines(band).map(line => matrix_commas.row_without(band, line))
  for piece in band {
    if rows.any(row => row.line == piece.line()) {
      if rows.count(row => piece.area.has_line(row.line)) > 1 {
        fail piece.problem(:rows_overlap(piece.name()))
      }

      continue
    }

    refuse_if_contested(rows, piece)
    owners = owners_of(rows, piece)
    owner = owners.first() else fail piece.as_stray()
    first = owner.piece(rows)
    if owners.get(1) is some(rival) { fail piece.as_ambiguous(first, rival.piece(rows).located()) }

    if owner.is_overhung { fail piece.as_ambiguous(first, "a row of its own") }
    refuse_if_split(rows, piece, owner)
    rows[owner.row].attach(owner.base, piece)
  }

  matrix_commas.restore(rows, band)
}

// A line is a row if it has any piece that can't be a script.
fn row_lines(band: [Piece]) -> List<Int> {
  proved require is_left_to_right(band)

  var rows = List<Baseline>()
  for piece in band {
    if rows.any(row => row.line == piece.line()) { continue }
    if owners_of(rows, piece) is [owner, ..] {
      rows[owner.row].attach(owner.base, piece)
    } else {
      rows.insert(
        rows.partition_point(row => row.line < piece.line()),
        matrix_commas.row_without(band, piece.line()),
      )
    }
  }

  var lines = rows.map(row => row.line)

  // What runs past a comma, and ends with another, is an entry of a row that has slipped.
  for row in matrix_commas.restore(rows, band) {
    for script in matrix_commas.overruns(row) {
      if script.last.is_comma() { lines.push_unique(script.last.line()) }
    }
  }

  lines.sorted()
}

// The piece may be raised in the row below it, and lowered in the row above.
fn rows_beside(rows: [Baseline], piece: Piece) -> [Int; 2] {
  below = rows.partition_point(row => row.line < piece.line())
  [below, below - 1]
}

// A part that has the piece at its corner could own it, even if the next part could too.
fn refuse_if_contested(rows: [Baseline], piece: Piece) {
  for index in rows_beside(rows, piece) {
    row = rows.get(index) else continue
    :contested(owner, rival) = row.place(piece) else continue
    base = row.bases[owner].piece
    if piece.area.covers_corner_of(base.area) {
      fail piece.as_ambiguous(base, row.bases[rival].piece.located())
    }
  }
}

// A name is treated as its letters would be, and a later one may be at a corner in the other row.
fn refuse_if_split(rows: [Baseline], name: Piece, owner: Owner) {
  if name.class() != :name { return }
  for at in name.ink[1..] {
    letter = Piece { ..copy name, area: Area(at), head: Area(at) }
    refuse_if_contested(rows, letter)
    rival = owners_of(rows, letter).first_where(other => other.row != owner.row) else continue
    fail name.as_ambiguous(rival.piece(rows), owner.piece(rows).located())
  }
}

fn owners_of(rows: [Baseline], piece: Piece) -> List<Owner> {
  rows_beside(rows, piece).filter_map(row => owner_in(rows, row, piece))
}

fn owner_in(rows: [Baseline], row: Int, piece: Piece) -> Owner? {
  baseline = try rows.get(row)
  match baseline.place(piece) {
    :script(base) => Owner { row, base, is_overhung: false }

    :overhang(base) if is_script_begun(baseline, base, piece) => Owner {
      row,
      base,
      is_overhung: true,
    }
    else => none
  }
}

// What starts straight above a sign is an entry of another row, and not a script. A name that
// starts before the sign has begun its script, as its first letter would have.
fn is_script_begun(baseline: Baseline, base: Int, piece: Piece) -> Bool {
  not baseline.bases[base].scripts().is_empty()
    or (piece.class() == :name and piece.area.left < baseline.bases[base + 1].piece.area.left)
}
