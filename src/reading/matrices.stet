// Reads what's between a pair of tall brackets: a matrix, or else one bracketed expression.
import ../formula { Fence, Form }
import ../geometry { Area, Position }
import ./baseline { Base }
import ./matrix_commas
import ./matrix_rows
import ./name_rules { is_close, is_duration }
import ./phrase
import ./piece { Piece }
import ./reader
import ./region { Region }

pub fn read_bracketed(edit region: Region, brackets: Piece, fence: Fence) -> Piece {
  var inside = Region {
    pieces: region.remove_contents(brackets, brackets.area),
    may_have_rows: true,
  }

  reader.gather(edit inside, brackets)
  enclose(inside.pieces, brackets, fence)
}

// Makes one piece of the brackets and what has been gathered between them.
pub fn enclose(take pieces: List<Piece>, brackets: Piece, fence: Fence) -> Piece {
  baselines = matrix_rows.find(pieces)
  line = baselines.first()?.line else fail brackets.as_stray()
  typed_rows = baselines.map(baseline => phrase.terms(baseline.bases))
  form = bracketed(brackets, fence, typed_rows)

  // Three rows that line up in several columns are no accident.
  if form is :matrix(_, rows) and (rows.size == 2 or rows[0].size == 1) {
    for index in 1..baselines.size {
      matrix_rows.refuse_if_exponents(baselines[index - 1], baselines[index])
    }
  }

  Piece {
    ..brackets,
    kind: :part(form),
    ink: brackets.ink + matrix_commas.used_up(typed_rows),
    head: brackets.area.on_line(line),
  }
}

pub fn bracketed(opener: Piece, fence: Fence, rows: [List<Base>]) -> Form {
  if rows is [terms] and not (fence is :round | :square and is_row_vector(terms)) {
    return :group(fence, phrase.join(terms), fence)
  }

  if rows.size > 1 { refuse_if_divided(rows) }
  entries = rows.map(terms => if rows.size == 1 {
    split_entries(terms)
  } else {
    matrix_commas.split(terms).flat_map(part => split_entries(part))
  })

  refuse_if_uneven(entries)
  if fence is :uprights and entries.size != entries[0].size { fail opener.problem(:not_square) }
  :matrix(fence, entries.map(row => row.map(entry => phrase.join(entry))))
}

// One space may just be part of a product, as in "(2 x)", so a single row needs a plainer sign.
fn is_row_vector(terms: [Base]) -> Bool {
  // The "dx" of an integral is often set well apart.
  if terms.any(term => term.piece.class() == :integral) { return false }

  for index in 1..terms.size {
    is_plain = terms[index - 1].space_before(terms[index]) > 1
      or phrase.are_two_numbers(terms[index - 1], terms[index])
    if is_plain and starts_entry(terms, index) { return true }
  }

  false
}

fn split_entries(terms: [Base]) -> List<[Base]> {
  var entries = List<[Base]>(), start = 0
  for index in 1..=terms.size {
    if index == terms.size or starts_entry(terms, index) {
      entries.push(terms[start..index])
      start = index
    }
  }

  entries
}

fn starts_entry(terms: [Base], index: Int) -> Bool {
  term = terms[index]
  space = terms[index - 1].space_before(term)
  if space <= 0 or not terms[index - 1].piece.ends_term() { return false }

  if is_term_of_word(terms, index) { return false }

  // "a -b" is two entries, and "a - b" is one. A minus can't touch a fraction bar, though.
  if term.piece.class() == :sign and terms.get(index + 1) is some(next) {
    return term.space_before(next) == 0
      or (next.piece.kind is :part(:fraction(_, _)) and term.space_before(next) < space)
  }

  // "r cos t" is one entry.
  term.piece.starts_term() and (space > 1 or term.piece.ends_term())
}

// "max x" is one entry, even while its word is being tried as a name.
fn is_term_of_word(terms: [Base], index: Int) -> Bool {
  word = terms[index - 1]
  term = terms[index]
  word.piece.class() == :name
    and term.piece.starts_term()
    and is_close(term.area().left - word.piece.area.right)
    and not (terms.get(index - 2) is some(before) and is_in_duration(before, word, term))
}

fn is_in_duration(before: Base, word: Base, term: Base) -> Bool {
  spaces = before.space_before(word)
  is_duration(before.piece.class(), spaces, word.piece.shown(), term.piece.class())
}

// The line down an augmented matrix would be a sign in each row, and join two of its entries.
fn refuse_if_divided(rows: [List<Base>]) {
  for top in dividers(rows[0]) {
    if rows.all(row => dividers(row).any(piece => piece.area.left == top.area.left)) {
      fail top.problem(:divided_matrix)
    }
  }
}

// The lone uprights, and the colons that have a space or a comma before them.
fn dividers(terms: [Base]) -> List<Piece> {
  var found = List<Piece>()
  for index in 1..terms.size {
    term = terms[index]
    :part(:symbol(sign)) = term.piece.kind else continue
    is_spaced = terms[index - 1].space_before(term) > 0 or terms[index - 1].piece.is_comma()
    if sign.class is :relation and (sign.shown == "|" or (sign.shown == ":" and is_spaced)) {
      found.push(term.piece)
    }
  }

  found
}

// Every row needs the same number of entries, and those of a column have to line up.
fn refuse_if_uneven(rows: [List<[Base]>]) {
  count = rows[0].size
  if rows.first_where(row => row.size != count) is some(row) {
    fail row[0][0].piece.problem(:ragged_row(row.size, count))
  }

  if count == 1 {
    for index in 1..rows.size { refuse_if_staggered(rows[index - 1][0], rows[index][0]) }
  }

  for column in 1..count {
    for index, row in rows {
      for neighbor in rows[max(index - 1, 0)..].first_items(3) {
        if area_of(neighbor[column - 1]).right > area_of(row[column]).left {
          fail row[column][0].piece.problem(:misaligned_entry)
        }
      }
    }
  }
}

// In a single column, it takes a blank line to show that two entries out of line are rows.
fn refuse_if_staggered(upper: [Base], lower: [Base]) {
  (above, below) = (area_of(upper), area_of(lower))
  if above.is_within_a_line_of(below) and not above.meets(below.on_line(above.top)) {
    fail lower[0].piece.problem(:misaligned_entry)
  }
}

fn area_of(entry: [Base]) -> Area {
  var area = entry[0].area()
  for term in entry { area = area.union(term.area()) }
  area
}

// A matrix has no baseline of its own, so it takes the line of what stands beside it.
pub fn settle_all(edit region: Region) {
  for matrix in region.pieces.filter(is_tall_matrix) {
    exponent = corner_exponent(region, matrix)
    beside = region.pieces
      .filter(piece => matrix.area.has_line(piece.line()) and not is_tall_matrix(piece))
      .filter(piece => not is_corner_exponent(region, piece))
      .sorted_by(piece => piece.reading_order())
    line = neighbors_line(beside, matrix.area) else shared_middle(region, matrix)
    if exponent is some(raised) and raised.line() == line {
      fail raised.as_ambiguous(matrix, "the main baseline")
    }

    region.replace(matrix, [Piece { ..matrix, head: matrix.area.on_line(line) }])
  }
}

// An operator next to the matrix is on its line. A term next to it may be another's script, but the
// leftmost term can't be.
fn neighbors_line(beside: [Piece], matrix: Area) -> Int? {
  var operators = List<(Int, Int)>()  // Each one's distance and line.
  on_left = beside.filter(piece => piece.area.right <= matrix.left)
  before = on_left.max_by(piece => (piece.area.right, -piece.line()))
  if before is some(left) and not left.ends_term() {
    operators.push((matrix.left - left.area.right, left.line()))
  }

  after = beside.first_where(piece => piece.area.left >= matrix.right)
  if after is some(right) and right.area.left > matrix.right and not right.starts_term() {
    operators.push((right.area.left - matrix.right, right.line()))
  }

  // What touches the matrix between its corners isn't its script. That matters when the matrix is
  // in a script itself, where what's further off may be in another part of the formula.
  if after is some(next)
      and touches_side(next, matrix)
      and operators.all(((distance, _)) => distance > 2) {
    return next.line()
  }

  operators.min()?.1 else beside.first()?.line()
}

fn touches_side(piece: Piece, matrix: Area) -> Bool {
  piece.area.left == matrix.right and matrix.top < piece.line() < matrix.bottom - 1
}

pub fn is_tall_matrix(piece: Piece) -> Bool { piece.kind is :part(form) and has_no_baseline(form) }

// A root or brackets around nothing but matrices have no baseline either.
pub fn has_no_baseline(form: Form) -> Bool {
  match form {
    :matrix(_, rows) => rows.size > 1
    :root(_, row) | :group(_, row, _) | :scripted(row, _, _) => not row.is_empty()
      and row.all(node => node.form.class() == :space or has_no_baseline(node.form))
    else => false
  }
}

// The start of a "T" or a "-1" that touches the end of the matrix's top line.
fn corner_exponent(region: Region, matrix: Piece) -> Piece? {
  first = try region.piece_at(Position { line: matrix.area.top, column: matrix.area.right })
  if first.line() != matrix.area.top { return none }
  term = if first.class() == :sign {
    try region.piece_at(first.start().moved(right: 1))
  } else {
    first
  }

  if term.starts_term() and not is_tall_matrix(term) { first } else { none }
}

fn is_corner_exponent(region: Region, piece: Piece) -> Bool {
  before = region.pieces.first_where(
    other => other.area.right == piece.area.left and other.area.top == piece.line()
  ) else return false
  if is_tall_matrix(before) {
    corner_exponent(region, before) is not none
  } else {
    is_corner_exponent(region, before)
  }
}

// The middle of the shortest matrix beside this one, which the taller ones are likely to span.
fn shared_middle(region: Region, matrix: Piece) -> Int {
  areas = region.pieces.filter(is_tall_matrix)
    .map(piece => piece.area)
    .filter(area => matrix.area.has_line(area.middle_line()))
  shortest = areas.min_by(area => (area.bottom - area.top, area.left))
    else panic("a matrix is beside itself")
  shortest.middle_line()
}
