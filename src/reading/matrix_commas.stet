// In a matrix of several rows, a comma with something on each side of it parts two entries.
import ../geometry { Position }
import ./baseline { Base, Baseline }
import ./ownership { is_left_to_right }
import ./piece { Piece }

fn is_parting(terms: [Base], index: Int) -> Bool {
  0 < index < terms.size - 1 and terms[index].piece.is_comma()
}

fn partings(terms: [Base]) -> List<Int> {
  var found = List<Int>()
  for index in 0..terms.size {
    if is_parting(terms, index) { found.push(index) }
  }

  found
}

// What's between the commas of a row whose brackets have been paired.
pub fn split(terms: [Base]) -> List<[Base]> {
  for term in terms { refuse_if_swallowed(term) }

  var parts = List<[Base]>(), start = 0
  for index in partings(terms) {
    if terms[index - 1].piece.is_comma() or terms[index + 1].piece.is_comma() {
      fail terms[index].piece.problem(:missing_entry)
    }

    parts.push(terms[start..index])
    start = index + 1
  }

  parts.push(terms[start..])
  parts
}

// If a subscript C has been taken for a selection, its row's comma is in the total or the exponent.
fn refuse_if_swallowed(term: Base) {
  :part(:selection(_, total, _)) = term.piece.kind else return
  if total.any(node => node.form.is_comma()) or (term.raised is [first, ..] and first.is_comma()) {
    fail term.piece.as_stray()
  }
}

// The matrix accounts for those commas, as a fraction does for its dashes.
pub fn used_up(rows: [List<Base>]) -> List<Position> {
  if rows.size == 1 { return [] }
  rows.flat_map(terms => partings(terms).map(index => terms[index].piece.start()))
}

// A row's scripts are placed without those commas, just as if only spaces parted its entries.
pub fn row_without(band: [Piece], line: Int) -> Baseline {
  proved require is_left_to_right(band)

  typed = Baseline(band, line)
  commas = outside_brackets(typed.bases)
  if commas.is_empty() { return typed }
  Baseline(band.filter(piece => piece.line() == line and not commas.has(piece.start())), line)
}

// Finds them before the row's brackets have been paired.
fn outside_brackets(bases: [Base]) -> Set<Position> {
  var found = List<Position>(), depth = 0, before_modulus: Int? = none
  for index, base in bases {
    match base.piece.kind {
      :opening(_) => depth += 1
      :closing(_) => depth -= 1
      :upright if depth == 0 => if before_modulus.take() is some(count) {
        found.truncate(count)
      } else {
        before_modulus = found.size
      }
      else => if depth == 0 and is_parting(bases, index) { found.push(base.piece.start()) }
    }
  }

  Set.of(found)
}

// Puts the commas back into rows whose scripts have been placed.
pub fn restore(take rows: List<Baseline>, band: [Piece]) -> List<Baseline> {
  proved require is_left_to_right(band)

  if not band.any(piece => piece.is_comma()) { return rows }
  rows.map(row => {
    var typed = Baseline(band, row.line), index = 0
    for base in row.bases {
      while typed.bases[index].piece.start() != base.piece.start() { index += 1 }
      for piece in base.scripts() { typed.attach(index, piece) }
    }

    typed
  })
}

// A script that reaches the column of the comma after its owner.
pub data Overrun { owner: Piece, first: Piece, last: Piece }

pub fn overruns(row: Baseline) -> List<Overrun> {
  var found = List<Overrun>()
  for index in partings(row.bases) {
    base = row.bases[index - 1]
    for script in [base.raised[..], base.lowered[..]] {
      beyond = script.filter(piece => piece.area.right > row.bases[index].piece.area.left)
      if beyond.first() is some(first) and beyond.last() is some(last) {
        found.push(Overrun { owner: base.piece, first, last })
      }
    }
  }

  found
}
