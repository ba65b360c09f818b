// In a matrix of several rows, a comma with something on each side of it parts two entries.
import ./baseline { Base }
import ./geometry { Position }

// Where they are in a row whose brackets have been paired.
fn partings(terms: [Base]) -> List<Int> {
  var found = List<Int>()
  for index in 1..terms.size - 1 {
    if terms[index].piece.is_comma() { found.push(index) }
  }

  found
}

// What's between the commas of such a row.
pub fn split(terms: [Base]) -> List<[Base]> {
  var parts = List<[Base]>(), start = 0
  for index in partings(terms) {
    if terms[index - 1].piece.is_comma() or terms[index + 1].piece.is_comma() {
      fail terms[index].piece.problem(:missing_entry)
    }

    parts.push(terms[start..index])
    start = index + 1
  }

  parts.push(terms[start..])
  parts
}

// The matrix accounts for those commas, as a fraction does for its dashes.
pub fn used_up(rows: [List<Base>]) -> List<Position> {
  if rows.size == 1 { return [] }
  rows.flat_map(terms => partings(terms).map(index => terms[index].piece.start()))
}
