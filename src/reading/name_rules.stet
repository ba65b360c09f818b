// Where a word such as "max" is a plain name, and not an operator.
import ../audit
import ../formula { Node, Row }
import ../geometry { Position }
import ../vocabulary { Class }

const most_spaces = 2

// Whether a word is near enough to go with the term after it, or the number before it.
pub fn is_close(spaces: Int) -> Bool { spaces <= most_spaces }

// Whether a word is "min" between two numbers, as in "5 min 30 s", and so a name though it has a
// term close after it. `spaces` part it from what's before it.
//
// This is asked before a formula is read, as a matrix row is split, and of the finished reading.
// If their answers differed, a name that one of them chose would be undone by the next.
pub fn is_duration(before: Class?, spaces: Int, word: Str?, term: Class?) -> Bool {
  word == "min" and before == :number and term == :number and is_close(spaces)
}

// Where those names start that the rules allow, now that the parts are known. `after` is what
// follows the row in the same part of the formula.
pub fn rightful_names(row: [Node], after: [Node] = []) -> List<Position> {
  var found = List<Position>()
  for index, node in row {
    rest = if index + 1 < row.size { row[index + 1..] } else { after }
    if node.form is :scripted(_, [only], _) | :selection(_, _, [only]) and is_name(only) {
      found.push(only.ink[0])
    }

    word = if node.form is :scripted([base], [], _) { base } else { node }
    if stands_alone(word.form.name(), word.ink, row[..index], rest) { found.push(word.ink[0]) }

    match node.form {
      :scripted([base], subscript, exponent) if is_name(base) =>
        found.append(rightful_names(subscript) + rightful_names(exponent))

      // With no roof, nothing parts the radicand from what follows it.
      :root(degree, radicand) if node.ink.all(at => at.line == node.ink[0].line) =>
        found.append(rightful_names(degree) + rightful_names(radicand, rest))
      :matrix(_, rows) => for part in rows.flat_map(entries => parts_of_row(node, entries)) {
        found.append(rightful_names(part))
      }
      else => for part in node.form.rows() { found.append(rightful_names(part)) }
    }
  }

  found
}

// Entries that only spaces part count as one part of the formula.
fn parts_of_row(matrix: Node, entries: [Row]) -> List<Row> {
  var parts: List<Row> = [entries[0]]
  for index in 1..entries.size {
    if has_comma_between(matrix, entries[index - 1], entries[index]) { parts.push([]) }
    parts[parts.size - 1].extend(entries[index])
  }

  parts
}

// A matrix has no other ink of its own between two entries.
fn has_comma_between(matrix: Node, left: [Node], right: [Node]) -> Bool {
  (before, after) = (audit.ink_of(left), audit.ink_of(right))
  matrix.ink.any(
    comma => before.any(at => at.line == comma.line and at < comma)
      and after.any(at => at.line == comma.line and comma < at)
  )
}

fn is_name(node: Node) -> Bool { node.form.name() is not none }

// The rule for a word that has no limit, and isn't a subscript.
fn stands_alone(word: Str?, ink: [Position], before: [Node], after: [Node]) -> Bool {
  if word is not some("max" | "min") { return false }
  next = after.first() else return true
  has_term =
    next.form.starts_term() and is_close(spaces_between(ink, audit.ink_of(after.first_items(1))))
  if not has_term { return true }

  previous = before.last() else return false
  if previous.form.class() == :space { return false }
  spaces = spaces_between(audit.ink_of(before.last_items(1)), ink)
  is_duration(previous.form.class(), spaces, word, next.form.class())
}

// Whether the node is a "min" after a number, which would be a plain name if it had no limit.
pub fn could_be_minutes(row: [Node], index: Int) -> Bool {
  :operation(sign, _, _) = row[index].form else return false
  (before, after) = (row[..index], row[index + 1..])
  sign.shown == "min"
    and before.last_where(node => node.form.class() != :space)?.form.class() == :number
    and stands_alone(sign.shown, row[index].ink, before, after)
}

fn spaces_between(left: [Position], right: [Position]) -> Int {
  end = left.max_by(at => at.column) else panic("a term has some ink")
  start = right.min_by(at => at.column) else panic("a term has some ink")
  start.column - end.column - 1
}
