// A dot straight after a script isn't a decimal point, though there's a gap before it on its line.
//
//     3  2
//    2 .3
//
// Only a reading shows that the gap is the room for a script, so the formula is then read again.
import ../audit
import ../formula { Node }
import ../geometry { Position }

// The dots that were taken for decimal points, but are straight after a script.
pub fn after_scripts(row: [Node]) -> List<Position> {
  var found = List<Position>()
  for index, node in row {
    number = if node.form is :scripted([base], _, _) { base } else { node }
    if number.form.number()?.starts_with(".") == true
        and row.get(index - 1) is some(previous)
        and last_column_of_script(previous) == number.ink[0].column - 1 {
      found.push(number.ink[0])
    }

    for part in node.form.rows() { found.append(after_scripts(part)) }
  }

  found
}

// It's none unless the term ends with a script. A function's doesn't count, and nor does a degree
// sign.
fn last_column_of_script(term: Node) -> Int? {
  match term.form {
    :root(_, [.., last]) => last_column_of_script(last)
    :scripted(_, [], [only]) if only.form.shown() == "°" => none
    :scripted(_, _, _) | :selection(_, _, _) if term.form.class() != :function =>
      audit.ink_of([term]).map(at => at.column).max()
    else => none
  }
}
