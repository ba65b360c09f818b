// Reports the first symbol that two equally good cuts of a block give to different rows.
import ../formula { Node }
import ../geometry { Position }
import ../problem { Problem }
import ./block { Block }
import ./rows { PageRow }

// `rows` are those of all the best cuts, by top and then by bottom.
pub fn refuse_if_two_ways(block: Block, rows: [PageRow]) {
  for index in 1..rows.size {
    (short, long) = (rows[index - 1], rows[index])
    if short.span.top != long.span.top { continue }
    if short.main_line != long.main_line { fail contested(block, short.span.top, short, long) }

    next =
      rows.first_where(row => row.span.top == short.span.bottom) else panic("a cut reaches the end")
    fail contested(block, next.span.top, long, next)
  }
}

fn contested(block: Block, line: Int, first: PageRow, second: PageRow) -> Problem {
  at = block.line(line).ink[0]
  (one, other) = (use_in(first, at), use_in(second, at))
  subject = "{one.name} is between two rows"

  // It may be deep in a part that's in doubt as a whole.
  owners = if one.owner == other.owner {
    (title(first), title(second))
  } else {
    (one.owner, other.owner)
  }

  Problem { at, reason: :ambiguous(subject, owners.0, owners.1) }
}

fn title(row: PageRow) -> Text { "the row at line {row.main_line}" }

// What a character is part of, and what that belongs to, in the words of a report.
data Use { name: Text, owner: Text }

fn use_in(row: PageRow, at: Position) -> Use {
  owner = title(row)
  uses = row.passage.formulas().filter_map(formula => find_use(formula, at, owner))
  uses.first() else Use { name: "this", owner }
}

fn find_use(row: [Node], at: Position, owner: Str) -> Use? {
  for node in row {
    if node.ink.has(at) { return Use { name: node.form.title(), owner } }
    base = if node.form is :scripted([first, ..], _, _) { first } else { node }
    for index, part in node.form.rows() {
      is_level = index == 0 and node.form is :scripted(_, _, _) | :group(_, _, _)
      located = base.located()
      if find_use(part, at, if is_level { owner } else { located }) is some(found) { return found }
    }
  }

  none
}
