// The reasons why a formula can't be read, in words for the person who has to mend it.
import ./geometry { Position }
import ./sheet

pub data Problem { at: Position, reason: Reason }

pub type Reason =
  | unknown_symbol(Text)
  | unknown_word(Text)
  | bad_quotes
  | stray(Text)
  | ambiguous(subject: Text, first: Text, second: Text)
  | script_or_row(subject: Text, owner: Text)
  | sticks_out(name: Text, frame: Text)
  | equal_bars(other: Text)
  | not_a_bar
  | sign_or_bar
  | empty_root
  | index_or_factor(root: Text)
  | unmatched(Text)
  | two_numbers(Text, Text)
  | ragged_row(count: Int, expected: Int)
  | misaligned_entry
  | missing_entry
  | divided_matrix
  | rows_overlap(Text)
  | not_square
  | sign_in_fraction(Text)
  | indented_row
  | failed_audit
  | stopped

// How a report points to a part other than the one that it's about.
pub fn part_at(name: Str, start: Position) -> Text { "{name} at {start}" }

pub fn Problem.report(self) -> Text { "{@at}: {@message()}" }

pub fn Problem.message(self) -> Text {
  match @reason {
    :unknown_symbol(typed) if sheet.is_odd_break(typed) =>
      "this kind of line or page break isn't read: replace it with a newline"
    :unknown_symbol(typed) => "\"{typed}\" isn't a known symbol, or part of a shape that's known"
    :unknown_word(typed) =>
      "\"{typed}\" isn't a known name: put it in double quotes, or put spaces between its parts"
    :bad_quotes => "a quotation needs some words, and a closing quote on the same line"
    :stray(name) => "{name} is off the baseline, and belongs to no part of the formula"
    :ambiguous(subject, first, second) => "{subject}, and could belong to {first} or to {second}"
    :script_or_row(subject, owner) =>
      "{subject}, and could belong to {owner} or to a row of its own"
    :sticks_out(name, frame) => "{name} sticks out of {frame}"
    :equal_bars(other) => "this bar is as long as {other}: make the main one longer"
    :not_a_bar => "these dashes need something both above and below them to be a fraction bar"
    :sign_or_bar => "this could be a minus sign in a matrix, or a fraction bar: "
      + "put blank lines between the rows, or lengthen the bar"
    :empty_root => "this root sign has no term under it"
    :index_or_factor(root) => "this could be a factor, or the index of {root}: move it left or up"
    :unmatched(name) => "{name} has no matching bracket on its baseline"
    :two_numbers(first, second) => "{first} and {second} have no sign between them"
    :ragged_row(count, expected) =>
      "this matrix row has {count.with_noun("entry", "entries")}, but the first has {expected}"
    :misaligned_entry => "this entry doesn't line up with its column of the matrix"
    :missing_entry => "two commas in this matrix row have no entry between them"
    :divided_matrix => "a line that divides a matrix isn't read: leave it out"
    :rows_overlap(name) => "{name} reaches into what looks like another row of a matrix"
    :not_square => "a determinant needs as many columns as rows"
    :sign_in_fraction(sign) =>
      "these dashes have \"{sign}\" over or under them, so they may only be a rule: "
        + "leave them out, or put blank lines around the fraction and brackets around that part"
    :indented_row => "this has no sign such as \"=\", so it could be part of the row next to it: "
      + "move it left, or put a blank line between them"
    :failed_audit =>
      "reading this formula lost or repeated a symbol, which is a fault in this program"
    :stopped => "this formula is too large to read, or has met a fault in this program"
  }
}
