// Words a formula for reading aloud. A listener can't hear punctuation, so the words alone say
// where each part begins and ends.
import ./formula { Fence, Form, Node, Row }
import ./vocabulary { Symbol }

pub fn sentence(formula: [Node]) -> Text { "{say(formula)}." }

fn say(row: [Node]) -> Text { row.map(node => say_form(node.form)).join(" ") }

fn say_form(form: Form) -> Text {
  match form {
    :symbol(symbol) => symbol.spoken
    :scripted(base, subscript, exponent) =>
      say(base) + say_between(" sub ", subscript, " end sub") + say_power(exponent)
    :fraction(numerator, denominator) =>
      "the fraction {say(numerator)} over {say(denominator)} end fraction"
    :root(index, radicand) => "the {say_root(index)} of {say(radicand)} end root"
    :operation(symbol, lower, upper) => say_operation(symbol, lower, upper)
    :selection(letter, total, chosen) => {
      name = if letter.shown == "C" { "combination" } else { "permutation" }
      "the {name} of {say(total)} taking {say(chosen)} end {name}"
    }
    :group(left, inside, right) =>
      "open {left.spoken}{say_between(" ", inside)} close {right.spoken}"
    :matrix(fence, rows) => say_matrix(fence, rows)
  }
}

fn say_power(exponent: [Node]) -> Text {
  match lone_symbol(exponent) {
    some("2") => " squared"
    some("3") => " cubed"
    else => say_between(" to the power ", exponent, " end power")
  }
}

fn say_root(index: [Node]) -> Text {
  if index.is_empty() { return "square root" }
  if lone_symbol(index) == "3" { "cube root" } else { "root with index {say(index)}" }
}

fn say_operation(sign: Symbol, lower: [Node], upper: [Node]) -> Text {
  lead = if sign.shown == "lim" {
    " as "
  } else if sign.class is :limit {
    " across "
  } else {
    " from "
  }

  "{sign.spoken}{say_between(lead, lower)}{say_between(" up to ", upper)} of"
}

fn say_matrix(fence: Fence, rows: [List<Row>]) -> Text {
  name = if fence is :uprights { "determinant" } else { "matrix" }
  entries = rows.map(row => row.map(entry => say(entry)).join(", then ")).join("; next row, ")
  "the {rows.size} by {rows[0].size} {name} with {entries}; end {name}"
}

// Says nothing at all for a part that wasn't typed.
fn say_between(before: Str, part: [Node], after: Str = "") -> Text {
  if part.is_empty() { "" } else { "{before}{say(part)}{after}" }
}

fn lone_symbol(row: [Node]) -> Str? {
  if row is [only] and only.form is :symbol(symbol) { symbol.shown } else { none }
}
