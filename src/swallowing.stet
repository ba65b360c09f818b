// On a page, a formula can often be read with the next row inside it. These rules refuse that.
import ./audit
import ./formula { Node }
import ./geometry { Position }
import ./names
import ./problem { Problem }

// No row of a page may break these rules, even if it has a block to itself.
pub fn refuse(formula: [Node]) {
  refuse_if_ruled_off(formula, even_in_brackets: false)
  refuse_if_minutes_have_limit(formula)
}

pub fn compares(shown: Str?) -> Bool { shown is some("=" | "≠" | "<" | ">" | "≤" | "≥" | "≈") }

// `bar` is that of the nearest fraction around the row. The sign in "k=1" belongs to its limit.
pub fn refuse_if_ruled_off(row: [Node], even_in_brackets: Bool, bar: Position? = none) {
  for node in row {
    if bar is some(at) and node.form is :symbol(symbol) and compares(node.form.shown()) {
      fail Problem { at, reason: :ruled_off(symbol.shown) }
    }

    inner_bar: Position? = match node.form {
      :fraction(_, _) => node.ink[0]
      :operation(_, _, _) => none
      :group(_, _, _) | :matrix(_, _) if not even_in_brackets => none
      else => bar
    }

    for part in node.form.rows() { refuse_if_ruled_off(part, even_in_brackets, inner_bar) }
  }
}

fn refuse_if_minutes_have_limit(row: [Node]) {
  for index, node in row {
    if node.form is :operation(_, lower, upper) and names.could_be_minutes(row, index) {
      if audit.ink_of(lower + upper).min() is some(at) {
        fail Problem { at, reason: :stray("this") }
      }
    }

    for part in node.form.rows() { refuse_if_minutes_have_limit(part) }
  }
}
