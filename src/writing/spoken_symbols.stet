// The symbols and brackets that a sentence has to say, in order. Only claims use these definitions.
import ../formula { Form, Node, Row }

pub spec fn spoken(row: [Node]) -> [List<u8>] { row.flat_map(node => spoken_form(node.form)) }

pub spec fn spoken_form(form: Form) -> [List<u8>] {
  match form {
    :symbol(symbol) => [symbol.spoken.bytes]
    :scripted(base, subscript, exponent) => spoken(base)
      + spoken(subscript)
      + if is_just(exponent, "2") {
        ["squared".bytes]
      } else if is_just(exponent, "3") {
        ["cubed".bytes]
      } else {
        spoken(exponent)
      }
    :fraction(numerator, denominator) => spoken(numerator) + spoken(denominator)
    :root(index, radicand) if is_just(index, "3") => ["cube root".bytes] + spoken(radicand)
    :root(index, radicand) => spoken(index) + spoken(radicand)
    :operation(sign, lower, upper) => [sign.spoken.bytes] + spoken(lower) + spoken(upper)
    :selection(letter, total, chosen) => {
      name = if letter.shown == "C" { "combination" } else { "permutation" }
      [name.bytes] + spoken(total) + spoken(chosen)
    }
    :group(left, inside, right) => [left.spoken.bytes] + spoken(inside) + [right.spoken.bytes]
    :matrix(_, rows) => rows.flat_map(entries => spoken_entries(entries))
  }
}

pub spec fn spoken_entries(entries: [Row]) -> [List<u8>] {
  entries.flat_map(entry => spoken(entry))
}

spec fn is_just(row: [Node], digit: Str) -> Bool {
  row.size == 1
    and row[0].form is :symbol(symbol)
    and symbol.class is :number
    and symbol.shown == digit
}
