// Decides which fractions are said as a teacher says them: "3 over 4", or "2 and 1 over 2".
import ../formula { Node }

// What's said before a fraction's numerator, and after its denominator.
pub table Wording | opening: Str    | closing: Str {
  full            | "the fraction " | " end fraction"
  short           | ""              | ""
  mixed           | "and "          | ""
}

// Which of a row's plain fractions can be shortened, and not sound like another formula.
pub type Shortening = all_plain | only_mixed | nothing

// Anything but a plain fraction is said in full.
pub fn wording_at(row: [Node], index: Int, shortening: Shortening) -> Wording {
  // A listener never has to guess where a fraction ends: it has one whole number on each side.
  claim if result is not :full {
    row[index].form is :fraction([above], [below])
      and is_whole_number(above)
      and is_whole_number(below)
  }

  // A product never sounds like a mixed number, and a numerator never runs on from a number.
  claim if result is :mixed { index > 0 and is_whole_number(row[index - 1]) }
  claim if result is :short and index > 0 and row[index - 1].form is :symbol(symbol) {
    symbol.class is not :number
  }

  if shortening is :nothing or not is_plain(row[index]) { return :full }
  if is_whole_at(row, index - 1) { return :mixed }

  follows_decimal = number_at(row, index - 1) is not none
  would_sound_mixed = is_whole_at(row, index - 2) and is_and(row[index - 1])
  if shortening is :only_mixed or follows_decimal or would_sound_mixed { :full } else { :short }
}

spec fn is_whole_number(node: Node) -> Bool {
  node.form is :symbol(symbol) and symbol.class is :number and not symbol.shown.contains(".")
}

// A fraction's own "over" could pass for that of a plain fraction inside it, if it falls between
// whole numbers. "1 over 2 over 5" doesn't say which bar is the main one.
pub fn shortening_within(numerator: [Node], denominator: [Node]) -> Shortening {
  starts_mixed = denominator.size > 1 and wording_at(denominator, 1, :all_plain) is :mixed
  shortening_around(
    before: neighbor_at(numerator, numerator.size - 1),
    after: if starts_mixed { :mixed_number } else { neighbor_at(denominator, 0) },
    has_typed_and: numerator.any(is_and) or denominator.any(is_and),
  )
}

// What's heard next to a fraction's own "over".
type Neighbor = whole_number | short_fraction | mixed_number | other

table shortening_around(before: Neighbor, after: Neighbor, has_typed_and: Bool) -> Shortening {
  :other                           | _               | _     => :all_plain
  _                                | :other          | _     => :all_plain

  // In "1 over 2 over 3 over 4", only the middle "over" can be the main one.
  :short_fraction or :mixed_number | :short_fraction | _     => :all_plain

  // An "and" shows that the next "over" is a mixed number's, unless the "and" was typed.
  _                                | _               | true  => :nothing
  :mixed_number                    | _               | false => :all_plain
  _                                | :mixed_number   | false => :all_plain
  _                                | _               | false => :only_mixed
}

fn neighbor_at(row: [Node], index: Int) -> Neighbor {
  match wording_at(row, index, :all_plain) {
    :short => :short_fraction
    :mixed => :mixed_number
    :full => if is_whole_at(row, index) { :whole_number } else { :other }
  }
}

fn is_plain(node: Node) -> Bool {
  node.form is :fraction(above, below)
    and above.size == 1
    and is_whole_at(above, 0)
    and below.size == 1
    and is_whole_at(below, 0)
}

fn is_and(node: Node) -> Bool { node.form.shown() == "and" }

fn is_whole_at(row: [Node], index: Int) -> Bool { number_at(row, index)?.contains(".") == false }

fn number_at(row: [Node], index: Int) -> Str? { row.get(index)?.form.number() }
