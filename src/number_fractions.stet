// Decides which fractions are said as a teacher says them, as in "3 over 4".
import ./formula { Node }

// What's said before a fraction's numerator, and after its denominator.
pub table Wording | opening: Str    | closing: Str {
  full            | "the fraction " | " end fraction"
  short           | ""              | ""
}

// Which of a row's plain fractions can be shortened, and not sound like another formula.
pub type Shortening = all_plain | nothing

// Anything but a plain fraction is said in full.
pub fn wording_at(row: [Node], index: Int, shortening: Shortening) -> Wording {
  if shortening is :nothing or not is_plain(row[index]) { return :full }
  if number_at(row, index - 1) is none { :short } else { :full }
}

// A fraction's own "over" could pass for that of a plain fraction inside it, if it falls between
// whole numbers. "1 over 2 over 5" doesn't say which bar is the main one.
pub fn shortening_within(numerator: [Node], denominator: [Node]) -> Shortening {
  shortening_around(neighbor_at(numerator, numerator.size - 1), neighbor_at(denominator, 0))
}

// What's heard next to a fraction's own "over".
type Neighbor = whole_number | short_fraction | other

table shortening_around(before: Neighbor, after: Neighbor) -> Shortening {
  :other          | _               => :all_plain
  _               | :other          => :all_plain
  :short_fraction | :short_fraction => :all_plain  // The middle "over" has to be the main one.
  _               | _               => :nothing
}

fn neighbor_at(row: [Node], index: Int) -> Neighbor {
  match wording_at(row, index, :all_plain) {
    :short => :short_fraction
    :full => if is_whole_at(row, index) { :whole_number } else { :other }
  }
}

fn is_plain(node: Node) -> Bool {
  node.form is :fraction(above, below)
    and above.size == 1
    and is_whole_at(above, 0)
    and below.size == 1
    and is_whole_at(below, 0)
}

fn is_whole_at(row: [Node], index: Int) -> Bool { number_at(row, index)?.contains(".") == false }

fn number_at(row: [Node], index: Int) -> Str? { row.get(index)?.form.number() }
