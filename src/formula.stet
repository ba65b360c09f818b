// The structure of a formula, once it has been recovered from its layout.
import ./geometry { Position }
import ./problem { part_at }
import ./vocabulary { Class, Symbol }

// Parts that follow each other on one baseline. A part that wasn't typed is an empty row.
pub type Row = List<Node>

// `ink` is where the node's own characters were typed. The rows inside it account for theirs.
pub data Node { form: Form, ink: List<Position> }

pub type Form =
  | symbol(Symbol)
  | scripted(base: Row, subscript: Row, exponent: Row)
  | fraction(numerator: Row, denominator: Row)
  | root(index: Row, radicand: Row)
  | operation(Symbol, lower: Row, upper: Row)   // a sum or the like, and its limits
  | selection(Symbol, total: Row, chosen: Row)  // a count of combinations or permutations
  | group(Fence, Row, Fence)
  | matrix(Fence, rows: List<List<Row>>)

pub table Fence | opener: Str | closer: Str | spoken: Str {
  round         | "("         | ")"         | "bracket"
  square        | "["         | "]"         | "square bracket"
  curly         | "\{"        | "}"         | "brace"
  uprights      | "|"         | "|"         | "modulus"
}

pub fn Form.class(self) -> Class? {
  match self {
    :symbol(symbol) | :operation(symbol, _, _) => symbol.class
    :scripted(base, _, _) => base[0].form.class()
    else => none
  }
}

pub fn Form.starts_term(self) -> Bool { @class()?.starts_term else true }
pub fn Form.ends_term(self) -> Bool { @class()?.ends_term else true }

pub fn Form.is_comma(self) -> Bool {
  self is :symbol(symbol) and symbol.class is :punctuation and symbol.shown == ","
}

// The symbol, unless it's a quotation, which could look like any other.
pub fn Form.shown(self) -> Str? {
  if self is :symbol(symbol) and symbol.class is not :words { symbol.shown } else { none }
}

// The digits, if it's a number with no script.
pub fn Form.number(self) -> Str? {
  if self is :symbol(symbol) and symbol.class is :number { symbol.shown } else { none }
}

// The word, if it's a plain name.
pub fn Form.name(self) -> Str? {
  if self is :symbol(symbol) and symbol.class is :name { symbol.shown } else { none }
}

// The rows directly inside it.
pub fn Form.rows(self) -> List<[Node]> {
  match self {
    :symbol(_) => []
    :scripted(base, subscript, exponent) => [base, subscript, exponent]
    :fraction(first, second) | :root(first, second) => [first, second]
    :operation(_, first, second) | :selection(_, first, second) => [first, second]
    :group(_, inside, _) => [inside]
    :matrix(_, rows) => rows.flat_map(entries => entries.map(entry => entry[..]))
  }
}

// What a report calls it.
pub fn Form.title(self) -> Text {
  match self {
    :symbol(symbol) | :operation(symbol, _, _) | :selection(symbol, _, _) => "\"{symbol.shown}\""
    :scripted(base, _, _) => base[0].form.title()
    :fraction(_, _) => "the fraction"
    :root(_, _) => "the root"
    :group(_, _, _) => "the bracketed part"
    :matrix(_, _) => "the matrix"
  }
}

pub fn Node.located(self) -> Text { part_at(@form.title(), @ink[0]) }
