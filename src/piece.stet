// A piece is something on the page whose place in the formula isn't settled yet.
import ./formula { Form, Node }
import ./geometry { Area, Position }
import ./problem { Problem }
import ./vocabulary

pub type Kind =
  | part(Form)  // a symbol, or a structure whose inside has been read
  | dashes      // a fraction bar or a minus sign

pub data Piece {
  kind: Kind,
  ink: List<Position>,  // Its own characters. A report points at the first.
  area: Area,           // All that it covers.
  head: Area,           // The part of that which stands on a baseline.
}

pub fn Piece.line(self) -> Int { @head.top }

// From left to right, and then from the bottom up.
pub fn Piece.reading_order(self) -> (Int, Int) { (@head.left, -@line()) }

pub fn Piece.nodes(self) -> List<Node> {
  match @kind {
    :part(form) => [Node { form, ink: @ink }]
    :dashes => @ink.map(at => Node { form: :symbol(vocabulary.known("−")), ink: [at] })
  }
}

// What a report calls it.
pub fn Piece.name(self) -> Text {
  match @kind {
    :part(:symbol(symbol)) => "\"{symbol.shown}\""
    :dashes => "the run of dashes"
  }
}

pub fn Piece.as_stray(self) -> Problem { Problem { at: @ink[0], reason: :stray(@name()) } }
