// A piece is something on the page whose place in the formula isn't settled yet.
import ./formula { Form, Node }
import ./geometry { Area, Position }
import ./problem { Problem }
import ./vocabulary

pub type Kind =
  | part(Form)  // a symbol, or a structure whose inside has been read
  | dashes      // a fraction bar or a minus sign

pub data Piece {
  kind: Kind,
  ink: List<Position>,  // Its own characters. A report points at the first.
  area: Area,           // All that it covers.
  head: Area,           // The part of that which stands on a baseline.
}

pub fn Piece.line(self) -> Int { @head.top }

// From left to right, and then from the bottom up.
pub fn Piece.reading_order(self) -> (Int, Int) { (@head.left, -@line()) }

pub fn Piece.starts_term(self) -> Bool { @kind is :part(form) and form.starts_term() }

pub fn Piece.takes_scripts(self) -> Bool {
  @kind is :part(form) and (form.class()?.takes_scripts else true)
}

pub fn area_of(pieces: [Piece]) -> Area? {
  var area = try pieces.first()?.area
  for piece in pieces { area = area.union(piece.area) }
  area
}

pub fn Piece.nodes(self) -> List<Node> {
  match @kind {
    :part(form) => [Node { form, ink: @ink }]
    :dashes => @ink.map(at => Node { form: :symbol(vocabulary.known("−")), ink: [at] })
  }
}

// What a report calls it.
pub fn Piece.name(self) -> Text {
  match @kind {
    :part(form) => form.title()
    :dashes => "the run of dashes"
  }
}

pub fn Piece.as_stray(self) -> Problem { Problem { at: @ink[0], reason: :stray(@name()) } }

pub fn Piece.as_ambiguous(self, first: Piece, second: Piece) -> Problem {
  level = if @line() < first.line() { "raised" } else { "lowered" }
  Problem {
    at: @ink[0],
    reason: :ambiguous("{@name()} is {level}", first.located(), second.located()),
  }
}

fn Piece.located(self) -> Text { "{@name()} at {@ink[0].line}:{@ink[0].column}" }
