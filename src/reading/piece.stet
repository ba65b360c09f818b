// A piece is something on a sheet whose place in the formula isn't settled yet.
import ../formula { Fence, Form, Node, Row }
import ../geometry { Area, Position }
import ../problem { Problem, Reason, part_at }
import ../vocabulary { Class }

pub type Kind =
  | part(Form)  // a symbol, or a structure whose inside has been read
  | dashes      // a fraction bar or a minus sign
  | radical(roof: Area)
  | root_sign(index: Row)  // one with no roof
  | tall_brackets(Fence)   // a pair of them
  | opening(Fence)
  | closing(Fence)
  | upright  // a "|", which may open, close or stand alone

pub data Piece {
  kind: Kind,
  ink: List<Position>,  // Its own characters. A report points at the first.
  area: Area,           // All that it covers.
  head: Area,           // The part of that which stands on a baseline.
}

pub fn Piece.new(take kind: Kind, take ink: List<Position>, area: Area) -> Piece {
  Piece { kind, head: area.on_line(ink[0].line), ink, area }
}

// No two pieces have the same start.
pub fn Piece.start(self) -> Position { @ink[0] }

pub fn Piece.line(self) -> Int { @head.top }

// From left to right, and then from the bottom up.
pub fn Piece.reading_order(self) -> (Int, Int) { (@head.left, -@line()) }

pub fn Piece.class(self) -> Class? {
  if @kind is :part(form) { form.class() } else { none }
}

pub fn Piece.shown(self) -> Str? {
  if @kind is :part(form) { form.shown() } else { none }
}

pub fn Piece.is_comma(self) -> Bool { @kind is :part(form) and form.is_comma() }

pub fn Piece.ends_term(self) -> Bool {
  @kind is :closing(_) or (@kind is :part(form) and form.ends_term())
}

pub fn Piece.starts_term(self) -> Bool {
  @kind is :opening(_) | :root_sign(_) or (@kind is :part(form) and form.starts_term())
}

pub fn Piece.takes_scripts(self) -> Bool {
  // The claims about a script's owners go by this, so it mustn't overlook the end of a term.
  claim if @kind is :closing(_)
      | :upright
      | :part(
        :fraction(_, _) | :root(_, _) | :selection(_, _, _) | :group(_, _, _) | :matrix(_, _)
      ) {
    result
  }

  claim if @kind is :part(:symbol(symbol)) {
    result == (symbol.class is :number | :letter | :name | :words | :function | :postfix)
  }

  @kind is :part(_) | :closing(_) | :upright and (@class()?.takes_scripts else true)
}

// Tall brackets take scripts too, once they have been read.
pub fn Piece.may_own_script(self) -> Bool { @takes_scripts() or @kind is :tall_brackets(_) }

pub fn Piece.fence(self) -> Fence {
  match @kind {
    :opening(fence) | :closing(fence) => fence
    :upright => :uprights
    else => panic("the piece isn't a bracket")
  }
}

pub fn Piece.awaits_limits(self) -> Bool {
  @kind is :part(:symbol(symbol)) and symbol.class is :series | :integral | :limit
}

pub fn Piece.area_with(self, pieces: [Piece]) -> Area {
  claim result.right >= @area.right
  claim if pieces.is_empty() { result == @area }

  var area = @area
  for piece in pieces { area = area.union(piece.area) }
  area
}

pub fn Piece.node(self) -> Node {
  :part(form) = @kind else panic("the piece hasn't been read yet")
  Node { form, ink: @ink }
}

// What a report calls it.
pub fn Piece.name(self) -> Text {
  match @kind {
    :part(form) => form.title()
    :dashes => "the run of dashes"
    :radical(_) | :root_sign(_) => "the root"
    :tall_brackets(_) => "the bracketed part"
    :opening(_) | :upright => "\"{@fence().opener}\""
    :closing(fence) => "\"{fence.closer}\""
  }
}

pub fn Piece.located(self) -> Text { part_at(@name(), @start()) }

pub fn Piece.problem(self, take reason: Reason) -> Problem { Problem { at: @start(), reason } }
pub fn Piece.as_stray(self) -> Problem { @problem(:stray(@name())) }

pub fn Piece.as_ambiguous(self, owner: Piece, rival: Str) -> Problem {
  @problem(:ambiguous(@raised_or_lowered(owner), owner.located(), rival))
}

pub fn Piece.as_script_or_row(self, owner: Piece) -> Problem {
  @problem(:script_or_row(@raised_or_lowered(owner), owner.located()))
}

fn Piece.raised_or_lowered(self, owner: Piece) -> Text {
  "{@name()} is {if @line() <= owner.line() { "raised" } else { "lowered" }}"
}
