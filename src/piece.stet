// A piece is something on the page whose place in the formula isn't settled yet.
import ./formula { Form }
import ./geometry { Area, Position }

pub type Kind =
  | part(Form)  // a symbol, or a structure whose inside has been read
  | dashes      // a fraction bar or a minus sign

pub data Piece {
  kind: Kind,
  ink: List<Position>,  // Its own characters. A report points at the first.
  area: Area,           // All that it covers.
  head: Area,           // The part of that which stands on a baseline.
}
