// Pieces that are read together, as one expression: a whole formula, a numerator and so on.
import ../geometry { Area, Position }
import ./piece { Piece }

pub data Region {
  pieces: List<Piece>,
  may_have_rows: Bool = false,  // If so, what's straight above a piece may be another entry.
}

pub table Side | step: Int {
  above        | -1
  below        | 1
}

pub fn Region.has_material(self, area: Area) -> Bool {
  @pieces.any(piece => piece.area.meets(area))
}

// The same, but a comma doesn't count where it may only be parting two entries of a matrix.
pub fn Region.has_substance(self, area: Area) -> Bool {
  @pieces.any(piece => piece.area.meets(area) and not (@may_have_rows and piece.is_comma()))
}

// Stretches a one-line area over the lines on one side of it, up to the first that's blank in its
// columns. That gap is what keeps a fraction in an exponent apart from the subscript under it.
pub fn Region.stretch(self, start: Area, side: Side) -> Area {
  var area = start, line = start.on_line(start.top + side.step)
  while @has_substance(line) and not @ends_with_operation(line) {
    area = area.union(line)
    line = line.on_line(line.top + side.step)
  }

  area
}

// A sum inside a fraction has its term beside it. If it has none, the fraction is its limit, unless
// a roof keeps them apart.
fn Region.ends_with_operation(self, line: Area) -> Bool {
  @pieces.any(
    sign => sign.area.meets(line)
      and sign.awaits_limits()
      and not @has_material(Area { ..sign.area, left: sign.area.right, right: line.right })
      and not @pieces.any(root => root.kind is :radical(_) and root.area.holds(sign.area))
  )
}

pub fn Region.remove_where(edit self, matches: fn(Piece) -> Bool) -> List<Piece> {
  removed = @pieces.filter(matches)
  @pieces.retain(piece => not matches(piece))
  removed
}

// Removes what `frame` has in the area. Fails if a piece is only partly inside it.
pub fn Region.remove_contents(edit self, frame: Piece, area: Area) -> List<Piece> {
  contents = @remove_where(piece => piece.area.meets(area) and piece.start() != frame.start())
  if contents.first_where(piece => not area.holds(piece.area)) is some(piece) {
    fail piece.problem(:sticks_out(piece.name(), frame.located()))
  }

  contents
}

pub fn Region.piece_at(self, position: Position) -> Piece? {
  @pieces.first_where(piece => piece.area.meets(Area(position)))
}

pub fn Region.has(self, wanted: Piece) -> Bool {
  @pieces.any(piece => piece.start() == wanted.start())
}

pub fn Region.replace(edit self, replaced: Piece, take pieces: List<Piece>) {
  @pieces.retain(piece => piece.start() != replaced.start())
  @pieces.append(pieces)
}
