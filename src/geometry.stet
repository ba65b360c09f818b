// Places in the typed notes. Lines and columns count from 1, as an editor shows them.

pub data Position { line: Int, column: Int }

pub Position is Ordered

pub Position is Shown {
  fn text(self) -> Text { "{@line}:{@column}" }
}

pub fn Position.moved(self, down: Int = 0, right: Int = 0) -> Position {
  Position { line: @line + down, column: @column + right }
}

// A run of lines. `bottom` is the first line that's below it.
pub data Span { top: Int, bottom: Int }

pub Span is Ordered

// The span of one line.
pub fn Span.new(line: Int) -> Span { Span { top: line, bottom: line + 1 } }

pub fn Span.height(self) -> Int { @bottom - @top }
pub fn Span.has_line(self, line: Int) -> Bool { @top <= line < @bottom }
pub fn Span.holds(self, other: Span) -> Bool { @top <= other.top and other.bottom <= @bottom }
pub fn Span.meets(self, other: Span) -> Bool { @top < other.bottom and other.top < @bottom }

pub fn Span.first_and_last(self) -> [Int; 2] { [@top, @bottom - 1] }
pub fn Span.lines_beside(self) -> [Int; 2] { [@top - 1, @bottom] }

pub fn Span.union(self, other: Span) -> Span {
  Span { top: min(@top, other.top), bottom: max(@bottom, other.bottom) }
}

// A rectangle. `bottom` and `right` are the first line and column that are outside it.
pub data Area { top: Int, bottom: Int, left: Int, right: Int }

// The area of `width` columns on one line.
pub fn Area.new(start: Position, width: Int = 1) -> Area {
  Area { top: start.line, bottom: start.line + 1, left: start.column, right: start.column + width }
}

pub fn Area.span(self) -> Span { Span { top: @top, bottom: @bottom } }
pub fn Area.width(self) -> Int { @right - @left }
pub fn Area.middle_line(self) -> Int { (@top + @bottom) / 2 }
pub fn Area.has_line(self, line: Int) -> Bool { @top <= line < @bottom }

pub fn Area.meets(self, other: Area) -> Bool {
  @left < other.right and other.left < @right and @top < other.bottom and other.top < @bottom
}

pub fn Area.is_within_a_line_of(self, other: Area) -> Bool {
  @top <= other.bottom and other.top <= @bottom
}

// Whether it's where a script of `base` would start.
pub fn Area.covers_corner_of(self, base: Area) -> Bool {
  @left <= base.right < @right and @is_within_a_line_of(base)
}

pub fn Area.holds(self, other: Area) -> Bool { @union(other) == self }

// The same columns, on one line.
pub fn Area.on_line(self, line: Int) -> Area { Area { ..self, top: line, bottom: line + 1 } }

pub fn Area.union(self, other: Area) -> Area {
  Area {
    top: min(@top, other.top),
    bottom: max(@bottom, other.bottom),
    left: min(@left, other.left),
    right: max(@right, other.right),
  }
}
