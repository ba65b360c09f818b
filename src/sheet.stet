// Divides the notes at their blank lines, and gives each typed character its line and column.
import unicode
import ./geometry { Area, Position }

const tab_width = 8

// The characters between two blank lines, or some of them, such as one row's or one formula's.
// Each is kept together with its accents.
pub data Sheet { glyphs: Map<Position, Text> = Map(), first_line: Int = 0, width: Int = 0 }

// Returns the character that's typed at a position, which is a space if there's none.
pub fn Sheet.at(self, position: Position) -> Str {
  if @glyphs.get(position) is some(glyph) { glyph } else { " " }
}

// Where its first character is.
pub fn Sheet.start(self) -> Position { @glyphs.keys().min() else panic("a formula isn't blank") }

// Returns the characters from `start` up to the first that doesn't belong.
pub fn Sheet.run(self, start: Position, belongs: fn(Str) -> Bool) -> Text {
  var text = "", at = start
  while belongs(@at(at)) {
    text += @at(at)
    at = at.moved(right: 1)
  }

  text
}

// Follows a stroke down from `top`, through any number of `middle`s, to a `bottom`.
pub fn Sheet.upright_stroke(self, top: Position, middle: Str, bottom: Str) -> Area? {
  var last = top
  while @at(last.moved(down: 1)) == middle { last = last.moved(down: 1) }
  if bottom != middle { last = last.moved(down: 1) }
  if last != top and @at(last) == bottom { Area(top).union(Area(last)) } else { none }
}

pub fn Sheet.typed_in(self, area: Area) -> List<Position> {
  var typed = List<Position>()
  for line in area.top..area.bottom {
    for column in area.left..area.right {
      if @glyphs.has(Position { line, column }) { typed.push(Position { line, column }) }
    }
  }

  typed
}

pub fn Sheet.text_of(self, ink: [Position]) -> Text { ink.map(at => @at(at)).join("") }

pub fn Sheet.area_of(self, ink: [Position]) -> Area {
  var area = Area(ink[0])
  for at in ink {
    area = area.union(Area(at, max(unicode.display_width(@at(at)), 1)))
  }

  area
}

// A sheet with just these characters.
pub fn Sheet.only(self, ink: [Position]) -> Sheet {
  area = @area_of(ink)
  Sheet {
    glyphs: Map.of(ink, at => (at, "{@at(at)}")),
    first_line: area.top,
    width: area.right - 1,
  }
}

pub fn Sheet.erase(edit self, ink: [Position]) {
  for position in ink { _ = @glyphs.swap_remove(position) }
}

// Returns a sheet for each run of lines that aren't blank.
pub fn split(notes: Str) -> List<Sheet> {
  var sheets = List<Sheet>(), current = Sheet {}
  for index, line in notes.trim_prefix("\u{feff}").lines() {
    if current.glyphs.is_empty() { current.first_line = index + 1 }
    typed = glyphs_of(line, index + 1)
    for (position, glyph) in typed {
      current.glyphs[position] = glyph
      current.width = max(current.width, position.column)
    }

    if typed.is_empty() and not current.glyphs.is_empty() {
      sheets.push(replace(edit current, Sheet {}))
    }
  }

  if not current.glyphs.is_empty() { sheets.push(current) }
  sheets
}

// Such a break may start a line or a page, or go back to type over this line. Between two
// characters it's kept as one of them, to be reported.
pub fn is_odd_break(glyph: Str) -> Bool {
  glyph is "\r" | "\u{b}" | "\u{c}" | "\u{85}" | "\u{2028}" | "\u{2029}"
}

fn glyphs_of(text: Str, line: Int) -> List<(Position, Text)> {
  var glyphs = List<(Position, Text)>(), width = 0
  for glyph in unicode.graphemes(text) {
    if glyph == "\t" {
      width = (width + 1).round_up(tab_width)
    } else if is_odd_break(glyph) and glyphs.is_empty() {
      width = 0
    } else if unicode.trim(glyph).is_empty() and not is_odd_break(glyph) {
      width += unicode.display_width(glyph)
    } else {
      glyphs.push((Position { line, column: width + 1 }, glyph))

      // An invisible character takes a column too, or the next one would overwrite it.
      width += max(unicode.display_width(glyph), 1)
    }
  }

  while glyphs.last() is some((_, last)) and is_odd_break(last) { _ = glyphs.pop() }
  glyphs
}
