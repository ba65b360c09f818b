// Divides the notes into formulas, and gives each typed character its line and column.
import unicode
import ./geometry { Position }

const tab_width = 8

// The characters of one formula, in reading order. Each is kept together with its accents.
pub data Sheet { glyphs: Map<Position, Text> = Map(), width: Int = 0 }

// Returns the character that's typed at a position, which is a space if there's none.
pub fn Sheet.at(self, position: Position) -> Str {
  if @glyphs.get(position) is some(glyph) { glyph } else { " " }
}

// Returns a sheet for each run of lines that aren't blank.
pub fn split(notes: Str) -> List<Sheet> {
  var sheets = List<Sheet>(), current = Sheet {}
  for index, line in notes.trim_prefix("\u{feff}").lines() {
    typed = glyphs_of(line, index + 1)
    for (position, glyph) in typed {
      current.glyphs[position] = glyph
      current.width = max(current.width, position.column)
    }

    if typed.is_empty() and not current.glyphs.is_empty() {
      sheets.push(replace(edit current, Sheet {}))
    }
  }

  if not current.glyphs.is_empty() { sheets.push(current) }
  sheets
}

fn glyphs_of(text: Str, line: Int) -> List<(Position, Text)> {
  var glyphs = List<(Position, Text)>(), width = 0
  for glyph in unicode.graphemes(text) {
    if glyph == "\t" {
      width = (width + 1).round_up(tab_width)
    } else if unicode.trim(glyph).is_empty() {
      width += unicode.display_width(glyph)
    } else {
      glyphs.push((Position { line, column: width + 1 }, glyph))

      // An invisible character takes a column too, or the next one would overwrite it.
      width += max(unicode.display_width(glyph), 1)
    }
  }

  glyphs
}
