// The lines between two blank ones on a page, which may hold several rows.
import ../geometry { Position, Span }
import ../sheet { Sheet }
import ./labels
import ./lowered_words
import ./words { Chunk, Letters }

pub data Block { sheet: Sheet, lines: List<Line> }

pub data Line {
  number: Int,
  ink: List<Position>,
  chunks: List<Chunk>,
  is_sentence: Bool = false,
  is_exercise: Bool = false,  // It starts as "(a) (x + 1)" does.
}

pub fn Line.has_sure_word(self) -> Bool { @chunks.any(chunk => chunk.is_sure()) }
pub fn Line.sure_words(self) -> List<Letters> { @chunks.filter_map(chunk => chunk.sure) }

pub fn Block.new(sheet: Sheet) -> Block {
  var lines = List<Line>()
  for number, ink in sheet.glyphs.keys().sorted().group_by(at => at.line) {
    var line = Line { number, ink, chunks: words.chunks(sheet, ink) }
    line.is_sentence = line.chunks.any(chunk => chunk.is_sure())
      and not (lines.last() is some(above) and lowered_words.are_subscripts(sheet, above, line))
    lines.push(line)
  }

  for index, is_exercise in labels.find_exercises(sheet, lines) {
    lines[index].is_exercise = is_exercise
  }

  Block { sheet, lines }
}

// The lines that have to start a row, since two exercises are never one.
pub fn Block.breaks(self) -> List<Int> {
  var found = List<Int>()
  for index in 1..@lines.size {
    if @lines[index - 1].is_exercise and @lines[index].is_exercise {
      found.push(@lines[index].number)
    }
  }

  found
}

pub fn Block.has_sure_word(self) -> Bool { @lines.any(line => line.has_sure_word()) }

pub fn Block.top(self) -> Int { @lines[0].number }
pub fn Block.bottom(self) -> Int { @top() + @lines.size }
pub fn Block.span(self) -> Span { Span { top: @top(), bottom: @bottom() } }

pub fn Block.line(self, number: Int) -> read Line { @lines[number - @top()] }

// The same, for a line that may be outside the block.
pub fn Block.get_line(self, number: Int) -> read Line? { @lines.get(number - @top()) }

pub fn Block.lines_in(self, span: Span) -> [Line] {
  @lines[span.top - @top()..span.bottom - @top()]
}

pub fn Block.ink_in(self, span: Span) -> List<Position> {
  @lines_in(span).flat_map(line => line.ink)
}

pub fn Block.leftmost_in(self, span: Span) -> Position {
  line = @lines_in(span).min_by(each => each.ink[0].column) else panic("a row isn't blank")
  line.ink[0]
}

pub fn Block.part(self, span: Span) -> Sheet { @sheet.only(@ink_in(span)) }
