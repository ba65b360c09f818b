// Reads a row whose main line has words: its text, and the formulas between the words.
import unicode
import ../formula { Row }
import ../geometry { Area, Position }
import ../problem { Problem }
import ../reading/piece { Piece }
import ../reading/reader
import ../reading/tokens
import ../sheet { Sheet }
import ./main_line
import ./stretches
import ./words { Chunk }

// A formula, and the text that leads up to it.
pub data Inline { before: Text, formula: Row }

// `ink` is where its text was typed. The formulas account for theirs.
pub data Sentence { inlines: List<Inline> = [], ending: Text = "", ink: List<Position> = [] }

// `chunks` are those of the row's main line.
pub fn read(row: Sheet, chunks: [Chunk]) -> Sentence {
  skimmed = tokens.skim(row)
  line = chunks[0].area.top
  ink = row.glyphs.keys().sorted_by(at => (at.column, at.line))

  var sentence = Sentence {}, done = 0
  for word in words.in_sentence(row, skimmed, chunks) {
    start = ink.partition_point(at => at.column < word.area.left)
    end = ink.partition_point(at => at.column < word.area.right)
    if ink[start..end].first_where(at => at.line != line) is some(at) { fail stray(row, at) }

    sentence.add_stretch(row, skimmed.pieces, ink[done..start], line)
    sentence.add_space()
    sentence.add_text(row, word.ink)
    done = end
  }

  sentence.add_stretch(row, skimmed.pieces, ink[done..], line)
  sentence
}

pub fn Sentence.starts_small(self) -> Bool {
  opening = @inlines.first()?.before else @ending
  opening.char_list().first_items(1).any(unicode.is_lower)
}

pub fn Sentence.continue_with(edit self, next: Sentence) {
  @add_space()
  for inline in next.inlines {
    @ending += inline.before
    @add_formula(inline.formula)
  }

  @ending += next.ending
  @ink.extend(next.ink)
}

fn Sentence.add_stretch(edit self, row: Sheet, pieces: [Piece], ink: [Position], line: Int) {
  if ink.is_empty() { return }
  @add_space()
  stretch = stretches.as_formula(row, pieces, ink, line) else return @add_text(row, ink)

  formula = reader.read_layout(row.only(stretch.formula))
  if not main_line.stands_on(formula, line) {
    fail stray(row, ink.first_where(at => at.line != line) else panic("it stands on some line"))
  }

  // The room that's left under an exponent isn't a space in the text.
  area = row.area_of(stretch.formula)
  @add_text(row, stretch.before)
  if stretch.before.last() is some(last) and last.column + 1 < area.left { @add_space() }
  @add_formula(formula)
  if stretch.after.first() is some(first) and first.column > area.right { @add_space() }
  @add_text(row, stretch.after)
}

fn Sentence.add_formula(edit self, take formula: Row) {
  @inlines.push(Inline { before: replace(edit @ending, ""), formula })
}

fn Sentence.add_space(edit self) {
  if not (@inlines.is_empty() and @ending.is_empty()) { @ending += " " }
}

fn Sentence.add_text(edit self, row: Sheet, ink: [Position]) {
  for index, at in ink {
    glyph = row.at(at)
    if not glyph.char_list().all(unicode.is_printable) {
      fail Problem { at, reason: :unknown_symbol(glyph) }
    }

    if index > 0 and row.area_of([ink[index - 1]]).right < at.column { @add_space() }
    @ending += glyph
    @ink.push(at)
  }
}

fn stray(row: Sheet, at: Position) -> Problem { Problem { at, reason: :stray("\"{row.at(at)}\"") } }
