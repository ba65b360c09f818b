// Reads some lines of a block as one row of the page: a formula or a sentence.
import ../audit
import ../formula { Node, Row }
import ../geometry { Position, Span }
import ../reading/reader
import ../refusals
import ../sheet { Sheet }
import ./block { Block, Line }
import ./main_line
import ./sentences { Sentence }

// What gets a line of output in each format.
pub type Passage = formula(Row) | sentence(Sentence)

pub fn Passage.formulas(self) -> List<[Node]> {
  match self {
    :formula(formula) => [formula]
    :sentence(sentence) => sentence.inlines.map(inline => inline.formula[..])
  }
}

// Where each character that it accounts for was typed.
pub fn Passage.ink(self) -> List<Position> {
  match self {
    :formula(formula) => audit.ink_of(formula)
    :sentence(sentence) =>
      sentence.ink + sentence.inlines.flat_map(inline => audit.ink_of(inline.formula))
  }
}

pub data PageRow { passage: Passage, span: Span, main_line: Int }

pub fn read(block: Block, span: Span) -> PageRow {
  lines = block.lines_in(span)
  passage = read_passage(block.part(span), lines)
  PageRow { span, main_line: main_line_of(passage, lines).number, passage }
}

// `sheet` has just what's typed on the lines.
pub fn read_passage(sheet: Sheet, lines: [Line]) -> Passage {
  passage = if lines.any(line => line.has_sure_word()) {
    read_with_words(sheet, lines)
  } else {
    Passage.formula(reader.read_layout(sheet))
  }

  refusals.check_row(passage)
  passage
}

// Words in fractions and scripts need quotes, except for capitals in a subscript.
fn read_with_words(sheet: Sheet, lines: [Line]) -> Passage {
  main = lines.first_where(line => line.is_sentence)
  for line in lines {
    if line.number == main?.number { continue }
    for word in line.sure_words() {
      if line.is_sentence or not word.are_capitals() { fail word.as_unknown() }
    }
  }

  if main is some(line) { return :sentence(sentences.read(sheet, line.chunks)) }

  passage = Passage.formula(reader.read_layout(sheet))
  if main_line_of(passage, lines).sure_words() is [word, ..] { fail word.as_unknown() }
  passage
}

fn main_line_of(passage: Passage, lines: [Line]) -> read Line {
  index = lines.find_where(line => match passage {
    :formula(formula) => main_line.stands_on(formula, line.number)
    :sentence(_) => line.is_sentence
  })

  lines[index else panic("a row has a main line")]
}
