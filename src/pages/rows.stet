// Reads some lines of a block as one row of the page: a formula or a sentence.
import ../audit
import ../formula { Node, Row }
import ../geometry { Position, Span }
import ../reading/reader
import ../refusals
import ../sheet { Sheet }
import ./block { Block, Line }
import ./main_line
import ./sentences { Sentence }

// What gets a line of output in each format.
pub type Passage = formula(Row) | sentence(Sentence)

pub fn Passage.formulas(self) -> List<[Node]> {
  match self {
    :formula(formula) => [formula]
    :sentence(sentence) => sentence.inlines.map(inline => inline.formula[..])
  }
}

// Where each character that it accounts for was typed.
pub fn Passage.ink(self) -> List<Position> {
  match self {
    :formula(formula) => audit.ink_of(formula)
    :sentence(sentence) =>
      sentence.ink + sentence.inlines.flat_map(inline => audit.ink_of(inline.formula))
  }
}

pub data PageRow { passage: Passage, span: Span, main_line: Int }

pub fn read(block: Block, span: Span) -> PageRow {
  lines = block.lines_in(span)
  refusals.check_words_of_row(lines)
  passage = read_passage(block.part(span), lines)
  PageRow { span, main_line: main_line_of(passage, lines).number, passage }
}

// The same for all of the block's lines, from the very sheet that's read without --page.
pub fn read_whole(block: Block) -> Passage {
  claim if not block.has_sure_word()
      and reader.read_layout(block.sheet) returns formula
      and refusals.check_row(:formula(formula)) returns _ {
    succeeds and result == :formula(formula) and audit.matches_sheet(result.ink(), block.sheet)
  }

  refusals.check_words_of_row(block.lines)
  read_passage(block.sheet, block.lines)
}

// `sheet` has just what's typed on the lines.
fn read_passage(sheet: Sheet, lines: [Line]) -> Passage {
  has_words = lines.any(line => line.has_sure_word())
  passage = if has_words and lines.first_where(line => line.is_sentence) is some(main) {
    Passage.sentence(sentences.read(sheet, main.chunks))
  } else {
    Passage.formula(reader.read_layout(sheet))
  }

  // Capitals that looked like a subscript may have turned out to be on the main line.
  if has_words and passage is :formula(_) {
    if main_line_of(passage, lines).sure_words() is [word, ..] { fail word.as_unknown() }
  }

  refusals.check_row(passage)
  passage
}

fn main_line_of(passage: Passage, lines: [Line]) -> read Line {
  index = lines.find_where(line => match passage {
    :formula(formula) => main_line.stands_on(formula, line.number)
    :sentence(_) => line.is_sentence
  })

  lines[index else panic("a row has a main line")]
}
