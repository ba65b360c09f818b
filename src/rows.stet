// Reads some lines of a block as one row of the page: a formula or a sentence.
import ./audit
import ./block { Block }
import ./formula { Node, Row }
import ./geometry { Position }
import ./main_line
import ./reader
import ./sentences { Sentence }
import ./swallowing

// What gets a line of output in each format.
pub type Passage = formula(Row) | sentence(Sentence)

pub fn Passage.formulas(self) -> List<[Node]> {
  match self {
    :formula(formula) => [formula]
    :sentence(sentence) => sentence.inlines.map(inline => inline.formula[..])
  }
}

// Where each character that it accounts for was typed.
pub fn Passage.ink(self) -> List<Position> {
  match self {
    :formula(formula) => audit.ink_of(formula)
    :sentence(sentence) =>
      sentence.ink + sentence.inlines.flat_map(inline => audit.ink_of(inline.formula))
  }
}

// `bottom` is the first line that's below it.
pub data PageRow { passage: Passage, top: Int, bottom: Int, main_line: Int }

pub fn read(block: Block, top: Int, bottom: Int) -> PageRow {
  lines = block.lines_in(top, bottom)
  main = lines.first_where(line => line.is_sentence)

  // Words in fractions and scripts need quotes, except for capitals in a subscript.
  for line in lines {
    if line.number == main?.number { continue }
    for word in line.sure_words() {
      if line.is_sentence or not word.are_capitals() { fail word.as_unknown() }
    }
  }

  sheet = block.part(top, bottom)
  if main is some(line) {
    passage = Passage.sentence(sentences.read(sheet, line.chunks))
    for formula in passage.formulas() { swallowing.refuse(formula) }
    return PageRow { passage, top, bottom, main_line: line.number }
  }

  formula = reader.read_with_cut_limits(sheet)
  line = lines.first_where(each => main_line.stands_on(formula, each.number))
    else panic("a formula has a baseline")
  if line.sure_words() is [word, ..] { fail word.as_unknown() }
  swallowing.refuse(formula)
  PageRow { passage: :formula(formula), top, bottom, main_line: line.number }
}
