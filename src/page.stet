// Reads a block of a page as its formulas and sentences.
import ./audit
import ./block { Block }
import ./geometry { Position }
import ./problem { Problem }
import ./rows { Passage }
import ./sheet { Sheet }

pub fn read_block(sheet: Sheet) -> List<Passage> {
  // Every typed character is used exactly once, as text or in a formula.
  claim if succeeds { audit.has_each_once(ink_of(result), sheet) }

  block = Block(sheet)
  passages: List<Passage> = [rows.read(block, block.top(), block.bottom()).passage]
  if not audit.matches_sheet(ink_of(passages), sheet) {
    fail Problem { at: sheet.start(), reason: :failed_audit }
  }

  passages
}

fn ink_of(passages: [Passage]) -> List<Position> {
  passages.flat_map(passage => match passage {
    :formula(formula) => audit.ink_of(formula)
    :sentence(sentence) =>
      sentence.ink + sentence.inlines.flat_map(inline => audit.ink_of(inline.formula))
  })
}
