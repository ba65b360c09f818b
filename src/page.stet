// Reads a block of a page as its formulas and sentences.
import ./audit
import ./block { Block }
import ./cuts
import ./doubts
import ./faults
import ./geometry { Position }
import ./problem { Problem }
import ./rows { PageRow, Passage }
import ./sheet { Sheet }

pub fn read_block(sheet: Sheet) -> List<Passage> {
  // Every typed character is used exactly once, as text or in a formula.
  claim if succeeds { audit.has_each_once(ink_of(result), sheet) }

  passages = joined(rows_of(Block(sheet)))
  if not audit.matches_sheet(ink_of(passages), sheet) {
    fail Problem { at: sheet.start(), reason: :failed_audit }
  }

  passages
}

fn rows_of(block: Block) -> List<PageRow> {
  whole = rows.read(block, block.top(), block.bottom()) catch _ {
    found = cuts.fewest_rows(block) catch stuck { fail faults.blame(block, stuck) }
    doubts.refuse_if_two_ways(block, found)
    return found
  }

  [whole]
}

fn joined(take typed: List<PageRow>) -> List<Passage> {
  var passages = List<Passage>()
  for row in take typed {
    if row.passage is :sentence(next)
        and next.starts_small()
        and edit passages.last() is some(:sentence(above)) {
      above.continue_with(next)
    } else {
      passages.push(row.passage)
    }
  }

  passages
}

fn ink_of(passages: [Passage]) -> List<Position> {
  passages.flat_map(passage => match passage {
    :formula(formula) => audit.ink_of(formula)
    :sentence(sentence) =>
      sentence.ink + sentence.inlines.flat_map(inline => audit.ink_of(inline.formula))
  })
}
