// Reads a block of a page as its formulas and sentences.
import ../audit
import ../geometry { Position }
import ../problem { Problem }
import ../reading/reader
import ../refusals
import ../sheet { Sheet }
import ./block { Block }
import ./cuts
import ./doubts
import ./faults
import ./rows { PageRow, Passage }

pub fn read_block(block: Block) -> List<Passage> {
  // Every typed character is used exactly once, as text or in a formula.
  claim if succeeds { audit.has_each_once(ink_of(result), block.sheet) }

  // Each formula or paragraph was typed wholly above the next.
  claim if succeeds { audit.is_top_down(inks_of(result)) }

  // What's read without --page, and has no sure word, is read the same with it, unless it may have
  // swallowed a row.
  claim if not block.has_sure_word()
      and block.breaks().is_empty()
      and reader.read_formula(block.sheet) returns formula
      and refusals.check_row(:formula(formula)) returns _ {
    succeeds and result.size == 1 and result[0] is :formula(same) and same == formula
  }

  whole = as_one_row(block)
  passages: List<Passage> = if whole is some(only) { [only] } else { joined(cut(block)) }
  for passage in passages {
    for formula in passage.formulas() { refusals.check_formula(formula) }
  }

  if not passes_audit(passages, block.sheet) {
    fail Problem { at: block.sheet.start(), reason: :failed_audit }
  }

  passages
}

fn as_one_row(block: Block) -> Passage? {
  if not block.breaks().is_empty() { return none }
  rows.read_whole(block) catch _ { return none }
}

fn cut(block: Block) -> List<PageRow> {
  found = cuts.fewest_rows(block) catch stuck { fail faults.blame(block, stuck) }
  doubts.refuse_if_two_ways(block, found)
  faults.refuse_if_matrix_is_cut(block, found)
  found
}

fn joined(take typed: List<PageRow>) -> List<Passage> {
  var passages = List<Passage>()
  for row in take typed {
    if row.passage is :sentence(next)
        and next.starts_small()
        and edit passages.last() is some(:sentence(above)) {
      above.continue_with(next)
    } else {
      passages.push(row.passage)
    }
  }

  passages
}

fn passes_audit(passages: [Passage], sheet: Sheet) -> Bool {
  claim if result {
    audit.has_each_once(ink_of(passages), sheet) and audit.is_top_down(inks_of(passages))
  }

  // It asks no more of a whole formula than reading it did.
  claim if passages is [only] and audit.matches_sheet(only.ink(), sheet) { result }

  audit.matches_sheet(ink_of(passages), sheet) and audit.runs_top_down(inks_of(passages))
}

fn ink_of(passages: [Passage]) -> List<Position> { inks_of(passages).flatten() }

fn inks_of(passages: [Passage]) -> List<List<Position>> { passages.map(passage => passage.ink()) }
