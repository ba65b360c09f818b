// Where a row may stand among others in its block. Without these rules, a misplaced exponent could
// pass for a row.
import ../geometry { Position, Span }
import ../reading/name_clues
import ../reading/region { Region }
import ../reading/tokens
import ../refusals
import ../sheet { Sheet }
import ../vocabulary { compares }
import ./block { Block }
import ./labels { is_label }
import ./rows { PageRow }
import ./words { Chunk }

pub data SharedRow {
  row: PageRow,
  is_bare: Bool,          // It's a formula with no sign such as "=" on its main line.
  has_spaced_sign: Bool,  // as "a + b" has, and a line of scripts seldom does
  start: Position,        // its leftmost character
  first_term: Int?,       // a column
  is_exercise: Bool,      // Its main line is one.
}

// Fails if the row can't be read, or can't share a block with any other.
pub fn read(block: Block, span: Span) -> SharedRow {
  row = rows.read(block, span)
  sheet = block.part(span)
  skimmed = tokens.skim(sheet)
  refusals.check_shared_row(block, row, skimmed)

  main = block.line(row.main_line)
  is_bare = row.passage is :formula(_)
    and not skimmed.pieces.any(piece => piece.line() == main.number and compares(piece.shown()))
  SharedRow {
    is_bare,
    has_spaced_sign: is_bare and main.chunks.any(chunk => words.is_sign(skimmed, chunk)),
    start: block.leftmost_in(span),
    first_term: first_term_of(row, sheet, skimmed, main.chunks),
    is_exercise: main.is_exercise,
    row,
  }
}

pub fn may_adjoin(upper: SharedRow, lower: SharedRow) -> Bool {
  upper.fits_beside(lower) and lower.fits_beside(upper)
}

pub fn SharedRow.fits_beside(self, neighbor: SharedRow) -> Bool {
  if @is_exercise and neighbor.is_exercise { return true }
  not (@is_bare and neighbor.first_term is some(column) and @start.column > column)
}

fn first_term_of(row: PageRow, sheet: Sheet, skimmed: Region, line: [Chunk]) -> Int? {
  label_count = line.find_where(chunk => not is_label(sheet.text_of(chunk.ink))) else line.size
  var skipped = copy line[..label_count]
  if row.passage is :sentence(_) { skipped.append(words.in_sentence(sheet, skimmed, line)) }

  terms = skimmed.pieces.filter(
    piece => piece.area.has_line(row.main_line)
      and name_clues.opens_term(skimmed, piece)
      and not skipped.any(chunk => chunk.area.holds(piece.area))
  )
  terms.map(piece => piece.area.left).min()
}
