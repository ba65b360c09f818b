// Which rows may share a block. Without these rules, a misplaced exponent could pass for a row, and
// two equations with a rule between them for a fraction.
import ./bars
import ./block { Block }
import ./geometry { Position }
import ./labels { is_label }
import ./loose_scripts
import ./name_clues
import ./region { Region }
import ./rows { PageRow }
import ./sheet { Sheet }
import ./swallowing { compares }
import ./tokens
import ./words { Chunk }

pub data SharedRow {
  row: PageRow,
  is_bare: Bool,          // It's a formula with no sign such as "=" on its main line.
  has_spaced_sign: Bool,  // as "a + b" has, and a line of scripts seldom does
  start: Position,        // its leftmost character
  first_term: Int?,       // a column
  is_exercise: Bool,      // Its main line is one.
}

// Fails if the row can't be read, or can't share a block with any other.
pub fn read(block: Block, top: Int, bottom: Int) -> SharedRow {
  row = rows.read(block, top, bottom)
  for formula in row.passage.formulas() {
    swallowing.refuse_if_ruled_off(formula, even_in_brackets: true)
  }

  if row.passage is :sentence(_) { refuse_if_bar_is_cut(block, row) }

  sheet = block.part(top, bottom)
  skimmed = Region { pieces: tokens.skim(sheet) }
  is_bare = row.passage is :formula(_)
    and not skimmed.pieces.any(piece => piece.line() == row.main_line and compares(piece.shown()))
  if is_bare and skimmed.pieces is [only] { fail only.as_stray() }

  start = sheet.glyphs.keys().min_by(at => (at.column, at.line)) else panic("a row isn't blank")
  if loose_scripts.hang_on_sentence(block, top, bottom) {
    fail skimmed.piece_at(start)?.as_stray() else panic("a formula has only known symbols")
  }

  line = block.line(row.main_line).chunks
  has_spaced_sign = is_bare and line.any(chunk => words.is_sign(skimmed, chunk))
  first_term = first_term_of(row, sheet, skimmed, line)
  SharedRow {
    row,
    is_bare,
    has_spaced_sign,
    start,
    first_term,
    is_exercise: block.line(row.main_line).is_exercise,
  }
}

pub fn may_adjoin(upper: SharedRow, lower: SharedRow) -> Bool {
  upper.fits_beside(lower) and lower.fits_beside(upper)
}

pub fn SharedRow.fits_beside(self, neighbor: SharedRow) -> Bool {
  if @is_exercise and neighbor.is_exercise { return true }
  not (@is_bare and neighbor.first_term is some(column) and @start.column > column)
}

// With its parts cut off as rows, a bar in a sentence would pass for text.
fn refuse_if_bar_is_cut(block: Block, row: PageRow) {
  for run in bars.long_runs(block, row.main_line) {
    if (row.top == row.main_line and bars.has_part(block, run, :above))
        or (row.bottom == row.main_line + 1 and bars.has_part(block, run, :below)) {
      fail run.problem(:not_a_bar)
    }
  }
}

fn first_term_of(row: PageRow, sheet: Sheet, skimmed: Region, line: [Chunk]) -> Int? {
  label_count = line.find_where(chunk => not is_label(sheet.text_of(chunk.ink))) else line.size
  var skipped = copy line[..label_count]
  if row.passage is :sentence(_) { skipped.append(words.in_sentence(sheet, skimmed, line)) }

  terms = skimmed.pieces.filter(
    piece => piece.area.has_line(row.main_line)
      and name_clues.opens_term(skimmed, piece)
      and not skipped.any(chunk => chunk.area.holds(piece.area))
  )
  terms.map(piece => piece.area.left).min()
}
