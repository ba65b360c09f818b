// What a block's runs of dashes look like, before it's known which lines their rows have.
import ../geometry { Area }
import ../reading/fractions
import ../reading/piece { Piece }
import ../reading/region { Side }
import ../reading/tokens
import ./block { Block }
import ./words { Chunk, Letters }

// Those on a line that are too long to be minus signs.
pub fn long_runs(block: Block, number: Int) -> List<Piece> {
  runs(block, number).filter(run => run.ink.size > fractions.most_minus_signs)
}

// Whether a line has dashes that something just fits over and under.
pub fn has_fraction(block: Block, number: Int) -> Bool {
  runs(block, number).any(run => Side.all.all(side => {
    part = part_of(block, run, side)
    fits(run, part) and not tokens.is_dash(block.sheet.at(part[0].ink[0]))
  }))
}

// Whether the next line on that side has what could be a numerator or a denominator, and not just
// prose that runs past.
pub fn has_part(block: Block, run: Piece, side: Side) -> Bool {
  if part_of(block, run, side).is_empty() { return false }
  not block.line(run.line() + side.step).is_sentence
    or fits(run, part_of(block, run, side, margin: 2))
}

// The first word that keeps the dashes from being a fraction bar, for want of quotes.
pub fn unquoted_word(block: Block, run: Piece) -> Letters? {
  if not Side.all.all(side => has_part(block, run, side)) or is_underline(block, run) {
    return none
  }

  Side.all.flat_map(side => part_of(block, run, side)).filter_map(chunk => chunk.sure).first()
}

// It's alone on its line, and doesn't have two parts with one of them centered.
fn is_underline(block: Block, run: Piece) -> Bool {
  (above, below) = (block.line(run.line() - 1), block.line(run.line() + 1))
  has_parts = fits(run, below.chunks)
    and not block.sheet.text_of(below.ink).has('=')
    and max(above.ink[0].column, below.ink[0].column) > run.area.left
  block.line(run.line()).ink == run.ink and not has_parts
}

fn runs(block: Block, number: Int) -> List<Piece> {
  line = block.get_line(number) else return []
  tokens.skim(block.sheet.only(line.ink)).pieces.filter(piece => piece.kind is :dashes)
}

fn part_of(block: Block, run: Piece, side: Side, margin: Int = 0) -> List<Chunk> {
  line = block.get_line(run.line() + side.step) else return []
  columns = Area { ..run.area, left: run.area.left - margin, right: run.area.right + margin }
  line.chunks.filter(chunk => chunk.area.meets(columns.on_line(line.number)))
}

fn fits(run: Piece, part: [Chunk]) -> Bool {
  not part.is_empty() and part.all(chunk => run.area.holds(chunk.area.on_line(run.line())))
}
