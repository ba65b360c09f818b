// What a block's runs of dashes look like, before it's known which lines their rows have.
import ./block { Block }
import ./fractions
import ./piece { Piece }
import ./region { Side }
import ./tokens
import ./words { Chunk }

// Those on a line that are too long to be minus signs.
pub fn long_runs(block: Block, number: Int) -> List<Piece> {
  runs(block, number).filter(run => run.ink.size > fractions.most_minus_signs)
}

// Whether a line has dashes that something just fits over and under.
pub fn has_fraction(block: Block, number: Int) -> Bool {
  runs(block, number).any(run => Side.all.all(side => {
    part = part_of(block, run, side)
    fits(run, part) and not tokens.is_dash(block.sheet.at(part[0].ink[0]))
  }))
}

fn runs(block: Block, number: Int) -> List<Piece> {
  line = block.lines.get(number - block.top()) else return []
  tokens.skim(block.sheet.only(line.ink)).filter(piece => piece.kind is :dashes)
}

fn part_of(block: Block, run: Piece, side: Side) -> List<Chunk> {
  line = block.lines.get(run.line() + side.step - block.top()) else return []
  line.chunks.filter(chunk => chunk.area.meets(run.area.on_line(line.number)))
}

fn fits(run: Piece, part: [Chunk]) -> Bool {
  not part.is_empty() and part.all(chunk => run.area.holds(chunk.area.on_line(run.line())))
}
