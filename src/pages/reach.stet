// How far a row could reach, so that a long block needn't be read between every two of its lines.
//
// A line is free if nothing plainly ties it to another, as a bar, brackets or a corner would. Each
// row has about one, however tall it is. This only goes by looks, so it allows a row several.
import ../geometry { Position }
import ../reading/region { Side }
import ../reading/tokens
import ../sheet { Sheet }
import ./block { Block, Line }

// These count free lines. A short block is tried between every two of its lines all the same.
const most_in_short_block = 30
const most_in_row = 10

const openers = `([{|/\⎛⎜⎝⎡⎢⎣│`
const closers = `)]}|/\⎞⎟⎠⎤⎥⎦│`

// No row reaches across any of the `edges`, which include the block's own top and bottom.
pub data Reach { edges: List<Int>, free_lines: List<Int> }

pub fn Reach.new(block: Block) -> Reach {
  drawn = tokens.skim(block.sheet).pieces
    .filter(piece => piece.awaits_limits() or piece.kind is :radical(_))
  strokes = Set.of(drawn.filter(sign => sign.area != sign.head).flat_map(sign => sign.ink))

  free = block.lines.filter(line => {
    if line.is_sentence { return true }
    first =
      outside_brackets(block.sheet, line.ink.filter(at => not strokes.has(at))) else return false
    not Side.all.any(side => is_tied(block, first, side))
  })

  Reach {
    edges: [block.top()] + block.breaks() + [block.bottom()],
    free_lines: free.map(line => line.number),
  }
}

// The highest top of a row that ends just above `bottom`.
pub fn Reach.above(self, bottom: Int) -> Int {
  edge = @edges.get(@edges.partition_point(line => line < bottom) - 1) else bottom
  if @free_lines.size <= most_in_short_block { return edge }
  index = @free_lines.partition_point(line => line < bottom) - most_in_row - 1
  if @free_lines.get(index) is some(line) { max(line + 1, edge) } else { edge }
}

// The lowest bottom of a row that starts at `top`.
pub fn Reach.below(self, top: Int) -> Int {
  edge = @edges.get(@edges.partition_point(line => line <= top)) else top
  if @free_lines.size <= most_in_short_block { return edge }
  index = @free_lines.partition_point(line => line < top) + most_in_row
  if @free_lines.get(index) is some(line) { min(line, edge) } else { edge }
}

// The first character of a line that isn't between tall brackets.
fn outside_brackets(sheet: Sheet, line: [Position]) -> Position? {
  var rest = line
  while rest.first() is some(first) {
    sides = Side.all.filter(side => goes_on(sheet, first, side, openers))
    closer = partner(sheet, rest, sides) else return first
    rest = rest[closer + 1..]
  }

  none
}

// Where the bracket that starts the line is closed, by one that goes on to the same side.
fn partner(sheet: Sheet, line: [Position], sides: [Side]) -> Int? {
  var depth = 0
  for index, at in line {
    if sheet.at(at) is "(" | "[" | "\{" { depth += 1 }
    if sheet.at(at) is ")" | "]" | "}" { depth -= 1 }
    if index > 0 and depth == 0 and sides.any(side => goes_on(sheet, at, side, closers)) {
      return index
    }
  }

  none
}

fn goes_on(sheet: Sheet, at: Position, side: Side, strokes: Str) -> Bool {
  strokes.contains(sheet.at(at)) and strokes.contains(sheet.at(at.moved(down: side.step)))
}

// Whether it's over or under a bar, or at a corner. A bar's own parts may come between.
fn is_tied(block: Block, first: Position, side: Side) -> Bool {
  own = dashes_at(block.sheet, first)
  var at = first.moved(down: side.step)
  while block.span().has_line(at.line) {
    if block.sheet.glyphs.has(at) {
      other = dashes_at(block.sheet, at)
      if other >= own { return other > own }
    } else if block.sheet.glyphs.has(at.moved(right: -1)) {
      // Lines of working may each be indented a little more than the last.
      return not block.line(first.line).ink.any(sign => block.sheet.at(sign) is "=" | "+")
    }

    at = at.moved(down: side.step)
  }

  false
}

// The length of the run of dashes that passes through a position.
fn dashes_at(sheet: Sheet, middle: Position) -> Int {
  var at = middle
  if not tokens.is_dash(sheet.at(at)) { return 0 }
  while tokens.is_dash(sheet.at(at.moved(right: -1))) { at = at.moved(right: -1) }
  sheet.run(at, tokens.is_dash).char_count()
}
