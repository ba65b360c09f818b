// Cuts a block, between lines, into the fewest rows that can share it.
//
// It works down the block, and finds the fewest rows that end above each line. Reading is what
// takes the time, so a row is only read if it could be the last of those.
import ../geometry { Span }
import ./block { Block }
import ./reach { Reach }
import ./rows { PageRow }
import ./sharing { SharedRow }

// The best ways to cut all that's above some line.
data Cuts { count: Int, last_rows: List<Span> }

// A row, and the best cuts above it that it can follow.
data Placed { shared: SharedRow, above: Cuts }

data Search {
  reach: Reach,
  fewest: Map<Int, Int> = Map(),  // The number of rows above each line that a cut can reach.
  tried: Map<Span, Placed?> = Map(),
  unplaced: SharedRow? = none,  // The lowest row that was read, but could follow none.
}

// No cut gets past `line`. `misfit` is any row that stops it by starting too far right.
pub data Stuck { line: Int, misfit: SharedRow? }

// Returns each row that's in any of the best cuts, by top and then by bottom. So if the block can
// be cut in two ways, some of them overlap.
pub fn fewest_rows(block: Block) -> List<PageRow> {
  var search = Search { reach: Reach(block) }
  for line in block.top()..block.bottom() {
    if search.best(block, line, none) is some(cuts) { search.fewest[line] = cuts.count }
  }

  last = search.best(block, block.bottom(), none) else fail search.stuck(block)
  search.rows_of(last)
}

// `next` is a row that has to be able to follow them.
fn Search.best(edit self, block: Block, bottom: Int, next: SharedRow?) -> Cuts? {
  if bottom == block.top() { return Cuts { count: 0, last_rows: [] } }

  var candidates = List<(Int, Span)>()
  for top in @reach.above(bottom)..bottom {
    if @fewest.get(top) is some(count) { candidates.push((count, Span { top, bottom })) }
  }

  var best: Cuts? = none
  for (least, span) in candidates.sorted() {
    if best is some(found) and least >= found.count { break }
    @try_row(block, span)
    placed = @tried[span] else continue
    if next is some(below) and not sharing.may_adjoin(placed.shared, below) { continue }

    count = placed.above.count + 1
    if edit best is some(found) and found.count <= count {
      if found.count == count { found.last_rows.push(span) }
    } else {
      best = Cuts { count, last_rows: [span] }
    }
  }

  best
}

fn Search.try_row(edit self, block: Block, span: Span) {
  if @tried.has(span) { return }
  @tried[span] = none
  shared = sharing.read(block, span) catch _ { return }
  above = @best(block, span.top, shared) else {
    if span.bottom > (@unplaced?.row.span.bottom else 0) { @unplaced = shared }
    return
  }

  @tried[span] = Placed { shared, above }
}

fn Search.rows_of(self, last: Cuts) -> List<PageRow> {
  var found = Map<Span, PageRow>(), waiting = copy last.last_rows
  while waiting.pop() is some(span) {
    if found.has(span) { continue }
    placed = @tried[span] else panic("a cut has only rows that were placed")
    found[span] = placed.shared.row
    waiting.extend(placed.above.last_rows)
  }

  found.values().sorted_by(row => row.span)
}

fn Search.stuck(edit self, block: Block) -> Stuck {
  line = @fewest.keys().max() else panic("the top needs no cut")
  lower = @unplaced.take() else return Stuck { line, misfit: none }
  if lower.row.span.bottom <= line { return Stuck { line, misfit: none } }

  above = @best(block, lower.row.span.top, none) else panic("rows only start where a cut reaches")
  upper = @tried[above.last_rows[0]]?.shared else panic("a cut has only rows that were placed")
  Stuck { line, misfit: if upper.fits_beside(lower) { lower } else { upper } }
}
