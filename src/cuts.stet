// Cuts a block, between lines, into the fewest rows that can share it.
//
// It works down the block, and finds the fewest rows that end above each line. Reading is what
// takes the time, so a row is only read if it could be the last of those.
import ./block { Block }
import ./reach { Reach }
import ./rows { PageRow }
import ./sharing { SharedRow }

// The best ways to cut all that's above some line. `tops` are where their last rows start.
data Cuts { count: Int, tops: List<Int> }

// A row, and the best cuts above it that it can follow.
data Placed { shared: SharedRow, above: Cuts }

data Search {
  reach: Reach,
  fewest: Map<Int, Int> = Map(),  // The number of rows above each line that a cut can reach.
  tried: Map<(Int, Int), Placed?> = Map(),  // By top and bottom.
  unplaced: SharedRow? = none,  // The lowest row that was read, but could follow none.
}

// No cut gets past `line`. `misfit` is any row that stops it by starting too far right.
pub data Stuck { line: Int, misfit: SharedRow? }

// Returns each row that's in any of the best cuts, by top and then by bottom. So if the block can
// be cut in two ways, some of them overlap.
pub fn fewest_rows(block: Block) -> List<PageRow> {
  var search = Search { reach: Reach(block) }
  for line in block.top()..block.bottom() {
    if search.best(block, line, none) is some(cuts) { search.fewest[line] = cuts.count }
  }

  last = search.best(block, block.bottom(), none) else fail search.stuck(block)
  search.rows_of(last, block.bottom())
}

// `next` is a row that has to be able to follow them.
fn Search.best(edit self, block: Block, bottom: Int, next: SharedRow?) -> Cuts? {
  if bottom == block.top() { return Cuts { count: 0, tops: [] } }

  var starts = List<(Int, Int)>()
  for top in @reach.above(bottom)..bottom {
    if @fewest.get(top) is some(count) { starts.push((count, top)) }
  }

  var best: Cuts? = none
  for (least, top) in starts.sorted() {
    if best is some(found) and least >= found.count { break }
    @try_row(block, top, bottom)
    placed = @tried[(top, bottom)] else continue
    if next is some(below) and not sharing.may_adjoin(placed.shared, below) { continue }

    count = placed.above.count + 1
    if edit best is some(found) and found.count <= count {
      if found.count == count { found.tops.push(top) }
    } else {
      best = Cuts { count, tops: [top] }
    }
  }

  best
}

fn Search.try_row(edit self, block: Block, top: Int, bottom: Int) {
  if @tried.has((top, bottom)) { return }
  @tried[(top, bottom)] = none
  shared = sharing.read(block, top, bottom) catch _ { return }
  above = @best(block, top, shared) else {
    if bottom > (@unplaced?.row.bottom else 0) { @unplaced = shared }
    return
  }

  @tried[(top, bottom)] = Placed { shared, above }
}

fn Search.rows_of(self, last: Cuts, bottom: Int) -> List<PageRow> {
  var found = Map<(Int, Int), PageRow>(), waiting = last.tops.map(top => (top, bottom))
  while waiting.pop() is some(lines) {
    if found.has(lines) { continue }
    placed = @tried[lines] else panic("a cut has only rows that were placed")
    found[lines] = placed.shared.row
    waiting.append(placed.above.tops.map(top => (top, lines.0)))
  }

  found.values().sorted_by(row => (row.top, row.bottom))
}

fn Search.stuck(edit self, block: Block) -> Stuck {
  line = @fewest.keys().max() else panic("the top needs no cut")
  lower = @unplaced.take() else return Stuck { line, misfit: none }
  if lower.row.bottom <= line { return Stuck { line, misfit: none } }

  above = @best(block, lower.row.top, none) else panic("rows only start where a cut reaches")
  upper = @tried[(above.tops[0], lower.row.top)]?.shared
    else panic("a cut has only rows that were placed")
  Stuck { line, misfit: if upper.fits_beside(lower) { lower } else { upper } }
}
