import random
import ../testing/helpers { block_of, page_said }

test "lines of working are rows of their own" {
  expect page_said("""
      3(x + 2) - x
    = 3x + 6 - x
    = 2x + 6
    """)
    == """
      3 open bracket x plus 2 close bracket minus x.
      equals 3 x plus 6 minus x.
      equals 2 x plus 6.
      """
}

test "each line of working keeps what's raised or lowered from it" {
  expect page_said("""
        PRT
    I = ---
        100
        5,000 * 4 * 3
      = -------------
             100
      = 600
    """)
    == """
      capital I equals the fraction capital P capital R capital T over 100 end fraction.
      equals the fraction 5,000 times 4 times 3 over 100 end fraction.
      equals 600.
      """

  expect page_said("""
         n
    S =  ∑  k
        k=1
      = 55
    """)
    == "capital S equals the sum from k equals 1 up to n of k.\nequals 55."
}

test "a formula with no equals sign can't start right of a neighbor's first term" {
  expect page_said("""
    1. Simplify the following:
       (a) 3x + 2x
       (b) 4y - y
    2. If sin x = 0.5, find x.
    3. Find ab + cd when a = 2.
    """)
    == """
      1. Simplify the following:
      open bracket a close bracket 3 x plus 2 x.
      open bracket b close bracket 4 y minus y.
      2. If sine x equals 0.5, find x.
      3. Find a b plus c d when a equals 2.
      """

  expect page_said("a + b\nc = 1") == "a plus b.\nc equals 1."
  expect page_said("   2n\n3abc = 1").starts_with("1:4: ")
  expect page_said("3abc = 1\n  2n").starts_with("2:3: ")
}

// Every way to cut the lines from `top` down, tried one by one.
fn all_cuts(block: Block, top: Int) -> List<List<SharedRow>> {
  if top == block.bottom() { return [[]] }
  var found = List<List<SharedRow>>()
  for bottom in top + 1..=block.bottom() {
    if bottom - top > 1
        and block.lines_in(Span { top: bottom - 2, bottom }).all(line => line.is_exercise) {
      break
    }

    row = sharing.read(block, Span { top, bottom }) catch _ { continue }
    for rest in all_cuts(block, bottom) {
      if rest is [next, ..] and (is_indented(row, next) or is_indented(next, row)) { continue }
      found.push([row] + rest)
    }
  }

  found
}

fn is_indented(row: SharedRow, neighbor: SharedRow) -> Bool {
  not (row.is_exercise and neighbor.is_exercise)
    and row.is_bare
    and row.start.column > (neighbor.first_term else Int.max_value())
}

const scraps: List<Text> = [
  "2", "2n", "x", "y = x", "= x  + 1", "a + b", "-", "---", "∑ k", "k=1", "[ 1 2 ]", "Take", "So x",
  "(a) (x)",
]

test "the search finds just the rows of the shortest cuts, and two cuts are reported" (seed: Int) {
  var rng = random.new(seed)
  for _ in 0..20 {
    few = rng.sample(scraps, 3) + ["y = x"]
    typed = List
      .filled_by(
        2 + rng.below(6),
        _ => " ".repeat([0, 0, 1, 4, 5][rng.below(5)]) + few[rng.below(4)],
      )
      .join("\n")
    whole = block_of(typed)
    cuts = all_cuts(whole, 1)
    shortest = cuts.filter(cut => cuts.all(other => cut.size <= other.size))

    spans = Set.of(shortest.flatten().map(shared => shared.row.span))
    found = fewest_rows(whole) catch _ { [] }
    expect found.map(row => row.span) == spans.keys().sorted()
    if shortest.size > 1 { expect page_said(typed).contains("is between two rows") }
  }
}
