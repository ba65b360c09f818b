import random { Rng }
import server/scenarios
import ../sheet { split }
import ../testing/command { expect_page }
import ../testing/helpers { block_of, page_said }
import ../testing/layout { Typed, plain }
import ../testing/typist
import ../testing/typist_fractions { divided }
import ../testing/typist_words { one_of }
import ./page

// It has no word, which would make its line a sentence.
fn script(edit rng: Rng) -> Typed {
  loop {
    typed = typist.expression(edit rng, rng.below(2), :script)
    is_plain = not typed.is_fragile and not typed.outline.contains("mtable")
    if is_plain and split(typed.page()) is [only] and not Block(only).has_sure_word() {
      return typed
    }
  }
}

fn scripted(base: Str, part: Typed, is_raised: Bool) -> Typed {
  var typed = plain(base)
  if is_raised {
    typed.put_above(part, 0, typed.width)
  } else {
    typed.put_below(part, 0, typed.width)
  }

  typed
}

// The column that the block is reported at.
fn reported_column(typed: Str) -> Int? {
  _ = page.read_block(block_of(typed)) catch problem { return problem.at.column }
  none
}

test "whatever is raised or lowered from a sentence's words, the first of it is reported" (
  seed: Int,
) {
  var rng = random.new(seed)
  for _ in 0..10 {
    is_raised = rng.chance(0.5)
    var typed = plain("Take")
    if rng.chance(0.3) { typed.then(1, scripted("x", plain("2"), is_raised)) }

    word = one_of(edit rng, "(side) speed NaCl ABCD")
    start = typed.width + 1 + word.size
    typed.then(1, scripted(word, script(edit rng), is_raised))
    end = typed.width
    for _ in 0..rng.below(3) {
      typed.then(1, plain(one_of(edit rng, "+ = with")))
      typed.then(1, scripted(one_of(edit rng, "(base) time y"), script(edit rng), is_raised))
    }

    typed.then(1, plain("now"))
    notes = ["", "Try\n", "z=1\n"][rng.below(3)] + typed.page() + ["", "\nz=1"][rng.below(2)]
    expect reported_column(notes) is some(column) and start < column <= end
  }
}

test "a limit under a sentence's max, min or sum is reported, wherever it starts" {
  word: Str = each("max", "min", "sum")
  term: Str = each("f(x)", "  3x", "-f(x)", "|x|")
  for column in 4..=8 {
    expect reported_column("Find {word} {term}\n{" ".repeat(column - 1)}x>0") == column
  }
}

test "a line that isn't all where a sentence's scripts would be, or is below its end, is a row" {
  (upper, lower) = each(
    ("Simplify", "        3x + 2x"),
    ("Simplify", "        3x+2x"),
    ("So we get", "  x=5"),
    ("Find max f(x)", "    x = 5"),
    ("Find the max of x", "        y=5x"),
    ("Take a min, 3", "       y=5x"),
    ("It took 5 min", "         t=5"),
    ("    y=5x", "Find max f(x)"),
    ("         x = 5", "Solution"),
    ("            a + b\n        x = -----\n              2", "Solution"),
  )
  expect page_said("{upper}\n{lower}") == "{page_said(upper)}\n{page_said(lower)}"
  expect page_said("        x = 1 + 2\n          = 3\nSolution").lines().size == 3
}

test "a line that another row can own is that row's" {
  typed = "Take CO  with SO  here\n       2        2\ny = 3 x  +  4  z"
  expect page_said(typed) == "Take CO with SO here\ny equals 3 x squared plus 4 z squared."
  expect page_said("{typed} + (1").starts_with(`3:20: "(" has no`)
}

test "several limits or raised symbols on a sentence's words are reported as a single one is" {
  stray = "is off the baseline, and belongs to no part of the formula"
  expect page_said("Find max f(x) and min g(x)\n     x>0          x<0") == `2:6: "x" ` + stray
  expect page_said("             {each("2", "2n")}\nArea = (side)") == `1:14: "2" ` + stray
}

test "a fraction whose short bar touches a word isn't torn into three rows" {
  expect reported_column("""
           1                  1
    Area = -(base x height) = -(6 x 4)
           2                  2
    """)
    == 8
  expect reported_column("     dy\nFind --,given y = 2x.\n     dx") == 6
}

test "whatever its fractions touch, a sentence is one row, or else is reported" (seed: Int) {
  var rng = random.new(seed)
  for _ in 0..20 {
    var typed = plain("Take")
    for _ in 0..=rng.below(3) {
      parts = List.filled_by(2, _ => plain(one_of(edit rng, "1 2 dy 22 x+1")))
      typed.then(rng.below(2), divided(edit rng, parts[0], parts[1]))
      word = plain(one_of(edit rng, "(base) ,given metres y"))
      typed.then(
        rng.below(2),
        if rng.chance(0.3) { scripted(word.page(), plain("2"), true) } else { word },
      )
    }

    passages = page.read_block(block_of(typed.page())) catch _ { continue }
    expect passages.size == 1
  }
}

test "a word's script is reported when it shares its line with a row of a matrix" {
  expect reported_column("     [ 1 2 ]       2\nTake [ 3 4 ] (side)") == 20
  expect reported_column("Take [ 1 2 ] (side)  now\n     [ 3 4 ]       2") == 20
}

test "scripts on words are reported, but indented formulas are read" with scenarios {
  notes = """
                2             2             2
    (hypotenuse)  = (opposite)  + (adjacent)

                        -1
    Frequency = (period)

    Compare CO  with SO  here
              2        2

    Find max f(x)
         x>0

    Simplify
            3x + 2x

    So we get
      x=5
    """
  output = """
    The formula at line 1 could not be read.
    The formula at line 4 could not be read.
    The formula at line 8 could not be read.
    The formula at line 11 could not be read.
    Simplify
    3 x plus 2 x.
    So we get
    x equals 5.
    """
  expect_page("--format speech", notes, output, report: "1:13")
}

test "a sentence's limit is reported, and so is a formula where its exponent would be"
    with scenarios {
  notes = """
    Find sum f(x)
         x>0

    Find max -x
         x>0

    Simplify
    \t3x + 2x
    Solution

    Simplify
    \t3x + 2x

    Solution
    """
  output = """
    The formula at line 2 could not be read.
    The formula at line 5 could not be read.
    The formula at line 8 could not be read.
    Simplify
    3 x plus 2 x.
    Solution
    """
  expect_page("--format speech", notes, output, report: "8:9")
}
