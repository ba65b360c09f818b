import random
import server/scenarios
import ../sheet { split }
import ../testing/command { expect_page }
import ../testing/helpers { markup, page_said, said }
import ../testing/layout { plain }
import ../testing/typist
import ./page

const good_rows: List<Text> = [
  "2x + 2 = 8",
  "Now check that it is right.",
  "    a + b\nz = -----\n      2",
  " 2\nz  = 3",
]

test "a row at fault is reported as it is alone, whichever good rows are around it" {
  faulty: Str = each(
    "x = (6/2",
    "x = 6 @ 2",
    "x = 6 2",
    "             2\nx = 1 + 2 + ab",
    "x = 1 + 2 + ab\n             2",
    "    x + 10\ny = -----\n      2",
    "    a + b\ny = ------\n    c + (d",
    "             2\n            ab\ny = 1 + 2 + --\n            3",
    "A = [ 1 2 3 ]\n    [ 4 5   ]",
    "    [ 1 2 ]\nA = [ 1 2 ]\n    [ 1 2 ]\n    [ 4   ]\n    [ 1 2 ]",
  )
  above = good_rows[each(0..good_rows.size)]
  below = good_rows[each(0..good_rows.size)]
  alone = said("\n".repeat(above.lines().size) + faulty)
  expect page_said("{above}\n{faulty}\n{below}") == alone
}

test "a raised symbol with two owners in a sentence is reported as it is in a formula" {
  expect page_said("       2\nSolve xy = 3.")
    == `1:8: "2" is raised, and could belong to "x" at 2:7 or to "y" at 2:8`
}

test "an indented row with no equals sign is at fault, and not its neighbor" {
  advice = `this has no sign such as "=", so it could be part of the row next to it: `
    + "move it left, or put a blank line between them"
  expect page_said("x = 1\n    3x + 2\ny = 2") == "2:5: {advice}"
  expect page_said("    2x + 1\n    a + b\ny = -----\n      2") == "1:5: {advice}"
}

test "ruled-off equations are reported at the rule" {
  expect page_said("2x + y = 7\n x + y = 4\n----------\n x     = 3")
    == `3:1: these dashes have "=" over or under them, so they may only be a rule: `
      + "leave them out, or put blank lines around the fraction and brackets around that part"
  expect page_said("2x + y = 7\n x + y = 4\n-----\n x     = 3").starts_with("3:1: ")
}

test "tall brackets that can't be read aren't sliced into rows" {
  typed: Str = each("[ 1, 2, 3 ]\n[ 4, 5    ]", "[ 1 2 | 3 ]\n[ 4 5 | 6 ]", "( n+1   )\n(x + 1  )")
  expect page_said("Solution\n{typed}") == said("\n{typed}")
}

test "the rows of a page may have their own brackets one under another" {
  typed: Str = each(
    "A = [ 1 2 ]\nB = [ 3 4 ]",
    "D = | 1 2 |\n    | 3 4 |\nE = | 5 6 |\n    | 7 8 |",
    "(x + 1) = 2\n(x + 2) = 3",
    "|x|\n|y|",
  )
  expect page_said(typed).lines().size == 2
}

test "of two rows at fault, the first is reported" {
  expect page_said("x = 1\nx = (2\nx = 3)").starts_with("2:5: ")
}

test "no slip in a made-up row is blamed on its neighbors" (seed: Int) {
  var rng = random.new(seed)
  slips = "-(),x12@    ".char_list()
  for _ in 0..10 {
    var glyphs = typist.joined(plain("y ="), 1, typist.expression(edit rng, 1)).page().char_list()
    glyphs[rng.below(glyphs.size)] = slips[rng.below(slips.size)]
    damaged = glyphs.map(glyph => "{glyph}").join("")
    for typed in split("2x + 3 = 7\n{damaged}\n3x = 12") {
      _ = page.read_block(Block(typed)) catch problem {
        expect typed.glyphs.has(problem.at) and problem.reason is not :failed_audit

        // A neighbor is rightly in doubt if the slip lets it be a limit, say.
        if problem.message().contains("is between two rows") { continue }
        expect 1 < problem.at.line < damaged.count("\n") + 3
      }
    }
  }
}

test "a row at fault costs only its own block" with scenarios {
  notes = """
    2x + 2 = 8
    2x = 6
    x = (6/2

    Now check it.

           2
    Solve xy = 3.
    """
  output = """
    The formula at line 3 could not be read.
    Now check it.
    The formula at line 7 could not be read.
    """
  expect_page("--format speech", notes, output, report: "3:5")
}

test "a bar that touches a word, a rule and a ragged matrix each cost one block" with scenarios {
  notes = """
         dy
    Find --,given y = 2x.
         dx

    2x + y = 7
     x + y = 4
    ----------
     x     = 3

    Solution
    [ 1 2 3 ]
    [ 4 5   ]

         dy
    Find --, given y = 2x.
         dx
    """
  output = """
    The formula at line 1 could not be read.
    The formula at line 7 could not be read.
    The formula at line 12 could not be read.
    Find the fraction d y over d x end fraction, given y equals 2 x.
    """
  expect_page("--format speech", notes, output, report: "7:1")
}
