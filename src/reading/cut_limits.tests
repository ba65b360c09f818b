import random
import server/scenarios
import ../testing/command { expect_output }
import ../testing/helpers { page_said, said }
import ../testing/layout { Typed, plain }
import ../testing/typist_words { one_of }

const sign_column = 14

// A sign whose limit is at `start` on one `side`, and a fraction whose bar is at `column`. It's
// none if the limit would touch what's meant for the fraction.
fn typed_with(sign: Str, limit: Str, start: Int, side: Int, column: Int, bar: Int) -> Typed? {
  var typed = Typed {}
  typed.put(plain(sign), 0, sign_column)
  typed.put(plain(limit), side, start)
  if side < 0 { typed.put(plain("k"), 1, sign_column) }

  for (text, line) in [("y", -1), ("-".repeat(bar), 0), ("z", 1)] {
    // The parts are at the far end of the bar.
    at = if line == 0 or column < sign_column { column } else { column + bar - 1 }
    if line == side and start - 1 <= at <= start + limit.size { return none }
    typed.put(plain(text), line, at)
  }

  typed
}

test "wherever a bar starts or ends, a limit is either whole or reported" (seed: Int) {
  var rng = random.new(seed)
  for _ in 0..40 {
    sign = one_of(edit rng, "∑ ∫ lim sum")
    limit = one_of(edit rng, "x->-2 x->0- x->0 x->a+h i=k+1 i=1 2a n+1 n-k abc 2pi")
    (side, bar) = (if rng.chance(0.6) { 1 } else { -1 }, rng.between(2, 7))
    start = sign_column - rng.below(limit.size)
    is_after = rng.chance(0.7)

    // A bar that touched the sign from the left would have the other limit at its corner.
    gap = rng.between(if is_after or side > 0 { 0 } else { 1 }, 2)
    column = if is_after { sign_column + sign.char_count() + gap } else { sign_column - gap - bar }
    page = typed_with(sign, limit, start, side, column, bar)?.page() else continue

    if start < column + bar and column < start + limit.size {
      expect said(page).starts_with("{side + 2}:")
      expect page_said(page).contains(": ")
    } else {
      expect said(page).contains("the fraction y over z end fraction")
        or said(page).contains("could belong to the fraction")
    }
  }
}

test "a cut limit's report names both owners, on either side, and in a sentence or a root" {
  expect said("      1\nlim -----\nx->0- x")
    == `3:5: "−" is lowered, and could belong to "lim" at 2:1 or to the fraction at 2:5`
  expect said("2a x\n∫----- dx\n0  2")
    == `1:2: "a" is raised, and could belong to "∫" at 2:1 or to the fraction at 2:2`
  expect said("     1\nlim---\nx->a x")
    .starts_with(`3:4: "a" is lowered, and could belong to "lim"`)
  expect said(" 1\n--- ∑ k\n  ni=1").starts_with(`3:3: "n" is lowered, and could belong to "∑"`)
  expect said("     ___\n      1\nlim √---\nx->a+b x").starts_with(`4:6: "b" is lowered`)
  expect page_said("           1\nFind lim -----\n     x->0- x").starts_with(`3:10: "−" is lowered`)
}

test "with --page, a formula whose limit is cut by a fraction is reported whole" {
  typed = "2ax\n∫-- dx\n0 y"
  expect page_said("{each("", "Solution\n")}{typed}")
    .contains(`"a" is raised, and could belong to "∫"`)
}

test "a limit's script is reported if it's in line with the bar" {
  expect said("      1\nlim ------\nx->x x - 1\n    0").starts_with(`4:5: "0" is lowered`)
  expect said("      1\nlim -----\n    + x\nx->0").starts_with(`3:5: "+" is lowered`)
  expect said(" n\n2 x\n∑----\nk  y").starts_with(`1:2: "n" is raised`)
}

test "an ordinary numerator or denominator may start at a limit's corner" {
  typed: Str = each(
    "     1\nlim --\nx->0 2\n    x",
    "       1\nlim -------\nx->a 2    2\n    x  - a",
    "      1\nlim  --\nx->oo 2\n     x",
    "pi\n/ 1\n| - dx\n/ x\n0",
  )
  expect said(typed).contains("of the fraction 1 over x")
}

test "a limit that runs on under or over a fraction's bar is reported" with scenarios {
  notes = """
         2
        x  - 4
    lim -------
    x->-2 x + 2

          1
    lim -----
    x->0- x

      n   1
      ∑ -----
    i=k+1 i

    2a x
    ∫----- dx
    0  2

           2
          x  - 4
    lim   ------
    x->-2 x + 2
    """
  output = """
    The formula at line 4 could not be read.
    The formula at line 8 could not be read.
    The formula at line 12 could not be read.
    The formula at line 14 could not be read.
    the limit as x tends to minus 2 of the fraction x squared minus 4 over x plus 2 end fraction.
    """
  expect_output("--format speech", notes, output, report: "4:5")
}

test "at a limit's corner, a likely script is reported, but a denominator is read" with scenarios {
  notes = """
          1
    lim ------
    x->x x - 1
        0

         1
    lim --
    x->0 2
        x
    """
  output = """
    The formula at line 4 could not be read.
    the limit as x tends to 0 of the fraction 1 over x squared end fraction.
    """
  expect_output("--format speech", notes, output, report: "4:5")
}
