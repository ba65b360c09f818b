import random { Rng }
import server/scenarios
import ./pages/block { Block }
import ./pages/page
import ./sheet { split }
import ./testing/command { expect_page }
import ./testing/helpers { page_said, said }
import ./testing/layout { Typed, plain }
import ./testing/typist
import ./testing/typist_words as words { one_of }

fn equation(edit rng: Rng) -> Typed {
  space = rng.below(2)
  sign = words.symbol(one_of(edit rng, "= = = ≠ /= < > ≤ <= ≥ >= ≈"))
  left = plain(one_of(edit rng, "x 3x (x) |x|"))
  typist.joined(typist.joined(left, space, sign), space, words.number(edit rng))
}

// Its bar is long enough to reach over or under an equation.
fn long_fraction(edit rng: Rng) -> Typed {
  var typed = plain("-".repeat(12))
  for put_above in [true, false] {
    part = typist.term(edit rng, rng.below(2), :script)
    column = rng.below(max(12 - part.width, 1))
    if put_above { typed.put_above(part, 0, column) } else { typed.put_below(part, 0, column) }
  }

  typist.joined(typed, 1, plain(["= 4", "+ 1", "metres"][rng.below(3)]))
}

// What's in a numerator or a denominator, and not in a limit there.
fn ink_in_fractions(row: [Node], is_inside: Bool = false) -> List<Position> {
  var ink = List<Position>()
  for node in row {
    if is_inside { ink.extend(node.ink) }
    holds = node.form is :fraction(_, _) or (is_inside and node.form is not :operation(_, _, _))
    for part in node.form.rows() { ink.append(ink_in_fractions(part, holds)) }
  }

  ink
}

test "wherever a line of working stands by a fraction, none of it is taken in" (seed: Int) {
  var rng = random.new(seed), read = 0
  for _ in 0..40 {
    var typed = long_fraction(edit rng)
    is_above = rng.chance(0.5)
    typed.put(
      equation(edit rng),
      if is_above { typed.top - 1 } else { typed.bottom + 1 },
      rng.below(8),
    )
    [whole] = split(typed.page()) else continue
    passages = page.read_block(Block(whole)) catch _ { continue }

    line = if is_above { 1 } else { typed.height() }
    for formula in passages.flat_map(passage => passage.formulas()) {
      expect ink_in_fractions(formula).all(at => at.line != line)
    }

    read += 1
  }

  expect read >= 10
}

test "a fraction with a sign such as = outside brackets is reported, if it can't be cut into rows" {
  typed = "{each("x = 3", "x <= 3", "√x > 1")}\n------{each("", " metres")}\n  2y"
  expect page_said(typed).starts_with("2:1: these dashes have")
  expect page_said("[ x = 3 ]\n[ ----- ]\n[   2   ]").starts_with("2:3: these dashes have")
}

test "a fraction that's alone in its block may hold a sign such as = in brackets or in a limit" {
  typed: Str = each("P(X = 1)\n--------\n   2", "  1\n-------\n[x > 0]", " ∑ k\nk=1\n----\n  n")
  expect page_said(typed) == "{said(typed)}."
}

test "minutes stay minutes, wherever the next row stands" {
  timed: Str = each(
    "t = 5 min",
    "t = 2.5min",
    "t = 5   min",
    "t = 5 min 30 s",
    "t = 5 min + 3 min",
    "t = (5 min)",
    "So t = 5 min + 3",
    "      2\nt = 10  min",
    "         -1\nv = 5 min",
    "    300 m\nv = -----\n    5 min",
  )
  next: Str = each("d = 300 m", "d=3", "= 300")
  for column in 0..12 {
    heard = page_said("{timed}\n{" ".repeat(column)}{next}")
    expect not heard.contains("minimum")
    if column == 0 { expect heard == "{page_said(timed)}\n{page_said(next)}" }
  }
}

test "on a page, any max keeps its limit, and so does a min that can't be minutes" {
  typed: Str = each(
    "2 min f(x)\n  x>0",
    "y = min -x\n    x>0",
    "2 max -x\n  x>0",
    "x = 5   min 3y\n        y>0",
  )
  expect said(typed).contains("across") and page_said(typed) == "{said(typed)}."
}

test "a line of working next to a fraction is a row of its own" with scenarios {
  notes = """
    3x - 1
    ------ = 4
      2
    3x = 9

        12 + 18
    x = -------
           5
        = 6

    3x = 9
      9
    ------ = x
      3

    P(X = 1)
    --------
    P(X = 2)
    """
  output = """
    the fraction 3 x minus 1 over 2 end fraction equals 4.
    3 x equals 9.
    x equals the fraction 12 plus 18 over 5 end fraction.
    equals 6.
    3 x equals 9.
    9 over 3 equals x.
    the fraction capital P open bracket capital X equals 1 close bracket over capital P open bracket capital X equals 2 close bracket end fraction.
    """
  expect_page("--format speech", notes, output)
}

test "the row under some minutes isn't their limit" with scenarios {
  notes = """
    t = 5 min
    d = 300 m

    Convert the time first.
    t = 5 min 30 s
    t = 330 s

    2 min f(x)
      x>0
    """
  output = """
    t equals 5 min.
    d equals 300 m.
    Convert the time first.
    t equals 5 min 30 s.
    t equals 330 s.
    2 the minimum across x is greater than 0 of f open bracket x close bracket.
    """
  expect_page("--format speech", notes, output)
}
