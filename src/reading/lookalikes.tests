import random { Rng }
import ../testing/helpers { markup, said }
import ../testing/layout { Typed, plain }
import ../testing/typist { expression, joined }
import ../testing/typist_brackets { tall }
import ../testing/typist_fractions { roofed }

// Each "@" is a subscript, in a formula that's read with "Ω" there.
fn expect_same_as_other_letter(page: Str) {
  other = page.replace("@", "Ω")
  expect markup(other) succeeds
  for letter in ["C", "P"] {
    expect (page, said(page.replace("@", letter)))
      == (page, said(other).replace("capital omega", "capital {letter}"))
  }
}

fn voltage() -> Typed {
  var typed = plain("V")
  typed.strike((1, 1), '@')
  typed.strike((2, 2), '1')
  typed
}

// A sum of voltages and other parts. The "= 5" rules out a row of combinations.
fn equation(edit rng: Rng) -> Typed {
  var terms = List.filled_by(rng.below(3), _ => expression(edit rng, 1, :bracketed))
  terms.grow_by(rng.between(1, 3), voltage())
  rng.shuffle(edit terms)

  var line = copy terms[0]
  for term in terms[1..] { line = joined(joined(line, 1, plain("+")), 1, term) }
  joined(line, 1, plain("= 5"))
}

test "a subscript C or P is read as other letters are, whatever else is on the line" (seed: Int) {
  var rng = random.new(seed)
  for _ in 0..10 {
    line = equation(edit rng)
    typed = match rng.below(3) {
      0 => roofed(edit rng, line)
      1 if not line.looks_like_rows => tall(:square, line, (1, 1))
      else => line
    }

    if typed.may_be_reported() or ["Ω", "Omega"].any(word => typed.page().contains(word)) {
      continue
    }

    expect_same_as_other_letter(typed.page())
  }
}

test "a subscript C or P is read as other letters are, whichever part of the formula it's in" {
  for page in [
    "V   + 1\n @\n  1",
    "V   I\n @\n  1",
    "V    I\n @ E\n  1",
    "V /V\n R  @\n     1",
    "V  +V\n @   @\n  1   2",
    "V  V   = 5\n @  @\n  1  2",
    "Q = k V\n       @\n        1",
    "f(V  )\n   @\n    1",
    "V  , V\n @    @\n  1    2",
    " 2\nV   = 5\n @\n  1",
    "I V   = 5\n a @\n    1",
    "d     = 5\n @ @\n  1 2",
    "V     I = 5\n @ E\n  1",
    "V    V     = 5\n max  @\n       min",
    "V   + 1\n @\n  1\n-------\n   2",
    " V   + 1\n  @\n   1\ne",
    "x\n V   + 1\n  @\n   1",
    "[ V    0   ]\n[  @       ]\n[   1      ]\n[          ]\n[ 0    V   ]\n[       @  ]\n[        2 ]",
    "[ V  , 0 ]\n[  @     ]\n[   1    ]\n[        ]\n[ V  , 1 ]\n[  @     ]\n[   2    ]",
    "[ 0, V   ]\n[     @  ]\n[      1 ]\n[        ]\n[ 1, V   ]\n[     @  ]\n[      2 ]",
  ] {
    expect_same_as_other_letter(page)
  }
}

test "a combination is still read as one beside a subscript C or P" {
  for page in [
    "      n\nV   =  C\n @      r\n  1",
    "n\n C  + V   + 1\n  r    @\n        1",
    "n   2\n C x  + V   + 1\n  r      @\n          1",
    " n+1      V   + 1\n    C      @\n     r      1\ne      + e",
  ] {
    expect said(page.replace("@", "Ω")).contains("the combination of n")
    expect_same_as_other_letter(page)
  }
}

test "a mistake beside a subscript C is reported as it is with other letters" {
  page: Str = each("V   = (5\n @\n  1", "       2\nV   + xy\n @\n  1")
  expect said(page.replace("@", "C")) == said(page.replace("@", "R"))
}

test "a combination that's unclear or mistyped doesn't become a subscript" {
  expect said(" 5       2\nx C   + y\n   2")
    == `1:2: "5" is raised, and could belong to "x" at 2:1 or to "C" at 2:3`
  expect said("n       2\n C  = x  y\n  r")
    == `1:9: "2" is raised, and could belong to "x" at 2:7 or to "y" at 2:10`
  expect said("5  3\n C  C  = 30\n  2  1")
    == `1:4: "3" is raised, and could belong to "C" at 2:2 or to "C" at 2:5`
  for page in [
    " 2\nn\n C\n  r",
    "n+1\n   C\n    2 r",
    "n       2\n C  = x\n  r",
    "n     -1\n C  x\n  r",
  ] {
    expect said(page).ends_with("belongs to no part of the formula")
  }
}
