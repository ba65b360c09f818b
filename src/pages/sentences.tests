import ../testing/helpers { block_of }
import ../writing/speech

// The sentence with each formula's wording in angle brackets, or else the report on it.
fn marked(typed: Str) -> Text {
  lines = block_of(typed)
  main = lines.lines.first_where(line => line.is_sentence) else panic("expected a sentence")
  sentence = read(lines.sheet, main.chunks) catch problem { return problem.report() }

  sentence.inlines
      .map(inline => "{inline.before}<{speech.sentence(inline.formula).trim_suffix(".")}>")
      .join("")
    + sentence.ending
}

test "a stretch is text unless it has an operator, a relation, a root or a function" {
  text: Str = each(
    "Two pens & a book cost ₦700. A pen costs 15% less",
    "Subtract (2) from (1):",
    "Share 5! in the ratio 2:3 or 2 : 3, and find f(x), |x| and 30°.",
    `The sign ∑ means "a + b" --- or more`,
  )
  expect marked(text) == text
  expect marked("  Spaces   are\tmade \"very  few\"") == `Spaces are made "very few"`

  expect marked("x = 2 is -3 by 1/2 with √x, then sinx or sqrt 2 or ∫ y")
    == "<x equals 2> is <minus 3> by <1 slash 2> with <the square root of x end root>, then "
      + "<sine x> or <the square root of 2 end root> or <the integral of y>"
}

test "punctuation that ends a formula, and brackets with no partner, are left outside it" {
  expect marked("Take it (since r > 0), then (x = 1 is one).")
    == "Take it (since <r is greater than 0>), then (<x equals 1> is one)."
  expect marked("What is 2 + 3? Then x = 2 ( so y = 1 .) Then a + b:")
    == "What is <2 plus 3>? Then <x equals 2> ( so <y equals 1> .) Then <a plus b>:"
  expect marked("So (x = 2.5).") == "So <open bracket x equals 2.5 close bracket>."
  expect marked("Take 1 + 3! then 1 + ... then “a + b”")
    == "Take <1 plus 3 factorial> then <1 plus ellipsis> then “<a plus b>”"
  expect marked("So x = 2 (3 marks)") == `1:10: "(" has no matching bracket on its baseline`
}

test "letters alone are a word, unless they're a name or are next to a spaced sign" {
  expect marked("So x = 2 or -3, i.e. y = 5 cm")
    == "So <x equals 2> or <minus 3>, i.e. <y equals 5> cm"
  expect marked("Find ab + cd, if (xy = 2 pi)")
    == "Find <a b plus c d>, if <open bracket x y equals 2 pi close bracket>"
  expect marked(`So "mean speed" = 5 "km"`) == "So <the 2 words mean speed equals 5 the word km>"
}

test "letters aren't a word if they have an exponent or two limits" {
  expect marked("""
             -1     n
    Find 5 ms, and sum k and lim x
                   k=1       x->0
    """)
    == "Find <5 m s to the power minus 1 end power>, and <the sum from k equals 1 up to n of k> "
      + "and <the limit as x tends to 0 of x>"
}

test "anything raised makes a formula" {
  expect marked("       o\nTurn 30 .") == "Turn <30 degrees>."
}

test "a bar or a stroke isn't a sign" {
  expect marked("""
                       ___
             1        / 1
    Work out - and   /  - and 3
             2     \\/   4
    """)
    == "Work out <1 over 2> and " + "<the square root of 1 over 4 end root> and 3"
}

test "nothing stands over or under a word, or is its script" {
  stray = `"2" is off the baseline, and belongs to no part of the formula`
  expect marked("  2\nFind x") == "1:3: {stray}"
  expect marked("    2\nFind x") == "1:5: {stray}"
  expect marked("Find AB\n       2") == "2:8: {stray}"
}

test "a matrix may have any of its lines on the sentence's" {
  matrix = "Invert <the 2 by 2 matrix with 1, then 2; next row, 3, then 4; end matrix>."
  expect marked(each("Invert [ 1 2 ].\n       [ 3 4 ]", "       [ 1 2 ]\nInvert [ 3 4 ]."))
    == matrix
}

test "the entries of a matrix in a sentence aren't words" {
  expect marked("Take [ ab ] now\n     [ cd ]")
    == "Take <the 2 by 1 matrix with a b; next row, c d; end matrix> now"
}

test "a character that can't be printed is reported in text too" {
  expect marked("Find \u{1}")
    == "1:6: \"\u{1}\" isn't a known symbol, or part of a shape that's known"
}
