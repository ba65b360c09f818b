import server/scenarios
import ../testing/command { expect_page }
import ../testing/helpers { page_said, said }

test "a word in a subscript is reported, as it is without --page" {
  typed: Str = each(
    "25      = 21\n  eight     ten",
    "25    = 21\n  eight   ten",
    "x = 25\n      eight",
    "v          = 5\n top speed",
    "1\n- + (25)\n2       eight",
  )
  expect said(typed).contains("isn't a known name") and page_said(typed) == said(typed)
}

test "a sure word in a subscript is reported, even if it's short or under a sentence" {
  expect page_said("Convert 25      to base ten.\n          eight").starts_with(`2:11: "eight"`)
  expect page_said("x = 5\n     so").starts_with(`2:6: "so"`)
  expect page_said("Convert 25    now.\n          ten") == "Convert 25 sub t e n end sub now."
}

test "capitals are letters in a subscript, but a heading is no exponent" {
  expect page_said("A     = 5\n ABCD") == said("A     = 5\n ABCD") + "."
  expect page_said("     SOLUTION\nx = 5") == "SOLUTION\nx equals 5."
}

test "a sentence may happen to start at a corner" {
  expect page_said("2x = 6\n  so x = 3") == "2 x equals 6.\nso x equals 3"
  expect page_said("x = 3\n     is the answer") == "x equals 3.\nis the answer"
  expect page_said("Solution\n        Let x = 5") == "Solution\nLet x equals 5"
  expect page_said(" 2\nx is 4") == "x squared is 4"
}

test "a number base in a subscript costs only its own block" with scenarios {
  notes = """
    25      = 21
      eight     ten

    Divide by 4.
    """
  output = """
    The formula at line 2 could not be read.
    Divide by 4.
    """
  expect_page("--format speech", notes, output, report: "eight")
}
