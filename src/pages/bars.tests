import ../testing/helpers { page_said }

test "words in a fraction still need quotes" {
  expect page_said("    distance\nv = --------\n      time").starts_with(`1:5: "distance" isn't`)
  expect page_said("distance\n--------\n  time").starts_with(`1:1: "distance" isn't`)
  expect page_said("     d\nv = ----\n    time").starts_with(`3:5: "time" isn't`)
  expect page_said("    PRTN\nI = ----\n    100").starts_with(`1:5: "PRTN" isn't`)

  expect page_said("""
             distance
    Speed is --------
               time
    """)
    .starts_with(`1:10: "distance" isn't`)

  expect page_said("""
             "distance"
    Speed is ----------.
               "time"
    """)
    == "Speed is the fraction the word distance over the word time end fraction."
}

test "a fraction in a sentence isn't taken apart into rows when it can't be read" {
  expect page_said("""
             x + 10
    Simplify -----
             x - 1
    """)
    == `1:14: "10" sticks out of the run of dashes at 2:10`
}

test "an underlined heading is reported at its dashes, and is no numerator" {
  next: Str = each("x + 5", "  x = 5", "    3x + 2x", "Let x be 5")
  expect page_said("{each("SOLUTION", "Solution")}\n--------\n{next}").starts_with("2:1: ")
}

test "long dashes in the middle of a paragraph are text" {
  expect page_said("Take the first\nterm --- or any\nother one.")
    == "Take the first term --- or any other one."
}
