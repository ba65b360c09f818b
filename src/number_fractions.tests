import ./helpers { said }

test "a plain fraction is said as its two numbers" {
  expect said("""
    3   1   11
    - + - = --
    4   6   12
    """)
    == "3 over 4 plus 1 over 6 equals 11 over 12"

  expect said("""
     300
    ----- * 100%
    1,200
    """)
    == "300 over 1,200 times 100 per cent"
}

test "a fraction with a sign, a letter, a decimal or a power isn't plain" {
  expect said("  x\n2 -\n  3") == "2 the fraction x over 3 end fraction"
  expect said(" 2\n3\n--\n4") == "the fraction 3 squared over 4 end fraction"
  expect said("1\n--\n.5") == "the fraction 1 over .5 end fraction"
  expect said("1\n--\n2x") == "the fraction 1 over 2 x end fraction"
  expect said("3!\n--\n2") == "the fraction 3 factorial over 2 end fraction"
  expect said("\"1\"\n---\n 2") == "the fraction the word 1 over 2 end fraction"
  expect said("""
    -1    1.5
    --- + --- + 3/4
     2     3
    """)
    == "the fraction minus 1 over 2 end fraction plus the fraction 1.5 over 3 end fraction plus 3 slash 4"
}

test "straight after a decimal, a plain fraction is said in full" {
  expect said("    1\n0.5 -\n    2") == "0.5 the fraction 1 over 2 end fraction"
  expect said("      1\n0.5   -\n      2") == "0.5 followed by 1 over 2"
  expect said("   2  1\n0.5   -\n      2") == "0.5 squared 1 over 2"
}

test "a plain fraction is said in full where its bar could be taken for the main one" {
  expect said(" 1\n -\n 2\n---\n 5")
    == "the fraction the fraction 1 over 2 end fraction over 5 end fraction"
  expect said(" 1\n---\n 2\n -\n 5")
    == "the fraction 1 over the fraction 2 over 5 end fraction end fraction"

  expect said("""
    1
    - + 3
    2
    -----
      4
    """)
    == "the fraction the fraction 1 over 2 end fraction plus 3 over 4 end fraction"

  expect said("""
      1
    -----
        3
    2 + -
        4
    """)
    == "the fraction 1 over 2 plus the fraction 3 over 4 end fraction end fraction"
}

test "elsewhere in a fraction, it's short" {
  expect said(" 1\n -\n 2\n---\n x") == "the fraction 1 over 2 over x end fraction"
  expect said("1.5\n---\n 2\n -\n 5") == "the fraction 1.5 over 2 over 5 end fraction"
  expect said(" 1\n -\n 2\n---\n 3\n -\n 4") == "the fraction 1 over 2 over 3 over 4 end fraction"
  expect said("""
     1
     -
     2
    4  + 3
    ------
      5
    """)
    == "the fraction 4 to the power 1 over 2 end power plus 3 over 5 end fraction"
}
