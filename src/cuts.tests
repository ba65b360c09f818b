import ./helpers { page_said }

test "lines of working are rows of their own" {
  expect page_said("""
      3(x + 2) - x
    = 3x + 6 - x
    = 2x + 6
    """)
    == """
      3 open bracket x plus 2 close bracket minus x.
      equals 3 x plus 6 minus x.
      equals 2 x plus 6.
      """
}

test "each keeps what's raised or lowered from it" {
  expect page_said("""
        PRT
    I = ---
        100
        5,000 * 4 * 3
      = -------------
             100
      = 600
    """)
    == """
      capital I equals the fraction capital P capital R capital T over 100 end fraction.
      equals the fraction 5,000 times 4 times 3 over 100 end fraction.
      equals 600.
      """

  expect page_said("""
         n
    S =  ∑  k
        k=1
      = 55
    """)
    == "capital S equals the sum from k equals 1 up to n of k.\nequals 55."
}

test "a formula with no equals sign can't start right of a neighbor's first term" {
  expect page_said("""
    1. Simplify the following:
       (a) 3x + 2x
       (b) 4y - y
    2. If sin x = 0.5, find x.
    3. Find ab + cd when a = 2.
    """)
    == """
      1. Simplify the following:
      open bracket a close bracket 3 x plus 2 x.
      open bracket b close bracket 4 y minus y.
      2. If sine x equals 0.5, find x.
      3. Find a b plus c d when a equals 2.
      """

  expect page_said("a + b\nc = 1") == "a plus b.\nc equals 1."
  expect page_said("   2n\n3abc = 1").starts_with("1:4: ")
  expect page_said("3abc = 1\n  2n").starts_with("2:3: ")
}
