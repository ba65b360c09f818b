import server/scenarios
import ../testing/command { expect_output }
import ../testing/helpers { said }

test "an integral may be drawn" {
  expect said("""
     b
     /
     | x dx
     /
     a
    """)
    == "the integral from a up to b of x d x"

  expect said("""
       1
      /  2
     |  x dx
    /
    0
    """)
    == "the integral from 0 up to 1 of x squared d x"

  expect said("""
    ⌠
    ⎮ y dx
    ⌡
    """)
    == "the integral of y d x"
}

test "a drawn integral may have its limits beside its ends" {
  expect said("""
     /b
     |  x dx
     /a
    """)
    == "the integral from a up to b of x d x"

  expect said("""
          / 2
    y =  |    x dx
        / 1
    """)
    == "y equals the integral from 1 up to 2 of x d x"
}

test "a sigma may be drawn" {
  expect said(`
     n
    ___
    \    2
    /__ k
    k=1
    `)
    == "the sum from k equals 1 up to n of k squared"

  expect said(`
         oo
        ====
        \     1
    S =  >    -
        /     k
        ====
        k = 1
    `)
    == "capital S equals the sum from k equals 1 up to infinity of the fraction 1 over k end fraction"
}

test "a drawn sign doesn't stand on the first row of the matrix after it" {
  expect said(`
    ___
    \   (1)
    /   (2)x
    --- (3)
    `)
    == "the sum of the 3 by 1 matrix with 1; next row, 2; next row, 3; end matrix x"
}

test "drawn signs and quoted words are read aloud" with scenarios {
  notes = `
     n
    ___
    \    2
    /__ k
    k=1

    b
    /
    | x dx
    /
    a

    "mean speed" = 5 "km"
    `
  output = """
    the sum from k equals 1 up to n of k squared.
    the integral from a up to b of x d x.
    the 2 words mean speed equals 5 the word km.
    """
  expect_output("-f speech", notes, output)
}
