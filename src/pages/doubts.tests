import server/scenarios
import ../testing/command { expect_page }
import ../testing/helpers { page_said }

test "a symbol that could be one row's subscript or the next row's exponent is reported" {
  expect page_said("""
         2
    y = x  + 2x + x
         2
      = x  + 3x
    """)
    == `3:6: "2" is between two rows, and could belong to "x" at 2:5 or to "x" at 4:5`
}

test "the first symbol that two rows could own is reported, between sentences or as a limit too" {
  expect page_said("""
    Take (a   + 1) first,
           10
    then ab   next,
           3
    then  c  last.
    """)
    == `2:8: "10" is between two rows, and could belong to "a" at 1:7 or to "b" at 3:7`

  expect page_said("""
    y = x
         n
    S =  ∑  k
        k=1
    """)
    == `2:6: "n" is between two rows, and could belong to "x" at 1:5 or to "∑" at 3:6`
}

test "a line that could be in either of two matrices is reported" {
  expect page_said("""
    A = [ 1 2 ]
        [ 3 4 ]
    B = [ 5 6 ]
        [ 7 8 ]
    """)
    == "2:5: the matrix is between two rows, and could belong to the row at line 1 or to the row at line 3"
}

test "a report on a symbol between two rows names the rows, if its own owner is in doubt too" {
  expect page_said("y = x\n      2\n     n\nz = x")
    == `2:7: "2" is between two rows, and could belong to the row at line 1 or to the row at line 4`
}

test "a symbol that only one row could own is read" {
  expect page_said("y = x\n     2\nz = 3x") == "y equals x sub 2 end sub.\nz equals 3 x."
  expect page_said("y = x\n      2\nz = 3x") == "y equals x.\nz equals 3 x squared."
}

test "a symbol between two rows costs only its own block" with scenarios {
  notes = """
         2
    y = x  + 2x + x
         2
      = x  + 3x

    Hence the result.
    """
  output = """
    The formula at line 3 could not be read.
    Hence the result.
    """
  expect_page("--format speech", notes, output, report: "3:6")
}
