import ./helpers { page_said }

test "a sentence that starts with a small letter of text continues the one above it" {
  expect page_said("""
    Two pens and a book cost ₦700. A pen costs ₦100 less than
    a book. Let x be the cost of a pen.
    2x + y = 700
     y - x = 100
    Subtract (2) from (1):
        3x = 600
         x = 200   (dividing by 3)
    """)
    == """
      Two pens and a book cost ₦700. A pen costs ₦100 less than a book. Let x be the cost of a pen.
      2 x plus y equals 700.
      y minus x equals 100.
      Subtract (2) from (1):
      3 x equals 600.
      x equals 200 (dividing by 3)
      """

  expect page_said("Take x = 1\nthen y = 2,\nthen stop.")
    == "Take x equals 1 then y equals 2, then stop."
}

test "no other sentence does" {
  expect page_said("Take one\nThen two") == "Take one\nThen two"
  expect page_said("Take one\n(then two)") == "Take one\n(then two)"
  expect page_said("Take one\nx = 1 is next") == "Take one\nx equals 1 is next"
  expect page_said("Take one\nx = 1\nthen two") == "Take one\nx equals 1.\nthen two"
}
