import ./helpers { said }

test "one line is read from left to right" {
  expect said("y = 2x - sin A") == "y equals 2 x minus sine capital A"
}

test "two formulas with no blank line between them are reported" {
  expect said("x = 1\ny = 2")
    == `1:1: "x" is off the baseline, and belongs to no part of the formula`
}
