import ../testing/helpers { said }

test "one line is read from left to right" {
  expect said("y = 2x - sin A") == "y equals 2 x minus sine capital A"
}

test "two formulas with no blank line between them are reported" {
  expect said("x = 1\ny = 2")
    == `1:1: "x" is off the baseline, and belongs to no part of the formula`
}

test "a script starts at its owner's corner" {
  expect said("""
      2    3    n + 1
    ax  + y  - z      = 0
    """)
    == "a x squared plus y cubed minus z to the power n plus 1 end power equals 0"

  expect said("""
     -1      2
    x   + sin x + log  y
     i               10
    """)
    == "x sub i end sub to the power minus 1 end power plus sine squared x plus log sub 10 end sub y"
}

test "each script has a baseline of its own" {
  expect said("""
       2
     -x  + 1
    e
    """)
    == "e to the power minus x squared plus 1 end power"

  expect said("""
     a
      i
    e   y
    """)
    == "e to the power a sub i end sub end power y"
}

test "an exponent may overhang a sign, which can't own it" {
  expect said("""
     2
    x+1
    """)
    == "x squared plus 1"
}

test "a raised o after a number is a degree sign" {
  expect said("""
      o    o
    30  + x
    """)
    == "30 degrees plus x to the power o end power"
}

test "a script with two possible owners is reported" {
  expect said("""
     2
    xy
    """)
    == `1:2: "2" is raised, and could belong to "x" at 2:1 or to "y" at 2:2`

  expect said("""
     2n
    x y
    """)
    == `1:3: "n" is raised, and could belong to "x" at 2:1 or to "y" at 2:3`

  expect said("""
      2
    x  y
    """)
    == `1:3: "2" is raised, and could belong to "x" at 2:1 or to "y" at 2:4`

  expect said("""
    ab
     i
    """)
    == `2:2: "i" is lowered, and could belong to "a" at 1:1 or to "b" at 1:2`
}

test "a script with no owner is reported" {
  expect said("""
       2
    x +  1
    """)
    == `1:4: "2" is off the baseline, and belongs to no part of the formula`

  expect said("""
     2
          3
    x  + y
    """)
    == `1:2: "2" is off the baseline, and belongs to no part of the formula`
}

test "a script reaches as far as its longest line" {
  expect said("""
    x
      3 + 1
     y
      2 - 45 + 1
    """)
    == "x sub y sub 2 minus 45 plus 1 end sub to the power 3 plus 1 end power end sub"
}

test "a second line of working isn't a subscript" {
  expect said("""
    x
     = 5
    """)
    == `2:2: "=" is off the baseline, and belongs to no part of the formula`
}

test "a quoted digit in an exponent doesn't sound like the number" {
  expect said(" \"2\"\nx") == "x to the power the word 2 end power"
}
