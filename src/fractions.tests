import ./helpers { markup, said }

test "a bar divides what's above it by what's below it" {
  expect said("""
         2
        x  - 1     1
    y = ------ - -----
        x - 1       -x
                 1+e
    """)
    == "y equals the fraction x squared minus 1 over x minus 1 end fraction minus the fraction 1 over 1 plus e to the power minus x end power end fraction"

  expect said("""
     1
    2-
     3
    """)
    == "2 the fraction 1 over 3 end fraction"
}

test "the longer of two bars is the main one" {
  expect said("""
     a
     -
     b
    ---
     c
    """)
    == "the fraction the fraction a over b end fraction over c end fraction"

  expect said("""
     a
    ---
     b
     -
     c
    """)
    == "the fraction a over the fraction b over c end fraction end fraction"

  expect said("""
     a
    ---
     b
    ---
     c
    """)
    == "2:1: this bar is as long as the run of dashes at 4:1: make the main one longer"
}

test "a fraction in an exponent leaves the subscript alone" {
  expect said("""
     1
     -
     2
    x
     i
    """)
    == "x sub i end sub to the power the fraction 1 over 2 end fraction end power"
}

test "dashes without material on both sides are never a bar" {
  expect said("5--3") == "5 minus minus 3"
  expect said("a --- b")
    == "1:3: these dashes need something both above and below them to be a fraction bar"

  expect said("""
     a
    ---
    """)
    == "2:1: these dashes need something both above and below them to be a fraction bar"

  expect said("""
    x - y
      b
    """)
    == `2:3: "b" is off the baseline, and belongs to no part of the formula`
}

test "what lies past the end of a bar is reported" {
  expect said("""
     x2
    --
     y
    """)
    == `1:3: "2" is raised, and could belong to the fraction at 2:1 or to a part of it`

  expect said("""
    123
    --
     y
    """)
    == `1:1: "123" sticks out of the run of dashes at 2:1`
}

test "a fraction's MathML" {
  expect markup("1\n-\nx") == "<mfrac><mn>1</mn><mi>x</mi></mfrac>"
}
