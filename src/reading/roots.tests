import ../testing/helpers { markup, said }

test "a roof shows how far a root reaches" {
  expect said(`
                  ________
                 / 2
        -b +/- \/ b  - 4ac
    x = ------------------
               2a
    `)
    == "x equals the fraction minus b plus or minus the square root of b squared minus 4 a c end root over 2 a end fraction"

  expect said(`
       _________
      /      ___
    \/ 1 + \/ x  + 2
    `)
    == "the square root of 1 plus the square root of x end root end root plus 2"

  expect said("""
     ______
      2
    √x  + y z
      i
    """)
    == "the square root of x sub i end sub squared plus y end root z"
}

test "a root stands on the baseline of what's under it" {
  expect said(`
               ___
              / l
    T = 2pi  /  -
           \/   g
    `)
    == "capital T equals 2 pi the square root of the fraction l over g end fraction end root"
}

test "a sign with no roof covers one term" {
  expect said(`√2x + \/3`) == "the square root of 2 end root x plus the square root of 3 end root"
  expect said("sqrt(x+1)") == "the square root of open bracket x plus 1 close bracket end root"
  expect said("√-1") == "1:1: this root sign has no term under it"
}

test "an exponent that may be inside or outside a root is reported" {
  expect said("""
      2
    √x
    """)
    == `1:3: "2" is raised, and could belong to "x" at 2:2 or to the root at 2:1`

  expect said("""
     _2
    √x
    """)
    == `1:3: "2" is raised, and could belong to the root at 2:1 or to a part of it`
}

test "a roof that doesn't fit is reported" {
  expect said("""
     _
    √25
    """)
    == `2:2: "25" sticks out of the root at 2:1`

  expect said("""
     _
    √
    """)
    == "2:1: this root sign has no term under it"
}

test "a root's MathML" {
  expect markup("√x") == "<msqrt><mi>x</mi></msqrt>"
  expect markup("n\n√x") == "<mroot><mi>x</mi><mi>n</mi></mroot>"
}

test "an index stands in the crook of its sign" {
  expect said(`
    3 ___   n+1 ___
    \/ x  +   \/ y
    `)
    == "the cube root of x end root plus the root with index n plus 1 of y end root"

  expect said("""
     2 5 _
    x   √y ∛z
    """)
    == "x squared the root with index 5 of y end root the cube root of z end root"
}

test "an index may have a space above the foot of its sign" {
  expect said(`
    2 + x_____
       \/a + 1
    `)
    == "the root with index 2 plus x of a plus 1 end root"
}

test "an index that could be something else is reported" {
  expect said(`
     3 ___
    x\/ y
    `)
    == `1:2: "3" is raised, and could belong to "x" at 2:1 or to the root at 2:2`

  expect said("""
     n + 1 _
    x     √y
    """)
    == `1:2: "n" is raised, and could belong to "x" at 2:1 or to the root at 2:7`

  expect said(`
        ___
       / 1
    3 /  -
    \/   2
    `)
    == "3:1: this could be a factor, or the index of the root at 4:1: move it left or up"
}

test "an index in a subscript doesn't take the base with it" {
  expect said(`
    x
     n __
     \/ 2
    `)
    == "x sub the root with index n of 2 end root end sub"
}

test "an index that runs past its sign is reported" {
  expect said("""
    11
    √x
    """)
    == `1:1: "11" sticks out of the root at 2:1`
}

test "an equation isn't the index of a root in its subscript" {
  expect said("""
    y = log  x = a
           √3     √2
    """)
    == "y equals log sub the square root of 3 end root end sub x equals a sub the square root of 2 end root end sub"
}
