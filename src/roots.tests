import ./helpers { markup, said, said_lines }

test "a roof shows how far a root reaches" {
  expect said_lines([
    `              ________`,
    `             / 2      `,
    `    -b +/- \/ b  - 4ac`,
    `x = ------------------`,
    `           2a         `,
  ])
    == "x equals the fraction minus b plus or minus the square root of b squared minus 4 a c end root over 2 a end fraction"

  expect said_lines([`   _________    `, `  /      ___    `, `\/ 1 + \/ x  + 2`])
    == "the square root of 1 plus the square root of x end root end root plus 2"

  expect said("""
     ______
      2
    √x  + y z
      i
    """)
    == "the square root of x sub i end sub squared plus y end root z"
}

test "a root stands on the baseline of what's under it" {
  expect said_lines([`           ___`, `          / l `, `T = 2pi  /  - `, `       \/   g `])
    == "capital T equals 2 pi the square root of the fraction l over g end fraction end root"
}

test "a sign with no roof covers one term" {
  expect said(`√2x + \/3`) == "the square root of 2 end root x plus the square root of 3 end root"
  expect said("sqrt(x+1)") == "the square root of open bracket x plus 1 close bracket end root"
  expect said("√-1") == "1:1: this root sign has no term under it"
}

test "an exponent that may be inside or outside a root is reported" {
  expect said("""
      2
    √x
    """)
    == `1:3: "2" is raised, and could belong to "x" at 2:2 or to the root at 2:1`

  expect said("""
     _2
    √x
    """)
    == `1:3: "2" is raised, and could belong to the root at 2:1 or to a part of it`
}

test "a roof that doesn't fit is reported" {
  expect said("""
     _
    √25
    """)
    == `2:2: "25" sticks out of the root at 2:1`

  expect said("""
     _
    √
    """)
    == "2:1: this root sign has no term under it"
}

test "a root's MathML" { expect markup("√x") == "<msqrt><mi>x</mi></msqrt>" }
