import ../testing/helpers { markup, said }

test "a bar divides what's above it by what's below it" {
  expect said("""
         2
        x  - 1     1
    y = ------ - -----
        x - 1       -x
                 1+e
    """)
    == "y equals the fraction x squared minus 1 over x minus 1 end fraction minus the fraction 1 over 1 plus e to the power minus x end power end fraction"

  expect said("""
     1
    2-
     3
    """)
    == "2 and 1 over 3"
}

test "the longer of two bars is the main one" {
  expect said("""
     a
     -
     b
    ---
     c
    """)
    == "the fraction the fraction a over b end fraction over c end fraction"

  expect said("""
     a
    ---
     b
     -
     c
    """)
    == "the fraction a over the fraction b over c end fraction end fraction"

  expect said("""
     a
    ---
     b
    ---
     c
    """)
    == "2:1: this bar is as long as the run of dashes at 4:1: make the main one longer"
}

test "a fraction in an exponent leaves the subscript alone" {
  expect said("""
     1
     -
     2
    x
     i
    """)
    == "x sub i end sub to the power 1 over 2 end power"
}

test "dashes without material on both sides are never a bar" {
  expect said("5--3") == "5 minus minus 3"
  expect said("a --- b")
    == "1:3: these dashes need something both above and below them to be a fraction bar"

  expect said("""
     a
    ---
    """)
    == "2:1: these dashes need something both above and below them to be a fraction bar"

  expect said("""
    x - y
      b
    """)
    == `2:3: "b" is off the baseline, and belongs to no part of the formula`
}

test "a sign that has no term isn't material for a bar" {
  expect said(each("lim\n---\n 2", " 2\n---\nlim"))
    == "2:1: these dashes need something both above and below them to be a fraction bar"
}

test "what lies past the end of a bar is reported" {
  expect said("""
     x2
    --
     y
    """)
    == `1:3: "2" is raised, and could belong to the fraction at 2:1 or to a part of it`

  expect said("""
    123
    --
     y
    """)
    == `1:1: "123" sticks out of the run of dashes at 2:1`
}

test "a fraction's MathML" {
  expect markup("1\n-\nx") == "<mfrac><mn>1</mn><mi>x</mi></mfrac>"
}

test "a bar may be exactly as long as the root above it" {
  expect said(`
                _
              \/3
    sin 60° = ---
               2
    `)
    == "sine 60 degrees equals the fraction the square root of 3 end root over 2 end fraction"

  expect markup(" _\n√3\n--\n2") == "<mfrac><msqrt><mn>3</mn></msqrt><mn>2</mn></mfrac>"
  expect markup("__\n√3\n--\n2") == "<mfrac><msqrt><mn>3</mn></msqrt><mn>2</mn></mfrac>"

  expect said(`
    3 ___
    \/ 27
    ----- = 1
      3
    `)
    == "the fraction the cube root of 27 end root over 3 end fraction equals 1"

  expect said(`
      ___
    \/ 12
    ----- = 2
      ___
    \/ 3
    `)
    == "the fraction the square root of 12 end root over the square root of 3 end root end fraction equals 2"

  expect said(`
    (   _ )2
    ( \/3 )
    ( --- )
    (  2  )
    `)
    == "open bracket the fraction the square root of 3 end root over 2 end fraction close bracket squared"
}

test "the root above a bar of its own length may have any height" {
  expect said(`
           _______
          / 2
        \/ x  + 1
    y = ----------
            2x
    `)
    == "y equals the fraction the square root of x squared plus 1 end root over 2 x end fraction"

  expect said(`
        ___
       / 3
      /  -
    \/   4
    -------
       2
    `)
    == "the fraction the square root of 3 over 4 end root over 2 end fraction"

  expect said(`
    (   ___ )
    ( \/ x  )
    (     i )
    ( ----- )
    (   2   )
    `)
    == "open bracket the fraction the square root of x sub i end sub end root over 2 end fraction close bracket"
}

test "a fraction isn't the limit of a sign that's under a roof" {
  root: Str = each("  ____\n  v\n √ max", "  ____\n    v\n √  ∑", "  ____\n √ lim")
  spoken = said(root)
  bar: Str = each(" -----", "-------")
  expect said("{root}\n{bar}\n{root}") == "the fraction {spoken} over {spoken} end fraction"
}

test "a bar that isn't under the sign stays inside the root" {
  inside = "the square root of 1 over 2 end root"
  expect said(" ___\n√ 1\n ---\n  2") == inside
  expect said("___\n 1\n---\n√2") == inside
}

test "dashes under a root are reported if there's nothing below them" {
  expect said("  _\n\\/3\n---") == "3:1: the run of dashes sticks out of the root at 2:1"
}

test "a tall root isn't material above and below the minus sign in its index" {
  expect said(`
        ___
    n-1/ 2
     \/ x
    `)
    == "the root with index n minus 1 of x squared end root"
}

test "a dash that could be a minus sign between two scripts or limits is reported" {
  expect said("""
     1
    ∫-x dx
     0
    """)
    == `1:2: this is raised, and could belong to "∫" at 2:1 or to the fraction at 2:2`

  expect said("""
     2n
    a - b
     ij
    """)
    == `1:3: this is raised, and could belong to "a" at 2:1 or to the fraction at 2:3`
}

test "one dash is a bar in a mixed number, after a function or a space, or with no term after it" {
  expect said(" 1\n3-x\n 2") == "3 and 1 over 2 x"
  expect said("   1\nsin-x\n   2") == "sine 1 over 2 x"
  expect said("  1\n∫ -x\n  2") == "the integral of 1 over 2 x"
  expect said(" 1\na- + x\n 2") == "a 1 over 2 plus x"
}

test "among scripts and limits, a minus sign is read as a plus sign is, or else reported" {
  owner: Str = each("x", "(x)", "|x|", "n!", "theta", "∑", "∫", "int")
  scripts: List<Str> = ["", "2", "2n", "abc"]
  (upper, lower) = (each(scripts), each(scripts))
  (before, after) = (" ".repeat(each(0..3)), each("y", " y", " (y)"))
  margin = " ".repeat(owner.char_count())
  page = "{margin}{upper}\n{owner}{before}+{after}\n{margin}{lower}"
  with_plus = markup(page) catch _ { return }
  with_minus = markup(page.replace("+", "-")) catch _ {
    // Only a dash with something on both sides can be taken for a bar.
    expect min(upper.size, lower.size) > before.size
    return
  }

  expect with_minus == with_plus.replace("+", "−")
}
