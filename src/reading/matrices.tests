import ../testing/helpers { markup, said }

test "a matrix may stand on any of its lines" {
  expect said("""
    A = [ 1 -2 ] ( x )
        [ 30 4 ] ( y )
    """)
    == "capital A equals the 2 by 2 matrix with 1, then minus 2; next row, 30, then 4; end matrix the 2 by 1 matrix with x; next row, y; end matrix"

  expect said("""
    |a b|
    |c d| = 0
    """)
    == "the 2 by 2 determinant with a, then b; next row, c, then d; end determinant equals 0"
}

test "an entry may be a whole expression" {
  expect said("""
    ( cos(t)  -r sin(t) )
    ( sin(t)   a - 2b   )
    """)
    == "the 2 by 2 matrix with cosine open bracket t close bracket, then minus r sine open bracket t close bracket; next row, sine open bracket t close bracket, then a minus 2 b; end matrix"

  expect said("""
    [  2    1 ]
    [ x   - - ]
    [       2 ]
    [         ]
    [ 0    y  ]
    """)
    == "the 2 by 2 matrix with x squared, then minus 1 over 2; next row, 0, then y; end matrix"
}

test "one line is a matrix only if it's plainly not a product" {
  expect said("(1 2)(a  b)(2 x)")
    == "the 1 by 2 matrix with 1, then 2; end matrix the 1 by 2 matrix with a, then b; end matrix open bracket 2 x close bracket"
}

test "an exponent may touch the end of the top line, unless that's the baseline" {
  expect said("""
    [1]-1
    [2]   = B
    """)
    == "the 2 by 1 matrix with 1; next row, 2; end matrix to the power minus 1 end power equals capital B"

  expect said("""
    B = [1]T
        [2]
    """)
    == `1:8: "T" is raised, and could belong to the matrix at 1:5 or to the main baseline`
}

test "a script between two rows is reported, until a blank line parts them" {
  expect said("""
    [ a  ]
    [  1 ]
    [ b  ]
    """)
    == `2:4: "1" is raised, and could belong to "b" at 3:3 or to "a" at 1:3`

  expect said("""
    [ a  ]
    [  1 ]
    [    ]
    [ b  ]
    """)
    == "the 2 by 1 matrix with a sub 1 end sub; next row, b; end matrix"
}

test "a script that's contested in one row isn't just given to the other" {
  expect said("""
    [ a  ]
    [  2 ]
    [ xy ]
    """)
    == `2:4: "2" is raised, and could belong to "x" at 3:3 or to "y" at 3:4`

  expect said("""
    [ xy ]
    [  2 ]
    [ a  ]
    """)
    == `2:4: "2" is lowered, and could belong to "x" at 1:3 or to "y" at 1:4`
}

test "an uneven matrix is reported" {
  expect said("""
    [ 1 2 ]
    [ 3   ]
    """)
    == "2:3: this matrix row has 1 entry, but the first has 2"

  expect said("""
    [ 1 2   ]
    [   3 4 ]
    """)
    == "1:5: this entry doesn't line up with its column of the matrix"

  expect said("""
    |x|
    |y|
    """)
    == "1:1: a determinant needs as many columns as rows"
}

test "a matrix's MathML" {
  expect markup("[a]\n[b]")
    == "<mrow><mo>[</mo><mtable><mtr><mtd><mi>a</mi></mtd></mtr>"
      + "<mtr><mtd><mi>b</mi></mtd></mtr></mtable><mo>]</mo></mrow>"
}

test "a minus sign between two rows isn't a fraction bar" {
  expect said("""
    [ 1   x + y ]
    [ -2  x - y ]
    [ 3   x + z ]
    """)
    == "the 3 by 2 matrix with 1, then x plus y; next row, minus 2, then x minus y; next row, 3, then x plus z; end matrix"

  expect said("""
    [ 2a ]
    [ -b ]
    [ 3c ]
    """)
    == "the 3 by 1 matrix with 2 a; next row, minus b; next row, 3 c; end matrix"
}

test "a dash that could be a minus sign or a bar is reported" {
  expect said("""
    ( 1      )
    ( -x + 1 )
    ( 2      )
    """)
    == "2:3: this could be a minus sign in a matrix, or a fraction bar: put blank lines between the rows, or lengthen the bar"
}

test "a root leaves the rows above and below it alone" {
  expect said("""
    [  _ ]
    [ √5 ]
    [  3 ]
    [  √7]
    """)
    == "the 3 by 1 matrix with the square root of 5 end root; next row, 3; next row, the square root of 7 end root; end matrix"
}

test "a root around a matrix may stand on any of its lines too" {
  expect said(`
        _____
       /|a b| = 1
     \/ |c d|
    `)
    == "the square root of the 2 by 2 determinant with a, then b; next row, c, then d; end determinant end root equals 1"
}

test "a matrix in a subscript doesn't take another matrix's line" {
  expect said("""
    (1)
    (2) + x
    (3)    (a)
           (b)
           (c)
           (d)
    """)
    == "the 3 by 1 matrix with 1; next row, 2; next row, 3; end matrix plus x sub the 4 by 1 matrix with a; next row, b; next row, c; next row, d; end matrix end sub"
}

test "a bracketed integral isn't a row vector" {
  expect said("(∫ x  dx)") == "open bracket the integral of x d x close bracket"
}

test "what may or may not be a row is reported" {
  expect said("""
    ( n+1   )
    (x + 1  )
    """)
    == `1:4: "+" is raised, and could belong to "x" at 2:2 or to a row of its own`

  expect said("""
    ( 1  a )
    ( -  b )
    ( 2  c )
    """)
    == "2:3: the fraction reaches into what looks like another row of a matrix"

  expect said("""
    [   1   ]
    [ a - b ]
    [   2   ]
    """)
    == "2:5: this could be a minus sign in a matrix, or a fraction bar: put blank lines between the rows, or lengthen the bar"
}

test "a matrix may hold nothing but quotations" {
  expect said("[\"a\"]\n[\"b\"]")
    == "the 2 by 1 matrix with the word a; next row, the word b; end matrix"
}

test "what touches the side of a matrix in a script isn't its exponent" {
  expect said("""
          (1)
          (2)y
     2    (3)
    x  + e
    """)
    == "x squared plus e to the power the 3 by 1 matrix with 1; next row, 2; next row, 3; end matrix y end power"
}

test "a root around two matrices may stand on any line, however far apart they are" {
  expect said("""
         _________
         (1)   (3)
    x = √(2)   (4)
    """)
    == "x equals the square root of the 2 by 1 matrix with 1; next row, 2; end matrix followed by the 2 by 1 matrix with 3; next row, 4; end matrix end root"
}

test "one of two matrices in a script is never the other's exponent" {
  expect said("""
     (1)(4)
     (2)(5)
     (3)       2
    e       + x
    """)
    == "1:5: the matrix is off the baseline, and belongs to no part of the formula"
}

test "entries that aren't under each other don't make a column" {
  expect said("""
    [ 1     ]
    [   2   ]
    [     3 ]
    """)
    == "2:5: this entry doesn't line up with its column of the matrix"

  expect said("""
    (       2 )
    ( 1 + x   )
    """)
    == "2:3: this entry doesn't line up with its column of the matrix"

  expect said("""
    [  (a  b) ]
    [ x       ]
    """)
    == "2:3: this entry doesn't line up with its column of the matrix"
}

test "two entries make a column just when one is over the other, or a blank line parts them" {
  entries: List<Str> = ["1", "250", "theta"]
  (upper, lower) = (each(entries), each(entries))
  (top, bottom) = (each(0..7), each(0..7))
  parting: Str = each("\n", "\n\n")
  inside = " ".repeat(top) + upper + parting + " ".repeat(bottom) + lower
  sentence = said(inside.lines().map(line => "[{line.pad_end(12)}]").join("\n"))
  expect sentence.starts_with("the 2 by 1 matrix")
    == (parting == "\n\n" or (top < bottom + lower.size and bottom < top + upper.size))
}

test "an augmented matrix is reported" {
  expect said("""
    [ 1 2 | 3 ]
    [ 4 5 | 6 ]
    """)
    == "1:7: a line that divides a matrix isn't read: leave it out"
}

test "a ruled line never joins the columns on either side of it" {
  (height, left, right) = (each(2..=3), each(1..=3), each(1..=3))
  (fence, rule, space) = (each("[]", "()", `{}`), each("|", ":"), " ".repeat(each(1..=3)))
  row = "{fence[..1]}{" 1".repeat(left)}{space}{rule}{space}{"x ".repeat(right)}{fence[1..]}\n"
  expect said(row.repeat(height)).ends_with("a line that divides a matrix isn't read: leave it out")
}

test "a matrix entry may have an upright or a colon of its own" {
  expect said(each("[ P(A|B) ]\n[ P(B|A) ]", "[ 1:2 ]\n[ 3:4 ]", "[ 1 : 2 ]\n[ 3 + 4 ]"))
    .starts_with("the 2 by 1 matrix")
}
