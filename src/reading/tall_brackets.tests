import ../testing/helpers { said }

test "tall brackets stand on the baseline of what's inside" {
  expect said("""
         (      r  )n
    A = P( 1 + --- )
         (     100 )
    """)
    == "capital A equals capital P open bracket 1 plus the fraction r over 100 end fraction close bracket to the power n end power"

  expect said(`
             3
     / 2    \
    2\x  + 1/
    `)
    == "2 open bracket x squared plus 1 close bracket cubed"
}

test "tall brackets nest" {
  expect said("""
    ⎡|1|   (a)⎤
    ⎢|-| + (-)⎥
    ⎣|x|   (b)⎦
    """)
    == "open square bracket open modulus the fraction 1 over x end fraction close modulus plus open bracket the fraction a over b end fraction close bracket close square bracket"
}

test "a tall bracket needs a partner of its own height" {
  expect said(`
    / 1
    | - )
    \ 2
    `)
    == `3:1: "\" isn't a known symbol, or part of a shape that's known`
}

test "a script that could be a row of a column is reported" {
  expect said("""
    (  2  )3
    ( x+1 )
    """)
    == `1:4: "2" is raised, and could belong to "x" at 2:3 or to a row of its own`

  expect said("""
    (  ______ )2
    ( √x  + 1 )
    (   n     )
    """)
    == `3:5: "n" is lowered, and could belong to the root at 2:3 or to a row of its own`
}

test "centered entries are rows if they can't all be scripts, or there are three of them" {
  expect said("| x-1  2  |\n|  3  x-4 |").starts_with("the 2 by 2 determinant")
  expect said("[  _____ ]\n[ √x + 1 ]\n[    n   ]").starts_with("the 2 by 1 matrix")
  expect said("""
    |  1   1   1  |
    |  a   b   c  |
    | b+c c+a a+b |
    """)
    .starts_with("the 3 by 3 determinant")
}

test "a plain name that could be a subscript or a row isn't made an operator to save reporting it" {
  expect said("""
    [  _____ (a) ]
    [ √E     (b) ]
    [   int  (c) ]
    """)
    == `3:5: "int" is lowered, and could belong to the root at 2:3 or to a row of its own`
}
