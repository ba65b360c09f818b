import ../testing/helpers { markup, said }

test "an operator's word is a plain name if it's the whole of a subscript" {
  word: Str = each("max", "min", "lim", "sum", "prod", "int")
  expect said("     2s\nt = -----\n    v\n     {word}")
    == "t equals the fraction 2 s over v sub {word} end sub end fraction"

  expect said("v\n {word}\n-----\n  2") == "the fraction v sub {word} end sub over 2 end fraction"
  expect said("v =  4\n {word}") == "v sub {word} end sub equals 4"
  expect said("( dy )\n( -- )\n( dx ){word}")
    == "open bracket the fraction d y over d x end fraction close bracket sub {word} end sub"

  expect markup("y     = 4\n {word}")
    == "<mrow><msub><mi>y</mi><mi>{word}</mi></msub><mo>=</mo><mn>4</mn></mrow>"
}

test "subscripts that are plain names may stand side by side, and next to other scripts" {
  expect said("""
    x    - x
     max    min
    -----------
         2
    """)
    == "the fraction x sub max end sub minus x sub min end sub over 2 end fraction"

  expect said("""
         1
    y = ----
        E
         int
    """)
    == "y equals the fraction 1 over capital E sub int end sub end fraction"

  expect said("""
       2
    m v   t
     1 sum 2
    """)
    == "m sub 1 end sub v sub sum end sub squared t sub 2 end sub"
}

test "a subscript that's a plain name may be in an exponent or a limit" {
  expect said("""
     v
      int 2
    e    y
    """)
    == "e to the power v sub int end sub end power y squared"

  expect said("""
    x
     max   2
    ∫     x  dx
    x
     min
    """)
    == "the integral from x sub min end sub up to x sub max end sub of x squared d x"
}

test "a subscript that's a plain name is reported where letters would be" {
  expect said("""
    v t = 5
     int
    """)
    == `2:2: "int" is lowered, and could belong to "v" at 1:1 or to "t" at 1:3`

  expect said("""
    ( v = 1 )
    (  int  )
    """)
    == `2:4: "int" is lowered, and could belong to "v" at 1:3 or to a row of its own`
}

test "a word that only looks like a subscript is still an operator" {
  expect said("""
    y    = max -f(x)
     max    x
    """)
    == "y sub max end sub equals the maximum across x of minus f open bracket x close bracket"

  expect said("""
     2
    x lim  v
      t->0  max
    """)
    == "x squared the limit as t tends to 0 of v sub max end sub"

  expect said("""
    n - 1
     sum  k
    k = 0
    """)
    == "the sum from k equals 0 up to n minus 1 of k"

  expect said("""
    n + 100
     sum     k
    """)
    == "the sum up to n plus 100 of k"

  expect said("x\n int y") == "x sub the integral of y end sub"
  expect said("x\n ∑") == "x sub the sum of end sub"
}

test "max and min are plain names if they have no limit and no term" {
  expect said("t = 5 min") == "t equals 5 min"
  expect said("5 min + 3 min = 8 min") == "5 min plus 3 min equals 8 min"
  expect said("max -min") == "max minus min"
  expect said("(min, max)") == "open bracket min comma max close bracket"
  expect said("|5 min| + |x|")
    == "open modulus 5 min close modulus plus open modulus x close modulus"

  expect said("min   x") == "min followed by x"
  expect said("√max") == "the square root of max end root"
  expect said("x\n i,max") == "x sub i comma max end sub"
  expect said("[ max ]\n[ min ]") == "the 2 by 1 matrix with max; next row, min; end matrix"
  expect said("max\n---\n 2") == "the fraction max over 2 end fraction"
  expect said("""
        300 m
    v = -----
        5 min
    """)
    == "v equals the fraction 300 m over 5 min end fraction"
}

test "what's in another part of the formula isn't the limit or the term of max or min" {
  expect said("""
     1   2
    --- ---
    min  x
    """)
    == "the fraction 1 over min end fraction the fraction 2 over x end fraction"

  expect said("""
     max 2
    x   y
    """)
    == "x to the power max end power y squared"

  expect said(" max\nx = 5") == "x to the power max end power equals 5"
  expect said(" ___\n√min x") == "the square root of min end root x"
  expect said("max\n ∫ x dx\nmin") == "the integral from min up to max of x d x"
}

test "a plain name may have a power, but no limit over it" {
  expect said("""
             -1
    300 m min
    """)
    == "300 m min to the power minus 1 end power"

  expect said("   2\nmin   x") == "min squared x"
  expect said("   2\n5 min")
    == `1:4: "2" is raised, and could belong to "5" at 2:1 or to "min" at 2:3`
  expect said("   2\n5 min 30") == said("   2\n5 min")
}

test "min is a plain name between two numbers" {
  expect said("t = 5 min 30 s") == "t equals 5 min 30 s"
  expect said("(5min30s)") == "open bracket 5 min 30 s close bracket"
  expect said("5 max 30") == "5 the maximum of 30"
  expect said("x min 30") == "x the minimum of 30"
  expect said("x = 5   min 3y") == "x equals 5 followed by the minimum of 3 y"
  expect said("5 min 3x\n   x") == "5 the minimum across x of 3 x"
}

test "a plain name is one identifier, set apart from the terms beside it" {
  thin = `<mspace width="0.167em"/>`
  expect markup("t = 5 min 30 s")
    == "<mrow><mi>t</mi><mo>=</mo><mn>5</mn>{thin}<mi>min</mi>{thin}<mn>30</mn><mi>s</mi></mrow>"

  expect markup("max - min") == "<mrow><mi>max</mi><mo>−</mo><mi>min</mi></mrow>"
  expect markup("     2\nm min")
    == "<mrow><mi>m</mi>{thin}<msup><mi>min</mi><mn>2</mn></msup></mrow>"
}

test "max, min, sum and int are operators wherever no rule makes them plain names" {
  expect said("max 3x + 4y") == "the maximum of 3 x plus 4 y"
  expect said("max  x") == "the maximum of x"
  expect said("2 min(a, b)") == "2 the minimum of open bracket a comma b close bracket"
  expect said("int -x dx") == "the integral of minus x d x"
  expect said("5 sum") == "5 the sum of"
  expect said("max\n x") == "the maximum across x of"
  expect said("max  -x\n   x") == "the maximum across x of minus x"
  expect said(" max f\nx ∈ S") == "the maximum across x is a member of capital S of f"
  expect said(" min x\nn - 1") == "the minimum across n minus 1 of x"
  expect said(" n\nmax x") == "the maximum up to n of x"
  expect said("    1\nmax -\n    x") == "the maximum of the fraction 1 over x end fraction"
  expect said("|max|x||")
    == "open modulus the maximum of open modulus x close modulus close modulus"

  expect said("[ max x ]\n[       ]\n[ min y ]")
    == "the 2 by 1 matrix with the maximum of x; next row, the minimum of y; end matrix"

  expect said("√max(a, b)") == "1:1: this root sign has no term under it"
}

test "three spaces part min from a number in a matrix too" {
  expect said("""
    [  ___          ]
    [ √max4   min 2 ]
    [               ]
    [ 1       3     ]
    """)
    == "the 2 by 2 matrix with the square root of max end root 4, then the minimum of 2; next row, 1, then 3; end matrix"
}

test "an operator's term may be a combination, though both look like subscripts" {
  expect said("""
    1 + 2 n
     max   C
      k     k
    """)
    == "the maximum across k up to 1 plus 2 of the combination of n taking k end combination"
}

test "a subscript isn't blamed for another word that proves to be an operator" {
  expect said("""
    ( n + 100    2   )
    (  sum      v    )
    ( k = 100    int )
    """)
    == "open bracket the sum from k equals 100 up to n plus 100 of v sub int end sub squared close bracket"
}

test "a plain name may stand over a spelled-out sign" {
  expect said("5min30\n sum  y\n  k") == "the sum from k up to 5 min 30 of y"
}

test "a subscript that's typed a column too soon doesn't swallow its formula" {
  expect said("""
         1
    y = ----
         E
         int
    """)
    == `4:6: "∫" is off the baseline, and belongs to no part of the formula`
}

test "a C in a limit doesn't make its spelled-out sign the lower part of a combination" {
  expect said("""
         C = max
          prod   x
           k
    y = -----------
             2
    """)
    == "y equals the fraction the product from k up to capital C equals max of x over 2 end fraction"
}

test "no letter in a limit changes what its plain name is, wherever the sign stands" {
  sign: Str = each("sum", "prod", "int", "lim")
  margin = " ".repeat(each(5..12))
  page = "     Z = max\n{margin}{sign}       x\n{margin}k\ny = {"-".repeat(20)}\n     2"
  letter = each("ABCDEFGHIJKLMNOPQRSTUVWXY".char_list())
  expect said(page).starts_with("y equals the fraction")
  expect said(page.replace("Z", "{letter}")) == said(page).replace("Z", "{letter}")
}

test "a subscript stays a name however many words are in doubt" {
  sentence = said("""
    ( n + 100    2   )   ( n + 100    2   )   ( n + 100    2   )   ( n + 100    2   )
    (  sum      v    ) + (  sum      v    ) + (  sum      v    ) + (  sum      v    )
    ( k = 100    int )   ( k = 100    int )   ( k = 100    int )   ( k = 100    int )
    """)
  expect sentence.count("of v sub int end sub squared") == 4
}
