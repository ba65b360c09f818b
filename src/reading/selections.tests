import ../testing/helpers { markup, said }

test "a C or a P has its total on the upper left" {
  expect said("""
    n      n+1
     C   =    P
      r        n-r
    """)
    == "the combination of n taking r end combination equals the permutation of n plus 1 taking n minus r end permutation"

  expect said("""
     2
    x  C
        1
    """)
    == "x squared capital C sub 1 end sub"
}

test "a total that could be an exponent is reported" {
  expect said("""
     5
    x C
       2
    """)
    == `1:2: "5" is raised, and could belong to "x" at 2:1 or to "C" at 2:3`
}

test "a selection's MathML" {
  expect markup("n\n C\n  r")
    == "<mmultiscripts><mi>C</mi><mi>r</mi><mrow/><mprescripts/><mrow/><mi>n</mi></mmultiscripts>"
}

test "a C or a P in a subscript doesn't take the main baseline for a part of its own" {
  expect said("""
    y = V
         C
          1
    """)
    == "y equals capital V sub capital C sub 1 end sub end sub"

  expect said("""
     a
      P
    e  x
    """)
    == "e to the power a sub capital P end sub end power x"
}

test "a space parts a total from a script that ends with a modulus" {
  expect said("""
     a=|b| 3
    x       P
             2
    """)
    == "x to the power a equals open modulus b close modulus end power the permutation of 3 taking 2 end permutation"
}

test "a C or a P is a subscript where the formula goes on along the line above it" {
  expect said("""
    V   = 5
     C
      1
    """)
    == "capital V sub capital C sub 1 end sub end sub equals 5"

  expect said("""
    V   + V   = 12
     C     P
      1     2
    """)
    == "capital V sub capital C sub 1 end sub end sub plus capital V sub capital P sub 2 end sub end sub equals 12"

  expect said("""
    n
     C  = 10
      2
    """)
    == "the combination of n taking 2 end combination equals 10"
}
