import random
import ../testing/helpers { markup, said }
import ../testing/typist_brackets

test "a comma parts two entries of a matrix or a determinant" {
  expect markup("[ 1, -2 ]\n[ 3,  4 ]")
    == `<mrow><mo>[</mo><mtable><mtr><mtd><mn>1</mn></mtd><mtd><mrow><mo form="prefix">−</mo>`
      + "<mn>2</mn></mrow></mtd></mtr><mtr><mtd><mn>3</mn></mtd><mtd><mn>4</mn></mtd></mtr>"
      + "</mtable><mo>]</mo></mrow>"

  expect said("[ 1, -2 ]\n[ 3,  4 ]")
    == "the 2 by 2 matrix with 1, then minus 2; next row, 3, then 4; end matrix"

  expect said("| a,b |\n| c,d |")
    == "the 2 by 2 determinant with a, then b; next row, c, then d; end determinant"
}

test "a comma inside a number, a script or inner brackets parts no entries" {
  expect said("""
    [ f(x, y),  1,000 ]
    [       0,  2,500 ]
    """)
    == "the 2 by 2 matrix with f open bracket x comma y close bracket, then 1,000; next row, 0, then 2,500; end matrix"

  expect said("""
    [ a   ,  a    ]
    [  1,1    1,2 ]
    [             ]
    [ a   ,  a    ]
    [  2,1    2,2 ]
    """)
    == "the 2 by 2 matrix with a sub 1 comma 1 end sub, then a sub 1 comma 2 end sub; next row, a sub 2 comma 1 end sub, then a sub 2 comma 2 end sub; end matrix"
}

test "a comma at either end of a row, or in brackets that hold one row, parts no entries" {
  expect said(`
    / 1    \
    | -, 3 |
    \ 2    /
    `)
    == "open bracket 1 over 2 comma 3 close bracket"

  expect said(`
    { x + y = 5, }
    { x - y = 1  }
    `)
    == "the 2 by 1 matrix with x plus y equals 5 comma; next row, x minus y equals 1; end matrix"

  expect said("[ ,a, b, ]\n[  c, d  ]")
    == "the 2 by 2 matrix with comma a, then b comma; next row, c, then d; end matrix"
}

test "rows with commas still have to be even, and to line up" {
  expect said("[ 1, 2, 3 ]\n[ 4, 5    ]")
    == "2:3: this matrix row has 2 entries, but the first has 3"

  expect said("[ 1, 2    ]\n[    3, 4 ]")
    == "1:6: this entry doesn't line up with its column of the matrix"
}

// Each "@" is a place between two entries.
fn expect_same_with_commas(page: Str) {
  (bare, parted) = (page.replace("@", " "), page.replace("@", ","))
  written = markup(bare) catch _ { return }
  expect (parted, said(parted)) == (parted, said(bare))
  expect markup(parted) == written
}

test "a matrix is read the same with or without commas between its entries" (seed: Int) {
  var rng = random.new(seed)
  for index in 0..20 {
    typed = typist_brackets.matrix(edit rng, index % 2, comma: '@')
    expect_same_with_commas(typed.page())
  }
}

test "a comma ends an entry that's a plain name, and starts one that's an operator" {
  expect said("[ max,x ]\n[       ]\n[ 1,  2 ]")
    == "the 2 by 2 matrix with max, then x; next row, 1, then 2; end matrix"

  expect said("[ 5,min 30 ]\n[          ]\n[ 1,2      ]")
    == "the 2 by 2 matrix with 5, then the minimum of 30; next row, 1, then 2; end matrix"
}

test "commas don't hide a missing entry, or a ruled line" {
  expect said("[ 1,,3 ]\n[ 4,,6 ]")
    == "1:4: two commas in this matrix row have no entry between them"
  expect said(each("[ 1,|,3 ]\n[ 4,|,6 ]", "[ 1,:,3 ]\n[ 4,:,6 ]"))
    == "1:5: a line that divides a matrix isn't read: leave it out"
}

test "a script may run on over or under the comma after its entry" {
  expect said("""
    [ a,  b  ]
    [  1   2 ]
    [        ]
    [ c,  d  ]
    """)
    == "the 2 by 2 matrix with a sub 1 end sub, then b sub 2 end sub; next row, c, then d; end matrix"

  expect said("""
    [  n + 1    ]
    [ a,      b ]
    [  i,j      ]
    [           ]
    [ c,      d ]
    """)
    == "the 2 by 2 matrix with a sub i comma j end sub to the power n plus 1 end power, then b; next row, c, then d; end matrix"
}

test "a comma that parts no entries is like any other sign" {
  expect said("""
    ( x,  y  )
    (  1   2 )
    """)
    == `2:4: "1" is lowered, and could belong to "x" at 1:3 or to a row of its own`

  expect said(each("[ f(x,y) ]\n[    1   ]", "[ |x,y| ]\n[   1   ]"))
    .ends_with("next row, 1; end matrix")
}

test "a row with its own commas isn't a line of scripts, even if it has slipped" {
  expect said("""
    [ 1, 2  ]
    [ 3, 4  ]
    [  5, 6 ]
    """)
    == "the 3 by 2 matrix with 1, then 2; next row, 3, then 4; next row, 5, then 6; end matrix"
}

test "a comma between entries is never a denominator, a limit or part of a combination" {
  for page in [
    """
      [  1    ]
      [  --   ]
      [  2    ]
      [ x @ y ]
      [       ]
      [ z@  w ]
      """,
    """
      [  max n    ]
      [ x@      y ]
      [           ]
      [  min      ]
      [ z@      w ]
      """,
    """
      [ -A@  1 ]
      [  C @ 2 ]
      [  E@  3 ]
      """,
    """
      [ n      ]
      [  C@  1 ]
      [   r    ]
      [        ]
      [  2@  3 ]
      """,
  ] {
    expect said(page.replace("@", " ")).contains("by 2 matrix")
    expect_same_with_commas(page)
  }
}

test "a comma between entries isn't the script of a limit that would be a line further out" {
  page = """
    [  min a    ]
    [ b    @  2 ]
    [  n        ]
    [           ]
    [ 3@      4 ]
    """
  expect said(page.replace("@", " ")).contains("by 2 matrix")
  expect_same_with_commas(page)
}
