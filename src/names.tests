import random
import ./helpers { markup, said }
import ./sheet
import ./typist

test "an operator's word is a plain name if it's the whole of a subscript" {
  word: Str = each("max", "min", "lim", "sum", "prod", "int")
  expect said("     2s\nt = -----\n    v\n     {word}")
    == "t equals the fraction 2 s over v sub {word} end sub end fraction"

  expect said("v\n {word}\n-----\n  2") == "the fraction v sub {word} end sub over 2 end fraction"
  expect said("v =  4\n {word}") == "v sub {word} end sub equals 4"
  expect said("( dy )\n( -- )\n( dx ){word}")
    == "open bracket the fraction d y over d x end fraction close bracket sub {word} end sub"

  expect markup("y     = 4\n {word}")
    == "<mrow><msub><mi>y</mi><mi>{word}</mi></msub><mo>=</mo><mn>4</mn></mrow>"
}

test "such subscripts may stand side by side, and next to other scripts" {
  expect said("""
    x    - x
     max    min
    -----------
         2
    """)
    == "the fraction x sub max end sub minus x sub min end sub over 2 end fraction"

  expect said("""
         1
    y = ----
        E
         int
    """)
    == "y equals the fraction 1 over capital E sub int end sub end fraction"

  expect said("""
       2
    m v   t
     1 sum 2
    """)
    == "m sub 1 end sub v sub sum end sub squared t sub 2 end sub"
}

test "such a subscript may be in an exponent or a limit" {
  expect said("""
     v
      int 2
    e    y
    """)
    == "e to the power v sub int end sub end power y squared"

  expect said("""
    x
     max   2
    ∫     x  dx
    x
     min
    """)
    == "the integral from x sub min end sub up to x sub max end sub of x squared d x"
}

test "such a subscript is reported where letters would be" {
  expect said("""
    v t = 5
     int
    """)
    == `2:2: "int" is lowered, and could belong to "v" at 1:1 or to "t" at 1:3`

  expect said("""
    ( v = 1 )
    (  int  )
    """)
    == `2:4: "int" is lowered, and could belong to "v" at 1:3 or to a row of its own`
}

test "a word that only looks like a subscript is still an operator" {
  expect said("""
    y    = max -f(x)
     max    x
    """)
    == "y sub max end sub equals the maximum across x of minus f open bracket x close bracket"

  expect said("""
     2
    x lim  v
      t->0  max
    """)
    == "x squared the limit as t tends to 0 of v sub max end sub"

  expect said("""
    n - 1
     sum  k
    k = 0
    """)
    == "the sum from k equals 0 up to n minus 1 of k"

  expect said("""
    n + 100
     sum     k
    """)
    == "the sum up to n plus 100 of k"

  expect said("x\n int y") == "x sub the integral of y end sub"
  expect said("x\n ∑") == "x sub the sum of end sub"
}

// Some lines are moved sideways, so that a subscript meets neighbors that the typist would avoid.
test "a formula with such subscripts is read just as it is with letters for them" (seed: Int) {
  var rng = random.new(seed)
  for _ in 0..20 {
    lines = typist.expression(edit rng, 2).page().lines()
    page = lines.map(line => " ".repeat(if rng.chance(0.2) { rng.below(3) } else { 1 }) + line)
    if sheet.split(page.join("\n")).size == 1 { expect_same_as_letters(page.join("\n")) }
  }
}

// Capitals are never a name, and the typist has no others. It may use "sum" as an operator.
fn expect_same_as_letters(page: Str) {
  words = typist.operator_words.words().filter(word => word != "sum")
  var lettered = "{page}"
  for word in words { lettered = lettered.replace(word, word.upper_ascii()) }

  _ = markup(lettered) catch _ { return }
  var expected = said(lettered)
  for word in words {
    letters = word.upper_ascii().char_list().map(letter => "capital {letter}").join(" ")
    expected = expected.replace("sub {letters} end sub", "sub {word} end sub")
  }

  if not expected.contains("capital") { expect said(page) == expected }
}
