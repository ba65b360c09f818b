import ../testing/helpers { markup, said }

test "limits stand over and under their sign" {
  expect said("""
     n   m   2
     ∑   ∑  a
    i=1 j=1  ij
    """)
    == "the sum from i equals 1 up to n of the sum from j equals 1 up to m of a sub i j end sub squared"

  expect said("""
      n - 1
    2  sum  k
      k = 0
    """)
    == "2 the sum from k equals 0 up to n minus 1 of k"

  expect said("""
    lim f(x)
    x -> 0
    """)
    == "the limit as x tends to 0 of f open bracket x close bracket"
}

test "limits may stand at the corners, and have parts of their own" {
  expect said("""
     ∞ -x
    ∫ e   dx
     0
    """)
    == "the integral from 0 up to infinity of e to the power minus x end power d x"

  expect said("""
     pi
     --
     2
     ∫  sin x dx
     0
    """)
    == "the integral from 0 up to the fraction pi over 2 end fraction of sine x d x"

  expect said("""
     x
      1
    ∫   y dx
     x
      0
    """)
    == "the integral from x sub 0 end sub up to x sub 1 end sub of y d x"
}

test "a sum inside a fraction stays there" {
  expect said("""
    ∑fx
    ---
    ∑f
    """)
    == "the fraction the sum of f x over the sum of f end fraction"
}

test "a limit that could be another part's is reported" {
  expect said("""
     n
    x∑ k
    """)
    == `1:2: "n" is raised, and could belong to "x" at 2:1 or to "∑" at 2:2`

  expect said("""
     12
    ∫x dx
    """)
    == `1:2: "12" is raised, and could belong to "x" at 2:2 or to "∫" at 2:1`

  expect said("""
     n
    ∑∑ k
    """)
    == `1:2: "n" is raised, and could belong to "∑" at 2:1 or to "∑" at 2:2`

  expect said("""
      ∑ k
     k=1
    e
    """)
    == `1:3: "∑" is raised, and could belong to "e" at 3:1 or to the main baseline`
}

test "an integral's limits go beside it in the book, and the others' above and below" {
  expect markup("b\n∫\na") == "<msubsup><mo>∫</mo><mi>a</mi><mi>b</mi></msubsup>"
  expect markup("b\n∑\na") == "<munderover><mo>∑</mo><mi>a</mi><mi>b</mi></munderover>"
}

test "a limit that could be a root's index is reported" {
  expect said("""
     3
    ∫√x dx
    """)
    == `1:2: "3" is raised, and could belong to "∫" at 2:1 or to the root at 2:2`
}

test "a limit doesn't swallow the baseline that its sign hangs from" {
  expect said("""
    3
    ∑ y + x
    1      n
           ∑ k
    """)
    == `4:8: "∑" is lowered, and could belong to "x" at 2:7 or to the main baseline`
}

test "a limit doesn't swallow a baseline that starts with a matrix" {
  expect said("""
          1 - 2
            ∑  1
    (1)   x - b
    (2)= x
    """)
    == `2:9: "∑" is raised, and could belong to "x" at 4:6 or to the main baseline`
}

test "whatever a baseline starts with, a sum in its exponent is reported or stays there" {
  (top, bottom) = (each(0..=3), each(3..=4))
  start: Str = each("(1)", "[a]", " y ")
  rest: List<Str> = ["   1 - 2", "     ∑  1", "   x - b", "= x", ""]
  lines = List.filled_by(bottom + 1, line => {
    is_typed = line == 3 or (line >= top and start != " y ")
    "{if is_typed { start } else { "   " }}{rest[line]}"
  })

  expect not said(lines.join("\n").trim_end()).starts_with("the sum")
}

test "a sum in a matrix's own script doesn't take the matrix for its limit" {
  expect said("""
        ∑ k
       k=1
    (1)
    (2)
    """)
    == `1:5: "∑" is raised, and could belong to the matrix at 3:1 or to the main baseline`
}

test "a limit that starts with a sign doesn't take the exponent before it" {
  expect said("""
     a = n -12
    x       ∑  k
    """)
    == "x to the power a equals n end power the sum up to minus 12 of k"
}

test "a limit that could hold the exponent before it is reported" {
  expect said("""
     a=min b+1+2
    x         ∑  k
    """)
    == `1:2: "a" is raised, and could belong to "x" at 2:1 or to "∑" at 2:11`
}

test "a sum in a script doesn't swallow a baseline that starts with an index" {
  expect said("""
    3 _    2
     √y + x
           n
           ∑ k
    """)
    == `4:8: "∑" is lowered, and could belong to "x" at 2:7 or to the main baseline`
}

test "a limit may have a root or a C in a script" {
  expect said("""
     C
    2  + 1
        ∑  k
    """)
    == "the sum up to 2 to the power capital C end power plus 1 of k"
}

test "a sum in a matrix's exponent doesn't swallow a matrix that has a subscript too" {
  expect said("""
        ∑ k
       k=1
    (1)
    (2)
       n
    """)
    == `1:5: "∑" is raised, and could belong to the matrix at 3:1 or to the main baseline`
}

test "a limit that's already whole doesn't swallow the script after it" {
  expect said("""
    |S| 2
     ∑ x
    """)
    == "the sum up to open modulus capital S close modulus of x squared"

  expect said("""
     |S|2
     ∑ x
    """)
    == `1:5: "2" is raised, and could belong to "x" at 2:4 or to "∑" at 2:2`

  expect said("""
     lim a
    x->0+ n
    """)
    == `2:7: "n" is lowered, and could belong to "a" at 1:6 or to "lim" at 1:2`
}

test "however a limit ends, its term keeps its script, or else that's reported" {
  limit: Str = each("k=10", "k<n!", "k<(n)", "k<|n|", "|k|<|n|", "k->0+", "k->a-", `k="a"`)
  script: Str = each("i", "(i)", "-i", "i+1")
  width = limit.size + each(0..3)
  unscripted = "{"lim".pad_end(width - 1)}θ\n{limit.pad_end(width)}"
  sentence = said(unscripted + script)
  expect sentence == "{said(unscripted)} sub {said(script)} end sub"
    or (sentence.starts_with("2:") and sentence.contains(`could belong to "θ"`))
}

test "a modulus ends a limit or a script just as round brackets do" {
  page: Str = each(
    "(S) 2\n ∑ x",
    " ∑ x\n(k) i",
    "(S) -2\n ∑ x",
    " (a) n\ne    ∑ k",
    " (a) 3 _\ne    \\/x",
    " (a) 3\ne     C\n       2",
    "n\n C   x\n  (r) i",
  )
  expect said(page).contains("close bracket")
  expect said(page.replace("(", "|").replace(")", "|")) == said(page).replace("bracket", "modulus")
}
