import ../testing/helpers { markup, said }

test "a script after a closing bracket belongs to the whole group" {
  expect said("""
      2     3
    (x  + 1)
    """)
    == "open bracket x squared plus 1 close bracket cubed"

  expect said("""
      2
    (x)
    """)
    == `1:3: "2" is raised, and could belong to "x" at 2:2 or to ")" at 2:3`
}

test "an upright stroke opens, closes or stands alone" {
  expect said("||x| - 1|") == "open modulus open modulus x close modulus minus 1 close modulus"
  expect said("|a||b|") == "open modulus a close modulus open modulus b close modulus"
  expect said(`{x | x > 0}`) == "open brace x vertical bar x is greater than 0 close brace"
}

test "brackets have to match, except in an interval" {
  expect said("[100,200)") == "open square bracket 100 comma 200 close bracket"
  expect said("[a + b)") == `1:7: ")" has no matching bracket on its baseline`
  expect said("f(x") == `1:2: "(" has no matching bracket on its baseline`
  expect said("x)") == `1:2: ")" has no matching bracket on its baseline`
}

test "things that were typed apart don't run together" {
  expect said("x = 1   y = 2") == "x equals 1 followed by y equals 2"
  expect said("1 2") == `1:3: "1" and "2" have no sign between them`
}

test "a group's MathML" {
  expect markup("   2\n(x)") == "<msup><mrow><mo>(</mo><mi>x</mi><mo>)</mo></mrow><mn>2</mn></msup>"
}

test "dots may lead to an equation's number" {
  expect said("x = 8 ....... (1)") == "x equals 8 dotted line open bracket 1 close bracket"
}
