import ../testing/helpers { markup, said }

test "a sum of money is one number inside brackets too" {
  expect said("(₦12,500 - ₦2,250)") == "open bracket naira 12,500 minus naira 2,250 close bracket"
  expect markup("(12,500 - 2,250)")
    == "<mrow><mo>(</mo><mrow><mn>12,500</mn><mo>−</mo><mn>2,250</mn></mrow><mo>)</mo></mrow>"
  expect said("sqrt(10,000)") == "the square root of open bracket 10,000 close bracket end root"
  expect said("5(1,000+x)") == "5 open bracket 1,000 plus x close bracket"
  expect said("(₦12,500)") == "open bracket naira 12,500 close bracket"
  expect said("[1,200  2,500]") == "the 1 by 2 matrix with 1,200, then 2,500; end matrix"
  expect said("(1,500.75, 2,500)") == "open bracket 1,500.75 comma 2,500 close bracket"
}

test "a list or a pair is parted at every comma" {
  expect said("25,50,100") == "25 comma 50 comma 100"
  expect said("10,100,1000") == "10 comma 100 comma 1000"
  expect said("0,360") == "0 comma 360"
  expect said("(100,200)") == "open bracket 100 comma 200 close bracket"
  expect said("[-180,180]") == "open square bracket minus 180 comma 180 close square bracket"
  expect said("(f(2,100) + 1)")
    == "open bracket f open bracket 2 comma 100 close bracket plus 1 close bracket"
  expect said(`{25,50,100, ...}`) == "open brace 25 comma 50 comma 100 comma ellipsis close brace"
}

// Each run of up to three of these groups, and whether it's written as one number is.
fn each_run() -> (Text, Bool) {
  first: Str = each("7", "25", "100", "0", "012", "1234", "1.5", ".5")
  middle: Str = each("", ",000", ",250", ",50", ",1000", ",250.5")
  last: Str = each(",050", ",360", ",360.25", ",3", ",36", ",3600", ",3.5")
  fits = first is "7" | "25" | "100"
    and middle is "" | ",000" | ",250"
    and last is ",050" | ",360" | ",360.25"
  (first + middle + last, fits)
}

// The run is typed in place of the "@".
fn expect_run(page: Str, run: Str, is_number: Bool) {
  words = if is_number { "{run}" } else { run.replace(",", " comma ") }
  expect said(page.replace("@", run)) == said(page.replace("@", "99")).replace("99", words)
}

test "a run of digits and commas is one number if it all fits, or else is parted at every comma" {
  (run, fits) = each_run()
  for page in [
    "@",
    "x,@, 5",
    "(a)+@(b)",
    "|@|",
    "(₦@)",
    "(@ + x)",
    "[x, @)",
    `{@+f(a, b)}`,
    "((a + b)+@)",
    "  @\n(x                 )",
    "f((@ - x))",
  ] {
    expect_run(page, run, is_number: fits)
  }
}

test "digits and commas that could be a pair are one number only with a 0 after a comma" {
  (run, fits) = each_run()
  for page in [
    "(@)",
    "[-@]",
    `{@}`,
    "[x,@)",
    "( @ )",
    "(@) + (a, b)",
    "(f(@) + 1)",
    "((a)+@)",
    "(₦-@)",
    "₦(@)",
    `(@"per day"+x)`,
    "  _\n(√2+@)",
  ] {
    expect_run(page, run, is_number: fits and run.contains(",0"))
  }
}

test "a number in tall brackets is whole, whatever is around them" {
  expect said("([1,200])\n [3,400]")
    == "open bracket the 2 by 1 matrix with 1,200; next row, 3,400; end matrix close bracket"
}
