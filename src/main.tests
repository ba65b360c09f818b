// These tests run the real main on a simulated machine.
import random
import sim
import server/scenarios { CommandResult, run_command, start_command }
import ./typist

fn with_tool(scene: fn()) {
  scenarios.run(
    main,
    autostart: false,
    files: [("good", "x < 2\n"), ("bad", "a\n\nb @\n\nc\n")],
    scene,
  )
}

const opening = `<math xmlns="http://www.w3.org/1998/Math/MathML" display="block" alttext=`

test "each format writes its line for a formula" with scenarios {
  markup = opening + `"x is less than 2."><mrow><mi>x</mi><mo>&lt;</mo><mn>2</mn></mrow></math>`
  with_tool(() => {
    expect run_command("good") == CommandResult { stdout: "{markup}\nx is less than 2.\n" }
    expect run_command("good --format mathml") == CommandResult { stdout: "{markup}\n" }
    expect run_command("-f speech", input: "a\n\nB") == CommandResult { stdout: "a.\ncapital B.\n" }
    expect run_command("-", input: " \n") == CommandResult {}
  })
}

test "a formula that can't be read is reported, and keeps its place among the others"
    with scenarios {
  with_tool(() => {
    expect run_command("bad -f speech") == CommandResult {
      exit_code: 1,
      stdout: "a.\nThe formula at line 3 could not be read.\nc.\n",
      stderr: "bad:3:3: \"@\" isn't a known symbol, or part of a shape that's known\n",
    }

    expect run_command("bad -f mathml").stdout.lines().map(line => line.contains("<merror>"))
      == [false, true, false]
  })
}

test "whatever is typed, each formula gets the lines that it would get alone" (seed: Int)
    with scenarios {
  var rng = random.new(seed), notes = "", expected = CommandResult {}
  for _ in 0..4 {
    page = typist.formula(edit rng, 1).page() + if rng.chance(0.3) { " @" } else { "" }
    alone = convert(split("\n".repeat(notes.count("\n")) + page)[0])
    expected.stdout += "{alone.markup}\n{alone.sentence}\n"
    if alone.report is some(report) {
      expected.stderr += "stdin:{report}\n"
      expected.exit_code = 1
    }

    notes += page + ["\n\n", "\r\n\r\n", "\n \t\n\n"][rng.below(3)]
  }

  with_tool(() => { expect run_command("", input: notes) == expected })
}

test "a panic costs only the formula that it happens in" {
  sim.allow_panics(1)
  conversions = split("a\n\n  b\n\nc").flat_map(sheet => contained(sheet, only => {
    if only.first_line == 3 { panic("a fault in the reader") }
    [convert(only)]
  }))

  expect conversions.map(conversion => conversion.lines(:speech)).join("")
    == "a.\nThe formula at line 3 could not be read.\nc.\n"
  expect conversions.filter_map(conversion => conversion.report)
    == ["3:3: this formula is too large to read, or has met a fault in this program"]
}

test "bad arguments and unreadable input exit with 2" with scenarios {
  with_tool(() => {
    expect run_command("x")
      == CommandResult { exit_code: 2, stderr: "formulas: \"x\": no such file or folder\n" }
    expect run_command("", input: [0xff])
      == CommandResult { exit_code: 2, stderr: "formulas: stdin isn't UTF-8 text\n" }
    expect run_command("-f latex").exit_code == 2
    expect run_command("--help").stdout.contains("usage")
  })
}

test "a reader that goes away ends the tool with 141" with scenarios {
  with_tool(() => {
    process = start_command("good")
    process.close_output()
    expect process.wait_for_exit(1m) == 141
  })
}

test "with --page, a sentence is a paragraph with its formulas inline" with scenarios {
  inline = opening.replace("block", "inline")
    + `"x is less than 2."><mrow><mi>x</mi><mo>&lt;</mo><mn>2</mn></mrow></math>`
  with_tool(() => {
    expect run_command("--page", input: "<Profit> &  loss: x < 2.") == CommandResult {
      stdout: "<p>&lt;Profit&gt; &amp; loss: {inline}.</p>\n<Profit> & loss: x is less than 2.\n",
    }

    expect run_command("good --page") == run_command("good")
    expect run_command("-f speech", input: "so x") == CommandResult { stdout: "s o x.\n" }
  })
}

// `report` is part of what it has to say on standard error.
fn expect_output(options: Str, notes: Str, output: Str, report: Str = "") {
  with_tool(() => {
    ran = run_command(options, input: "{notes}\n")
    expect ran.stdout == "{output}\n" and ran.stderr.contains(report)
    expect ran.exit_code == if report.is_empty() { 0 } else { 1 }
  })
}

fn expect_page(options: Str, notes: Str, output: Str, report: Str = "") {
  expect_output("--page {options}".trim(), notes, output, report)
}

test "a page with headings, sentences and working" with scenarios {
  notes = """
    QUADRATIC EQUATIONS

           2
    Solve x  - 5x + 6 = 0 by factorising.

    Solution
            (x - 2)(x - 3) = 0
    So x = 2 or x = 3.
    """
  output = """
    QUADRATIC EQUATIONS
    Solve x squared minus 5 x plus 6 equals 0 by factorising.
    Solution
    open bracket x minus 2 close bracket open bracket x minus 3 close bracket equals 0.
    So x equals 2 or x equals 3.
    """
  expect_page("--format speech", notes, output)
}

test "a page in both formats" with scenarios {
  notes = """
    Profit & loss:  take the root (since r > 0),
    and double it.
    d = 2r
    """
  output = """
    <p>Profit &amp; loss: take the root (since <math xmlns="http://www.w3.org/1998/Math/MathML" display="inline" alttext="r is greater than 0."><mrow><mi>r</mi><mo>&gt;</mo><mn>0</mn></mrow></math>), and double it.</p>
    Profit & loss: take the root (since r is greater than 0), and double it.
    <math xmlns="http://www.w3.org/1998/Math/MathML" display="block" alttext="d equals 2 r."><mrow><mi>d</mi><mo>=</mo><mn>2</mn><mi>r</mi></mrow></math>
    d equals 2 r.
    """
  expect_page("", notes, output)
}

test "a page with exercises" with scenarios {
  notes = """
    1. Simplify the following:
       (a) 3x + 2x
       (b) 4y - y
    2. If sin x = 0.5, find x.
    3. Find ab + cd when a = 2.

             1   1                       ( 1  2 )
    Work out - + - and the inverse of    ( 3  4 ).
             2   3

                      2
    The area is 154 cm .
    """
  output = """
    1. Simplify the following:
    open bracket a close bracket 3 x plus 2 x.
    open bracket b close bracket 4 y minus y.
    2. If sine x equals 0.5, find x.
    3. Find a b plus c d when a equals 2.
    Work out 1 over 2 plus 1 over 3 and the inverse of the 2 by 2 matrix with 1, then 2; next row, 3, then 4; end matrix.
    The area is 154 c m squared.
    """
  expect_page("--format speech", notes, output)
}

test "a page with a symbol between two rows" with scenarios {
  notes = """
         2
    y = x  + 2x + x
         2
      = x  + 3x

    Hence the result.
    """
  output = """
    The formula at line 3 could not be read.
    Hence the result.
    """
  expect_page("--format speech", notes, output, report: "3:6")
}

test "a page with rows at fault" with scenarios {
  notes = """
    2x + 2 = 8
    2x = 6
    x = (6/2

    Now check it.

           2
    Solve xy = 3.
    """
  output = """
    The formula at line 3 could not be read.
    Now check it.
    The formula at line 7 could not be read.
    """
  expect_page("--format speech", notes, output, report: "3:5")
}

test "a page with a base in a subscript" with scenarios {
  notes = """
    25      = 21
      eight     ten

    Divide by 4.
    """
  output = """
    The formula at line 2 could not be read.
    Divide by 4.
    """
  expect_page("--format speech", notes, output, report: "eight")
}

test "a mixed number has \"and\" only in its sentence and its alttext" with scenarios {
  markup =
    opening + `"2 and 1 over 2."><mrow><mn>2</mn><mfrac><mn>1</mn><mn>2</mn></mfrac></mrow></math>`
  with_tool(() => {
    expect run_command("", input: "  1\n2 -\n  2\n")
      == CommandResult { stdout: "{markup}\n2 and 1 over 2.\n" }
  })
}

test "a page with a mixed number in a sentence" with scenarios {
  notes = """
                 1
    She walked 2 - kilometres in 3 hours.
                 2

        22
    C = -- * 14
        7
      = 44
    """
  output = """
    She walked 2 and 1 over 2 kilometres in 3 hours.
    capital C equals 22 over 7 times 14.
    equals 44.
    """
  expect_page("--format speech", notes, output)
}

test "a page with a plain fraction in both formats" with scenarios {
  notes = """
         3
    Find - of 20.
         4
    """
  output = """
    <p>Find <math xmlns="http://www.w3.org/1998/Math/MathML" display="inline" alttext="3 over 4."><mfrac><mn>3</mn><mn>4</mn></mfrac></math> of 20.</p>
    Find 3 over 4 of 20.
    """
  expect_page("", notes, output)
}

test "a page with lines of working next to fractions" with scenarios {
  notes = """
    3x - 1
    ------ = 4
      2
    3x = 9

        12 + 18
    x = -------
           5
        = 6

    3x = 9
      9
    ------ = x
      3

    P(X = 1)
    --------
    P(X = 2)
    """
  output = """
    the fraction 3 x minus 1 over 2 end fraction equals 4.
    3 x equals 9.
    x equals the fraction 12 plus 18 over 5 end fraction.
    equals 6.
    3 x equals 9.
    9 over 3 equals x.
    the fraction capital P open bracket capital X equals 1 close bracket over capital P open bracket capital X equals 2 close bracket end fraction.
    """
  expect_page("--format speech", notes, output)
}

test "a page with minutes over another row" with scenarios {
  notes = """
    t = 5 min
    d = 300 m

    Convert the time first.
    t = 5 min 30 s
    t = 330 s

    2 min f(x)
      x>0
    """
  output = """
    t equals 5 min.
    d equals 300 m.
    Convert the time first.
    t equals 5 min 30 s.
    t equals 330 s.
    2 the minimum across x is greater than 0 of f open bracket x close bracket.
    """
  expect_page("--format speech", notes, output)
}

test "a page with scripts on words" with scenarios {
  notes = """
                2             2             2
    (hypotenuse)  = (opposite)  + (adjacent)

                        -1
    Frequency = (period)

    Compare CO  with SO  here
              2        2

    Find max f(x)
         x>0

    Simplify
            3x + 2x

    So we get
      x=5
    """
  output = """
    The formula at line 1 could not be read.
    The formula at line 4 could not be read.
    The formula at line 8 could not be read.
    The formula at line 11 could not be read.
    Simplify
    3 x plus 2 x.
    So we get
    x equals 5.
    """
  expect_page("--format speech", notes, output, report: "1:13")
}

test "a page with exercises that start with brackets" with scenarios {
  notes = """
    (a) (x + 1)(x + 2)
    (b) (x + 3)(x - 4)

    Plot the points:
    (a) (1, 2)
    (b) (3, 4)

    (1) + (3)
    (2)   (4)
    """
  output = """
    open bracket a close bracket open bracket x plus 1 close bracket open bracket x plus 2 close bracket.
    open bracket b close bracket open bracket x plus 3 close bracket open bracket x minus 4 close bracket.
    Plot the points:
    open bracket a close bracket open bracket 1 comma 2 close bracket.
    open bracket b close bracket open bracket 3 comma 4 close bracket.
    the 2 by 1 matrix with 1; next row, 2; end matrix plus the 2 by 1 matrix with 3; next row, 4; end matrix.
    """
  expect_page("--format speech", notes, output)
}

test "limits that run on under or over a fraction's bar" with scenarios {
  notes = """
         2
        x  - 4
    lim -------
    x->-2 x + 2

          1
    lim -----
    x->0- x

      n   1
      ∑ -----
    i=k+1 i

    2a x
    ∫----- dx
    0  2

           2
          x  - 4
    lim   ------
    x->-2 x + 2
    """
  output = """
    The formula at line 4 could not be read.
    The formula at line 8 could not be read.
    The formula at line 12 could not be read.
    The formula at line 14 could not be read.
    the limit as x tends to minus 2 of the fraction x squared minus 4 over x plus 2 end fraction.
    """
  expect_output("--format speech", notes, output, report: "4:5")
}

test "dots for times after scripts and factorials" with scenarios {
  notes = """
           3  2
    360 = 2 .3 .5

    5!.3!

    a .3
     1

     2
    x  .3

    log .5
       2

    y = 2.3 + .5
    """
  output = """
    360 equals 2 cubed full stop 3 squared full stop 5.
    5 factorial full stop 3 factorial.
    a sub 1 end sub full stop 3.
    x squared .3.
    log sub 2 end sub .5.
    y equals 2.3 plus .5.
    """
  expect_output("--format speech", notes, output)
}

test "a dot for times in both formats" with scenarios {
  notes = """
          3  2
    72 = 2 .3
    """
  output = """
    <math xmlns="http://www.w3.org/1998/Math/MathML" display="block" alttext="72 equals 2 cubed full stop 3 squared."><mrow><mn>72</mn><mo>=</mo><msup><mn>2</mn><mn>3</mn></msup><mo>.</mo><msup><mn>3</mn><mn>2</mn></msup></mrow></math>
    72 equals 2 cubed full stop 3 squared.
    """
  expect_output("", notes, output)
}
