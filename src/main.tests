// The command's own tests: its options, formats, placeholders and exit codes. They run the real
// main on a simulated machine.
import random
import sim
import server/scenarios { CommandResult, run_command, start_command }
import ./testing/typist

fn with_tool(scene: fn()) {
  scenarios.run(
    main,
    autostart: false,
    files: [("good", "x < 2\n"), ("bad", "a\n\nb @\n\nc\n"), ("notes.txt", " 2\nxy\n\nx < 2\n")],
    scene,
  )
}

const opening = `<math xmlns="http://www.w3.org/1998/Math/MathML" display="block" alttext=`

test "each format writes its line for a formula" with scenarios {
  markup = opening + `"x is less than 2."><mrow><mi>x</mi><mo>&lt;</mo><mn>2</mn></mrow></math>`
  with_tool(() => {
    expect run_command("good") == CommandResult { stdout: "{markup}\nx is less than 2.\n" }
    expect run_command("good --format mathml") == CommandResult { stdout: "{markup}\n" }
    expect run_command("-f speech", input: "a\n\nB") == CommandResult { stdout: "a.\ncapital B.\n" }
    expect run_command("-", input: " \n") == CommandResult {}
  })
}

test "a formula that can't be read is reported, and keeps its place among the others"
    with scenarios {
  with_tool(() => {
    expect run_command("bad -f speech") == CommandResult {
      exit_code: 1,
      stdout: "a.\nThe formula at line 3 could not be read.\nc.\n",
      stderr: "bad:3:3: \"@\" isn't a known symbol, or part of a shape that's known\n",
    }

    expect run_command("bad -f mathml").stdout.lines().map(line => line.contains("<merror>"))
      == [false, true, false]
  })
}

test "a placeholder's MathML shows its apology, and has it as the alttext" with scenarios {
  output = """
    <math xmlns="http://www.w3.org/1998/Math/MathML" display="block" alttext="The formula at line 1 could not be read."><merror><mtext>The formula at line 1 could not be read.</mtext></merror></math>
    <math xmlns="http://www.w3.org/1998/Math/MathML" display="block" alttext="x is less than 2."><mrow><mi>x</mi><mo>&lt;</mo><mn>2</mn></mrow></math>
    """
  with_tool(() => {
    ran = run_command("notes.txt --format mathml")
    expect ran.exit_code == 1 and ran.stdout == "{output}\n"
    expect ran.stderr.starts_with("notes.txt:1:2: ")
  })
}

test "whatever is typed, each formula gets the lines that it would get alone" (seed: Int)
    with scenarios {
  var rng = random.new(seed), notes = "", expected = CommandResult {}
  for _ in 0..4 {
    page = typist.formula(edit rng, 1).page() + if rng.chance(0.3) { " @" } else { "" }
    alone = convert(split("\n".repeat(notes.count("\n")) + page)[0])
    expected.stdout += "{alone.markup}\n{alone.sentence}\n"
    if alone.report is some(report) {
      expected.stderr += "stdin:{report}\n"
      expected.exit_code = 1
    }

    notes += page + ["\n\n", "\r\n\r\n", "\n \t\n\n"][rng.below(3)]
  }

  with_tool(() => { expect run_command("", input: notes) == expected })
}

test "a panic costs only the formula that it happens in" {
  sim.allow_panics(1)
  conversions = split("a\n\n  b\n\nc").flat_map(sheet => contained(sheet, only => {
    if only.first_line == 3 { panic("a fault in the reader") }
    [convert(only)]
  }))

  expect conversions.map(conversion => conversion.lines(:speech)).join("")
    == "a.\nThe formula at line 3 could not be read.\nc.\n"
  expect conversions.filter_map(conversion => conversion.report)
    == ["3:3: this formula is too large to read, or has met a fault in this program"]
}

test "bad arguments and unreadable input exit with 2" with scenarios {
  with_tool(() => {
    expect run_command("missing.txt") == CommandResult {
      exit_code: 2,
      stderr: "formulas: \"missing.txt\": no such file or folder\n",
    }

    expect run_command("", input: [0xff])
      == CommandResult { exit_code: 2, stderr: "formulas: stdin isn't UTF-8 text\n" }
    expect run_command("-f latex").exit_code == 2
    expect run_command("--help").stdout.contains("usage")
  })
}

test "a reader that goes away ends the tool with 141" with scenarios {
  with_tool(() => {
    process = start_command("good")
    process.close_output()
    expect process.wait_for_exit(1m) == 141
  })
}

test "with --page, a sentence is a paragraph with its formulas inline" with scenarios {
  inline = opening.replace("block", "inline")
    + `"x is less than 2."><mrow><mi>x</mi><mo>&lt;</mo><mn>2</mn></mrow></math>`
  with_tool(() => {
    expect run_command("--page", input: "<Profit> &  loss: x < 2.") == CommandResult {
      stdout: "<p>&lt;Profit&gt; &amp; loss: {inline}.</p>\n<Profit> & loss: x is less than 2.\n",
    }

    expect run_command("good --page") == run_command("good")
    expect run_command("-f speech", input: "so x") == CommandResult { stdout: "s o x.\n" }
  })
}

const sample_page: [u8] = embed "../examples/page.txt"

test "the sample page is converted as README.md shows" with scenarios {
  output = """
    QUADRATIC EQUATIONS
    Solve x squared equals 9 (since x is greater than 0), and check it.
    x equals 3.
    """
  with_tool(() => {
    expect run_command("--page --format speech", input: sample_page)
      == CommandResult { stdout: "{output}\n" }
  })
}
