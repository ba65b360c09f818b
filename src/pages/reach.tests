import ../testing/helpers { block_of, page_said, said }

const working = "x = 1\n".repeat(most_in_short_block)

fn continued_fraction(depth: Int) -> Text {
  levels = List.filled_by(depth, level => {
    margin = " ".repeat(4 * level)
    "{margin}{" ".repeat(9)}1\n{margin}1 + {"-".repeat(4 * (depth - level) + 2)}\n"
  })

  levels.join("") + " ".repeat(4 * depth) + "2"
}

test "a row in a long block may be of any height" {
  tall: Text = each(
    "A = [ 1 2 ]" + "\n    [ 3 4 ]".repeat(39),
    "A = / 1 \\" + "\n    | 2 |".repeat(38) + "\n    \\ 3 /",
    List.filled_by(30, line => " ".repeat(29 - line) + "2").join("\n"),
    continued_fraction(15),
  )
  expect page_said("{working}Take\n{tall}\nDone").lines().last_items(3)
    == ["Take", "{said(tall)}.", "Done"]
}

test "however rows are stacked, each has a free line" {
  row: Str = each(
    "-x = 1",
    "(a) x + 1",
    "(x + 1) = 2(x + 3)",
    "|x| = |y|",
    "1   1\n- + -\n2   3",
    "x + 1\n----- = 3\n  2",
    "  ___\n\\/ x  = 3",
    "/\n| x dx\n/",
    "n\n C  = 1\n  2",
    "v    = 1\n max",
    "Words alone",
  )
  expect Reach(block_of("{row}\n".repeat(50))).free_lines.size >= 50
}

test "each row has a free line, even if it starts at the corner of the one above" {
  stairs = List.filled_by(50, line => " ".repeat(line) + "x = 1").join("\n")
  expect Reach(block_of(stairs)).free_lines.size == 50
}
