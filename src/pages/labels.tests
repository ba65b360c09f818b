import random
import server/scenarios
import ../testing/command { expect_page }
import ../testing/helpers { page_said, said }
import ../testing/typist_words { one_of }

const label_lists: List<Text> = [
  "(a) (b) (c) (d)",
  "(8) (9) (10) (11)",
  "(i) (ii) (iii) (iv)",
  "(A) (B) (C) (D)",
]

// "#" stands for a digit.
const exercises: List<Text> = [
  "(x + #)(x - #)",
  "(#, #)",
  "( #, # )",
  "(#)",
  "(x + #) = #",
  "[#  #]",
  "[#, #)",
  `{#, #}`,
  "|x - #|",
  "(#, #) is a point",
]

test "exercises that open with a bracket are read as each is alone" (seed: Int) {
  var rng = random.new(seed)
  for _ in 0..10 {
    labels = label_lists[rng.below(label_lists.size)].words().list()[..2 + rng.below(3)]
    few = rng.sample(exercises, 1 + rng.below(2))
    (width, space) = (rng.below(6), " ".repeat(rng.below(4)))
    is_right_aligned = rng.chance(0.3)
    lines = labels.map(label => {
      padded = if is_right_aligned { label.pad_start(width) } else { label.pad_end(width) }
      padded + space + few[rng.below(few.size)].replace("#", one_of(edit rng, "1 2 3 45"))
    })

    heading: List<Text> = if rng.chance(0.5) { ["Simplify these:"] } else { [] }
    rows = heading + lines
    expect page_said(rows.join("\n")) == rows.map(row => page_said(row)).join("\n")
  }
}

test "exercises that open with a bracket may follow another label, and have scripts" {
  (upper, lower) = each(
    ("1. (a) (x + 1)", "   (b) (x + 2)"),
    ("2(a) (x + 1)", " (b) (x + 2)"),
    ("(1) (a) (x + 1)", "    (b) (x + 2)"),
    ("           2\n(a) (x + 1)", "(b) (x + 2)"),
  )
  expect page_said("{upper}\n{lower}") == "{page_said(upper)}\n{page_said(lower)}"
}

test "column vectors with a sign stay as they are, whichever line it's on" {
  (height, start, sign) = (each(2..=4), each("", "(a) ", "v = "), each("+", "-", "=", "."))
  main = each(0..4) % height
  typed = List
    .filled_by(height, line => if line == main {
      "{start}({line}) {sign} (x)"
    } else {
      "{" ".repeat(start.size)}({line})   (y)"
    })
    .join("\n")
  expect said(typed).count("the {height} by 1 matrix") == 2
  expect page_said(typed) == "{said(typed)}."
  expect page_said("Simplify\n{typed}") == "Simplify\n{said(typed)}."
}

test "matrices side by side, and products in a fraction, aren't taken for exercises" {
  typed: Str = each(
    "(1 2)(x)\n(3 4)(y)",
    "( 1 ) ( 3 )\n( 2 ) ( 4 )",
    "A = (1) (4)\n    (2) (5)\n    (3) (6)",
    "(2)(3)\n------\n(4)(5)",
  )
  expect page_said(typed) == "{said(typed)}."
}

test "exercises that start with brackets are rows, and column vectors stay whole" with scenarios {
  notes = """
    (a) (x + 1)(x + 2)
    (b) (x + 3)(x - 4)

    Plot the points:
    (a) (1, 2)
    (b) (3, 4)

    (1) + (3)
    (2)   (4)
    """
  output = """
    open bracket a close bracket open bracket x plus 1 close bracket open bracket x plus 2 close bracket.
    open bracket b close bracket open bracket x plus 3 close bracket open bracket x minus 4 close bracket.
    Plot the points:
    open bracket a close bracket open bracket 1 comma 2 close bracket.
    open bracket b close bracket open bracket 3 comma 4 close bracket.
    the 2 by 1 matrix with 1; next row, 2; end matrix plus the 2 by 1 matrix with 3; next row, 4; end matrix.
    """
  expect_page("--format speech", notes, output)
}
