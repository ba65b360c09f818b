import random
import server/scenarios
import ../testing/command { expect_output }
import ../testing/helpers { markup, page_said, said }
import ../testing/layout { Typed, plain }
import ../testing/mathml_outline { outline_of_markup }
import ../testing/typist
import ../testing/typist_brackets { bracketed }
import ../testing/typist_limits { selection }
import ../testing/typist_words as words { one_of }

fn outline_of(typed: Typed) -> Text { outline_of_markup(markup(typed.page())) }

// `rest` is typed straight after the term, with no space.
fn followed(take term: Typed, rest: Str) -> Typed {
  term.put(plain(rest), 0, term.width)
  term
}

test "after any script or factorial, a dot and digits are read as they are after x" (seed: Int) {
  var rng = random.new(seed)
  for _ in 0..30 {
    base = if rng.chance(0.7) { words.atom(edit rng) } else { bracketed(edit rng, 0) }
    term = match rng.below(6) {
      0 => followed(base, "!")
      1 => selection(edit rng)
      else => typist.scripted(edit rng, base, 0)
    }

    alone = outline_of(term) catch _ { continue }
    if not alone.ends_with("!") and (term.height() == 1 or alone.ends_with("°")) { continue }

    rest = one_of(edit rng, ".3 .25 .3.5 .1,000 .3! .3y")
    after_x = outline_of(plain("x{rest}")).trim_prefix("x")
    expect outline_of(followed(term, rest)) == alone + after_x
  }
}

test "a dot after a script isn't a decimal point, whichever part of the formula it's in" {
  typed: Str = each(
    " 2\nx .3\n----\n  5",
    "  2\n x .3\ne",
    "  2\n(x .3)",
    " ____\n  2\n√x .3",
    " __\n  2\n√x .3",
    "√x .3\n  1",
    "[  2     ]\n[ x .3 1 ]\n[        ]\n[ 4    5 ]",
  )
  expect said(typed).contains("full stop 3")
  expect page_said("    2\nSo x .3 = 12 holds") == "So x squared full stop 3 equals 12 holds"
}

test "a dot that isn't straight after a term's script or a factorial is a decimal point" {
  typed: Str = each(
    " 2\nx  .5",
    "5! .5",
    "30°.5",
    "  o\n30 .5",
    " °\nx .5",
    "   -1\nsin  .5",
    " 1\n∫ .5x dx\n 0",
    " 2\nx +.5",
    " .5\nx",
    "  2\n x\n---.5\n 3",
    "   2\n2.5",
  )
  expect said(typed).contains(".5") and not said(typed).contains("full stop")
}

test "a dot straight after a script or a factorial is said as a full stop" with scenarios {
  notes = """
           3  2
    360 = 2 .3 .5

    5!.3!

    a .3
     1

     2
    x  .3

    log .5
       2

    y = 2.3 + .5
    """
  output = """
    360 equals 2 cubed full stop 3 squared full stop 5.
    5 factorial full stop 3 factorial.
    a sub 1 end sub full stop 3.
    x squared .3.
    log sub 2 end sub .5.
    y equals 2.3 plus .5.
    """
  expect_output("--format speech", notes, output)
}

test "a dot straight after a script is an operator in the MathML" with scenarios {
  notes = """
          3  2
    72 = 2 .3
    """
  output = """
    <math xmlns="http://www.w3.org/1998/Math/MathML" display="block" alttext="72 equals 2 cubed full stop 3 squared."><mrow><mn>72</mn><mo>=</mo><msup><mn>2</mn><mn>3</mn></msup><mo>.</mo><msup><mn>3</mn><mn>2</mn></msup></mrow></math>
    72 equals 2 cubed full stop 3 squared.
    """
  expect_output("", notes, output)
}
