import random
import ./helpers { markup, page_said, said }
import ./layout { Typed, plain }
import ./mathml_outline { outline_of_markup }
import ./typist
import ./typist_brackets { bracketed }
import ./typist_limits { selection }
import ./typist_words as words { one_of }

fn outline_of(typed: Typed) -> Text { outline_of_markup(markup(typed.page())) }

// `rest` is typed straight after the term, with no space.
fn followed(take term: Typed, rest: Str) -> Typed {
  term.put(plain(rest), 0, term.width)
  term
}

test "after any script or factorial, a dot and digits are read as they are after x" (seed: Int) {
  var rng = random.new(seed)
  for _ in 0..30 {
    base = if rng.chance(0.7) { words.atom(edit rng) } else { bracketed(edit rng, 0) }
    term = match rng.below(6) {
      0 => followed(base, "!")
      1 => selection(edit rng)
      else => typist.scripted(edit rng, base, 0)
    }

    alone = outline_of(term) catch _ { continue }
    if not alone.ends_with("!") and (term.height() == 1 or alone.ends_with("°")) { continue }

    rest = one_of(edit rng, ".3 .25 .3.5 .1,000 .3! .3y")
    after_x = outline_of(plain("x{rest}")).trim_prefix("x")
    expect outline_of(followed(term, rest)) == alone + after_x
  }
}

test "so they are inside any other part" {
  typed: Str = each(
    " 2\nx .3\n----\n  5",
    "  2\n x .3\ne",
    "  2\n(x .3)",
    " ____\n  2\n√x .3",
    " __\n  2\n√x .3",
    "√x .3\n  1",
    "[  2     ]\n[ x .3 1 ]\n[        ]\n[ 4    5 ]",
  )
  expect said(typed).contains("full stop 3")
  expect page_said("    2\nSo x .3 = 12 holds") == "So x squared full stop 3 equals 12 holds"
}

test "anywhere else, the dot is a decimal point" {
  typed: Str = each(
    " 2\nx  .5",
    "5! .5",
    "30°.5",
    "  o\n30 .5",
    " °\nx .5",
    "   -1\nsin  .5",
    " 1\n∫ .5x dx\n 0",
    " 2\nx +.5",
    " .5\nx",
    "  2\n x\n---.5\n 3",
    "   2\n2.5",
  )
  expect said(typed).contains(".5") and not said(typed).contains("full stop")
}
