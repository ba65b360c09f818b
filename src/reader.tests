import random
import ./helpers { markup }
import ./mathml_outline { outline_of_markup }
import ./typist { Typed }

// Several for each seed, so that a run sees a few thousand.
fn samples(seed: Int) -> List<Typed> {
  var rng = random.new(seed)
  List.filled_by(12, index => typist.expression(edit rng, 1 + index % 3))
}

test "a formula's MathML has the structure that was typed" (seed: Int) {
  for typed in samples(seed) {
    written = markup(typed.page()) catch problem {
      // A limit or an index inside a script may touch the script's base, which gives it two
      // readings. It may then be reported, but never misread.
      if typed.may_be_ambiguous { continue }
      fail problem
    }

    expect outline_of_markup(written) == typed.outline
  }
}
