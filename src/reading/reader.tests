import random
import ../sheet { split }
import ../testing/helpers { markup, said }
import ../testing/layout { Typed }
import ../testing/listener { outline_of_sentence }
import ../testing/mathml_outline { outline_of_markup }
import ../testing/outline { as_heard }
import ../testing/proofreader { expect_sound_reading }
import ../testing/typist
import ../testing/typist_brackets { tall }
import ../vocabulary

// Several for each seed, so that a run sees a few thousand.
fn samples(seed: Int) -> List<Typed> {
  var rng = random.new(seed)
  List.filled_by(12, index => typist.formula(edit rng, 1 + index % 3))
}

test "a formula's MathML and its sentence both have the structure that was typed" (seed: Int) {
  for typed in samples(seed) {
    written = markup(typed.page()) catch problem {
      // Some layouts have two readings. They may then be reported, but never misread.
      if typed.may_be_reported() { continue }
      fail problem
    }

    expect outline_of_markup(written) == typed.outline
    expect outline_of_sentence(said(typed.page())) == as_heard(typed.outline)
  }
}

test "tall brackets never turn a script into a row" (seed: Int) {
  var rng = random.new(seed)
  for _ in 0..60 {
    inside = typist.expression(edit rng, 2, :bracketed)
    if not inside.has_loose_script or inside.looks_like_rows { continue }
    written = markup(tall(:square, inside, (1, 1)).page()) catch _ { continue }
    expect outline_of_markup(written) == "[ {inside.outline} ]"
  }
}

test "most of the formulas that may be reported are read all the same" {
  doubtful =
    List.filled_by(60, seed => samples(seed)).flatten().filter(typed => typed.may_be_reported())
  reported = doubtful.count(typed => markup(typed.page()).is_empty() catch _ { true })
  expect doubtful.size >= 100 and reported * 5 <= doubtful.size
}

const slips = `-_/\|()[]{}√∑∫∛"<&.,x1oCP    `

test "a mistyped formula is either read in full, or reported at a typed character" (seed: Int) {
  var rng = random.new(seed)
  for typed in samples(seed) {
    var page = typed.page().char_list()
    for _ in 0..=rng.below(4) {
      page[rng.below(page.size)] = rng.choice(slips.char_list()) else panic("there are slips")
    }

    for damaged in split(page.map(glyph => "{glyph}").join("")) { expect_sound_reading(damaged) }
  }
}

test "a jumble of characters is either read in full, or reported at a typed character" (seed: Int) {
  var rng = random.new(seed)
  for _ in 0..100 {
    few = rng.sample(slips.char_list(), 4) + [' ', 'x']
    width = 1 + rng.below(6)
    lines = List.filled_by(
      1 + rng.below(4),
      _ => List.filled_by(width, _ => "{few[rng.below(few.size)]}").join(""),
    )
    for jumble in split(lines.join("\n")) { expect_sound_reading(jumble) }
  }
}

test "any text, quoted or not, is either read in full, or reported at a typed character" (
  text: Text,
) {
  for typed in split("{text}\n\n\"{text}\" = 1") { expect_sound_reading(typed) }
}

test "any line of known symbols is either read in full, or reported at a typed character" (
  seed: Int,
) {
  var rng = random.new(seed)
  words =
    vocabulary.spellings() + `2 1,000 .5 - ( ) .... "the" "of," sqrt`.words().map(word => "{word}")
  for _ in 0..30 {
    line = rng.sample(words, 4).map(word => word + " ".repeat(rng.below(4))).join("")
    expect_sound_reading(split(line)[0])
  }
}
