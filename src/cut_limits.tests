import random
import ./helpers { page_said, said }
import ./layout { Typed, plain }
import ./typist_words { one_of }

const sign_column = 14

// A sign whose limit is at `start` on one `side`, and a fraction whose bar is at `column`. It's
// none if the limit would touch what's meant for the fraction.
fn typed_with(sign: Str, limit: Str, start: Int, side: Int, column: Int, bar: Int) -> Typed? {
  var typed = Typed {}
  typed.put(plain(sign), 0, sign_column)
  typed.put(plain(limit), side, start)
  if side < 0 { typed.put(plain("k"), 1, sign_column) }

  for (text, line) in [("y", -1), ("-".repeat(bar), 0), ("z", 1)] {
    // The parts are at the far end of the bar.
    at = if line == 0 or column < sign_column { column } else { column + bar - 1 }
    if line == side and start - 1 <= at <= start + limit.size { return none }
    typed.put(plain(text), line, at)
  }

  typed
}

test "wherever a bar starts or ends, a limit is either whole or reported" (seed: Int) {
  var rng = random.new(seed)
  for _ in 0..40 {
    sign = one_of(edit rng, "∑ ∫ lim sum")
    limit = one_of(edit rng, "x->-2 x->0- x->0 x->a+h i=k+1 i=1 2a n+1 n-k abc 2pi")
    (side, bar) = (if rng.chance(0.6) { 1 } else { -1 }, rng.between(2, 7))
    start = sign_column - rng.below(limit.size)
    gap = rng.below(3)
    is_after = rng.chance(0.7)
    column = if is_after { sign_column + sign.char_count() + gap } else { sign_column - gap - bar }
    page = typed_with(sign, limit, start, side, column, bar)?.page() else continue

    if start < column + bar and column < start + limit.size {
      expect said(page).starts_with("{side + 2}:")
      expect page_said(page).contains(": ")
    } else {
      expect said(page).contains("the fraction y over z end fraction")
        or said(page).contains("could belong to the fraction")
    }
  }
}
