// The typist's fractions and roots.
import random { Rng }
import ./layout { Typed, plain }
import ./outline { outline_of }
import ./typist { expression, term }
import ./typist_brackets { bracketed }
import ./typist_words as words { one_of }

const dashes = "- - - − – — ─"

pub fn fraction(edit rng: Rng, depth: Int) -> Typed {
  divided(edit rng, expression(edit rng, depth), expression(edit rng, depth))
}

pub fn surd_fraction(edit rng: Rng, depth: Int) -> Typed {
  numerator = roofed(edit rng, expression(edit rng, depth))
  var denominator = term(edit rng, 0, :open)
  if rng.chance(0.5) { denominator = roofed(edit rng, denominator) }

  // The bar needn't reach under an index that starts to the left of the sign.
  divided(
    edit rng,
    numerator,
    denominator,
    overhang: if rng.chance(0.5) { foot_of(numerator) } else { 0 },
  )
}

// The column where a root's sign starts.
pub fn foot_of(root: Typed) -> Int {
  root.cells.keys().filter(cell => root.at(cell) is '√' | '\\').map(cell => cell.1).min()
    else panic("a root has a sign")
}

pub fn divided(edit rng: Rng, numerator: Typed, denominator: Typed, overhang: Int = 0) -> Typed {
  width = max(shortest_bar(numerator) - overhang, shortest_bar(denominator)) + rng.below(3)
  var typed = Typed { outline: outline_of("mfrac", [numerator.outline, denominator.outline]) }
  typed.put(plain(one_of(edit rng, dashes).repeat(width)), 0, overhang)
  typed.put_above(
    numerator,
    0,
    if overhang > 0 { 0 } else { rng.between(0, width - numerator.width) },
  )
  typed.put_below(denominator, 0, overhang + rng.between(0, width - denominator.width))

  // Between tall brackets, a single dash could be a minus sign.
  Typed {
    ..typed,
    needs_room: numerator.needs_room or denominator.needs_room,
    looks_like_rows: typed.looks_like_rows or width == 1,
  }
}

// A bar is at least as long as its part, and longer than any bar in it.
fn shortest_bar(part: Typed) -> Int {
  page = part.page()
  part.width
    + if dashes.words().any(dash => page.contains(dash.repeat(part.width))) { 1 } else { 0 }
}

pub fn roofed(edit rng: Rng, inside: Typed) -> Typed {
  // The sign may stop at the baseline, with subscripts and denominators below its foot.
  foot = if rng.chance(0.3) { 0 } else { inside.bottom }
  slashes = if rng.chance(0.4) { 0 } else { foot - inside.top + 1 }

  // A root around a matrix may stand on any line, so its index could be a factor.
  has_index = rng.chance(0.3) and not inside.outline.contains("mtable")
  var typed = Typed { outline: outline_of("msqrt", [inside.outline]) }
  typed.strike((foot, 0), if slashes == 0 { '√' } else { '\\' })
  for step in 0..slashes { typed.strike((foot - step, 1 + step), '/') }
  typed.put(inside, 0, slashes + if has_index and inside.top < 0 { 2 } else { rng.between(1, 2) })

  roof = if slashes == 0 and not has_index { rng.below(2) } else { slashes + 1 }
  typed.put(plain("_".repeat(typed.width - roof + rng.below(2))), inside.top - 1, roof)
  if foot < inside.bottom { typed.has_loose_script = true }
  if not has_index { return typed }

  // Just left of a sign that goes below the baseline, it wouldn't be at the sign's corner.
  indexed(
    edit rng,
    typed,
    inside,
    end: rng.between(min(foot, 1), min(foot + 1, slashes) + 1),
    has_roof: true,
  )
}

pub fn bare_root(edit rng: Rng, depth: Int) -> Typed {
  inside = if rng.chance(0.7) { words.atom(edit rng) } else { bracketed(edit rng, depth) }

  var typed = plain(one_of(edit rng, `√ ∛ \/ sqrt`))
  is_cube = typed.outline == "∛"
  typed.then(rng.below(2), inside)
  typed.ending = :other
  if is_cube {
    return Typed { ..typed, outline: outline_of("mroot", [inside.outline, "3"]) }
  }

  if rng.chance(0.8) {
    return Typed { ..typed, outline: outline_of("msqrt", [inside.outline]) }
  }

  Typed {
    ..indexed(edit rng, typed, inside, end: rng.below(2), has_roof: false),
    looks_like_rows: true,
  }
}

// The index stops just before column `end` of the root.
fn indexed(edit rng: Rng, root: Typed, inside: Typed, end: Int, has_roof: Bool) -> Typed {
  index = expression(edit rng, 0, :index)

  // A sign with no roof would be the limit of a "max" or a "min" that stood over it.
  if index.ending is :plain_name and not has_roof {
    return indexed(edit rng, root, inside, end, has_roof)
  }

  var typed = Typed {
    outline: outline_of("mroot", [inside.outline, index.outline]),
    needs_room: true,
    is_fragile: true,
  }

  typed.put(index, -1, max(end - index.width, 0))
  typed.put(root, 0, max(index.width - end, 0))
  typed
}
