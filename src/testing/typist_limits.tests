// The typist's sums, integrals and other signs that take limits, and its selections.
import random { Rng }
import ./layout { Typed, plain }
import ./outline { outline_of, with_limits }
import ./typist { expression, joined, scripted, subscript }
import ./typist_fractions { fraction, roofed }
import ./typist_words as words { one_of }

// Each has its lines, and then the sign that it stands for.
const drawings: List<(Text, Text)> = [
  (`___;\;/__`, "∑"),
  (`====;\; >;/;====`, "∑"),
  (`---;\;/;---`, "∑"),
  ("/;|;/", "∫"),
  ("  /; |;/", "∫"),
  (" /;|;|;|;/", "∫"),
  ("⌠;⎮;⌡", "∫"),
  ("⌠;⌡", "∫"),
]

fn sign(edit rng: Rng) -> Typed {
  if rng.chance(0.7) {
    return words.symbol(one_of(edit rng, "∑ Σ ∏ Π ∫ ∮ sum prod int lim max min"))
  }

  (drawing, shown) = drawings[rng.below(drawings.size)]
  lines = drawing.split(';').list()
  var typed = Typed { outline: shown }
  for line, strokes in lines {
    for column, glyph in strokes.char_list() {
      if glyph != ' ' { typed.strike((line - lines.size / 2, column), glyph) }
    }
  }

  typed
}

// A sign and its limits, without the term that it applies to.
pub fn operation(edit rng: Rng, depth: Int) -> Typed {
  head = sign(edit rng)
  var lower = limit(edit rng, depth), upper = limit(edit rng, depth)

  // "max" over "min" is a column of plain names. With no limit under it, its term has to be close.
  if head.outline is "max" | "min" and (lower.width == 0 or lower.may_be_ambiguous) {
    (lower, upper) = (Typed {}, Typed {})
  }

  // Until a fraction has been read, there may seem to be nothing under the word.
  if head.outline is "max" | "min" and lower.outline.starts_with("mfrac") {
    lower.may_be_ambiguous = true
  }

  typed = if rng.chance(0.6) {
    stacked(edit rng, head, lower, upper)
  } else {
    cornered(head, lower, upper)
  }

  Typed {
    ..typed,
    outline: with_limits(head.outline, lower.outline, upper.outline),
    ending: if head.height() > 1 { :drawn_sign } else { :other },
    needs_room: true,
    is_fragile: true,
  }
}

// It may be left out. It can't hold another sign that takes limits, or a root with an index.
fn limit(edit rng: Rng, depth: Int) -> Typed {
  var typed = match rng.below(if depth == 0 { 5 } else { 8 }) {
    0 => Typed {}
    1 => joined(joined(plain("("), 0, expression(edit rng, 0, :attached)), 0, plain(")"))
    5 => fraction(edit rng, 0)
    6 => roofed(edit rng, expression(edit rng, 0))
    7 => scripted(edit rng, plain("x"), 0, :attached)
    else => expression(edit rng, 0, :attached)
  }

  if typed.is_fragile { return limit(edit rng, depth) }
  if typed.outline.words().any(word => word is "max" | "min") { typed.may_be_ambiguous = true }
  typed
}

fn stacked(edit rng: Rng, head: Typed, lower: Typed, upper: Typed) -> Typed {
  (under, over) =
    (offset(edit rng, head, lower, lower.top), offset(edit rng, head, upper, upper.bottom))
  left = -min(0, min(under, over))
  var typed = Typed {}
  typed.put(head, 0, left)
  typed.put_below(lower, head.bottom, left + under)
  typed.put_above(upper, head.top, left + over)
  typed
}

// Where a limit starts, so that a character on its nearest line is in line with the sign.
fn offset(edit rng: Rng, head: Typed, part: Typed, nearest: Int) -> Int {
  // If only its script were, the sign could be in that script.
  if part.outline.starts_with("msu") { return head.width - 1 }
  cells = part.cells.keys().filter(cell => cell.0 == nearest)
  rng.below(head.width) - (rng.choice(cells)?.1 else 0)
}

fn cornered(head: Typed, lower: Typed, upper: Typed) -> Typed {
  // A drawn integral has room for its limits beside its ends.
  inset = if head.outline == "∫" and head.height() >= 3 { 1 } else { 0 }
  var typed = copy head
  typed.put_below(lower, head.bottom - inset, head.width)
  typed.put_above(upper, head.top + inset, head.width)
  typed
}

pub fn selection(edit rng: Rng) -> Typed {
  (total, chosen) = (expression(edit rng, 0, :index), subscript(edit rng, 0, :attached))

  // The letter would be a limit, at the lower corner of "max" or "min".
  if total.ending is :plain_name { return selection(edit rng) }
  letter = one_of(edit rng, "C P")
  var typed = Typed {
    outline: outline_of("mmultiscripts", [letter, chosen.outline, total.outline]),
    needs_room: true,
    is_fragile: true,
  }

  typed.put(total, -1, 0)
  typed.put(plain(letter), 0, total.width)
  typed.put(chosen, 1, total.width + 1)
  typed
}
