// The typist's brackets and matrices.
import random { Rng }
import ./layout { Typed, plain }
import ./outline { of_table }
import ./typist { expression, joined }
import ./typist_words { one_of }

// `left` and `right` have a bracket's top, middle and bottom.
pub table Brackets | opener: Str | closer: Str | left: Str | right: Str {
  round            | "("         | ")"         | "((("     | ")))"
  square           | "["         | "]"         | "[[["     | "]]]"
  curly            | `{`         | "}"         | `{{{`     | "}}}"
  uprights         | "|"         | "|"         | "|||"     | "|||"
  drawn            | "("         | ")"         | `/|\`     | `\|/`
  unicode_round    | "("         | ")"         | "⎛⎜⎝"     | "⎞⎟⎠"
  unicode_square   | "["         | "]"         | "⎡⎢⎣"     | "⎤⎥⎦"
  unicode_uprights | "|"         | "|"         | "│││"     | "│││"
}

// The two characters on one line of a tall pair.
pub fn Brackets.on_line(self, line: Int, top: Int, bottom: Int) -> (Char, Char) {
  part = if line == top { 0 } else if line < bottom { 1 } else { 2 }
  (@left.char_list()[part], @right.char_list()[part])
}

// Nothing shows which way an upright faces, so those in `inside` could pair with the outer ones.
fn brackets_for(edit rng: Rng, inside: Typed, allows_uprights: Bool = true) -> Brackets {
  brackets = Brackets.all[rng.below(Brackets.all.size)]
  is_allowed = brackets.opener != "|"
    or (allows_uprights and not inside.cells.any((_, glyph) => glyph is '|' | '│'))
  if is_allowed { brackets } else { :round }
}

pub fn bracketed(edit rng: Rng, depth: Int) -> Typed {
  inside = expression(edit rng, depth, :bracketed)
  if rng.chance(0.1) {
    pair = one_of(edit rng, "[) (]")
    ends = joined(joined(inside, 0, plain(",")), 1, expression(edit rng, depth, :bracketed))
    return on_one_line(edit rng, pair[..1], ends, pair[1..])
  }

  brackets = brackets_for(edit rng, inside)
  if inside.height() == 1 or inside.looks_like_rows or rng.chance(0.2) {
    return on_one_line(edit rng, brackets.opener, inside, brackets.closer)
  }

  Typed {
    ..tall(brackets, inside, (rng.below(2), rng.below(2))),
    outline: "{brackets.opener} {inside.outline} {brackets.closer}",
  }
}

fn on_one_line(edit rng: Rng, opener: Str, inside: Typed, closer: Str) -> Typed {
  joined(joined(plain(opener), rng.below(2), inside), rng.below(2), plain(closer))
}

pub fn tall(brackets: Brackets, inside: Typed, padding: (Int, Int)) -> Typed {
  var typed = Typed {}
  typed.put(inside, 0, 1 + padding.0)
  end = typed.width + padding.1
  for line in inside.top..=inside.bottom {
    (left, right) = brackets.on_line(line, inside.top, inside.bottom)
    typed.strike((line, 0), left)
    typed.strike((line, end), right)
  }

  // With no space inside them, they could be those of entries such as "f(x)" and "g(x)".
  is_flush = typed.cells.all(
    (cell, _) => typed.at((cell.0, 1)) != ' ' and typed.at((cell.0, end - 1)) != ' '
  )
  if is_flush and brackets is :round | :uprights { typed.looks_like_rows = true }
  if inside.has_loose_script { typed.may_be_ambiguous = true }

  typed
}

fn entry(edit rng: Rng, depth: Int) -> Typed {
  typed = expression(edit rng, depth, :entry)

  // If an inner matrix stood on its first or last line, it could pass for another row.
  is_staggered = typed.outline.contains("mtable") and (typed.top == 0) != (typed.bottom == 0)
  if typed.looks_like_rows or typed.has_loose_script or is_staggered {
    entry(edit rng, depth)
  } else {
    typed
  }
}

// The fewest spaces that can part two entries of a row.
fn least_space(left: Typed, right: Typed) -> Int {
  // Two don't part "max" or "min" from the entry beside it, and "r cos t" is one entry.
  if left.ending is :plain_name or right.outline.starts_with("min") { return 3 }
  if right.height() > 1 or right.outline.contains(" ") { 2 } else { 1 }
}

pub fn row_vector(edit rng: Rng) -> Typed {
  (left, right) = (entry(edit rng, 0), entry(edit rng, 0))
  are_numbers = left.ending is :number and right.at((0, 0)).is_digit()
  row = joined(left, if are_numbers { 1 } else { max(least_space(left, right), 2) }, right)
  pair = one_of(edit rng, "() []")
  Typed {
    ..on_one_line(edit rng, pair[..1], row, pair[1..]),
    outline: pair + of_table([[left.outline, right.outline]]),
    is_fragile: true,
  }
}

fn matrix_entry(edit rng: Rng, depth: Int) -> Typed {
  typed = entry(edit rng, depth)
  if typed.is_list { matrix_entry(edit rng, depth) } else { typed }
}

// It has `comma` between none, some or all of its entries.
pub fn matrix(edit rng: Rng, depth: Int, comma: Char = ',') -> Typed {
  height = if depth == 0 { rng.between(2, 3) } else { 2 }
  width = rng.between(1, height)
  rows = List.filled_by(height, _ => List.filled_by(width, _ => matrix_entry(edit rng, depth)))
  inside = in_columns(edit rng, rows, comma)
  brackets = brackets_for(edit rng, inside, allows_uprights: width == height)
  whole = tall(brackets, inside, (rng.below(2), rng.below(2)))

  // It may stand on any of its lines.
  var typed = Typed {}
  typed.put(whole, -rng.between(whole.top, whole.bottom), 0)
  typed.outline = brackets.opener
    + brackets.closer
    + of_table(rows.map(entries => entries.map(each => each.outline)))
  typed
}

// With no blank line, a script could be in the next row, that row could be a word's limit, and two
// entries' brackets could make a tall pair.
fn needs_blank_line(typed: Typed) -> Bool {
  typed.height() > 1
    or typed.is_fragile
    or typed.outline.words().any(word => word is "max" | "min" | "(" | "[" | `{` | "|")
}

// A comma may be anywhere between two entries, even over or under the first one's last script.
fn comma_column(edit rng: Rng, line: Typed, last: Typed, next_start: Int) -> Int {
  var first = line.width
  if not ["msqrt", "mroot", "mtable"].any(tag => last.outline.contains(tag)) {
    while line.at((0, first - 1)) == ' ' { first -= 1 }
  }

  if rng.chance(0.5) { first } else { rng.between(first, next_start - 1) }
}

fn in_columns(edit rng: Rng, rows: [List<Typed>], comma: Char) -> Typed {
  comma_chance = [0.0, 0.0, 0.5, 1.0][rng.below(4)]
  blank_lines = if rows.flatten().any(needs_blank_line) { 1 } else { rng.below(2) }
  var lines = List.filled(rows.size, Typed {}), left = 0
  for column in 0..rows[0].size {
    if column > 0 {
      left += (rows.map(row => least_space(row[column - 1], row[column])).max() else 0)
        + rng.below(2)
    }

    // Entries are set to the left or the right, or else in the middle if they have room.
    halves = if blank_lines == 0 { 2 * rng.below(2) } else { rng.below(3) }
    width = rows.map(row => row[column].width).max() else 0
    for index, row in rows {
      edit line = lines[index]
      start = left + (width - row[column].width) * halves / 2
      if column > 0 and rng.chance(comma_chance) {
        line.strike((0, comma_column(edit rng, line, row[column - 1], start)), comma)
      }

      line.put(row[column], 0, start)
    }

    left += width

    // In close rows, a minus sign could be a bar, and an entry could start at another's corner.
    is_crowded = rows.any(row => row[column].outline.contains(" "))
      and (halves > 0 or (rows.size > 2 and rows[1][column].outline.contains("−")))
    if blank_lines == 0 and is_crowded { lines[0].may_be_ambiguous = true }
  }

  // Colons in line with each other could be the line down an augmented matrix.
  if lines[0].cells.any((cell, _) => cell.0 == 0 and lines.all(line => line.at(cell) == ':')) {
    lines[0].may_be_ambiguous = true
  }

  var typed = copy lines[0]
  for line in lines[1..] { typed.put_below(line, typed.bottom + blank_lines, 0) }
  typed
}
