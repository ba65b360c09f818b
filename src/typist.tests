// Makes up formulas and types them out as README.md describes. It shares no code with the reader.
import random { Rng }
import ./outline { of_table, outline_of }

// Characters by their line and column. The baseline is line 0.
pub data Typed {
  cells: Map<(Int, Int), Char> = Map(),
  outline: Text = "",
  may_be_ambiguous: Bool = false,
}

pub const operator_words = "max min lim sum prod int"

pub fn Typed.page(self) -> Text {
  var lines = List.filled(@bottom() - @top() + 1, List.filled(@width(), Char(32)))
  top = @top()
  for (line, column), glyph in @cells { lines[line - top][column] = glyph }
  lines.map(line => line.map(glyph => "{glyph}").join("")).join("\n")
}

fn Typed.top(self) -> Int { @cells.keys().map(at => at.0).min() else 0 }
fn Typed.bottom(self) -> Int { @cells.keys().map(at => at.0).max() else 0 }
fn Typed.width(self) -> Int { @cells.keys().map(at => at.1 + 1).max() else 0 }

fn Typed.put(edit self, part: Typed, down: Int, right: Int) {
  for (line, column), glyph in part.cells { @cells[(line + down, column + right)] = glyph }
  if part.may_be_ambiguous { @may_be_ambiguous = true }
}

fn Typed.put_above(edit self, part: Typed, line: Int, right: Int) {
  @put(part, line - 1 - part.bottom(), right)
}

fn Typed.put_below(edit self, part: Typed, line: Int, right: Int) {
  @put(part, line + 1 - part.top(), right)
}

fn plain(text: Str) -> Typed {
  var typed = Typed { outline: text.replace("-", "−") }
  for column, glyph in text.char_list() { typed.cells[(0, column)] = glyph }
  typed
}

fn one_of(edit rng: Rng, choices: Str) -> Typed {
  words = choices.words().list()
  plain(words[rng.below(words.size)])
}

fn Typed.then(edit self, space: Int, next: Typed) {
  @put(next, 0, @width() + space)
  @outline += " {next.outline}"
}

pub fn expression(edit rng: Rng, depth: Int) -> Typed {
  var typed = term(edit rng, depth)
  for _ in 0..rng.below(3) {
    typed.then(1, one_of(edit rng, "+ - ="))
    typed.then(1, term(edit rng, depth))
  }

  typed
}

fn term(edit rng: Rng, depth: Int) -> Typed {
  match if depth == 0 { 0 } else { rng.below(12) } {
    1 => fraction(edit rng, expression(edit rng, depth - 1), expression(edit rng, depth - 1))
    2 => scripted(edit rng, one_of(edit rng, "x y 7"), depth - 1)
    3 => scripted(edit rng, bracketed(expression(edit rng, depth - 1)), depth - 1)
    4 => root(edit rng, expression(edit rng, depth - 1))
    5 => series(edit rng, depth - 1)
    6 => matrix(edit rng, depth - 1)
    7 => product(edit rng, depth - 1)
    8 => surd_fraction(edit rng, depth - 1)
    9 => named(edit rng)
    10 => extremum(edit rng, depth - 1)
    else => one_of(edit rng, "a b x 1 2 3 45 6.5")
  }
}

fn product(edit rng: Rng, depth: Int) -> Typed {
  var typed = scripted(edit rng, plain("a"), depth)
  typed.then(0, scripted(edit rng, plain("b"), depth))
  typed
}

// "max" or "min" as a plain name. It touches its numbers, or a matrix would part them.
fn named(edit rng: Rng) -> Typed {
  if rng.chance(0.5) {
    var time = plain("5")
    time.then(0, plain("min"))
    if rng.chance(0.5) { time.then(0, plain("30")) }
    return time
  }

  var typed = one_of(edit rng, "max min")
  if rng.chance(0.3) {
    power = expression(edit rng, 0)
    typed.put_above(power, 0, typed.width())
    typed.outline = outline_of("msup", [typed.outline, power.outline])
  }

  typed
}

// "max" or "min" as an operator, with or without a limit.
fn extremum(edit rng: Rng, depth: Int) -> Typed {
  word = one_of(edit rng, "max min")
  var typed = copy word
  if rng.chance(0.5) {
    lower = expression(edit rng, 0)
    width = max(lower.width(), word.width())
    typed = Typed { outline: outline_of("munder", [word.outline, lower.outline]) }
    typed.put(word, 0, (width - word.width()) / 2)
    typed.put_below(lower, 0, (width - lower.width()) / 2)
  }

  typed.then(1, term(edit rng, depth))
  typed
}

// A bar is at least as long as its part, and longer than any bar in it.
fn Typed.shortest_bar(self) -> Int {
  @width() + if @page().contains("-".repeat(@width())) { 1 } else { 0 }
}

fn fraction(edit rng: Rng, numerator: Typed, denominator: Typed) -> Typed {
  // In a matrix, a single dash could be a minus sign.
  width = max(max(numerator.shortest_bar(), denominator.shortest_bar()), 2) + rng.below(3)
  var typed = plain("-".repeat(width))
  typed.put_above(numerator, 0, (width - numerator.width()) / 2)
  typed.put_below(denominator, 0, (width - denominator.width()) / 2)
  Typed { ..typed, outline: outline_of("mfrac", [numerator.outline, denominator.outline]) }
}

// The index starts to the left of the sign, and perhaps of the bar.
fn overhung_fraction(edit rng: Rng) -> Typed {
  (index, radicand) = (expression(edit rng, 0), expression(edit rng, 0))
  var numerator = Typed { outline: outline_of("mroot", [radicand.outline, index.outline]) }
  numerator.put(plain(`\/`), 0, 0)
  numerator.put(plain("_".repeat(radicand.width())), -1, 2)
  numerator.put(radicand, 0, 2)
  body = fraction(edit rng, numerator, term(edit rng, 0))

  foot = (body.width() - numerator.width()) / 2
  start = foot + rng.below(3) - index.width()
  var typed = Typed { outline: body.outline }
  typed.put(index, -2, max(start, 0))
  typed.put(body, 0, max(-start, 0))
  typed
}

fn surd_fraction(edit rng: Rng, depth: Int) -> Typed {
  if rng.chance(0.3) { return overhung_fraction(edit rng) }
  numerator = root(edit rng, expression(edit rng, depth), may_hang: true)
  var denominator = term(edit rng, 0)
  if rng.chance(0.5) { denominator = root(edit rng, denominator) }
  fraction(edit rng, numerator, denominator)
}

fn scripted(edit rng: Rng, base: Typed, depth: Int) -> Typed {
  tag: Str = ["", "msub", "msup", "msubsup"][rng.below(4)]
  if tag.is_empty() { return base }
  var typed = copy base, parts: List<Text> = [base.outline]
  if tag.contains("sub") {
    subscript = if rng.chance(0.3) {
      one_of(edit rng, operator_words)
    } else {
      expression(edit rng, depth)
    }

    typed.put_below(subscript, base.bottom(), base.width())
    parts.push(subscript.outline)
  }

  if tag.contains("sup") {
    exponent = expression(edit rng, depth)
    typed.put_above(exponent, base.top(), base.width())
    parts.push(exponent.outline)
  }

  if parts[1..].any(script => script.contains("munder") or script.contains("mroot")) {
    typed.may_be_ambiguous = true
  }

  Typed { ..typed, outline: outline_of(tag, parts) }
}

fn bracketed(inside: Typed) -> Typed {
  var typed = Typed { outline: "( {inside.outline} )" }
  typed.put(inside, 0, 2)
  end = inside.width() + 3
  for line in inside.top()..=inside.bottom() {
    typed.cells[(line, 0)] = '('
    typed.cells[(line, end)] = ')'
  }

  typed
}

// If `may_hang`, the sign may stop at the baseline, with subscripts and denominators below its
// foot.
fn root(edit rng: Rng, inside: Typed, may_hang: Bool = false) -> Typed {
  top = inside.top()
  foot = if may_hang and rng.chance(0.5) { 0 } else { inside.bottom() }
  slashes = if rng.chance(0.3) { 0 } else { foot - top + 1 }
  var typed = Typed { outline: outline_of("msqrt", [inside.outline]) }
  typed.put(plain(if slashes == 0 { "√" } else { `\` }), foot, 0)
  for step in 0..slashes { typed.cells[(foot - step, 1 + step)] = '/' }
  typed.put(plain("_".repeat(inside.width() + 1)), top - 1, slashes + 1)
  typed.put(inside, 0, slashes + 2)
  if rng.chance(0.3) {
    typed.cells[(-1, min(foot, slashes))] = 'n'
    typed.outline = outline_of("mroot", [inside.outline, "n"])
  }

  typed
}

fn series(edit rng: Rng, depth: Int) -> Typed {
  (lower, upper) = (expression(edit rng, 0), expression(edit rng, 0))
  sign = one_of(edit rng, "∑ sum")
  width = max(max(lower.width(), upper.width()), sign.width())
  var typed = Typed { outline: outline_of("munderover", ["∑", lower.outline, upper.outline]) }
  typed.put(sign, 0, (width - sign.width()) / 2)
  typed.put_above(upper, 0, (width - upper.width()) / 2)
  typed.put_below(lower, 0, (width - lower.width()) / 2)
  typed.then(1, term(edit rng, depth))
  typed
}

fn matrix(edit rng: Rng, depth: Int) -> Typed {
  columns = 1 + rng.below(2)
  rows =
    List.filled_by(2 + rng.below(2), _ => List.filled_by(columns, _ => expression(edit rng, depth)))
  width = rows.flatten().map(entry => entry.width()).max() else 0

  // Two spaces don't part "max" or "min" from the entry beside it.
  has_word_at_edge = rows.flatten().any(
    entry => ["max", "min"].any(
      word => entry.outline.starts_with(word) or entry.outline.ends_with(word)
    )
  )
  space = if has_word_at_edge { 3 } else { 2 }
  var typed = Typed {}, last_line = -2
  for entries in rows {
    var row = Typed {}
    for column, entry in entries { row.put(entry, 0, column * (width + space)) }
    typed.put_below(row, last_line, 0)
    last_line = typed.bottom() + 1
  }

  Typed {
    ..bracketed(typed),
    outline: "()" + of_table(rows.map(entries => entries.map(entry => entry.outline))),
  }
}
