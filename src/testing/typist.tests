// Makes up formulas and types them out as README.md describes. It shares only the vocabulary with
// the reader.
import random { Rng }
import ./layout { Typed, plain, stand_ins }
import ./outline { with_scripts }
import ./typist_brackets { bracketed, matrix, row_vector }
import ./typist_fractions { bare_root, divided, fraction, roofed, surd_fraction }
import ./typist_limits { operation, selection }
import ./typist_words as words { one_of }

// Where an expression stands. The numbers are the most spaces that it can have there.
pub table Place | between_terms: Int | beside_sign: Int {
  open          | 4                  | 2
  script        | 1                  | 1
  bracketed     | 1                  | 1
  entry         | 0                  | 1
  index         | 0                  | 1
  attached      | 0                  | 1  // a limit or a part of a selection, which no bar or roof holds together
}

// A whole formula, which may have what no part of one can.
pub fn formula(edit rng: Rng, depth: Int) -> Typed {
  body = expression(edit rng, depth)
  match rng.below(12) {
    0 => joined(plain("1,250,000.5 ="), 1, body)
    1 => joined(body, 1, plain("!= .5", "≠ .5"))
    2 => joined(body, 1, plain("..... (1)", "leader ( 1 )"))
    else => body
  }
}

pub fn expression(edit rng: Rng, depth: Int, place: Place = :open) -> Typed {
  var line = term(edit rng, depth, place)
  sign = words.sign(edit rng)
  if place is not :index and rng.chance(0.1) and sign.may_touch(line) {
    line = joined(sign, 0, line)
  }

  for _ in 0..[0, 0, 0, 1, 1, 2][rng.below(6)] {
    next = term(edit rng, depth, place)
    if not (rng.chance(0.3) and add_factor(edit rng, edit line, next, place)) {
      add_operand(edit rng, edit line, next, place)
    }
  }

  line
}

pub fn joined(take left: Typed, space: Int, right: Typed) -> Typed {
  left.then(space, right)
  left
}

fn product(take left: Typed, space: Int, right: Typed) -> Typed {
  if space >= 3 { left.outline += " wide" }

  // Its bar could be a minus sign between two scripts.
  if space == 0 and right.width == 1 and right.height() > 1 and left.ending is not :number {
    left.may_be_ambiguous = true
  }

  left.then(space, right)

  // Only a sign beside a matrix shows for sure which line it stands on.
  if left.outline.contains("mtable") {
    left.is_fragile = true
    if left.outline.contains("msu") or left.outline.count("mtable") > 1 {
      left.may_be_ambiguous = true
    }
  }

  left
}

// Returns false if the two terms need a sign between them.
fn add_factor(edit rng: Rng, edit line: Typed, next: Typed, place: Place) -> Bool {
  space = rng.between(0, place.between_terms)
  if not line.may_precede(space, next) { return false }
  line = product(line, space, next)
  true
}

fn add_operand(edit rng: Rng, edit line: Typed, next: Typed, place: Place) {
  sign = if place is :index { words.sign(edit rng) } else { words.infix(edit rng) }
  least = if line.may_touch(sign) and sign.may_touch(next) { 0 } else { 1 }
  before = rng.between(least, place.beside_sign)
  line.then(before, sign)
  if sign.outline == "," { line.is_list = true }

  // Elsewhere, a sign that's nearer to the next term starts something new.
  line.then(if place is :open | :script { rng.between(0, place.beside_sign) } else { before }, next)
}

pub fn term(edit rng: Rng, depth: Int, place: Place) -> Typed {
  if depth == 0 { return simple_term(edit rng, place) }
  match rng.below(17) {
    1 => fraction(edit rng, depth - 1)
    2 => {
      // In a subscript, a C or a P with a subscript of its own is laid out just as a selection is.
      base = words.atom(edit rng)
      if place is :script and base.outline is "C" | "P" {
        base
      } else {
        scripted(edit rng, base, depth - 1)
      }
    }
    3 => scripted(edit rng, bracketed(edit rng, depth - 1), depth - 1)
    0 => bare_root(edit rng, depth - 1)
    4 => roofed(edit rng, expression(edit rng, depth - 1))
    5 | 11 => applied(edit rng, operation(edit rng, depth - 1), depth - 1, place)
    6 => matrix(edit rng, depth - 1)
    7 => {
      function = scripted(edit rng, words.of_class(edit rng, :function), 0)
      applied(edit rng, function, depth - 1, place, rng.below(2))
    }
    8 => surd_fraction(edit rng, depth - 1)
    9 => name_with_power(edit rng)
    10 => selection(edit rng)
    12 => row_vector(edit rng)
    13 => overhung_sign(edit rng)
    14 => degrees(edit rng)
    15 => number_fraction(edit rng, place)
    else => simple_term(edit rng, place)
  }
}

// Gives a function or a sum its term.
fn applied(edit rng: Rng, head: Typed, depth: Int, place: Place, space: Int = 1) -> Typed {
  argument = term(edit rng, depth, place)

  // A matrix could stand on the line of an upper limit, with a word such as "sum" as its subscript.
  could_hang = head.top < 0 and head.bottom == 0 and argument.outline.contains("mtable")
  if head.may_precede(space, argument) and not (could_hang and head.needs_room) {
    product(head, space, argument)
  } else {
    joined(head, 1, plain("x"))
  }
}

// A term that's one line tall.
fn simple_term(edit rng: Rng, place: Place = :open) -> Typed {
  if place is :index { return words.index_term(edit rng) }
  match rng.below(20) {
    0 => joined(words.of_class(edit rng, :function), rng.below(2), words.atom(edit rng))
    1 => joined(words.atom(edit rng), 0, words.of_class(edit rng, :postfix))
    2 => words.name(edit rng)
    3 => Typed { ..plain("5min30", "5 min 30"), ending: :number }
    4 => [plain("mgh", "m g h"), plain("ABDE", "A B D E"), plain("sinx", "sin x")][rng.below(3)]
    5 if place is not :attached =>
      joined(plain(one_of(edit rng, "max min")), 1, words.letter(edit rng))
    else => words.atom(edit rng)
  }
}

// An exponent that runs on above the sign after its base. It can't have spaces there.
fn overhung_sign(edit rng: Rng) -> Typed {
  power = [plain("n+1", "n + 1"), plain("-2x", "− 2 x"), words.atom(edit rng)][rng.below(3)]
  sign = words.sign(edit rng)
  var typed = joined(plain("x"), rng.below(2), sign)
  typed.put(power, -1, 1)
  typed.outline = "{with_scripts("x", "", power.outline)} {sign.outline}"
  Typed { ..joined(typed, 1, words.atom(edit rng)), has_loose_script: true }
}

// It may come straight after a number, as in a mixed number.
fn number_fraction(edit rng: Rng, place: Place) -> Typed {
  typed = divided(edit rng, words.number(edit rng), words.number(edit rng))
  var line = words.number(edit rng)
  if rng.chance(0.5) and add_factor(edit rng, edit line, typed, place) { line } else { typed }
}

fn degrees(edit rng: Rng) -> Typed {
  var typed = words.number(edit rng)
  typed.strike((-1, typed.width), 'o')
  Typed { ..typed, outline: "{typed.outline} °", ending: :scripted_number }
}

fn name_with_power(edit rng: Rng) -> Typed {
  var name = plain(one_of(edit rng, "max min"))
  power = expression(edit rng, 0, :script)
  name.put_above(power, 0, name.width)
  Typed { ..name, outline: with_scripts(name.outline, "", power.outline), ending: :plain_name }
}

pub fn subscript(edit rng: Rng, depth: Int, place: Place = :script) -> Typed {
  // Its base could be the index of a roofless root, or the total of a selection, that started it.
  typed = expression(edit rng, depth, place)
  takes_base = (typed.starts_with_root() and typed.top == 0) or typed.outline.starts_with("mmulti")
  if rng.chance(0.7) and not takes_base { return typed }
  (letters, word) = stand_ins[rng.below(stand_ins.size)]
  plain(letters, word)
}

pub fn scripted(edit rng: Rng, base: Typed, depth: Int, place: Place = :script) -> Typed {
  lower = if rng.chance(0.5) { subscript(edit rng, depth, place) } else { Typed {} }
  upper = if rng.chance(0.5) { expression(edit rng, depth, place) } else { Typed {} }
  if lower.width + upper.width == 0 { return base }

  var whole = Typed {
    ..base,
    outline: with_scripts(base.outline, lower.outline, upper.outline),
    ending: if base.ending is :number { :scripted_number } else { :other },
  }

  if base.ending is :number and lower.width == 0 and upper.outline == "o" {
    whole.outline = "{base.outline} °"
  }

  // Scripts may be level with the ends of tall brackets.
  inset = if base.at((base.top, 0)) != ' ' and not base.outline.contains("mtable") {
    rng.below(2)
  } else {
    0
  }

  whole.put_below(lower, max(base.bottom - inset, 0), base.width)
  whole.put_above(upper, min(base.top + inset, 0), base.width)

  // The spaces in a row vector end a script.
  if (lower.outline + upper.outline).contains("mtable") { whole.looks_like_rows = true }
  if lower.is_fragile or upper.is_fragile { whole.may_be_ambiguous = true }
  whole
}
