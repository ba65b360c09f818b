// Joins the characters on each line into numbers, names, signs and runs of dashes.
import unicode
import ../formula { Fence, Node, Row }
import ../geometry { Area, Position }
import ../problem { Problem }
import ../sheet { Sheet }
import ../vocabulary { Symbol }
import ./drawn_signs
import ./piece { Kind, Piece }
import ./radicals
import ./region { Region }
import ./tall_brackets
import ./thousands

const longest_sign = 3
const shortest_leader = 4

// More letters than this in a row are likelier to be a word than a product such as "mgh".
pub const longest_product = 3

// Each sign that needs no roof, and the index that's built into it.
const root_signs: List<(Text, Row)> = [
  ("√", []),
  (`\/`, []),
  ("sqrt", []),
  ("∛", [Node { form: :symbol(vocabulary.number("3")), ink: [] }]),
]

data Token { kind: Kind, width: Int }

// `dots` are known not to be decimal points.
pub fn tokenize(take sheet: Sheet, dots: [Position] = []) -> Region {
  lifted = dots.map(at => symbol_token(vocabulary.known("."), 1).placed(sheet, at))
  sheet.erase(dots)
  Region { pieces: scan(sheet, problem => { fail problem }) + lifted }
}

// Passes over what isn't known, since it may be text. A word comes out as letters.
pub fn skim(take sheet: Sheet) -> Region {
  Region { pieces: scan(sheet, _ => {}) }
}

// Quotations go first, so that nothing in one is taken for a stroke of a drawn shape.
fn scan<E>(take sheet: Sheet, on_unknown: fn(Problem) fails E) -> List<Piece> {
  var pieces = lift_quotations(edit sheet, on_unknown)
  pieces.append(radicals.lift(edit sheet))
  pieces.append(drawn_signs.lift(edit sheet))
  pieces.append(tall_brackets.lift(edit sheet, pieces))
  pieces + thousands.join(read_lines(sheet, on_unknown), sheet, pieces)
}

fn lift_quotations<E>(edit sheet: Sheet, on_unknown: fn(Problem) fails E) -> List<Piece> {
  var quotations = List<Piece>()
  for start in sheet.glyphs.keys().sorted() {
    if sheet.at(start) != "\"" { continue }
    quotation = quotation_at(sheet, start).placed(sheet, start) catch problem {
      on_unknown(problem)
      continue
    }

    sheet.erase(quotation.ink)
    quotations.push(quotation)
  }

  quotations
}

fn read_lines<E>(sheet: Sheet, on_unknown: fn(Problem) fails E) -> List<Piece> {
  var pieces = List<Piece>(), next = Position { line: 0, column: 0 }
  for start in sheet.glyphs.keys().sorted() {
    if start < next { continue }
    token = token_at(sheet, start) catch problem {
      on_unknown(problem)
      continue
    }

    next = start.moved(right: token.width)
    pieces.push(token.placed(sheet, start))
  }

  pieces
}

// Whether a symbol or a word that starts here would be reported.
pub fn is_unknown(sheet: Sheet, start: Position) -> Bool {
  _ = token_at(sheet, start) catch _ { return true }
  false
}

fn Token.placed(self, sheet: Sheet, start: Position) -> Piece {
  area = Area(start, @width)
  Piece(@kind, sheet.typed_in(area), area)
}

fn token_at(sheet: Sheet, start: Position) -> Token {
  first = sheet.at(start)
  for (sign, index) in root_signs {
    if is_typed_at(sheet, start, sign) {
      return Token { kind: :root_sign(index), width: sign.char_count() }
    }
  }

  dots = sheet.run(start, glyph => glyph == ".").size
  if dots >= shortest_leader { return symbol_token(vocabulary.leader(dots), dots) }
  if is_letter(first) { return name_at(sheet, start) }
  if bracket(first) is some(kind) { return Token { kind, width: 1 } }
  if (number_at(sheet, start) else sign_at(sheet, start)) is some(token) { return token }

  if is_dash(first) {
    return Token { kind: :dashes, width: sheet.run(start, is_dash).char_count() }
  }

  fail Problem { at: start, reason: :unknown_symbol(first) }
}

fn bracket(glyph: Str) -> Kind? {
  fence = try Fence.all.first_where(fence => glyph == fence.opener or glyph == fence.closer)
  if fence is :uprights {
    :upright
  } else if glyph == fence.opener {
    :opening(fence)
  } else {
    :closing(fence)
  }
}

fn number_at(sheet: Sheet, start: Position) -> Token? {
  var typed = sheet.run(start, is_digit)

  // A dot straight after a term, as in "x.5" or "3!.5", isn't a decimal point.
  before = sheet.at(start.moved(right: -1))
  if typed.is_empty() and (is_letter(before) or is_digit(before) or before is ")" | "!") {
    return none
  }

  if digits_after(sheet, start.moved(right: typed.size), ".") is some(decimals) {
    typed += ".{decimals}"
  }

  if typed.is_empty() { none } else { symbol_token(vocabulary.number(typed), typed.size) }
}

// Returns the digits that follow `mark`, if it's typed at `start` and there are any.
fn digits_after(sheet: Sheet, start: Position, mark: Str) -> Text? {
  if sheet.at(start) != mark { return none }
  digits = sheet.run(start.moved(right: 1), is_digit)
  if digits.is_empty() { none } else { digits }
}

fn sign_at(sheet: Sheet, start: Position) -> Token? {
  ahead = List.filled_by(longest_sign, offset => sheet.at(start.moved(right: offset)))
  for width in reverse 1..=longest_sign {
    var typed = ahead[..width].join("")

    // "n!=6" has a factorial in it, but "n != 6" doesn't.
    if typed == "!=" and sheet.at(start.moved(right: -1)) == " " { typed = "≠" }
    if not is_dash(typed) and vocabulary.find(typed) is some(symbol) {
      return symbol_token(symbol, width)
    }
  }

  none
}

// Reads a name such as "sin", or else one letter.
fn name_at(sheet: Sheet, start: Position) -> Token {
  if not is_letter(sheet.at(start.moved(right: -1))) {
    word = sheet.run(start, is_letter)
    if vocabulary.find(word) is some(symbol) { return symbol_token(symbol, word.size) }

    // A function may touch its argument, as in "sinx" or "cosA", but "cost" is a word.
    last = word.size - 1
    if word[last] is 'x' | 'y' | 'A'..='Z' and vocabulary.find(word[..last]) is some(symbol) {
      if symbol.class is :function { return symbol_token(symbol, last) }
    }

    if word.size > longest_product and word != word.upper_ascii() {
      fail Problem { at: start, reason: :unknown_word(word) }
    }
  }

  symbol_token(vocabulary.known(sheet.at(start)), 1)
}

fn quotation_at(sheet: Sheet, start: Position) -> Token {
  var text = "", width = 1
  loop {
    at = start.moved(right: width)
    glyph = sheet.at(at)
    if glyph == "\"" { break }
    if at.column > sheet.width { fail Problem { at: start, reason: :bad_quotes } }
    if not glyph.char_list().all(unicode.is_printable) {
      fail Problem { at, reason: :unknown_symbol(glyph) }
    }

    text += glyph
    width += max(unicode.display_width(glyph), 1)
  }

  if text.is_blank() { fail Problem { at: start, reason: :bad_quotes } }
  symbol_token(vocabulary.quoted(text.words().list()), width + 1)
}

fn symbol_token(symbol: Symbol, width: Int) -> Token {
  Token { kind: :part(:symbol(symbol)), width }
}

fn is_typed_at(sheet: Sheet, start: Position, text: Str) -> Bool {
  var at = start
  for glyph in unicode.graphemes(text) {
    if sheet.at(at) != glyph { return false }
    at = at.moved(right: 1)
  }

  true
}

fn is_digit(glyph: Str) -> Bool { glyph.size == 1 and glyph[0].is_digit() }
fn is_letter(glyph: Str) -> Bool { glyph.size == 1 and glyph[0].is_letter() }
pub fn is_dash(glyph: Str) -> Bool { glyph is "-" | "−" | "–" | "—" | "─" }
