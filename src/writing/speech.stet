// Words a formula for reading aloud. A listener can't hear punctuation, so the words alone say
// where each part begins and ends.
import ../formula { Fence, Form, Node, Row }
import ../pages/sentences { Sentence }
import ../vocabulary { Symbol }
import ./number_fractions { Shortening, Wording, shortening_within, wording_at }
import ./spoken_symbols { spoken, spoken_entries, spoken_form }

// The words for one symbol or bracket, or else some that show how the symbols are arranged.
spec data Phrase { words: List<u8>, is_symbol: Bool }

type Speech { text: Text = "", phrases: ProofOnly<List<Phrase>> = proof_only([]) }
  claim @text.bytes == @phrases.flat_map(phrase => phrase.words)

pub fn sentence(formula: [Node]) -> Text { speech_for(formula).text + "." }

// The text, with each formula's wording in its place.
pub fn paragraph(typed: Sentence) -> Text {
  typed.inlines.map(inline => inline.before + speech_for(inline.formula).text).join("")
    + typed.ending
}

fn speech_for(formula: [Node]) -> Speech {
  // Each of the formula's symbols is said once, in its turn.
  claim result.symbols() == spoken(formula)

  var speech = Speech {}
  speech.say(formula)
  speech
}

spec fn Speech.symbols(self) -> [List<u8>] {
  @phrases.flat_map(phrase => if phrase.is_symbol { [phrase.words] } else { [] })
}

fn Speech.symbol(edit self, words: Str) {
  claim @symbols() == (old self).symbols() + [words.bytes]

  @text += words
  @phrases = proof_only(@phrases + [Phrase { words: words.bytes, is_symbol: true }])
}

fn Speech.wording(edit self, words: Str) {
  claim @symbols() == (old self).symbols()

  @text += words
  @phrases = proof_only(@phrases + [Phrase { words: words.bytes, is_symbol: false }])
}

// Says nothing at all for a part that wasn't typed.
fn Speech.say(
  edit self,
  row: [Node],
  before: Str = "",
  after: Str = "",
  shortening: Shortening = :all_plain,
) {
  claim @symbols() == (old self).symbols() + spoken(row)

  for index, node in row {
    invariant @symbols() == (old self).symbols() + spoken(row[..index])

    @wording(if index == 0 { before } else { " " })
    @say_form(node.form, wording_at(row, index, shortening))
  }

  if not row.is_empty() { @wording(after) }
}

fn Speech.say_form(edit self, form: Form, wording: Wording) {
  claim @symbols() == (old self).symbols() + spoken_form(form)

  match form {
    :symbol(symbol) => @symbol(symbol.spoken)
    :scripted(base, subscript, exponent) => {
      @say(base)
      @say(subscript, " sub ", " end sub")
      @say_power(exponent)
    }
    :fraction(numerator, denominator) => @say_fraction(numerator, denominator, wording)
    :root(index, radicand) => {
      @say_index(index)
      @say(radicand, " of ", " end root")
    }
    :operation(sign, lower, upper) => {
      @symbol(sign.spoken)
      @say(lower, before_lower_limit(sign))
      @say(upper, " up to ")
      @wording(" of")
    }
    :selection(letter, total, chosen) => {
      name = if letter.shown == "C" { "combination" } else { "permutation" }
      @wording("the ")
      @symbol(name)
      @say(total, " of ")
      @say(chosen, " taking ", " end {name}")
    }
    :group(left, inside, right) => {
      @wording("open ")
      @symbol(left.spoken)
      @say(inside, " ")
      @wording(" close ")
      @symbol(right.spoken)
    }
    :matrix(fence, rows) => @say_matrix(fence, rows)
  }
}

fn Speech.say_fraction(edit self, numerator: [Node], denominator: [Node], wording: Wording) {
  claim @symbols() == (old self).symbols() + spoken(numerator) + spoken(denominator)

  shortening = shortening_within(numerator, denominator)
  @say(numerator, wording.opening, "", shortening)
  @say(denominator, " over ", wording.closing, shortening)
}

fn Speech.say_power(edit self, exponent: [Node]) {
  match lone_number(exponent) {
    some("2") => @say_next("squared")
    some("3") => @say_next("cubed")
    else => @say(exponent, " to the power ", " end power")
  }
}

fn Speech.say_index(edit self, index: [Node]) {
  @wording("the")
  if index.is_empty() {
    @wording(" square root")
  } else if lone_number(index) == "3" {
    @say_next("cube root")
  } else {
    @say(index, " root with index ")
  }
}

fn Speech.say_next(edit self, symbol: Str) {
  @wording(" ")
  @symbol(symbol)
}

fn Speech.say_matrix(edit self, fence: Fence, rows: [List<Row>]) {
  claim @symbols() == (old self).symbols() + rows.flat_map(entries => spoken_entries(entries))

  name = if fence is :uprights { "determinant" } else { "matrix" }
  @wording("the {rows.size} by {rows[0].size} {name} with ")
  for index, entries in rows {
    if index > 0 { @wording("; next row, ") }
    @say_entries(entries)
  }

  @wording("; end {name}")
}

fn Speech.say_entries(edit self, entries: [Row]) {
  claim @symbols() == (old self).symbols() + spoken_entries(entries)

  for index, entry in entries {
    @say(entry, if index > 0 { ", then " } else { "" })
  }
}

fn before_lower_limit(sign: Symbol) -> Str {
  if sign.shown == "lim" { " as " } else if sign.class is :limit { " across " } else { " from " }
}

fn lone_number(row: [Node]) -> Str? {
  if row is [only] { only.form.number() } else { none }
}
