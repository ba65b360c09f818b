// Writes down the outline of a formula from hearing its sentence, with no punctuation to go by. If
// that always gives what was typed, then no two formulas sound alike.
import ../vocabulary { Symbol }
import ./outline { of_quotation, of_table, outline_of, with_limits, with_scripts }

data Listener { rest: Str }

pub fn outline_of_sentence(sentence: Str) -> Text {
  words = sentence.replace(", ", " ").replace("; ", " ") + " "
  var listener = Listener { rest: words }
  whole = listener.row()
  if not listener.rest.is_empty() { panic("some words are left over") }
  whole
}

const endings = ["end", "of", "up to", "taking", "close", "then", "next row"]

const by_words: Map<Text, Symbol> = Map.of(
  vocabulary.spellings().map(vocabulary.known)
    + vocabulary.spellings().filter_map(vocabulary.plain_name),
  symbol => (symbol.spoken, symbol),
)

// "is equal to or a subset of" has the most.
const most_words = 7

fn Listener.is_at(self, words: Str) -> Bool { @rest.strip_prefix(words)?.starts_with(" ") == true }

fn Listener.hears(edit self, words: Str) -> Bool {
  if not @is_at(words) { return false }
  @rest = @rest[words.size + 1..]
  true
}

fn Listener.must_hear(edit self, words: Str) {
  if not @hears(words) { panic("the sentence doesn't go on as it should") }
}

fn Listener.word(edit self) -> Text {
  word = "{@rest.cut(' ').0}"
  @must_hear(word)
  word
}

fn Listener.count(edit self) -> Int { @word().to_int() else panic("expected a count") }

fn Listener.row(edit self) -> Text {
  with_short_fractions(@terms())?.join(" ")
    else panic("an \"over\" isn't between two whole numbers")
}

// Each "over" is left among them, as a word.
fn Listener.terms(edit self) -> List<Text> {
  var terms = List<Text>()
  while not @rest.is_empty() and not endings.any(ending => @is_at(ending)) {
    terms.push(@scripted())
  }

  terms
}

// Returns none if an "over" is left that isn't part of a plain fraction.
fn with_short_fractions(terms: [Text]) -> List<Text>? {
  var row = List<Text>(), at = 0
  while at < terms.size {
    if short_fraction(terms[at..]) is some(fraction) {
      if row.last_items(2) is [number, "and"] and is_whole(number) { _ = row.pop() }
      row.push(fraction)
      at += 3
    } else {
      row.push(terms[at])
      at += 1
    }
  }

  if row.has("over") { none } else { row }
}

fn short_fraction(terms: [Text]) -> Text? {
  [above, "over", below, ..] = terms else return none
  if is_whole(above) and is_whole(below) { outline_of("mfrac", [above, below]) } else { none }
}

fn is_whole(term: Str) -> Bool {
  term != "," and term.bytes.all(byte => byte.is_digit() or byte == ',')
}

data Reading { outline: Text, has_typed_and: Bool }

// Tries each "over" as the main one. If several fit, each "and" is taken for a mixed number's.
fn full_fraction(terms: [Text]) -> Text {
  var readings = List<Reading>()
  for at, term in terms {
    if term != "over" { continue }
    above = with_short_fractions(terms[..at]) else continue
    below = with_short_fractions(terms[at + 1..]) else continue
    readings.push(Reading {
      outline: outline_of("mfrac", [above.join(" "), below.join(" ")]),
      has_typed_and: above.has("and") or below.has("and"),
    })
  }

  if readings.size > 1 { readings.retain(reading => not reading.has_typed_and) }
  [only] = readings else panic("the fraction doesn't have exactly one reading")
  only.outline
}

fn Listener.until(edit self, ending: Str) -> Text {
  row = @row()
  @must_hear(ending)
  row
}

fn Listener.scripted(edit self) -> Text {
  base = @term()
  subscript = if @hears("sub") { @until("end sub") } else { "" }
  with_scripts(base, subscript, @exponent())
}

fn Listener.exponent(edit self) -> Text {
  if @hears("squared") { return "2" }
  if @hears("cubed") { return "3" }
  if @hears("to the power") { @until("end power") } else { "" }
}

fn Listener.term(edit self) -> Text {
  if @symbol() is some(symbol) {
    return if symbol.class is :series | :integral | :limit {
      @limits(symbol.shown)
    } else {
      symbol.shown
    }
  }

  if @hears("followed by") { return "wide" }
  if @hears("dotted line") { return "leader" }
  if @hears("open") {
    parts: List<Text> = [@fence()[..1], @until("close"), @fence()[1..]]
    return parts.filter(part => not part.is_empty()).join(" ")
  }

  if @hears("the") { @structure() } else { @word() }
}

fn Listener.structure(edit self) -> Text {
  if @hears("fraction") {
    terms = @terms()
    @must_hear("end fraction")
    return full_fraction(terms)
  }

  if @hears("square root of") { return outline_of("msqrt", [@until("end root")]) }
  if @hears("cube root of") { return outline_of("mroot", [@until("end root"), "3"]) }
  if @hears("root with index") {
    index = @until("of")
    return outline_of("mroot", [@until("end root"), index])
  }

  for (name, letter) in [("combination", "C"), ("permutation", "P")] {
    if not @hears("{name} of") { continue }
    total = @until("taking")
    return outline_of("mmultiscripts", [letter, @until("end {name}"), total])
  }

  if @hears("word") { return of_quotation(@word()) }
  count = @count()
  if not @hears("words") { return @matrix(count) }
  of_quotation(List.filled_by(count, _ => @word()).join(" "))
}

// The longest match wins, so that "plus or minus" isn't heard as "plus".
fn Listener.symbol(edit self) -> Symbol? {
  var found: Symbol? = none, end = 0
  for _ in 0..most_words {
    end += @rest[end..].find(' ') else break
    found = by_words.get(@rest[..end]) else found
    end += 1
  }

  @must_hear(try found?.spoken)
  found
}

fn Listener.limits(edit self, sign: Str) -> Text {
  lower = if @hears("from") or @hears("as") or @hears("across") { @row() } else { "" }
  upper = if @hears("up to") { @row() } else { "" }
  @must_hear("of")
  with_limits(sign, lower, upper)
}

fn Listener.fence(edit self) -> Text {
  for (words, pair) in [
    ("bracket", "()"),
    ("square bracket", "[]"),
    ("brace", `{}`),
    ("modulus", "||"),
  ] {
    if @hears(words) { return pair }
  }

  panic("expected a kind of bracket")
}

fn Listener.matrix(edit self, height: Int) -> Text {
  @must_hear("by")
  width = @count()
  name = @word()
  @must_hear("with")

  rows = List.filled_by(height, row => {
    ending = if row + 1 < height { "next row" } else { "end {name}" }
    List.filled_by(width, column => @until(if column + 1 < width { "then" } else { ending }))
  })

  (if name == "determinant" { "||" } else { "()" }) + of_table(rows)
}
