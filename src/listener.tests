// Writes down the outline of a formula from hearing its sentence, with no punctuation to go by. If
// that always gives what was typed, then no two formulas sound alike.
import ./typist { outline_of }

data Listener { rest: Text }

pub fn outline_of_sentence(sentence: Str) -> Text {
  var listener = Listener { rest: sentence.replace(",", "").replace(";", "") + " " }
  outline = listener.row()
  if not listener.rest.is_empty() { panic("some words are left over") }
  outline
}

const endings = ["end", "over", "of", "up to", "close", "then", "next row"]

fn Listener.hears(edit self, words: Str) -> Bool {
  rest = @rest.strip_prefix("{words} ") else return false
  @rest = "{rest}"
  true
}

fn Listener.word(edit self) -> Text {
  word = "{@rest.cut(' ').0}"
  if not @hears(word) { panic("the sentence ends too soon") }
  word
}

fn Listener.row(edit self) -> Text {
  var terms = List<Text>()
  while not @rest.is_empty() and not endings.any(ending => @rest.starts_with("{ending} ")) {
    terms.push(@scripted())
  }

  terms.join(" ")
}

fn Listener.until(edit self, ending: Str) -> Text {
  row = @row()
  if not @hears(ending) { panic("a part doesn't end as it should") }
  row
}

fn Listener.scripted(edit self) -> Text {
  base = @term()
  subscript = if @hears("sub") { @until("end sub") } else { "" }
  exponent = @exponent()
  match (subscript.is_empty(), exponent.is_empty()) {
    (true, true) => base
    (false, true) => outline_of("msub", [base, subscript])
    (true, false) => outline_of("msup", [base, exponent])
    (false, false) => outline_of("msubsup", [base, subscript, exponent])
  }
}

fn Listener.exponent(edit self) -> Text {
  if @hears("squared") { return "2" }
  if @hears("cubed") { return "3" }
  if @hears("to the power") { @until("end power") } else { "" }
}

fn Listener.term(edit self) -> Text {
  if @hears("the fraction") {
    return "mfrac< {@until("over")} ; {@until("end fraction")} >"
  }

  if @hears("the square root of") { return "msqrt< {@until("end root")} >" }
  if @hears("the cube root of") { return "mroot< {@until("end root")} ; 3 >" }
  if @hears("the root with index") {
    index = @until("of")
    return "mroot< {@until("end root")} ; {index} >"
  }

  if @hears("the sum from") {
    return "munderover< ∑ ; {@until("up to")} ; {@until("of")} >"
  }

  for word in ["max", "min"] {
    if @hears("the {word}imum across") { return "munder< {word} ; {@until("of")} >" }
    if @hears("the {word}imum of") { return word }
  }

  if @hears("open bracket") { return "( {@until("close bracket")} )" }
  if @hears("the") { return @matrix() }
  @word().replace("plus", "+").replace("minus", "−").replace("equals", "=")
}

fn Listener.matrix(edit self) -> Text {
  height = @word().to_int() else panic("expected the number of rows")
  if not @hears("by") { panic("expected a matrix's size") }
  width = @word().to_int() else panic("expected the number of columns")
  if not @hears("matrix with") { panic("expected a matrix") }

  var rows = List<Text>()
  for row in 1..=height {
    var entries = List<Text>()
    for column in 1..=width {
      ending = if column < width {
        "then"
      } else if row < height {
        "next row"
      } else {
        "end matrix"
      }

      entries.push("mtd< {@until(ending)} >")
    }

    rows.push("mtr< {entries.join(" ; ")} >")
  }

  "( mtable< {rows.join(" ; ")} > )"
}
