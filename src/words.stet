// Tells the words on a line from its mathematics.
import unicode
import ./geometry { Area, Position }
import ./problem { Problem }
import ./sheet { Sheet }
import ./tokens
import ./vocabulary

const short_words: List<Text> = ["let", "the", "so", "is", "of", "to", "we", "but", "now", "put"]
const punctuation = `.,;:!?…()[]{}'"‘’“”`

// What's typed from one space to the next. A space in a quotation doesn't end it.
pub data Chunk {
  ink: List<Position>,
  area: Area,
  sure: Letters?,  // what makes it a sure word
}

pub data Letters { text: Text, start: Position }

pub fn Letters.are_capitals(self) -> Bool { @text == @text.upper_ascii() }
pub fn Letters.as_unknown(self) -> Problem { Problem { at: @start, reason: :unknown_word(@text) } }

// `line` is all that's typed on one line, from left to right.
pub fn chunks(sheet: Sheet, line: [Position]) -> List<Chunk> {
  last_quote = line.find_last_where(at => sheet.at(at) == "\"")
  var found = List<Chunk>(), start = 0, unquoted = List<Position>(), is_quoted = false
  for index, at in line {
    if not is_quoted { unquoted.push(at) }
    if sheet.at(at) == "\"" { is_quoted = not is_quoted and index != last_quote }
    if is_quoted or line.get(index + 1)?.column == sheet.area_of([at]).right { continue }

    ink = line[start..index + 1]
    found.push(Chunk { ink, area: sheet.area_of(ink), sure: sure_letters(sheet, unquoted) })
    unquoted.clear()
    start = index + 1
  }

  found
}

fn sure_letters(sheet: Sheet, unquoted: [Position]) -> Letters? {
  for run in unquoted.split_where(at => not is_letter(sheet.at(at))) {
    if run.size <= tokens.longest_product { continue }
    letters = Letters { text: sheet.text_of(run), start: run[0] }
    if letters.are_capitals() or run.any(at => tokens.is_unknown(sheet, at)) { return letters }
  }

  short = try letters_alone(sheet, unquoted)
  is_listed = short.text is "If" | "For"
    or short_words.any(
      word => short.text == word or short.text == word[..1].upper_ascii() + word[1..]
    )
  if is_listed { short } else { none }
}

// Two or more letters with nothing but punctuation, as in "(cm)," or "i.e." or "it's".
fn letters_alone(sheet: Sheet, unquoted: [Position]) -> Letters? {
  first = try unquoted.find_where(at => not punctuation.contains(sheet.at(at)))
  last = try unquoted.find_last_where(at => not punctuation.contains(sheet.at(at)))
  inside = unquoted[first..last + 1]
  is_plain = inside.all(at => is_letter(sheet.at(at)) or sheet.at(at) is "." | "'" | "’")
  if first == last or not is_plain { return none }
  Letters { text: sheet.text_of(inside), start: inside[0] }
}

// It may have accents, but a Greek letter is a symbol.
fn is_letter(glyph: Str) -> Bool {
  if glyph.size == 1 { return glyph[0].is_letter() }
  glyph.char_list().any(unicode.is_letter) and vocabulary.find(glyph) is none
}
