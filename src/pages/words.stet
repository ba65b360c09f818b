// Tells the words on a line from its mathematics.
import unicode
import ../geometry { Area, Position }
import ../problem { Problem }
import ../reading/fractions
import ../reading/region { Region }
import ../reading/tokens
import ../sheet { Sheet }
import ../vocabulary

const short_words: List<Text> = ["let", "the", "so", "is", "of", "to", "we", "but", "now", "put"]
const punctuation = `.,;:!?…()[]{}'"‘’“”`

// What's typed from one space to the next. A space in a quotation doesn't end it.
pub data Chunk {
  ink: List<Position>,
  area: Area,
  sure: Letters?,  // what makes it a sure word
}

pub fn Chunk.is_sure(self) -> Bool { @sure is not none }

pub data Letters { text: Text, start: Position }

pub fn Letters.are_capitals(self) -> Bool { @text == @text.upper_ascii() }
pub fn Letters.as_unknown(self) -> Problem { Problem { at: @start, reason: :unknown_word(@text) } }

// `line` is all that's typed on one line, from left to right.
pub fn chunks(sheet: Sheet, line: [Position]) -> List<Chunk> {
  last_quote = line.find_last_where(at => sheet.at(at) == "\"")
  var found = List<Chunk>(), start = 0, unquoted = List<Position>(), is_quoted = false
  for index, at in line {
    if not is_quoted { unquoted.push(at) }
    if sheet.at(at) == "\"" { is_quoted = not is_quoted and index != last_quote }
    if is_quoted or line.get(index + 1)?.column == sheet.area_of([at]).right { continue }

    ink = line[start..index + 1]
    found.push(Chunk { ink, area: sheet.area_of(ink), sure: sure_letters(sheet, unquoted) })
    unquoted.clear()
    start = index + 1
  }

  found
}

fn sure_letters(sheet: Sheet, unquoted: [Position]) -> Letters? {
  for run in unquoted.split_where(at => not is_letter(sheet.at(at))) {
    if run.size <= tokens.longest_product { continue }
    letters = Letters { text: sheet.text_of(run), start: run[0] }
    if letters.are_capitals() or run.any(at => tokens.is_unknown(sheet, at)) { return letters }
  }

  short = try letters_alone(sheet, unquoted)
  is_listed = short.text is "If" | "For"
    or short_words.any(
      word => short.text == word or short.text == word[..1].upper_ascii() + word[1..]
    )
  if is_listed { short } else { none }
}

// The words among the chunks of a sentence's main line. `skimmed` has the pieces of its row.
pub fn in_sentence(row: Sheet, skimmed: Region, line: [Chunk]) -> List<Chunk> {
  var found = List<Chunk>()
  for index, chunk in line {
    is_word = chunk.is_sure()
      or (letters_alone(row, chunk.ink) is some(letters)
        and not is_symbol(skimmed, letters)
        and not has_exponent_or_limits(row, skimmed, letters)
        and not [index - 1, index + 1].any(
          at => line.get(at) is some(next) and is_sign(skimmed, next)
        ))
    if is_word { found.push(chunk) }
  }

  found
}

// A function, "lim" or a name such as "pi", or else in a quotation, a root or tall brackets.
fn is_symbol(skimmed: Region, letters: Letters) -> Bool {
  piece = skimmed.piece_at(letters.start) else return false
  piece.kind is :root_sign(_) | :radical(_) | :tall_brackets(_)
    or piece.shown() == "lim"
    or (piece.class() is some(:function | :letter | :words) and piece.ink.size > 1)
}

fn has_exponent_or_limits(row: Sheet, skimmed: Region, letters: Letters) -> Bool {
  area = Area(letters.start, unicode.display_width(letters.text))
  above = Area { ..area, top: row.first_line - 1, bottom: area.top }
  below = Area { ..area, right: area.right + 1 }.on_line(area.bottom)
  skimmed.has_material(Area { ..above, left: area.right, right: area.right + 1 })
    or (skimmed.has_material(above) and skimmed.has_material(below))
}

// Whether the chunk is just an operator or a relation.
pub fn is_sign(skimmed: Region, chunk: Chunk) -> Bool {
  piece = skimmed.pieces.first_where(each => each.area == chunk.area) else return false
  if piece.kind is :dashes {
    piece.ink.size <= fractions.most_minus_signs and not fractions.is_bar(skimmed, piece)
  } else {
    piece.class() is some(:sign | :operator | :relation)
  }
}

// Two or more letters with nothing but punctuation, as in "(cm)," or "i.e." or "it's".
fn letters_alone(sheet: Sheet, unquoted: [Position]) -> Letters? {
  first = try unquoted.find_where(at => not punctuation.contains(sheet.at(at)))
  last = try unquoted.find_last_where(at => not punctuation.contains(sheet.at(at)))
  inside = unquoted[first..last + 1]
  is_plain = inside.all(at => is_letter(sheet.at(at)) or sheet.at(at) is "." | "'" | "’")
  if first == last or not is_plain { return none }
  Letters { text: sheet.text_of(inside), start: inside[0] }
}

// It may have accents, but a Greek letter is a symbol.
fn is_letter(glyph: Str) -> Bool {
  if glyph.size == 1 { return glyph[0].is_letter() }
  glyph.char_list().any(unicode.is_letter) and vocabulary.find(glyph) is none
}
