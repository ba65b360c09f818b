// A formula as a typist has laid it out, together with what it means.

// A line and a column. The baseline is line 0, and the first column is 0.
pub type Cell = (Int, Int)

// What a formula ends with, as far as that limits what can follow it.
pub type Ending = other | number | scripted_number | plain_name | drawn_sign

pub data Typed {
  cells: Map<Cell, Char> = Map(),
  top: Int = 0,
  bottom: Int = 0,
  width: Int = 0,
  outline: Text = "",
  ending: Ending = :other,
  is_list: Bool = false,  // It has a comma of its own, which would part it in a matrix.
  needs_room: Bool = false,  // It starts with a limit or the like, which could pass for a script.
  looks_like_rows: Bool = false,  // Between tall brackets, it could pass for a matrix.
  has_loose_script: Bool = false,  // Between tall brackets, a script may be reported as a row.
  is_fragile: Bool = false,  // NOTES.md allows it to be reported if it's in a script.
  may_be_ambiguous: Bool = false,  // NOTES.md allows it to be reported.
}

pub fn plain(text: Str, shown: Str? = none) -> Typed {
  var typed = Typed { outline: shown else text }
  for column, glyph in text.char_list() { typed.strike((0, column), glyph) }
  typed
}

// An operator's word is typed as these letters where it's a whole subscript, so that a test can
// tell it from the same word elsewhere.
pub const stand_ins: List<(Text, Text)> = [
  ("QAX", "max"),
  ("QIN", "min"),
  ("QIM", "lim"),
  ("QUM", "sum"),
  ("QROD", "prod"),
  ("QNT", "int"),
]

pub fn with_words(take lettered: Text) -> Text {
  for (letters, word) in stand_ins { lettered = lettered.replace(letters, word) }
  lettered
}

pub fn Typed.page(self) -> Text { with_words(@lettered_page()) }

pub fn Typed.lettered_page(self) -> Text {
  List
    .filled_by(
      @height(),
      down => List.filled_by(@width, column => "{@at((@top + down, column))}").join(""),
    )
    .join("\n")
}

pub fn Typed.may_be_reported(self) -> Bool {
  // A "√" may take the roof of a sign in the next column, or the top of a drawn sigma.
  @may_be_ambiguous or @cells.any((sign, glyph) => glyph == '√' and @has_rival_roof(sign))
}

fn Typed.has_rival_roof(self, sign: Cell) -> Bool {
  @cells.any((cell, glyph) => {
    is_sigma = glyph == '\\' and @at((cell.0 - 1, cell.1)) == '_'
    (is_sigma and cell.1 == sign.1) or ((is_sigma or glyph == '√') and cell.1 == sign.1 + 1)
  })
}

pub fn Typed.height(self) -> Int { @bottom - @top + 1 }
pub fn Typed.at(self, cell: Cell) -> Char { @cells.get(cell) else ' ' }

pub fn Typed.strike(edit self, cell: Cell, glyph: Char) {
  if @cells.has(cell) { panic("a character was typed over") }
  @cells[cell] = glyph
  @top = min(@top, cell.0)
  @bottom = max(@bottom, cell.0)
  @width = max(@width, cell.1 + 1)
}

pub fn Typed.has_room_for(self, part: Typed, down: Int, right: Int) -> Bool {
  not part.cells.any((cell, _) => @cells.has((cell.0 + down, cell.1 + right)))
}

pub fn Typed.put(edit self, part: Typed, down: Int, right: Int) {
  for (line, column), glyph in part.cells { @strike((line + down, column + right), glyph) }
  if part.looks_like_rows { @looks_like_rows = true }
  if part.has_loose_script { @has_loose_script = true }
  if part.is_fragile { @is_fragile = true }
  if part.may_be_ambiguous { @may_be_ambiguous = true }
}

pub fn Typed.put_above(edit self, part: Typed, line: Int, right: Int) {
  @put(part, line - 1 - part.bottom, right)
}

pub fn Typed.put_below(edit self, part: Typed, line: Int, right: Int) {
  @put(part, line + 1 - part.top, right)
}

// Goes on along the baseline. It leaves a space anyway if two characters would run together.
pub fn Typed.then(edit self, space: Int, next: Typed) {
  @put(next, 0, @width + if space == 0 and not @may_touch(next) { 1 } else { space })
  @outline += " {next.outline}"
  @ending = next.ending
}

// Whether `next` can be a factor or an argument, with that much space before it.
pub fn Typed.may_precede(self, space: Int, next: Typed) -> Bool {
  // With no sign between two matrices, only their heights show that they share a line.
  is_staggered = (@top - next.top) * (@bottom - next.bottom) > 0
  if is_staggered and @outline.contains("mtable") and next.outline.contains("mtable") {
    return false
  }

  if space >= 3 { return true }
  if @ending is :plain_name or (@ending is :number and next.at((0, 0)).is_digit()) { return false }

  // Between two numbers, "min" would be a plain name.
  if @ending is :number | :scripted_number
      and next.outline.starts_with("min ")
      and next.at((0, 4)).is_digit() {
    return false
  }

  if space == 0 { return @may_touch(next) }
  space == 2 or not next.needs_room or not (@ending is :drawn_sign or @has_loose_end(next))
}

// A script may run on over one space, into an overhanging index or a term for its last word.
fn Typed.has_loose_end(self, next: Typed) -> Bool {
  @cells.any((cell, _) => {
    word = [3, 2, 1].map(back => "{@at((cell.0, @width - back))}").join("")
    cell.0 != 0
      and cell.1 == @width - 1
      and (word is "max" | "min" or next.outline.starts_with("mfrac"))
  })
}

pub fn Typed.may_touch(self, next: Typed) -> Bool {
  if next.needs_room { return false }

  // What touches a matrix's corner is its script.
  if @outline.contains("mtable") and [-1, 1].any(line => @at((line, @width - 1)) == ' ') {
    return false
  }

  // An exponent would be the total of a selection.
  if next.at((0, 0)) is 'C' | 'P' and next.at((1, 1)) != ' ' and @at((-1, @width - 1)) != ' ' {
    return false
  }

  next.cells.all((cell, glyph) => {
    if cell.1 > 0 { return true }

    // What ends at a root sign's corner is its index.
    is_root = glyph is '√' | '∛' | '\\' or next.starts_with_root()
    not run_together(@at((cell.0, @width - 1)), glyph)
      and not (is_root and @at((cell.0 - 1, @width - 1)) != ' ')
  })
}

pub fn Typed.starts_with_root(self) -> Bool { @outline.cut('<').0 is "msqrt" | "mroot" }

fn run_together(left: Char, right: Char) -> Bool {
  if left is 'a'..='z' | 'A'..='Z' { return right is 'a'..='z' | 'A'..='Z' }
  ["0123456789.,", `-−–—─+/\<=>~!|`, "_"].any(
    family => family.contains("{left}") and family.contains("{right}")
  )
}
