import server/scenarios
import ./testing/command { expect_output }
import ./testing/helpers { said }

fn listed(notes: Str) -> Text {
  split(notes)
    .map(sheet => sheet.glyphs.map((at, glyph) => "{glyph}@{at.line}:{at.column}").join(" "))
    .join(" / ")
}

test "blank lines separate formulas" {
  expect listed("") == ""
  expect listed("\n 2\nx\n \t\n\u{c}\ny") == "2@2:2 x@3:1 / y@6:1"
}

test "columns are counted as they look on the page" {
  expect listed("a\tb\t\tc") == "a@1:1 b@1:9 c@1:25"
  expect listed("π\u{a0}e\u{323}\u{301}x") == "π@1:1 e\u{323}\u{301}@1:3 x@1:4"
  expect listed("\u{feff}a\r\nb\r\n") == "a@1:1 b@2:1"
}

test "an invisible character isn't lost" { expect listed("\u{1}a") == "\u{1}@1:1 a@1:2" }

test "splitting the notes loses nothing but white space, and repeats nothing" (notes: Text) {
  typed = split(notes).flat_map(sheet => sheet.glyphs.keys().sorted().map(at => "{sheet.at(at)}"))
  expect without_spaces(typed.join("")) == without_spaces(notes)
}

// A byte order mark isn't a symbol either.
fn without_spaces(text: Str) -> List<Char> {
  text.char_list().filter(glyph => Int(glyph) != 0xfeff and not unicode.trim("{glyph}").is_empty())
}

test "lines that end in a bare carriage return aren't run together" {
  expect said(each("1\r-\r2\r", "1\r\r2\r"))
    == "1:2: this kind of line or page break isn't read: replace it with a newline"
}

const white_space: List<Text> = List
  .filled_by(0x3001, code => Char.of(u32(code)))
  .filter_map(found => found.map(glyph => "{glyph}"))
  .filter(glyph => unicode.trim(glyph).is_empty())

test "no white space lets two characters touch" {
  [only] = split("a{each(white_space)}b") else panic("expected one formula")
  expect only.at(Position { line: 1, column: 2 }) != "b"
}

test "a break at either end of a line changes nothing" {
  mark: Str = each("\r", "\u{b}", "\u{c}", "\u{85}", "\u{2028}", "\u{2029}")
  expect said("  {mark} 2{mark} \r\n{mark}x{mark}") == "x squared"
}

test "notes may have tabs, and lines that end with CR LF" with scenarios {
  notes = "\t2\r\ny = 3 +x\r\n \t\r\na <= b\r"
  output = """
    y equals 3 plus x squared.
    a is at most b.
    """
  expect_output("--format speech", notes, output)
}
