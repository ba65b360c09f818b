// An operator's word that's a whole subscript has to be read just as letters are in its place.
import random { Rng }
import ../audit { ink_of }
import ../formula { Node }
import ../sheet { Sheet, split }
import ../testing/layout { stand_ins, with_words }
import ../testing/mathml_outline { outline_of_markup }
import ../testing/typist
import ../writing/mathml
import ./reader

// If either version has them all as whole subscripts, the other has the same structure.
fn expect_same_as_letters(lettered: Str) {
  [with_letters] = split(lettered) else return
  count = stand_ins.sum(((letters, _)) => lettered.count(letters))
  rows = [with_letters, split(with_words(lettered))[0]].map(
    page => reader.read_formula(page) catch _ { [] }
  )
  if rows.any(row => whole_subscripts(row, with_letters) == count) {
    expect (lettered, outline_with_words(rows[1])) == (lettered, outline_with_words(rows[0]))
  }
}

fn whole_subscripts(row: [Node], lettered: Sheet) -> Int {
  row.sum(node => {
    inside = node.form.rows().sum(part => whole_subscripts(part, lettered))
    :scripted(_, lower, _) | :selection(_, _, lower) = node.form else return inside
    typed = ink_of(lower).map(at => lettered.at(at)).join("")
    inside + stand_ins.count(((letters, _)) => letters == typed)
  })
}

fn outline_with_words(row: [Node]) -> Text {
  if row.is_empty() { return "reported" }
  var outline = outline_of_markup(mathml.write(row, ""))
  for (letters, word) in stand_ins {
    outline = outline.replace(letters.char_list().map(letter => "{letter}").join(" "), word)
  }

  outline
}

// Moves lines sideways and closes up spaces, so that a subscript meets neighbors that the typist
// would avoid.
fn cramped(edit rng: Rng, page: Str) -> Text {
  page.lines()
    .map(line => match rng.below(10) {
      0 => "{line}"
      1 => "  {line}"
      2 => " {line.replace("   ", "  ")}"
      else => " {line}"
    })
    .join("\n")
}

test "a cramped formula is read the same with words and with letters" (seed: Int) {
  var rng = random.new(seed)
  for _ in 0..100 {
    page = typist.formula(edit rng, 2).lettered_page()
    if page != with_words(page) { expect_same_as_letters(cramped(edit rng, page)) }
  }
}

test "a subscript is read the same with words and with letters, wherever its neighbor stands" {
  fence: Str = each("  ", "[]")
  neighbor: Str = each("y", "2", "=", "-y", "y z", "min", "max y", "∑ y", "√y", "(y)")
  for (letters, _) in stand_ins {
    for start in ["\nx\n {letters}\n", " 2\nx\n {letters}\ny", "n\n C\n  {letters}\n"] {
      lines = start.split('\n').map(line => "{line}")
      for index, line in lines {
        // After a word, it takes a space to start another.
        first = line.size + if index == 2 { 1 } else { 0 }
        for column in first..9 {
          var page = copy lines
          page[index] = line.pad_end(column) + neighbor
          expect_same_as_letters(
            page.map(text => fence[..1] + text.pad_end(14) + fence[1..]).join("\n")
          )
        }
      }
    }
  }
}

test "the layouts that once differed are read the same with words and with letters" {
  expect_same_as_letters(
    each(
      "n\n C min\n  QIM",
      "(x   )\n( QAX)\n(=x  )",
      "[ x    ]\n[  QUM ]\n[  y   ]",
      " -\nx\n QROD\nΠx",
      " max x\nx  = .5\n QROD",
      "   max x\n(,] =\n   QROD",
      "x     ( x)\n x*   (  )\n  QROD(  )\n      (x )",
      "x\n------\n   max x            1\nmin     P   = min   -\n  x      QIM min    x",
    )
  )
}

test "a lone word under a formula is reported wherever letters are" {
  (letters, _) = each(stand_ins)
  above: Str = each("  E", "y = 2E", "   2\n  E + 1", "     1\ny = -----\n     E")
  lettered = "{above}\n{" ".repeat(each(0..9))}{letters}"
  outlines = [lettered, with_words(lettered)].map(
    page => outline_with_words(reader.read_formula(split(page)[0]) catch _ { [] })
  )
  if outlines[0] == "reported" { expect outlines[1] == "reported" }
}

test "a term is read the same with words and with letters, however often it's repeated" {
  term: Str = each(
    "( n + 100    2   )\n(  sum      v    )\n( k = 100    QNT )",
    "n + 100    2\n sum      v\nk = 100    QROD",
    "n - 1  2\n sum  v\nk = 0  QAX",
    "n\n C min\n  QIM",
  )
  count = each(1..=12)
  lines = List.filled_by(3, line => {
    sign = if line == 1 { " + " } else { "   " }
    (sign + term.lines()[line].pad_end(18)).repeat(count)
  })

  expect_same_as_letters(lines.join("\n"))
}
