// What has to be true of any reading, even when nobody knows what the typist meant.
import ../audit { ink_of }
import ../formula { Node, Row }
import ../geometry { Position }
import ../reading/reader
import ../sheet { Sheet }
import ../vocabulary { Symbol }
import ../writing/mathml
import ../writing/speech
import ./listener { outline_of_sentence }
import ./mathml_outline { outline_of_markup }
import ./outline { as_heard }

const bracket_strokes = `()[]{}|/\⎛⎜⎝⎞⎟⎠⎡⎢⎣⎤⎥⎦│`

pub fn expect_sound_reading(page: Sheet) {
  row = reader.read_formula(page) catch problem {
    expect page.glyphs.has(problem.at)
    expect problem.reason is not :failed_audit
    return
  }

  sentence = speech.sentence(row)
  expect as_heard(outline_of_markup(mathml.write(row, sentence)))
    == as_heard("math< {outline_of_sentence(sentence.trim_suffix("."))} >")
  expect_true_to_page(row, page)
}

fn expect_true_to_page(row: [Node], page: Sheet) {
  for node in row {
    expect is_made_of(node, node.ink.map(at => page.at(at)).join(""))
    if node.form is :fraction(numerator, denominator) {
      bar = node.ink[0].line
      expect ink_of(numerator).all(at => at.line < bar)
        and ink_of(denominator).all(at => at.line > bar)
    }

    if node.form is :matrix(_, rows) and rows.size > 1 {
      expect_parted(rows, node.ink.filter(at => page.at(at) == ","))
    }

    for part in node.form.rows() { expect_true_to_page(part, page) }
  }
}

// A comma goes unshown just where it's between two entries of a row.
fn expect_parted(rows: [List<Row>], unshown: [Position]) {
  for comma in unshown {
    expect rows.any(entries => {
      inks = entries.map(entry => ink_of(entry))
      inks.any(ink => ink.any(at => at.line == comma.line and at.column < comma.column))
        and inks.any(
          ink => ink.any(at => at.line == comma.line)
            and ink.all(at => at.line != comma.line or at.column > comma.column)
        )
    })
  }

  for entries in rows {
    row = entries.flatten()
    for index in 1..row.size - 1 { expect not row[index].form.is_comma() }
  }
}

// The audit sees that some node has each character, but not that the node stands for it.
fn is_made_of(node: Node, typed: Str) -> Bool {
  match node.form {
    :symbol(symbol) | :operation(symbol, _, _) | :selection(symbol, _, _) => spells(typed, symbol)
    :scripted(_, _, _) => typed.is_empty()
    :fraction(_, _) => has_only(typed, "-−–—─")
    :root(_, _) => typed == "sqrt" or has_only(typed, `√∛\/_`)
    :group(_, _, _) | :matrix(_, [_]) => has_only(typed, bracket_strokes)
    :matrix(_, _) => has_only(typed.replace(",", ""), bracket_strokes)
  }
}

fn spells(typed: Str, symbol: Symbol) -> Bool {
  if typed.replace(" ", "") == symbol.shown.replace(" ", "") or vocabulary.find(typed) == symbol {
    return true
  }

  if symbol.class is :words {
    return typed.replace(" ", "") == "\"{symbol.shown.replace(" ", "")}\""
  }

  match symbol.shown {
    "−" => typed is "-" | "–" | "—" | "─"
    "≠" => typed == "!="
    "°" => typed == "o"
    "3" => typed.is_empty()  // It's part of a "∛".
    "∫" => has_only(typed, "/|⌠⎮⌡")
    "∑" => has_only(typed, `\/_-=>)`)
    else => false
  }
}

fn has_only(typed: Str, strokes: Str) -> Bool {
  not typed.is_empty() and typed.char_list().all(glyph => strokes.contains("{glyph}"))
}
