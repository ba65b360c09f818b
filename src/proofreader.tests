// What has to be true of any reading, even when nobody knows what the typist meant.
import ./audit { ink_of }
import ./formula { Node }
import ./listener { outline_of_sentence }
import ./mathml
import ./mathml_outline { outline_of_markup }
import ./outline { as_heard }
import ./reader
import ./sheet { Sheet }
import ./speech
import ./vocabulary { Symbol }

pub fn expect_sound_reading(page: Sheet) {
  row = reader.read_formula(page) catch problem {
    expect page.glyphs.has(problem.at)
    expect problem.reason is not :failed_audit
    return
  }

  sentence = speech.sentence(row)
  expect as_heard(outline_of_markup(mathml.write(row, sentence)))
    == as_heard("math< {outline_of_sentence(sentence.trim_suffix("."))} >")
  expect_true_to_page(row, page)
}

fn expect_true_to_page(row: [Node], page: Sheet) {
  for node in row {
    expect is_made_of(node, node.ink.map(at => page.at(at)).join(""))
    if node.form is :fraction(numerator, denominator) {
      bar = node.ink[0].line
      expect ink_of(numerator).all(at => at.line < bar)
        and ink_of(denominator).all(at => at.line > bar)
    }

    for part in node.form.rows() { expect_true_to_page(part, page) }
  }
}

// The audit sees that some node has each character, but not that the node stands for it.
fn is_made_of(node: Node, typed: Str) -> Bool {
  match node.form {
    :symbol(symbol) | :operation(symbol, _, _) | :selection(symbol, _, _) => spells(typed, symbol)
    :scripted(_, _, _) => typed.is_empty()
    :fraction(_, _) => has_only(typed, "-−–—─")
    :root(_, _) => typed == "sqrt" or has_only(typed, `√∛\/_`)
    :group(_, _, _) | :matrix(_, _) => has_only(typed, `()[]{}|/\⎛⎜⎝⎞⎟⎠⎡⎢⎣⎤⎥⎦│`)
  }
}

fn spells(typed: Str, symbol: Symbol) -> Bool {
  if typed.replace(" ", "") == symbol.shown.replace(" ", "") or vocabulary.find(typed) == symbol {
    return true
  }

  if symbol.class is :words {
    return typed.replace(" ", "") == "\"{symbol.shown.replace(" ", "")}\""
  }

  match symbol.shown {
    "−" => typed is "-" | "–" | "—" | "─"
    "≠" => typed == "!="
    "°" => typed == "o"
    "3" => typed.is_empty()  // It's part of a "∛".
    "∫" => has_only(typed, "/|⌠⎮⌡")
    "∑" => has_only(typed, `\/_-=>)`)
    else => false
  }
}

fn has_only(typed: Str, strokes: Str) -> Bool {
  not typed.is_empty() and typed.char_list().all(glyph => strokes.contains("{glyph}"))
}
