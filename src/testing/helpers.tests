import ../pages/block { Block }
import ../pages/page
import ../reading/reader
import ../sheet
import ../writing/mathml
import ../writing/speech

// The sentence for one formula without its full stop, or else the report on it.
pub fn said(typed: Str) -> Text {
  [only] = sheet.split(typed) else panic("expected one formula")
  formula = reader.read_formula(only) catch problem { return problem.report() }

  speech.sentence(formula).trim_suffix(".")
}

// The MathML for one formula, without the <math> around it.
pub fn markup(typed: Str) -> Text {
  whole = mathml.write(reader.read_formula(sheet.split(typed)[0]), "")
  (whole.cut('>').1 else panic("expected a tag")).trim_suffix("</math>")
}

pub fn block_of(typed: Str) -> Block {
  [only] = sheet.split(typed) else panic("expected one block")
  Block(only)
}

// The speech for one block of a page, or else the report on it.
pub fn page_said(typed: Str) -> Text {
  passages = page.read_block(block_of(typed)) catch problem { return problem.report() }

  lines = passages.map(passage => match passage {
    :formula(formula) => speech.sentence(formula)
    :sentence(sentence) => speech.paragraph(sentence)
  })

  lines.join("\n")
}
