// Writes a formula as presentation MathML, which can go into an EPUB page as it is.
import ./formula { Form, Node }
import ./vocabulary { Symbol }

const thin_space = `<mspace width="0.167em"/>`
const applied_to = `<mo rspace="0.167em">&#x2061;</mo>`

// `sentence` becomes the alttext, for reading systems that can't speak MathML.
pub fn write(formula: [Node], sentence: Str) -> Text {
  var out = opening_tag(sentence)
  add_row(edit out, formula)
  out + "</math>"
}

// Holds the place of a formula that couldn't be read.
pub fn write_error(sentence: Str) -> Text {
  "{opening_tag(sentence)}<merror><mtext>{escaped(sentence)}</mtext></merror></math>"
}

fn opening_tag(sentence: Str) -> Text {
  `<math xmlns="http://www.w3.org/1998/Math/MathML" display="block" alttext="`
    + escaped(sentence)
    + `">`
}

fn escaped(text: Str) -> Text {
  // Nothing that's typed can act as markup, and escaping loses none of it.
  claim has_no_markup(result)
  claim text.has(0) or result.html_decoded() == some(text)

  var out = ""
  out.add_html_escaped(text)
  out
}

// A row always becomes one element, since MathML tells a structure's parts by their order.
fn add_row(edit out: Text, row: [Node]) {
  if row.size != 1 { out += "<mrow>" }
  for index, node in row {
    follows_term = index > 0 and row[index - 1].form.ends_term()
    if follows_term and needs_space(row[index - 1].form, node.form) { out += thin_space }
    add_form(edit out, node.form, follows_term)
    if node.form.class() == :function and row.get(index + 1)?.form.starts_term() == true {
      out += applied_to
    }
  }

  if row.size != 1 { out += "</mrow>" }
}

// Names of several letters would otherwise run into the terms beside them.
fn needs_space(left: Form, right: Form) -> Bool {
  right.class() is some(:function | :name | :words)
    or (left.class() is some(:name | :words) and right.starts_term())
}

fn add_form(edit out: Text, form: Form, follows_term: Bool) {
  match form {
    :symbol(symbol) => out += symbol_element(symbol, follows_term)
    :scripted(base, subscript, exponent) =>
      add_scripted(edit out, :beside, base, subscript, exponent)
    :fraction(numerator, denominator) => add_element(edit out, "mfrac", [numerator, denominator])
    :root([], radicand) => add_element(edit out, "msqrt", [radicand])
    :root(index, radicand) => add_element(edit out, "mroot", [radicand, index])
    :operation(symbol, lower, upper) => {
      style = if symbol.class is :integral { ScriptStyle.beside } else { :stacked }
      add_scripted(edit out, style, [Node { form: :symbol(symbol), ink: [] }], lower, upper)
    }
    :selection(letter, total, chosen) => {
      out += "<mmultiscripts>{symbol_element(letter, follows_term)}"
      add_row(edit out, chosen)
      out += "<mrow/><mprescripts/><mrow/>"
      add_row(edit out, total)
      out += "</mmultiscripts>"
    }
    :group(left, inside, right) => {
      out += "<mrow><mo>{left.opener}</mo>"
      add_row(edit out, inside)
      out += "<mo>{right.closer}</mo></mrow>"
    }
    :matrix(fence, rows) => {
      out += "<mrow><mo>{fence.opener}</mo><mtable>"
      for entries in rows {
        out += "<mtr>"
        for entry in entries { add_element(edit out, "mtd", [entry]) }
        out += "</mtr>"
      }

      out += "</mtable><mo>{fence.closer}</mo></mrow>"
    }
  }
}

table ScriptStyle | lower: Str | upper: Str | both: Str {
  beside          | "msub"     | "msup"     | "msubsup"
  stacked         | "munder"   | "mover"    | "munderover"
}

fn add_scripted(edit out: Text, style: ScriptStyle, base: [Node], lower: [Node], upper: [Node]) {
  match (lower.is_empty(), upper.is_empty()) {
    (true, true) => add_row(edit out, base)
    (false, true) => add_element(edit out, style.lower, [base, lower])
    (true, false) => add_element(edit out, style.upper, [base, upper])
    (false, false) => add_element(edit out, style.both, [base, lower, upper])
  }
}

fn add_element(edit out: Text, tag: Str, parts: [[Node]]) {
  out += "<{tag}>"
  for part in parts { add_row(edit out, part) }
  out += "</{tag}>"
}

fn symbol_element(symbol: Symbol, follows_term: Bool) -> Text {
  text = escaped(symbol.shown)
  match symbol.class {
    :number => "<mn>{text}</mn>"
    :letter | :name | :function => "<mi>{text}</mi>"
    :words => "<mtext>{text}</mtext>"
    :connective => "<mtext>&#xA0;{text}&#xA0;</mtext>"
    :space => `<mspace width="2em"/>`
    :sign if not follows_term => "<mo form=\"prefix\">{text}</mo>"
    :postfix => "<mo form=\"postfix\">{text}</mo>"
    :limit => "<mo lspace=\"0\" rspace=\"0.167em\">{text}</mo>"
    :sign | :operator | :relation | :punctuation | :series | :integral => "<mo>{text}</mo>"
  }
}
