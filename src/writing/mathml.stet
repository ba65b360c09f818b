// Writes a formula as presentation MathML, which can go into an EPUB page as it is.
import ../formula { Form, Node, Row }
import ../pages/sentences { Inline, Sentence }
import ../vocabulary { Symbol }
import ./speech
import ./xml { Writer, escaped }
import ./xml_reading { is_balanced, is_name, read, visible }

table Display | attribute: Str {
  block       | ` display="block"`
  inline      | ` display="inline"`
}

// `sentence` becomes the alttext, for reading systems that can't speak MathML.
pub fn write(formula: [Node], sentence: Str) -> Text {
  claim is_balanced(result)

  // Between its tags, the text has each of the formula's symbols once, and nothing else.
  claim read(result).texts == printed(formula)

  var out = opened(sentence)
  add_row(edit out, formula)
  out.close("math")
  out.text
}

pub fn write_paragraph(sentence: Sentence) -> Text {
  claim is_balanced(result)

  // It has the sentence's text and each formula's symbols once, in order, and nothing else.
  claim read(result).texts
    == sentence.inlines.flat_map(each => printed_inline(each))
      + visible(sentence.ending.html_escaped())

  var out = Writer()
  out.open("p")
  spec start = out
  for index, inline in sentence.inlines {
    invariant out.has_added(start, sentence.inlines[..index].flat_map(done => printed_inline(done)))

    add_inline(edit out, inline)
  }

  out.close("p", before: escaped(sentence.ending))
  out.text
}

// Holds the place of a formula that couldn't be read.
pub fn write_error(sentence: Str) -> Text {
  claim is_balanced(result)

  var out = opened(sentence)
  out.open("merror")
  out.add_leaf("mtext", escaped(sentence))
  out.close("merror")
  out.close("math")
  out.text
}

// The symbols and brackets of a row, in the order that MathML wants them.
pub spec fn printed(row: [Node]) -> [List<u8>] { row.flat_map(node => printed_form(node.form)) }

spec fn printed_form(form: Form) -> [List<u8>] {
  match form {
    :symbol(symbol) => printed_symbol(symbol)
    :scripted(base, subscript, exponent) => printed(base) + printed(subscript) + printed(exponent)
    :fraction(numerator, denominator) => printed(numerator) + printed(denominator)
    :root(index, radicand) => printed(radicand) + printed(index)
    :operation(sign, lower, upper) => printed_symbol(sign) + printed(lower) + printed(upper)
    :selection(letter, total, chosen) => printed_symbol(letter) + printed(chosen) + printed(total)
    :group(left, inside, right) => visible(left.opener) + printed(inside) + visible(right.closer)
    :matrix(fence, rows) => visible(fence.opener)
      + rows.flat_map(entries => printed_entries(entries))
      + visible(fence.closer)
  }
}

spec fn printed_inline(inline: Inline) -> [List<u8>] {
  visible(inline.before.html_escaped()) + printed(inline.formula)
}

spec fn printed_entries(entries: [Row]) -> [List<u8>] { entries.flat_map(entry => printed(entry)) }

spec fn printed_symbol(symbol: Symbol) -> [List<u8>] {
  match symbol.class {
    :space => []
    :connective => visible("&#xA0;".bytes + symbol.shown.html_escaped() + "&#xA0;".bytes)
    else => visible(symbol.shown.html_escaped())
  }
}

fn opened(sentence: Str) -> Writer {
  claim result.unclosed() == ["math".bytes] and result.texts() == []

  var out = Writer()
  open_math(edit out, :block, sentence)
  out
}

fn open_math(edit out: Writer, display: Display, sentence: Str, before: Str = "") {
  claim out.unclosed() == (old out).unclosed() + ["math".bytes]
  claim out.texts() == (old out).texts() + visible(before.html_escaped())

  attributes = ` xmlns="http://www.w3.org/1998/Math/MathML"`
    + display.attribute
    + ` alttext="`
    + escaped(sentence)
    + `"`
  out.open("math", attributes, escaped(before))
}

fn add_inline(edit out: Writer, inline: Inline) {
  claim out.has_added(old out, printed_inline(inline))

  open_math(edit out, :inline, speech.sentence(inline.formula), inline.before)
  add_row(edit out, inline.formula)
  out.close("math")
}

// A row always becomes one element, since MathML tells a structure's parts by their order.
fn add_row(edit out: Writer, row: [Node]) {
  claim out.has_added(old out, printed(row))

  if row.size != 1 { out.open("mrow") }
  spec start = out
  for index, node in row {
    invariant out.has_added(start, printed(row[..index]))

    follows_term = index > 0 and row[index - 1].form.ends_term()
    if follows_term and needs_space(row[index - 1].form, node.form) {
      out.add_empty("mspace", ` width="0.167em"`)
    }

    add_form(edit out, node.form, follows_term)
    if node.form.class() == :function and row.get(index + 1)?.form.starts_term() == true {
      out.add_leaf("mo", "&#x2061;", ` rspace="0.167em"`)
    }
  }

  if row.size != 1 { out.close("mrow") }
}

// Names of several letters would otherwise run into the terms beside them.
fn needs_space(left: Form, right: Form) -> Bool {
  right.class() is some(:function | :name | :words)
    or (left.class() is some(:name | :words) and right.starts_term())
}

fn add_form(edit out: Writer, form: Form, follows_term: Bool) {
  claim out.has_added(old out, printed_form(form))

  match form {
    :symbol(symbol) => add_symbol(edit out, symbol, follows_term)
    :scripted(base, subscript, exponent) =>
      add_scripted(edit out, :beside, base, subscript, exponent)
    :fraction(numerator, denominator) => add_element(edit out, "mfrac", [numerator, denominator])
    :root([], radicand) => add_element(edit out, "msqrt", [radicand])
    :root(index, radicand) => add_element(edit out, "mroot", [radicand, index])
    :operation(symbol, lower, upper) => {
      style = if symbol.class is :integral { ScriptStyle.beside } else { :stacked }
      add_scripted(edit out, style, [Node { form: :symbol(symbol), ink: [] }], lower, upper)
    }
    :selection(letter, total, chosen) => add_selection(edit out, letter, total, chosen)
    :group(left, inside, right) => {
      out.open("mrow")
      out.add_leaf("mo", left.opener)
      add_row(edit out, inside)
      out.add_leaf("mo", right.closer)
      out.close("mrow")
    }
    :matrix(fence, rows) => {
      out.open("mrow")
      out.add_leaf("mo", fence.opener)
      add_table(edit out, rows)
      out.add_leaf("mo", fence.closer)
      out.close("mrow")
    }
  }
}

table ScriptStyle | lower: Str | upper: Str | both: Str {
  beside          | "msub"     | "msup"     | "msubsup"
  stacked         | "munder"   | "mover"    | "munderover"
}

fn add_scripted(edit out: Writer, style: ScriptStyle, base: [Node], lower: [Node], upper: [Node]) {
  claim out.has_added(old out, printed(base) + printed(lower) + printed(upper))

  match (lower.is_empty(), upper.is_empty()) {
    (true, true) => add_row(edit out, base)
    (false, true) => add_element(edit out, style.lower, [base, lower])
    (true, false) => add_element(edit out, style.upper, [base, upper])
    (false, false) => add_element(edit out, style.both, [base, lower, upper])
  }
}

fn add_selection(edit out: Writer, letter: Symbol, total: [Node], chosen: [Node]) {
  claim out.has_added(old out, printed_symbol(letter) + printed(chosen) + printed(total))

  out.open("mmultiscripts")
  add_symbol(edit out, letter, follows_term: false)
  add_row(edit out, chosen)
  out.add_empty("mrow")
  out.add_empty("mprescripts")
  out.add_empty("mrow")
  add_row(edit out, total)
  out.close("mmultiscripts")
}

fn add_table(edit out: Writer, rows: [List<Row>]) {
  claim out.has_added(old out, rows.flat_map(entries => printed_entries(entries)))

  out.open("mtable")
  spec start = out
  for index, entries in rows {
    invariant out.has_added(start, rows[..index].flat_map(done => printed_entries(done)))

    add_table_row(edit out, entries)
  }

  out.close("mtable")
}

fn add_table_row(edit out: Writer, entries: [Row]) {
  claim out.has_added(old out, printed_entries(entries))

  out.open("mtr")
  spec start = out
  for index, entry in entries {
    invariant out.has_added(start, printed_entries(entries[..index]))

    add_element(edit out, "mtd", [entry])
  }

  out.close("mtr")
}

fn add_element(edit out: Writer, tag: Str, parts: [[Node]]) {
  proved require is_name(tag)
  claim out.has_added(old out, parts.flat_map(part => printed(part)))

  out.open(tag)
  spec start = out
  for index, part in parts {
    invariant out.has_added(start, parts[..index].flat_map(done => printed(done)))

    add_row(edit out, part)
  }

  out.close(tag)
}

fn add_symbol(edit out: Writer, symbol: Symbol, follows_term: Bool) {
  claim out.has_added(old out, printed_symbol(symbol))

  text = escaped(symbol.shown)
  match symbol.class {
    :number => out.add_leaf("mn", text)
    :letter | :name | :function => out.add_leaf("mi", text)
    :words => out.add_leaf("mtext", text)
    :connective => out.add_leaf("mtext", "&#xA0;{text}&#xA0;")
    :space => out.add_empty("mspace", ` width="2em"`)
    :sign if not follows_term => out.add_leaf("mo", text, ` form="prefix"`)
    :postfix => out.add_leaf("mo", text, ` form="postfix"`)
    :limit => out.add_leaf("mo", text, ` lspace="0" rspace="0.167em"`)
    :sign | :operator | :relation | :punctuation | :series | :integral => out.add_leaf("mo", text)
  }
}
