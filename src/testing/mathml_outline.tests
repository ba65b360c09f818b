// Reads MathML back into an outline, and panics unless it's well formed.
import ./outline { of_quotation, outline_of }

pub fn outline_of_markup(markup: Str) -> Text {
  if markup.char_list().any(glyph => Int(glyph) is 0..=31 | 0xfffe | 0xffff) {
    panic("a character isn't allowed in a line of XML")
  }

  var tags = markup.split('<').map(tag => "{tag}").reversed()
  if tags.pop() != "" { panic("there's text before the first element") }
  whole = element(edit tags)
  if not tags.is_empty() { panic("there's more than one element") }
  whole
}

table child_count(name: Str) -> Int? {
  "mfrac" or "mroot" or "msub" or "msup" or "munder" or "mover" => 2
  "msubsup" or "munderover"       => 3
  "mmultiscripts"                 => 6
  "math" or "msqrt" or "mtd"      => 1
  "mi" or "mn" or "mo" or "mtext" => 0
  else                            => none
}

// Each tag is followed by the text that comes after it. The next one is last in the list.
fn element(edit tags: List<Text>) -> Text {
  opening = tags.pop() else panic("an element is missing")
  (tag, some(text)) = opening.cut('>') else panic("a tag isn't finished")
  (name, attributes) = tag.trim_suffix("/").cut(' ')
  if attributes is some(all) { check_attributes(all) }
  if text.is_empty() == (child_count(name) == 0) { panic("some text is missing or out of place") }
  if tag == `mspace width="2em"/` { return "wide" }
  if tag.ends_with("/") { return "" }

  var children = List<Text>()
  while tags.last()?.starts_with("/") == false { children.push(element(edit tags)) }
  if tags.pop() != "/{name}>" { panic("an element isn't closed") }
  if child_count(name) is some(count) and count != children.size {
    panic("a part is missing or extra")
  }

  if child_count(name) == 0 {
    outline_of_leaf(name, text)
  } else {
    outline_of_parent(name, children)
  }
}

fn outline_of_parent(name: Str, children: [Text]) -> Text {
  if children is [left, entries, right] and entries.starts_with("mtable<") {
    return left + right + entries
  }

  parts = children.filter(child => not child.is_empty())
  if name == "mrow" { return parts.join(" ") }
  if parts.size != if name == "mmultiscripts" { 3 } else { children.size } {
    panic("a part is empty")
  }

  outline_of(name, parts)
}

fn outline_of_leaf(name: Str, text: Str) -> Text {
  if text.starts_with("&#xA0;....") { return "leader" }
  if name == "mtext" and not text.starts_with("&#xA0;") {
    of_quotation(decoded(text))
  } else {
    decoded(text)
  }
}

fn check_attributes(attributes: Str) {
  var rest = attributes, names = Set<Text>()
  while not rest.is_empty() {
    (name, some(after)) = rest.cut_text(`="`) else panic("an attribute has no value")
    (value, some(more)) = after.cut('"') else panic("a value isn't closed")
    if names.has(name) or not name.bytes.all(byte => byte.is_letter()) {
      panic("an attribute has a bad name")
    }

    names.add(name)
    _ = decoded(value)
    if more.is_empty() { return }
    rest = more.strip_prefix(" ") else panic("two attributes touch")
  }
}

table referent(name: Str) -> Str? {
  "lt"               => "<"
  "gt"               => ">"
  "amp"              => "&"
  "quot"             => "\""
  "#39"              => "'"
  "#xA0" or "#x2061" => ""
  else               => none
}

fn decoded(text: Str) -> Text {
  (before, some(after)) = text.cut('&') else return text
  (name, some(rest)) = after.cut(';') else panic("a reference isn't finished")
  before + (referent(name) else panic("a reference isn't known")) + decoded(rest)
}
