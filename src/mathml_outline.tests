// Reads MathML back into an outline, and panics unless it's well formed.
import ./typist { outline_of }

pub fn outline_of_markup(markup: Str) -> Text {
  var tags = markup.split('<').map(tag => "{tag}").reversed()
  if tags.pop() != "" { panic("there's text before the first element") }
  outline = element(edit tags)
  if not tags.is_empty() { panic("there's more than one element") }
  outline
}

table child_count(name: Str) -> Int? {
  "mfrac" or "mroot" or "msub" or "msup" or "munder" or "mover" => 2
  "msubsup" or "munderover"       => 3
  "mmultiscripts"                 => 6
  "mi" or "mn" or "mo" or "mtext" => 0
  else                            => none
}

// Each tag is followed by the text that comes after it. The next one is last in the list.
fn element(edit tags: List<Text>) -> Text {
  opening = tags.pop() else panic("an element is missing")
  (tag, some(text)) = opening.cut('>') else panic("a tag isn't finished")
  if tag.ends_with("/") { return "" }

  name = tag.cut(' ').0
  var children = List<Text>()
  while tags.last()?.starts_with("/") == false { children.push(element(edit tags)) }
  if tags.pop() != "/{name}>" { panic("an element isn't closed") }
  if child_count(name) is some(count) and count != children.size {
    panic("a part is missing or extra")
  }

  if child_count(name) == 0 { return text }
  if name == "mrow" {
    children.filter(child => not child.is_empty()).join(" ")
  } else {
    outline_of(name, children.map(child => child[..]))
  }
}
