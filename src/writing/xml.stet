// Writes XML a tag at a time. Each step claims what a reader of the finished text would find.
import ./xml_reading { Reading, is_name, is_plain, read, reads_plainly, visible }

pub type Writer { pub readonly text: Text = "" }
  claim read(@text).is_between_elements()

pub fn Writer.new() -> Writer {
  claim result.unclosed() == [] and result.texts() == []

  Writer {}
}

pub spec fn Writer.unclosed(self) -> [List<u8>] { read(@text).unclosed }
pub spec fn Writer.texts(self) -> [List<u8>] { read(@text).texts }

// Only whole elements have been added to `before`, and they hold just these texts.
pub spec fn Writer.has_added(self, before: Writer, texts: [List<u8>]) -> Bool {
  @unclosed() == before.unclosed() and @texts() == before.texts() + texts
}

// Each attribute has a space before it.
pub spec fn are_attributes(text: [u8]) -> Bool {
  text.is_empty() or (is_plain(text) and text[0] == ' ' and text[text.size - 1] == '"')
}

// `before` is any text that leads up to the tag, and has been escaped.
pub fn Writer.open(edit self, name: Str, attributes: Str = "", before: Str = "") {
  proved require is_name(name) and are_attributes(attributes) and is_plain(before)
  claim @unclosed() == (old self).unclosed() + [name.bytes]
  claim @texts() == (old self).texts() + visible(before)

  add_plain(edit @text, before)
  add_tag(edit @text, name, attributes)
}

pub fn Writer.close(edit self, name: Str, before: Str = "") {
  proved require is_name(name) and @unclosed().last() is some(last) and last == name.bytes
  proved require is_plain(before)
  claim (old self).unclosed() == @unclosed() + [name.bytes]
  claim @texts() == (old self).texts() + visible(before)

  add_plain(edit @text, before)
  add_tag(edit @text, "/", name)
}

pub fn Writer.add_empty(edit self, name: Str, attributes: Str = "") {
  proved require is_name(name) and are_attributes(attributes)
  claim @has_added(old self, [])

  add_tag(edit @text, name + attributes, "/")
}

// Adds an element that holds only text, which has been escaped.
pub fn Writer.add_leaf(edit self, name: Str, content: Str, attributes: Str = "") {
  proved require is_name(name) and is_plain(content) and are_attributes(attributes)
  claim @has_added(old self, visible(content))

  add_tag(edit @text, name, attributes)
  add_plain(edit @text, content)
  add_tag(edit @text, "/", name)
}

pub fn escaped(text: Str) -> Text {
  // Nothing that's typed can act as markup, and escaping loses none of it.
  claim has_no_markup(result)
  claim text.has(0) or result.html_decoded() == some(text)
  claim result == text.html_escaped()

  var out = ""
  out.add_html_escaped(text)
  out
}

fn add_tag(edit text: Text, start: Str, rest: Str) {
  proved require is_plain(start) and is_plain(rest) and not read(text).is_in_tag
  claim read(text) == read(old text).after_text().after_tag(start.bytes + rest.bytes)

  text.push('<')
  add_plain(edit text, start)
  add_plain(edit text, rest)
  text.push('>')
}

fn add_plain(edit text: Text, more: Str) {
  proved require is_plain(more)
  claim read(text) == read(old text).after_plain(more)

  proof reads_plainly(text, more)
  text += more
}
