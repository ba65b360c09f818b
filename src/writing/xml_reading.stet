// What a reader of XML finds in some bytes. Only claims use these definitions.

pub spec data Reading {
  unclosed: List<List<u8>>,  // The names of the open elements, from the outside in.
  texts: List<List<u8>>,     // Each visible text that stood between two tags.
  pending: List<u8>,         // What has come since the last angle bracket.
  is_in_tag: Bool,
  is_broken: Bool,
}

pub spec fn read(markup: [u8]) -> Reading {
  last = markup.last()
    else return Reading { unclosed: [], texts: [], pending: [], is_in_tag: false, is_broken: false }
  before = read(markup[..markup.size - 1])
  match last {
    '<' if not before.is_in_tag => before.after_text()
    '>' if before.is_in_tag => before.after_tag(before.pending)
    '<' | '>' => Reading { ..before, is_broken: true }
    else => before.after_plain([last])
  }
}

pub spec fn Reading.after_plain(self, more: [u8]) -> Reading {
  Reading { ..self, pending: @pending + more }
}

pub spec fn Reading.after_text(self) -> Reading {
  Reading { ..self, texts: @texts + visible(@pending), pending: [], is_in_tag: true }
}

pub spec fn Reading.after_tag(self, tag: [u8]) -> Reading {
  after = Reading { ..self, pending: [], is_in_tag: false }
  if tag.is_empty() { return Reading { ..after, is_broken: true } }
  if tag[0] == '/' {
    is_matched = @unclosed.last() is some(name) and name == tag[1..]
    if not is_matched { return Reading { ..after, is_broken: true } }
    return Reading { ..after, unclosed: @unclosed[..@unclosed.size - 1] }
  }

  if tag[tag.size - 1] == '/' { return after }
  Reading {
    ..after,
    unclosed: @unclosed + [tag[..tag.find_where(byte => byte == ' ') else tag.size]],
  }
}

pub spec fn Reading.is_between_elements(self) -> Bool {
  not @is_broken and not @is_in_tag and @pending.is_empty()
}

// Every tag is finished, and every element is closed in its turn.
pub spec fn is_balanced(markup: [u8]) -> Bool {
  read(markup).is_between_elements() and read(markup).unclosed.is_empty()
}

// Leaves out an empty text, and the invisible sign that applies a function to its argument.
pub spec fn visible(text: [u8]) -> [List<u8>] {
  if text.is_empty() or text == "&#x2061;".bytes { [] } else { [text] }
}

pub spec fn is_plain(text: [u8]) -> Bool {
  every byte in text { byte is not '<' | '>' }
}

pub spec fn is_name(text: [u8]) -> Bool {
  not text.is_empty() and every byte in text { byte is 'a'..='z' }
}

pub proof fn reads_plainly(markup: [u8], more: [u8]) {
  require is_plain(more)
  claim read(markup + more) == read(markup).after_plain(more)

  if not more.is_empty() { reads_plainly(markup, more[..more.size - 1]) }
}
