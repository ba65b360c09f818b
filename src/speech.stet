// Words a formula for reading aloud. A listener can't hear punctuation, so the words alone say
// where each part begins and ends.
import ./formula { Form, Node }

pub fn sentence(formula: [Node]) -> Text { "{say(formula)}." }

fn say(row: [Node]) -> Text { row.map(node => say_form(node.form)).join(" ") }

fn say_form(form: Form) -> Text {
  match form {
    :symbol(symbol) => symbol.spoken
  }
}
