// The reasons why a formula can't be read, in words for the person who has to mend it.
import ./geometry { Position }

pub data Problem { at: Position, reason: Reason }

pub type Reason =
  | unknown_symbol(Text)
  | unknown_word(Text)
  | bad_quotes
  | stray(Text)
  | ambiguous(subject: Text, first: Text, second: Text)

pub fn Problem.message(self) -> Text {
  match @reason {
    :unknown_symbol(typed) => "\"{typed}\" isn't a known symbol, or part of a shape that's known"
    :unknown_word(typed) =>
      "\"{typed}\" isn't a known name: put it in double quotes, or put spaces between its parts"
    :bad_quotes => "a quotation needs some words, and a closing quote on the same line"
    :stray(name) => "{name} is off the baseline, and belongs to no part of the formula"
    :ambiguous(subject, first, second) => "{subject}, and could belong to {first} or to {second}"
  }
}
