// Tries every small formula that's made of the terms that matter to a plain fraction's wording.
import ../testing/listener { outline_of_sentence }
import ../testing/outline { outline_of }
import ../vocabulary

// Every whole number is 2, so that any of them could be taken for another.
table Term  | shown: Str {
  whole     | "2"
  decimal   | "2.5"
  letter    | "x"
  typed_and | "and"
  plain     | "mfrac< 2 ; 2 >"
}

// It's just the upper row if the lower one is empty, and otherwise a fraction.
data Small { upper: List<Term>, lower: List<Term> }

fn small_formulas(most_terms: Int) -> List<Small> {
  var formulas = List<Small>(), rows: List<List<Term>> = [[]]
  for size in 1..=most_terms {
    rows = rows.flat_map(row => Term.all.map(term => row + [term]))
    for row in rows {
      for bar in 1..=size {
        formulas.push(Small { upper: row[..bar], lower: row[bar..] })
      }
    }
  }

  // The reader reports two numbers side by side.
  formulas.filter(small => not small.has_pair([:whole, :decimal], [:whole, :decimal]))
}

fn Small.has_pair(self, firsts: [Term], seconds: [Term]) -> Bool {
  for row in [@upper, @lower] {
    for at in 1..row.size {
      if firsts.has(row[at - 1]) and seconds.has(row[at]) { return true }
    }
  }

  false
}

fn Term.node(self) -> Node {
  form: Form = match self {
    :whole | :decimal => :symbol(vocabulary.number(@shown))
    :letter | :typed_and => :symbol(vocabulary.known(@shown))
    :plain => :fraction([Term.whole.node()], [Term.whole.node()])
  }

  Node { form, ink: [] }
}

fn Small.said(self) -> Text {
  (upper, lower) = (@upper.map(term => term.node()), @lower.map(term => term.node()))
  row: Row = if lower.is_empty() {
    upper
  } else {
    [Node { form: :fraction(upper, lower), ink: [] }]
  }

  sentence(row).trim_suffix(".")
}

fn Small.outline(self) -> Text {
  parts = [@upper, @lower].map(row => row.map(term => term.shown).join(" "))
  if @lower.is_empty() { parts[0] } else { outline_of("mfrac", parts) }
}

// The teacher's wording, with no care for whether another formula has it too.
fn Small.as_taught(self) -> Text {
  if @lower.is_empty() { return taught(@upper) }
  if @upper == [:whole] and @lower == [:whole] { return taught([:plain]) }
  "the fraction {taught(@upper)} over {taught(@lower)} end fraction"
}

fn taught(row: [Term]) -> Text {
  words = List.filled_by(row.size, at => match (row.get(at - 1), row[at]) {
    (some(:whole), :plain) => "and 2 over 2"
    (some(:decimal), :plain) => "the fraction 2 over 2 end fraction"
    (_, :plain) => "2 over 2"
    (_, term) => term.shown
  })

  words.join(" ")
}

test "no two small formulas sound alike" {
  for small in small_formulas(6) { expect outline_of_sentence(small.said()) == small.outline() }
}

test "the teacher's wording is only given up where another formula would share it" {
  // The other may have one more term, which is a typed "and".
  var sharers = Map<Text, Int>()
  for small in small_formulas(6) { sharers.increment(small.as_taught()) }

  for small in small_formulas(5) {
    // In "the fraction 1 over 2 3 over 4", only the lack of an "and" would show the main bar.
    if not small.lower.is_empty() and small.has_pair([:plain], [:whole, :decimal, :plain]) {
      continue
    }

    if sharers.get(small.as_taught()) == 1 { expect small.said() == small.as_taught() }
  }
}
