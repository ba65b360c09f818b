test "a symbol has several spellings" {
  expect find("<=") == Symbol { class: :relation, shown: "≤", spoken: "is at most" }
  expect find("omega") == Symbol { class: :letter, shown: "ω", spoken: "omega" }
  expect find("Delta") == Symbol { class: :letter, shown: "Δ", spoken: "capital delta" }
  expect find("θ") == find("theta")
  expect find("@") is none
}

test "no symbol's words are another's, or the start of another's" {
  all = symbols.values() + symbols.keys().filter_map(plain_name)
  for first in all {
    for second in all {
      if first == second or not "{second.spoken} ".starts_with("{first.spoken} ") { continue }

      // These go on with "or minus" and "or plus", which are no symbol's words.
      expect first.shown + second.shown is "+±" | "−∓"
    }
  }
}

test "quoted words are counted" {
  expect quoted(["time"]).spoken == "the word time"
  expect quoted(["end", "fraction"]).spoken == "the 2 words end fraction"
}
