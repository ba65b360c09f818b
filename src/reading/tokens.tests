import ../sheet as sheets

fn listed(line: Str) -> Text {
  tokenize(sheets.split(line)[0]).pieces
    .map(token => if token.kind is :part(:symbol(symbol)) {
      symbol.shown
    } else {
      "#{token.ink.size}"
    })
    .join(" ")
}

test listed {
  "12.5x+.5"           => "12.5 x + .5"
  "x.5 = 2."           => "x . 5 = 2 ."
  "1,2,...,10"         => "1 , 2 , … , 10"
  "₦1,250,000.50"      => "₦ 1,250,000.50"
  "4ac mgh ABCD too"   => "4 a c m g h A B C D t o o"
  "2pi sin theta"      => "2 π sin θ"
  "sinx cosA lnx sinh" => "sin x cos A ln x sinh"
  "a<=b<=>c->oo"       => "a ≤ b ⇔ c → ∞"
  "n!=6, n != 6"       => "n ! = 6 , n ≠ 6"
  "a - b −−─ c"        => "a #1 b #3 c"
  `"iye  owó"=2`       => "iye owó = 2"
}

test "what can't be read is reported where it starts" {
  third = Position { line: 1, column: 3 }
  expect listed("a @") fails Problem { at: third, reason: :unknown_symbol("@") }
  expect listed("a cost") fails Problem { at: third, reason: :unknown_word("cost") }
  expect listed(`a "b`) fails Problem { at: third, reason: :bad_quotes }
  expect listed(`a " "`) fails Problem { at: third, reason: :bad_quotes }
  expect listed("\"a\u{1}\"") fails Problem { at: third, reason: :unknown_symbol("\u{1}") }
  expect listed("\"a\u{ffff}\"") fails Problem { at: third, reason: :unknown_symbol("\u{ffff}") }
}
