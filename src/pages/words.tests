import ../sheet { split }

fn sure_words(line: Str) -> Text {
  typed = split(line)[0]
  found = chunks(typed, typed.glyphs.keys().sorted()).filter(chunk => chunk.is_sure())
  found.map(chunk => typed.text_of(chunk.ink)).join(" ")
}

test "four letters together are a sure word if they're capitals, or unknown" {
  line = "Solve ABCD (since cost, x-axis 2nd-hand speed=5 Adéọlá"
  expect sure_words(line) == line
  expect sure_words("ABC mgh theta cosec where sinx cosA sqrtx infinity 2πrhl ab-cd") == ""
}

test "a few short words are sure words, with any punctuation" {
  line = "If For let the so is of to we but now put Let The So Is Of To We But Now Put (so, is:"
  expect sure_words(line) == line
  expect sure_words("if for and or by THE IS 2to is=") == ""
}

test "nothing in double quotes is a sure word" {
  expect sure_words(`"the mean speed" = 5 "km" "per"`) == ""
  expect sure_words(`"speed" means "distance`) == `means "distance`
}
