import ../problem { Problem }
import ../testing/helpers { block_of }

fn shared(typed: Str) -> SharedRow {
  whole = block_of(typed)
  read(whole, whole.span())
}

test "a formula is bare unless its main line has a sign such as =, however it's spelled" {
  for sign in "= ≠ /= <> != < > ≤ <= ≥ >= ≈ ~=".words() { expect not shared("a {sign} b").is_bare }
  for sign in "+ -> => <=> : ∈ ≡".words() { expect shared("a {sign} b").is_bare }
  expect shared(" ∑ k\nk=1").is_bare and shared(`a "=" b`).is_bare
  expect not shared("Solution").is_bare
}

test "one symbol can't share a block" {
  expect shared(each("2", "250", "theta", "+")) fails Problem { reason: :stray(_), .. }
  expect shared(each("-2", "2x", " 2\nx")).is_bare
}

test "signs, words and leading labels aren't terms" {
  expect shared("= -3x").first_term == 4
  expect shared("2. If sin x = 0").first_term == 7
  expect shared("Divide by 4").first_term == 11
  expect shared("  1\n= -\n  2").first_term == 3
  expect shared("1. (a) Simplify the following:").first_term is none

  for label in "12. (a) b) (iv) 2(b) (3).".words() {
    expect shared("{label} Find x").first_term == label.size + 7
  }

  for term in "f(x) (x+1) 2 2x. (a)(b)".words() { expect shared("{term} + 1").first_term == 1 }
}

test "no fraction holds an equation, though a limit in one may" {
  expect shared("x + y = 4\n---------\n  x = 3") fails Problem {
    reason: :sign_in_fraction("="),
    ..,
  }

  expect shared("      1\nSo -------\n   (x < 3)") fails Problem {
    reason: :sign_in_fraction("<"),
    ..,
  }

  expect shared(" ∑ k\nk=1\n----\n  n").is_bare
}
