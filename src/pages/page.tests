import random { Rng }
import server/scenarios
import ../formula { Node }
import ../sheet { split }
import ../testing/command { expect_page }
import ../testing/helpers { block_of, markup, page_said, said }
import ../testing/layout { plain }
import ../testing/typist
import ./sharing

test "a sentence that starts with a small letter of text continues the one above it" {
  expect page_said("""
    Two pens and a book cost ₦700. A pen costs ₦100 less than
    a book. Let x be the cost of a pen.
    2x + y = 700
     y - x = 100
    Subtract (2) from (1):
        3x = 600
         x = 200   (dividing by 3)
    """)
    == """
      Two pens and a book cost ₦700. A pen costs ₦100 less than a book. Let x be the cost of a pen.
      2 x plus y equals 700.
      y minus x equals 100.
      Subtract (2) from (1):
      3 x equals 600.
      x equals 200 (dividing by 3)
      """

  expect page_said("Take x = 1\nthen y = 2,\nthen stop.")
    == "Take x equals 1 then y equals 2, then stop."
}

test "a sentence starts a paragraph unless it has a small letter first and a sentence above it" {
  expect page_said("Take one\nThen two") == "Take one\nThen two"
  expect page_said("Take one\n(then two)") == "Take one\n(then two)"
  expect page_said("Take one\nx = 1 is next") == "Take one\nx equals 1 is next"
  expect page_said("Take one\nx = 1\nthen two") == "Take one\nx equals 1.\nthen two"
}

// A made-up equation, alone or in a sentence, and its speech.
fn made_up_row(edit rng: Rng) -> (Text, Text) {
  loop {
    equation = typist.joined(plain("y ="), 2, typist.expression(edit rng, 1 + rng.below(2)))
    _ = markup(equation.page()) catch _ { continue }
    if has_sure_word(equation.page()) or may_be_two_rows(equation.page()) { continue }
    if rng.chance(0.6) { return (equation.page(), "{said(equation.page())}.") }

    sentence = typist.joined(typist.joined(plain("Take"), 1, equation), 1, plain("now"))
    alone = page_said(sentence.page())
    if alone == "Take {said(equation.page())} now" { return (sentence.page(), alone) }

    // Only letters that could be a word make it differ.
    expect equation.page().lines()[-equation.top].words().any(could_be_word)
  }
}

fn could_be_word(typed: Str) -> Bool {
  typed.bytes.count(byte => byte.is_letter()) >= 2 and not typed.bytes.any(byte => byte.is_digit())
}

fn has_sure_word(typed: Str) -> Bool { block_of(typed).has_sure_word() }

// Whether --page has a rule against the way that it's read without.
fn may_be_two_rows(typed: Str) -> Bool {
  if not block_of(typed).breaks().is_empty() { return true }
  rows_in(reader.read_formula(split(typed)[0])).any(
    row => has_limit_on_minutes(row)
      or row.any(
        node => node.form is :fraction(above, below) and (above + below).any(has_open_sign)
      )
  )
}

fn rows_in(row: [Node]) -> List<List<Node>> {
  [copy row] + row.flat_map(node => node.form.rows().flat_map(part => rows_in(part)))
}

fn has_limit_on_minutes(row: [Node]) -> Bool {
  terms = row.filter(node => node.form.class() != :space)
  for index in 1..terms.size {
    (number, word) = (terms[index - 1], terms[index])
    :operation(sign, _, _) = word.form else continue
    if sign.shown != "min" or number.form.class() != :number { continue }

    next = terms.get(index + 1) else return true
    if not next.form.starts_term() or spaces_between(word.ink, audit.ink_of([next])) > 2 {
      return true
    }

    if next.form.class() == :number and spaces_between(audit.ink_of([number]), word.ink) <= 2 {
      return true
    }
  }

  false
}

fn spaces_between(left: [Position], right: [Position]) -> Int {
  gaps = left.flat_map(end => right.map(start => start.column - end.column - 1))
  gaps.min() else panic("a term has some ink")
}

fn has_open_sign(node: Node) -> Bool {
  if node.form is :group(_, _, _) | :matrix(_, _) | :operation(_, _, _) { return false }
  node.form.shown() is some("=" | "≠" | "<" | ">" | "≤" | "≥" | "≈")
    or node.form.rows().any(part => part.any(has_open_sign))
}

test "stacked rows are read as each is alone, in order, or else a symbol is in doubt" (seed: Int) {
  var rng = random.new(seed)
  for _ in 0..3 {
    stacked = List.filled_by(3, _ => made_up_row(edit rng))
    heard = page_said(stacked.map(row => row.0).join("\n"))
    if heard.contains("is between two rows") { continue }
    if stacked.any(row => not may_share(row.0)) { continue }
    expect heard == stacked.map(row => row.1).join("\n")
  }
}

fn may_share(typed: Str) -> Bool {
  whole = block_of(typed)
  _ = sharing.read(whole, whole.span()) catch Problem { reason: :sign_in_fraction(_), .. } {
    return false
  }

  true
}

test "a formula that has no sure word is read as it is without --page, if it's one row" (
  seed: Int,
) {
  var rng = random.new(seed)
  for depth in 1..=3 {
    typed = typist.formula(edit rng, depth).page()
    _ = markup(typed) catch _ { continue }
    if has_sure_word(typed) { continue }
    expect (page_said(typed) == "{said(typed)}.") == not may_be_two_rows(typed)
  }
}

const scraps = `Take so by cm, sin x 2 25 = + - --- ( ) [ ] | / \ √ __ ∑ C " . ? & < (a) ABCD eight`

test "a jumbled page is reported at a typed character, or has all its text in order" (seed: Int) {
  var rng = random.new(seed)
  for _ in 0..60 {
    few = rng.sample(scraps.words().list(), 4) + ["x", "Take", " ", "  "]
    lines = List.filled_by(
      1 + rng.below(5),
      _ => List
        .filled_by(1 + rng.below(4), _ => few[rng.below(few.size)] + " ".repeat(rng.below(2)))
        .join(""),
    )
    for jumble in split(lines.join("\n")) { expect_sound_page(Block(jumble)) }
  }
}

test "a page of any text is reported at a typed character, or has all its text in order" (
  text: Text,
) {
  for typed in split("Take {text}") { expect_sound_page(Block(typed)) }
}

// The audit sees that each character is accounted for, but not that the text has it.
fn expect_sound_page(block: Block) {
  passages = read_block(block) catch problem {
    expect block.sheet.glyphs.has(problem.at) and problem.reason is not :failed_audit
    return
  }

  for passage in passages {
    :sentence(sentence) = passage else continue
    text = sentence.inlines.map(inline => inline.before).join("") + sentence.ending
    expect text.replace(" ", "") == block.sheet.text_of(sentence.ink.sorted()).replace(" ", "")
  }
}

test "a page keeps its headings, sentences and working in order" with scenarios {
  notes = """
    QUADRATIC EQUATIONS

           2
    Solve x  - 5x + 6 = 0 by factorising.

    Solution
            (x - 2)(x - 3) = 0
    So x = 2 or x = 3.
    """
  output = """
    QUADRATIC EQUATIONS
    Solve x squared minus 5 x plus 6 equals 0 by factorising.
    Solution
    open bracket x minus 2 close bracket open bracket x minus 3 close bracket equals 0.
    So x equals 2 or x equals 3.
    """
  expect_page("--format speech", notes, output)
}

test "a paragraph and a formula each get a line of MathML and a line of speech" with scenarios {
  notes = """
    Profit & loss:  take the root (since r > 0),
    and double it.
    d = 2r
    """
  output = """
    <p>Profit &amp; loss: take the root (since <math xmlns="http://www.w3.org/1998/Math/MathML" display="inline" alttext="r is greater than 0."><mrow><mi>r</mi><mo>&gt;</mo><mn>0</mn></mrow></math>), and double it.</p>
    Profit & loss: take the root (since r is greater than 0), and double it.
    <math xmlns="http://www.w3.org/1998/Math/MathML" display="block" alttext="d equals 2 r."><mrow><mi>d</mi><mo>=</mo><mn>2</mn><mi>r</mi></mrow></math>
    d equals 2 r.
    """
  expect_page("", notes, output)
}

test "a page of exercises has formulas both inline and on their own" with scenarios {
  notes = """
    1. Simplify the following:
       (a) 3x + 2x
       (b) 4y - y
    2. If sin x = 0.5, find x.
    3. Find ab + cd when a = 2.

             1   1                       ( 1  2 )
    Work out - + - and the inverse of    ( 3  4 ).
             2   3

                      2
    The area is 154 cm .
    """
  output = """
    1. Simplify the following:
    open bracket a close bracket 3 x plus 2 x.
    open bracket b close bracket 4 y minus y.
    2. If sine x equals 0.5, find x.
    3. Find a b plus c d when a equals 2.
    Work out 1 over 2 plus 1 over 3 and the inverse of the 2 by 2 matrix with 1, then 2; next row, 3, then 4; end matrix.
    The area is 154 c m squared.
    """
  expect_page("--format speech", notes, output)
}
