// What's refused even though its layout can be read. There are three sets of rules, and each adds
// to those before it: for every formula, for a page's row, and for a row that shares its block.
import ./audit
import ./formula { Node }
import ./geometry { Position }
import ./pages/bars
import ./pages/block { Block, Line }
import ./pages/loose_scripts
import ./pages/rows { PageRow, Passage }
import ./problem { Problem }
import ./reading/cut_limits
import ./reading/name_rules
import ./reading/region { Region }
import ./vocabulary { compares }

// For every formula, with or without --page. On a page, this has to wait until the rows have been
// chosen, or a formula that fails it would be cut into rows that pass, and not reported whole.
pub fn check_formula(formula: [Node]) {
  if cut_limits.find(formula) is some(problem) { fail problem }
}

// For every row of a page, even one with a block to itself. A formula can often be read with the
// next row inside it, and refusing that reading lets the block be cut between them.
pub fn check_row(passage: Passage) {
  for formula in passage.formulas() {
    if signs_in_fractions(formula).first_where(sign => not sign.is_bracketed) is some(open) {
      fail open.problem()
    }

    refuse_if_minutes_have_limit(formula)
  }
}

// Also for every row of a page: words in fractions and scripts need quotes, except for capitals in
// a subscript. It's asked first, since it cheaply rules out most of the rows that a search tries.
pub fn check_words_of_row(lines: [Line]) {
  claim if not lines.any(line => line.has_sure_word()) { succeeds }

  main = lines.first_where(line => line.is_sentence)?.number
  for line in lines {
    if line.number == main or not line.has_sure_word() { continue }
    for word in line.sure_words() {
      if line.is_sentence or not word.are_capitals() { fail word.as_unknown() }
    }
  }
}

// For a row that shares its block. It may really be two equations with a rule between them, or
// only some of a row's lines. `skimmed` has its pieces.
pub fn check_shared_row(block: Block, row: PageRow, skimmed: Region) {
  for formula in row.passage.formulas() {
    if signs_in_fractions(formula) is [sign, ..] { fail sign.problem() }
  }

  match row.passage {
    :sentence(_) => refuse_if_bar_is_cut(block, row)
    :formula(_) => refuse_if_lone_symbol(skimmed)
  }

  if loose_scripts.hang_on_sentence(block, row.span) {
    first = skimmed.piece_at(block.leftmost_in(row.span))
    fail first?.as_stray() else panic("a formula has only known symbols")
  }
}

// A sign such as "=", and the bar of the nearest fraction around it. Only brackets that are inside
// that fraction count.
data SignInFraction { shown: Text, bar: Position, is_bracketed: Bool }

fn SignInFraction.problem(self) -> Problem {
  Problem { at: @bar, reason: :sign_in_fraction(@shown) }
}

// The sign in "k=1" belongs to its limit, so it's left out.
fn signs_in_fractions(
  row: [Node],
  bar: Position? = none,
  is_bracketed: Bool = false,
) -> List<SignInFraction> {
  var found = List<SignInFraction>()
  for node in row {
    if bar is some(at) and node.form is :symbol(symbol) and compares(node.form.shown()) {
      found.push(SignInFraction { shown: symbol.shown, bar: at, is_bracketed })
    }

    for part in node.form.rows() {
      found.append(match node.form {
        :fraction(_, _) => signs_in_fractions(part, node.ink[0])
        :operation(_, _, _) => signs_in_fractions(part)
        :group(_, _, _) | :matrix(_, _) => signs_in_fractions(part, bar, is_bracketed: true)
        else => signs_in_fractions(part, bar, is_bracketed)
      })
    }
  }

  found
}

// What's under "t = 5 min" is the next row.
fn refuse_if_minutes_have_limit(row: [Node]) {
  for index, node in row {
    if node.form is :operation(_, lower, upper) and name_rules.could_be_minutes(row, index) {
      if audit.ink_of(lower + upper).min() is some(at) {
        fail Problem { at, reason: :stray("this") }
      }
    }

    for part in node.form.rows() { refuse_if_minutes_have_limit(part) }
  }
}

// With its parts cut off as rows, a bar in a sentence would pass for text.
fn refuse_if_bar_is_cut(block: Block, row: PageRow) {
  for run in bars.long_runs(block, row.main_line) {
    if (row.span.top == row.main_line and bars.has_part(block, run, :above))
        or (row.span.bottom == row.main_line + 1 and bars.has_part(block, run, :below)) {
      fail run.problem(:not_a_bar)
    }
  }
}

// It's likelier to be a misplaced script, unless it's a sign such as "=".
fn refuse_if_lone_symbol(skimmed: Region) {
  if skimmed.pieces is [only] and not compares(only.shown()) { fail only.as_stray() }
}
