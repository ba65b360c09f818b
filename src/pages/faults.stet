// Finds what to report of a block that can't be cut into rows.
//
// Nothing shows where the row at fault starts and ends, so the lines around the place where cutting
// got stuck are read in each way. A problem only counts if it's outside the good rows.
import ../geometry { Area, Span }
import ../problem { Problem }
import ../reading/tokens
import ./bars
import ./block { Block }
import ./cuts { Stuck }
import ./loose_scripts
import ./reach { Reach }
import ./rows { PageRow }
import ./sharing { SharedRow }

pub fn blame(block: Block, stuck: Stuck) -> Problem {
  reach = Reach(block)

  // The row at fault has all of the `culprit` lines, and its problem is on a `suspect` one.
  culprit = stuck.misfit?.row.span else Span(stuck.line)
  suspect = up_to_good_rows(block, reach, culprit)
  if unquoted_word(block, suspect) is some(problem) { return problem }

  spans = spans_around(reach, culprit)
  if unowned_script(block, spans) is some(problem) { return problem }

  failures = read_each(block, spans, suspect) catch typing_slip { return typing_slip }

  // An indented row may only be the scripts of a row at fault, unless it looks like a formula and
  // has good rows on both sides.
  if stuck.misfit is some(bare)
      and (failures.is_empty() or (suspect == culprit and bare.has_spaced_sign)) {
    return Problem { at: bare.start, reason: :indented_row }
  }

  likeliest = failures.max_by(failure => failure.likelihood(suspect))
  likeliest?.problem else panic("the line where cutting got stuck isn't a row")
}

// A word that makes a sentence of what was meant as a numerator or a denominator.
fn unquoted_word(block: Block, suspect: Span) -> Problem? {
  for line in suspect.top..suspect.bottom {
    for run in bars.long_runs(block, line) {
      if bars.unquoted_word(block, run) is some(word) { return word.as_unknown() }
    }
  }

  none
}

// A script on a word of a sentence. It may be several lines tall, so the longest span goes first.
fn unowned_script(block: Block, spans: [Span]) -> Problem? {
  for span in reverse spans {
    if loose_scripts.first_unowned(block, span) is some(script) { return script.as_stray() }
  }

  none
}

// Some lines that were tried as a row, and why they aren't one.
data Failure { span: Span, problem: Problem }

// Fails at the first slip in typing, which is at fault whichever lines its row has.
fn read_each(block: Block, spans: [Span], suspect: Span) -> List<Failure> {
  var failures = List<Failure>()
  for span in spans {
    _ = sharing.read(block, span) catch problem {
      if not suspect.has_line(problem.at.line) { continue }
      if cause(problem) is :typing { fail problem }
      failures.push(Failure { span, problem })
    }
  }

  failures
}

// How likely a failure is to be the true one. Each field only breaks a tie in those above it.
data Likelihood {
  has_all_suspect_lines: Bool,
  cause: Int,
  column: Int,  // A row is read from the left, so reading the right lines gets the furthest.
  names_two_owners: Bool,  // That tells the typist more than that a symbol has none.
  earliness: Int,  // Of two rows at fault, the first is reported.
  shortness: Int,  // Fewer lines are less likely to have some of a neighbor's.
}

Likelihood is Ordered

fn Failure.likelihood(self, suspect: Span) -> Likelihood {
  Likelihood {
    has_all_suspect_lines: @span.holds(suspect),
    cause: Int(cause(@problem)),
    column: @problem.at.column,
    names_two_owners: @problem.reason is :ambiguous(_, _, _),
    earliness: -@problem.at.line,
    shortness: -@span.height(),
  }
}

// The lines of a matrix that can't be read can often each be read alone, as row vectors.
pub fn refuse_if_matrix_is_cut(block: Block, cut: [PageRow]) {
  for pair in tokens.skim(block.sheet).pieces.filter(piece => piece.kind is :tall_brackets(_)) {
    crossed = cut.filter(row => row.span.meets(pair.area.span()))
    if crossed is [first, .., last] and crossed.any(row => is_slice_of(block, row, pair.area)) {
      _ = rows.read(block, first.span.union(last.span))
    }
  }
}

// The row has nothing outside the brackets, and unlike "(x + 1)" it has room just inside them.
fn is_slice_of(block: Block, row: PageRow, brackets: Area) -> Bool {
  ink = block.ink_in(row.span)
  brackets.holds(block.sheet.area_of(ink))
    and not block.line(row.main_line).is_exercise
    and [brackets.left + 1, brackets.right - 2].any(column => ink.all(at => at.column != column))
}

fn up_to_good_rows(block: Block, reach: Reach, culprit: Span) -> Span {
  var span = culprit
  while span.top > reach.above(culprit.bottom) and not ends_good_row(block, reach, span.top) {
    span.top -= 1
  }

  while span.bottom < reach.below(culprit.top) and not starts_good_row(block, reach, span.bottom) {
    span.bottom += 1
  }

  span
}

fn starts_good_row(block: Block, reach: Reach, top: Int) -> Bool {
  for bottom in top + 1..=reach.below(top) {
    if is_good_row(block, reach, Span { top, bottom }) { return true }
  }

  false
}

fn ends_good_row(block: Block, reach: Reach, bottom: Int) -> Bool {
  for top in reverse reach.above(bottom)..bottom {
    if is_good_row(block, reach, Span { top, bottom }) { return true }
  }

  false
}

// Some lines of a row at fault can be read alone too, but they're tied to the others.
fn is_good_row(block: Block, reach: Reach, span: Span) -> Bool {
  shared = sharing.read(block, span) catch _ { return false }
  if span.first_and_last().any(line => bars.has_fraction(block, line)) { return false }

  is_by_bar = span.lines_beside().any(line => not bars.long_runs(block, line).is_empty())
  not shared.is_bare or (reach.free_lines.has(shared.row.main_line) and not is_by_bar)
}

// The shortest come first.
fn spans_around(reach: Reach, culprit: Span) -> List<Span> {
  var spans = List<Span>()
  for top in reverse reach.above(culprit.bottom)..=culprit.top {
    for bottom in culprit.bottom..=reach.below(top) { spans.push(Span { top, bottom }) }
  }

  spans.sorted_by(span => span.height())
}

// From the least telling to the most.
type Cause =
  | cut_shape  // It may only have come of leaving out some of the row's lines.
  | layout     // It may have come of that, or of taking in a neighbor's.
  | entries    // It may name the wrong row of a matrix that was only partly read.
  | typing

fn cause(problem: Problem) -> Cause {
  match problem.reason {
    :not_a_bar | :empty_root | :not_square => :cut_shape
    :unknown_symbol(typed) if `_\⌠⎮⌡⎛⎜⎝⎞⎟⎠⎡⎢⎣⎤⎥⎦│`.contains(typed) => :cut_shape
    :unknown_symbol(_) | :unknown_word(_) | :bad_quotes | :unmatched(_) | :sign_in_fraction(_) =>
      :typing
    :ragged_row(_, _) | :missing_entry | :divided_matrix => :entries
    else => :layout
  }
}
