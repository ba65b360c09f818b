// Reads along a baseline whose scripts have been placed: pairs its brackets, and joins its terms.
import ../audit
import ../formula { Form, Node, Row }
import ../problem { Problem }
import ../vocabulary
import ./baseline { Base }
import ./matrices
import ./piece { Piece }
import ./roots

// A space this wide parts two things on a line, such as an equation and its number.
const wide_space = 3

// A bracket that hasn't been closed, and what has followed it.
data Opened { opener: Base, inside: List<Base> = [] }
data Nesting { outside: List<Base> = [], opened: List<Opened> = [] }

// Turns each pair of brackets into one term, which takes the closing bracket's scripts.
pub fn terms(take bases: List<Base>) -> List<Base> {
  claim if succeeds and not (old bases).is_empty() { not result.is_empty() }

  var nesting = Nesting {}
  for index, base in take bases {
    invariant index == 0 or not nesting.is_empty()

    match base.piece.kind {
      :opening(_) => nesting.opened.push(Opened { opener: base })
      :upright if nesting.expects_upright() => nesting.close(base)
      :upright => nesting.opened.push(Opened { opener: base })
      :closing(_) => {
        nesting.release_uprights()
        nesting.close(base)
      }
      else => nesting.add(base)
    }
  }

  nesting.release_uprights()
  if nesting.opened.last() is some(open) { fail unmatched(open.opener.piece) }
  roots.apply_bare_signs(nesting.outside)
}

pub fn join(terms: [Base]) -> Row {
  claim if succeeds and not terms.is_empty() { not result.is_empty() }

  var row = Row()
  for index, term in terms {
    if terms.get(index - 1) is some(previous) and is_boundary(previous, term) {
      if previous.space_before(term) >= wide_space {
        row.push(Node { form: :symbol(vocabulary.space), ink: [] })
      } else if are_two_numbers(previous, term) {
        // In the book they would run together, and look like one number.
        fail term.piece.problem(:two_numbers(previous.piece.name(), term.piece.name()))
      }
    }

    if row.last() is some(owner) and could_be_minus(owner, term.piece, terms[index + 1..]) {
      fail Problem {
        at: term.piece.start().moved(down: -1),
        reason: :ambiguous(
          "this is raised",
          terms[index - 1].piece.located(),
          term.piece.located(),
        ),
      }
    }

    row.append(term.nodes())
  }

  row
}

// A bar of one dash could be a minus sign, with the scripts or limits of `owner` running on over
// and under it. After a number, it makes a mixed number.
fn could_be_minus(owner: Node, fraction: Piece, after: [Base]) -> Bool {
  if fraction.kind is not :part(:fraction(_, _)) or fraction.ink.size > 1 { return false }
  if after.first()?.piece.starts_term() != true { return false }
  if owner.form is :fraction(_, _) | :root(_, _) or owner.form.class() == :number { return false }
  if not (owner.form.ends_term() or owner.form is :operation(_, _, _)) { return false }

  ink = audit.ink_of([owner])
  left = fraction.start().moved(right: -1)
  ink.has(left) or (ink.has(left.moved(down: -1)) and ink.has(left.moved(down: 1)))
}

fn is_boundary(left: Base, right: Base) -> Bool {
  left.piece.ends_term() and right.piece.starts_term()
}

pub fn are_two_numbers(left: Base, right: Base) -> Bool {
  left.piece.class() == :number and right.piece.class() == :number and left.scripts().is_empty()
}

spec fn Nesting.is_empty(self) -> Bool { @outside.is_empty() and @opened.is_empty() }

fn Nesting.add(edit self, take base: Base) {
  if edit @opened.last() is some(open) { open.inside.push(base) } else { @outside.push(base) }
}

fn Nesting.expects_upright(self) -> Bool {
  open = @opened.last() else return false
  open.opener.piece.kind is :upright and open.inside.last()?.piece.ends_term() == true
}

// A "|" that has no partner is a sign, as in "P(A|B)".
fn Nesting.release_uprights(edit self) {
  claim if succeeds and not (old self).is_empty() { not @is_empty() }

  while @opened.last()?.opener.piece.kind is some(:upright) and @opened.pop() is some(open) {
    refuse_scripts(open.opener)
    @add(Base { piece: Piece { ..open.opener.piece, kind: :part(:symbol(vocabulary.known("|"))) } })
    for base in open.inside { @add(base) }
  }
}

fn Nesting.close(edit self, take closer: Base) {
  claim if succeeds { not @is_empty() }

  open = @opened.pop() else fail unmatched(closer.piece)
  refuse_scripts(open.opener)
  opener = open.opener.piece
  (left, right) = (opener.fence(), closer.piece.fence())

  // Only an interval such as "[0, 1)" has brackets of two kinds.
  is_interval = (left, right) is (:round, :square) | (:square, :round)
    and open.inside.any(base => base.piece.class() == :punctuation)
  if left != right and not is_interval { fail unmatched(closer.piece) }

  inside = roots.apply_bare_signs(open.inside)
  form = if is_interval {
    Form.group(left, join(inside), right)
  } else {
    matrices.bracketed(opener, left, [inside])
  }

  var area = opener.area.union(closer.piece.area)
  for base in open.inside { area = area.union(base.area()) }
  @add(Base { ..closer, piece: Piece(:part(form), opener.ink + closer.piece.ink, area) })
}

fn refuse_scripts(base: Base) {
  if base.scripts() is [script, ..] { fail script.as_stray() }
}

fn unmatched(bracket: Piece) -> Problem { bracket.problem(:unmatched(bracket.name())) }
