// What the neighbors of a word such as "max" suggest about it, before the formula has been read.
// `whole` has all of the formula's pieces.
import ../geometry { Area }
import ./fractions
import ./limits
import ./name_rules { is_close, is_duration }
import ./piece { Piece }
import ./region { Region, Side }
import ./selections

pub fn may_be_name(whole: Region, word: Piece) -> Bool {
  if is_at_lower_corner(whole, word) { return true }
  is_extremum(word)
    and not is_over_limit(whole, word)
    and not is_plainly_before_term(whole, word)
    and not is_before_modulus(whole, word)
}

// Whether a word that has been made an operator could well be a name after all.
pub fn is_in_doubt(whole: Region, word: Piece) -> Bool {
  has_term = next_on_line(whole, word) is some(next)
    and next.starts_term()
    and is_own_term(whole, word, next)
  if not has_term { return true }

  // Where a subscript would start, it takes both limits as well as a term to settle it.
  is_at_lower_corner(whole, word) and evidence_of_operator(whole, word)?.is_complete() != true
}

fn is_extremum(word: Piece) -> Bool {
  word.kind is :part(form) and form.name() is some("max" | "min")
}

// Whether the piece is where a subscript would start.
fn is_at_lower_corner(whole: Region, piece: Piece) -> Bool {
  whole.pieces.any(base => {
    if base.area.right != piece.area.left or base.area.top >= piece.line() { return false }
    if piece.line() <= base.area.bottom { return base.may_own_script() }

    // Brackets on one line reach as far down as the scripts inside them.
    under = Area { ..base.area, top: base.area.bottom, bottom: piece.line() }
    base.kind is :closing(_) | :upright
      and whole.pieces.all(other => not other.area.meets(under) or other.area.holds(piece.area))
  })
}

// A name may stand over a bar or an integral. An exponent may run on over a sign, but with more on
// its line that's likelier to be the middle of a limit, such as "x ∈ S".
fn is_over_limit(whole: Region, word: Piece) -> Bool {
  under = word.area.on_line(word.area.bottom)
  whole.pieces.any(piece => {
    if piece.area.top != under.top or not piece.area.meets(under) { return false }
    if is_bar_of(whole, word, piece) or may_part_entries(whole, piece) { return false }

    // The lower part of a selection is a plain name, so it counts as letters in its place would.
    if piece.awaits_limits() { return is_in_selection(whole, piece) }
    piece.may_own_script()
      or piece.kind is :radical(_)
      or whole.pieces.any(other => is_later_on_line(other, word))
  })
}

// Such a comma may be under a word that's in an entry's exponent, so it's no sign of a limit.
fn may_part_entries(whole: Region, piece: Piece) -> Bool {
  piece.is_comma()
    and whole.pieces.any(pair => pair.kind is :tall_brackets(_) and pair.area.holds(piece.area))
}

fn is_in_selection(whole: Region, piece: Piece) -> Bool {
  corner = piece.start().moved(down: -1, right: -1)
  whole.pieces.any(letter => letter.start() == corner and selections.is_letter(letter))
    and whole.pieces.any(total => total.ink.has(corner.moved(down: -1, right: -1)))
}

// With nothing else in their columns, the word and the term can't be in different parts.
fn is_plainly_before_term(whole: Region, word: Piece) -> Bool {
  next = next_on_line(whole, word) else return false
  next.starts_term()
    and is_own_term(whole, word, next)
    and whole.pieces.count(
      piece => piece.area.right >= word.area.right and piece.area.left <= next.area.left
    ) == 2
}

// After a name, the upright in "|max|x||" would close a modulus instead of opening one.
fn is_before_modulus(whole: Region, word: Piece) -> Bool {
  upright = next_on_line(whole, word) else return false
  if upright.kind is not :upright or not is_close(space_between(word, upright)) { return false }
  first = next_on_line(whole, upright) else return false
  space_between(upright, first) == 0
    and (opens_term(whole, first) or space_between(word, upright) > 0)
    and whole.pieces.any(piece => piece.kind is :upright and is_later_on_line(piece, first))
}

// What a word has that an operator would.
pub type Evidence { limit_count: Int, has_term: Bool }

pub fn Evidence.strength(self) -> Int {
  @limit_count + if @has_term { 1 } else { 0 }
}

fn Evidence.has_both_limits(self) -> Bool { @limit_count == Side.all.size }
fn Evidence.is_complete(self) -> Bool { @has_both_limits() and @has_term }

// Returns none unless there's enough for an operator. One limit alone isn't enough: as an operator,
// a name could hide a true problem by taking the formula for its limit.
pub fn evidence_of_operator(whole: Region, word: Piece) -> Evidence? {
  // The brackets and roots that hold the word would be material on every side of it.
  beside = Region {
    pieces: whole.pieces.filter(
      piece => (piece.area == word.area or not piece.area.holds(word.area))
        and (piece.line() == word.line() or not may_part_entries(whole, piece))
    ),
  }

  limit_count = Side.all.count(
    side => has_limit(beside, word, side) and not (side is :above and is_extremum(word))
  )
  next = next_on_line(beside, word)
  has_term = next is some(term) and is_own_term(beside, word, term)
  evidence = Evidence { limit_count, has_term }
  is_enough = has_term or evidence.has_both_limits() or (limit_count > 0 and next is not none)
  if is_enough { evidence } else { none }
}

// Tall brackets reach a subscript's line whether or not they stand on it.
fn is_own_term(whole: Region, word: Piece, next: Piece) -> Bool {
  is_close(space_between(word, next))
    and opens_term(whole, next)
    and not (next.kind is :tall_brackets(_) and is_at_lower_corner(whole, word))
    and not is_in_duration(whole, word, next)
}

fn is_in_duration(whole: Region, word: Piece, next: Piece) -> Bool {
  near = whole.pieces.filter(
    piece => piece.line() == word.line()
      and piece.area.left < word.area.left
      and is_close(space_between(piece, word))
  )
  before = near.max_by(piece => piece.area.left) else return false
  is_duration(before.class(), space_between(before, word), word.shown(), next.class())
}

fn is_later_on_line(piece: Piece, first: Piece) -> Bool {
  piece.area.has_line(first.line()) and piece.area.left >= first.area.right
}

// What follows the piece on its line, unless that looks like another part's subscript or
// denominator.
fn next_on_line(whole: Region, piece: Piece) -> Piece? {
  next = try whole.pieces.min_by(each => (not is_later_on_line(each, piece), each.area.left))
  if not is_later_on_line(next, piece) { return none }
  is_denominator = whole.piece_at(next.start().moved(down: -1)) is some(above)
    and above.area.left >= piece.area.right
    and fractions.is_bar(whole, above)

  // A root stands at the corner of its own index, and a selection at that of its total.
  are_subscripts = is_at_lower_corner(whole, piece)
    and is_at_lower_corner(whole, next)
    and next.kind is not :radical(_) | :root_sign(_)
    and not selections.is_selection(whole, next)
  if is_denominator or are_subscripts { none } else { next }
}

fn space_between(left: Piece, right: Piece) -> Int { right.area.left - left.area.right }

pub fn opens_term(whole: Region, piece: Piece) -> Bool {
  piece.starts_term()
    or piece.kind is :radical(_) | :tall_brackets(_) | :upright
    or fractions.is_bar(whole, piece)
}

fn has_limit(whole: Region, word: Piece, side: Side) -> Bool {
  zone = limits.limit_start(whole, word, side)
  whole.pieces.any(
    piece => piece.area.meets(zone)
      and not piece.area.has_line(word.line())
      and not is_bar_of(whole, word, piece)
  )
}

fn is_bar_of(whole: Region, word: Piece, piece: Piece) -> Bool {
  piece.area.width() >= word.area.width() and fractions.is_bar(whole, piece)
}
