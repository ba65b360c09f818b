// A subscript C or P with a subscript of its own is laid out just as a selection is.
//
//    n             V   = 5
//     C  = 10       C
//      2             1
//
// It's a selection wherever its region can be read so. Otherwise it's tried as a subscript, if the
// formula goes on along the upper line.
import ../audit
import ../formula { Node }
import ../geometry { Area, Position }
import ../problem { Problem }
import ./matrices
import ./piece { Piece }
import ./reader
import ./region { Region }
import ./selections

// Reads the region's selections, and leaves its subscripts. `brackets` are any tall ones that it's
// the inside of.
pub fn read_selections(edit region: Region, brackets: Piece?) {
  claim if succeeds and not (old region).pieces.is_empty() { not region.pieces.is_empty() }

  if not region.pieces.any(piece => selections.is_selection(region, piece)) { return }
  region = attempt(copy region, brackets, []) catch problem {
    reconsider(region, brackets, problem)
  }
}

// Returns the region with its other selections read. Fails unless it can then be read to the end,
// with each of the letters at the start of a subscript.
fn attempt(take region: Region, brackets: Piece?, letters: [Position]) -> Region {
  claim if succeeds and not (old region).pieces.is_empty() { not result.pieces.is_empty() }

  selections.read_all(edit region, except: Set.of(letters))
  starts = Set.of(subscript_starts(reader.finish(region, brackets)))
  if letters.first_where(letter => not starts.has(letter)) is some(at) {
    fail Problem { at, reason: :stray("this letter") }
  }

  region
}

fn reconsider(region: Region, brackets: Piece?, problem: Problem) -> Region {
  claim if succeeds and not region.pieces.is_empty() { not result.pieces.is_empty() }

  doubts = region.pieces
    .filter(piece => selections.is_selection(region, piece))
    .sorted_by(letter => letter.reading_order())
    .group_by(letter => letter.line())
    .filter_map((_, letters) => doubt_about(region, letters, problem))
  if choices(doubts).first_where(choice => is_readable(region, brackets, choice)) is some(letters) {
    return attempt(copy region, brackets, fewest(region, brackets, letters))
  }

  // If the problem only came of taking plain subscripts for selections, find the true one.
  cause = doubts.first_where(doubt => doubt.is_cause) else fail problem
  attempt(copy region, brackets, cause.letters) catch other {
    fail if cause.letters.has(other.at) { problem } else { other }
  }
}

fn is_readable(region: Region, brackets: Piece?, letters: [Position]) -> Bool {
  _ = attempt(region, brackets, letters) catch _ { return false }
  true
}

// The letters under one baseline are all subscripts or none, so they're tried a line at a time:
// each line alone, then all the lines, and then all but one.
fn choices(doubts: [Doubt]) -> List<List<Position>> {
  var found = doubts.map(doubt => doubt.letters)
  letters = found.flatten()
  if doubts.size > 1 { found.push(letters) }
  if doubts.size > 2 {
    for doubt in doubts {
      found.push(letters.filter(letter => not doubt.letters.has(letter)))
    }
  }

  found
}

// Two scripts may share a line, so some of the letters on it could be selections after all.
fn fewest(region: Region, brackets: Piece?, letters: [Position]) -> List<Position> {
  var needed = copy letters
  for letter in letters {
    others = needed.filter(other => other != letter)
    if not others.is_empty() and is_readable(region, brackets, others) { needed = others }
  }

  needed
}

// The letters on one line that may be subscripts.
data Doubt {
  letters: List<Position>,
  is_cause: Bool,  // The problem plainly came of taking them for selections.
}

// Returns none unless the formula goes on along the upper line. `letters` are from left to right.
fn doubt_about(region: Region, letters: [Piece], problem: Problem) -> Doubt? {
  owner = try region.piece_at(letters[0].start().moved(down: -1, right: -1))
  rest = beside_totals(region, letters, owner.line())

  var goes_on = rest.pieces.any(piece => piece.area.left < owner.area.left)
    or rest.pieces.any(piece => piece.class() == :relation)
  var is_cause = false
  for letter in letters {
    next = rest.pieces.first_where(piece => piece.area.left >= letter.area.left) else continue
    between = following(region, letter).filter(piece => piece.area.left < next.area.left)
    if not could_start_exponent(rest, next) {
      goes_on = true
      if between.is_empty() and (problem.at.line == owner.line() or problem.at == letter.start()) {
        is_cause = true
      }
    } else if not may_own_exponent(region, between, problem) {
      goes_on = true
    }
  }

  if goes_on {
    Doubt { letters: letters.map(letter => letter.start()), is_cause }
  } else {
    none
  }
}

fn following(region: Region, letter: Piece) -> List<Piece> {
  region.pieces.filter(
    piece => piece.line() == letter.line() and piece.area.left > letter.area.left
  )
}

// What follows a letter may be the rest of a subscript, or the rest of a formula with a misplaced
// exponent. It's the latter if it has a space in it, or a raised symbol has two possible owners.
fn may_own_exponent(region: Region, pieces: [Piece], problem: Problem) -> Bool {
  pieces.any(piece => {
    left = Position { line: piece.line(), column: piece.area.left - 1 }
    problem.reason is :ambiguous(_, _, _)
      or not region.has_material(Area(left).union(Area(left.moved(down: 1))))
  })
}

// What the upper line has besides the letters' totals, from left to right.
fn beside_totals(region: Region, letters: [Piece], line: Int) -> Region {
  var rest = Region { pieces: region.pieces.filter(piece => may_stand_on(piece, line)) }
  for letter in letters {
    total = selections.remove_total(edit rest, letter)
    if not looks_like_total(region, total, letter) { rest.pieces.append(total) }
  }

  rest.pieces.sort_by(piece => piece.area.left)
  rest
}

// It's one expression, with no other subscript under it.
fn looks_like_total(region: Region, total: [Piece], letter: Piece) -> Bool {
  total is [first, ..]
    and first.starts_term()
    and not total.any(piece => piece.is_comma() or piece.class() == :relation)
    and not region.has_material(first.area_with(total).on_line(letter.line()))
}

fn may_stand_on(piece: Piece, line: Int) -> Bool {
  piece.line() == line or (piece.area.has_line(line) and matrices.is_tall_matrix(piece))
}

// It's a term, or a minus sign that touches one.
fn could_start_exponent(line: Region, piece: Piece) -> Bool {
  piece.starts_term()
    or (piece.kind is :part(:symbol(sign))
      and sign.shown == "−"
      and line.has_material(Area(piece.start().moved(right: 1))))
}

fn subscript_starts(row: [Node]) -> List<Position> {
  var starts = List<Position>()
  for node in row {
    if node.form is :scripted(_, subscript, _) {
      starts.extend(audit.ink_of(subscript.first_items(1)).first_items(1))
    }

    for part in node.form.rows() { starts.append(subscript_starts(part)) }
  }

  starts
}
