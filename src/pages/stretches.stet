// Decides how much of what stands between two words of a sentence is a formula.
import ../geometry { Position }
import ../reading/fractions
import ../reading/piece { Piece }
import ../sheet { Sheet }

// `before` and `after` are left outside the formula, as text.
pub data Stretch { before: List<Position>, formula: List<Position>, after: List<Position> }

// Returns none if it's all text. `ink` is from left to right, and `skimmed` is the whole row.
pub fn as_formula(row: Sheet, skimmed: [Piece], ink: [Position], line: Int) -> Stretch? {
  area = row.area_of(ink)
  pieces = skimmed.filter(piece => piece.area.meets(area))
  off_line = ink.filter(at => at.line != line)
  if off_line.is_empty() and not pieces.any(piece => makes_formula(piece, pieces)) { return none }

  on_line = ink.filter(at => at.line == line)
  loose = unpartnered(pieces.filter(piece => piece.line() == line))
  var start = 0, end = on_line.size
  while start < end and (loose.has(on_line[start]) or is_loose_quote(row, pieces, on_line[start])) {
    start += 1
  }

  while start < end
      and (loose.has(on_line[end - 1]) or is_punctuation(row, pieces, on_line[end - 1])) {
    end -= 1
  }

  Stretch {
    before: on_line[..start],
    formula: off_line + on_line[start..end],
    after: on_line[end..],
  }
}

fn makes_formula(piece: Piece, stretch: [Piece]) -> Bool {
  match piece.kind {
    :dashes => piece.ink.size <= fractions.most_minus_signs
    :root_sign(_) => true

    // With no term, a sign such as "∑" is only being talked about.
    else => piece.class() is some(:sign | :operator | :function)
      or (piece.class() == :relation and piece.shown() != ":")
      or (piece.awaits_limits()
        and stretch.any(term => term.starts_term() and term.start() > piece.start()))
  }
}

fn unpartnered(line: [Piece]) -> Set<Position> {
  var opened = List<Position>(), closed = List<Position>()
  for piece in line {
    if piece.kind is :opening(_) { opened.push(piece.start()) }
    if piece.kind is :closing(_) and opened.pop() is none { closed.push(piece.start()) }
  }

  Set.of(opened + closed)
}

// A factorial, a prime and an ellipsis are symbols.
fn is_punctuation(row: Sheet, pieces: [Piece], at: Position) -> Bool {
  row.at(at) is "?" | ":"
    or is_loose_quote(row, pieces, at)
    or pieces.any(piece => piece.start() == at and piece.class() == :punctuation)
}

fn is_loose_quote(row: Sheet, pieces: [Piece], at: Position) -> Bool {
  row.at(at) is "“" | "”" | "\"" and not pieces.any(piece => piece.ink.has(at))
}
