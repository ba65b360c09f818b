// Checks a finished reading against what was typed, without relying on how it was found.
import ./formula { Node }
import ./geometry { Position }
import ./sheet { Sheet }

// Where each character that the row accounts for was typed.
pub fn ink_of(row: [Node]) -> List<Position> {
  var ink = List<Position>()
  for node in row {
    ink.extend(node.ink)
    for inner in node.form.rows() { ink.append(ink_of(inner)) }
  }

  ink
}

pub spec fn has_each_once(ink: [Position], sheet: Sheet) -> Bool {
  every at: Position {
    ink.count_of(at) == if sheet.glyphs.has(at) { 1 } else { 0 }
  }
}

pub fn matches_sheet(ink: [Position], sheet: Sheet) -> Bool {
  claim if result { has_each_once(ink, sheet) }

  var seen = Set<Position>()
  seen.reserve(ink.size)
  for index, position in ink {
    invariant every at: Position {
      ink[..index].count_of(at) == if seen.has(at) { 1 } else { 0 }
    }

    if seen.has(position) or not sheet.glyphs.has(position) { return false }
    seen.add(position)
  }

  sheet.glyphs.all((position, _) => seen.has(position))
}

pub spec fn is_top_down(inks: [List<Position>]) -> Bool {
  every later in 1..inks.size {
    every above in inks[later - 1] {
      every below in inks[later] { above.line < below.line }
    }
  }
}

pub fn runs_top_down(inks: [List<Position>]) -> Bool {
  claim if result { is_top_down(inks) }

  for later in 1..inks.size {
    lowest = inks[later - 1].max_by(at => at.line) else return false
    if inks[later].any(at => at.line <= lowest.line) { return false }
  }

  true
}
