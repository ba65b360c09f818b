// Finds the root signs that have a roof of underscores, and lifts their strokes off the sheet.
//
//      ___      _______       _____
//    \/ x      /  2          √x + 1
//            \/  x  + 1
import ../geometry { Area, Position }
import ../sheet { Sheet }
import ./piece { Piece }

pub fn lift(edit sheet: Sheet) -> List<Piece> {
  var radicals = List<Piece>()

  // An outer sign is further left, so it finds its roof before one inside it can.
  feet = sheet.glyphs.filter_map((at, glyph) => if glyph is `\` | "√" { some(at) } else { none })
  for foot in feet.sorted_by(at => (at.column, at.line)) {
    radical = if sheet.at(foot) == "√" { printed_at(sheet, foot) } else { drawn_at(sheet, foot) }
    if radical is some(found) {
      sheet.erase(found.ink)
      radicals.push(found)
    }
  }

  radicals
}

fn drawn_at(sheet: Sheet, foot: Position) -> Piece? {
  var strokes: List<Position> = [foot], tip = foot.moved(right: 1)
  while sheet.at(tip) == "/" {
    strokes.push(tip)
    tip = tip.moved(down: -1, right: 1)
  }

  if strokes.size == 1 { none } else { with_roof(sheet, strokes, tip) }
}

// A "√" can't grow, so its roof may be some lines up, to leave room for exponents.
fn printed_at(sheet: Sheet, foot: Position) -> Piece? {
  for line in reverse sheet.first_line..foot.line {
    above = Position { ..foot, line }
    for start in [above, above.moved(right: 1)] {
      if with_roof(sheet, [foot], start) is some(radical) { return radical }
    }
  }

  none
}

fn with_roof(sheet: Sheet, strokes: [Position], start: Position) -> Piece? {
  width = sheet.run(start, glyph => glyph == "_").size
  if width == 0 or sheet.at(start.moved(right: -1)) == "_" { return none }
  roof = Area(start, width)
  Piece(:radical(roof), strokes + sheet.typed_in(roof), roof.union(Area(strokes[0])))
}
