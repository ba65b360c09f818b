// A typewriter has no integral sign or sigma, so typists draw them. This lifts them off the sheet.
//
//     /    ___    ====
//     |    \      \
//     /    /__     >
//                 /
//                 ====
import ../geometry { Area, Position }
import ../sheet { Sheet }
import ../vocabulary
import ./piece { Piece }

pub fn lift(edit sheet: Sheet) -> List<Piece> {
  var signs = List<Piece>()
  for start in sheet.glyphs.keys().sorted() {
    sign = sign_at(sheet, start) else continue
    sheet.erase(sign.ink)
    signs.push(sign)
  }

  signs
}

fn sign_at(sheet: Sheet, start: Position) -> Piece? {
  match sheet.at(start) {
    "/" => drawn("∫", try integral_at(sheet, start))
    "⌠" => drawn("∫", sheet.typed_in(try sheet.upright_stroke(start, "⎮", "⌡")))
    `\` => drawn("∑", try sigma_at(sheet, start))
    else => none
  }
}

fn drawn(sign: Str, take ink: List<Position>) -> Piece {
  var area = Area(ink[0])
  for at in ink { area = area.union(Area(at)) }
  Piece {
    kind: :part(:symbol(vocabulary.known(sign))),
    ink,
    area,
    head: area.on_line(area.middle_line()),
  }
}

// The slash at each end is in the stem's column, or slants one column away from it.
fn integral_at(sheet: Sheet, top: Position) -> List<Position>? {
  var ink: List<Position> = [top], stem = try under(sheet, top, "|")
  while sheet.at(stem) == "|" {
    ink.push(stem)
    stem = stem.moved(down: 1)
  }

  // With a backslash, it's a round bracket.
  if sheet.at(stem) == `\` { return none }
  ink + [try under(sheet, stem.moved(down: -1), "/")]
}

fn under(sheet: Sheet, at: Position, glyph: Str) -> Position? {
  [at.moved(down: 1), at.moved(down: 1, right: -1)].first_where(place => sheet.at(place) == glyph)
}

// `start` is the first backslash, just under the top edge.
fn sigma_at(sheet: Sheet, start: Position) -> List<Position>? {
  var ink = try edge_at(sheet, start.moved(down: -1)), slope = 0
  while sheet.at(start.moved(down: slope, right: slope)) == `\` {
    ink.push(start.moved(down: slope, right: slope))
    slope += 1
  }

  var at = start.moved(down: slope - 1, right: slope)
  if sheet.at(at.moved(down: 1)) is ">" | ")" {
    at = at.moved(down: 1)
    ink.push(at)
  }

  for _ in 0..slope {
    at = at.moved(down: 1, right: -1)
    if sheet.at(at) != "/" { return none }
    ink.push(at)
  }

  is_underscored = sheet.at(at.moved(right: 1)) == "_"
  ink + try edge_at(sheet, if is_underscored { at.moved(right: 1) } else { at.moved(down: 1) })
}

fn edge_at(sheet: Sheet, start: Position) -> List<Position>? {
  width = sheet.run(start, glyph => glyph is "_" | "-" | "=").size
  if width < 2 { none } else { sheet.typed_in(Area(start, width)) }
}
