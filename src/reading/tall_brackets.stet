// Finds the pairs of brackets that are several lines tall, and lifts them off the sheet.
import unicode
import ../formula { Fence }
import ../geometry { Area, Position }
import ../sheet { Sheet }
import ./piece { Piece }

type Facing = opens | closes | either

table Shape            | top: Str | middle: Str | bottom: Str | fence: Fence | facing: Facing {
  typed_round_left     | "("      | "("         | "("         | :round       | :opens
  typed_round_right    | ")"      | ")"         | ")"         | :round       | :closes
  typed_square_left    | "["      | "["         | "["         | :square      | :opens
  typed_square_right   | "]"      | "]"         | "]"         | :square      | :closes
  typed_curly_left     | `{`      | `{`         | `{`         | :curly       | :opens
  typed_curly_right    | "}"      | "}"         | "}"         | :curly       | :closes
  typed_upright        | "|"      | "|"         | "|"         | :uprights    | :either
  drawn_round_left     | "/"      | "|"         | `\`         | :round       | :opens
  drawn_round_right    | `\`      | "|"         | "/"         | :round       | :closes
  unicode_round_left   | "⎛"      | "⎜"         | "⎝"         | :round       | :opens
  unicode_round_right  | "⎞"      | "⎟"         | "⎠"         | :round       | :closes
  unicode_square_left  | "⎡"      | "⎢"         | "⎣"         | :square      | :opens
  unicode_square_right | "⎤"      | "⎥"         | "⎦"         | :square      | :closes
  unicode_upright      | "│"      | "│"         | "│"         | :uprights    | :either
}

// One bracket, or a pair of them with all that's between.
data Found { shape: Shape, area: Area }

// `lifted` is what has already been taken off the sheet, which brackets may still enclose.
pub fn lift(edit sheet: Sheet, lifted: [Piece]) -> List<Piece> {
  pairs = pair_up(sheet, lifted, find_brackets(sheet))
  pieces = pairs.filter(pair => not is_coincidence(sheet, pair, pairs)).map(pair => {
    left = Area { ..pair.area, right: pair.area.left + 1 }
    right = Area { ..pair.area, left: pair.area.right - 1 }
    Piece(:tall_brackets(pair.shape.fence), sheet.typed_in(left) + sheet.typed_in(right), pair.area)
  })

  for piece in pieces { sheet.erase(piece.ink) }
  pieces
}

// Returns them in the reading order of their tops.
fn find_brackets(sheet: Sheet) -> List<Found> {
  var brackets = List<Found>(), used = Set<Position>()
  for top in sheet.glyphs.keys().sorted() {
    if used.has(top) { continue }
    glyph = sheet.at(top)
    shape = Shape.all.first_where(shape => shape.top == glyph) else continue
    area = sheet.upright_stroke(top, shape.middle, shape.bottom) else continue
    used.extend(sheet.typed_in(area))
    brackets.push(Found { shape, area })
  }

  brackets
}

// A bracket with no partner of its own height stays on the sheet, as ordinary characters.
fn pair_up(sheet: Sheet, lifted: [Piece], brackets: [Found]) -> List<Found> {
  var pairs = List<Found>()
  for _, alike in brackets.group_by(
    found => (found.area.top, found.area.bottom, found.shape.fence)
  ) {
    var opened = List<Found>()
    for bracket in alike {
      partner = if bracket.shape.facing is :opens {
        none
      } else {
        opened.find_last_where(left => can_enclose(sheet, lifted, left.area.union(bracket.area)))
      }

      if partner is some(index) {
        pairs.push(Found { ..opened[index], area: opened[index].area.union(bracket.area) })
        opened.truncate(index)
      } else if bracket.shape.facing is not :closes {
        opened.push(bracket)
      }
    }
  }

  pairs
}

fn can_enclose(sheet: Sheet, lifted: [Piece], pair: Area) -> Bool {
  lines = lines_between(sheet, pair)
  (lines.any(line => not line.is_blank()) or lifted.any(piece => pair.holds(piece.area)))
    and lines.all(
      line => line.bytes.count(c => c is '(' | '[') == line.bytes.count(c => c is ')' | ']')
    )
}

// Matrix entries such as "f(x)" and "g(x)" often have their own brackets one above the other.
fn is_coincidence(sheet: Sheet, pair: Found, pairs: [Found]) -> Bool {
  pair.shape is :typed_round_left | :typed_upright
    and lines_between(sheet, pair.area).all(
      line => line == line.trim()
        and line.char_list().any(c => unicode.is_letter(c) or c.is_digit())
    )
    and pairs.any(outer => outer != pair and outer.area.holds(pair.area))
}

fn lines_between(sheet: Sheet, pair: Area) -> List<Text> {
  List.filled_by(pair.bottom - pair.top, down => {
    start = Position { line: pair.top + down, column: pair.left + 1 }
    List.filled_by(pair.width() - 2, right => sheet.at(start.moved(right: right))).join("")
  })
}
