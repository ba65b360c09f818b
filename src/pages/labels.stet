// The labels that number exercises. In round brackets, they can look just like a column vector.
//
//    (a) (x + 1)(x + 2)        (1) + (3)
//    (b) (x + 3)(x - 4)        (2)   (4)
import unicode
import ../geometry { Position }
import ../reading/region { Side }
import ../sheet { Sheet }
import ./block { Line }
import ./words

// As in "1.", "(a)", "iv)" or "2(b)".
pub fn is_label(typed: Str) -> Bool {
  marks = unicode
    .split_where(typed, glyph => glyph is '(' | ')' | '.')
    .filter(mark => not mark.is_empty())
  (typed.ends_with(".") or typed.ends_with(")"))
    and (marks.size == 1 or (marks.size == 2 and typed[0].is_digit()))
    and marks.all(
      mark => (mark.size == 1 and mark[0].is_letter())
        or mark.bytes.all(byte => byte.is_digit())
        or mark.bytes.all(byte => byte.lower_ascii() is 'i' | 'v' | 'x')
    )
}

// For each line, whether it starts with a label in round brackets, and goes straight on to another
// opening bracket. A line of column vectors doesn't count, if another of their lines isn't like
// that.
pub fn find_exercises(sheet: Sheet, lines: [Line]) -> List<Bool> {
  starts = lines.map(line => starts_on(sheet, line.ink))
  List.filled_by(lines.size, index => {
    start = starts[index].first() else return false
    Side.all.all(side => {
      var other = index + side.step
      while lines.get(other) is some(line)
          and start.goes_on(sheet, lines[index].number, line.number) {
        if not starts[other].has(start) { return false }
        other += side.step
      }

      true
    })
  })
}

// The columns where a label opens, and where the bracket after it does.
data Start { label: Int, bracket: Int }

fn Start.goes_on(self, sheet: Sheet, line: Int, other: Int) -> Bool {
  [@label, @bracket].all(
    column => sheet.at(Position { line, column }) == sheet.at(Position { line: other, column })
  )
}

// A line may have several labels, as in "1. (a) (i)".
fn starts_on(sheet: Sheet, line: [Position]) -> List<Start> {
  var found = List<Start>(), rest = line
  while rest.find_where(at => sheet.at(at) == ")") is some(closer) {
    labels = rest[..closer + 1]
    [opener] = labels.filter(at => sheet.at(at) == "(") else break
    if not words.chunks(sheet, labels).all(chunk => is_label(sheet.text_of(chunk.ink))) { break }

    rest = rest[closer + 1..]
    if rest.first() is some(next) and sheet.at(next) is "(" | "[" | `{` | "|" {
      found.push(Start { label: opener.column, bracket: next.column })
    }
  }

  found
}
