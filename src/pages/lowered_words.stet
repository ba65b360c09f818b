// A line whose words all stand where subscripts would is no sentence.
//
//    25      = 21
//      eight     ten
import ../geometry { Area }
import ../reading/region { Region }
import ../reading/tokens
import ../sheet { Sheet }
import ./block { Line }
import ./words { Chunk }

pub fn are_subscripts(sheet: Sheet, above: Line, line: Line) -> Bool {
  // The line above then has this one's exponents, and not its owners.
  if line.ink[0].column < above.ink[0].column { return false }

  upper = tokens.skim(sheet.only(above.ink))
  lowered = in_subscript_places(upper, above, line)
  if lowered.is_empty() { return false }

  alone = sheet.only(line.ink)
  found = words.in_sentence(alone, tokens.skim(alone), line.chunks)

  // A subscript may run on under a sign, but so may the first word of an indented sentence.
  found.all(word => lowered.has(word.area))
    and (found.all(word => is_clear(upper, word))
      or not line.chunks.any(chunk => is_under_term(upper, chunk)))
}

// A subscript starts at its owner's corner, and may have single spaces if room was left for it.
fn in_subscript_places(upper: Region, above: Line, line: Line) -> List<Area> {
  last = above.chunks[above.chunks.size - 1]
  var places = List<Area>()
  for chunk in line.chunks {
    is_at_corner =
      upper.pieces.any(owner => owner.takes_scripts() and owner.area.right == chunk.area.left)
    follows_heading = last.is_sure() and last.area.right == chunk.area.left
    goes_on = places.last()?.right == chunk.area.left - 1 and chunk.area.right <= last.area.left
    if (is_at_corner and not follows_heading) or goes_on { places.push(chunk.area) }
  }

  places
}

fn is_clear(upper: Region, chunk: Chunk) -> Bool { not upper.has_material(over(chunk)) }

fn is_under_term(upper: Region, chunk: Chunk) -> Bool {
  upper.pieces.any(piece => piece.takes_scripts() and piece.area.meets(over(chunk)))
}

fn over(chunk: Chunk) -> Area { chunk.area.on_line(chunk.area.top - 1) }
