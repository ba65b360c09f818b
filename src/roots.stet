// Reads what's under a root sign.
import ./baseline { Base }
import ./formula { Form }
import ./geometry { Area }
import ./piece { Piece }
import ./reader
import ./region { Region }

// Takes what's under the roof out of the region, and returns the root.
pub fn read_roofed(edit region: Region, sign: Piece, roof: Area) -> Piece {
  // A subscript or a denominator may hang below the foot of the sign.
  under = roof.union(region.stretch(roof.on_line(sign.start().line), :below))
  inside =
    reader.read_baseline(region.remove_contents(sign, under)) else fail sign.problem(:empty_root)
  area = sign.area.union(under)
  Piece { ..sign, kind: :part(:root([], inside.row())), area, head: area.on_line(inside.line) }
}

// A sign with no roof covers the one term that follows it.
pub fn apply_bare_signs(take terms: List<Base>) -> List<Base> {
  var done = List<Base>()
  while terms.pop() is some(term) {
    if term.piece.kind is :root_sign(_) {
      radicand = done.pop() else fail term.piece.problem(:empty_root)
      done.push(bare_root(term.piece, radicand))
    } else {
      done.push(term)
    }
  }

  done.reverse()
  done
}

fn bare_root(sign: Piece, radicand: Base) -> Base {
  :root_sign(index) = sign.kind else panic("the piece isn't a root sign")
  covered = radicand.piece
  if not (covered.starts_term() and covered.ends_term()) { fail sign.problem(:empty_root) }
  if radicand.raised is [exponent, ..] { fail exponent.as_ambiguous(covered, sign.located()) }

  area = sign.area.union(radicand.area())
  form = Form.root(index, radicand.nodes())
  Base { piece: Piece { ..sign, kind: :part(form), area } }
}
