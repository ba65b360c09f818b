// Which line a formula stands on, once it has been read.
import ../audit
import ../formula { Node }
import ../reading/matrices

// A formula of nothing but matrices stands on any line that they all reach.
pub fn stands_on(formula: [Node], line: Int) -> Bool {
  formula.all(node => match node.form {
    :scripted(base, _, _) => stands_on(base, line)
    :root(_, inside) | :group(_, inside, _) if not inside.is_empty() => if matrices.has_no_baseline(
      node.form
    ) {
      reaches(node, line)
    } else {
      stands_on(inside, line)
    }

    // A degree sign may be a raised "o".
    :symbol(symbol) if symbol.shown == "°" and node != formula[0] => true
    else => node.ink.is_empty() or node.ink.any(at => at.line == line)
  })
}

fn reaches(node: Node, line: Int) -> Bool {
  ink = audit.ink_of([node])
  ink.any(at => at.line <= line) and ink.any(at => at.line >= line)
}
