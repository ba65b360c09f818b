// A fraction takes all that's in line with its bar, which may be the end of a neighbor's limit.
//
//          1
//    lim -----
//    x->0- x
import ../audit
import ../formula { Node, Row }
import ../geometry { Position }
import ../problem { Problem, part_at }
import ./region { Side }

// The report on the first symbol that touches a limit, but that a fraction beside it has.
pub fn find(formula: [Node]) -> Problem? {
  limits = limits_in(formula, [])
  if limits.is_empty() { return none }

  var held = Map<Position, Held>()
  add_held(edit held, formula, none)
  for limit in limits {
    ink = Set.of(audit.ink_of(limit.row))
    beside = ink.keys().flat_map(at => [at.moved(right: -1), at.moved(right: 1)])
    for at in (beside + corners(limit, held)).sorted() {
      symbol = held.get(at) else continue
      if not ink.has(at) and not limit.bars.has(symbol.part.bar) {
        return shared(symbol, limit.sign)
      }
    }
  }

  none
}

// `bars` are those of the fractions that the sign is in.
data Limit { sign: Node, side: Side, row: Row, bars: List<Position> }

fn limits_in(row: [Node], bars: [Position]) -> List<Limit> {
  var found = List<Limit>()
  for node in row {
    for index, part in node.form.rows() {
      if node.form is :operation(_, _, _) and not part.is_empty() {
        found.push(Limit {
          sign: node,
          side: if index == 0 { :below } else { :above },
          row: part,
          bars: copy bars,
        })
      }

      found.append(
        if node.form is :fraction(_, _) {
          limits_in(part, bars + [node.ink[0]])
        } else {
          limits_in(part, bars)
        }
      )
    }
  }

  found
}

// A numerator or a denominator. If it `has_sign`, as "a + b" does, it's no script that was cut off.
data Part { bar: Position, has_sign: Bool }

// A symbol, and the nearest such part that it's in.
data Held { name: Text, start: Position, part: Part }

fn add_held(edit held: Map<Position, Held>, row: [Node], around: Part?) {
  for node in row {
    if around is some(part) {
      for at in node.ink {
        held[at] = Held { name: node.form.title(), start: node.ink[0], part }
      }
    }

    for inner in node.form.rows() {
      has_sign = inner.any(each => each.form.class() is some(:sign | :operator))
      add_held(
        edit held,
        inner,
        if node.form is :fraction(_, _) { Part { bar: node.ink[0], has_sign } } else { around },
      )
    }
  }
}

// Where a script of the limit's last symbol would start. What's on the far side from the sign is
// often just a denominator that has an exponent, so it only counts if it's likely to be a script.
fn corners(limit: Limit, held: Map<Position, Held>) -> List<Position> {
  last = limit.row[limit.row.size - 1]
  end = last.ink.max() else return []
  if last.form is not :symbol(_) | :group(_, _, _) or not last.form.ends_term() { return [] }

  outward = limit.side.step
  (near, far) = (end.moved(down: -outward, right: 1), end.moved(down: outward, right: 1))
  var found = List<Position>()
  if limit.sign.ink.all(at => at.line != near.line) { found.push(near) }

  is_unlikely = last.form.shown() == "∞" or (last.form.class() == :number and limit.side is :below)
  if not is_unlikely and held.get(far)?.part.has_sign == false { found.push(far) }
  found
}

fn shared(symbol: Held, sign: Node) -> Problem {
  bar = symbol.part.bar
  Problem {
    at: symbol.start,
    reason: :ambiguous(
      "{symbol.name} is {if symbol.start.line < bar.line { "raised" } else { "lowered" }}",
      sign.located(),
      part_at("the fraction", bar),
    ),
  }
}
