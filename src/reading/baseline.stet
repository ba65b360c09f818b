// Finds the main baseline of a region, and gives each raised or lowered piece to a part on it.
// Every exponent and subscript is then a region of its own.
import ../formula { Node, Row }
import ../geometry { Area }
import ../problem { Problem }
import ../vocabulary
import ./matrices
import ./ownership {
  has_one_owner, has_rival, is_candidate, is_contested, is_left_to_right, is_nearest,
}
import ./phrase
import ./piece { Piece }

// The main baseline is the line of the leftmost piece, since nothing to its left could own it.
pub fn find(take pieces: List<Piece>) -> Baseline? {
  claim if succeeds and not (old pieces).is_empty() {
    result is some(main) and not main.bases.is_empty()
  }

  // Every piece on the line is a part of it, and no piece off the line has two possible owners.
  claim if succeeds and result is some(main) {
    every piece in old pieces {
      if piece.line() == main.line {
        main.parts().has(piece)
      } else {
        has_one_owner(main.parts(), piece.area)
      }
    }
  }

  pieces.sort_by(piece => piece.reading_order())
  line = try pieces.first()?.line()

  var baseline = Baseline(pieces, line)
  spec parts = baseline.parts()
  for index, piece in pieces {
    invariant baseline.line == line and baseline.parts() == parts
    invariant every placed in pieces[..index] {
      placed.line() == line or has_one_owner(parts, placed.area)
    }

    if piece.line() != line { baseline.add_script(piece) }
  }

  baseline
}

pub type Baseline { pub readonly line: Int, pub readonly bases: List<Base> }
  claim is_left_to_right(@bases.map(base => base.piece))

// A piece on a baseline, and the pieces of its scripts so far.
pub data Base { piece: Piece, lowered: List<Piece> = [], raised: List<Piece> = [] }

// Where a piece that's off the baseline belongs. The numbers are positions in `bases`.
pub type Placement =
  | script(Int)
  | overhang(Int)  // a script that runs on above or below a sign, which can't own it
  | contested(Int, Int)
  | stray

pub spec fn Baseline.parts(self) -> [Piece] { @bases.map(base => base.piece) }

pub fn Baseline.new(pieces: [Piece], line: Int) -> Baseline {
  proved require is_left_to_right(pieces)

  Baseline {
    line,
    bases: pieces.filter_map(piece => if piece.line() == line {
      some(Base { piece })
    } else {
      none
    }),
  }
}

pub fn Baseline.row(self) -> Row {
  claim if succeeds and not @bases.is_empty() { not result.is_empty() }

  phrase.join(phrase.terms(@bases))
}

pub fn Baseline.place(self, piece: Piece) -> Placement {
  // A piece only goes to a part on its left, and never if another part that can have scripts stands
  // between them, or in line with the piece.
  claim if result is :script(chosen) | :overhang(chosen) {
    is_nearest(@parts(), chosen, piece.area) and not has_rival(@parts(), chosen, piece.area)
  }

  // A piece with two possible owners is never called stray, and both owners are named.
  claim every nearest in 0..@bases.size {
    if is_contested(self, nearest, piece.area) {
      result is :contested(first, second)
        and first == nearest
        and nearest < second < @bases.size
        and if has_rival(@parts(), nearest, piece.area) {
          is_candidate(@bases[second].piece, piece.area)
        } else {
          second == nearest + 1
        }
    }
  }

  // A piece at the corner of its only possible owner is never refused.
  claim every nearest in 0..@bases.size {
    if is_nearest(@parts(), nearest, piece.area)
        and not has_rival(@parts(), nearest, piece.area)
        and @bases[nearest].piece.area.right == piece.area.left
        and not piece.area.has_line(@line) {
      result is :script(_) | :overhang(_)
    }
  }

  area = piece.area
  if area.has_line(@line) { return :stray }

  reached = @bases[..@bases.partition_point(base => base.piece.head.left < area.right)]

  // The search is exact, because the baseline is sorted.
  prove every index in 0..@bases.size {
    (index < reached.size) == (@bases[index].piece.head.left < area.right)
  }

  owner = reached.find_last_where(
    base => base.piece.takes_scripts() and base.piece.area.right <= area.left
  ) else return :stray

  // There's only one nearest part, so the claims are all about `owner`.
  prove every nearest in 0..@bases.size {
    is_nearest(@parts(), nearest, area) == (nearest == owner)
  }

  passed = reached[owner + 1..]
  if passed.find_where(base => base.piece.takes_scripts()) is some(rival) {
    return :contested(owner, owner + 1 + rival)
  }

  // A script starts at its owner's corner, and may have single spaces inside it.
  base = @bases[owner]
  script = if piece.line() < @line { base.raised[..] } else { base.lowered[..] }
  gap = area.left - base.piece.area_with(script).right
  if not passed.is_empty() {
    return if gap <= 0 { :overhang(owner) } else { :stray }
  }

  if gap <= 0 or (gap == 1 and not script.is_empty()) { return :script(owner) }

  is_between_terms = @bases.get(owner + 1)?.piece.starts_term() == true
  if is_between_terms { :contested(owner, owner + 1) } else { :stray }
}

fn Baseline.add_script(edit self, piece: Piece) {
  claim @line == old @line and @parts() == (old self).parts()
  claim if succeeds { has_one_owner(@parts(), piece.area) }

  // A piece with two possible owners is reported as that, at its own line and column.
  claim every nearest in 0..@bases.size {
    if is_contested(old self, nearest, piece.area) {
      fails Problem { at, reason: :ambiguous(_, _, _) } and at == piece.ink[0]
    }
  }

  match @place(piece) {
    :script(owner) | :overhang(owner) => @attach(owner, piece)
    :contested(owner, rival) =>
      fail piece.as_ambiguous(@bases[owner].piece, @bases[rival].piece.located())
    :stray => fail piece.as_stray()
  }
}

pub fn Baseline.attach(edit self, owner: Int, piece: Piece) {
  claim @line == old @line and @parts() == (old self).parts()

  edit base = @bases[owner]
  if piece.line() < base.piece.line() { base.raised.push(piece) } else { base.lowered.push(piece) }
}

pub fn Base.scripts(self) -> List<Piece> { @raised + @lowered }

pub fn Base.area(self) -> Area { @piece.area_with(@raised).union(@piece.area_with(@lowered)) }

pub fn Base.space_before(self, next: Base) -> Int { next.area().left - @area().right }

pub fn Base.nodes(self) -> Row {
  claim if succeeds { not result.is_empty() }

  with_scripts([@piece.node()], @read_script(@lowered), @read_script(@raised))
}

fn Base.read_script(self, script: [Piece]) -> Row {
  area = script.first()?.area_with(script) else return []
  if area.bottom < @piece.area.top or area.top > @piece.area.bottom { fail script[0].as_stray() }

  // This is a line of working, such as "= 5", that happens to start at a corner.
  if script[0].class() == :relation { fail script[0].as_stray() }

  // Two matrices side by side can be given different lines, but neither is the other's script.
  if matrices.is_tall_matrix(script[0])
      and area.top < @piece.area.bottom - 1
      and @piece.area.top < area.bottom - 1 {
    fail script[0].as_stray()
  }

  // Only brackets show that a script applies to the whole of a fraction or a root.
  if @piece.kind is :part(:fraction(_, _) | :root(_, _)) {
    fail script[0].as_ambiguous(@piece, "a part of it")
  }

  find(script)?.row() else []
}

fn with_scripts(take base: Row, take subscript: Row, take exponent: Row) -> Row {
  if subscript.is_empty() and exponent.is_empty() { return base }

  // A typewriter has no degree sign, so typists raise an "o".
  if base is [number] and number.form.class() == :number and subscript.is_empty() {
    if exponent is [letter] and letter.form == :symbol(vocabulary.known("o")) {
      return [number, Node { form: :symbol(vocabulary.known("°")), ink: letter.ink }]
    }
  }

  [Node { form: :scripted(base, subscript, exponent), ink: [] }]
}
