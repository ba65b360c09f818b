// A word such as "max" or "int" is usually an operator, but it may be a plain name.
//
//    v    = max f(x)
//     max    x
//
// What it is depends on the parts of the formula, and they depend on what it is, since an operator
// takes its neighbors for limits. So each word that might be a name is first read as one. Those
// that turn out not to be become operators, and the formula is read again.
import ./formula { Node, Row }
import ./fractions
import ./geometry { Area, Position }
import ./limits
import ./piece { Piece }
import ./reader
import ./region { Region, Side }
import ./sheet { Sheet }
import ./vocabulary

// The most spaces between an operator that has no limit and its term.
const reach = 2

// With fewer, a word isn't blamed for a problem. As an operator it could hide the true cause, by
// taking the rest of the formula for its limits.
const enough_marks = 2

pub fn read_page(sheet: Sheet, page: Region) -> Row {
  var names = page.pieces.filter_map(piece => possible_name(sheet, page, piece)), blamed = 0
  loop {
    formula = reader.read_region(with_names(page, names)) catch problem {
      // Blaming more of them each time keeps the readings few.
      culprits = starts(suspects(page, names, problem.at).first_items(1 + blamed / 4))
      if culprits.is_empty() { fail problem }
      blamed += culprits.size
      names.retain(name => not culprits.has(name.start()))
      continue
    }

    if names.is_empty() { return formula }
    confirmed = Set.of(rightful_names(formula))
    if confirmed.size == names.size { return formula }
    names.retain(name => confirmed.has(name.start()))
  }
}

fn starts(pieces: [Piece]) -> Set<Position> { Set.of(pieces.map(piece => piece.start())) }

fn with_names(page: Region, names: [Piece]) -> List<Piece> {
  by_start = Map.of(names, name => (name.start(), name))
  page.pieces.map(piece => by_start.get(piece.start()) else piece)
}

fn possible_name(sheet: Sheet, page: Region, piece: Piece) -> Piece? {
  if not piece.awaits_limits() { return none }
  name = try vocabulary.plain_name(piece.ink.map(at => sheet.at(at)).join(""))
  if not is_at_lower_corner(page, piece) { return none }
  Piece { ..piece, kind: :part(:symbol(name)) }
}

// Whether the piece is where a subscript would start.
fn is_at_lower_corner(page: Region, piece: Piece) -> Bool {
  page.pieces.any(base => {
    if base.area.right != piece.area.left or base.area.top >= piece.line() { return false }
    if piece.line() <= base.area.bottom { return base.may_own_script() }

    // Brackets on one line reach as far down as the scripts inside them.
    under = Area { ..base.area, top: base.area.bottom, bottom: piece.line() }
    base.kind is :closing(_) | :upright and not page.has_material(under)
  })
}

// The names that may have caused a problem by being operators, with the likeliest first.
fn suspects(page: Region, names: [Piece], at: Position) -> List<Piece> {
  names
    .filter(name => operator_marks(page, name) >= enough_marks)
    .sorted_by(name => (not has_limit(page, name, :below), (name.area.left - at.column).abs()))
}

// Counts the reasons to think that the word is an operator after all: each limit, and a term.
fn operator_marks(page: Region, word: Piece) -> Int {
  limit_count = Side.all.count(side => has_limit(page, word, side))
  next = next_on_line(page, word) else return limit_count

  // Tall brackets reach a subscript's line whether or not they stand on it.
  is_term = next.area.left - word.area.right <= reach
    and opens_term(page, next)
    and not (next.kind is :tall_brackets(_) and is_at_lower_corner(page, word))
  limit_count + if is_term { enough_marks } else { 1 }
}

// What follows the word on its line, unless that looks like another part's subscript or
// denominator.
fn next_on_line(page: Region, word: Piece) -> Piece? {
  after = page.pieces.filter(
    piece => piece.area.has_line(word.line()) and piece.area.left >= word.area.right
  )
  next = try after.min_by(piece => piece.area.left)
  is_denominator = page.piece_at(next.start().moved(down: -1)) is some(above)
    and above.area.left >= word.area.right
    and fractions.is_bar(page, above)
  if is_denominator or is_at_lower_corner(page, next) { none } else { next }
}

fn opens_term(page: Region, piece: Piece) -> Bool {
  piece.starts_term()
    or piece.kind is :radical(_) | :tall_brackets(_) | :upright
    or fractions.is_bar(page, piece)
}

fn has_limit(page: Region, word: Piece, side: Side) -> Bool {
  zone = limits.limit_zone(word, side)
  page.pieces.any(
    piece => piece.area.meets(zone)
      and not piece.area.has_line(word.line())
      and not (piece.area.width() >= word.area.width() and fractions.is_bar(page, piece))
  )
}

// Where those names start that the rules allow, now that the parts are known.
fn rightful_names(row: [Node]) -> List<Position> {
  var found = List<Position>()
  for node in row {
    if node.form is :scripted(_, [only], _) | :selection(_, _, [only]) and is_name(only) {
      found.push(only.ink[0])
    }

    for part in node.form.rows() { found.append(rightful_names(part)) }
  }

  found
}

fn is_name(node: Node) -> Bool { node.form is :symbol(symbol) and symbol.class is :name }
