// Decides whether digits that are joined by commas are one number, such as 12,500, or a list, such
// as 25,50,100. A run is never partly one and partly the other.
import ../geometry { Area, Position }
import ../sheet { Sheet }
import ../vocabulary
import ./piece { Piece }

// `tokens` are in the order they were typed, with each comma on its own. `lifted` is what had been
// taken off the sheet before they were read.
pub fn join(take tokens: List<Piece>, sheet: Sheet, lifted: [Piece]) -> List<Piece> {
  if not tokens.any(token => token.is_comma()) { return tokens }

  pairs = bracket_pairs(tokens)
  var joined = List<Piece>(), spaced = Map<Area, Bool>()
  for run in runs(tokens) {
    number = as_number(run) else {
      joined.extend(run)
      continue
    }

    could_be_list = not is_plainly_number(run, sheet)
      and nearest_pair(pairs, lifted, number.area) is some(pair)
      and not spaced.get_or_insert_by(pair, () => holds_space(pair, sheet, lifted))
    if could_be_list { joined.extend(run) } else { joined.push(number) }
  }

  joined
}

// A token that no comma joins to another is a run by itself.
fn runs(tokens: [Piece]) -> List<[Piece]> {
  var found = List<[Piece]>(), start = 0
  while start < tokens.size {
    var last = start
    while tokens[last..] is [left, comma, right, ..] and joins(left, comma, right) { last += 2 }
    found.push(tokens[start..last + 1])
    start = last + 1
  }

  found
}

fn joins(left: Piece, comma: Piece, right: Piece) -> Bool {
  comma.is_comma()
    and left.class() == :number
    and right.class() == :number
    and left.ink.has(comma.start().moved(right: -1))
    and right.start() == comma.start().moved(right: 1)
    and not spelling(right).starts_with(".")
}

// The number that a run with commas spells, if all of it fits.
fn as_number(run: [Piece]) -> Piece? {
  if run.size == 1 { return none }
  typed = run.map(token => spelling(token)).join("")
  (whole, decimals) = typed.cut('.')
  groups = whole.split(',').list()
  fits = decimals?.has(',') != true
    and groups[0].size <= 3
    and not groups[0].starts_with("0")
    and groups[1..].all(group => group.size == 3)
  if not fits { return none }

  ink = run.flat_map(token => token.ink)
  Piece(:part(:symbol(vocabulary.number(typed))), ink, run[0].area_with(run))
}

// No item of a list is typed as "050", and a list of sums of money has a "₦" before each.
fn is_plainly_number(run: [Piece], sheet: Sheet) -> Bool {
  run[1..].any(token => spelling(token).starts_with("0"))
    or sheet.at(run[0].start().moved(right: -1)) == "₦"
}

// What each pair of brackets that's one line tall covers. A pair comes before those around it.
fn bracket_pairs(tokens: [Piece]) -> List<Area> {
  var pairs = List<Area>(), opened = List<Area>()
  for token in tokens {
    if token.kind is :opening(_) { opened.push(token.area) }
    if token.kind is :closing(_) and opened.pop() is some(opener) and opener.top == token.line() {
      pairs.push(opener.union(token.area))
    }
  }

  pairs
}

// The nearest brackets around the run, unless they're tall.
fn nearest_pair(pairs: [Area], lifted: [Piece], run: Area) -> Area? {
  pair = try pairs.first_where(each => each.holds(run))
  has_nearer = lifted.any(
    tall => tall.kind is :tall_brackets(_) and tall.area.holds(run) and tall.area.left > pair.left
  )
  if has_nearer { none } else { pair }
}

// Whether there's a space between two of the symbols inside the pair, on its line.
fn holds_space(pair: Area, sheet: Sheet, lifted: [Piece]) -> Bool {
  filled = List
    .filled_by(pair.width() - 2, offset => pair.left + 1 + offset)
    .filter(column => has_symbol(Position { line: pair.top, column }, sheet, lifted))
  filled.last() != filled[0] + filled.size - 1
}

// A quotation is one symbol, spaces and all.
fn has_symbol(at: Position, sheet: Sheet, lifted: [Piece]) -> Bool {
  sheet.glyphs.has(at)
    or lifted.any(
      piece => piece.area.meets(Area(at)) and (piece.class() == :words or piece.ink.has(at))
    )
}

fn spelling(token: Piece) -> Str {
  :part(:symbol(symbol)) = token.kind else panic("a run has only numbers and commas")
  symbol.shown
}
