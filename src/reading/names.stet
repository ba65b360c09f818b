// A word such as "max" or "int" is usually an operator, but it may be a plain name.
//
//    v    = max f(x)
//     max    x
//
// What it is depends on the parts of the formula, and they depend on what it is, since an operator
// takes its neighbors for limits. So each word that might be a name is first read as one. Those
// that turn out not to be become operators, and the formula is read again.
import ../formula { Node, Row }
import ../geometry { Position }
import ../sheet { Sheet }
import ../vocabulary
import ./name_clues { Evidence }
import ./name_rules
import ./piece { Piece }
import ./reader
import ./region { Region }

// Trying each choice of this many words takes 63 readings. Any more are tried one at a time.
const most_doubts = 6

// `whole` has all the pieces of the formula that's typed on the sheet.
pub fn read_with_names(sheet: Sheet, take whole: Region) -> Row {
  words = whole.pieces.filter_map(piece => possible_name(sheet, whole, piece))
  if words.is_empty() { return reader.read_region(whole.pieces) }

  var names = copy words
  formula = read_with_blame(whole, edit names) catch problem {
    return reconsider(whole, words, names, has_failed: true) else fail problem
  }

  reconsider(whole, words, names, has_failed: false) else formula
}

fn read_with_blame(whole: Region, edit names: List<Piece>) -> Row {
  var blame = Blame {}
  loop {
    return read_with_rightful(whole, edit names) catch problem {
      // The names allow two readings, so an operator would only add a third.
      if problem.reason is :script_or_row(_, _) { fail problem }

      culprits = blame.culprits(whole, names, problem.at)
      if culprits.is_empty() { fail problem }
      names.retain(name => not culprits.has(name.start()))
      continue
    }
  }
}

// Makes operators of the names that the rules don't allow, until they allow all that are left.
fn read_with_rightful(whole: Region, edit names: List<Piece>) -> Row {
  loop {
    formula = reader.read_region(with_names(whole, names))
    if names.is_empty() { return formula }
    confirmed = Set.of(name_rules.rightful_names(formula))
    if confirmed.size == names.size { return formula }
    names.retain(name => confirmed.has(name.start()))
  }
}

// While one word was wrongly a name, others may have been made operators for no fault of their own.
// Returns the reading that keeps the most of them as names, if any can be.
fn reconsider(whole: Region, words: [Piece], names: [Piece], has_failed: Bool) -> Row? {
  dropped = words.size - names.size
  if dropped < 2 { return none }
  doubts_all = has_failed and dropped <= most_doubts
  kept = Set.of(names.map(name => name.start()))
  doubts = words.filter(
    word => not kept.has(word.start()) and (doubts_all or name_clues.is_in_doubt(whole, word))
  )
  if doubts.size > most_doubts { return restore_in_turn(whole, names, doubts) }

  for choice in choices(doubts) {
    if read_restored(whole, names, choice) is some(formula) { return formula }
  }

  none
}

fn restore_in_turn(whole: Region, take names: List<Piece>, doubts: [Piece]) -> Row? {
  var best: Row? = none
  for word in doubts {
    formula = read_restored(whole, names, [word]) else continue
    names.push(word)
    best = formula
  }

  best
}

// The reading in which the `restored` words are names too, if the rules allow that.
fn read_restored(whole: Region, names: [Piece], restored: [Piece]) -> Row? {
  var trial = names + restored
  formula = read_with_rightful(whole, edit trial) catch _ { return none }
  if restored.all(word => trial.has(word)) { formula } else { none }
}

// Each way to choose at least one of the words, with the largest first.
fn choices(words: [Piece]) -> List<List<Piece>> {
  var found = List<List<Piece>>()
  for word in words {
    found.append(found.map(choice => choice + [word]) + [[word]])
  }

  found.sorted_by(choice => -choice.size)
}

// What's known of the names in a formula that couldn't be read.
data Blame { evidence: Map<Position, Evidence?> = Map(), blamed: Int = 0 }

// The names that are likeliest to have caused a problem by being operators.
fn Blame.culprits(edit self, whole: Region, names: [Piece], at: Position) -> Set<Position> {
  var suspects = List<(Int, Position)>()
  for name in names {
    known =
      @evidence.get_or_insert_by(name.start(), () => name_clues.evidence_of_operator(whole, name))
    if known is some(evidence) { suspects.push((evidence.strength(), name.start())) }
  }

  strongest = suspects.max()?.0
  suspects.retain(((strength, _)) => strength == strongest)
  suspects.sort_by(((_, start)) => (start.line - at.line).abs() + (start.column - at.column).abs())

  // Taking more each time keeps the readings few, however many names there are.
  nearest = suspects.first_items(max(@blamed / 2, 1))
  @blamed += nearest.size
  Set.of(nearest.map(((_, start)) => start))
}

fn with_names(whole: Region, names: [Piece]) -> List<Piece> {
  by_start = Map.of(names, name => (name.start(), name))
  whole.pieces.map(piece => by_start.get(piece.start()) else piece)
}

fn possible_name(sheet: Sheet, whole: Region, piece: Piece) -> Piece? {
  if not piece.awaits_limits() { return none }
  symbol = try vocabulary.plain_name(piece.ink.map(at => sheet.at(at)).join(""))
  name = Piece { ..piece, kind: :part(:symbol(symbol)) }
  if name_clues.may_be_name(whole, name) { name } else { none }
}
