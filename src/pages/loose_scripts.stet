// What's raised or lowered from a sentence is no formula of its own, even if it can be read as one.
//
//              2         2
//    Add (side)  to (base)  now.
import ../geometry { Area, Position, Span }
import ../reading/name_clues
import ../reading/piece { Piece }
import ../reading/region { Region }
import ../reading/tokens
import ../vocabulary { compares }
import ./block { Block, Line }
import ./words { Chunk }

// Whether all that's on the lines stands where the scripts of a sentence next to them would.
pub fn hang_on_sentence(block: Block, span: Span) -> Bool {
  // The nearest lines of a tall script needn't start at its corner.
  var upward = span, downward = span
  while is_clear_of_sentence(block, upward.top - 1, span.bottom) { upward.top -= 1 }
  while is_clear_of_sentence(block, downward.bottom, span.top - 1) { downward.bottom += 1 }

  Set.of([span, upward, downward]).any(lines => not of_sentences(block, lines).is_empty())
}

fn is_clear_of_sentence(block: Block, number: Int, main_line: Int) -> Bool {
  main = block.get_line(main_line) else return false
  line = block.get_line(number) else return false
  main.is_sentence
    and line.ink.all(at => not block.sheet.glyphs.has(Position { ..at, line: main_line }))
}

// If they hang on a sentence, and neither neighbor could own them all, the first symbol that a word
// has.
pub fn first_unowned(block: Block, span: Span) -> Piece? {
  unowned =
    try of_sentences(block, span).filter(part => part.is_of_word).min_by(part => part.area.left)
  for line in neighbors(block, span) {
    if parts_of(block, line, span)?.all(part => not part.is_of_word) == true { return none }
  }

  start = Position { line: unowned.area.top, column: unowned.area.left }
  tokens.skim(block.part(span)).piece_at(start)
}

// A chunk that stands where a script, a limit or a part of a fraction would.
data LoosePart { area: Area, is_of_word: Bool }

fn of_sentences(block: Block, span: Span) -> List<LoosePart> {
  lines = block.lines_in(span)
  if lines.any(line => line.has_sure_word()) { return [] }

  var found = List<LoosePart>()
  for sentence in neighbors(block, span).filter(line => line.is_sentence) {
    if are_indented_rows(block, sentence, span) { continue }
    if parts_of(block, sentence, span) is some(parts) { found.append(parts) }
  }

  found
}

// Beyond a sentence's end, that's anything below it, and above it an equation of several lines.
fn are_indented_rows(block: Block, sentence: Line, span: Span) -> Bool {
  end = sentence.chunks[sentence.chunks.size - 1].area.right
  if block.lines_in(span).any(line => line.ink[0].column < end) { return false }
  sentence.number < span.top
    or (span.height() > 1
      and tokens.skim(block.part(span)).pieces.any(piece => compares(piece.shown())))
}

fn neighbors(block: Block, span: Span) -> List<Line> {
  span.lines_beside().filter_map(number => block.get_line(number))
}

// A line that may own those next to it. `skimmed` has the pieces of them all.
data Host { line: read Line, words: List<Chunk>, skimmed: Region }

fn Host.new(block: Block, line: Line, beside: Span) -> Host {
  sheet = block.part(beside.union(Span(line.number)))
  skimmed = tokens.skim(sheet)
  Host {
    line,
    words: if line.is_sentence { words.in_sentence(sheet, skimmed, line.chunks) } else { [] },
    skimmed,
  }
}

// Returns none unless all that's on the lines could be raised or lowered from `main`.
fn parts_of(block: Block, main: Line, span: Span) -> List<LoosePart>? {
  host = Host(block, main, span)
  areas = block.lines_in(span)
    .flat_map(line => line.chunks.map(chunk => chunk.area))
    .filter(area => not host.is_in_matrix(area))

  var found = List<LoosePart>(), reached = 0
  for area in areas.sorted_by(each => each.left) {
    script = host.as_script(area, reached)
    if script is not none { reached = max(reached, area.right) }
    part = script else host.as_fraction_part(block, area) else host.as_limit(block, area, areas)
    found.push(try part)
  }

  found
}

// A script stands in the room just after a word or a term, and may have single spaces inside it.
// `reached` is where the scripts on its left end.
fn Host.as_script(self, script: Area, reached: Int) -> LoosePart? {
  base = try @line.chunks.last_where(chunk => chunk.area.left < script.right)
  corner = base.area.right
  goes_on = corner < reached and script.left <= reached + 1
  if script.left != corner and not (goes_on and corner < script.left) { return none }

  last = @skimmed.piece_at(Position { line: @line.number, column: corner - 1 })
  is_term = last is some(piece) and (piece.may_own_script() or piece.awaits_limits())
  is_of_word = @words.has(base)
  if is_term or is_of_word { LoosePart { area: script, is_of_word } } else { none }
}

// A numerator or a denominator is within its bar, which has something on its other side too.
fn Host.as_fraction_part(self, block: Block, part: Area) -> LoosePart? {
  opposite = @line.number + (@line.number - part.top).sign()
  bar = try @skimmed.pieces.first_where(
    piece => piece.kind is :dashes
      and piece.area.holds(part.on_line(@line.number))
      and not block.sheet.typed_in(piece.area.on_line(opposite)).is_empty()
  )
  LoosePart { area: part, is_of_word: @is_in_word(bar) }
}

// The spaces that a limit needs on each side. With only one, it may be part of a row such as
// "x = 5", which happens to pass under the sign.
const limit_clearance = 2

// `areas` are those of all the chunks in question.
fn Host.as_limit(self, block: Block, limit: Area, areas: [Area]) -> LoosePart? {
  room = Area { ..limit, left: limit.left - limit_clearance, right: limit.right + limit_clearance }
  if areas.any(other => other != limit and other.meets(room)) { return none }

  sign = try @skimmed.pieces.first_where(piece => @could_have_limit(block, piece, limit))
  LoosePart { area: limit, is_of_word: @is_in_word(sign) }
}

// A limit is in line with a sign that has a term. Only "sum" and the like have one over them, and
// then they have two.
fn Host.could_have_limit(self, block: Block, sign: Piece, limit: Area) -> Bool {
  if not sign.awaits_limits() or not sign.area.meets(limit.on_line(@line.number)) { return false }
  under = block.sheet.typed_in(sign.area.on_line(@line.number + 1))
  @has_term(sign)
    and (limit.top > @line.number or (sign.class() != :limit and not under.is_empty()))
}

// It may be negative, as in "max -x".
fn Host.has_term(self, sign: Piece) -> Bool {
  var next = @piece_after(sign) else return false
  if next.kind is :dashes
      and @piece_after(next) is some(term)
      and term.area.left == next.area.right {
    next = term
  }

  name_clues.opens_term(@skimmed, next) and not @is_in_word(next)
}

fn Host.piece_after(self, piece: Piece) -> Piece? {
  later = @skimmed.pieces.filter(
    other => other.area.has_line(@line.number) and other.area.left >= piece.area.right
  )
  later.min_by(other => other.area.left)
}

// A script may share its line with a row of the sentence's matrix.
fn Host.is_in_matrix(self, area: Area) -> Bool {
  @skimmed.pieces.any(
    pair => pair.kind is :tall_brackets(_)
      and pair.area.has_line(@line.number)
      and pair.area.holds(area)
  )
}

fn Host.is_in_word(self, piece: Piece) -> Bool { @words.any(word => word.area.meets(piece.area)) }
