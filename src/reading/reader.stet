// Recovers a formula's structure from its layout.
import ../audit
import ../formula { Row }
import ../problem { Problem }
import ../refusals
import ../sheet { Sheet }
import ./baseline { Baseline }
import ./dots
import ./fractions
import ./limits
import ./lookalikes
import ./matrices
import ./names
import ./piece { Piece }
import ./region { Region }
import ./roots
import ./tokens

// Fails with a Problem if the layout doesn't have exactly one reading.
pub fn read_formula(sheet: Sheet) -> Row {
  // Every typed character is used exactly once.
  claim if succeeds { audit.has_each_once(audit.ink_of(result), sheet) }

  formula = read_layout(sheet)
  refusals.check_formula(formula)
  formula
}

// Only recovers the structure. It's up to the caller to apply refusals.stet's rules to it.
pub fn read_layout(sheet: Sheet) -> Row {
  claim if succeeds { audit.has_each_once(audit.ink_of(result), sheet) }

  var formula = names.read_with_names(sheet, tokens.tokenize(sheet))
  misread = dots.after_scripts(formula)
  if not misread.is_empty() {
    formula = names.read_with_names(sheet, tokens.tokenize(sheet, misread))
  }

  if not audit.matches_sheet(audit.ink_of(formula), sheet) {
    fail Problem { at: sheet.start(), reason: :failed_audit }
  }

  formula
}

// Each structure calls this again for the parts inside it.
pub fn read_region(take pieces: List<Piece>) -> Row {
  // A part in which something was typed is never read as nothing.
  claim if succeeds and not (old pieces).is_empty() { not result.is_empty() }

  read_baseline(pieces)?.row() else []
}

pub fn read_baseline(take pieces: List<Piece>) -> Baseline? {
  claim if succeeds and not (old pieces).is_empty() {
    result is some(main) and not main.bases.is_empty()
  }

  var region = Region { pieces }
  gather(edit region)
  baseline.find(region.pieces)
}

// Turns each structure in the region, with all that it holds, into a single piece. `brackets` are
// any tall ones that the region is the inside of.
pub fn gather(edit region: Region, brackets: Piece? = none) {
  claim if succeeds and not (old region).pieces.is_empty() { not region.pieces.is_empty() }

  for frame in frames_from_outside_in(region) {
    if not region.has(frame) { continue }
    pieces = read_frame(edit region, frame)
    region.replace(frame, pieces)
  }

  limits.read_all(edit region)
  roots.read_indexes(edit region)
  lookalikes.read_selections(edit region, brackets)
  matrices.settle_all(edit region)
}

// What a region will be read as, once its selections have been.
pub fn finish(take region: Region, brackets: Piece?) -> Row {
  matrices.settle_all(edit region)
  if brackets is some(pair) and pair.kind is :tall_brackets(fence) {
    [matrices.enclose(region.pieces, pair, fence).node()]
  } else {
    baseline.find(region.pieces)?.row() else []
  }
}

// A structure is wider than those inside it, except that a bar may be only as long as its root.
fn frames_from_outside_in(region: Region) -> List<Piece> {
  frames = region.pieces.filter(piece => piece.kind is :dashes | :radical(_) | :tall_brackets(_))
  radicals = frames.filter(piece => piece.kind is :radical(_))
  fitted = Set.of(radicals.filter_map(root => fractions.fitted_bar(region, root)?.start()))
  frames.sorted_by(frame => (-frame.area.width(), not fitted.has(frame.start())))
}

fn read_frame(edit region: Region, frame: Piece) -> List<Piece> {
  claim if succeeds and not frame.ink.is_empty() { not result.is_empty() }

  match frame.kind {
    :radical(roof) => [roots.read_roofed(edit region, frame, roof)]
    :tall_brackets(fence) => [matrices.read_bracketed(edit region, frame, fence)]
    else => {
      fraction =
        fractions.read_fraction(edit region, frame) else return fractions.minus_signs(frame)
      [fraction]
    }
  }
}
