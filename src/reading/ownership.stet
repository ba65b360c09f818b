// Which parts of a baseline could own a script. Only claims use these definitions.
import ../geometry { Area }
import ./baseline { Baseline }
import ./piece { Piece }

pub spec fn is_left_to_right(pieces: [Piece]) -> Bool {
  every later in 0..pieces.size {
    every earlier in 0..later { pieces[earlier].head.left <= pieces[later].head.left }
  }
}

// The part can have scripts, and it starts before the end of `script`.
pub spec fn is_candidate(part: Piece, script: Area) -> Bool {
  part.takes_scripts() and part.head.left < script.right
}

// Of the candidates that are wholly on the left of `script`, `owner` is the last.
pub spec fn is_nearest(parts: [Piece], owner: Int, script: Area) -> Bool {
  0 <= owner < parts.size
    and is_candidate(parts[owner], script)
    and parts[owner].area.right <= script.left
    and every other in owner + 1..parts.size {
      not is_candidate(parts[other], script) or parts[other].area.right > script.left
    }
}

// A later candidate than the nearest stands in line with `script`.
pub spec fn has_rival(parts: [Piece], owner: Int, script: Area) -> Bool {
  any other in owner + 1..parts.size { other >= 0 and is_candidate(parts[other], script) }
}

pub spec fn has_one_owner(parts: [Piece], script: Area) -> Bool {
  any owner in 0..parts.size {
    is_nearest(parts, owner, script) and not has_rival(parts, owner, script)
  }
}

// It's over or under the space between two terms, and would start a script away from a corner.
spec fn is_adrift(baseline: Baseline, owner: Int, script: Area) -> Bool {
  baseline.bases.get(owner) is some(before)
    and baseline.bases.get(owner + 1) is some(after)
    and before.raised.is_empty()
    and before.lowered.is_empty()
    and before.piece.area.right < script.left
    and script.right <= after.piece.head.left
    and after.piece.starts_term()
}

pub spec fn is_contested(baseline: Baseline, owner: Int, script: Area) -> Bool {
  not script.has_line(baseline.line)
    and is_nearest(baseline.parts(), owner, script)
    and (has_rival(baseline.parts(), owner, script) or is_adrift(baseline, owner, script))
}
