import random
import ../testing/helpers { markup, said }
import ../testing/layout { Typed, plain }
import ../testing/typist { expression, joined, term }
import ../testing/typist_brackets { Brackets, tall }
import ../testing/typist_fractions { foot_of, roofed }

test "a bar only has to reach the foot of a root, and not the start of its index" {
  bar: Str = each("  ----", "  -----", " ------")
  expect said("n+1 __\n  \\/ y\n{bar}\n   2")
    == "the fraction the root with index n plus 1 of y end root over 2 end fraction"

  expect said(" 12 __\n  \\/ y\n{bar}\n 3  __\n  \\/ 2")
    == "the fraction the root with index 12 of y end root over the cube root of 2 end root end fraction"
}

test "an index may overhang the sign before its fraction" {
  expect said(`
      n+1 _
        \/y
    x - ---
      n+1 _
        \/2
    `)
    == "x minus the fraction the root with index n plus 1 of y end root over the root with index n plus 1 of 2 end root end fraction"
}

test "a script may start with an overhanging index" {
  fraction = " 3 _\n  √8\n  --\n  2"
  spoken = "the fraction the cube root of 8 end root over 2 end fraction"
  expect said("{fraction}\nx") == "x to the power {spoken} end power"
  expect said("x\n{fraction}") == "x sub {spoken} end sub"
}

test "an overhanging index that could end a neighbor's script is reported" {
  expect said("""
      2 _
     x √3
    e  --
       2
    """)
    == `1:3: "2" is raised, and could belong to "e" at 3:1 or to the root at 2:4`

  expect said("""
       _
      √3
    x --
     3 _
      √2
    """)
    == `4:2: "3" is lowered, and could belong to "x" at 3:1 or to the root at 5:3`
}

test "a space parts an overhanging index from a neighbor's script" {
  expect said("""
      2 3 _
     x   √5
    e    --
         2
    """)
    == "e to the power x squared end power the fraction the cube root of 5 end root over 2 end fraction"
}

test "a neighbor keeps its script beside a bar that's longer than its root, even in tall brackets" {
  spoken = "x sub i j end sub the fraction the square root of 3 end root over the square root of 2 end root end fraction"
  expect said("""
         _
        √3
    x   ---
     i j _
        √2
    """)
    == spoken

  expect said("""
    (      _  )
    (     √3  )
    ( x   --- )
    (  i j _  )
    (     √2  )
    """)
    == "open bracket {spoken} close bracket"
}

test "a limit isn't taken for an overhanging index" {
  expect said("""
     b _
    / √x
    | -- dx
    / 2
     a
    """)
    == "the integral from a up to b of the fraction the square root of x end root over 2 end fraction d x"

  expect said("""
         _
        √x
    lim --
    x->0 _
        √y
    """)
    == "the limit as x tends to 0 of the fraction the square root of x end root over the square root of y end root end fraction"
}

test "a neighbor's bar isn't taken for part of an overhanging index" {
  expect said("""
     1
     - 3 ___
     2  √ 27
    --  ----
     5   4
    """)
    == "the fraction the fraction 1 over 2 end fraction over 5 end fraction the fraction the cube root of 27 end root over 4 end fraction"
}

test "between tall brackets, a space parts an overhanging index from a script too" {
  expect said("""
    (   2 n _ )
    (  x   √5 )
    ( e    -- )
    (      2  )
    """)
    == "open bracket e to the power x squared end power the fraction the root with index n of 5 end root over 2 end fraction close bracket"

  expect said("""
    (      _ )
    (     √3 )
    ( x   -- )
    (  i j _ )
    (     √2 )
    """)
    == "open bracket x sub i end sub the fraction the square root of 3 end root over the root with index j of 2 end root end fraction close bracket"
}

test "between tall brackets, an overhanging index that touches a script is reported too" {
  expect said("""
    (   2 _ )
    (  x √3 )
    ( e  -- )
    (    2  )
    """)
    == `1:5: "2" is raised, and could belong to "e" at 3:3 or to the root at 2:6`
}

test "an overhanging index that could be in another row is reported" {
  expect said("""
    [ x    ]
    [  3 _ ]
    [   √5 ]
    [   -- ]
    [   2  ]
    """)
    == `2:4: "3" is raised, and could belong to the root at 3:5 or to another row of a matrix`

  expect said("""
    [   x     ]
    [    3 _  ]
    [     √5  ]
    [ 1 + --  ]
    [     2   ]
    """)
    == `2:6: "3" is raised, and could belong to the root at 3:7 or to another row of a matrix`

  expect said("""
    [ x    ]
    [      ]
    [  3 _ ]
    [   √5 ]
    [   -- ]
    [   2  ]
    """)
    == "the 2 by 1 matrix with x; next row, the fraction the cube root of 5 end root over 2 end fraction; end matrix"
}

test "a dash more at each end of the bar doesn't split an index" {
  bar: Str = each(" --", "----")
  expect said("  2 n+1 _\n x     √5\ne     {bar}\n       2")
    == "e to the power x squared end power the fraction the root with index n plus 1 of 5 end root over 2 end fraction"
}

// Some text, after its line and column.
type Stroke = (Int, Int, Str)

// The fraction's bar is on line 4, and its roots start in this column.
const foot = 9

const neighbors: List<List<Stroke>> = [
  [(4, 0, "e")],
  [(4, 0, "e"), (3, 1, "x")],
  [(4, 0, "e"), (3, 1, "x"), (2, 2, "y")],
  [(4, 0, "e"), (3, 1, "x"), (2, 2, "y z")],
  [(4, 0, "e"), (5, 1, "x")],
  [(4, 0, "e"), (5, 1, "x y")],
  [(3, 0, "1"), (4, 0, "-- "), (5, 0, "2")],
  [(1, 0, "a")],
  [(1, 0, "a"), (4, 0, "+")],
]

test "an exact bar reads as one with a dash more at each end, unless a symbol has two owners" {
  index: Str = each("n", "ij", "12", "n+1")
  start: Stroke = (each(2, 5), each(foot, foot + 1) - index.size, index)
  fence: Brackets? = each([none] + Brackets.all.map(kind => some(kind)))
  roots: List<Stroke> = [(2, foot + 1, "_"), (3, foot, "√5"), (5, foot + 1, "_"), (6, foot, "√2")]
  for neighbor in neighbors {
    for shift in 1..foot {
      moved = shifted(neighbor, shift)
      end = moved.map(((_, column, text)) => column + text.size).max() else 0
      if end >= foot { continue }
      exact = said(framed(roots + [start, (4, foot, "--")] + moved, fence) else continue)

      // If the extra dash widens the fraction, its neighbor makes room.
      parted = if start.1 < foot { moved } else { shifted(moved, -1) }
      longer = said(framed(roots + [start, (4, foot - 1, "----")] + parted, fence) else continue)
      are_both_refused = exact.contains(":") and longer.contains(":")
      if are_both_refused or "{exact} {longer}".contains("could belong") { continue }

      // Under an overhanging index, the dash takes up one of the two spaces of a row vector.
      if start.1 < end and end == foot - 2 {
        expect as_product(exact, fence) == longer
      } else {
        expect exact == longer
      }
    }
  }
}

test "any made-up root's exact bar reads as one with a dash more at each end, in any brackets" (
  seed: Int,
) {
  var rng = random.new(seed)
  for brackets in Brackets.all {
    numerator = roofed(edit rng, expression(edit rng, 1))
    denominator = if rng.chance(0.5) { plain("2") } else { roofed(edit rng, plain("2")) }
    if denominator.width > numerator.width - foot_of(numerator) { continue }

    before = joined(term(edit rng, 1, :bracketed), 1, plain("+"))
    readings = [0, 1].map(spare => {
      inside = joined(before, 1, over_fitted_bar(numerator, denominator, spare))
      markup(tall(brackets, inside, padding: (1, 1)).page()) catch _ { "reported" }
    })

    expect readings[0] == readings[1]
  }
}

fn over_fitted_bar(root: Typed, denominator: Typed, spare: Int) -> Typed {
  start = foot_of(root)
  margin = max(spare - start, 0)
  var typed = Typed {}
  typed.put(plain("-".repeat(root.width - start + 2 * spare)), 0, margin + start - spare)
  typed.put_above(root, 0, margin)
  typed.put_below(denominator, 0, margin + start)
  typed
}

fn as_product(spoken: Str, fence: Brackets?) -> Text {
  if not spoken.starts_with("the 1 by 2") { return spoken }
  name = if fence?.opener == "[" { "square bracket" } else { "bracket" }
  spoken
    .replace("the 1 by 2 matrix with", "open {name}")
    .replace(", then", "")
    .replace("; end matrix", " close {name}")
}

fn shifted(strokes: [Stroke], right: Int) -> List<Stroke> {
  strokes.map(((line, column, text)) => (line, column + right, text))
}

// Returns none if two strokes cross. Any brackets stand in the same place, whatever they hold.
fn framed(strokes: [Stroke], fence: Brackets?) -> Text? {
  var typed = Typed { top: 1, bottom: 6, width: foot + 4 }
  for (line, column, text) in strokes {
    if not typed.has_room_for(plain(text), line, column) { return none }
    typed.put(plain(text), line, column)
  }

  if fence is some(brackets) { typed = tall(brackets, typed, padding: (0, 0)) }
  typed.page()
}
