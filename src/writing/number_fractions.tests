import server/scenarios
import ../testing/command { expect_output, expect_page }
import ../testing/helpers { said }

test "a plain fraction is said as its two numbers" {
  expect said("""
    3   1   11
    - + - = --
    4   6   12
    """)
    == "3 over 4 plus 1 over 6 equals 11 over 12"

  expect said("""
     300
    ----- * 100%
    1,200
    """)
    == "300 over 1,200 times 100 per cent"
}

test "a fraction with a sign, a letter, a decimal or a power isn't plain" {
  expect said("  x\n2 -\n  3") == "2 the fraction x over 3 end fraction"
  expect said(" 2\n3\n--\n4") == "the fraction 3 squared over 4 end fraction"
  expect said("1\n--\n.5") == "the fraction 1 over .5 end fraction"
  expect said("1\n--\n2x") == "the fraction 1 over 2 x end fraction"
  expect said("3!\n--\n2") == "the fraction 3 factorial over 2 end fraction"
  expect said("\"1\"\n---\n 2") == "the fraction the word 1 over 2 end fraction"
  expect said("""
    -1    1.5
    --- + --- + 3/4
     2     3
    """)
    == "the fraction minus 1 over 2 end fraction plus the fraction 1.5 over 3 end fraction plus 3 slash 4"
}

test "straight after a decimal, a plain fraction is said in full" {
  expect said("    1\n0.5 -\n    2") == "0.5 the fraction 1 over 2 end fraction"
  expect said("      1\n0.5   -\n      2") == "0.5 followed by 1 over 2"
  expect said("   2  1\n0.5   -\n      2") == "0.5 squared 1 over 2"
}

test "a plain fraction is said in full where its bar could be taken for the main one" {
  expect said(" 1\n -\n 2\n---\n 5")
    == "the fraction the fraction 1 over 2 end fraction over 5 end fraction"
  expect said(" 1\n---\n 2\n -\n 5")
    == "the fraction 1 over the fraction 2 over 5 end fraction end fraction"

  expect said("""
    1
    - + 3
    2
    -----
      4
    """)
    == "the fraction the fraction 1 over 2 end fraction plus 3 over 4 end fraction"

  expect said("""
      1
    -----
        3
    2 + -
        4
    """)
    == "the fraction 1 over 2 plus the fraction 3 over 4 end fraction end fraction"
}

test "a plain fraction inside another is short where its bar can't be taken for the main one" {
  expect said(" 1\n -\n 2\n---\n x") == "the fraction 1 over 2 over x end fraction"
  expect said("1.5\n---\n 2\n -\n 5") == "the fraction 1.5 over 2 over 5 end fraction"
  expect said(" 1\n -\n 2\n---\n 3\n -\n 4") == "the fraction 1 over 2 over 3 over 4 end fraction"
  expect said("""
     1
     -
     2
    4  + 3
    ------
      5
    """)
    == "the fraction 4 to the power 1 over 2 end power plus 3 over 5 end fraction"
}

test "a whole number and a plain fraction make a mixed number" {
  expect said("""
      1     2     1
    2 - + 1 - = 4 -
      2     3     6
    """)
    == "2 and 1 over 2 plus 1 and 2 over 3 equals 4 and 1 over 6"

  expect said("       3\nx = -1 -\n       4") == "x equals minus 1 and 3 over 4"
  expect said("      7\n1,000 -\n      5") == "1,000 and 7 over 5"
  expect said("   1\n2  -\n   2") == "2 and 1 over 2"
}

// `line`, and then a half.
fn with_half(line: Str) -> Text {
  margin = " ".repeat(line.char_count())
  "{margin}1\n{line}-\n{margin}2"
}

test "only a whole number straight before a plain fraction makes a mixed number" {
  expect said(with_half("x ")) == "x 1 over 2"
  expect said(with_half("(2) ")) == "open bracket 2 close bracket 1 over 2"
  expect said(with_half("√2 ")) == "the square root of 2 end root 1 over 2"
  expect said(with_half("\"2\" ")) == "the word 2 1 over 2"
  expect said(with_half("2   ")) == "2 followed by 1 over 2"
  expect said(" 2  1\n5   -\n    4") == "5 squared 1 over 4"
  expect said("    1\n5   -\n 2  4") == "5 sub 2 end sub 1 over 4"
}

test "a typed \"and\" doesn't sound like a mixed number" {
  expect said(with_half("2 and ")) == "2 and the fraction 1 over 2 end fraction"
  expect said(with_half("2.5 and ")) == "2.5 and 1 over 2"
  expect said(with_half("2 and 3 ")) == "2 and 3 and 1 over 2"
  expect said(with_half("2 \"and\" ")) == "2 the word and 1 over 2"
  expect said("1     3\n- and -\n2     4") == "1 over 2 and 3 over 4"
}

fn divided(numerator: Str, denominator: Str) -> Text {
  "{numerator}\n---------------\n{denominator}"
}

test "a mixed number in a fraction has its \"and\"" {
  expect said(divided(with_half("12 "), "100"))
    == "the fraction 12 and 1 over 2 over 100 end fraction"
  expect said(divided("5", with_half("2 "))) == "the fraction 5 over 2 and 1 over 2 end fraction"
  expect said(divided("  1   3\n2 - + -\n  2   4", "5"))
    == "the fraction 2 and 1 over 2 plus the fraction 3 over 4 end fraction over 5 end fraction"
}

test "a mixed number has no \"and\" where that could change places with a typed one" {
  expect said(divided("2 and 1", with_half("2 + 2 ")))
    == "the fraction 2 and 1 over 2 plus 2 the fraction 1 over 2 end fraction end fraction"
  expect said(divided("  1\n2 - + 2 and 1\n  2", "2"))
    == "the fraction 2 the fraction 1 over 2 end fraction plus 2 and 1 over 2 end fraction"
}

test "plain fractions and mixed numbers have the short wording in exponents, roots and matrices" {
  expect said("""
     2
     -
     3
    8  = 4
    """)
    == "8 to the power 2 over 3 end power equals 4"

  expect said(`
        ______
       /    9
      /  1 --
    \/     16
    `)
    == "the square root of 1 and 9 over 16 end root"

  expect said("""
    [  1      ]
    [ ---   0 ]
    [  2      ]
    [         ]
    [  0    1 ]
    """)
    == "the 2 by 2 matrix with 1 over 2, then 0; next row, 0, then 1; end matrix"

  expect said("""
    [  1      1  ]
    [ 2--  2  -- ]
    [  2      2  ]
    [            ]
    [ 0    1  2  ]
    """)
    == "the 2 by 3 matrix with 2 and 1 over 2, then 2, then 1 over 2; next row, 0, then 1, then 2; end matrix"
}

test "a page has the short wording in its sentences and its working" with scenarios {
  notes = """
                 1
    She walked 2 - kilometres in 3 hours.
                 2

        22
    C = -- * 14
        7
      = 44
    """
  output = """
    She walked 2 and 1 over 2 kilometres in 3 hours.
    capital C equals 22 over 7 times 14.
    equals 44.
    """
  expect_page("--format speech", notes, output)
}

test "a plain fraction in a sentence has the short wording in its alttext too" with scenarios {
  notes = """
         3
    Find - of 20.
         4
    """
  output = """
    <p>Find <math xmlns="http://www.w3.org/1998/Math/MathML" display="inline" alttext="3 over 4."><mfrac><mn>3</mn><mn>4</mn></mfrac></math> of 20.</p>
    Find 3 over 4 of 20.
    """
  expect_page("", notes, output)
}

test "a mixed number has \"and\" only in its sentence and its alttext" with scenarios {
  output = """
    <math xmlns="http://www.w3.org/1998/Math/MathML" display="block" alttext="2 and 1 over 2."><mrow><mn>2</mn><mfrac><mn>1</mn><mn>2</mn></mfrac></mrow></math>
    2 and 1 over 2.
    """
  expect_output("", "  1\n2 -\n  2", output)
}

test "a plain fraction keeps its full wording where it could sound like another formula"
    with scenarios {
  notes = """
     1
     -
     2
    ---
     5

     1
    ---
     2
     -
     5

          1
    2 and -
          2
    """
  output = """
    the fraction the fraction 1 over 2 end fraction over 5 end fraction.
    the fraction 1 over the fraction 2 over 5 end fraction end fraction.
    2 and the fraction 1 over 2 end fraction.
    """
  expect_output("--format speech", notes, output)
}
