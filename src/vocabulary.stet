// The symbols that can be typed, and how each is shown in the book and said aloud.
import unicode

// `starts_term` and `ends_term` tell a space between two terms from one beside an operator.
pub table Class | starts_term: Bool | ends_term: Bool | takes_scripts: Bool {
  number        | true              | true            | true
  letter        | true              | true            | true
  name          | true              | true            | true
  words         | true              | true            | true
  function      | true              | false           | true
  series        | true              | false           | false
  integral      | true              | false           | false
  limit         | true              | false           | false
  postfix       | false             | true            | true
  sign          | false             | false           | false
  operator      | false             | false           | false
  relation      | false             | false           | false
  connective    | false             | false           | false
  punctuation   | false             | false           | false
  space         | false             | false           | false
}

pub data Symbol { class: Class, shown: Text, spoken: Text }

pub const space = Symbol { class: :space, shown: " ", spoken: "followed by" }

// Returns the symbol for a sign or a name, such as "<=", "θ" or "sin".
pub fn find(typed: Str) -> Symbol? { symbols.get(typed) }

pub fn spellings() -> List<Text> { symbols.keys() }

pub fn known(typed: Str) -> Symbol { find(typed) else panic("the symbol isn't in the vocabulary") }

pub fn number(digits: Str) -> Symbol { Symbol { class: :number, shown: digits, spoken: digits } }

// An operator that's typed as a word may also be a plain name, as in "5 min".
pub fn plain_name(word: Str) -> Symbol? {
  if word is not "max" | "min" | "lim" | "sum" | "prod" | "int" { return none }
  Symbol { class: :name, shown: word, spoken: word }
}

// Whether it's "a sign such as =", which makes a line an equation or an inequality.
pub fn compares(shown: Str?) -> Bool { shown is some("=" | "≠" | "<" | ">" | "≤" | "≥" | "≈") }

// A line of dots that leads to an equation's number.
pub fn leader(dots: Int) -> Symbol {
  Symbol { class: :connective, shown: ".".repeat(dots), spoken: "dotted line" }
}

// Quoted words are counted aloud, so that no word in them can be mistaken for part of the formula.
pub fn quoted(words: [Str]) -> Symbol {
  shown = words.join(" ")
  spoken = if words.size == 1 { "the word {shown}" } else { "the {words.size} words {shown}" }
  Symbol { class: :words, shown, spoken }
}

const symbols: Map<Text, Symbol> = all_symbols()

// Each has its class, its spellings and its words. The first spelling is the one that's shown.
const signs: List<(Class, Text, Text)> = [
  (:sign, "+", "plus"),
  (:sign, "−", "minus"),
  (:sign, "± +/-", "plus or minus"),
  (:sign, "∓ -/+", "minus or plus"),
  (:operator, "× *", "times"),
  (:operator, "⋅ ·", "dot"),
  (:operator, "÷", "divided by"),
  (:operator, "/", "slash"),
  (:operator, "∪", "union"),
  (:operator, "∩", "intersection"),
  (:operator, "∘", "composed with"),
  (:relation, "=", "equals"),
  (:relation, "≠ /= <>", "is not equal to"),
  (:relation, "<", "is less than"),
  (:relation, ">", "is greater than"),
  (:relation, "≤ <=", "is at most"),
  (:relation, "≥ >=", "is at least"),
  (:relation, "≈ ~=", "is approximately"),
  (:relation, "≡", "is equivalent to"),
  (:relation, "∝", "is proportional to"),
  (:relation, "∈", "is a member of"),
  (:relation, "∉", "is not a member of"),
  (:relation, "⊂", "is a subset of"),
  (:relation, "⊆", "is equal to or a subset of"),
  (:relation, "→ -> -->", "tends to"),
  (:relation, "⇒ =>", "implies"),
  (:relation, "⇔ <=>", "exactly when"),
  (:relation, "∴", "therefore"),
  (:relation, ":", "colon"),
  (:relation, "|", "vertical bar"),
  (:postfix, "!", "factorial"),
  (:postfix, "′ ' ’", "prime"),
  (:postfix, "%", "per cent"),
  (:postfix, "°", "degrees"),
  (:punctuation, ",", "comma"),
  (:punctuation, ";", "semicolon"),
  (:punctuation, ".", "full stop"),
  (:letter, "… ... ⋯", "ellipsis"),
  (:letter, "∞ oo infinity", "infinity"),
  (:letter, "∂", "partial"),
  (:letter, "∇", "nabla"),
  (:letter, "∅", "the empty set"),
  (:letter, "∠", "angle"),
  (:letter, "₦", "naira"),
  (:function, "sin", "sine"),
  (:function, "cos", "cosine"),
  (:function, "tan", "tangent"),
  (:function, "cot", "cotangent"),
  (:function, "sec", "secant"),
  (:function, "cosec csc", "cosecant"),
  (:function, "arcsin", "arc sine"),
  (:function, "arccos", "arc cosine"),
  (:function, "arctan", "arc tangent"),
  (:function, "sinh", "hyperbolic sine"),
  (:function, "cosh", "hyperbolic cosine"),
  (:function, "tanh", "hyperbolic tangent"),
  (:function, "log", "log"),
  (:function, "ln", "natural log"),
  (:function, "exp", "exponential"),
  (:function, "det", "determinant"),
  (:series, "∑ Σ sum", "the sum"),
  (:series, "∏ Π prod", "the product"),
  (:integral, "∫ int", "the integral"),
  (:integral, "∮", "the contour integral"),
  (:limit, "lim", "the limit"),
  (:limit, "max", "the maximum"),
  (:limit, "min", "the minimum"),
  (:connective, "mod", "modulo"),
  (:connective, "and", "and"),
  (:connective, "or", "or else"),  // Or "+ or -" would sound like "±".
  (:connective, "if", "if"),
  (:connective, "for", "in the case"),  // "for" sounds like 4.
  (:connective, "where", "where"),
]

const greek_letters = "αβγδεζηθικλμνξπρστυφχψω"
const greek_names = """
  alpha beta gamma delta epsilon zeta eta theta iota kappa lambda mu nu xi pi rho sigma tau upsilon
  phi chi psi omega
  """

// The others look like Latin letters, or stand for a sum or a product.
const greek_capitals = "ΓΔΘΛΞΦΨΩ"

fn all_symbols() -> Map<Text, Symbol> {
  var entries = copy signs
  for letter in "abcdefghijklmnopqrstuvwxyz".chars {
    capital = unicode.upper_char(letter)
    entries.push((:letter, "{letter}", "{letter}"))
    entries.push((:letter, "{capital}", "capital {capital}"))
  }

  names = greek_names.words().list()
  for index, letter in greek_letters.char_list() {
    name = names[index]
    capital = unicode.upper_char(letter)
    entries.push((:letter, "{letter} {name}", name))
    if greek_capitals.contains("{capital}") {
      entries.push((:letter, "{capital} {name[..1].upper_ascii()}{name[1..]}", "capital {name}"))
    }
  }

  var by_spelling = Map<Text, Symbol>()
  for (class, spellings, spoken) in entries {
    for typed in spellings.words() {
      by_spelling[typed] = Symbol { class, shown: spellings.cut(' ').0, spoken }
    }
  }

  by_spelling
}
