// The typist's symbols: each kind of word, in each of its spellings.
import random { Rng }
import ../vocabulary { Class }
import ./layout { Typed, plain }
import ./outline { of_quotation }

// A lone "|" is left out, since it would pair with the next one.
const by_class: Map<Class, List<Text>> =
  vocabulary.spellings().filter(word => word != "|").group_by(word => vocabulary.known(word).class)

pub fn one_of(edit rng: Rng, choices: Str) -> Text {
  words = choices.words().list()
  words[rng.below(words.size)]
}

pub fn symbol(spelling: Str) -> Typed {
  plain(spelling, if spelling == "-" { "−" } else { vocabulary.known(spelling).shown })
}

pub fn of_class(edit rng: Rng, class: Class) -> Typed {
  words = by_class.get(class) else panic("the class has no spellings")
  symbol(words[rng.below(words.size)])
}

pub fn number(edit rng: Rng) -> Typed {
  Typed { ..plain(one_of(edit rng, "1 2 3 45 6.5")), ending: :number }
}

pub fn letter(edit rng: Rng) -> Typed {
  if rng.chance(0.6) { plain(one_of(edit rng, "a b n x C P")) } else { of_class(edit rng, :letter) }
}

pub fn name(edit rng: Rng) -> Typed {
  Typed { ..plain(one_of(edit rng, "max min")), ending: :plain_name }
}

// Only these can end an index.
pub fn index_term(edit rng: Rng) -> Typed {
  match rng.below(7) {
    0 => name(edit rng)
    1..=3 => number(edit rng)
    else => letter(edit rng)
  }
}

pub fn atom(edit rng: Rng) -> Typed {
  match rng.below(12) {
    0 => {
      words = one_of(edit rng, "kg max end_root <a>&b --- 2 3 o C").replace("_", " ")
      plain("\"{words}\"", of_quotation(words))
    }
    1..=5 => number(edit rng)
    else => letter(edit rng)
  }
}

pub fn sign(edit rng: Rng) -> Typed {
  if rng.chance(0.6) { symbol("-") } else { of_class(edit rng, :sign) }
}

// What stands between two terms.
pub fn infix(edit rng: Rng) -> Typed {
  match rng.below(10) {
    0 => of_class(edit rng, :operator)
    1 => of_class(edit rng, :relation)
    2 => of_class(edit rng, :connective)
    3 => symbol(one_of(edit rng, ", ;"))
    4 | 5 => symbol("=")
    else => sign(edit rng)
  }
}
