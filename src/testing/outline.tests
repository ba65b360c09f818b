// An outline is a formula's structure in MathML's terms, such as "mfrac< 1 ; msup< x ; 2 > >".

pub fn outline_of(tag: Str, parts: [Text]) -> Text { "{tag}< {parts.join(" ; ")} >" }

// A part that's empty wasn't typed.
pub fn with_scripts(base: Str, lower: Str, upper: Str) -> Text {
  with_parts(base, lower, upper, ("sub", "sup"))
}

pub fn with_limits(sign: Str, lower: Str, upper: Str) -> Text {
  if sign is "∫" | "∮" { return with_scripts(sign, lower, upper) }
  with_parts(sign, lower, upper, ("under", "over"))
}

fn with_parts(base: Str, lower: Str, upper: Str, tags: (Str, Str)) -> Text {
  match (lower.is_empty(), upper.is_empty()) {
    (true, true) => base
    (false, true) => outline_of("m{tags.0}", [base, lower])
    (true, false) => outline_of("m{tags.1}", [base, upper])
    (false, false) => outline_of("m{tags.0}{tags.1}", [base, lower, upper])
  }
}

pub fn of_table(rows: [List<Text>]) -> Text {
  outline_of(
    "mtable",
    rows.map(entries => outline_of("mtr", entries.map(entry => outline_of("mtd", [entry])))),
  )
}

// Punctuation inside a quotation can't be heard.
pub fn of_quotation(words: Str) -> Text { "\"{words.replace(",", "").replace(";", "")}\"" }

// A matrix is said in the same words whether its brackets are round, square or curly.
pub fn as_heard(outline: Str) -> Text {
  outline.replace("[]mtable<", "()mtable<").replace(`{}mtable<`, "()mtable<")
}
