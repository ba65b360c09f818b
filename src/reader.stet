// Recovers a formula's structure from its layout.
import ./audit
import ./baseline
import ./formula { Row }
import ./sheet { Sheet }
import ./tokens

// Fails with a Problem if the layout doesn't have exactly one reading.
pub fn read_formula(sheet: Sheet) -> Row {
  // Every typed character is used exactly once.
  claim if succeeds { audit.has_each_once(audit.ink_of(result), sheet) }

  formula = baseline.arrange(tokens.tokenize(sheet))
  if not audit.matches_sheet(audit.ink_of(formula), sheet) {
    panic("a symbol was lost or used twice")
  }

  formula
}
