// Recovers a formula's structure from its layout.
import ./baseline
import ./formula { Row }
import ./sheet { Sheet }
import ./tokens

// Fails with a Problem if the layout doesn't have exactly one reading.
pub fn read_formula(sheet: Sheet) -> Row { baseline.arrange(tokens.tokenize(sheet)) }
