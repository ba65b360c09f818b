import ./problem { Problem }
import ./reading/reader
import ./sheet as sheets

fn accepts(columns: [Int]) -> Bool {
  matches_sheet(columns.map(column => Position { line: 1, column }), sheets.split("ab c")[0])
}

test "a reading that drops, repeats or invents a character is caught" {
  expect accepts([4, 1, 2])
  expect not accepts([1, 2])
  expect not accepts([1, 2, 2, 4])
  expect not accepts([1, 2, 3, 4])
}

test "a formula whose reading drops a character is reported" {
  // No input has a line -1, and the reader overlooks it.
  var damaged = copy sheets.split("x")[0]
  damaged.glyphs[Position { line: -1, column: 1 }] = "y"
  expect reader.read_formula(damaged) fails Problem { reason: :failed_audit, .. }
}

fn accepts_lines(passages: [List<Int>]) -> Bool {
  runs_top_down(passages.map(lines => lines.map(line => Position { line, column: 1 })))
}

test "passages that are out of order, or share a line, are caught" {
  expect accepts_lines([[2, 1], [3], [4, 5]])
  expect not accepts_lines([[1], [3], [2]])
  expect not accepts_lines([[1, 2], [3, 2]])
}
