// Runs the real main on a simulated machine, for the tests of any module.
import server/scenarios { run_command }
import ../main

// `report` is part of what it has to say on standard error.
pub fn expect_output(options: Str, notes: Str, output: Str, report: Str = "") {
  scenarios.run(main.main, autostart: false, () => {
    ran = run_command(options, input: "{notes}\n")
    expect ran.stdout == "{output}\n" and ran.stderr.contains(report)
    expect ran.stderr.is_empty() == report.is_empty()
    expect ran.exit_code == if report.is_empty() { 0 } else { 1 }
  })
}

pub fn expect_page(options: Str, notes: Str, output: Str, report: Str = "") {
  expect_output("--page {options}".trim(), notes, output, report)
}
