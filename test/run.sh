#!/bin/sh
# Tests the output and exit codes of the built program, $PROGRAM. It runs in an empty folder.
set -eu

# Runs a command, saves what it prints in the files out and err, and checks its exit code.
expect_exit() {
  expected_code=$1
  shift
  code=0
  "$@" > out 2> err || code=$?
  if [ "$code" != "$expected_code" ]; then
    echo "$*: expected exit code $expected_code, but got $code: $(cat err)"
    exit 1
  fi
}

expect_text() {
  grep -qF -- "$2" "$1" || { echo "expected '$2' in $1, but got: $(cat "$1")"; exit 1; }
}

printf 'a + 1\n\nb\n' > in
printf 'a plus 1.\nb.\n' > expected
expect_exit 0 "$PROGRAM" in --format speech
diff expected out

printf ' 2\nxy\n' > unclear
expect_exit 1 "$PROGRAM" unclear
expect_text err 'unclear:1:2: "2" is raised, and could belong to "x" at 2:1 or to "y" at 2:2'
expect_text out '<merror>'

expect_exit 2 "$PROGRAM" missing
expect_text err 'no such file or folder'

expect_exit 0 "$PROGRAM" --help
expect_text out usage
