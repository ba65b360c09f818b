#!/bin/sh
# Runs the built program on a shelf of books' worth of formulas, and on some outsize ones.
set -e

repeat() { awk -v count="$1" -v text="$2" 'BEGIN { while (count--) printf "%s", text }'; }

expect_count() {
  found=$(grep -oF -- "$2" out | wc -l)
  [ "$found" -eq "$1" ] || { echo "expected '$2' $1 times, but found it $found times"; exit 1; }
}

repeat 100000 ' 2\nx  + 1\n------\n  y\n\n' | "$PROGRAM" --format speech > out
expect_count 100000 'the fraction x squared plus 1 over y end fraction.'

{ repeat 1000 '1   '; echo; repeat 1000 '- + '; echo x; repeat 1000 '2   '; } | "$PROGRAM" > out
expect_count 1000 '<mfrac>'

{ repeat 1000 '  1   '; echo; repeat 1000 '2 - + '; echo x; repeat 1000 '  3   '; } | "$PROGRAM" -f speech > out
expect_count 1000 '2 and 1 over 3 plus'

{ repeat 1000 ' _   '; echo; repeat 1000 '√3   '; echo; repeat 1000 '-- + '; echo x; repeat 1000 '2    '; } |
  "$PROGRAM" > out
expect_count 1000 '<mfrac><msqrt>'

{ repeat 500 'v    + 5 min - max x + '; echo y; repeat 500 ' int                   '; } | "$PROGRAM" -f speech > out
expect_count 500 'v sub int end sub plus 5 min minus the maximum of x'

{ repeat 300 'n - 1      '; echo; repeat 300 ' sum  k +  '; echo y; repeat 300 'k = 0      '; } |
  "$PROGRAM" -f speech > out
expect_count 300 'the sum from k equals 0 up to n minus 1 of k'

repeat 50 "[ $(repeat 50 '-1 ')]\n" | "$PROGRAM" > out
expect_count 2500 '<mtd>'

repeat 50 "[ $(repeat 49 '-1, ')1,000 ]\n" | "$PROGRAM" > out
expect_count 2500 '<mtd>'

{ printf '('; repeat 10000 '2,500+'; echo 'x - y)'; } | "$PROGRAM" > out
expect_count 10000 '<mn>2,500</mn>'

{ repeat 300 'V   + '; echo '1 = 5'; repeat 300 ' C    '; echo; repeat 300 '  1   '; } |
  "$PROGRAM" -f speech > out
expect_count 300 'capital V sub capital C sub 1'

{ repeat 1000 '('; printf x; repeat 1000 ')'; } | "$PROGRAM" > out
expect_count 1000 '<mo>(</mo>'

repeat 1000 '    x + 1\ny = ----- - 3\n      2\n' | "$PROGRAM" --page > out
expect_count 1000 '<mfrac>'

repeat 500 '       2\nSolve x  = 4 by factorising.\nx = +/-2\n' | "$PROGRAM" --page > out
expect_count 500 '<p>'
expect_count 1000 '<math '

{ repeat 999 '3x - 2y\n'; echo 'x = (1'; } | "$PROGRAM" --page > out 2>&1 && exit 1
expect_count 1 'stdin:1000:5: '

repeat 1000 'x = (1\n' | "$PROGRAM" --page > out 2>&1 && exit 1
expect_count 1 'stdin:1:5: '

repeat 1000 '(a) (x + 1)(x + 2)\n' | "$PROGRAM" --page > out
expect_count 1000 '<math '

repeat 500 't = 5 min\nd = 300 m\n' | "$PROGRAM" --page -f speech > out
expect_count 500 't equals 5 min.'

{ repeat 1000 '      2   '; echo; repeat 1000 '(side)  + '; echo x; } | "$PROGRAM" --page > out 2>&1 && exit 1
expect_count 1 'stdin:1:7: '

{ repeat 3000 ' 2 '; echo; repeat 3000 '3 .'; echo 5; } | "$PROGRAM" -f speech > out
expect_count 3000 'squared full stop'
