# Reviews

Bugs 1, 2, 4, 5 and 6 below have been fixed, and so have the exercises that became matrices. Bugs 3 and 7 are open.

## 2027-01-08, of 8f9a311

**Tried,** on the built program: about 400 formulas and pages typed by hand; 15,000 made-up formulas with known MathML, of which none was misread; 60,000 made-up stacks of rows with `--page`; 190,000 jumbled or damaged blocks, with and without `--page`, which gave no panic and no bad XML; large inputs; CR LF, a cut-off character, a full disk, and the program's own output as input.

### Bugs, worst first

Each gives exit code 0 and no report. The outputs are those of `--format speech`.

**1. With `--page`, the next line of working is swallowed by a denominator.**

    3x - 1
    ------ = 4
      2
    3x = 9

    12 + 18
    -------
       5
    = 6

- Right: two rows each, as in "the fraction 3 x minus 1 over 2 end fraction equals 4." and "3 x equals 9." Failing that, a report, since the `2` is one row's denominator or the other's exponent (NOTES.md, rule 12).
- Got: "the fraction 3 x minus 1 over 3 x squared equals 9 end fraction equals 4." and "the fraction 12 plus 18 over equals 6 to the power 5 end power end fraction."
- README.md's proofreading table doesn't warn of it, since the second row starts at the margin, and not where a script would. With `Evaluate this:` on the line above, the second block is read rightly.
- Rule 13 asks for the wrong answer here, so it clashes with rule 12. But the second block is also misread with ` metres` after its bar, where rule 13 doesn't apply.

**2. A limit that runs on under a fraction bar is cut in two, and its end joins the denominator.** No option is needed.

         2
        x  - 4
    lim -------
    x->-2 x + 2

          1
    lim -----
    x->0- x

- Right: the limits are "x tends to minus 2" and "x tends to 0 minus", and the denominators are `x + 2` and `x`, since a limit is held together by touching (NOTES.md). Failing that, a report, since the last symbol of the limit has two possible owners. `x->10` and `x->oo` in that place are reported.
- Got: "the limit as x tends to minus of the fraction x squared minus 4 over 2 x plus 2 end fraction." and "the limit as x tends to 0 of the fraction 1 over minus x end fraction."
- A sum's `i=k+1` is cut in the same way, and an integral's upper limit `2a` loses its `a` to the numerator.

**3. With `--page`, a mixed number loses its "and" if no space parts it from a word.**

             1
    Answer:2 - kg
             2

- Right: it ends "2 and 1 over 2 kg". TICKET.md and README.md make a mixed number of any whole number straight before a plain fraction, with or without `--page`.
- Got: "Answer:2 1 over 2 kg", which may be heard as 21 over 2. `Length=2` does the same, and `Length=0.5` gets the short wording that a decimal rules out.

### For the owner to decide

These follow the written rules, but could put a wrong formula in the book with no report.

| What's typed | What comes out |
|-|-|
| With `--page`, `(a) (x + 1)(x + 2)` directly over `(b) (x + 3)(x - 4)` | The two exercises become a product of three matrices |
| With `--page`, `It takes 5 sec to fall.` | "It takes 5 secant to fall." |
| With `--page`, a sentence that wraps onto a last line of `box.` or `12 cm.` | A displayed formula: "b o x full stop." |
| With `--page`, `Let x = age of Ade.` or `The years 1990-1995` | "x equals a g e of Ade", "1990 minus 1995" |
| With `--page`, `Example 2`, two spaces and ¾, or `In 1990` and then ⅓ | "Example 2 and 3 over 4", "In 1990 and 1 over 3" |
| With `--page`, a tab and `x + y = 5`, directly over `Solve it` | "Solve i t to the power x plus y equals 5 end power" |
| `y = -- x`, with 3 over and 4 under the second dash only, so that a minus sign touches the bar | The minus is taken for part of the bar: "y equals 3 over 4 x". The proofreading table doesn't list this |
| `[ sin 2x ]` over `[    1   ]`, with the 1 centered under the space | One entry, with the 1 as the sine's subscript |
| `[ - 1    - 2 ]` over `[ - 3    - 4 ]` | One column of differences |

400 rows of `t = 5 min 30 s + 2 min` in one block took 29 seconds with `--page`, where README.md says up to twelve. That may be the machine, and no real page is like it.

## 2027-01-08, a second look, of 846c67f

**Tried,** on the built program: about 450 formulas and pages typed by hand, aimed at what the review above doesn't mention. They had formulas in words, prose that looks like mathematics, dots as times signs, minus signs in matrices, tables and column sums. I also tried accents and invisible characters, very long lines, a 2 MB book, UTF-16, a link, a folder and a closed standard output. None gave a panic. I didn't retry the three bugs above, since the code hasn't changed.

### Bugs, worst first

Each gives exit code 0 and no report. The outputs are those of `--format speech`, and the numbers go on from the review above.

**4. With `--page`, the scripts of words are cut off, and become a formula of their own.**

                2             2             2
    (hypotenuse)  = (opposite)  + (adjacent)

                        -1
    Frequency = (period)

    Compare CO  with SO  here
              2        2

    Find max f(x)
         x>0

- Right: a report for each. README.md says that "an exponent on a sure word, a subscript on letters such as `AB`, or one limit under `max` or `sum`" is reported. It is when the script is the only symbol on its line, as with `Area = (side)` squared.
- Got: "2 followed by 2 followed by 2." and then "(hypotenuse) equals (opposite) plus (adjacent)", which is false.
- The others give "minus 1." before "Frequency equals (period)", "2 followed by 2." after "Compare CO with SO here", and "x is greater than 0." after "Find max f(x)".

**5. With `--page`, if a short bar touches a word, every fraction on its line is torn into three rows.**

           1                  1
    Area = -(base x height) = -(6 x 4)
           2                  2

         dy
    Find --,given y = 2x.
         dx

- Right: one sentence with its fractions, as the first gives with a space after each bar. Failing that, a report, as it gives with only its first fraction. Each bar fits its parts exactly, so nothing is mistyped (NOTES.md, rule 5).
- Got: "1 followed by 1.", then "Area equals -(base x height) equals minus open bracket 6 x 4 close bracket", then "2 followed by 2." So each half has become a minus sign.
- The second gives "d y.", "Find --,given y equals 2 x." and "d x."

**6. A dot for "times" becomes a decimal point after a power or a factorial.** No option is needed.

          3  2
    72 = 2 .3

    5!.3!

- Right: a dot and then the number 3, as `x.3` and `(2).3` give, or else a report. The dot is straight after a term, since the only gap is the room under the exponent.
- Got: "72 equals 2 cubed .3 squared." and "5 factorial .3 factorial." The MathML has `<mn>.3</mn>`, so it's three tenths that is squared. README.md's proofreading table doesn't list this.

**7. In a matrix, a minus sign before a modulus becomes a fraction bar, and three rows become one.** No option is needed.

    [   2     ]
    [ 1 - |x| ]
    [   3     ]

- Right: a column of three entries, or a report. NOTES.md says that between tall brackets, "a single dash that could be a minus sign or a bar is reported", and `a - b` or `(a) - (b)` in that place is.
- Got: "open square bracket 1 and 2 over 3 open modulus x close modulus close square bracket."
- `|a| - |b|`, `a  -  b` and `- 5` in the middle row are misread too, when the other two entries are in line with the dash. The last gives "2 over 3 5".

### For the owner to decide

These break no written rule, but could put something wrong in the book with no report.

| What's typed | What comes out |
|-|-|
| `3·14`, with a raised decimal point | A product: "3 dot 14" |
| `(N2,500)`, with a typewriter's N for ₦ | A pair: "capital N 2 comma 500" |
| `N500/=` | "capital N 500 is not equal to" |
| `Sin x` or `Log 8`, with a capital | Letters: "capital S i n x" |
| `mu + mv`, for momentum | The Greek letter μ, plus m v |
| A combination with its total at the lower left, as in ₅C₂ | "5 to the power capital C end power 2" |
| Square brackets with an integral's limits 1 and 3 at their corners | "sub 1 end sub cubed" |
| A root of `x + 1` whose roof stops over the plus sign | "the square root of x plus end root 1" |
| `[ cos θ sin θ ]` over `[ sin θ cos θ ]`, or `[ 1 sin x ]` over `[ 0 cos x ]` | One column of products |
| With `--page`, `Use the two-way table.`, or a line that ends `com-` before `mon factor.` | Formulas: "t w o minus w a y", "c o m minus mon" |
| With `--page`, `He said 'x = 5' twice.` | "prime x equals 5 prime" |

With `--page`, a ruled table the size of a page of logarithms took 40 seconds to be reported. It was 90 rows of twenty `| 1234 ` cells, each row over a line of `|------` cells. With 180 rows of ten cells, it took 144 seconds. With `+------` for its rules, a table of the first size is reported at once.
