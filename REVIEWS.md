# Reviews

## 2027-01-08, of 8f9a311

**Tried,** on the built program: about 400 formulas and pages typed by hand; 15,000 made-up formulas with known MathML, of which none was misread; 60,000 made-up stacks of rows with `--page`; 190,000 jumbled or damaged blocks, with and without `--page`, which gave no panic and no bad XML; large inputs; CR LF, a cut-off character, a full disk, and the program's own output as input.

### Bugs, worst first

Each gives exit code 0 and no report. The outputs are those of `--format speech`.

**1. With `--page`, the next line of working is swallowed by a denominator.**

    3x - 1
    ------ = 4
      2
    3x = 9

    12 + 18
    -------
       5
    = 6

- Right: two rows each, as in "the fraction 3 x minus 1 over 2 end fraction equals 4." and "3 x equals 9." Failing that, a report, since the `2` is one row's denominator or the other's exponent (NOTES.md, rule 12).
- Got: "the fraction 3 x minus 1 over 3 x squared equals 9 end fraction equals 4." and "the fraction 12 plus 18 over equals 6 to the power 5 end power end fraction."
- README.md's proofreading table doesn't warn of it, since the second row starts at the margin, and not where a script would. With `Evaluate this:` on the line above, the second block is read rightly.
- Rule 13 asks for the wrong answer here, so it clashes with rule 12. But the second block is also misread with ` metres` after its bar, where rule 13 doesn't apply.

**2. A limit that runs on under a fraction bar is cut in two, and its end joins the denominator.** No option is needed.

         2
        x  - 4
    lim -------
    x->-2 x + 2

          1
    lim -----
    x->0- x

- Right: the limits are "x tends to minus 2" and "x tends to 0 minus", and the denominators are `x + 2` and `x`, since a limit is held together by touching (NOTES.md). Failing that, a report, since the last symbol of the limit has two possible owners. `x->10` and `x->oo` in that place are reported.
- Got: "the limit as x tends to minus of the fraction x squared minus 4 over 2 x plus 2 end fraction." and "the limit as x tends to 0 of the fraction 1 over minus x end fraction."
- A sum's `i=k+1` is cut in the same way, and an integral's upper limit `2a` loses its `a` to the numerator.

**3. With `--page`, a mixed number loses its "and" if no space parts it from a word.**

             1
    Answer:2 - kg
             2

- Right: it ends "2 and 1 over 2 kg". TICKET.md and README.md make a mixed number of any whole number straight before a plain fraction, with or without `--page`.
- Got: "Answer:2 1 over 2 kg", which may be heard as 21 over 2. `Length=2` does the same, and `Length=0.5` gets the short wording that a decimal rules out.

### For the owner to decide

These follow the written rules, but could put a wrong formula in the book with no report.

| What's typed | What comes out |
|-|-|
| With `--page`, `(a) (x + 1)(x + 2)` directly over `(b) (x + 3)(x - 4)` | The two exercises become a product of three matrices |
| With `--page`, `It takes 5 sec to fall.` | "It takes 5 secant to fall." |
| With `--page`, a sentence that wraps onto a last line of `box.` or `12 cm.` | A displayed formula: "b o x full stop." |
| With `--page`, `Let x = age of Ade.` or `The years 1990-1995` | "x equals a g e of Ade", "1990 minus 1995" |
| With `--page`, `Example 2`, two spaces and ¾, or `In 1990` and then ⅓ | "Example 2 and 3 over 4", "In 1990 and 1 over 3" |
| With `--page`, a tab and `x + y = 5`, directly over `Solve it` | "Solve i t to the power x plus y equals 5 end power" |
| `y = -- x`, with 3 over and 4 under the second dash only, so that a minus sign touches the bar | The minus is taken for part of the bar: "y equals 3 over 4 x". The proofreading table doesn't list this |
| `[ sin 2x ]` over `[    1   ]`, with the 1 centered under the space | One entry, with the 1 as the sine's subscript |
| `[ - 1    - 2 ]` over `[ - 3    - 4 ]` | One column of differences |

400 rows of `t = 5 min 30 s + 2 min` in one block took 29 seconds with `--page`, where README.md says up to twelve. That may be the machine, and no real page is like it.
