# Notes

## Open questions
- **Is a limit under `sum` reported, as one under `max` is?** The ticket names only `max` and `min`, but rule 17 covers it, so it's taken to be. So is one under `max -x`, though a sign isn't a term elsewhere.
- **Is a formula a row if it's below one sentence's end, and just where the next sentence's exponent would be?** That's so of a tab and `3x + 2x`, between `Simplify` and `Solution`. The ticket says both. It's reported, since `-1` over `Frequency = (period)` can stand in just that way.
- **Do a limit and a fraction touch if they only meet at a corner?** It's taken that they do where the fraction's symbol could well be a script of the limit, as the rules below say. Otherwise `x->0` beside a denominator of x² would be reported.

## Rules that must always hold
1. Every symbol that I typed is used exactly once. None is dropped, and none is repeated. A comma goes unshown only where it parts two entries of a matrix.
2. A run of dashes is a fraction bar only when it has material both above and below it.
3. A raised symbol that could belong to two parts is reported with its line and column, and never guessed at.
4. Two different formulas are never read aloud in the same words, except that a matrix's kind of bracket (round, square or curly) isn't said. A number counts as one word, and a sentence's text isn't covered, since it's said as it's typed.
5. The MathML is well formed, whatever I typed, and has the structure that I laid out.
6. A formula that can't be read never goes missing silently, and doesn't cost me the others.
7. A bar that's exactly as long as the root above it gives the same MathML and sentence as a bar that's one dash longer at each end, unless a symbol is reported for having two possible owners. This doesn't cover what the two extra dashes themselves run into, such as a space that they use up, or a limit that's then over or under them.
8. A formula with `max`, `min`, `lim`, `sum`, `prod` or `int` as a whole subscript has the same structure as it has with ordinary letters in that place, such as `rms`.
9. A run of digits and commas is either one number, or is parted at every comma.
10. A matrix whose entries stand in columns, with spaces between them, has the same MathML and sentence with or without commas between its entries.
11. With `--page`, every character is used exactly once, as text or in a formula, with rows in their typed order, or else its block is reported.
12. A raised or lowered symbol that could belong to two rows is reported, and never guessed at.
13. A block that's read without `--page`, and has no sure word, gives the same output with it, unless it then has a fraction that holds a sign such as `=`, minutes with a limit, or two exercises, as README.md describes.
14. Every number that I typed is said exactly once, in its turn.
15. How a fraction or a mixed number is said changes nothing in its MathML but the `alttext`.
16. With `--page`, a line with `=` outside brackets is never taken into another row's fraction.
17. What's raised or lowered from a sentence never comes out as a formula of its own. README.md says which places count as raised or lowered.
18. Symbols that touch are never shared out between a limit and a fraction beside it.

## Other rules
- Only the first problem in a formula is reported.
- Lines end with LF or CR LF. Any other line or page break is reported if it's between two characters, and is otherwise ignored.
- Columns are counted as they look on the page, with a tab stop every eight.
- The reader recovers layout, and doesn't judge the mathematics: `= 2x +` is read as it stands, and `1/2x` is said with "slash".
- One or two dashes that aren't a bar are minus signs. Three or more are reported, and so are two stacked bars of equal length.
- A bar of one dash is reported if a term follows it, and it touches the part before it or both of that part's scripts or limits. After a number, a function, a fraction or a root, it's still a bar.
- A bar that exactly fits a root still has to be as long as its denominator, and can't be stacked with a bar of the same length.
- A bar that lies under a root's sign as well as its roof is outside the root, even if the roof starts directly over a `√`.
- Just past the left end of a bar that exactly fits its root, a symbol that could be a neighbor's script or a root's index is the index after a space, and is reported if it touches the neighbor or its script. Between tall brackets, it's also reported if it touches the line above the fraction, which could be another row. Beside a longer bar, it's the neighbor's script, unless it starts an index that README.md says stays whole.
- If a numerator has a roofed root, the index of a root that's no wider in the denominator may stick out past the bar too.
- A sum, an integral or `lim` with no term beside it can't be a numerator or a denominator.
- An operator that's typed as a word is reported if it has an upper limit, but nothing under it or later on its line.
- The lower part of a combination or a permutation counts as a subscript, so it may be a plain name.
- If a formula can't be read with a word as a plain name, the word is tried as an operator only where it has a term close after it, or two of these: something under it, something over it (except for `max` and `min`), and something later on its line.
- The two spaces after `max` or `min` are counted from the word and not from its power, up to the term's leftmost character on any line. A matrix row counts as one part, so it takes a comma or three spaces to end an entry with either word.
- Three spaces before `min` part it from a number, so `x = 5   min 3y` has an operator.
- A term directly under `max` or `min` is its limit, even in a matrix. So is a sign, if the word has more on its line, or else the word is an exponent that runs on over the sign.
- An upright after `max` or `min` opens its term if it touches that term and another upright follows, as in `|max|x||`.
- A lowered symbol with two possible owners is reported, just as a raised one is.
- A script straight after a fraction or a root is reported, since only brackets show that it applies to the whole.
- An exponent with no spaces may run on above an operator, except between tall brackets, where it could be another row. There it's reported, unless it makes a row of a matrix that has three or more rows and several columns.
- Between tall brackets, what's just below a root's foot is reported if it could be part of the root.
- What stands over a sum or an integral, or at its corner, is its limit, even if a root sign comes next. It's reported if it's also in that root's crook or at another symbol's corner.
- A sum or the like, a root with an index, a combination, a row vector, or a matrix with no sign beside it may be reported when it's inside a script.
- Matrices with no sign between them may be reported if they have scripts, or aren't level with each other.
- A limit, an index or a part of a combination is held together by touching, with at most one space beside an operator. A sign with a space before it and none after starts something else.
- A limit may be reported if it holds `max`, `min`, another sign that takes limits, or a root with an index. So may a fraction under `max` or `min`.
- A fraction's symbol touches a limit if it's next to it on one line, or is where a script of the limit's last symbol would start. On the far side from the sign, that leaves out a script of `∞`, a subscript of a number, and a symbol whose numerator or denominator has a sign such as `+` on its baseline.
- Under `lim`, a limit may end with a sign, as in `x->0+`. What comes next is reported if it could be a neighbor's script.
- A root's index or a combination's total never holds a relation such as `=`. The root or the letter is then a subscript.
- A root's index starts with a term, and ends with a number, a letter or a plain name.
- A `C` or `P` in an exponent isn't a combination if its lower part would be on the main baseline.
- A formula doesn't go on along the line above a `C` or `P` if all that it has there could be totals or misplaced exponents. So `V` with the subscript C₁ is reported where its whole part is just two of them that touch, or one that's squared.
- In a matrix of several rows, a `C` or `P` is a subscript if, as a combination, it would have the row's comma in its total or at the start of its exponent.
- A matrix that's reported without commas may be read with them, since they can settle the doubt. Rule 10 doesn't cover it.
- A `√` takes the nearest underscores above it that start in its column or the next, even if they were meant for another sign.
- In a matrix of one column, an entry has to be under the one before it, unless a blank line parts them.
- In a matrix of several rows, two commas with no entry between them are reported.
- A script may run on over or under a comma that parts two entries. If it then ends with a comma of its own, its line is a row.
- A lone upright, or a colon after a space or a comma, is reported if every row of a matrix has one in the same column.
- A script between two rows of a matrix is reported if a part in each row has it at its corner.
- Between tall brackets, stacked round brackets or uprights with no space inside them belong to each row's own entry, as in `f(x)` over `g(x)`.
- Between tall brackets, a single dash that could be a minus sign or a bar is reported, and a root needs a roof to have an index.
- On one line, round or square brackets hold a row vector if two terms are two spaces apart, or two numbers stand side by side, unless they hold an integral.
- Elsewhere, three spaces between terms are kept, and said as "followed by". Two numbers any closer than that are reported.
- Four or more letters together are reported unless they're a known name or all capitals. Fewer are a product.
- A run of digits and commas that fits could be a list only if the nearest brackets around it are round, square or curly, one line tall, and on its own line. So it's one number in `|1,200|`, and in a numerator or a script that such brackets hold.
- A space just inside those brackets, or in a quotation, isn't between two symbols. One under a script, or in inner brackets, is.
- An interval such as `[-180,180 + a)`, whose only comma is in a number, is reported for its unlike brackets.
- A dot after a root that ends with a script, or after a combination, is after a script. One after a limit isn't, so it may be a decimal point.
- A raised `o` after a number is a degree sign. `!=` means "not equal" only after a space. `Σ` and `Π` are a sum and a product.
- A plain fraction keeps "the fraction" and "end fraction" after a typed `and` that follows a whole number.
- It also keeps them directly inside a fraction whose own "over" falls between two whole numbers, or a whole number and a plain fraction. A mixed number is neither of those, and is still said with "and" there.
- If that outer fraction has a typed `and` directly in it, the nearer part of a mixed number does count. Wherever its plain fractions then keep those words, so do its mixed numbers, with no "and" added.

With `--page`:
- A block is cut, between lines, into the fewest rows that can all be read alone. A row is a sentence if its main line has a sure word, and otherwise a formula.
- A formula with no sign such as `=` shares a block only if it's more than one symbol, and starts no further right than its neighbors' first terms.
- A block that can't be cut, or can be cut in two ways, gets one placeholder and one report, which point to the row at fault.
- If several rows that touch are at fault, the report may be of any of them.
- A label is a number, a letter or a Roman numeral that ends with `.` or `)`, or a number and one of those, as in `2(b)`. A row starts at its label. A number or a letter of text is a term.
- Two exercises such as `(a) (x + 1)` are parted only if their lines touch. Another label may come first, as in `1. (a)`, and an upright counts as an opening bracket. They aren't parted if both brackets go on, over or under them, to a line that's no such exercise.
- One such exercise may be indented any way beside another.
- A word stands where a subscript would if it starts just after a term on the line above, or goes on after one space in room that was left for it. It doesn't if that term is a sure word that ends its line, if the word's line starts further left, or if the word is under something and any of its line is under a term.
- Accented letters are letters, but Greek ones aren't. Letters with dots or apostrophes between them, as in `i.e.`, are a word.
- `sqrt`, `oo`, `sinx`, and short runs of letters under a roof or between tall brackets aren't words.
- A sign such as `∑`, `∫` or `lim` is an operator that makes a formula only if a term follows it. An upright is never one.
- `? ; : , .` and unpaired or curly double quotes are punctuation at the end of a formula. `!`, `'` and `...` are part of it.
- Three or more dashes in a sentence are text, unless their stretch is a formula, or what could be part of a fraction is over or under them.
- A character that can't be printed is reported, even in text.
- The room that's left under an exponent isn't a space before punctuation.
- A matrix that can't be read isn't cut into row vectors. It's reported, if a row would have nothing outside the tall brackets, and a space just inside them.
- The `=` in a sum's limit doesn't count as being in a numerator, so a mean with `i=1` under its sum may share a block. In a shared block, such a sign anywhere else in a fraction does count, even in brackets.
- In a block of one row, the brackets that allow such a sign are those inside the numerator or denominator, and may be uprights or a matrix's.
- Four capitals need no quotes in a subscript. In a fraction or an exponent they do.
- `min` is after a number however many spaces part them, and even if the number has a script. A matrix in which such a `min` would take the next row for its limit is reported.
- A sentence's script may have single spaces in it, and may be several lines tall, though beyond the sentence's end such lines are rows if they have a sign such as `=`. A limit with no spaces counts as one too, if it's two spaces from anything else on its line. So does a numerator or a denominator that fits its bar.
- A symbol that two rows could own goes with the rest of its line, if only one row could own that rest.
