# Notes

## Rules that must always hold
1. Every symbol that I typed is used exactly once, and every number is said exactly once, in its turn. A comma goes unshown only where it parts two entries of a matrix. With `--page`, that goes for text too, and rows keep their typed order.
2. A run of dashes is a fraction bar only when it has material both above and below it.
3. A raised or lowered symbol that could belong to two parts, or to two rows, is reported with its line and column, and never guessed at.
4. Two different formulas are never read aloud in the same words, except that a matrix's kind of bracket (round, square or curly) isn't said. A number counts as one word, and a sentence's text isn't covered, since it's said as it's typed.
5. The MathML is well formed, whatever I typed, and has the structure that I laid out.
6. A formula that can't be read never goes missing silently, and doesn't cost me the others.
7. A bar that's exactly as long as the root above it gives the same MathML and sentence as a bar that's one dash longer at each end, unless a symbol is reported for having two possible owners. This doesn't cover what the two extra dashes themselves run into, such as a space that they use up, or a limit that's then over or under them.
8. A formula with `max`, `min`, `lim`, `sum`, `prod` or `int` as a whole subscript has the same structure as it has with ordinary letters in that place, such as `rms`.
9. A run of digits and commas is either one number, or is parted at every comma.
10. A matrix whose entries stand in columns, with spaces between them, has the same MathML and sentence with or without commas between its entries. But one that's reported without commas may be read with them, since they can settle the doubt.
11. Symbols that touch are never shared out between a limit and a fraction beside it.
12. A block that's read without `--page`, and has no sure word, gives the same output with it, unless it then has a fraction that holds a sign such as `=`, minutes with a limit, or two exercises.
13. With `--page`, a line with `=` outside brackets is never taken into another row's fraction.
14. What's raised or lowered from a sentence never comes out as a formula of its own. The last section below says which places count as raised or lowered.

## Other rules

### Input and reports
- Lines end with LF or CR LF. Any other line or page break is reported if it's between two characters, and is otherwise ignored.
- Columns are counted as they look on the page, with a tab stop every eight.
- A character that can't be printed is reported, even in a sentence's text.
- Only the first problem in a formula is reported. If several rows that touch are at fault, the report may be of any of them.
- The reader recovers layout, and doesn't judge the mathematics: `= 2x +` is read as it stands.

### Symbols and spaces
- Four or more letters together are reported unless they're a known name or all capitals. Fewer are a product.
- A raised `o` after a number is a degree sign. `!=` means "not equal" only after a space. `Σ` and `Π` are a sum and a product.
- Except in a matrix or a row vector, three spaces between terms are kept, and said as "followed by". Two numbers any closer than that are reported.

### Numbers
- A run of digits and commas fits one number if it has one to three digits that don't start with 0, exactly three after each comma, and decimals only at the end. `25,50,100` doesn't.
- A run that fits could be a list only if the nearest brackets around it are round, square or curly, one line tall, and on its own line. So it's one number in `|1,200|`, and in a numerator or a script that such brackets hold.
- Where it could be a list, it's one number only if one of its commas is followed by 0, `₦` is directly before it, or those brackets hold a space between two symbols on their line. A space just inside the brackets, or in a quotation, isn't between two symbols. One under a script, or in inner brackets, is.
- An interval such as `[-180,180 + a)`, whose only comma is in a number, is reported for its unlike brackets.
- A dot is straight after a script if only the room that's left for the script comes between, and so is one after a combination, or a root that ends with a script. After a real space, a letter that isn't Latin, a degree sign, a function's script or a limit, `.3` is a number, and `2.3` always is.

### Fraction bars
- One or two dashes that aren't a bar are minus signs. Three or more are reported.
- Two stacked bars of equal length are reported, and so is a bar that's shorter than its denominator, even if it exactly fits a root.
- A bar of one dash is reported if a term follows it, and it touches the part before it or both of that part's scripts or limits. After a number, a function, a fraction or a root, it's still a bar.
- A sum, an integral or `lim` with no term beside it can't be a numerator or a denominator.

### How fractions are said
- A plain fraction keeps "the fraction" and "end fraction" after a whole number and a typed `and`. It also keeps them directly inside a fraction whose own "over" falls between two whole numbers, or a whole number and a plain fraction. A mixed number is neither of those, and is still said with "and" there. So ½ over `x`, ½ over ¾ and 2½ over 5 all have the short wording.
- If that outer fraction has a typed `and` directly in it, the nearer part of a mixed number does count. Wherever its plain fractions then keep those words, so do its mixed numbers, with no "and" added.

### Exponents and subscripts
- A script straight after a fraction or a root is reported, since only brackets show that it applies to the whole.
- An exponent with no spaces may run on above an operator, except between tall brackets, where it could be another row. There it's reported, unless it makes a row of a matrix that has three or more rows and several columns.
- A sum or the like, a root with an index, a combination, a row vector, or a matrix with no sign beside it may be reported when it's inside a script.

### Roots
- A `√` takes the nearest underscores above it that start in its column or the next, even if they were meant for another sign.
- A bar that lies under a root's sign as well as its roof is outside the root, even if the roof starts directly over a `√`.
- A root's index starts with a term, and ends with a number, a letter or a plain name.
- Just past the left end of a bar that exactly fits its root, a symbol that could be a neighbor's script or a root's index is the index after a space, and is reported if it touches the neighbor or its script. Between tall brackets, it's also reported if it touches the line above the fraction, which could be another row. Beside a longer bar, it's the neighbor's script, unless it starts an index that README.md says stays whole.
- If a numerator has a roofed root, the index of a root that's no wider in the denominator may stick out past the bar too.
- Between tall brackets, what's just below a root's foot is reported if it could be part of the root.

### Limits
- A limit, an index or a part of a combination is held together by touching, with at most one space beside an operator. A sign with a space before it and none after starts something else.
- What stands over a sum or an integral, or at its corner, is its limit, even if a root sign comes next. It's reported if it's also in that root's crook or at another symbol's corner.
- A limit may be reported if it holds `max`, `min`, another sign that takes limits, or a root with an index. So may a fraction under `max` or `min`.
- A fraction's symbol touches a limit if it's next to it on one line. At a corner, it does only if it's where a script of the limit's last symbol would start. On the far side from the sign, that leaves out a script of `∞`, a subscript of a number, and a symbol whose numerator or denominator has a sign such as `+` on its baseline. So `x->0` may stand beside a denominator of x².
- Under `lim`, a limit may end with a sign, as in `x->0+`. What comes next is reported if it could be a neighbor's script.
- An operator that's typed as a word is reported if it has an upper limit, but nothing under it or later on its line.

### Plain names
- A plain name is a term, as a letter is: it takes no limits, and may have a power.
- The lower part of a combination or a permutation counts as a subscript, so it may be a plain name.
- `max` or `min` is a plain name if it has no limit under it or at its lower corner, and no term starts within two spaces after it, in its own part of the formula. A plus or minus sign isn't a term, so `max -x` is a difference.
- Those two spaces are counted from the word and not from its power, up to the term's leftmost character on any line. A matrix row counts as one part, so it takes a comma or three spaces to end an entry with either word.
- `min` with no such limit is also a plain name between two numbers. Three spaces before it part it from a number, so `x = 5   min 3y` has an operator.
- A term directly under `max` or `min` is its limit, even in a matrix. So is a sign, if the word has more on its line, or else the word is an exponent that runs on over the sign.
- An upright after `max` or `min` opens its term if it touches that term and another upright follows, as in `|max|x||`.
- If a formula can't be read with a word as a plain name, the word is tried as an operator only where it has a term close after it, or two of these: something under it, something over it (except for `max` and `min`), and something later on its line.

### Combinations and permutations
- A combination's total or a root's index never holds a relation such as `=`. The letter or the root is then a subscript.
- A `C` or `P` in an exponent isn't a combination if its lower part would be on the main baseline.
- A formula doesn't go on along the line above a `C` or `P` if all that it has there could be totals or misplaced exponents. So `V` with the subscript C₁ is reported where its whole part is just two of them that touch, or one that's squared.
- In a matrix of several rows, a `C` or `P` is a subscript if, as a combination, it would have the row's comma in its total or at the start of its exponent.

### Matrices and tall brackets
- On one line, round or square brackets hold a row vector if two terms are two spaces apart, or two numbers stand side by side, unless they hold an integral.
- In a matrix of one column, an entry has to be under the one before it, unless a blank line parts them.
- In a matrix of several rows, two commas with no entry between them are reported.
- A script may run on over or under a comma that parts two entries. If it then ends with a comma of its own, its line is a row.
- A script between two rows of a matrix is reported if a part in each row has it at its corner.
- A lone upright, or a colon after a space or a comma, is reported if every row of a matrix has one in the same column.
- Between tall brackets, stacked round brackets or uprights with no space inside them belong to each row's own entry, as in `f(x)` over `g(x)`.
- Between tall brackets, a single dash with a term over it and under it is a minus sign if it touches a number after it. If it touches another term after it, or has a term within one space on each side, it's reported, unless a wider part over or under it shows that it's a minus sign. Otherwise it's taken for a bar, with no report. An upright isn't a term here, which leads to one of README.md's known misreadings.
- Matrices with no sign between them may be reported if they have scripts, or aren't level with each other.

### The rows of a page
- A "sign such as `=`" is any of `= ≠ < > ≤ ≥ ≈`. No numerator or denominator may hold one, except between brackets of its own, which may be uprights or a matrix's. Where rows share a block, it may not even there, so `P(X = 1)` over `P(X = 2)` needs a block of its own. The `=` in a limit never counts, so a mean with `i=1` under its sum may share a block.
- `min` after a number takes no limit if it would be a plain name without one. So `t = 5 min` over `d = 300 m` is two rows, but `2 min f(x)` may have a limit. It's after a number however many spaces part them, and even if the number has a script. A matrix in which such a `min` would take the next row for its limit is reported.
- Where rows share a block, a formula with no sign such as `=` on its main line has to be more than one symbol, and start no further right than each neighbor's first term. Words, signs and leading labels aren't terms, but a number or a letter of text is. A row starts at its label.
- A row may be of any height. But in a block with more than 30 lines that no bar, tall bracket or corner plainly ties to another line, a row with more than ten of them isn't tried. An ordinary row has one to three. One that large needs blank lines around it.
- A matrix that can't be read isn't cut into row vectors, if a row would have nothing outside the tall brackets, and a space just inside them.

### Labels and exercises
- A label is a number, a letter or a Roman numeral that ends with `.` or `)`, or a number and one of those, as in `2(b)`.
- Lines that each start with a label in round brackets, and go straight on to another opening bracket, are separate rows, whatever spaces follow the label. So `(a) (x + 1)` over `(b) (x + 3)` is two exercises. Column vectors with a sign between them are still vectors.
- Two such exercises are parted only if their lines touch. Another label may come first, as in `1. (a)`, and an upright counts as an opening bracket. They aren't parted if both brackets go on, over or under them, to a line that's no such exercise.
- One such exercise may be indented any way beside another.

### The words of a sentence
- Words run from space to space, with their punctuation. Besides the sure words, two or more letters alone are a word, unless they name a function, `lim` or a Greek letter, have an exponent or two limits, or are next to an operator or relation that stands between spaces. `sqrt`, `oo`, `sinx`, and short runs of letters under a roof or between tall brackets aren't words either.
- Accented letters are letters, but Greek ones aren't. Letters with dots or apostrophes between them, as in `i.e.`, are a word.
- A line whose words all stand where subscripts would is no sentence. A word stands there if it starts just after a term on the line above, or goes on after one space in room that was left for it. It doesn't if that term is a sure word that ends its line, if the word's line starts further left, or if the word is under something and any of its line is under a term.

### The formulas in a sentence
- A sign such as `∑`, `∫` or `lim` is an operator that makes a formula only if a term follows it. An upright is never one.
- `? ; : , .` and unpaired or curly double quotes are punctuation at the end of a formula, and stay outside it, as does an unpartnered bracket at either end. `!`, `'` and `...` are part of it. The room that's left under an exponent isn't a space before punctuation.
- Three or more dashes in a sentence are text, unless their stretch is a formula, or what could be part of a fraction is over or under them.

### What's raised or lowered from a sentence
- A line is never a formula of its own if all of it stands where a sentence's scripts would: just after a word or a term, with nothing of the sentence over or under it. If no row can own such a line, its first symbol that has no owner is reported.
- A sentence's script may have single spaces in it, and may be several lines tall, though beyond the sentence's end such lines are rows if they have a sign such as `=`. A numerator or a denominator that fits its bar counts as a script too.
- So does a limit with no spaces, under a `max`, `min` or `sum` that has a term after it, if it's two spaces from anything else on its line. That term may have a minus sign, as in `max -x`.
- A formula below and beyond a sentence's end, like `3x + 2x` indented under `Simplify`, is still a row. But one of a single line is reported if it's also just where the next sentence's exponent would be.
