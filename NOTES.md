# Notes

## Open questions
- **Do the notes hold prose between their formulas?** SPEC.md doesn't say how to tell the two apart. The input is taken to be formulas alone, with blank lines between them.
- **How did the typists draw roots, sums and tall brackets?** There are no samples. README.md lists the shapes that are read.

## Rules that must always hold
1. Every symbol that I typed is used exactly once. None is dropped, and none is repeated.
2. A run of dashes is a fraction bar only when it has material both above and below it.
3. A raised symbol that could belong to two parts is reported with its line and column, and never guessed at.
4. Two different formulas are never read aloud in the same words.
5. The MathML is well formed, whatever I typed, and has the structure that I laid out.
6. A formula that can't be read never goes missing silently, and doesn't cost me the others.
