# Notes

## Open questions about the spec
- **Does removing a value's padding "shorten a row"?** We say no. An export drops the spaces at both
  ends of each value, and nothing else.
- **Does a blank value disagree with its field?** We say no, since old exports use blanks for
  "unknown". Blanks are counted apart. A placeholder such as the date 00000000 does disagree.
- **Is "the next offender" the field's or the file's?** There's a key for each.

## Rules that must always hold
1. My original file is never changed.
2. An export has every one of my rows, in order, and loses nothing from a row but its padding.
3. My codes keep their leading zeros.
4. Counts and guesses rest on my whole file, and jumping from offender to offender misses none.
5. A few broken values don't make my date column pass as plain text.
6. However I move the boundaries, each column of the layout is in exactly one field.
7. A layout that I save comes back as I left it.
