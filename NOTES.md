# Notes

## Open questions about the spec
None.

## Rules that must always hold
1. My original file is never changed. `--export` never replaces it, however its rows reached the
   program.
2. Every row is in exactly one record type. An export has it once, in that type's file and in order,
   with each value under its own field's name, and loses nothing from it but its padding.
3. An export tells me whenever it keeps filler because there's something in it.
4. My codes keep their leading zeros.
5. Counts and guesses rest on all of a record type's rows and no others, and jumping from offender
   to offender misses none, of any type.
6. A few broken values don't make my date column pass as plain text. One that's between spaces or
   letters, within the layout's width, is suggested whole.
7. A date never changes the suggested width, or turns on short rows. Both depend only on the rows'
   widths and trailing spaces.
8. However I edit a record type's fields, each column of its layout is in exactly one of them, and
   no other type's fields change.
9. A layout that I save comes back as I left it, with its unit open or settled. It has a unit only
   if I gave one, or it was in use on a file where it makes a difference, or it came from the layout
   that I opened.

## Other rules
These are the rules that neither SPEC.md nor README.md gives.

Rows and columns
- Rows end in CR if the file has more than twice as many CRs as LFs, and otherwise in LF or CR LF.
  Any other CR is part of its row. A UTF-8 byte-order mark isn't part of the first row, and isn't
  exported.
- An empty file is refused, and so is one with a UTF-16 byte-order mark. EBCDIC isn't decoded.
- The unit that's guessed is the one in which more rows have their ends, their padding and their
  numbers in the same columns, whatever the layout is. A tie goes to characters.
- Messages name a guessed unit only while a saved layout leaves it open: not over suggestions, and
  not once saving has settled it. A unit that's guessed or given isn't an unsaved change.
- Where the columns of a UTF-8 file are bytes, a character is shown and exported whole, in the field
  that it starts in. Counts, guesses and markers go by the bytes in their own columns, so the next
  field may disagree, and the message then shows its share of the character, as in `"\xa912"`.
- `--row-length` may cut a character in two. Each of its bytes then stays in its own row, and an
  export says that it isn't all UTF-8. Neither such a character nor a byte-order mark settles a
  layout's unit.
- A row that's too short disagrees with every field that it doesn't finish. An empty row does so even
  where short rows are allowed. A row that's too long counts under "overflow", even if the extra is
  only spaces.

Suggestions
- The layout's width starts as the commonest row width. Short rows start out allowed only if many
  rows differ in width and hardly any ends in a space. The width is then the longest row's, leaving
  out a few that are far longer than the rest.
- Boundaries are suggested from all the rows of the right width, in the first 32,760 columns. The
  rest of a longer row goes in the last field.
- Date columns are looked for in rows of any width. Anything that isn't ASCII counts as a letter
  beside a date. Blanks don't count against a date, so one row's date can get a field of its own.
  That search counts a date that the layout's end cuts in two as broken.

Record types
- A header or trailer line is a row like any other, so it's usually an offender until it has a
  record type of its own.
- A row has a marker if that's exactly its value in the type's columns, without padding. Missing
  columns count as blank, and boundaries don't matter.
- A marker is printable ASCII, and not blank. Spaces around the columns or the name that's typed are
  dropped, and a refusal leaves its prompt open.
- A saved layout is invalid if a type has a name or a marker that `m` would refuse, has no columns,
  or has a marker that no row could have, since it's padded or wider than its columns.
- Each type has its own width and short-row setting. The rules here apply to its rows as if they
  were the whole file, but the unit and the encoding are the whole file's.
- Saving doesn't make a suggested short-row setting the user's. Undo takes back whose it is, so an
  `a` that changes only that can be undone, though it isn't an unsaved change.
- A type with no rows in this file can't be shown, so `M` can't remove it.
- The top line names the cursor's type, even if there's only `other`. In the overflow, `m` offers
  the row's overflow as its columns. `]` and `[` keep the cursor's column where they can.
- Undo leaves the cursor where it is if that's in the type that the edit was made in, and otherwise
  goes to the row that it was made on. `m` is made in `other`, and `M` in the type that it removes.

Field types
- A time, Y/N or a number is guessed if three quarters of the values that aren't blank fit it.
- If two patterns of date tie, month first wins over day first, and the field's line names the other.
- Digits are a code if any value has a leading zero, unless over 5% of the values have signs or
  commas. They're a decimal if at least 10% have a fraction. Past those limits, zero-padded digits
  such as 001.10 are guessed to be numbers.
- A blank value doesn't disagree with its field, since old exports use blanks for "unknown". Blanks
  are counted apart. A placeholder such as the date 00000000 isn't blank, so it disagrees, and counts
  against the guess.
- A date's year has to be from 1800 to 2199, or 9999. In a date with separators, a day or a month
  may have one digit. Text disagrees only if it has an ASCII control character, such as a tab.
- A guessed type in a reopened layout lasts only until its field's columns or its record type's rows
  change. It's then guessed again like any other, as filler if no rows are left.

Editing and saving
- Jumps wrap around the ends of the file.
- The message about an offender explains one problem, names up to four other fields that the row
  breaks, and counts the rest.
- If the first of two fields that are joined has no name, it takes the second's.
- A default name gets a `_` if the user has taken it, and so does an export's `row`.
- The editor replaces the layout that it opened or saved without asking, even if that has changed
  since. It asks once about all the other files that it would replace, and a yes covers only the
  files that it named.
- The original is read once, and whether it has a name is asked once, as it's opened.
- If `--layout` names a file that isn't there, the editor starts from suggestions and saves there.
- Quitting, or a first Ctrl-C, asks about unsaved changes. A signal or a closed terminal loses them.

Exports
- An export never replaces the file of the layout that's in use.
- The sample isn't a regular file, so `--export` treats it as it does a pipe. Adding to a file by
  `--export /dev/stdout >> FILE` counts as replacing it.
- Filler, guessed or chosen, is blank if its exported value would be empty. So a tab keeps a filler
  field in, and the end of a character that starts in the field before doesn't.
- An export's message counts the fields that were really left out, over all of its files. The rows
  that have something in filler count as offenders. A blank field that stays only so that its file
  has a column isn't named as kept.
- An export ends its lines in LF, and quotes as RFC 4180 says. If it has one column, a blank row is
  written as `""`, so that no reader skips it.
- If a name in the header isn't ASCII and the original isn't all UTF-8, the export's message says
  that their encodings differ.
- With record types, the extension of an export's name may be in any case. The files are written in
  the order that the types were made, with `other` last. The file of a type that the layout no
  longer has is left alone.
- The first write that fails ends the export, and the message names the filler that the earlier
  files kept. A link to a file that the export itself creates is only caught as such a failure.
