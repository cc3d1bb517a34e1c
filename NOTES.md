# Notes

## Open questions about the spec
None.

## Rules that must always hold
1. My original file is never changed. `--export` never replaces it, however its rows reached the
   program.
2. Every row is in exactly one record type. An export has it once, in that type's file and in order,
   and loses nothing from it but its padding.
3. My codes keep their leading zeros.
4. Counts and guesses rest on all of a record type's rows and no others, and jumping from offender
   to offender misses none, of any type.
5. A few broken values don't make my date column pass as plain text. One that's between spaces or
   letters, within the layout's width, is suggested whole.
6. However I move the boundaries, each column of a record type's layout is in exactly one field.
7. A layout that I save comes back as I left it, with its unit open or settled.
8. A saved layout has a unit only if I gave it, or it was in use on a file where it makes a
   difference, or it came from the layout that I opened.
9. Editing one record type's fields never changes another's.
10. Every value in an export is under its own field's name.
11. A layout that has no unnamed filler exports byte for byte as it did before filler was left out.
12. An export tells me whenever it keeps filler because there's something in it.
13. A date never changes the suggested width, or turns on short rows. Both depend only on the rows'
    widths and trailing spaces.

## Other rules
Rows and columns
- Rows end in LF or CR LF, or in CR if the file has more than twice as many CRs as LFs. An empty
  line is a row. A UTF-8 byte-order mark isn't part of the first row, and isn't exported.
- The unit that's guessed is the one in which more rows have their ends, their padding and their
  numbers in the same columns. A tie goes to characters.
- A byte-order mark, or a character that `--row-length` cuts in two, doesn't settle a layout's unit.
- Messages name a guessed unit only while a saved layout leaves it open: not over suggestions, and
  not once saving has settled it. A unit that's guessed or given isn't an unsaved change.
- Where the columns of a UTF-8 file are bytes, a character is shown and exported whole, in the field
  that it starts in. Counts and guesses go by the bytes in each field's columns, so the next field
  may disagree, and the message then shows its share of the character, as in `"\xa912"`.
- `--row-length` may cut a character in two. Each of its bytes then stays in its own row, and an
  export says that it isn't all UTF-8.
- An empty file is refused, and so is one with a UTF-16 byte-order mark. EBCDIC isn't decoded.
- The layout's width starts as the commonest row width. Short rows start out allowed only if many
  rows differ in width and hardly any ends in a space. The width is then the longest row's, leaving
  out a few that are far longer than the rest.
- A row that's too short disagrees with every field that it doesn't finish. An empty row does so even
  where short rows are allowed. A row that's too long counts under "overflow", even if the extra is
  only spaces.
- A header or trailer line is a row like any other, so it's usually an offender until it has a
  record type of its own.
- Boundaries are suggested from all the rows of the right width, in the first 32,760 columns. The
  rest of a longer row goes in the last field.
- Date columns are looked for in rows of any width, but not in the overflow. Anything that isn't
  ASCII counts as a letter beside a date. Blanks don't count against a date, so one row's date can
  get a field of its own. That search counts a date that the layout's end cuts in two as broken.

Record types
- A row belongs to the earliest-made type whose marker is exactly its value in that type's columns,
  without padding, or else to `other`. Missing columns count as blank. Boundaries don't matter.
- A marker is printable ASCII, and not blank. A name has 1 to 20 ASCII letters, digits or
  underscores, and ignoring case, it's neither `other` nor another type's. Spaces around what's
  typed are dropped, and a refusal leaves its prompt open.
- Where columns are bytes, markers go by the bytes in their columns, as counts do.
- A saved layout is invalid if a type breaks those rules, has no columns, or has a marker that no
  row could have, since it's padded or wider than its columns.
- Each type has its own fields, width and short-row setting. The rules here apply to its rows as if
  they were the whole file, but the unit and the encoding are the whole file's.
- When `m` or `M` changes another type's rows, it keeps its boundaries, its names and the field
  types that the user chose. The rest are guessed again, as filler if no rows are left.
- Saving doesn't make a suggested short-row setting the user's. Undo takes back whose it is, so an
  `a` that changes only that can be undone, though it isn't an unsaved change.
- A type with no rows in this file is saved and exported. It can't be shown, so `M` can't remove it.
- The top line names the cursor's type, even if there's only `other`. In the overflow, `m` offers
  the row's overflow as its columns. `]` and `[` keep the cursor's column where they can.
- Undo leaves the cursor where it is if that's in the type that the edit was made in, and otherwise
  goes to the row that it was made on. `m` is made in `other`, and `M` in the type that it removes.

Field types
- A date is guessed if more than half of the values that aren't blank fit one pattern. Six-digit
  dates, times, Y/N and numbers need three quarters.
- If two patterns of date tie, month first wins over day first, and the field's line names the other.
- Digits are a code if any value has a leading zero, unless over 5% of the values have signs or
  commas. They're a decimal if at least 10% have a fraction. Past those limits, zero-padded digits
  such as 001.10 are guessed to be numbers, and an export still keeps their zeros.
- A blank value doesn't disagree with its field, since old exports use blanks for "unknown". Blanks
  are counted apart. A placeholder such as the date 00000000 does disagree.
- A date's year has to be from 1800 to 2199, or 9999. Text disagrees only if it has an ASCII control
  character, such as a tab.
- A guess is made again when its field's columns change. A type that the user chose is kept, and so
  is every type in a layout that's reopened, until the field's columns or its record type's rows
  change.

Editing and saving
- There's a key for the file's next offender, and another for the field's. Jumps wrap around the
  ends of the file.
- The message about an offender explains one problem, names up to four other fields that the row
  breaks, and counts the rest.
- Joining two fields keeps the first one's name, or the second's if the first has none.
- No two fields of a record type have the same name. A default name gets a `_` if the user has
  taken it, and so does an export's `row`.
- The editor asks before it replaces any file but the layout that it opened or saved. `--export`
  never asks. Neither exports over the layout's file.
- The sample isn't a regular file, so `--export` treats it as it does a pipe. Adding to a file by
  `--export /dev/stdout >> FILE` counts as replacing it.
- The original is read once. If it's renamed or replaced after that, nothing is saved over either it
  or the file that took its name. Whether it has a name is asked once, as it's opened.
- If `--layout` names a file that isn't there, the editor starts from suggestions and saves there.
- Quitting, or a first Ctrl-C, asks about unsaved changes. A signal or a closed terminal loses them.
- An export drops the spaces at both ends of each value, and nothing else. That doesn't count as
  shortening a row.
- An export leaves out each unnamed filler field, guessed or chosen, that's blank in all of its
  record type's rows. The other columns keep their order and their names.
- Blank means that the exported value would be empty. So a tab keeps a filler field in, and the end
  of a character that starts in the field before doesn't.
- If a file would have no column at all, not even `row` or `overflow`, its first field stays, so that
  its rows can still be read.
- An export's message counts the fields that were really left out, over all of its files. The rows
  that have something in filler count as offenders. A blank field that stays only so that its file
  has a column isn't named as kept.
- An export has a header, ends its lines in LF, and quotes as RFC 4180 says. If it has one column,
  a blank row is written as `""`, so that no reader skips it.
- An export's header is in UTF-8, since the rows' encoding can't be known. If a name in it isn't
  ASCII and the original isn't all UTF-8, the export's message says that they differ.
- With record types, an export's name has to end in .csv, .tsv or .psv, in any case. Every type gets
  a file, in the order made and with `other` last, which starts with the column `row`.
- Every name is checked before any file is written, and no two may lead to the same file. A link to
  a file that the export itself creates is only caught as a failed write.
- The editor asks once about all that it would replace, and a yes covers only the files it named.
- Each file is written whole or not at all. The first that fails ends the export, and the message
  says which were written, and names the filler that they kept. The file of a type that the layout
  no longer has is left alone.
