# fixwidth

A terminal editor for the layout of an undocumented fixed-width file. It suggests where the fields
are, guesses their types from the whole file, takes you to each row that breaks the layout, and
exports a delimited copy. It never changes your file.

     sample-orders                  other · 240 rows · 10 fields · offender 1 of 15
    name│1     │field_2          │field_3     │4 │5    ┃field_6 │7   │field_8  │9│10
    type│code  │text             │text        │te│code ┃date    │inte│decimal  │Y│da
    bad │1     │2                │2           │1 │3    ┃7       │4   │4        │3│4
        │1...+.│..10....+...20...│.+...30....+│..│.40..┃..+...50│....│+...60...│.│+.
      6 │000482│CRANE, CLEO      │BRINEPORT   │ME│04135┃19970128│  99│ 1237.50 │Y│02
      7!│000486│LARK, FINN       │EAST WILLOW │OH│44179┃19970230│ 237│ 1884.15 │Y│02
     field_6 · 43-50 · 7 rows disagree · date YYYYMMDD (guessed) · 1 blank   col 43
     Row 7, field_6: "19970230" isn't a date: that February has no day 30.

## Running it

    stet build -o fixwidth

    ./fixwidth --sample              # practice on a messy made-up file
    ./fixwidth samples/orders.txt    # or open any file. Press s and Enter to save its layout
    ./fixwidth samples/orders.txt --export orders.csv    # use that layout, without the editor

A layout is saved as JSON in FILE.layout.json, and opens with its file from then on. `--layout OTHER`
uses another one, such as last month's, and `--fresh` starts from suggestions again. For a file with
no line breaks, give `--row-length BYTES`.

A row length is saved with the layout, and would shift the rows of a file that has lines. So a file
is refused if it has line breaks, and more than half of its lines have exactly the saved length in
bytes, not counting their endings. Delete `row_length` from the JSON to read lines, or give
`--row-length` to insist. Any other file is cut by the saved length, so its rows still shift if its
lines have another length, or most have lost their trailing spaces.

In UTF-8 text, a column is a character or a byte. That unit is guessed, as whichever lines more rows
up. The guess can be wrong, and `--unit characters` or `--unit bytes` outranks both it and a layout.
Saving records the unit in use, unless no row has a character of several bytes, and neither `--unit`
nor the layout that you opened gave one. Then the layout leaves its unit open: its JSON has no
`unit`, and that's guessed for each file that you use it on. If the file has such a character, the
opening message and an export's message say which unit was guessed. To leave a saved unit open
again, delete its line from the JSON.

| Key | What it does |
|-|-|
| arrows, Tab, PgUp, PgDn, `g`, `G` | Move by column, row, field or page, or to the top or bottom |
| Home, End | Move to the first column, or past the last field to the overflow |
| `b` | Add a boundary just left of the cursor |
| `x`, `<`, `>` | Remove or nudge the heavy boundary, which starts the cursor's field |
| `r`, `t` | Name the field, or choose its type |
| `n`, `N` | Jump to the next or previous offender, and say what's wrong |
| `f`, `F` | The same, within this field |
| `w` | Allow short rows, for a file that has lost its trailing spaces |
| `m`, `M` | Make a record type from this row, or remove the one that's shown |
| `]`, `[` | Go to the next or previous record type |
| `a` | Start the shown record type from suggestions again |
| `v`, `u`, `?` | List the fields, undo, or show all the keys and symbols |
| `s`, `e`, `q` | Save the layout, export, or quit |

A field's types are text, code (digits), integer, decimal with a point or a comma, Y/N, time,
filler and 18 patterns of date.

The suggested width and short-row setting depend only on the rows' widths and trailing spaces, so a
layout is never widened for a date.

The suggested boundaries are rules of thumb, but for one rule. If some columns, taken as a field,
would be guessed to be a date, and those dates touch only spaces, letters or the row's ends, they're
suggested whole, in a date field. The rule has these limits:

- It covers only the columns within the suggested width. A row whose date reaches past them is too
  long, so it's an offender. Among rows like `NY 9/30/2024`, one `NY 10/10/2024` exports as
  `NY,10/10/202,4`, with the 4 in `overflow`. To widen the layout by hand, press End and then `x`,
  which takes the last field to the end of the longest row. Then `w` allows the shorter rows, though
  a row that was cut off may pass too.
- Dates that touch digits or punctuation, as in `2024012024-01-01`, may be cut in two or joined to a
  neighbor. They can then pass as text or a code, with no offenders, until you set the boundaries.
- Of two date columns that overlap, as in different kinds of record, only one is kept whole.
- Only the first 32,760 columns are searched.

An export has commas, or tabs if its name ends in .tsv, or pipes for .psv. Values lose their padding
and are otherwise copied byte for byte, in the original's encoding, so leading zeros and broken
values stay. If any row is too long, the rest of it goes in a last column, `overflow`. A spreadsheet
may still drop the zeros unless you import those columns as text. The header is always in UTF-8.

An export leaves out each filler field that you haven't named, and its message says how many. To
keep one, name it or choose another type. The other columns keep their names, so `field_3` is still
the third field on the screen. Filler that has anything but spaces in any row stays in, since that
row would otherwise lose data. So one layout may give different columns for different files, and the
message warns of it, as in "Kept filler that isn't blank: field_2." It names three fields at most,
each with its record type if there are types, and counts the rest. The first field of a file that
would have no column at all stays too.

`--export` replaces its output without asking. But nobody can tell which file is behind a pipe, so
when the rows come from anything but a regular file, it refuses to replace a regular file that has
anything in it. Remove that file, or choose another name. A file with no name, such as the shell's
copy for `<<<`, counts as a pipe. A copy under a name of its own protects only that copy, and not
the file that it was made from. The editor only asks before it replaces a file, so if you pipe your
original in and then agree to replace it, it's lost.

The file is held in memory. With a million rows of 75 columns, it takes about two seconds and 200 MB
to open, and up to a second for each edit. `m`, `M` and `a` can take up to five seconds.

## Record types
A file may mix a header, details and a trailer, and each can have its own fields. Every row starts
in the record type `other`. On one of its rows, press `m`, give the columns that mark such rows, as
in `1` or `1-2`, and name the type. The row's value there is the type's marker, and a row belongs to
the earliest-made type whose marker it has. The grid shows only the cursor's type. `n` and `N` visit
the offenders of every type, and `u` takes back the last edit in any.

When `m` or `M` changes a type's rows, its short-row setting becomes what `a` would suggest for the
rows that it has now. The setting stays if no rows are left. It also stays if you set it by `w` or it
came from a layout that you opened, unless you've pressed `a` there since. Boundaries and names stay.

In the JSON, the top-level fields are `other`'s. `record_types` lists the rest, each with its
`name`, `start`, `width`, `marker`, `allows_short_rows` and `fields`. A type with no rows in this
file is kept.

With record types, an export's name has to end in .csv, .tsv or .psv. Exporting to o.csv writes
`other` there, and a type `head` to o.head.csv, even if it has no rows. Each file starts with a
column `row`, which has the row's number in the original. Every name is checked before anything is
written. If a write fails after that, the message says which files were written.

## How sure it is
Each of these is proved, up to where it says that it stops.

- **Your original.** One function writes files, and it replaces one only after the system has said
  that it's neither the file you opened, even under a new name, nor one that has taken its name.
  If the rows aren't from a regular file that has a name, `--export` replaces a file only after the
  system has said that it's empty or isn't a regular file. That the system sees through links and
  renames, and tells a pipe or a nameless copy from a named file, is only tested.
- **Rows and columns.** The rows are exactly your file's, each once and in order, empty ones too,
  whether they end in LF, CR LF or CR, or are cut by a row length. A file that mixes lone CRs with
  LFs is split at only one of the two. Columns are characters or bytes, as the unit says. Guessing
  the unit is only tested.
- **Record types.** Each row is in exactly one: the earliest whose marker it has, or else `other`.
  Editing one type's fields changes no other type. After `m` or `M`, a type whose rows are the same
  is unchanged, and one whose rows differ changes only in its guesses, which are made again, and in
  a short-row setting that was only suggested, which becomes what `a` would suggest unless no rows
  are left. A name has only 1 to 20 ASCII letters, digits and underscores, and ignoring case, is
  neither `other` nor another type's. Which columns and markers are refused, that a new type starts
  from suggestions, keeping track of whose each short-row setting is, and which type is shown, are
  only tested.
- **Exports.** When an export succeeds, each record type's file has a header and then just that
  type's rows, in order, with their numbers if there are types. Each value is under its own field's
  name, and has all of its bytes but the spaces at its ends, so leading zeros stay. That's as read
  by the strict CSV reader in src/specs. That real CSV libraries agree with it is only tested, as
  are the files' names, that no two lead to one file, the choice of delimiter and the default column
  names. Every file's name is checked before any is written, but what that early check refuses is
  only tested. It doesn't find every name that can't be written, such as a folder's, so an export
  can still fail after replacing some of its files.
- **Filler.** An export leaves out just the unnamed filler that's blank in all of its type's rows,
  but keeps the first field if no column would be left. So a row loses only spaces with it, and a
  layout with no unnamed filler is written with every column. The fields left out of each file are
  counted correctly, and those kept because they aren't blank are all found, in order. Putting both
  in the message is only tested.
- **Offenders and counts.** The offenders are just the rows that are too long, are empty, are too
  short where that isn't allowed, or have a value that doesn't fit its field's type. They and each
  field's count come from all of a record type's rows and no others, and are never left over from an
  earlier layout. Which values fit text, a code and filler is proved. For dates, times, numbers and
  Y/N, it's only tested, as is adding up the types' offenders for the top line and an export.
- **Jumps.** A jump passes over no offender of any record type, or of the field if that's what you
  asked for, and lands on a field that the row breaks. It reports that there are none only if that's
  so. Which key makes which jump, and the words that explain it, are only tested.
- **Guesses.** Each guess comes from counting all of its record type's rows and no others, in the
  columns that its field has now. Moving a boundary guesses again just for fields whose columns
  changed and whose type you didn't choose. A reopened layout keeps the types that were saved.
- **Suggested width.** Two sets of rows that have the same widths in the same order, and end in a
  space alike, are suggested the same width and short-row setting. So no date, or anything else that
  a row says, can change either. That takes the unit as given, since widths are counted in it. Which
  width and setting they get is only tested.
- **Dates.** A field is guessed to be a date if more than half of its values fit one pattern of
  date, or three quarters for six digits, and never unless more than half fit. Blanks aren't
  counted, here or for codes. Both rules need the field's boundaries to be right. That a date
  column is suggested whole, within the limits above, is only tested.
- **Codes.** Digits with a leading zero, in any one row, keep a field from being guessed a number,
  so long as at most 5% of its values have a sign or a comma, and under 10% have a point or a comma.
  If three quarters are digits too, it's guessed to be a code or a date.
- **Boundaries.** Each column of the layout is in exactly one field, no field is empty, and you
  can't give two the same name. Adding or nudging a boundary, or removing one between two fields,
  moves no other. Fields keep their names and the types that you chose, and two that are joined keep
  the first one's. Undo brings back the record types and their layouts from before the last edit.
  Which nudges are refused is only tested.
- **Saved layouts.** What's saved holds the whole layout, with its record types and row length, and
  can't be read back as a different one. It holds the unit in use, or leaves it open, just as
  "Running it" says. A layout that's opened is used as it is, with its unit and row length unless
  you give others, and an open unit is left to the guess. Unless you give a row length, a file with
  line breaks is never cut by one that more than half of its lines have. That other files aren't
  refused is only tested. So are finding and reading the layout's file, and that the JSON reader
  accepts what was saved.

Only tested: the suggested boundaries, which are rules of thumb; the other guesses; that each key
and option reaches the right command, and that the editor then keeps the edit or the new
suggestions; that a crash or a full disk never leaves half a file; the editor's question before it
replaces files; an export's message; the message about a guessed unit; and the screen.

The proofs are about calls that finish. Indexes and arithmetic that aren't proved safe are checked
as the program runs, so a slip there would be reported, and wouldn't give a wrong answer.
