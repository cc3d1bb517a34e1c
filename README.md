# fixwidth

fixwidth is for when you've been handed a fixed-width file with no documentation. It shows the file
in your terminal, suggests where the fields are, guesses their types, and takes you to each row that
breaks the layout. Once the layout is right, it exports a delimited copy, such as a CSV file. It
never changes your file.

## From a file to an export
Build the program, and open a copy of the messy made-up sample:

    stet build -o fixwidth
    mkdir -p tmp && cp samples/orders.txt tmp && cd tmp
    ../fixwidth orders.txt

1. **Check the fields.** The rows appear under a ruler, with a line at each suggested boundary. The
   headings give each field's name, its guessed type, and how many rows disagree with it. The
   sample's boundaries are already right. In your own file, move with the arrows, and press `b` to
   add a boundary, `x` to remove one, or `t` to choose another type.
2. **Name them.** Press `r`, type `customer` and press Enter, to name the first field.
3. **Look at the offenders,** which are the rows that break the layout. Press `n` to jump to the next
   one. Here's part of the screen that you'll see:

        orders.txt           other · 240 rows · 10 fields · offender 1 of 15 · unsaved
       name│custo…│field_2          │field_3     │4 │5    ┃field_6 │7   │field_8  │9│10
       type│code  │text             │text        │te│code ┃date    │inte│decimal  │Y│da
       bad │1     │2                │2           │1 │3    ┃7       │4   │4        │3│4
           │1...+.│..10....+...20...│.+...30....+│..│.40..┃..+...50│....│+...60...│.│+.
         6 │000482│CRANE, CLEO      │BRINEPORT   │ME│04135┃19970128│  99│ 1237.50 │Y│02
         7!│000486│LARK, FINN       │EAST WILLOW │OH│44179┃19970230│ 237│ 1884.15 │Y│02
        field_6 · 43-50 · 7 rows disagree · date YYYYMMDD (guessed) · 1 blank   col 43
        Row 7, field_6: "19970230" isn't a date: that February has no day 30.

4. **Save the layout.** Press `s` and Enter. It's saved as JSON in orders.txt.layout.json, and opens
   with orders.txt from then on.
5. **Export.** Press `e` and Enter, and then `q` to quit. All 240 rows are now in orders.txt.csv,
   with the offenders as they were. It begins:

       customer,field_2,field_3,field_4,field_5,field_6,field_7,field_8,field_9,field_10,overflow
       000401,"GOSS, BRAM",COLD FORK,MT,59712,19970109,220,275.00,Y,01/10/1997,

Once a layout is saved, you can export without the editor:

    ../fixwidth orders.txt --export orders.tsv

### Keys
| Key | What it does |
|-|-|
| arrows, Tab, PgUp, PgDn, `g`, `G` | Move by column, row, field or page, or to the top or bottom |
| Home, End | Move to the first column, or past the last field to the overflow |
| `b` | Add a boundary just left of the cursor |
| `x`, `<`, `>` | Remove or nudge the heavy boundary, which starts the cursor's field |
| `r`, `t` | Name the field, or choose its type |
| `n`, `N` | Jump to the next or previous offender, and say what's wrong |
| `f`, `F` | Do the same within this field |
| `w` | Allow short rows, for a file that has lost its trailing spaces |
| `m`, `M` | Make a record type from this row, or remove the one that's shown |
| `]`, `[` | Go to the next or previous record type |
| `a` | Start the shown record type from suggestions again |
| `v`, `u`, `?` | List the fields, undo, or show all the keys and symbols |
| `s`, `e`, `q` | Save the layout, export, or quit |

A field's type can be text, code (digits), integer, decimal with a point or a comma, Y/N, time,
filler, or one of 18 patterns of date.

### Options
| Option | What it does |
|-|-|
| `--sample` | Opens the built-in copy of the sample, in place of a file |
| `--layout OTHER` | Uses another layout than FILE.layout.json, such as last month's |
| `--fresh` | Starts from suggestions, even if a layout is saved |
| `--export NAME` | Exports with the saved layout, without the editor |
| `--row-length BYTES` | Cuts a file that has no line breaks into rows of this length |
| `--unit characters`, `--unit bytes` | Says what one column holds in UTF-8 text |

## What an export holds
An export has commas, or tabs if its name ends in .tsv, or pipes for .psv. Values lose the spaces at
their ends and are otherwise copied byte for byte, in the original's encoding, so leading zeros and
broken values stay. A spreadsheet may still drop the zeros unless you import those columns as text.
If any row is too long, the rest of it goes in a last column, `overflow`. The header is always in
UTF-8.

An export leaves out each filler field that you haven't named, and its message says how many. To
keep one, name it or choose another type. The other columns keep their order and their names, so
`field_3` is still the third field on the screen. If a file would have no column at all, its first
field stays.

Filler that has anything but spaces in any row stays in, since that row would otherwise lose data.
So one layout may give different columns for different files, and the message warns of it, as in
"Kept filler that isn't blank: field_2." It names three fields at most, each with its record type if
there are types, and counts the rest.

## Files with several kinds of row
A file may mix a header, details and a trailer, and each of those record types can have its own
fields. Every row starts in the record type `other`. On one of its rows, press `m`, give the columns
that mark such rows, as in `1` or `1-2`, and name the type. The name has 1 to 20 ASCII letters,
digits or underscores, and ignoring case, it can't be `other` or another type's.

The row's value in those columns is the type's marker, and a row belongs to the earliest-made type
whose marker it has. The grid shows only the cursor's type. `n` and `N` visit the offenders of every
type, and `u` takes back the last edit in any.

When `m` or `M` changes a type's rows, its boundaries, its names and the field types that you chose
all stay, and the rest are guessed again. Its short-row setting becomes what `a` would suggest for
the rows that it has now. The setting stays if no rows are left. It also stays if you set it by `w`
or it came from a layout that you opened, unless you've pressed `a` there since.

With record types, an export's name has to end in .csv, .tsv or .psv. Exporting to o.csv writes
`other` there, and a type `head` to o.head.csv, even if it has no rows. Each file starts with a
column `row`, which has the row's number in the original.

In the layout's JSON, the top-level fields are `other`'s. `record_types` lists the rest, each with
its `name`, `start`, `width`, `marker`, `allows_short_rows` and `fields`. A type with no rows in this
file is kept.

## Limits
### Suggestions
The suggested width and short-row setting depend only on the rows' widths and trailing spaces, so a
layout is never widened for a date.

The suggested boundaries are rules of thumb, but for one rule. If some columns, taken as a field,
would be guessed to be a date, and those dates touch only spaces, letters or the row's ends, they're
suggested whole, in a date field. The rule has these limits:

- It covers only the columns within the suggested width. A row whose date reaches past them is too
  long, so it's an offender. Among rows like `NY 9/30/2024`, one `NY 10/10/2024` exports as
  `NY,10/10/202,4`, with the 4 in `overflow`. To widen the layout by hand, press End and then `x`,
  which takes the last field to the end of the longest row. Then `w` allows the shorter rows, though
  a row that was cut off may pass too.
- Dates that touch digits or punctuation, as in `2024012024-01-01`, may be cut in two or joined to a
  neighbor. They can then pass as text or a code, with no offenders, until you set the boundaries.
- Of two date columns that overlap, as in different kinds of record, only one is kept whole.
- Only the first 32,760 columns are searched.

### Replacing files
`--export` replaces its output without asking. But nobody can tell which file is behind a pipe, so
when the rows come from anything but a regular file, it refuses to replace a regular file that has
anything in it. Remove that file, or choose another name. A file with no name, such as the shell's
copy for `<<<`, counts as a pipe. A copy under a name of its own protects only that copy, and not
the file that it was made from.

The editor only asks before it replaces a file, so if you pipe your original in and then agree to
replace it, it's lost.

An export checks every name before it writes anything. That doesn't find every name that can't be
written, such as a folder's, so an export with record types can still fail after replacing some of
its files. The message then says which were written.

### Line endings and row lengths
Rows may end in LF, CR LF or CR. A file that mixes lone CRs with LFs is split at only one of the two.

A row length is saved with the layout, and would shift the rows of a file that has lines. So a file
is refused if it has line breaks, and more than half of its lines have exactly the saved length in
bytes, not counting their endings. Delete `row_length` from the JSON to read lines, or give
`--row-length` to insist. Any other file is cut by the saved length, so its rows still shift if its
lines have another length, or most have lost their trailing spaces.

### Units
In UTF-8 text, a column is a character or a byte. That unit is guessed, as whichever lines more rows
up. The guess can be wrong, and `--unit` outranks both it and a layout.

Saving records the unit in use, unless no row has a character of several bytes, and neither `--unit`
nor the layout that you opened gave one. Then the layout leaves its unit open: its JSON has no
`unit`, and that's guessed for each file that you use it on. If the file has such a character, the
opening message and an export's message say which unit was guessed. To leave a saved unit open
again, delete its line from the JSON.

### Time and memory
The file is held in memory. A million rows like the sample's take up to about 210 MB, and these
times on four cores.

| To | It takes |
|-|-|
| open them with suggestions | 2 to 3 seconds |
| edit a field, or undo that | up to a second |
| export them with `--export` | about a second |
| make a record type with `m`, or start again with `a` | up to about 6 seconds |
| remove a record type with `M`, or undo `m` or `M` | 2 to 3 seconds |

## What's proved
`stet prove` proves all of these, for any input. The proofs are about calls that finish. Indexes and
arithmetic that aren't proved safe are checked as the program runs, so a slip there would be
reported, and wouldn't give a wrong answer. The next section says where each proof stops.

- **Your original.** One function writes files, and it replaces one only after the system has said
  that it's neither the file you opened, even under a new name, nor one that has taken its name.
  If the rows aren't from a regular file that has a name, `--export` replaces a file only after the
  system has said that it's empty or isn't a regular file.
- **Rows and columns.** The rows are exactly your file's, each once and in order, empty ones too,
  whether they have line endings or are cut by a row length. Columns are characters or bytes, as the
  unit says.
- **Record types.** Each row is in exactly one: the earliest whose marker it has, or else `other`.
  Every type's name follows the rule above. Editing one type's fields changes no other type. After
  `m` or `M`, a type whose rows are the same is unchanged. One whose rows differ changes only in its
  guesses, which are made again, and in a short-row setting that was only suggested, which becomes
  what `a` would suggest unless no rows are left.
- **Exports.** When an export succeeds, each record type's file has a header and then just that
  type's rows, in order, with their numbers if there are types. Each value is under its own field's
  name, and has all of its bytes but the spaces at its ends, so leading zeros stay. That's as read
  by the strict CSV reader in src/specs. Every file's name is checked before any is written.
- **Filler.** An export leaves out just the unnamed filler that's blank in all of its type's rows,
  but keeps the first field if no column would be left. So a row loses only spaces with it, and a
  layout with no unnamed filler is written with every column. The fields left out of each file are
  counted correctly, and those kept because they aren't blank are all found, in order.
- **Offenders and counts.** The offenders are just the rows that are too long, are empty, are too
  short where that isn't allowed, or have a value that doesn't fit its field's type. They and each
  field's count come from all of a record type's rows and no others, and are never left over from an
  earlier layout. A value fits text if it has no ASCII control character, a code if it's all digits
  or blank, and filler if it's blank.
- **Jumps.** A jump passes over no offender of any record type, or of the field if that's what you
  asked for, and lands on a field that the row breaks. It reports that there are none only if that's
  so.
- **Guesses.** Each guess comes from counting all of its record type's rows and no others, in the
  columns that its field has now. Moving a boundary guesses again just for fields whose columns
  changed and whose type you didn't choose. A reopened layout keeps the types that were saved.
- **Dates and codes.** These rules need the field's boundaries to be right, and don't count blanks.
  A field is guessed to be a date if more than half of its values fit one pattern of date, or three
  quarters for six digits, and never unless more than half fit. Digits with a leading zero, in any
  one row, keep a field from being guessed a number, so long as at most 5% of its values have a sign
  or a comma, and under 10% have a point or a comma. If three quarters are digits too, it's guessed
  to be a code or a date.
- **Suggested width.** Two sets of rows that have the same widths in the same order, and end in a
  space alike, are suggested the same width and short-row setting. So no date, or anything else that
  a row says, can change either. That takes the unit as given, since widths are counted in it.
- **Boundaries.** Each column of the layout is in exactly one field, no field is empty, and you
  can't give two the same name. Adding or nudging a boundary, or removing one between two fields,
  moves no other. Fields keep their names and the types that you chose, and two that are joined keep
  the first one's. Undo brings back the record types and their layouts from before the last edit.
- **Saved layouts.** What's saved holds the whole layout, with its record types and row length, and
  can't be read back as a different one. It holds the unit in use, or leaves it open, just as
  "Units" says. A layout that's opened is used as it is, with its unit and row length unless you
  give others, and an open unit is left to the guess. Unless you give a row length, a file with line
  breaks is never cut by one that more than half of its lines have.

## What's only tested
`stet test --scripts` checks these on examples and generated inputs, but nothing proves them.

- **Your original.** The system sees through links and renames, and tells a pipe or a nameless copy
  from a named file. A crash or a full disk never leaves half a file, and the editor asks before it
  replaces files.
- **Rows and columns.** The unit is guessed well, and a message says when it was guessed.
- **Record types.** The right columns and markers are refused, and a new type starts from
  suggestions. The editor keeps track of whose each short-row setting is, and shows the right type.
- **Exports and filler.** Real CSV libraries agree with the strict reader. The files' names, the
  delimiter and the default column names are right, no two names lead to one file, and the early
  check refuses the names that it should. The message is right, including what it says of filler.
- **Offenders and counts.** The right values fit dates, times, numbers and Y/N. The types' offenders
  are added up correctly for the top line and an export, and the words that explain them are right.
- **Suggestions and guesses.** The suggested width, short-row setting and boundaries are sensible,
  and a date column is suggested whole, within the limits above. The guesses that the rules on dates
  and codes don't cover are sensible too.
- **Boundaries.** The right nudges are refused.
- **Saved layouts.** The layout's file is found and read, and the JSON reader accepts what was saved.
  A saved row length is refused only for the files described above.
- **Keys and the screen.** Each key and option reaches the right command, including each jump, and
  the editor then keeps the edit or the new suggestions. The screen shows what it should.
