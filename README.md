# fixwidth

A terminal editor for the layout of an undocumented fixed-width file. It suggests where the fields
are, guesses their types from the whole file, takes you to each row that breaks the layout, and
exports a delimited copy. It never changes your file.

     sample-orders                          240 rows · 10 fields · offender 1 of 15
    name│1     │field_2          │field_3     │4 │5    ┃field_6 │7   │field_8  │9│10
    type│code  │text             │text        │te│code ┃date    │inte│decimal  │Y│da
    bad │1     │2                │2           │1 │3    ┃7       │4   │4        │3│4
        │1...+.│..10....+...20...│.+...30....+│..│.40..┃..+...50│....│+...60...│.│+.
      6 │000482│CRANE, CLEO      │BRINEPORT   │ME│04135┃19970128│  99│ 1237.50 │Y│02
      7!│000486│LARK, FINN       │EAST WILLOW │OH│44179┃19970230│ 237│ 1884.15 │Y│02
     field_6 · 43-50 · 7 rows disagree · date YYYYMMDD (guessed) · 1 blank   col 43
     Row 7, field_6: "19970230" isn't a date: that February has no day 30.

## Running it

    stet build -o fixwidth

    ./fixwidth --sample              # practice on a messy made-up file
    ./fixwidth samples/orders.txt    # or open any file. Press s and Enter to save its layout
    ./fixwidth samples/orders.txt --export orders.csv    # use that layout, without the editor

A layout is saved as JSON in FILE.layout.json, and opens with its file from then on. `--layout OTHER`
uses another one, such as last month's, and `--fresh` starts from suggestions again. For a file with
no line breaks, give `--row-length BYTES`. In UTF-8 text, a column is a character or a byte,
whichever lines more rows up, and `--unit characters` or `--unit bytes` settles it.

| Key | What it does |
|-|-|
| arrows, Tab, PgUp, PgDn, `g`, `G` | Move by column, row, field or page, or to the top or bottom |
| `b` | Add a boundary just left of the cursor |
| `x`, `<`, `>` | Remove or nudge the heavy boundary, which starts the cursor's field |
| `r`, `t` | Name the field, or choose its type |
| `n`, `N` | Jump to the next or previous offender, and say what's wrong |
| `f`, `F` | The same, within this field |
| `w` | Allow short rows, for a file that has lost its trailing spaces |
| `v`, `u`, `?` | List the fields, undo, or show all the keys and symbols |
| `s`, `e`, `q` | Save the layout, export, or quit |

The types are text, code (digits), integer, decimal with a point or a comma, Y/N, time, filler and
18 patterns of date.

An export has commas, or tabs if its name ends in .tsv, or pipes for .psv. Values lose their padding
and are otherwise copied byte for byte, in the original's encoding, so leading zeros and broken
values stay. If any row is too long, the rest of it goes in a last column, `overflow`. A spreadsheet
may still drop the zeros unless you import those columns as text.

The file is held in memory. With a million rows of 75 columns, it takes about two seconds and 200 MB
to open, and up to a second for each edit.

## How sure it is
Proved:
- One function writes files, and it replaces one only after the system has said that it isn't the
  original. That it's given the file you opened is only tested.
- Splitting text into rows leaves out nothing but CRs and LFs. Loading those rows, after any
  byte-order mark, is only tested.
- After its header, an export has every loaded row, in order, with every byte that isn't a space, a
  quote or the delimiter. That those three survive inside values, and that each value is in the
  right column, is only tested.
- The offenders and each field's count come from checking every row, and are never left over from an
  earlier layout. A row that's too long is always an offender, and so is one that's too short unless
  you allow that. Whether a value fits its type is only tested.
- The search for the next offender passes over none of the rows that it's given. Picking out one
  field's rows, and moving the cursor, are only tested.
- A field is guessed to be a date if more than half of its values fit one pattern of over six
  characters, and never unless more than half fit. Counting those values is only tested.
- Fields never overlap, leave a gap or become empty.

Only tested: the suggested boundaries, which are rules of thumb; the other guesses; that a saved
layout comes back the same; that a crash or a full disk never leaves half an export; and the screen.
