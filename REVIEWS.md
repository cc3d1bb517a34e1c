# Reviews

## 2027-01-06, at ece9741
One bug was found, in the suggested layout. None was found in exports or in leaving out filler.

### Bug: a few broken values make an obvious date column pass as plain text
**Input.** Make each of these files, open it with no saved layout, and press `n`.

    python3 -c 'for i in range(12): print("NY  %10s  OH" % ("UNKNOWN" if i == 0 else f"{i+1}/{i+1}/2024"))' > a.txt
    python3 -c 'for i in range(24): print("NY  %10s  OH" % ("N/A       " if i in (9, 10) else f"{i%12+1}/{i*5%28+1}/2024"))' > b.txt
    python3 -c 'for i in range(20): print("   N/AOH" if i > 16 else f"2401{i+1:02}OH")' > c.txt

**The right answer** is a date field whose offenders are the broken rows: row 1 of a.txt, rows 10
and 11 of b.txt, and rows 18 to 20 of c.txt. SPEC.md says that "a few broken values shouldn't make
an obvious date column pass as plain text", and so does rule 5 in NOTES.md. The exceptions in
NOTES.md don't apply, since these dates touch no other digits and are never blank. With good dates
in place of the broken values, all three files get their date field.

**What it did.** Every field is text, the top line says "0 offenders", and `n` says "Every row
agrees with the layout."

| File | Broken values | Suggested fields | A row on the screen |
|-|-|-|-|
| a.txt | 1 of 12 | 1-16, 17-18 | `NY    2/2/2024  │OH` |
| b.txt | 2 of 24 | 1-6, 7-16, 17-18 | `NY   3│/11/2024  │OH` |
| c.txt | 3 of 20 | 1-8 | `240101OH` |

It's uncommon: 12 of 3,500 generated files lost their date this way, the largest with 3 broken
values in 60 rows. Some files of 10 or 20 rows with right-aligned dates like 4/24/19 get no date
field even when no value is broken.

### For the owner to decide
These are deliberate or already named as gaps, but each was tried and could hurt.
1. **A code just before a date can take part of it.** A hundred rows like `2024012024-01-01ANN` (a
   month, a date and a name) are suggested as `20240120│24-01-01│ANN`: a false date, and then text.
   A last row with 2024-02-30 isn't an offender. Branch codes like 0102 do the same. Should
   suggestions have to find such a date? NOTES.md warns only of six digits and of 3/7/1999.
2. **One layout can export different columns from month to month** (the open question in NOTES.md).
   With the ticket's layout, the row `0017 X BOLT     12` gives `id,field_2,field_3,qty` and not
   `id,field_3,qty`, which would shift a load that goes by position. It exits 0. The message counts
   an offender, but doesn't say that filler was kept. Should it?
3. **The editor can replace an original that came through a pipe.** After `fixwidth <(cat v.txt)`,
   exporting to v.txt asks only "v.txt already exists", and `y` loses the original. Should it
   refuse, as `--export` does? (`cat v.txt | fixwidth /dev/stdin` doesn't open the editor at all.)
4. **A layout that changed on disk while it was open is replaced without a question** by `s` and
   Enter, so the second of two sessions loses the first one's work.
5. **A folder at an output's name gets past the checks.** With record types and a folder d.csv,
   exporting to d.csv replaces d.head.csv and then fails. It exits 1 and says what it wrote.
6. **An open unit is guessed without looking at the layout.** The single row `JOSÉ 0012`, padded by
   bytes, with fields 1-6 and 7-10 and short rows allowed, exports as `JOSÉ 0,012` with no offender.
   The message does say that the unit was guessed.
7. **A file that mixes lone CRs with LFs is split at only one of them.** Two rows with a CR between
   them were exported as one, with the second in `overflow`. The message counts it as a long row.

### What else was tried, and held
- 4,000 random files and layouts through `--export`, against a separate model and Python's CSV
  reader: filler, record types, clashing names, quotes, NULs, wide characters, long, short and empty
  rows, each delimiter and line ending, and the message's counts.
- 240 sessions of 200 random commands on a terminal, from 1x1 to 200x50, over odd bytes, both units
  and `--row-length`. None panicked or changed its original.
- Naming filler and clearing the name, joining it to a field, exporting twice, `m`, `M`, undo and
  `--fresh` over a saved layout.
- Exporting to the original by a link, after a rename or a replacement, by `>>` and through a pipe
  of the program into itself. Also a full disk, a layout cut short and names that aren't UTF-8.
- A million rows of 75 columns opened in 2.1 s, peaked at about 220 MB, and took under a second for
  an edit or an export. Rows of 32,000 columns were quick too. A 75 MB file with no line breaks takes
  seconds for a key, and up to 14 s to export, until it's reopened with `--row-length` as advised.

## 2027-01-06, at 6725646
This second review of the same code looked where the first didn't. It found one bug, again in the
suggested layout. It's akin to the one above, but needs no broken value, and large files have it too.

### Bug: a month of right-aligned dates is cut in two, and its bad rows are missed
**Input.** Make this file of April's dates, whose last row has April 31. Open it with no saved
layout, and press `n`.

    python3 -c 'for d in list(range(1, 31)) * 100 + [31]: print("NY  %10s  OH" % f"4/{d}/2024")' > april.txt

**The right answer** is one date field, with row 3001 as its offender. SPEC.md says that "a bad row
near the end still turns up", and that an obvious date column shouldn't pass as plain text, as does
rule 5 in NOTES.md. The exceptions in NOTES.md don't apply, since these dates have spaces on both
sides and are never blank. The same dates aligned on the left get the right answer.

**What it did.** It suggests an integer and a text field, as in `NY   │4│/31/2024  │OH`. The top
line says "0 offenders", `n` says "Every row agrees with the layout", and the export ends in
`NY,4,/31/2024,OH`. Once the user removes that boundary, the date and row 3001 are found.

README.md admits that a date can be cut in two, but the first review saw it only in files of up to
60 rows. With about 30,000 good rows from one month, it happened for every month from January to
September, and not for October to December. Some files that span 90 days have it too.

### For the owner to decide
These are deliberate or already named as gaps, but each was tried and could hurt.
1. **Mixed records can turn on short rows, which hides a row that was cut off.** Take 200 rows like
   `H000001`, 400 like `D0001ANN00001234` and a last one `D0200ANN0012`. Short rows start out
   allowed, and stay so for `other` after `m` gives the `H` rows a type. The top line says so, but
   there are 0 offenders until `w` is pressed. The same happens in ten rows with a header and a
   trailer, or when 12% of the rows are too long. Should `m` or the opening message warn of it?
2. **A date that has lost a digit passes.** After 99 dates like `2024-01-05`, the value `2024-01-2 `
   isn't an offender. Should one digit be allowed in a column that otherwise always has two?
3. **Dates can pass as a code, which hides their bad rows.** With `00000000` in 60% of a column,
   `20240230` isn't an offender. Nor is `240230` where six-digit dates touch a code, as in
   `0099240230`, which NOTES.md names. Should placeholders be left out of a guess, as blanks are?
4. **A saved row length is used on a file that has line breaks.** With a layout saved under
   `--row-length 20`, six lines of 20 columns export as seven rows, each shifted more than the last.
   It exits 0 and counts 6 offenders, but doesn't mention the row length, and no option turns it off.
5. **`--export` guards only the layout in use.** `f --layout other.json --export f.layout.json`
   replaces f's own saved layout with the export, without a question.

### What else was tried, and held
- 4,720 files of 100 to 2,000 good dates, in all 18 patterns, with various neighbors, blanks and
  trimmed rows. Each got a date field, but for 35 with right-aligned dates as in the bug.
- 600 files of right-aligned amounts were each kept whole in one field, as were rare minus signs.
- The unit's guess on 1,500 files of Latin, Cyrillic and Japanese names was wrong once, with 20 rows.
  Where every row has equally many extra bytes, the tie goes to characters, as NOTES.md says.
- Shift-JIS, UTF-16 with no mark, CR CR LF, a DOS end-of-file byte, escapes and invisible characters
  on a real terminal. Also the dialogs, saving on the way out, and a layout with a byte-order mark.
- 5,000 rows of 8,000 fields opened in 5 s, and 5 million empty rows took 1 s to open and export.
  Making 40 record types in a million rows took about 1.5 s each. At the far end of rows of 24,000
  columns with an accent in each, a key takes about 0.2 s.
