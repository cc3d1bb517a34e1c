import random { Rng }
import ./book { Book }
import ./review { Review }
import ./testing/fixtures { mark }

// Takes rows with a bar at each boundary, and expects to find the boundaries without the bars.
fn expect_found(marked: Str) {
  sheet = Sheet.new(marked.replace("|", "").into_bytes())
  suggested = layout_for(sheet)
  first_row = List.filled_by(suggested.fields.size, index => {
    sheet.excerpt(0, suggested.start(index), suggested.fields[index].end).utf8_lossy()
  })

  expect first_row.join("|") == marked.lines()[0]
}

test "spaces between fields are boundaries, and spaces inside them aren't" {
  expect_found("""
    1001 |ANN LEE      |12 HIGH ST      |NEW YORK
    1002 |ROBERT BROWN |4410 MILL LANE  |BOSTON  
    1003 |CARA DIAZ    |7 OAK AVE       |SAN JOSE
    1004 |DMITRI OH    |385 LAKE DRIVE  |AUSTIN  
    1005 |EVE STONE    |9001 ELM ST     |RENO    
    """)
}

test "a number that's aligned on the right keeps its padding" {
  expect_found("""
    BOLT   |     1.50|    7|A
    WASHERS|  1234.00|   12|B
    NUT    |   -20.25| 3400|A
    """)
}

test "fields with nothing between them are told apart by what they hold" {
  expect_found("""
    004217|SMITH   |19870412|20010930|0042|  12.50 |Y
    004218|LI      |19901130|20150101|7310|1400.00-|N
    004305|ANDERSON|20011009|20191231|5599|   3.25 |Y
    004477|KOWAL   |19750228|20200615|0100| 870.10 |N
    """)
}

test "a time is found between runs of digits" {
  expect_found("""
    0042|09:15:00|17
    0043|23:01:59|80
    """)
}

test "an address isn't split because most house numbers have the same length" {
  expect_found("07 |4410 MILL LANE\n".repeat(90) + "08 |12 HIGH ST    \n".repeat(10))
}

test "a prefix that every row has stays with its digits" {
  expect_found("""
    INV0042 |NY|10001
    INV0043 |CA|94110
    INV0107 |TX|73301
    """)
}

test "a shifted row and a header don't move the boundaries" {
  rows = "0017 |ANN  |19990131\n0245 |BOBBY|20040229\n3108 |CY   |20111111\n".repeat(10)
  expect_found(rows + " 0018 DEE  1999013\nID   NAME JOINED  \nEND\n")
}

test "a field that's only filled near the end of the file is found" {
  expect_found("0017   |    \n".repeat(2000) + "0018   |LATE\n".repeat(20))
}

test "any file gets a layout" (pieces: List<u8>) {
  words = [" ", "   ", "\n", "7", "AB", "19990131", "-", "é"]
  sheet = Sheet.new(pieces.map(piece => words[piece % words.size]).join("").into_bytes())
  expect layout_for(sheet).width() <= max(sheet.widest, 1)
}

// A date of this kind in 2024. Unless it's padded, it has no leading zeros that it can do without.
fn written(kind: Kind, month: Int, day: Int, is_padded: Bool) -> Text {
  digits = if is_padded or kind.pattern.bytes.all(byte => byte.is_letter()) { 2 } else { 1 }
  kind.pattern
    .replace("YYYY", "2024")
    .replace("YY", "24")
    .replace("MM", month.zero_pad(digits))
    .replace("DD", day.zero_pad(digits))
    .replace("MON", "JAN FEB MAR APR MAY JUN JUL AUG SEP OCT NOV DEC".words().list()[month - 1])
}

fn pick(edit rng: Rng, choices: Str) -> Text {
  parts = choices.split('|').list()
  parts[rng.below(parts.size)]
}

// Dates of one pattern, among some blank and broken values, all padded to one width.
fn drawn_dates(edit rng: Rng, kind: Kind) -> List<Text> {
  (is_padded, is_on_right, is_one_month) = (rng.chance(0.3), rng.chance(0.6), rng.chance(0.5))
  (blank, broken) = ([0.0, 0.0, 0.2, 0.9][rng.below(4)], [0.0, 0.1, 0.3][rng.below(3)])
  (width, first_month) = (kind.pattern.size + rng.below(3), rng.between(1, 12))
  var values = List<Text>()
  for _ in 0..rng.between(1, 40) {
    month = if is_one_month { first_month } else { rng.between(1, 12) }
    (value, goes_right) = if rng.chance(broken) {
      (pick(edit rng, "N/A|NONE|?|0|000000|NO DAY"), rng.chance(0.5))
    } else {
      (written(kind, month, rng.between(1, 28), is_padded), is_on_right)
    }

    padded = if goes_right { value.pad_start(width) } else { value.pad_end(width) }
    values.push(if rng.chance(blank) { " ".repeat(width) } else { padded })
  }

  values
}

// What the rows of one file may have before their dates, and after them.
const befores = ["", "  ", "NY  ", "NY|CA", "AL  |CARA", "  7 |120 ", "X| | | ", "19990131 "]
const afters = ["", "  ", "  OH", "OH|TX", "AL  |CARA", "   7| 120", "X| | | ", " 19990131"]

// The guess for those of these columns that the layout has. A value that its end cuts in two counts
// as broken, even if what's left looks like a date, since that touches digits.
fn guess_within(sheet: Sheet, suggested: Layout, start: Size, end: Size) -> Kind {
  values = List.filled_by(sheet.row_count(), row => {
    kept =
      guess.value_in(sheet.cells(row), min(start, suggested.width()), min(end, suggested.width()))
    is_cut = not kept.is_empty() and kept != guess.value_in(sheet.cells(row), start, end)
    if is_cut { "?\n" } else { "{kept.utf8_lossy()}\n" }
  })

  Tally.of(Sheet.new(values.join("").into_bytes()), 0, end).guess()
}

// The numbers of the rows that break the layout.
fn offenders(sheet: Sheet, suggested: Layout) -> List<Int> {
  Review.of(sheet, suggested).offenders.map(row => row + 1)
}

test "dates between spaces or letters are suggested whole, as far as the layout's width" (
  seed: u64,
) {
  var rng = random.new(seed)
  for kind in Kind.all.filter(kind => kind.is_date()) {
    (before, after) = (befores[rng.below(befores.size)], afters[rng.below(afters.size)])
    values = drawn_dates(edit rng, kind)
    trimmed = [0.0, 0.0, 0.8, 1.0, 1.0][rng.below(5)]
    var text = ""
    for value in values {
      row = "{pick(edit rng, before)}{value}{pick(edit rng, after)}"
      text.add("{if rng.chance(trimmed) { row.trim_end() } else { row[..] }}\n")
    }

    (sheet, start) = (Sheet.new(copy text.bytes), before.find_or_end('|'))
    suggested = layout_for(sheet)
    var within = List<Text>()
    for row, value in values {
      if value.is_blank() { continue }
      if start + value.trim_end().size <= suggested.width() {
        within.push(value)
      } else {
        expect offenders(sheet, suggested).has(row + 1)
      }
    }

    guessed = guess_within(sheet, suggested, start, start + values[0].size)
    if not guessed.is_date() { continue }

    dates = within.filter(value => guessed.flaw(value.trim()) is none)
    first = dates.map(date => start + date.skip(0, " ")).min() else panic("most are dates")
    field = suggested.fields[suggested.index_at(first)]
    is_whole = dates.all(date => start + date.trim_end().size <= field.end)
    expect is_whole and field.kind.is_date()
  }
}

test "last dates within the width never pass as something else, however they're padded" (
  seed: u64,
) {
  var rng = random.new(seed)
  for kind in Kind.all.filter(kind => kind.is_date()) {
    var text = ""
    for value in drawn_dates(edit rng, kind) {
      row = "NY {if rng.chance(0.1) { " " } else { "" }}{value}"
      text.add("{if rng.chance(0.9) { row.trim_end() } else { row[..] }}\n")
    }

    sheet = Sheet.new(text.into_bytes())
    suggested = layout_for(sheet)
    if guess_within(sheet, suggested, 2, sheet.widest).is_date() {
      expect suggested.fields.any(field => field.kind.is_date())
    }

    found = offenders(sheet, suggested)
    for row in 0..sheet.row_count() {
      expect sheet.width(row) <= suggested.width() or found.has(row + 1)
    }
  }
}

test "a last date that's longer than most is an offender" {
  // A tie makes the longer width the usual one.
  (shorter, width, offender) = each((1, 13, 1), (2, 12, 3), (50, 12, 51))
  sheet = Sheet.new(("NY 9/30/2024\n".repeat(shorter) + "NY 10/10/2024\n").into_bytes())
  suggested = layout_for(sheet)
  expect suggested.fields == [Field { end: 3 }, Field { end: width, kind: :mm_dd_yyyy }]
  expect not suggested.allows_short_rows and offenders(sheet, suggested) == [offender]
}

test "a longer last date is an offender although some rows end in a space" {
  sheet = Sheet.new(("NY 9/30/2024\n".repeat(9) + "NY \nNY 10/10/2024\n").into_bytes())
  suggested = layout_for(sheet)
  expect suggested.fields == [Field { end: 3 }, Field { end: 12, kind: :mm_dd_yyyy }]
  expect not suggested.allows_short_rows and offenders(sheet, suggested) == [10, 11]
}

test "a shifted last date is an offender, even if its column is no date without it" {
  rows = "NY 240131\n".repeat(14) + "NY NODATE\n".repeat(4) + "NY  240131\n".repeat(2)
  sheet = Sheet.new(rows.into_bytes())
  suggested = layout_for(sheet)
  expect suggested.fields == [Field { end: 3 }, Field { end: 9, kind: :integer }]
  expect not suggested.allows_short_rows and offenders(sheet, suggested) == [15, 16, 17, 18, 19, 20]
}

test "a row that's shifted or runs on is still too long, though it ends in a date" {
  last = each(" NY 9/30/2024", "NY 9/30/2024NY 9/30/2024", "PRINTED ON 9/30/2024")
  suggested = layout_for(Sheet.new(("NY 9/30/2024\n".repeat(50) + last).into_bytes()))
  expect suggested.width() == 12 and not suggested.allows_short_rows
}

test "a last date that most rows lack is an offender" {
  sheet = Sheet.new(("NY\n".repeat(50) + "NY  10MAY2024\n").into_bytes())
  suggested = layout_for(sheet)
  expect suggested.fields == [Field { end: 2 }]
  expect not suggested.allows_short_rows and offenders(sheet, suggested) == [51]
}

test "whatever dates a few rows have, each row of the wrong width is an offender" (seed: u64) {
  var rng = random.new(seed)
  kind = rng.choice(Kind.all.filter(kind => kind.is_date())) else panic("there are kinds of date")
  (short, long) = (written(kind, 1, 2, false), written(kind, 10, 20, false))
  (lead, rest) = (pick(edit rng, "D|D |D 0017 "), pick(edit rng, "|| | NY| 00001234"))
  usual = "{lead}{short}{rest}"
  strays = [
    usual.repeat(2),
    "{usual}{long}",
    "{usual} {long}",
    "{usual} {long} CALL FIRST",
    "{lead}{long}{rest}",
    "{lead} {short}{rest}",
    "D".pad_end(usual.size + rng.below(9)) + long,
  ]

  // A header comes first, and the last row was cut off.
  var rows: List<Text> = ["H"] + List.filled(40, usual) + [usual[..rng.between(1, usual.size - 1)]]
  for _ in 0..rng.between(1, 3) { rows[rng.between(1, 40)] = strays[rng.below(strays.size)] }

  var book = Book.suggested(Sheet.new(rows.join("\n").into_bytes()))
  for key in ["open", "m on the header", "a", "m on the rest", "M on the rest"] {
    match key {
      "m on the header" => mark(edit book, 0, "1", "head")
      "a" => book.suggest_again(1)
      "m on the rest" => mark(edit book, 1, "1", "detail")
      "M on the rest" => book.remove_type(1)
      else => {}
    }

    found = book.offenders()
    for row in 1..rows.size { expect rows[row].size == usual.size or found.has(row) }
  }
}
