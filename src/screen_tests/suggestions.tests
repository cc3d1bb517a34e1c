// The suggested dates, width and short-row setting, on opening and after a, m or M.
import io
import system { FakeDisk }
import time
import ../kinds { Kind }
import ../testing/editor { Editor, end, make }
import ../testing/fixtures { pay_rows, pay_schema }

with Fs, Disk, FileInfo, FileControl = FakeDisk.new()

// Headers and details, of which the last has lost half of its amount.
const mixed = "H000001\nD0001ANN00001234\nD0002BOB00005678\n".repeat(200) + "D0200ANN0012\n"

const payment = "2024-01-05 00001234 NY"

// A file of 500 payments, of which the last was cut off. Each of `odd` replaces the row with its
// number.
fn payments(odd: [(Int, Text)]) -> Text {
  var rows = List.filled(499, Text(payment)) + ["2024-01-05 0000"]
  for (number, row) in odd { rows[number - 1] = row }
  rows.join("\n") + "\n"
}

fn between_states(value: Str) -> Text { "NY  {value.pad_start(10)}  OH\n" }

// The type of the one field that takes in these columns, which count from 1.
fn Editor.kind_over(self, first: Size, last: Size) -> Kind? {
  layout = @app.draft().layout
  field = try layout.fields.get(layout.index_at(first - 1))
  if last <= field.end { field.kind } else { none }
}

// The width of `other`, whether it allows short rows, and the numbers of the file's offenders.
fn Editor.verdict(self) -> (Int, Bool, List<Int>) {
  book = @app.book
  other = book.schema.layouts[book.schema.types.size]
  (other.width(), other.allows_short_rows, book.offenders().map(row => row + 1))
}

test "a starts only the shown type from suggestions again" {
  var editor = Editor.with_types()
  _ = editor.press("[a")
  expect editor.ends() == [7, 17, 25]
  expect editor.app.draft().layout.fields.all(field => field.name.is_empty())
  expect editor.app.book.schema.layouts[..2] == pay_schema().layouts[..2]
  expect editor.press("]").contains("head · ") and editor.press("u").contains("other · ")

  _ = editor.press("s\r")
  var reopened = Editor.new(pay_rows)
  expect reopened.app.book.schema == pay_schema() and not reopened.press("").contains("unsaved")
}

test "a works where there's only other" {
  var editor = Editor.new()
  expect editor.press("lbrid\r").contains("unsaved") and not editor.press("a").contains("unsaved")
  expect editor.press("u").contains("id · 2-6")
}

test "a month of right-aligned dates is one field, and its bad last row turns up" {
  april = List.filled_by(30, day => between_states("4/{day + 1}/2024")).join("")
  var editor = Editor.new(april.repeat(100) + between_states("4/31/2024"))
  expect editor.kind_over(6, 14) == :mm_dd_yyyy
  expect editor.rows_visited("n", 2) == [3001, 3001]

  _ = editor.press("e\r")
  expect io.read("orders.txt.csv").ends_with("\nNY,4/31/2024,OH\n")
}

test "a few broken values don't hide a date column from the suggestions" {
  unknown = List.filled_by(12, at => {
    between_states(if at == 0 { "UNKNOWN" } else { "{at + 1}/{at + 1}/2024" })
  })

  missing = List.filled_by(24, at => {
    between_states(if at is 9 | 10 { "N/A       " } else { "{at % 12 + 1}/{at * 5 % 28 + 1}/2024" })
  })

  short = List.filled_by(20, at => if at > 16 { "   N/AOH\n" } else { "{240101 + at}OH\n" })
  (rows, first, last, offenders) =
    each((unknown, 5, 14, "1"), (missing, 5, 14, "10 11"), (short, 1, 6, "18 19 20"))

  editor = Editor.new(rows.join(""))
  expect editor.kind_over(first, last)?.is_date() == true
  expect editor.app.book.offenders().map(row => "{row + 1}").join(" ") == offenders
}

test "a last date that reaches past the usual width offends, until End, x and w take it in" {
  var editor = Editor.new("NY 9/30/2024\n".repeat(50) + "NY 10/10/2024\n")
  expect editor.verdict() == (12, false, [51]) and editor.kind_over(4, 12) == :mm_dd_yyyy
  _ = editor.press("e\r")
  expect io.read_text("orders.txt.csv").starts_with("field_1,field_2,overflow\n")
  expect io.read_text("orders.txt.csv").ends_with("\nNY,10/10/202,4\n")

  _ = editor.press("{end}xwe\ry")
  expect editor.verdict() == (13, true, []) and editor.kind_over(4, 13) == :mm_dd_yyyy
  expect io.read_text("orders.txt.csv").ends_with("\nNY,10/10/2024\n")
}

test "a year of last dates with no padding may be short, since so many rows differ in width" {
  var text = ""
  for month in 1..=12 {
    for day in 1..=time.days_in_month(2024, month) { text.add("NY {month}/{day}/2024\n") }
  }

  editor = Editor.new(text)
  expect editor.verdict() == (13, true, []) and editor.kind_over(4, 13) == :mm_dd_yyyy
}

test "two rows that ran together add no field, and don't hide a row that was cut off" {
  var editor = Editor.new(payments([(100, payment.repeat(2))]))
  expect editor.verdict() == (22, false, [100, 500]) and editor.ends().size == 3
  expect editor.press("N").contains("Row 500 is too short: it has 15 of the 22 columns.")

  _ = editor.press("e\r")
  lines = io.read_text("orders.txt.csv").lines().map(line => Text(line))
  expect lines[0] == "field_1,field_2,field_3,overflow"
  expect lines[100] == "2024-01-05,00001234,NY,2024-01-05 00001234 NY"
}

test "a date after one row, or at the end of a long header, doesn't hide a row that was cut off" {
  (number, row) = each(
    (100, "{payment} 01/31/2024"),
    (100, "{payment} 01/31/2024 CALL FIRST"),
    (100, "{payment} 100215"),
    (1, "ACME PAYROLL{" ".repeat(18)}20240131"),
  )

  expect Editor.new(payments([(number, row)])).verdict() == (22, false, [number, 500])
}

test "a stray date doesn't hide a row that was cut off after m or a" {
  var editor = Editor.new(payments([(1, "H"), (100, "{payment} 01/31/2024")]))
  expect editor.press(make("1", "head") + "]" + each("", "a")).contains("other · 499 rows")
  expect editor.verdict() == (22, false, [100, 500])
}

test "a row that was cut off turns up once the headers have their own type" {
  var editor = Editor.new(mixed)
  ends = editor.ends()
  expect editor.verdict() == (16, true, [])

  // Saving doesn't make the setting the user's, and nor does a w that's been taken back.
  _ = editor.press(each("", "s\r", "wu", "wwa") + make("1", "head"))
  expect editor.press("n").contains("Row 601 is too short: it has 12 of the 16 columns.")
  expect editor.verdict() == (16, false, [601]) and editor.ends() == ends

  _ = editor.press(each("u", "]M"))
  expect editor.verdict() == (16, true, [])
}

test "m leaves a short-row setting that was set by w or opened" {
  var editor = Editor.new(mixed)
  keys = each("ww", "s\r")
  _ = editor.press(keys)
  if keys == "s\r" { editor = Editor.new(mixed) }
  expect not editor.app.is_unsaved()

  _ = editor.press(make("1", "head"))
  expect editor.verdict() == (16, true, [])
}
