// Jumping to offenders.
import io
import system { FakeDisk }
import ../testing/editor { Editor, Picks, screen_after }
import ../testing/fixtures { next_pay_rows }

with Fs, Disk, FileInfo, FileControl = FakeDisk.new()

const code_and_date = """
  \{"unit": "characters", "allows_short_rows": false, "fields": [
    \{"start": 1, "width": 3, "type": "code"}, \{"start": 4, "width": 8, "type": "yyyymmdd"}]}
  """

test "n jumps to an offender and says what's wrong" {
  screen = screen_after("nn")
  expect screen.contains("offender 2 of 15")
    and screen.contains("field_7 · 51-54 · 4 rows disagree")
  expect screen.contains(`Row 12, field_7: "1O4" isn't a whole number.`)
  expect screen_after("N")
    .contains(`Row 239, field_6: "19991308" isn't a date: there's no month 13.`)
}

test "n visits every offender in the file, and starts over" {
  var editor = Editor.new()
  expect editor.rows_visited("n", 16)
    == [7, 12, 25, 31, 46, 58, 64, 73, 88, 117, 131, 150, 176, 203, 239, 7]
}

test "f visits the offenders that one field counts" {
  var editor = Editor.new()
  expect editor.press("\t".repeat(5)).contains("7 rows disagree")
  expect editor.rows_visited("f", 8) == [7, 25, 31, 131, 150, 176, 239, 7]
  expect editor.rows_visited("F", 1) == [239] and editor.app.index() == 5
}

test "with no offenders, it says so until the next key" {
  var editor = Editor.new("a 1\nb 2\n")
  expect editor.press("n").contains("Every row agrees with the layout.")
  expect editor.press("f").contains("Every row agrees with this field.")
  expect editor.press("j").contains(`Row 2 fits. Here it has "b ".`)
}

test "from any row, each jump key visits just its offenders, in turn" (
  picks: Picks,
  start: u8,
  key_pick: u8,
) {
  // Each row, and whether it breaks the layout and the date.
  kinds_of_row = [
    ("07 19990131", false, false),
    ("0X 19990131", true, false),
    ("07 19990231", true, true),
    ("07 1999", true, true),
    ("07 19990131 x", true, false),
    ("", true, true),
  ]
  rows = (picks + [0]).map(pick => kinds_of_row[pick % kinds_of_row.size])
  io.save("orders.txt.layout.json", code_and_date)
  var editor = Editor.new(rows.map(row => "{row.0}\n").join(""))
  from = rows.size - 1 - start % rows.size
  _ = editor.press("\tG" + "k".repeat(rows.size - 1 - from))

  key = ["n", "N", "f", "F"][key_pick % 4]
  step = if key is "n" | "f" { 1 } else { -1 }
  expected = List
    .filled_by(rows.size, at => (from + step * (at + 1)).floor_mod(rows.size))
    .filter(row => if key is "n" | "N" { rows[row].1 } else { rows[row].2 })
    .map(row => row + 1)
  expect editor.rows_visited(key, expected.size) == expected
  if expected.last() is some(number) { expect editor.press("").contains("Row {number}") }
}

test "n visits the offenders of every type in file order, and f stays in one" {
  var editor = Editor.with_types(next_pay_rows)
  expect editor.rows_visited("n", 5) == [2, 3, 4, 5, 2]
  expect editor.press("").contains("tail · 2 rows · 2 fields · offender 1 of 4")
  expect editor.press("").contains(`Row 2, count: "00000X" isn't a code`)
  expect editor.rows_visited("f", 2) == [2, 2] and editor.rows_visited("F", 1) == [2]
  expect editor.rows_visited("N", 4) == [5, 4, 3, 2]
}

test "n scrolls to an offender that's far down another type" {
  details = "D000017SMITH     20240105\n".repeat(60)
  var editor = Editor.with_types("H20240131ACME\n{details}D1\n{details}T00000X\n")
  expect editor.press("n").contains("\n 62!") and editor.press("n").contains("\n123!")
}
