// Showing, making and removing record types.
import io
import system { FakeDisk }
import ../testing/editor { Editor, clear, end, escape, make }
import ../testing/fixtures { pay_rows }

with Fs, Disk, FileInfo, FileControl = FakeDisk.new()

// The numbers of the rows that are in the grid.
fn numbers_on(screen: Str) -> List<Int> {
  screen.lines()[5..].filter_map(line => line.first_bytes(3).trim().to_int())
}

test "the grid has only the cursor's type, and the top line names it" {
  var editor = Editor.with_types()
  head = editor.press("")
  expect head.contains("head · 1 row · 3 fields · 1 offender") and numbers_on(head) == [1]

  other = editor.press("[j")
  expect other.contains("other · 4 rows · 4 fields · offender 1 of 1")
  expect numbers_on(other) == [2, 3, 4, 5] and other.contains(`Row 3, paid: "20240230" isn't`)
}

test "m gives a header and a trailer their own fields, and u takes each back" {
  var editor = Editor.new(pay_rows)
  expect editor.rows_visited("n", 3) == [3, 6, 1]

  head = editor.press(make("1", "head"))
  expect numbers_on(head) == [1] and head.contains("2 offenders") and editor.ends() == [1, 9, 13]
  expect numbers_on(editor.press("]")) == [2, 3, 4, 5, 6] and editor.ends() == [7, 17, 25]
  expect editor.press("G" + make("1", "tail")).contains("tail · 1 row")
  expect editor.rows_visited("n", 2) == [3, 3]

  undone = editor.press("uu")
  expect numbers_on(undone) == [1, 2, 3, 4, 5, 6] and undone.contains("offender 2 of 3")
  expect not undone.contains("unsaved") and editor.press("s\r").contains("Saved")
  expect not io.read("orders.txt.layout.json").contains("record_types")
}

test "m offers the cursor's field, or the row's overflow" {
  var editor = Editor.new("AB 1\nCD 2\nEF 3 and more\n")
  (keys, offered) = each(("", "1-3"), ("\t", "4"), ("G{end}", "5-13"), (end, "5"))
  expect editor.press("{keys}m").contains("mark the type: {offered}")
    and editor.app.typed == offered
}

test "m says why it refuses some columns, and asks again" {
  var editor = Editor.new(pay_rows)
  before = copy editor.app.book
  (columns, reason) = each(("14-17", "blank"), ("0", "like 3"), ("3-2", "like 3"), ("x", "like 3"))
  expect editor.press("m{clear}{columns}\r").contains(reason) and editor.app.book == before
  expect editor.press("{clear}1\r").contains(`Its marker is "H".`)
}

test "a refusal or Esc leaves the types as they were" {
  var editor = Editor.with_types()
  before = copy editor.app.book
  (keys, reason) = each(
    ("[" + make("1", "Head"), "another type has that name"),
    ("[" + make("1", "OTHER"), "another type has that name"),
    ("[" + make("1", "a/b"), "1 to 20 ASCII letters"),
    ("[" + make("1", ""), "1 to 20 ASCII letters"),
    ("m", "This row already has the type head."),
    ("[M", "other can't be removed"),
    ("[m{escape}", "next offender"),
    ("[m\rdetail{escape}", "next offender"),
  )

  expect editor.press(keys).contains(reason) and editor.app.book == before
}

test "M leaves the cursor on its row, and u shows the type again" {
  var editor = Editor.new("AB1\nAC2\nXB3\nXY4\n")
  expect numbers_on(editor.press(make("1", "first"))) == [1, 2]
  expect numbers_on(editor.press("]" + make("2", "second"))) == [3]
  expect numbers_on(editor.press("]")) == [4]

  removed = editor.press("]M")
  expect removed.contains("second · ") and numbers_on(removed) == [1, 3] and editor.app.row == 0
  expect numbers_on(editor.press("]")) == [2, 4]
  expect editor.press("Gu").contains("first · 2 rows")
}

test "other is guessed again as it loses rows, and with none, a later stray row offends" {
  var editor = Editor.new("HDR00001\nHDR00002\n20240105\n20240117\n")
  expect editor.press("").contains("1-8 · 0 rows disagree · text (guessed)")
  expect editor.press(make("1-3", "head") + "]").contains("1-8 · 0 rows disagree · date YYYYMMDD")
  _ = editor.press(make("1-4", "day") + "s\r")
  expect editor.app.book.schema.layouts[2].fields.map(field => field.kind) == [:filler]

  var later = Editor.new("HDR00003\n19991231\n")
  expect later.press("n").contains("other · 1 row · 1 field · offender 1 of 1")
  _ = later.press("e{clear}o.csv\r")
  expect io.read("o.csv") == "row,field_1\n2,19991231\n"
}
