// A Session runs the view with no terminal.
import io
import system { FakeDisk }
import time
import ./book { Book }
import ./draft { Snapshot }
import ./kinds { Kind }
import ./sample
import ./sheet { Sheet }
import ./workspace
import ./testing/fixtures { ends_of, next_pay_rows, pay_rows, pay_schema, two_parts }

with Fs, Disk, FileInfo, FileControl = FakeDisk.new()

const home = "\x1b[H"
const end = "\x1b[F"
const page_up = "\x1b[5~"
const page_down = "\x1b[6~"
const delete = "\x1b[3~"
const up = "\x1b[A"
const down = "\x1b[B"
const clear = "\x15"
const escape = "\x1b"
const shift_tab = "\x1b[Z"

type Editor { app: App, session: ui.Session }

fn Editor.new(bytes: [u8] = sample.bytes, size: (Int, Int) = (80, 24)) -> Editor {
  io.save("orders.txt", bytes)
  (opened, book, _hold) = workspace.open("orders.txt", workspace.Choices {})
  Editor { app: App.new(opened, book), session: ui.Session.new(size) }
}

// Returns the text on the screen afterward.
fn Editor.press(edit self, keys: Str) -> Text {
  @session.send_keys(keys, uses_alt: false)
  @session.render((edit provider) => with ui.View = edit provider { show(edit @app) }).text()
}

fn screen_after(keys: Str) -> Text {
  var editor = Editor.new()
  editor.press(keys)
}

test "the rows are under the headings and the ruler" {
  var editor = Editor.new(
    "007ANN  19990131\n012BOB  19990231\n345CAROL2004022\n678DEE  20111111\n999EVE  20200229\n"
  )
  expect editor.press("").lines()[1..8].map(line => copy line.trim_end()) == [
    "name┃1  │2    │field_3 │",
    "type┃cod│text │date    │",
    "bad ┃0  │0    │2       │",
    "    ┃1..│.+...│10....+.│.",
    "  1 ┃007│ANN  │19990131│",
    "  2!┃012│BOB  │19990231│",
    "  3!┃345│CAROL│2004022░│",
  ]
}

test "a count that's wider than its field ends in a plus, and the field's line has it whole" {
  layout = `{"allows_short_rows": false, "fields": [{"start": 1, "width": 1, "type": "code"}, `
    + `{"start": 2, "width": 2, "type": "code"}, {"start": 4, "width": 3, "type": "code"}]}`
  io.save("orders.txt.layout.json", layout)
  var editor = Editor.new("ABCDEF\n".repeat(120))
  screen = editor.press("")
  expect screen.lines()[3].trim_end() == "bad ┃+│9+│120│"
  expect screen.contains("field_1 · 1 · 120 rows disagree")
}

test "a row that ends in CR CR LF keeps one CR, which is shown, offends and is exported" {
  var editor = Editor.new(two_parts.replace("\n", "\r\r\n"))
  screen = editor.press("")
  expect screen.contains("2 rows · 2 fields · offender 1 of 2")
  expect screen.contains("  1!┃0017 │BOLT␍│") and screen.contains("  2!┃0342 │NUTS␍│")

  _ = editor.press("e\r")
  expect io.read("orders.txt.csv") == "field_1,field_2\n0017,\"BOLT\r\"\n0342,\"NUTS\r\"\n"
}

test "the window follows the cursor" {
  expect screen_after("G").contains("\n240 ") and not screen_after("G").contains("\n  1 ")
  expect screen_after("Gg") == screen_after("g")
  expect screen_after(end).contains("80...") and not screen_after(end).contains("000401")
}

test "PgDn and PgUp move by a screen of rows, and Home goes to the first column" {
  var editor = Editor.new(List.filled_by(100, at => "{(at + 1).zero_pad(4)} BOLT\n").join(""))
  _ = editor.press("")
  expect editor.rows_visited(page_down, 2) == [15, 29] and editor.rows_visited(page_up, 1) == [15]
  expect editor.rows_visited("G", 1) == [100] and editor.rows_visited(page_down, 1) == [100]
  expect editor.press(end).contains("col 10")
  expect editor.press(home).contains("col 1\n") and editor.app.column == 0
}

test "Tab goes from field to field, and around" {
  var editor = Editor.new()
  _ = editor.press("\t\t")
  expect editor.app.column == 23
  _ = editor.press(shift_tab.repeat(3))
  expect editor.app.column == 74
}

test "a screen of any size can be drawn" (columns: u8, rows: u8) {
  var editor = Editor.new("a 1\nb 2 too long\n\nc 3\n", (Int(columns), Int(rows)))
  _ = editor.press("G{end}\t")
}

// Presses a key again and again, and returns the number of each row that the cursor lands on.
fn Editor.rows_visited(edit self, key: Str, times: Size) -> List<Int> {
  var rows = List<Int>()
  for _ in 0..times {
    _ = @press(key)
    rows.push(@app.row + 1)
  }

  rows
}

test "n jumps to an offender and says what's wrong" {
  screen = screen_after("nn")
  expect screen.contains("offender 2 of 15")
    and screen.contains("field_7 · 51-54 · 4 rows disagree")
  expect screen.contains(`Row 12, field_7: "1O4" isn't a whole number.`)
  expect screen_after("N")
    .contains(`Row 239, field_6: "19991308" isn't a date: there's no month 13.`)
}

test "n visits every offender in the file, and starts over" {
  var editor = Editor.new()
  expect editor.rows_visited("n", 16)
    == [7, 12, 25, 31, 46, 58, 64, 73, 88, 117, 131, 150, 176, 203, 239, 7]
}

test "f visits the offenders that one field counts" {
  var editor = Editor.new()
  expect editor.press("\t".repeat(5)).contains("7 rows disagree")
  expect editor.rows_visited("f", 8) == [7, 25, 31, 131, 150, 176, 239, 7]
  expect editor.rows_visited("F", 1) == [239] and editor.app.index() == 5
}

// Each key draws a whole screen, so long lists would make a test slow.
type Picks = List<u8> where it.size <= 40

const code_and_date = """
  \{"unit": "characters", "allows_short_rows": false, "fields": [
    \{"start": 1, "width": 3, "type": "code"}, \{"start": 4, "width": 8, "type": "yyyymmdd"}]}
  """

test "from any row, each jump key visits just its offenders, in turn" (
  picks: Picks,
  start: u8,
  key_pick: u8,
) {
  // Each row, and whether it breaks the layout and the date.
  kinds_of_row = [
    ("07 19990131", false, false),
    ("0X 19990131", true, false),
    ("07 19990231", true, true),
    ("07 1999", true, true),
    ("07 19990131 x", true, false),
    ("", true, true),
  ]
  rows = (picks + [0]).map(pick => kinds_of_row[pick % kinds_of_row.size])
  io.save("orders.txt.layout.json", code_and_date)
  var editor = Editor.new(rows.map(row => "{row.0}\n").join(""))
  from = rows.size - 1 - start % rows.size
  _ = editor.press("\tG" + "k".repeat(rows.size - 1 - from))

  key = ["n", "N", "f", "F"][key_pick % 4]
  step = if key is "n" | "f" { 1 } else { -1 }
  expected = List
    .filled_by(rows.size, at => (from + step * (at + 1)).floor_mod(rows.size))
    .filter(row => if key is "n" | "N" { rows[row].1 } else { rows[row].2 })
    .map(row => row + 1)
  expect editor.rows_visited(key, expected.size) == expected
  if expected.last() is some(number) { expect editor.press("").contains("Row {number}") }
}

test "a header that breaks 200 fields doesn't push the rows off the screen" {
  var editor = Editor.new("HEADING ".repeat(200) + "\n" + ("0012345 ".repeat(200) + "\n").repeat(9))
  screen = editor.press("n")
  expect screen.contains(`Row 1, field_1: "HEADING" isn't a code`)
  expect screen.contains("  1!┃HEADING │") and screen.contains(" 10 ┃0012345 │")
}

test "however much is wrong with a row, half of a standard screen still shows rows" (
  more_fields: u8,
  name_size: u8,
  is_too_long: Bool,
) {
  count = 1 + Int(more_fields)
  fields = List.filled_by(count, at => {
    name = "n{at}".pad_end(4 * Int(name_size), 'x')
    `{"name": "` + name + `", "start": ` + "{at + 1}" + `, "width": 1, "type": "code"}`
  })

  layout = `{"unit": "bytes", "allows_short_rows": false, "fields": [` + fields.join(",") + "]}"
  io.save("orders.txt.layout.json", layout)
  var editor = Editor.new("X".repeat(count + Int(is_too_long)) + "\n")
  expect editor.press("nj").contains("  1!") and editor.app.window.rows >= 12
}

test "with no offenders, it says so until the next key" {
  var editor = Editor.new("a 1\nb 2\n")
  expect editor.press("n").contains("Every row agrees with the layout.")
  expect editor.press("f").contains("Every row agrees with this field.")
  expect editor.press("j").contains(`Row 2 fits. Here it has "b ".`)
}

test "b splits a field at the cursor, x joins it again, and u undoes each" {
  var editor = Editor.new()
  expect editor.press("lllb").contains("  1 │000┃401│GOSS")
  expect editor.press("b").contains("There's already a boundary here.")
  expect editor.press("lx").contains("  1 ┃000401│GOSS")
  expect editor.press("u").contains("  1 │000┃401│GOSS")
  expect editor.press("uu").contains("nothing to undo")
    and editor.app.draft().layout.fields.size == 10
}

test "Space, the period, the comma, Delete and Enter do what b, >, <, x and r do" {
  var editor = Editor.new(two_parts)
  expect editor.ends() == [5, 9]
  split = editor.press("ll ")
  expect split.contains("3 fields") and split.contains("field_2 · 3-5")
  expect editor.press(".").contains("field_2 · 4-5") and editor.press(",").contains("field_2 · 3-5")
  expect editor.press(delete).contains("field_1 · 1-5") and editor.ends() == [5, 9]
  expect editor.press("\r").contains("Name:")
}

test "a nudge takes the cursor along, and the types and counts follow" {
  var editor = Editor.new()
  _ = editor.press("\t".repeat(5))
  expect editor.press(">>").contains("field_6 · 45-50 · 7 rows disagree · date YYMMDD")
  expect editor.press("<<").contains("field_6 · 43-50 · 7 rows disagree · date YYYYMMDD")
}

test "the layout's end is a boundary too" {
  var editor = Editor.new("a 1\nb 2\nc 345\n")
  expect editor.press(end).contains("overflow · 1 row goes past column 3")
  expect editor.press("x").contains("Row 1 is too short: it has 3 of the 5 columns.")
  expect editor.press("w").contains("0 offenders · unsaved · short rows allowed")
  expect editor.press("{end}>").contains("No row goes any further.")
}

test "r names a field, and the letters typed there aren't commands" {
  var editor = Editor.new()
  expect editor.press("\tr box q \r").contains("┃box q    ") and not editor.session.has_quit()
  expect editor.press("res{escape}").contains("box q · 7-23")
  expect editor.press("\trbox q\r").contains("Another field has that name.")
  expect editor.press("2\r").contains("box q2 · 24-35")
  expect editor.press("{end}r").contains("This is past the last field.")
}

test "a joined field takes the only name, and an empty name brings back the default" {
  var editor = Editor.new(two_parts)
  expect editor.press("\tritem\rx").contains("item · 1-9") and editor.ends() == [9]
  expect editor.press("r{clear}\r").contains("field_1 · 1-9")
}

test "t overrides a field's type, and can give it back to the guess" {
  var editor = Editor.new()
  listed = editor.press("\t".repeat(6) + "t")
  expect listed.contains("Type of field_7") and listed.contains("guess: integer")
  expect editor.press("{down}\r").contains("field_7 · 51-54 · 2 rows disagree · text (chosen)")
  expect editor.press("t{down}{escape}").contains("text (chosen)")
  expect editor.press("t{up}\r").contains("4 rows disagree · integer (guessed)")
}

test "quitting asks first only if there are changes to lose" {
  var editor = Editor.new()
  expect editor.press("lb" + each("q", "\x03")).contains("Quit without saving?")
  expect editor.press("n").contains("unsaved") and not editor.session.has_quit()
  _ = editor.press(each("qy", "uq", "qs\rq", "\x03\x03"))
  expect editor.session.has_quit()
}

test "saving asks before it replaces someone else's file, but not its own" {
  var editor = Editor.new()
  io.save("notes", "mine")
  expect editor.press("s{clear}notes\r").contains("notes already exists.")
  expect editor.press("n").contains("Save the layout as: notes") and io.read("notes") == "mine"
  expect editor.press("\ry").contains("To reopen it, add --layout notes")
  expect editor.press("lbs\r").contains("Saved the layout.")
}

test "after any edits, the layout reopens as it was left" (choices: Picks) {
  edits: List<Text> = [
    "l",
    "\t",
    "b",
    "x",
    "<",
    ">",
    "w",
    "u",
    "ré,\"\r{escape}",
    "t{down}\r",
    "t{up}\r",
  ] + ["j", "]", "a", "M", "m{clear}1\r1\r{escape}", "m{clear}2-3\r2\r{escape}"]
  original = "007é 19990131\n012B 19990231\n\n345C 20040229 x\n678D 2\n"
  var editor = Editor.new(original)
  for choice in choices { _ = editor.press(edits[choice % edits.size]) }
  expect editor.press("s\r").contains("Saved the layout")

  (left, reopened) = (editor.app.book, Editor.new(original).app.book)
  var drafts = copy left.drafts
  for edit draft in drafts {
    draft.restore(Snapshot { layout: draft.layout, short_rows_source: :user })
  }

  expect reopened.schema == left.schema and reopened.drafts == drafts
}

test "a save that fails says why, and the changes stay unsaved" {
  var editor = Editor.new()
  screen = editor.press("lbs{clear}orders.txt\r")
  expect screen.contains("Not saved: orders.txt is your original file")
    and screen.contains("unsaved")
}

test "an original that's renamed while it's open isn't written over" {
  var editor = Editor.new()
  io.rename("orders.txt", "archived.txt")
  _ = editor.press(each("e", "s") + "{clear}archived.txt\ry")
  expect io.read("archived.txt") == sample.bytes
}

test "e exports every row, and says what's odd about the copy" {
  var editor = Editor.new(size: (200, 24))
  expect editor.press("rcustomer\re\r").contains(
    "Exported 240 rows to orders.txt.csv. That includes 15 offenders, uncorrected. "
      + "The rest of 2 long rows is in the column overflow. Like the original, the copy isn't all UTF-8."
  )

  lines = io.read("orders.txt.csv").utf8_lossy().lines().map(line => Text(line))
  expect lines.size == 241 and lines[0].starts_with("customer,field_2,")
  expect lines[1] == `000401,"GOSS, BRAM",COLD FORK,MT,59712,19970109,220,275.00,Y,01/10/1997,`
  expect lines[64].ends_with(",CALL FIRST")
  expect editor.press("e\r").contains("orders.txt.csv already exists.")
}

test "a name in an export's header is quoted as a value would be" {
  (name, header) = each(("p.csv", `"id, old","6"" item"`), ("o.tsv", "id, old\t" + `"6"" item"`))
  var editor = Editor.new(two_parts)
  _ = editor.press("rid, old\r\tr6\" item\re{clear}{name}\r")
  expect io.read_text("./{name}").lines()[0] == header
}

test "a blank name leaves the prompt open, and nothing is written" {
  (key, question) = each(("e", "Export to:"), ("s", "Save the layout as:"))
  var editor = Editor.new(two_parts)
  expect editor.press("{key}{clear}\r").contains(question)
  expect editor.press("  \r").contains(question) and io.list_names(".") == ["orders.txt"]
}

test "v lists the fields, and goes to one" {
  var editor = Editor.new()
  listed = editor.press("v").lines().map(line => line.words().list().join(" "))
  expect listed.any(line => line.contains("field_10 65-74 date MM/DD/YYYY 4"))
  expect editor.press("{down}{down}\r").contains("field_3 · 24-35")
}

test "? shows all of the help on a standard screen" {
  expect screen_after("?").contains("move (also") and screen_after("?").contains("not UTF-8")
  expect ["], [ ", " a  ", "m, M "].all(keys => screen_after("?").contains(keys))
  expect not screen_after("?{escape}").contains("not UTF-8")
}

test "whatever keys are pressed, the cursor stays in view and the original is unchanged" (
  choices: List<u8>,
) {
  original = "007é 19990131\n012B 19990231\n\n345C 20040229 x\n678D 2\n"
  var editor = Editor.new(original, (20, 14))
  _ = editor.press("")
  for choice in choices {
    events = editor.session.active_events()
    editor.session.send_event(events[choice % events.size])
    _ = editor.press("")

    app = editor.app
    expect app.row < 5 and app.column <= app.last_column()
    expect app.window.left <= app.place_of(app.column) < app.window.left + app.window.columns
  }

  expect io.read("orders.txt") == original
}

// An editor on these rows, with the record types `head` and `tail`.
fn Editor.with_types(rows: Str = pay_rows) -> Editor {
  var editor = Editor.new(rows)
  editor.app = App.new(editor.app.workspace, Book.new(Sheet.new(copy rows.bytes), pay_schema()))
  editor
}

// The numbers of the rows that are in the grid.
fn numbers_on(screen: Str) -> List<Int> {
  screen.lines()[5..].filter_map(line => line.first_bytes(3).trim().to_int())
}

test "the grid has only the cursor's type, and the top line names it" {
  var editor = Editor.with_types()
  head = editor.press("")
  expect head.contains("head · 1 row · 3 fields · 1 offender") and numbers_on(head) == [1]

  other = editor.press("[j")
  expect other.contains("other · 4 rows · 4 fields · offender 1 of 1")
  expect numbers_on(other) == [2, 3, 4, 5] and other.contains(`Row 3, paid: "20240230" isn't`)
}

test "] and [ go around the types that have rows, with other last" {
  var editor = Editor.with_types()
  expect editor.rows_visited("]", 4) == [6, 2, 1, 6] and editor.rows_visited("[", 3) == [1, 2, 6]

  var next = Editor.with_types(next_pay_rows)
  expect next.rows_visited(each("]", "["), 3) == [2, 1, 2]

  var plain = Editor.new()
  expect plain.rows_visited("jj]", 1) == [1]
}

test "moving stays in the shown type, and the cursor fits a narrower one" {
  var editor = Editor.with_types(next_pay_rows)
  expect editor.rows_visited("j", 3) == [3, 4, 4] and editor.rows_visited("g", 1) == [1]
  expect editor.rows_visited("{end}]G", 1) == [5] and editor.app.column == 10
  expect editor.press("v").contains("count") and not editor.press("").contains("paid")
}

test "n visits the offenders of every type in file order, and f stays in one" {
  var editor = Editor.with_types(next_pay_rows)
  expect editor.rows_visited("n", 5) == [2, 3, 4, 5, 2]
  expect editor.press("").contains("tail · 2 rows · 2 fields · offender 1 of 4")
  expect editor.press("").contains(`Row 2, count: "00000X" isn't a code`)
  expect editor.rows_visited("f", 2) == [2, 2] and editor.rows_visited("F", 1) == [2]
  expect editor.rows_visited("N", 4) == [5, 4, 3, 2]
}

test "n scrolls to an offender that's far down another type" {
  details = "D000017SMITH     20240105\n".repeat(60)
  var editor = Editor.with_types("H20240131ACME\n{details}D1\n{details}T00000X\n")
  expect editor.press("n").contains("\n 62!") and editor.press("n").contains("\n123!")
}

test "u shows the type that the edit was made in" {
  var editor = Editor.with_types()
  _ = editor.press("[jrsort\r]lllb")
  expect editor.press("]u").contains("head · 1 row · 3 fields")
  expect editor.press("u").contains("other · 4 rows") and editor.app.row == 2
  expect editor.app.book.schema == pay_schema()
}

test "an export asks once about all the files that it would replace" {
  var editor = Editor.with_types()
  for name in ["o.csv", "o.tail.csv"] { io.save("./{name}", "old") }
  expect editor.press("e{clear}o.csv\r").contains("o.tail.csv and o.csv already exist.")
  expect editor.press("n").contains("Export to: o.csv") and not io.exists("o.head.csv")
  expect io.read("o.csv") == "old" and io.read("o.tail.csv") == "old"

  expect editor.press("\ry").contains("Exported 1 row to o.head.csv, 1 row to o.tail.csv and 4")
  expect io.read("o.tail.csv") == "row,kind,count\n6,T,000004\n"
}

test "a yes doesn't cover a file that turned up after the question" {
  var editor = Editor.with_types()
  io.save("o.csv", "old")
  _ = editor.press("e{clear}o.csv\r")
  io.save("o.tail.csv", "new")
  expect editor.press("y").contains("o.tail.csv and o.csv already exist.")
  expect io.read("o.tail.csv") == "new" and not io.exists("o.head.csv")
}

fn make(columns: Str, name: Str) -> Text { "m{clear}{columns}\r{name}\r" }

fn Editor.ends(self) -> List<Size> { ends_of(@app.draft().layout) }

test "m gives a header and a trailer their own fields, and u takes each back" {
  var editor = Editor.new(pay_rows)
  expect editor.rows_visited("n", 3) == [3, 6, 1]

  head = editor.press(make("1", "head"))
  expect numbers_on(head) == [1] and head.contains("2 offenders") and editor.ends() == [1, 9, 13]
  expect numbers_on(editor.press("]")) == [2, 3, 4, 5, 6] and editor.ends() == [7, 17, 25]
  expect editor.press("G" + make("1", "tail")).contains("tail · 1 row")
  expect editor.rows_visited("n", 2) == [3, 3]

  undone = editor.press("uu")
  expect numbers_on(undone) == [1, 2, 3, 4, 5, 6] and undone.contains("offender 2 of 3")
  expect not undone.contains("unsaved") and editor.press("s\r").contains("Saved")
  expect not io.read("orders.txt.layout.json").contains("record_types")
}

test "m offers the cursor's field, or the row's overflow" {
  var editor = Editor.new("AB 1\nCD 2\nEF 3 and more\n")
  (keys, offered) = each(("", "1-3"), ("\t", "4"), ("G{end}", "5-13"), (end, "5"))
  expect editor.press("{keys}m").contains("mark the type: {offered}")
    and editor.app.typed == offered
}

test "m says why it refuses some columns, and asks again" {
  var editor = Editor.new(pay_rows)
  before = copy editor.app.book
  (columns, reason) = each(("14-17", "blank"), ("0", "like 3"), ("3-2", "like 3"), ("x", "like 3"))
  expect editor.press("m{clear}{columns}\r").contains(reason) and editor.app.book == before
  expect editor.press("{clear}1\r").contains(`Its marker is "H".`)
}

test "a refusal or Esc leaves the types as they were" {
  var editor = Editor.with_types()
  before = copy editor.app.book
  (keys, reason) = each(
    ("[" + make("1", "Head"), "another type has that name"),
    ("[" + make("1", "OTHER"), "another type has that name"),
    ("[" + make("1", "a/b"), "1 to 20 ASCII letters"),
    ("[" + make("1", ""), "1 to 20 ASCII letters"),
    ("m", "This row already has the type head."),
    ("[M", "other can't be removed"),
    ("[m{escape}", "next offender"),
    ("[m\rdetail{escape}", "next offender"),
  )

  expect editor.press(keys).contains(reason) and editor.app.book == before
}

test "M leaves the cursor on its row, and u shows the type again" {
  var editor = Editor.new("AB1\nAC2\nXB3\nXY4\n")
  expect numbers_on(editor.press(make("1", "first"))) == [1, 2]
  expect numbers_on(editor.press("]" + make("2", "second"))) == [3]
  expect numbers_on(editor.press("]")) == [4]

  removed = editor.press("]M")
  expect removed.contains("second · ") and numbers_on(removed) == [1, 3] and editor.app.row == 0
  expect numbers_on(editor.press("]")) == [2, 4]
  expect editor.press("Gu").contains("first · 2 rows")
}

test "other is guessed again as it loses rows, and with none, a later stray row offends" {
  var editor = Editor.new("HDR00001\nHDR00002\n20240105\n20240117\n")
  expect editor.press("").contains("1-8 · 0 rows disagree · text (guessed)")
  expect editor.press(make("1-3", "head") + "]").contains("1-8 · 0 rows disagree · date YYYYMMDD")
  _ = editor.press(make("1-4", "day") + "s\r")
  expect editor.app.book.schema.layouts[2].fields.map(field => field.kind) == [:filler]

  var later = Editor.new("HDR00003\n19991231\n")
  expect later.press("n").contains("other · 1 row · 1 field · offender 1 of 1")
  _ = later.press("e{clear}o.csv\r")
  expect io.read("o.csv") == "row,field_1\n2,19991231\n"
}

test "a starts only the shown type from suggestions again" {
  var editor = Editor.with_types()
  _ = editor.press("[a")
  expect editor.ends() == [7, 17, 25]
  expect editor.app.draft().layout.fields.all(field => field.name.is_empty())
  expect editor.app.book.schema.layouts[..2] == pay_schema().layouts[..2]
  expect editor.press("]").contains("head · ") and editor.press("u").contains("other · ")

  _ = editor.press("s\r")
  var reopened = Editor.new(pay_rows)
  expect reopened.app.book.schema == pay_schema() and not reopened.press("").contains("unsaved")
}

test "a works where there's only other" {
  var editor = Editor.new()
  expect editor.press("lbrid\r").contains("unsaved") and not editor.press("a").contains("unsaved")
  expect editor.press("u").contains("id · 2-6")
}

// The type of the one field that takes in these columns, which count from 1.
fn Editor.kind_over(self, first: Size, last: Size) -> Kind? {
  layout = @app.draft().layout
  field = try layout.fields.get(layout.index_at(first - 1))
  if last <= field.end { field.kind } else { none }
}

fn between_states(value: Str) -> Text { "NY  {value.pad_start(10)}  OH\n" }

test "a month of right-aligned dates is one field, and its bad last row turns up" {
  april = List.filled_by(30, day => between_states("4/{day + 1}/2024")).join("")
  var editor = Editor.new(april.repeat(100) + between_states("4/31/2024"))
  expect editor.kind_over(6, 14) == :mm_dd_yyyy
  expect editor.rows_visited("n", 2) == [3001, 3001]

  _ = editor.press("e\r")
  expect io.read("orders.txt.csv").ends_with("\nNY,4/31/2024,OH\n")
}

test "a few broken values don't hide a date column from the suggestions" {
  unknown = List.filled_by(12, at => {
    between_states(if at == 0 { "UNKNOWN" } else { "{at + 1}/{at + 1}/2024" })
  })

  missing = List.filled_by(24, at => {
    between_states(if at is 9 | 10 { "N/A       " } else { "{at % 12 + 1}/{at * 5 % 28 + 1}/2024" })
  })

  short = List.filled_by(20, at => if at > 16 { "   N/AOH\n" } else { "{240101 + at}OH\n" })
  (rows, first, last, offenders) =
    each((unknown, 5, 14, "1"), (missing, 5, 14, "10 11"), (short, 1, 6, "18 19 20"))

  editor = Editor.new(rows.join(""))
  expect editor.kind_over(first, last)?.is_date() == true
  expect editor.app.book.offenders().map(row => "{row + 1}").join(" ") == offenders
}

// Headers and details, of which the last has lost half of its amount.
const mixed = "H000001\nD0001ANN00001234\nD0002BOB00005678\n".repeat(200) + "D0200ANN0012\n"

// Whether `other` allows short rows, and how many offenders the file has.
fn Editor.short_rows(self) -> (Bool, Int) {
  book = @app.book
  (book.schema.layouts[book.schema.types.size].allows_short_rows, book.offender_count())
}

test "a row that was cut off turns up once the headers have their own type" {
  var editor = Editor.new(mixed)
  ends = editor.ends()
  expect editor.short_rows() == (true, 0)

  // Saving doesn't make the setting the user's, and nor does a w that's been taken back.
  _ = editor.press(each("", "s\r", "wu", "wwa") + make("1", "head"))
  expect editor.press("n").contains("Row 601 is too short: it has 12 of the 16 columns.")
  expect editor.short_rows() == (false, 1) and editor.ends() == ends

  _ = editor.press(each("u", "]M"))
  expect editor.short_rows() == (true, 0)
}

test "m leaves a short-row setting that was set by w or opened" {
  var editor = Editor.new(mixed)
  keys = each("ww", "s\r")
  _ = editor.press(keys)
  if keys == "s\r" { editor = Editor.new(mixed) }
  expect not editor.app.is_unsaved()

  _ = editor.press(make("1", "head"))
  expect editor.short_rows() == (true, 0)
}

const payment = "2024-01-05 00001234 NY"

// A file of 500 payments, of which the last was cut off. Each of `odd` replaces the row with its
// number.
fn payments(odd: [(Int, Text)]) -> Text {
  var rows = List.filled(499, Text(payment)) + ["2024-01-05 0000"]
  for (number, row) in odd { rows[number - 1] = row }
  rows.join("\n") + "\n"
}

// The shown type's width, whether it allows short rows, and the numbers of the file's offenders.
fn Editor.verdict(self) -> (Int, Bool, List<Int>) {
  layout = @app.draft().layout
  (layout.width(), layout.allows_short_rows, @app.book.offenders().map(row => row + 1))
}

test "two rows that ran together add no field, and don't hide a row that was cut off" {
  var editor = Editor.new(payments([(100, payment.repeat(2))]))
  expect editor.verdict() == (22, false, [100, 500]) and editor.ends().size == 3
  expect editor.press("N").contains("Row 500 is too short: it has 15 of the 22 columns.")

  _ = editor.press("e\r")
  lines = io.read_text("orders.txt.csv").lines().map(line => Text(line))
  expect lines[0] == "field_1,field_2,field_3,overflow"
  expect lines[100] == "2024-01-05,00001234,NY,2024-01-05 00001234 NY"
}

test "a date after one row, or at the end of a long header, doesn't hide a row that was cut off" {
  (number, row) = each(
    (100, "{payment} 01/31/2024"),
    (100, "{payment} 01/31/2024 CALL FIRST"),
    (100, "{payment} 100215"),
    (1, "ACME PAYROLL{" ".repeat(18)}20240131"),
  )

  expect Editor.new(payments([(number, row)])).verdict() == (22, false, [number, 500])
}

test "a stray date doesn't hide a row that was cut off after m or a" {
  var editor = Editor.new(payments([(1, "H"), (100, "{payment} 01/31/2024")]))
  expect editor.press(make("1", "head") + "]" + each("", "a")).contains("other · 499 rows")
  expect editor.verdict() == (22, false, [100, 500])
}

test "a last date that reaches past the usual width offends, until End, x and w take it in" {
  var editor = Editor.new("NY 9/30/2024\n".repeat(50) + "NY 10/10/2024\n")
  expect editor.verdict() == (12, false, [51]) and editor.kind_over(4, 12) == :mm_dd_yyyy
  _ = editor.press("e\r")
  expect io.read_text("orders.txt.csv").starts_with("field_1,field_2,overflow\n")
  expect io.read_text("orders.txt.csv").ends_with("\nNY,10/10/202,4\n")

  _ = editor.press("{end}xwe\ry")
  expect editor.verdict() == (13, true, []) and editor.kind_over(4, 13) == :mm_dd_yyyy
  expect io.read_text("orders.txt.csv").ends_with("\nNY,10/10/2024\n")
}

test "a year of last dates with no padding may be short, since so many rows differ in width" {
  var text = ""
  for month in 1..=12 {
    for day in 1..=time.days_in_month(2024, month) { text.add("NY {month}/{day}/2024\n") }
  }

  editor = Editor.new(text)
  expect editor.verdict() == (13, true, []) and editor.kind_over(4, 13) == :mm_dd_yyyy
}
