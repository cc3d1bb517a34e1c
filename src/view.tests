// What the screen shows. The tests of what its keys do are in screen_tests/.
import io
import system { FakeDisk }
import ./testing/editor { Editor, end, escape, screen_after }
import ./testing/fixtures { two_parts }

with Fs, Disk, FileInfo, FileControl = FakeDisk.new()

test "the rows are under the headings and the ruler" {
  var editor = Editor.new(
    "007ANN  19990131\n012BOB  19990231\n345CAROL2004022\n678DEE  20111111\n999EVE  20200229\n"
  )
  expect editor.press("").lines()[1..8].map(line => copy line.trim_end()) == [
    "name┃1  │2    │field_3 │",
    "type┃cod│text │date    │",
    "bad ┃0  │0    │2       │",
    "    ┃1..│.+...│10....+.│.",
    "  1 ┃007│ANN  │19990131│",
    "  2!┃012│BOB  │19990231│",
    "  3!┃345│CAROL│2004022░│",
  ]
}

test "a count that's wider than its field ends in a plus, and the field's line has it whole" {
  layout = `{"allows_short_rows": false, "fields": [{"start": 1, "width": 1, "type": "code"}, `
    + `{"start": 2, "width": 2, "type": "code"}, {"start": 4, "width": 3, "type": "code"}]}`
  io.save("orders.txt.layout.json", layout)
  var editor = Editor.new("ABCDEF\n".repeat(120))
  screen = editor.press("")
  expect screen.lines()[3].trim_end() == "bad ┃+│9+│120│"
  expect screen.contains("field_1 · 1 · 120 rows disagree")
}

test "a row that ends in CR CR LF keeps one CR, which is shown, offends and is exported" {
  var editor = Editor.new(two_parts.replace("\n", "\r\r\n"))
  screen = editor.press("")
  expect screen.contains("2 rows · 2 fields · offender 1 of 2")
  expect screen.contains("  1!┃0017 │BOLT␍│") and screen.contains("  2!┃0342 │NUTS␍│")

  _ = editor.press("e\r")
  expect io.read("orders.txt.csv") == "field_1,field_2\n0017,\"BOLT\r\"\n0342,\"NUTS\r\"\n"
}

test "? shows all of the help on a standard screen" {
  expect screen_after("?").contains("move (also") and screen_after("?").contains("not UTF-8")
  expect ["], [ ", " a  ", "m, M "].all(keys => screen_after("?").contains(keys))
  expect not screen_after("?{escape}").contains("not UTF-8")
}

test "a header that breaks 200 fields doesn't push the rows off the screen" {
  var editor = Editor.new("HEADING ".repeat(200) + "\n" + ("0012345 ".repeat(200) + "\n").repeat(9))
  screen = editor.press("n")
  expect screen.contains(`Row 1, field_1: "HEADING" isn't a code`)
  expect screen.contains("  1!┃HEADING │") and screen.contains(" 10 ┃0012345 │")
}

test "however much is wrong with a row, half of a standard screen still shows rows" (
  more_fields: u8,
  name_size: u8,
  is_too_long: Bool,
) {
  count = 1 + Int(more_fields)
  fields = List.filled_by(count, at => {
    name = "n{at}".pad_end(4 * Int(name_size), 'x')
    `{"name": "` + name + `", "start": ` + "{at + 1}" + `, "width": 1, "type": "code"}`
  })

  layout = `{"unit": "bytes", "allows_short_rows": false, "fields": [` + fields.join(",") + "]}"
  io.save("orders.txt.layout.json", layout)
  var editor = Editor.new("X".repeat(count + Int(is_too_long)) + "\n")
  expect editor.press("nj").contains("  1!") and editor.app.window.rows >= 12
}

test "a screen of any size can be drawn" (columns: u8, rows: u8) {
  var editor = Editor.new("a 1\nb 2 too long\n\nc 3\n", (Int(columns), Int(rows)))
  _ = editor.press("G{end}\t")
}
