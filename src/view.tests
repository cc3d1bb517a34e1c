// A Session runs the view with no terminal.
import ./draft { Draft }
import ./sample
import ./sheet { Sheet }
import ./suggest

const end = "\x1b[F"
const shift_tab = "\x1b[Z"

type Editor { app: App, session: ui.Session }

fn Editor.new(bytes: [u8] = sample.bytes, size: (Int, Int) = (80, 24)) -> Editor {
  sheet = Sheet.new(copy bytes)
  draft = Draft.new(sheet, suggest.layout_for(sheet))
  Editor { app: App.new("orders.txt", draft), session: ui.Session.new(size) }
}

// Returns the text on the screen afterward.
fn Editor.press(edit self, keys: Str) -> Text {
  @session.send_keys(keys, uses_alt: false)
  @session.render((edit provider) => with ui.View = edit provider { show(edit @app) }).text()
}

fn screen_after(keys: Str) -> Text {
  var editor = Editor.new()
  editor.press(keys)
}

test "the rows are under the headings and the ruler" {
  var editor = Editor.new(
    "007ANN  19990131\n012BOB  19990231\n345CAROL2004022\n678DEE  20111111\n999EVE  20200229\n"
  )
  expect editor.press("").lines()[1..8].map(line => copy line.trim_end()) == [
    "name┃1  │2    │field_3 │",
    "type┃cod│text │date    │",
    "bad ┃0  │0    │2       │",
    "    ┃1..│.+...│10....+.│.",
    "  1 ┃007│ANN  │19990131│",
    "  2!┃012│BOB  │19990231│",
    "  3!┃345│CAROL│2004022░│",
  ]
}

test "the window follows the cursor" {
  expect screen_after("G").contains("\n240 ") and not screen_after("G").contains("\n  1 ")
  expect screen_after("Gg") == screen_after("")
  expect screen_after(end).contains("80...") and not screen_after(end).contains("000401")
}

test "Tab goes from field to field, and around" {
  var editor = Editor.new()
  _ = editor.press("\t\t")
  expect editor.app.column == 23
  _ = editor.press(shift_tab.repeat(3))
  expect editor.app.column == 74
}

test "a screen of any size can be drawn" (columns: u8, rows: u8) {
  var editor = Editor.new("a 1\nb 2 too long\n\nc 3\n", (Int(columns), Int(rows)))
  _ = editor.press("G{end}\t")
}
