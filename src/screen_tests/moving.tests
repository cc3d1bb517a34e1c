// Moving the cursor, and the window that follows it.
import io
import system { FakeDisk }
import ../testing/editor { Editor, down, end, home, page_down, page_up, screen_after, shift_tab }
import ../testing/fixtures { next_pay_rows }

with Fs, Disk, FileInfo, FileControl = FakeDisk.new()

test "the window follows the cursor" {
  expect screen_after("G").contains("\n240 ") and not screen_after("G").contains("\n  1 ")
  expect screen_after("Gg") == screen_after("g")
  expect screen_after(end).contains("80...") and not screen_after(end).contains("000401")
}

test "PgDn and PgUp move by a screen of rows, and Home goes to the first column" {
  var editor = Editor.new(List.filled_by(100, at => "{(at + 1).zero_pad(4)} BOLT\n").join(""))
  _ = editor.press("")
  expect editor.rows_visited(page_down, 2) == [15, 29] and editor.rows_visited(page_up, 1) == [15]
  expect editor.rows_visited("G", 1) == [100] and editor.rows_visited(page_down, 1) == [100]
  expect editor.press(end).contains("col 10")
  expect editor.press(home).contains("col 1\n") and editor.app.column == 0
}

test "Tab goes from field to field, and around" {
  var editor = Editor.new()
  _ = editor.press("\t\t")
  expect editor.app.column == 23
  _ = editor.press(shift_tab.repeat(3))
  expect editor.app.column == 74
}

test "v lists the fields, and goes to one" {
  var editor = Editor.new()
  listed = editor.press("v").lines().map(line => line.words().list().join(" "))
  expect listed.any(line => line.contains("field_10 65-74 date MM/DD/YYYY 4"))
  expect editor.press("{down}{down}\r").contains("field_3 · 24-35")
}

test "] and [ go around the types that have rows, with other last" {
  var editor = Editor.with_types()
  expect editor.rows_visited("]", 4) == [6, 2, 1, 6] and editor.rows_visited("[", 3) == [1, 2, 6]

  var next = Editor.with_types(next_pay_rows)
  expect next.rows_visited(each("]", "["), 3) == [2, 1, 2]

  var plain = Editor.new()
  expect plain.rows_visited("jj]", 1) == [1]
}

test "moving stays in the shown type, and the cursor fits a narrower one" {
  var editor = Editor.with_types(next_pay_rows)
  expect editor.rows_visited("j", 3) == [3, 4, 4] and editor.rows_visited("g", 1) == [1]
  expect editor.rows_visited("{end}]G", 1) == [5] and editor.app.column == 10
  expect editor.press("v").contains("count") and not editor.press("").contains("paid")
}

test "whatever keys are pressed, the cursor stays in view and the original is unchanged" (
  choices: List<u8>,
) {
  original = "007é 19990131\n012B 19990231\n\n345C 20040229 x\n678D 2\n"
  var editor = Editor.new(original, (20, 14))
  _ = editor.press("")
  for choice in choices {
    events = editor.session.active_events()
    editor.session.send_event(events[choice % events.size])
    _ = editor.press("")

    app = editor.app
    expect app.row < 5 and app.column <= app.last_column()
    expect app.window.left <= app.place_of(app.column) < app.window.left + app.window.columns
  }

  expect io.read("orders.txt") == original
}
