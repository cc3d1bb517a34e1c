// Runs the editor with no terminal, through a ui.Session. A test that uses it needs a fake disk.
import io
import extra/term_ui as ui
import ../app { App }
import ../book { Book }
import ../sample
import ../sheet { Sheet }
import ../view
import ../workspace
import ./fixtures { ends_of, pay_rows, pay_schema }

pub const home = "\x1b[H"
pub const end = "\x1b[F"
pub const page_up = "\x1b[5~"
pub const page_down = "\x1b[6~"
pub const delete = "\x1b[3~"
pub const up = "\x1b[A"
pub const down = "\x1b[B"
pub const clear = "\x15"
pub const escape = "\x1b"
pub const shift_tab = "\x1b[Z"

// The keys that make a record type from the cursor's row.
pub fn make(columns: Str, name: Str) -> Text { "m{clear}{columns}\r{name}\r" }

// Each key draws a whole screen, so long lists would make a test slow.
pub type Picks = List<u8> where it.size <= 40

pub type Editor { pub app: App, pub session: ui.Session }

// Saves the bytes as orders.txt, and opens that with any layout that's saved for it.
pub fn Editor.new(bytes: [u8] = sample.bytes, size: (Int, Int) = (80, 24)) -> Editor {
  io.save("orders.txt", bytes)
  (opened, book, _hold) = workspace.open("orders.txt", workspace.Choices {})
  Editor { app: App.new(opened, book), session: ui.Session.new(size) }
}

// An editor on these rows, with the record types `head` and `tail`.
pub fn Editor.with_types(rows: Str = pay_rows) -> Editor {
  var editor = Editor.new(rows)
  editor.app = App.new(editor.app.workspace, Book.new(Sheet.new(copy rows.bytes), pay_schema()))
  editor
}

// Returns the text on the screen afterward.
pub fn Editor.press(edit self, keys: Str) -> Text {
  @session.send_keys(keys, uses_alt: false)
  @session.render((edit provider) => with ui.View = edit provider { view.show(edit @app) }).text()
}

// Presses a key again and again, and returns the number of each row that the cursor lands on.
pub fn Editor.rows_visited(edit self, key: Str, times: Size) -> List<Int> {
  var rows = List<Int>()
  for _ in 0..times {
    _ = @press(key)
    rows.push(@app.row + 1)
  }

  rows
}

pub fn Editor.ends(self) -> List<Size> { ends_of(@app.draft().layout) }

pub fn screen_after(keys: Str) -> Text {
  var editor = Editor.new()
  editor.press(keys)
}
