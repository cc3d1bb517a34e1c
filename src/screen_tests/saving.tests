// Saving the layout, and quitting without it.
import io
import system { FakeDisk }
import ../draft { Snapshot }
import ../sample
import ../testing/editor { Editor, Picks, clear, down, escape, up }
import ../testing/fixtures { two_parts }

with Fs, Disk, FileInfo, FileControl = FakeDisk.new()

test "quitting asks first only if there are changes to lose" {
  var editor = Editor.new()
  expect editor.press("lb" + each("q", "\x03")).contains("Quit without saving?")
  expect editor.press("n").contains("unsaved") and not editor.session.has_quit()
  _ = editor.press(each("qy", "uq", "qs\rq", "\x03\x03"))
  expect editor.session.has_quit()
}

test "saving asks before it replaces someone else's file, but not its own" {
  var editor = Editor.new()
  io.save("notes", "mine")
  expect editor.press("s{clear}notes\r").contains("notes already exists.")
  expect editor.press("n").contains("Save the layout as: notes") and io.read("notes") == "mine"
  expect editor.press("\ry").contains("To reopen it, add --layout notes")
  expect editor.press("lbs\r").contains("Saved the layout.")
}

test "a save that fails says why, and the changes stay unsaved" {
  var editor = Editor.new()
  screen = editor.press("lbs{clear}orders.txt\r")
  expect screen.contains("Not saved: orders.txt is your original file")
    and screen.contains("unsaved")
}

test "a blank name leaves the prompt open, and nothing is written" {
  (key, question) = each(("e", "Export to:"), ("s", "Save the layout as:"))
  var editor = Editor.new(two_parts)
  expect editor.press("{key}{clear}\r").contains(question)
  expect editor.press("  \r").contains(question) and io.list_names(".") == ["orders.txt"]
}

test "an original that's renamed while it's open isn't written over" {
  var editor = Editor.new()
  io.rename("orders.txt", "archived.txt")
  _ = editor.press(each("e", "s") + "{clear}archived.txt\ry")
  expect io.read("archived.txt") == sample.bytes
}

test "after any edits, the layout reopens as it was left" (choices: Picks) {
  edits: List<Text> = [
    "l",
    "\t",
    "b",
    "x",
    "<",
    ">",
    "w",
    "u",
    "ré,\"\r{escape}",
    "t{down}\r",
    "t{up}\r",
  ] + ["j", "]", "a", "M", "m{clear}1\r1\r{escape}", "m{clear}2-3\r2\r{escape}"]
  original = "007é 19990131\n012B 19990231\n\n345C 20040229 x\n678D 2\n"
  var editor = Editor.new(original)
  for choice in choices { _ = editor.press(edits[choice % edits.size]) }
  expect editor.press("s\r").contains("Saved the layout")

  (left, reopened) = (editor.app.book, Editor.new(original).app.book)
  var drafts = copy left.drafts
  for edit draft in drafts {
    draft.restore(Snapshot { layout: draft.layout, short_rows_source: :user })
  }

  expect reopened.schema == left.schema and reopened.drafts == drafts
}
