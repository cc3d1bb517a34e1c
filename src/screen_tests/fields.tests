// Editing boundaries, names and types, and undoing that.
import system { FakeDisk }
import ../testing/editor { Editor, clear, delete, down, end, escape, up }
import ../testing/fixtures { pay_schema, two_parts }

with Fs, Disk, FileInfo, FileControl = FakeDisk.new()

test "b splits a field at the cursor, x joins it again, and u undoes each" {
  var editor = Editor.new()
  expect editor.press("lllb").contains("  1 │000┃401│GOSS")
  expect editor.press("b").contains("There's already a boundary here.")
  expect editor.press("lx").contains("  1 ┃000401│GOSS")
  expect editor.press("u").contains("  1 │000┃401│GOSS")
  expect editor.press("uu").contains("nothing to undo")
    and editor.app.draft().layout.fields.size == 10
}

test "Space, the period, the comma, Delete and Enter do what b, >, <, x and r do" {
  var editor = Editor.new(two_parts)
  expect editor.ends() == [5, 9]
  split = editor.press("ll ")
  expect split.contains("3 fields") and split.contains("field_2 · 3-5")
  expect editor.press(".").contains("field_2 · 4-5") and editor.press(",").contains("field_2 · 3-5")
  expect editor.press(delete).contains("field_1 · 1-5") and editor.ends() == [5, 9]
  expect editor.press("\r").contains("Name:")
}

test "a nudge takes the cursor along, and the types and counts follow" {
  var editor = Editor.new()
  _ = editor.press("\t".repeat(5))
  expect editor.press(">>").contains("field_6 · 45-50 · 7 rows disagree · date YYMMDD")
  expect editor.press("<<").contains("field_6 · 43-50 · 7 rows disagree · date YYYYMMDD")
}

test "the layout's end is a boundary too" {
  var editor = Editor.new("a 1\nb 2\nc 345\n")
  expect editor.press(end).contains("overflow · 1 row goes past column 3")
  expect editor.press("x").contains("Row 1 is too short: it has 3 of the 5 columns.")
  expect editor.press("w").contains("0 offenders · unsaved · short rows allowed")
  expect editor.press("{end}>").contains("No row goes any further.")
}

test "r names a field, and the letters typed there aren't commands" {
  var editor = Editor.new()
  expect editor.press("\tr box q \r").contains("┃box q    ") and not editor.session.has_quit()
  expect editor.press("res{escape}").contains("box q · 7-23")
  expect editor.press("\trbox q\r").contains("Another field has that name.")
  expect editor.press("2\r").contains("box q2 · 24-35")
  expect editor.press("{end}r").contains("This is past the last field.")
}

test "a joined field takes the only name, and an empty name brings back the default" {
  var editor = Editor.new(two_parts)
  expect editor.press("\tritem\rx").contains("item · 1-9") and editor.ends() == [9]
  expect editor.press("r{clear}\r").contains("field_1 · 1-9")
}

test "t overrides a field's type, and can give it back to the guess" {
  var editor = Editor.new()
  listed = editor.press("\t".repeat(6) + "t")
  expect listed.contains("Type of field_7") and listed.contains("guess: integer")
  expect editor.press("{down}\r").contains("field_7 · 51-54 · 2 rows disagree · text (chosen)")
  expect editor.press("t{down}{escape}").contains("text (chosen)")
  expect editor.press("t{up}\r").contains("4 rows disagree · integer (guessed)")
}

test "u shows the type that the edit was made in" {
  var editor = Editor.with_types()
  _ = editor.press("[jrsort\r]lllb")
  expect editor.press("]u").contains("head · 1 row · 3 fields")
  expect editor.press("u").contains("other · 4 rows") and editor.app.row == 2
  expect editor.app.book.schema == pay_schema()
}
