// Exporting from the editor.
import io
import system { FakeDisk }
import ../testing/editor { Editor, clear }
import ../testing/fixtures { two_parts }

with Fs, Disk, FileInfo, FileControl = FakeDisk.new()

test "e exports every row, and says what's odd about the copy" {
  var editor = Editor.new(size: (200, 24))
  expect editor.press("rcustomer\re\r").contains(
    "Exported 240 rows to orders.txt.csv. That includes 15 offenders, uncorrected. "
      + "The rest of 2 long rows is in the column overflow. Like the original, the copy isn't all UTF-8."
  )

  lines = io.read("orders.txt.csv").utf8_lossy().lines().map(line => Text(line))
  expect lines.size == 241 and lines[0].starts_with("customer,field_2,")
  expect lines[1] == `000401,"GOSS, BRAM",COLD FORK,MT,59712,19970109,220,275.00,Y,01/10/1997,`
  expect lines[64].ends_with(",CALL FIRST")
  expect editor.press("e\r").contains("orders.txt.csv already exists.")
}

test "a name in an export's header is quoted as a value would be" {
  (name, header) = each(("p.csv", `"id, old","6"" item"`), ("o.tsv", "id, old\t" + `"6"" item"`))
  var editor = Editor.new(two_parts)
  _ = editor.press("rid, old\r\tr6\" item\re{clear}{name}\r")
  expect io.read_text("./{name}").lines()[0] == header
}

test "an export asks once about all the files that it would replace" {
  var editor = Editor.with_types()
  for name in ["o.csv", "o.tail.csv"] { io.save("./{name}", "old") }
  expect editor.press("e{clear}o.csv\r").contains("o.tail.csv and o.csv already exist.")
  expect editor.press("n").contains("Export to: o.csv") and not io.exists("o.head.csv")
  expect io.read("o.csv") == "old" and io.read("o.tail.csv") == "old"

  expect editor.press("\ry").contains("Exported 1 row to o.head.csv, 1 row to o.tail.csv and 4")
  expect io.read("o.tail.csv") == "row,kind,count\n6,T,000004\n"
}

test "a yes doesn't cover a file that turned up after the question" {
  var editor = Editor.with_types()
  io.save("o.csv", "old")
  _ = editor.press("e{clear}o.csv\r")
  io.save("o.tail.csv", "new")
  expect editor.press("y").contains("o.tail.csv and o.csv already exist.")
  expect io.read("o.tail.csv") == "new" and not io.exists("o.head.csv")
}
