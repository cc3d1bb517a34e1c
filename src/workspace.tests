import file_details
import json
import system { FakeDisk }
import ./pay

with Fs, Disk, FileInfo, FileControl = FakeDisk.new()

// The name in a file's last row, where the others are plain.
type Name = plain | latin_1 | padded_by_bytes | padded_by_characters | in_both_encodings

// One run of the editor, which ends by saving the layout as L.
data Session { name: Name, has_byte_order_mark: Bool, unit: Unit?, is_fresh: Bool }

type Sessions = List<Session> where it.size <= 8

fn Session.file(self) -> List<u8> {
  name = match @name {
    :plain => copy "ZOE   ".bytes
    :latin_1 => concat(["ZO", [0xcb], "   "])
    :padded_by_bytes => copy "ZOË  ".bytes
    :padded_by_characters => copy "ZOË   ".bytes
    :in_both_encodings => concat(["ZOË", [0xcb], " "])
  }

  concat([if @has_byte_order_mark { "\u{feff}" } else { "" }, "ANN   12\nBOB   34\n", name, "56\n"])
}

test "a layout only ever imposes a unit that was given, or used where it made a difference" (
  sessions: Sessions,
) {
  var settled: Unit? = none
  for session in sessions {
    io.save("rows", session.file())
    (_, alone, _) = open("rows", Choices { ignores_saved_layout: true })
    choices = Choices {
      layout_name: "L",
      ignores_saved_layout: session.is_fresh,
      unit: session.unit,
    }

    (opened, book, _hold) = open("rows", choices)
    settled = session.unit else if session.is_fresh { none } else { settled }
    expect book.file.unit == (settled else alone.file.unit)

    var editing = copy opened
    _ = editing.save_layout(book, "L", consent: :given)
    if session.name is not (:plain | :latin_1) { settled = book.file.unit }
    expect json.parse(io.read("L")).at("unit").opt_text() == settled?.name
  }
}

// Exports the rows to o.csv, with the record types `head` and `tail`, and returns the message.
fn export_types(rows: [u8] = pay.rows, row_length: RowLength? = none) -> Text {
  io.save("rows", rows)
  (opened, _, _hold) = open("rows", Choices {})
  book = Book.new(Sheet.new(copy rows, :bytes, row_length), pay.types())
  opened.export(book, "o.csv", :assumed) catch Failure(failure) { failure.message }
}

test "if a write fails, the export stops, and says which files were written" {
  (folder, written) = each(
    ("o.head.csv", "none"),
    ("o.tail.csv", "o.head.csv"),
    ("o.csv", "o.head.csv and o.tail.csv"),
  )

  io.make_folders("./{folder}")
  message = export_types()
  expect message.starts_with("{folder}: ") and message.ends_with(". Files written: {written}.")
  for name in ["o.head.csv", "o.tail.csv", "o.csv"] {
    expect storage.exists(name) == (name == folder or written.contains(name))
  }
}

test "one type's rows never replace another's through a link" {
  file_details.make_symlink("o.csv", "o.tail.csv")
  same = "o.tail.csv and o.csv are the same file"
  if each(true, false) {
    io.save("o.csv", "old")
    expect export_types() == same and io.read("o.csv") == "old" and not io.exists("o.head.csv")
  } else {
    expect export_types() == "{same}. Files written: o.head.csv and o.tail.csv."
  }
}

test "an export warns of an encoding problem in any type's file" {
  expect export_types(concat(["H20240131ACM", [0xc9], "\n"])).ends_with("the copy isn't all UTF-8.")
  expect export_types("H1é", row_length: 3).contains("The row length cuts a character in two")
}
