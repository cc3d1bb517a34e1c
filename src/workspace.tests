import csv
import file_details
import json
import random { Rng }
import system { FakeDisk }
import ./layout { Field, Layout }
import ./testing/fixtures { layout_of, pay_rows, pay_schema }

with Fs, Disk, FileInfo, FileControl = FakeDisk.new()

// The name in a file's last row, where the others are plain.
type Name = plain | latin_1 | padded_by_bytes | padded_by_characters | in_both_encodings

// One run of the editor, which ends by saving the layout as L.
data Session { name: Name, has_byte_order_mark: Bool, unit: Unit?, is_fresh: Bool }

type Sessions = List<Session> where it.size <= 8

fn Session.file(self) -> List<u8> {
  name = match @name {
    :plain => copy "ZOE   ".bytes
    :latin_1 => concat(["ZO", [0xcb], "   "])
    :padded_by_bytes => copy "ZOË  ".bytes
    :padded_by_characters => copy "ZOË   ".bytes
    :in_both_encodings => concat(["ZOË", [0xcb], " "])
  }

  concat([if @has_byte_order_mark { "\u{feff}" } else { "" }, "ANN   12\nBOB   34\n", name, "56\n"])
}

test "a layout only ever imposes a unit that was given, or used where it made a difference" (
  sessions: Sessions,
) {
  var settled: Unit? = none
  for session in sessions {
    io.save("rows", session.file())
    (_, alone, _) = open("rows", Choices { ignores_saved_layout: true })
    choices = Choices {
      layout_name: "L",
      ignores_saved_layout: session.is_fresh,
      unit: session.unit,
    }

    (opened, book, _hold) = open("rows", choices)
    settled = session.unit else if session.is_fresh { none } else { settled }
    expect book.file.unit == (settled else alone.file.unit)

    var editing = copy opened
    _ = editing.save_layout(book, "L", consent: :given(["L"]))
    if session.name is not (:plain | :latin_1) { settled = book.file.unit }
    expect json.parse(io.read("L")).at("unit").opt_text() == settled?.name
  }
}

// Exports the rows to o.csv, with the record types `head` and `tail`, and returns the message.
fn export_types(rows: [u8] = pay_rows, row_length: RowLength? = none) -> Text {
  io.save("rows", rows)
  (opened, _, _hold) = open("rows", Choices {})
  book = Book.new(Sheet.new(copy rows, :bytes, row_length), pay_schema())
  opened.export(book, "o.csv", :assumed) catch Failure(failure) { failure.message }
}

test "if a write fails, the export stops, and says which files were written" {
  (folder, written) = each(
    ("o.head.csv", "none"),
    ("o.tail.csv", "o.head.csv"),
    ("o.csv", "o.head.csv and o.tail.csv"),
  )

  io.make_folders("./{folder}")
  message = export_types()
  expect message.starts_with("{folder}: ") and message.ends_with(". Files written: {written}.")
  for name in ["o.head.csv", "o.tail.csv", "o.csv"] {
    expect storage.exists(name) == (name == folder or written.contains(name))
  }
}

test "one type's rows never replace another's through a link" {
  file_details.make_symlink("o.csv", "o.tail.csv")
  same = "o.tail.csv and o.csv are the same file"
  if each(true, false) {
    io.save("o.csv", "old")
    expect export_types() == same and io.read("o.csv") == "old" and not io.exists("o.head.csv")
  } else {
    expect export_types() == "{same}. Files written: o.head.csv and o.tail.csv."
  }
}

test "an export warns of an encoding problem in any type's file" {
  expect export_types(concat(["H20240131ACM", [0xc9], "\n"])).ends_with("the copy isn't all UTF-8.")
  expect export_types("H1é", row_length: 3).contains("The row length cuts a character in two")
}

// Mostly unnamed filler, which is guessed or chosen. A name may take another field's default.
fn drawn_layout(edit rng: Rng) -> Layout {
  var fields = List<Field>()
  for at in 0..rng.between(1, 5) {
    fields.push(Field {
      end: (fields.last()?.end else 0) + rng.between(1, 3),
      name: if rng.chance(0.2) { "field_{at + 2}" } else { "" },
      kind: if rng.chance(0.2) { :text } else { :filler },
      is_overridden: rng.chance(0.5),
    })
  }

  layout_of(fields)
}

// A few rows of any type and length, which are mostly blank.
fn drawn_rows(edit rng: Rng) -> Text {
  var rows = ""
  for _ in 0..rng.between(1, 5) {
    rows.add(["H", "T", " ", ""][rng.below(4)])
    for _ in 0..rng.below(12) {
      rows.add(if rng.chance(0.85) { " " } else { ["X", "\t", "東"][rng.below(3)] })
    }

    rows.add("\n")
  }

  rows
}

// The columns of an exported file that are unnamed filler, and in which a reader finds something.
fn filler_found_in(file: Str, layout: Layout) -> List<Text> {
  records = csv.rows(io.read_text("./{file}"), ',')
  var found = List<Text>()
  for at, title in records[0] {
    field = layout.fields.get(layout.names().find(title) else continue) else continue
    if field.kind is :filler and field.name == "" and records[1..].any(row => row[at] != "") {
      found.push(title)
    }
  }

  found
}

test "an export tells of just the filler that has something in the files that it wrote" (
  seed: u64,
  unit: Unit,
) {
  var rng = random.new(seed)
  types = copy pay_schema().types[..rng.below(3)]
  schema = Schema.of(types, List.filled_by(types.size + 1, _ => drawn_layout(edit rng)))
  rows = drawn_rows(edit rng)
  files = types.map(made => "o.{made.name}.csv") + ["o.csv"]

  // A folder in a file's place stops the export there.
  written = if rng.chance(0.3) { rng.below(files.size) } else { files.size }
  if files.get(written) is some(blocked) { io.make_folders("./{blocked}") }

  io.save("rows", rows)
  (opened, _, _hold) = open("rows", Choices {})
  book = Book.new(Sheet.new(copy rows.bytes, unit), schema)
  message = opened.export(book, "o.csv", :assumed) catch Failure(failure) { failure.message }

  var kept = List<Text>()
  for index, file in files[..written] {
    of_type = if types.is_empty() { "" } else { " in {schema.name(index)}" }
    kept += filler_found_in(file, schema.layouts[index]).map(name => name + of_type)
  }

  if kept.size > 3 { kept = kept[..3] + ["{kept.size - 3} more"] }
  (_, after) = message.cut_text(" Kept filler that isn't blank: ")
  told = after.map(rest => rest.cut('.').0.replace(" and ", ", "))
  expect told == if kept.is_empty() { none } else { kept.join(", ") }
}
