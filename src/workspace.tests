import json
import system { FakeDisk }

with Fs, Disk, FileInfo, FileControl = FakeDisk.new()

// The name in a file's last row, where the others are plain.
type Name = plain | latin_1 | padded_by_bytes | padded_by_characters | in_both_encodings

// One run of the editor, which ends by saving the layout as L.
data Session { name: Name, has_byte_order_mark: Bool, unit: Unit?, is_fresh: Bool }

type Sessions = List<Session> where it.size <= 8

fn Session.file(self) -> List<u8> {
  name = match @name {
    :plain => copy "ZOE   ".bytes
    :latin_1 => concat(["ZO", [0xcb], "   "])
    :padded_by_bytes => copy "ZOË  ".bytes
    :padded_by_characters => copy "ZOË   ".bytes
    :in_both_encodings => concat(["ZOË", [0xcb], " "])
  }

  concat([if @has_byte_order_mark { "\u{feff}" } else { "" }, "ANN   12\nBOB   34\n", name, "56\n"])
}

test "a layout only ever imposes a unit that was given, or used where it made a difference" (
  sessions: Sessions,
) {
  var settled: Unit? = none
  for session in sessions {
    io.save("rows", session.file())
    (_, alone, _) = open("rows", Choices { ignores_saved_layout: true })
    choices = Choices {
      layout_name: "L",
      ignores_saved_layout: session.is_fresh,
      unit: session.unit,
    }

    (opened, book, _hold) = open("rows", choices)
    settled = session.unit else if session.is_fresh { none } else { settled }
    expect book.file.unit == (settled else alone.file.unit)

    var editing = copy opened
    _ = editing.save_layout(book, "L", consent: :given)
    if session.name is not (:plain | :latin_1) { settled = book.file.unit }
    expect json.parse(io.read("L")).at("unit").opt_text() == settled?.name
  }
}
