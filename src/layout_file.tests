const example = """
  \{"unit": "bytes", "allows_short_rows": true, "fields": [
    \{"name": "zip", "start": 1, "width": 5, "type": "code", "type_overridden": true},
    \{"start": 6, "width": 8, "type": "yyyymmdd"}]}
  """

fn complaint(from: Str, to: Str) -> Text {
  _ = decode(example.replace(from, to)) catch e { return e.reason }
  "accepted"
}

test "a file that was written by hand is read" {
  saved = decode(example)
  expect saved.unit == :bytes and saved.row_length is none and saved.layout.allows_short_rows
  expect saved.layout.fields == [
    Field { end: 5, name: "zip", kind: :code, is_overridden: true },
    Field { end: 13, kind: :yyyymmdd },
  ]
}

test "a damaged layout is refused, with the reason" {
  expect complaint(`"start": 6`, `"start": 7`) == "field 2 should start at column 6"
  expect complaint(`{"start"`, `{"name": "zip", "start"`) == "two fields are named zip"
  expect complaint(`"width": 8`, `"width": 0`).contains("each needs a width")
  expect complaint(`"width": 8`, `"width": 72057594037927935`) == "field 2 is too wide"
  expect complaint("yyyymmdd", "money").contains("fields[1].type")
  expect complaint(`"name"`, `"nmae"`).contains("nmae")
}

test "a layout comes back as it was saved" (
  drawn: List<(u8, Text, Kind, Bool)>,
  allows_short_rows: Bool,
  unit: Unit?,
  row_length: RowLength?,
) {
  var layout = Layout.of([Field { end: 1 }], allows_short_rows) else panic("it has a field")
  for index, (width, name, kind, is_overridden) in drawn {
    layout.add_boundary(layout.width() + 1 + width)
    layout.set_kind(index, kind, is_overridden)
    if not layout.fields.any(field => field.name == name) { layout.rename(index, name) }
  }

  saved = Saved { layout, unit, row_length }
  expect decode(encode(saved)) == saved
}
