import ./testing/fixtures { pay_schema }

const example = """
  \{"unit": "bytes", "allows_short_rows": true, "fields": [
    \{"name": "zip", "start": 1, "width": 5, "type": "code", "type_overridden": true},
    \{"start": 6, "width": 8, "type": "yyyymmdd"}]}
  """

fn complaint(from: Str, to: Str, text: Str = example) -> Text {
  _ = decode(text.replace(from, to)) catch e { return e.reason }
  "accepted"
}

test "a file that was written by hand is read" {
  saved = decode(example)
  [layout] = saved.schema.layouts else panic("there's only other")
  expect saved.unit == :bytes and saved.row_length is none and layout.allows_short_rows
  expect layout.fields == [
    Field { end: 5, name: "zip", kind: :code, is_overridden: true },
    Field { end: 13, kind: :yyyymmdd },
  ]
}

test "a damaged layout is refused, with the reason" {
  expect complaint(`"start": 6`, `"start": 7`) == "field 2 should start at column 6"
  expect complaint(`{"start"`, `{"name": "zip", "start"`) == "two fields are named zip"
  expect complaint(`"width": 8`, `"width": 0`).contains("each needs a width")
  expect complaint(`"width": 8`, `"width": 72057594037927935`) == "field 2 is too wide"
  expect complaint("yyyymmdd", "money").contains("fields[1].type")
  expect complaint(`"name"`, `"nmae"`).contains("nmae")
}

test "a layout comes back as it was saved" (
  drawn: List<(u8, Text, Kind, Bool)>,
  allows_short_rows: Bool,
  unit: Unit?,
  row_length: RowLength?,
  has_types: Bool,
) {
  var layout = fixtures.layout_of([Field { end: 1 }], allows_short_rows)
  for index, (width, name, kind, is_overridden) in drawn {
    layout.add_boundary(layout.width() + 1 + width)
    layout.set_kind(index, kind, is_overridden)
    if not layout.fields.any(field => field.name == name) { layout.rename(index, name) }
  }

  var kept = if has_types { pay_schema() } else { Schema.only_other(layout) }
  kept.set_layout(0, layout)
  saved = Saved { schema: kept, unit, row_length }
  expect decode(encode(saved)) == saved
}

const with_types = """
  \{"allows_short_rows": false, "fields": [\{"start": 1, "width": 9, "type": "text"}],
   "record_types": [
    \{"name": "head", "start": 2, "width": 3, "marker": "H 1", "allows_short_rows": true,
     "fields": [\{"start": 1, "width": 4, "type": "code"}]},
    \{"name": "tail", "start": 1, "width": 1, "marker": "T", "allows_short_rows": false,
     "fields": [\{"start": 1, "width": 7, "type": "text"}]}]}
  """

test "record types are read in order, and the top-level fields are other's" {
  kept = decode(with_types).schema
  expect kept.types.map(made => made.name) == ["head", "tail"]
  expect kept.types[0].marker == Marker { start: 1, end: 4, value: "H 1" }
  expect kept.layouts.map(layout => (layout.width(), layout.allows_short_rows))
    == [(4, true), (7, false), (9, false)]
}

test "a bad name, marker or columns makes a layout invalid" {
  (from, to, fault) = each(
    (`"head"`, `"../x"`, Fault.bad_name),
    (`"head"`, `"Other"`, Fault.name_taken),
    (`"H 1"`, `" "`, Fault.blank_marker),
    (`"H 1"`, `"é"`, Fault.odd_marker),
    (`"H 1"`, `"H "`, Fault.unmatchable),
    (`"H 1"`, `"HEAD"`, Fault.unmatchable),
    (`"start": 2`, `"start": 0`, Fault.bad_columns),
    (`"width": 3`, `"width": 0`, Fault.bad_columns),
    (`"width": 3`, `"width": 72057594037927936`, Fault.bad_columns),
  )

  expect complaint(from, to, with_types) == "in record type 1, {fault.reason}"
  expect complaint(`"tail"`, `"HEAD"`, with_types) == "in record type 2, {Fault.name_taken.reason}"
  expect complaint(`"width": 7`, `"width": 0`, with_types).starts_with("in record type 2, it needs")
}

test "with only other, the file is as it was before there were record types" {
  expect encode(decode(example.replace(`true, "fields"`, `true, "record_types": [], "fields"`)))
    == """
      \{
        "unit": "bytes",
        "allows_short_rows": true,
        "fields": [
          \{
            "name": "zip",
            "start": 1,
            "width": 5,
            "type": "code",
            "type_overridden": true
          },
          \{
            "name": "",
            "start": 6,
            "width": 8,
            "type": "yyyymmdd",
            "type_overridden": false
          }
        ]
      }

      """
}
