// A file with a header, details and a trailer, and a schema that fits it, for other tests to use.
import ./kinds { Kind }
import ./layout { Field, Layout }
import ./schema { Marker, RecordType, Schema }

pub const rows = """
  H20240131ACME
  D000017SMITH     20240105
  D000342JONES     20240230
  D001200LEE       20240117
  D004410BROWN     20240122
  T000004

  """

// A later file, which has no header.
pub const next_rows = """
  D000017SMITH     20240105
  T00000X

  D000342JONES     20240230
  T000002 END

  """

fn layout_of(fields: [(Str, Size, Kind)]) -> Layout {
  Layout.of(fields.map(((name, end, kind)) => Field { name, end, kind }))
    else panic("they're in order")
}

pub fn types() -> Schema {
  Schema.of(
    [
      RecordType { name: "head", marker: Marker { start: 0, end: 1, value: "H" } },
      RecordType { name: "tail", marker: Marker { start: 0, end: 1, value: "T" } },
    ],
    [
      layout_of([("kind", 1, :text), ("day", 9, :yyyymmdd), ("firm", 13, :text)]),
      layout_of([("kind", 1, :text), ("count", 7, :code)]),
      layout_of([
        ("kind", 1, :text),
        ("id", 7, :code),
        ("name", 17, :text),
        ("paid", 25, :yyyymmdd),
      ]),
    ],
  )
}
