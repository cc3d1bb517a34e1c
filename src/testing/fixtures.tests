// Layouts and rows that several files of tests use.
import ../book { Book }
import ../layout { Field, Layout }
import ../schema { Marker, RecordType, Schema }

pub fn layout_of(fields: [Field], allows_short_rows: Bool = false) -> Layout {
  Layout.of(copy fields, allows_short_rows) else panic("the fields are in order")
}

// Its fields are unnamed integers.
pub fn layout_ending_at(ends: [Size]) -> Layout {
  layout_of(ends.map(end => Field { end, kind: :integer }))
}

pub fn ends_of(layout: Layout) -> List<Size> { layout.fields.map(field => field.end) }

// Makes a record type of the rows that have what this one has in these columns.
pub fn mark(edit book: Book, row: Size, columns: Str, name: Str) {
  marker = Marker.in_row(book.file.value.cells(row), columns)
  book.add_type(row, RecordType { name, marker })
}

// It opens with the fields 1-5 and 6-9.
pub const two_parts = "0017 BOLT\n0342 NUTS\n"

// A header, details and a trailer, which `pay_schema` fits.
pub const pay_rows = """
  H20240131ACME
  D000017SMITH     20240105
  D000342JONES     20240230
  D001200LEE       20240117
  D004410BROWN     20240122
  T000004

  """

// A later file, which has no header.
pub const next_pay_rows = """
  D000017SMITH     20240105
  T00000X

  D000342JONES     20240230
  T000002 END

  """

pub fn pay_schema() -> Schema {
  Schema.of(
    [
      RecordType { name: "head", marker: Marker { start: 0, end: 1, value: "H" } },
      RecordType { name: "tail", marker: Marker { start: 0, end: 1, value: "T" } },
    ],
    [
      layout_of([
        Field { end: 1, name: "kind" },
        Field { end: 9, name: "day", kind: :yyyymmdd },
        Field { end: 13, name: "firm" },
      ]),
      layout_of([Field { end: 1, name: "kind" }, Field { end: 7, name: "count", kind: :code }]),
      layout_of([
        Field { end: 1, name: "kind" },
        Field { end: 7, name: "id", kind: :code },
        Field { end: 17, name: "name" },
        Field { end: 25, name: "paid", kind: :yyyymmdd },
      ]),
    ],
  )
}
