fn made(name: Str, row: Str, columns: Str) -> RecordType {
  RecordType { name, marker: Marker.in_row(row, columns) }
}

test "a marker is the row's value in the columns, without its padding" {
  expect Marker.in_row("H2024", "1") == Marker { start: 0, end: 1, value: "H" }
  expect Marker.in_row("x A B y", " 2 - 6 ") == Marker { start: 1, end: 6, value: "A B" }
  expect Marker.in_row("END", "2-900") == Marker { start: 1, end: 900, value: "ND" }
}

test "columns are one number or a range, from 1" {
  columns =
    each("0", "3-2", "3-1", "x", "", "-1", "1-", "0-2", "1-2-3", "+1", "1-{u64.max_value()}")
  expect Marker.in_row("H20240131ACME", columns) fails :bad_columns
}

test "a marker is printable ASCII, and isn't blank" {
  expect Marker.in_row("H   1", each("2-4", "6", "14-17")) fails :blank_marker
  expect Marker.in_row(each("A\tB", "A\x7f", "Aé"), each("2", "1-3")) fails :odd_marker
}

fn fault_of_name(name: Str) -> Fault? { made(name, "T", "1").fault([made("head", "H", "1")]) }

test fault_of_name {
  "Tail_2"                => none
  "abcdefghijklmnopqrst"  => none
  "abcdefghijklmnopqrstu" => :bad_name
  ""                      => :bad_name
  "a/b"                   => :bad_name
  "a.b"                   => :bad_name
  "é"                     => :bad_name
  "Head"                  => :name_taken
  "OTHER"                 => :name_taken
}

test "a row belongs to the earliest type whose marker is exactly its value" {
  types = [made("first", "AB", "1"), made("second", "XB", "2-3")]
  rows = ["AB", "XB", "XB ", "X B", "XBC", "aC", "X", ""]
  expect rows.map(row => type_of(types, row)) == [0, 1, 1, 1, 2, 2, 2, 2]
}
