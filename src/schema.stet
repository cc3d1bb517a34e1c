// A file's record types, and the layout of each. Where a function takes or returns a type's index,
// the index after the last type's stands for `other`.
import ./guess
import ./layout { Layout }

// What the rows of a type have in some columns, without its padding.
pub data Marker { start: Size, end: Size, value: Text }

pub data RecordType { name: Text, marker: Marker }

pub type Schema {
  // In the order that they were made.
  pub readonly types: List<RecordType>,
  // One for each type, and then `other`'s.
  pub readonly layouts: List<Layout>,
}
  claim @layouts.size == @types.size + 1
  claim are_allowed(@types)

// Why there can't be such a type.
pub table Fault | reason: Str {
  bad_columns   | "its columns should be like 3 or 1-2, counting from 1"
  blank_marker  | "its marker is blank"
  odd_marker    | "its marker isn't printable ASCII"
  unmatchable   | "its marker is padded, or wider than its columns"
  bad_name      | "its name should be 1 to 20 ASCII letters, digits or underscores"
  name_taken    | "another type has that name, ignoring case"
}

const other_name = "other"
const max_name_size = 20

pub spec fn are_allowed(types: [RecordType]) -> Bool {
  every at, made in types {
    made.marker.fault() is none
      and is_name(made.name)
      and every earlier in 0..at { types[earlier].name.lower_ascii() != made.name.lower_ascii() }
  }
}

// A name goes into a file's name, where it mustn't lead to another folder or another type's file.
pub spec fn is_name(name: Str) -> Bool {
  1 <= name.size <= 20
    and name.lower_ascii() != "other"
    and every byte in name.bytes { byte is 'a'..='z' | 'A'..='Z' | '0'..='9' | '_' }
}

pub fn Schema.of(take types: List<RecordType>, take layouts: List<Layout>) -> Schema {
  proved require layouts.size == types.size + 1 and are_allowed(types)

  Schema { types, layouts }
}

pub fn Schema.only_other(take layout: Layout) -> Schema { Schema { types: [], layouts: [layout] } }

pub fn Schema.name(self, index: Size) -> Text { @types.get(index)?.name else other_name }

pub fn Schema.set_layout(edit self, index: Size, take layout: Layout) { @layouts[index] = layout }

// Takes the columns as the user typed them, and the row as `Sheet.cells` gives it.
pub fn Marker.in_row(cells: [u8], columns: Str) -> Marker {
  claim if succeeds { result.fault() is none and is_marked(cells, result) }

  (first, last) = columns.cut('-')
  (start, end) = (column_number(first) - 1, column_number(last else first))
  value = guess.value_in(cells, start, max(start, end)).utf8() else fail Fault.odd_marker
  marker = Marker { start, end, value }
  if marker.fault() is some(fault) { fail fault }
  marker
}

fn column_number(typed: Str) -> Size {
  claim if succeeds { result >= 1 }

  number = typed.trim().parse_digits(10) else fail Fault.bad_columns
  if number == 0 { fail Fault.bad_columns }
  Size.of(number) else fail Fault.bad_columns
}

pub fn Marker.fault(self) -> Fault? {
  if @start >= @end { return :bad_columns }
  if @value.trim_chars(" ").is_empty() { return :blank_marker }
  if not @value.bytes.all(byte => byte is ' '..='~') { return :odd_marker }
  if @value.trim_chars(" ") != @value or @value.size > @end - @start { :unmatchable } else { none }
}

// Says why this type can't follow the earlier ones, if it can't.
pub fn RecordType.fault(self, earlier: [RecordType]) -> Fault? {
  claim if are_allowed(earlier) { (result is none) == are_allowed(earlier + [self]) }

  if @marker.fault() is some(fault) { return fault }
  is_plain = @name.bytes.all(byte => byte.is_letter() or byte.is_digit() or byte == '_')
  if not is_plain or not 1 <= @name.size <= max_name_size { return :bad_name }

  lower = @name.lower_ascii()
  is_taken = lower == other_name or earlier.any(made => made.name.lower_ascii() == lower)
  if is_taken { :name_taken } else { none }
}

pub spec fn is_marked(cells: [u8], marker: Marker) -> Bool {
  guess.unpadded(cells, marker.start, marker.end) == marker.value.bytes
}

// The earliest type whose marker the row has, or else `other`.
pub spec fn owner(types: [RecordType], cells: [u8]) -> Int {
  claim 0 <= result <= types.size

  types.find_where(made => is_marked(cells, made.marker)) else types.size
}

pub fn type_of(types: [RecordType], cells: [u8]) -> Size {
  claim result == owner(types, cells)

  for index, RecordType { marker, .. } in types {
    if guess.value_in(cells, marker.start, marker.end) == marker.value.bytes { return index }
  }

  types.size
}
