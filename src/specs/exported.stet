// What an export should hold, for claims to use. None of this is built into the program.
import ../export { Delimiter }
import ../layout { Layout }
import ../sheet { Sheet }
import ./row_columns

// The names, and then each row's values, in the columns that are kept.
// With a `number_name`, each row starts with its number in the file.
pub spec fn records(sheet: Sheet, layout: Layout, names: [Text], number_name: Text?) -> [[[u8]]] {
  kept = should_keep(sheet, layout, number_name is not none)
  [as_values(number_name) + only(names.first_items(kept.size).map(name => name.bytes), kept)]
    + range_list(0, sheet.row_count()).map(row => {
      number_of(sheet, row, number_name)
        + only(values_of(sheet.line_or_empty(row), sheet, layout, kept.size), kept)
    })
}

// The same, with nothing left out.
pub spec fn whole_records(
  sheet: Sheet,
  layout: Layout,
  names: [Text],
  number_name: Text?,
) -> [[[u8]]] {
  count = layout.fields.size + Int(has_long_row(sheet, layout))
  [as_values(number_name) + names.first_items(count).map(name => name.bytes)]
    + range_list(0, sheet.row_count()).map(row => {
      number_of(sheet, row, number_name) + values_of(sheet.line_or_empty(row), sheet, layout, count)
    })
}

// Whether each field, and then any overflow, should have a column. A file needs at least one.
pub spec fn should_keep(sheet: Sheet, layout: Layout, is_numbered: Bool) -> [Bool] {
  count = layout.fields.size + Int(has_long_row(sheet, layout))
  would_be_bare = not is_numbered and every index in 0..count { is_unused(sheet, layout, index) }
  range_list(0, count)
    .map(index => not is_unused(sheet, layout, index) or (would_be_bare and index == 0))
}

// Whether this is a filler field that has no name, and nothing in any row.
pub spec fn is_unused(sheet: Sheet, layout: Layout, index: Int) -> Bool {
  is_unused_before(sheet, layout, index, sheet.row_count())
}

pub spec fn is_unused_before(sheet: Sheet, layout: Layout, index: Int, end_row: Int) -> Bool {
  layout.fields.get(index) is some(field)
    and field.kind is :filler
    and field.name.is_empty()
    and every row in 0..end_row {
      value_of(sheet.line_or_empty(row), sheet, layout, index).is_empty()
    }
}

// Whether this is a filler field that has no name, and something in some row.
spec fn is_used_filler(sheet: Sheet, layout: Layout, index: Int) -> Bool {
  layout.fields.get(index) is some(field)
    and field.kind is :filler
    and field.name.is_empty()
    and not is_unused(sheet, layout, index)
}

// Whether these are the indexes of all such fields, in order, and of no others.
pub spec fn is_all_used_filler(indexes: [Size], sheet: Sheet, layout: Layout) -> Bool {
  (every index in 0..layout.fields.size {
    not is_used_filler(sheet, layout, index) or indexes.has(index)
  })
    and (every index in indexes { is_used_filler(sheet, layout, index) })
    and every at in 1..indexes.size { indexes[at - 1] < indexes[at] }
}

// The values that are kept, in order.
pub spec fn only(values: [[u8]], kept: [Bool]) -> [[u8]] {
  claim if values.size <= kept.size { result.size == kept[..values.size].count(is_kept => is_kept) }
  claim if every index in 0..values.size { kept.get(index) == true } { result == values }

  last = values.last() else return []
  before = only(values[..values.size - 1], kept)
  if kept.get(values.size - 1) == true { before + [last] } else { before }
}

pub spec fn as_values(text: Text?) -> [[u8]] {
  if text is some(value) { [value.bytes] } else { [] }
}

pub spec fn number_of(sheet: Sheet, row: Int, number_name: Text?) -> [[u8]] {
  if number_name is none { [] } else { [signed_decimal((sheet.origins.get(row) else 0) + 1)] }
}

spec fn has_long_row(sheet: Sheet, layout: Layout) -> Bool {
  any row in 0..sheet.row_count() { sheet.cells_or_empty(row).size > layout.width() }
}

pub spec fn values_of(line: [u8], sheet: Sheet, layout: Layout, count: Int) -> [[u8]] {
  range_list(0, count).map(index => value_of(line, sheet, layout, index))
}

// A value is all that the row has in its field's columns, but for the spaces at its two ends.
spec fn value_of(line: [u8], sheet: Sheet, layout: Layout, index: Int) -> [u8] {
  edges = [0]
    + layout.fields.map(field => row_columns.offset(line, field.end, sheet.unit, sheet.is_utf8))
    + [line.size]
  unpadded(line, edges.get(index) else 0, edges.get(index + 1) else 0)
}

spec fn unpadded(line: [u8], start: Int, end: Int) -> [u8] {
  if 0 <= start <= end <= line.size { line[start..end].trim_chars(" ") } else { [] }
}

// The values between these offsets and the line's two ends.
pub spec fn cut_at(line: [u8], cuts: [Size]) -> [[u8]] {
  range_list(0, cuts.size + 1)
    .map(index => unpadded(line, cuts.get(index - 1) else 0, cuts.get(index) else line.size))
}

// What's left of a text without the spaces, quotes and delimiters that an export may add or remove.
pub spec fn content(text: [u8], delimiter: Delimiter) -> [u8] {
  text.filter(byte => byte != ' ' and byte != '"' and byte != delimiter.byte)
}

pub spec fn values_content(values: [[u8]], delimiter: Delimiter) -> [u8] {
  values.flat_map(value => content(value, delimiter))
}

// The content of the sheet's first rows, with any number before each and a line break after.
pub spec fn rows_content(
  sheet: Sheet,
  count: Size,
  delimiter: Delimiter,
  number_name: Text?,
) -> [u8] {
  if count == 0 { return [] }
  rows_content(sheet, count - 1, delimiter, number_name)
    + content(number_of(sheet, count - 1, number_name).first() else [], delimiter)
    + content(sheet.line_or_empty(count - 1), delimiter)
    + ['\n']
}

pub proof fn no_value_is_left_out(sheet: Sheet, layout: Layout, is_numbered: Bool, row: Int) {
  require 0 <= row < sheet.row_count()

  spec kept = should_keep(sheet, layout, is_numbered)
  claim every index, is_kept in kept {
    is_kept or values_of(sheet.line_or_empty(row), sheet, layout, kept.size)[index].is_empty()
  }
}

pub proof fn filler_is_all_that_differs(
  sheet: Sheet,
  layout: Layout,
  names: [Text],
  number_name: Text?,
) {
  require names.size == layout.fields.size + 1

  spec kept = should_keep(sheet, layout, number_name is not none)
  spec actual = records(sheet, layout, names, number_name)
  spec whole = whole_records(sheet, layout, names, number_name)
  claim whole[0].size - actual[0].size == kept.count(is_kept => not is_kept)
  claim if every field in layout.fields { field.kind is not :filler or not field.name.is_empty() } {
    actual == whole
  }

  if every field in layout.fields { field.kind is not :filler or not field.name.is_empty() } {
    prove every index in 0..kept.size { kept.get(index) == true }
  }
}

pub proof fn padding_has_no_content(padded: [u8], delimiter: Delimiter) {
  claim content(padded.trim_chars(" "), delimiter) == content(padded, delimiter)

  trimmed = padded.trim_end_chars(" ")
  start = trimmed.size - trimmed.trim_start_chars(" ").size
  prove content(padded[..start], delimiter) == []
  prove content(padded[trimmed.size..], delimiter) == []
}
