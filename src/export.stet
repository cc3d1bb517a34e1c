// Makes the delimited copy. Values are never parsed or converted, whatever their fields' types, so
// leading zeros and broken values come through as they are.
import ./kinds
import ./layout { Field, Layout }
import ./schema { RecordType }
import ./sheet { Sheet }
import ./specs/csv_text
import ./specs/row_columns

pub table Delimiter | byte: u8 {
  comma             | ','
  tab               | '\t'
  pipe              | '|'
}

pub fn Delimiter.for_file(name: Str) -> Delimiter {
  lower = name.lower_ascii()
  if lower.ends_with(".tsv") { :tab } else if lower.ends_with(".psv") { :pipe } else { :comma }
}

// Returns each type's file, and then `other`'s, or none if the name has no extension to put a
// type's name before.
pub fn file_names(types: [RecordType], name: Str) -> List<Text>? {
  claim if result is some(files) { files.size == types.size + 1 and files[types.size] == name }

  if types.is_empty() { return [name] }
  (stem, after_dot) = name.cut_last('.')
  extension = try after_dot
  if extension.lower_ascii() is not ("csv" | "tsv" | "psv") { return none }
  types.map(made => "{stem}.{made.name}.{extension}") + [Text(name)]
}

// What an export should hold: the names, and then each row's values, in the columns that are kept.
// With a `number_name`, each row starts with its number in the file.
pub spec fn records(sheet: Sheet, layout: Layout, names: [Text], number_name: Text?) -> [[[u8]]] {
  kept = should_keep(sheet, layout, number_name is not none)
  [as_values(number_name) + only(names.first_items(kept.size).map(name => name.bytes), kept)]
    + range_list(0, sheet.row_count()).map(row => {
      number_of(sheet, row, number_name)
        + only(values_of(sheet.line_or_empty(row), sheet, layout, kept.size), kept)
    })
}

// The same, with nothing left out.
spec fn whole_records(sheet: Sheet, layout: Layout, names: [Text], number_name: Text?) -> [[[u8]]] {
  count = layout.fields.size + Int(has_long_row(sheet, layout))
  [as_values(number_name) + names.first_items(count).map(name => name.bytes)]
    + range_list(0, sheet.row_count()).map(row => {
      number_of(sheet, row, number_name) + values_of(sheet.line_or_empty(row), sheet, layout, count)
    })
}

// Whether each field, and then any overflow, should have a column. A file needs at least one.
spec fn should_keep(sheet: Sheet, layout: Layout, is_numbered: Bool) -> [Bool] {
  count = layout.fields.size + Int(has_long_row(sheet, layout))
  would_be_bare = not is_numbered and every index in 0..count { is_unused(sheet, layout, index) }
  range_list(0, count)
    .map(index => not is_unused(sheet, layout, index) or (would_be_bare and index == 0))
}

// Whether this is a filler field that has no name, and nothing in any row.
spec fn is_unused(sheet: Sheet, layout: Layout, index: Int) -> Bool {
  is_unused_before(sheet, layout, index, sheet.row_count())
}

spec fn is_unused_before(sheet: Sheet, layout: Layout, index: Int, end_row: Int) -> Bool {
  layout.fields.get(index) is some(field)
    and field.kind is :filler
    and field.name.is_empty()
    and every row in 0..end_row {
      value_of(sheet.line_or_empty(row), sheet, layout, index).is_empty()
    }
}

// Whether this is a filler field that has no name, and something in some row.
spec fn is_used_filler(sheet: Sheet, layout: Layout, index: Int) -> Bool {
  layout.fields.get(index) is some(field)
    and field.kind is :filler
    and field.name.is_empty()
    and not is_unused(sheet, layout, index)
}

// The values that are kept, in order.
spec fn only(values: [[u8]], kept: [Bool]) -> [[u8]] {
  claim if values.size <= kept.size { result.size == kept[..values.size].count(is_kept => is_kept) }
  claim if every index in 0..values.size { kept.get(index) == true } { result == values }

  last = values.last() else return []
  before = only(values[..values.size - 1], kept)
  if kept.get(values.size - 1) == true { before + [last] } else { before }
}

spec fn as_values(text: Text?) -> [[u8]] {
  if text is some(value) { [value.bytes] } else { [] }
}

spec fn number_of(sheet: Sheet, row: Int, number_name: Text?) -> [[u8]] {
  if number_name is none { [] } else { [signed_decimal((sheet.origins.get(row) else 0) + 1)] }
}

spec fn has_long_row(sheet: Sheet, layout: Layout) -> Bool {
  any row in 0..sheet.row_count() { sheet.cells_or_empty(row).size > layout.width() }
}

spec fn values_of(line: [u8], sheet: Sheet, layout: Layout, count: Int) -> [[u8]] {
  range_list(0, count).map(index => value_of(line, sheet, layout, index))
}

// A value is all that the row has in its field's columns, but for the spaces at its two ends.
spec fn value_of(line: [u8], sheet: Sheet, layout: Layout, index: Int) -> [u8] {
  edges = [0]
    + layout.fields.map(field => row_columns.offset(line, field.end, sheet.unit, sheet.is_utf8))
    + [line.size]
  unpadded(line, edges.get(index) else 0, edges.get(index + 1) else 0)
}

spec fn unpadded(line: [u8], start: Int, end: Int) -> [u8] {
  if 0 <= start <= end <= line.size { line[start..end].trim_chars(" ") } else { [] }
}

// The values between these offsets and the line's two ends.
spec fn cut_at(line: [u8], cuts: [Size]) -> [[u8]] {
  range_list(0, cuts.size + 1)
    .map(index => unpadded(line, cuts.get(index - 1) else 0, cuts.get(index) else line.size))
}

// What's left of a text without the spaces, quotes and delimiters that an export may add or remove.
spec fn content(text: [u8], delimiter: Delimiter) -> [u8] {
  text.filter(byte => byte != ' ' and byte != '"' and byte != delimiter.byte)
}

// The content of the sheet's first rows, with any number before each and a line break after.
spec fn rows_content(sheet: Sheet, count: Size, delimiter: Delimiter, number_name: Text?) -> [u8] {
  if count == 0 { return [] }
  rows_content(sheet, count - 1, delimiter, number_name)
    + content(number_of(sheet, count - 1, number_name).first() else [], delimiter)
    + content(sheet.line_or_empty(count - 1), delimiter)
    + ['\n']
}

pub data Delimited {
  bytes: List<u8>,
  // How many filler fields have no column.
  left_out: Size,
  // The indexes of the unnamed filler fields that have a column because they aren't blank.
  kept_filler: List<Size>,
}

// With a `number_name`, a first column of that name has each row's number in the file.
pub fn delimited(
  sheet: Sheet,
  layout: Layout,
  delimiter: Delimiter,
  number_name: Text? = none,
) -> Delimited {
  // A reader gets back every row, in order, with each value whole and in its own column.
  claim if layout.names() returns names {
    csv_text.read(result.bytes, delimiter.byte) == records(sheet, layout, names, number_name)
      and result.bytes == csv_text.write(records(sheet, layout, names, number_name), delimiter.byte)
  }

  // Wherever the columns are, no byte is lost that isn't a space, a quote or the delimiter.
  claim if layout.names() returns names {
    first = records(sheet, layout, names, number_name)[0]
    content(result.bytes, delimiter)
      == content(csv_text.write_record(first, delimiter.byte), delimiter)
        + rows_content(sheet, sheet.row_count(), delimiter, number_name)
  }

  // Without unnamed filler, every field has its column.
  claim if layout.names() returns names
      and every field in layout.fields { field.kind is not :filler or not field.name.is_empty() } {
    result.bytes == csv_text.write(whole_records(sheet, layout, names, number_name), delimiter.byte)
  }

  // The count is of the columns that a reader won't find.
  claim if layout.names() returns names {
    result.left_out
      == whole_records(sheet, layout, names, number_name)[0].size
        - records(sheet, layout, names, number_name)[0].size
  }

  // All the filler that's kept for what's in it is reported, in order, and nothing else is.
  claim every index in 0..layout.fields.size {
    not is_used_filler(sheet, layout, index) or result.kept_filler.has(index)
  }

  claim every index in result.kept_filler { is_used_filler(sheet, layout, index) }
  claim every at in 1..result.kept_filler.size {
    result.kept_filler[at - 1] < result.kept_filler[at]
  }

  in_use = fields_in_use(sheet, layout)
  kept = kept_columns(sheet, layout, in_use, is_numbered: number_name is not none)
  cuts = List.filled_by(kept.size - 1, index => layout.fields[index].end)
  titles = layout.names()
  var out = header(titles, kept, delimiter, number_name)
  spec heading = out
  spec expected = records(sheet, layout, titles, number_name)
  prove heading == csv_text.write_record(expected[0], delimiter.byte)
  for row in 0..sheet.row_count() {
    invariant out == csv_text.write(expected[..row + 1], delimiter.byte)
    invariant content(out, delimiter)
      == content(heading, delimiter) + rows_content(sheet, row, delimiter, number_name)

    offsets = sheet.offsets(row, cuts)
    number: Text? = if number_name is none { none } else { "{sheet.origins[row] + 1}" }
    spec values = values_of(sheet.line_or_empty(row), sheet, layout, kept.size)
    prove as_values(number) == number_of(sheet, row, number_name)
    prove cut_at(sheet.line(row), offsets) == values
    prove as_values(number) + only(values, kept) == expected[row + 1]
    proof no_value_is_left_out(sheet, layout, number_name is not none, row)
    proof csv_text.writes_next(expected, row + 1, delimiter.byte)
    add_record(edit out, number, sheet.line(row), offsets, kept, delimiter)
  }

  proof filler_is_all_that_differs(sheet, layout, titles, number_name)
  prove out == csv_text.write(expected, delimiter.byte)
  proof csv_text.reads_back(expected, delimiter.byte)
  Delimited {
    bytes: out,
    left_out: kept.count(is_kept => not is_kept),
    kept_filler: filler_in_use(layout, in_use),
  }
}

proof fn no_value_is_left_out(sheet: Sheet, layout: Layout, is_numbered: Bool, row: Int) {
  require 0 <= row < sheet.row_count()

  spec kept = should_keep(sheet, layout, is_numbered)
  claim every index, is_kept in kept {
    is_kept or values_of(sheet.line_or_empty(row), sheet, layout, kept.size)[index].is_empty()
  }
}

proof fn filler_is_all_that_differs(
  sheet: Sheet,
  layout: Layout,
  names: [Text],
  number_name: Text?,
) {
  require names.size == layout.fields.size + 1

  spec kept = should_keep(sheet, layout, number_name is not none)
  spec actual = records(sheet, layout, names, number_name)
  spec whole = whole_records(sheet, layout, names, number_name)
  claim whole[0].size - actual[0].size == kept.count(is_kept => not is_kept)
  claim if every field in layout.fields { field.kind is not :filler or not field.name.is_empty() } {
    actual == whole
  }

  if every field in layout.fields { field.kind is not :filler or not field.name.is_empty() } {
    prove every index in 0..kept.size { kept.get(index) == true }
  }
}

// Says whether each field gets a column. The overflow comes last, and only if some row has any.
fn kept_columns(sheet: Sheet, layout: Layout, in_use: [Bool], is_numbered: Bool) -> List<Bool> {
  proved require in_use.size == layout.fields.size
  proved require every index, is_used in in_use { is_used != is_unused(sheet, layout, index) }
  claim result == should_keep(sheet, layout, is_numbered)
  claim is_numbered or result.has(true)

  var kept = copy in_use
  if sheet.widest > layout.width() { kept.push(true) }

  // With no column at all, a reader would find no rows.
  if not is_numbered and not kept.has(true) { kept[0] = true }
  kept
}

fn is_unnamed_filler(field: Field) -> Bool { field.kind is :filler and field.name.is_empty() }

fn filler_in_use(layout: Layout, in_use: [Bool]) -> List<Size> {
  var indexes = List<Size>()
  for index, field in layout.fields {
    if in_use[index] and is_unnamed_filler(field) { indexes.push(index) }
  }

  indexes
}

// Filler with something in it is in use, since leaving it out would shorten a row. The tallies
// can't say, as they count the end of a character that's exported with the field before.
fn fields_in_use(sheet: Sheet, layout: Layout) -> List<Bool> {
  claim result.size == layout.fields.size
  claim every index, is_used in result { is_used != is_unused(sheet, layout, index) }

  var in_use = layout.fields.map(field => not is_unnamed_filler(field))
  if not in_use.has(false) { return in_use }

  ends = layout.fields.map(field => field.end)
  for row in 0..sheet.row_count() {
    invariant every at, is_used in in_use { is_used != is_unused_before(sheet, layout, at, row) }

    (line, offsets) = (sheet.line(row), sheet.offsets(row, ends))
    for index, end in offsets {
      invariant every at, is_used in in_use {
        is_used != is_unused_before(sheet, layout, at, row + Int(at < index))
      }

      if in_use[index] { continue }
      start = if index == 0 { 0 } else { offsets[index - 1] }
      in_use[index] = not kinds.without_padding(line[start..end]).is_empty()
    }
  }

  in_use
}

fn header(names: [Text], kept: [Bool], delimiter: Delimiter, number_name: Text?) -> List<u8> {
  proved require number_name is not none or kept.has(true)
  claim result == csv_text.write_record(
    as_values(number_name) + only(names.first_items(kept.size).map(name => name.bytes), kept),
    delimiter.byte,
  )

  var out = List<u8>()
  if number_name is some(name) {
    add_value(edit out, name, delimiter)
    out.push(delimiter.byte)
  }

  spec titles = names.first_items(kept.size).map(name => name.bytes)
  for index, name in names[..kept.size] {
    invariant out == csv_text.write_leading(
      as_values(number_name) + only(titles[..index], kept),
      delimiter.byte,
    )

    prove titles[..index + 1][..index] == titles[..index]
    if not kept[index] { continue }
    add_value(edit out, name, delimiter)
    out.push(delimiter.byte)
  }

  prove titles[..kept.size] == titles
  proof csv_text.record_from_leading(as_values(number_name) + only(titles, kept), delimiter.byte)
  end_record(edit out, 0, delimiter)
  out
}

// Cuts the line at these offsets. The last value is all that remains, so none can be left over.
fn add_record(
  edit out: List<u8>,
  number: Text?,
  line: [u8],
  cuts: [Size],
  kept: [Bool],
  delimiter: Delimiter,
) {
  proved require kept.size == cuts.size + 1 and (number is not none or kept.has(true))
  proved require every index, is_kept in kept { is_kept or cut_at(line, cuts)[index].is_empty() }
  claim out
    == old out
      + csv_text.write_record(as_values(number) + only(cut_at(line, cuts), kept), delimiter.byte)
  claim content(out, delimiter)
    == content(old out, delimiter)
      + content(as_values(number).first() else [], delimiter)
      + content(line, delimiter)
      + ['\n']

  record_start = out.size
  if number is some(digits) {
    add_value(edit out, digits, delimiter)
    out.push(delimiter.byte)
  }

  var start: Size = 0
  spec values = cut_at(line, cuts)
  spec numbered = out
  prove numbered == old out + csv_text.write_leading(as_values(number), delimiter.byte)
  prove content(numbered, delimiter)
    == content(old out, delimiter) + content(as_values(number).first() else [], delimiter)
  for index, is_kept in kept {
    invariant start <= line.size
    invariant start == if index == kept.size { line.size } else { cuts.get(index - 1) else 0 }
    invariant out == numbered + csv_text.write_leading(only(values[..index], kept), delimiter.byte)
    invariant content(out, delimiter)
      == content(numbered, delimiter) + content(line[..start], delimiter)

    end = cuts.get(index) else line.size
    cell = line[start..end]
    if is_kept {
      add_cell(edit out, cell, delimiter)
      out.push(delimiter.byte)
    }

    proof padding_has_no_content(cell, delimiter)
    prove line[..end] == line[..start] + cell
    prove values[..index + 1] == values[..index] + [cell.trim_chars(" ")]
    start = end
  }

  spec record = as_values(number) + only(values, kept)
  prove values[..kept.size] == values and line[..start] == line
  prove out == old out + csv_text.write_leading(record, delimiter.byte)
  proof csv_text.record_from_leading(record, delimiter.byte)
  end_record(edit out, record_start, delimiter)
}

// Puts a line break in place of the delimiter after a record's last value.
fn end_record(edit out: List<u8>, record_start: Size, delimiter: Delimiter) {
  proved require out.last() == delimiter.byte
  claim content(out, delimiter) == content(old out, delimiter) + ['\n']

  _ = out.pop()

  // Most readers would skip a row that's an empty line.
  if out.size == record_start { out.extend(`""`) }
  out.push('\n')
}

fn add_cell(edit out: List<u8>, padded: [u8], delimiter: Delimiter) {
  claim out == old out + csv_text.write_value(padded.trim_chars(" "), delimiter.byte)
  claim content(out, delimiter) == content(old out, delimiter) + content(padded, delimiter)

  value = kinds.without_padding(padded)
  proof padding_has_no_content(padded, delimiter)
  add_value(edit out, value, delimiter)
}

proof fn padding_has_no_content(padded: [u8], delimiter: Delimiter) {
  claim content(padded.trim_chars(" "), delimiter) == content(padded, delimiter)

  trimmed = padded.trim_end_chars(" ")
  start = trimmed.size - trimmed.trim_start_chars(" ").size
  prove content(padded[..start], delimiter) == []
  prove content(padded[trimmed.size..], delimiter) == []
}

// Quotes as RFC 4180 says. The csv package takes only UTF-8, and an old file may be in any
// encoding.
fn add_value(edit out: List<u8>, value: [u8], delimiter: Delimiter) {
  claim out == old out + csv_text.write_value(value, delimiter.byte)
  claim content(out, delimiter) == content(old out, delimiter) + content(value, delimiter)

  if not value.any(byte => byte == delimiter.byte or byte is '"' | '\r' | '\n') {
    return out.extend(value)
  }

  out.push('"')
  for at, byte in value {
    invariant out == old out + ['"'] + csv_text.doubled(value[..at])
    invariant content(out, delimiter)
      == content(old out, delimiter) + content(value[..at], delimiter)

    if byte == '"' { out.push('"') }
    out.push(byte)
  }

  out.push('"')
}
