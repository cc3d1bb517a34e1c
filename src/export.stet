// Makes the delimited copy. Values are never parsed or converted, whatever their fields' types, so
// leading zeros and broken values come through as they are.
import ./kinds
import ./layout { Layout }
import ./schema { RecordType }
import ./sheet { Sheet }
import ./specs/csv_text
import ./specs/row_columns

pub table Delimiter | byte: u8 {
  comma             | ','
  tab               | '\t'
  pipe              | '|'
}

pub fn Delimiter.for_file(name: Str) -> Delimiter {
  lower = name.lower_ascii()
  if lower.ends_with(".tsv") { :tab } else if lower.ends_with(".psv") { :pipe } else { :comma }
}

// Returns each type's file, and then `other`'s, or none if the name has no extension to put a
// type's name before.
pub fn file_names(types: [RecordType], name: Str) -> List<Text>? {
  claim if result is some(files) { files.size == types.size + 1 and files[types.size] == name }

  if types.is_empty() { return [name] }
  (stem, after_dot) = name.cut_last('.')
  extension = try after_dot
  if extension.lower_ascii() is not ("csv" | "tsv" | "psv") { return none }
  types.map(made => "{stem}.{made.name}.{extension}") + [Text(name)]
}

// What an export should hold: the names, and then each row's values. With a `number_name`, each row
// starts with its number in the file.
pub spec fn records(sheet: Sheet, layout: Layout, names: [Text], number_name: Text?) -> [[[u8]]] {
  count = layout.fields.size + Int(has_long_row(sheet, layout))
  [as_values(number_name) + names.first_items(count).map(name => name.bytes)]
    + range_list(0, sheet.row_count()).map(row => {
      number_of(sheet, row, number_name) + values_of(sheet.line_or_empty(row), sheet, layout, count)
    })
}

spec fn as_values(text: Text?) -> [[u8]] {
  if text is some(value) { [value.bytes] } else { [] }
}

spec fn number_of(sheet: Sheet, row: Int, number_name: Text?) -> [[u8]] {
  if number_name is none { [] } else { [signed_decimal((sheet.origins.get(row) else 0) + 1)] }
}

spec fn has_long_row(sheet: Sheet, layout: Layout) -> Bool {
  any row in 0..sheet.row_count() { sheet.cells_or_empty(row).size > layout.width() }
}

// Each value is all that the row has in its field's columns, but for the spaces at its two ends.
spec fn values_of(line: [u8], sheet: Sheet, layout: Layout, count: Int) -> [[u8]] {
  edges = [0]
    + layout.fields.map(field => row_columns.offset(line, field.end, sheet.unit, sheet.is_utf8))
    + [line.size]
  range_list(0, count)
    .map(index => unpadded(line, edges.get(index) else 0, edges.get(index + 1) else 0))
}

spec fn unpadded(line: [u8], start: Int, end: Int) -> [u8] {
  if 0 <= start <= end <= line.size { line[start..end].trim_chars(" ") } else { [] }
}

// The values between these offsets and the line's two ends.
spec fn cut_at(line: [u8], cuts: [Size]) -> [[u8]] {
  range_list(0, cuts.size + 1)
    .map(index => unpadded(line, cuts.get(index - 1) else 0, cuts.get(index) else line.size))
}

// What's left of a text without the spaces, quotes and delimiters that an export may add or remove.
spec fn content(text: [u8], delimiter: Delimiter) -> [u8] {
  text.filter(byte => byte != ' ' and byte != '"' and byte != delimiter.byte)
}

// The content of the sheet's first rows, with any number before each and a line break after.
spec fn rows_content(sheet: Sheet, count: Size, delimiter: Delimiter, number_name: Text?) -> [u8] {
  if count == 0 { return [] }
  rows_content(sheet, count - 1, delimiter, number_name)
    + content(number_of(sheet, count - 1, number_name).first() else [], delimiter)
    + content(sheet.line_or_empty(count - 1), delimiter)
    + ['\n']
}

// With a `number_name`, a first column of that name has each row's number in the file.
pub fn delimited(
  sheet: Sheet,
  layout: Layout,
  delimiter: Delimiter,
  number_name: Text? = none,
) -> List<u8> {
  // A reader gets back every row, in order, with each value whole and in its own column.
  claim if layout.names() returns names {
    csv_text.read(result, delimiter.byte) == records(sheet, layout, names, number_name)
      and result == csv_text.write(records(sheet, layout, names, number_name), delimiter.byte)
  }

  // Wherever the columns are, no byte is lost that isn't a space, a quote or the delimiter.
  claim content(result, delimiter)
    == content(header(sheet, layout, delimiter, number_name), delimiter)
      + rows_content(sheet, sheet.row_count(), delimiter, number_name)

  cuts = List.filled_by(column_count(sheet, layout) - 1, index => layout.fields[index].end)
  var out = header(sheet, layout, delimiter, number_name)
  spec expected = records(sheet, layout, layout.names(), number_name)
  for row in 0..sheet.row_count() {
    invariant out == csv_text.write(expected[..row + 1], delimiter.byte)
    invariant content(out, delimiter)
      == content(header(sheet, layout, delimiter, number_name), delimiter)
        + rows_content(sheet, row, delimiter, number_name)

    offsets = sheet.offsets(row, cuts)
    number: Text? = if number_name is none { none } else { "{sheet.origins[row] + 1}" }
    prove as_values(number) == number_of(sheet, row, number_name)
    prove as_values(number) + cut_at(sheet.line(row), offsets) == expected[row + 1]
    prove expected[..row + 2] == expected[..row + 1] + [expected[row + 1]]
    add_record(edit out, number, sheet.line(row), offsets, delimiter)
  }

  prove out == csv_text.write(expected, delimiter.byte)
  proof csv_text.reads_back(expected, delimiter.byte)
  out
}

// The overflow gets a column only if some row has any.
fn column_count(sheet: Sheet, layout: Layout) -> Size {
  claim result == layout.fields.size + Int(has_long_row(sheet, layout))

  layout.fields.size + Int(sheet.widest > layout.width())
}

fn header(sheet: Sheet, layout: Layout, delimiter: Delimiter, number_name: Text?) -> List<u8> {
  claim result
    == csv_text.write_record(records(sheet, layout, layout.names(), number_name)[0], delimiter.byte)

  var out = List<u8>(), titles = layout.names()
  titles.truncate(column_count(sheet, layout))
  if number_name is some(name) { titles.insert(0, name) }
  spec names = records(sheet, layout, layout.names(), number_name)[0]
  for index, name in titles {
    invariant if index == 0 {
      out == []
    } else {
      out
        == csv_text.write_leading(names[..index - 1], delimiter.byte)
          + csv_text.write_value(names[index - 1], delimiter.byte)
    }

    if index > 0 { out.push(delimiter.byte) }
    add_value(edit out, name, delimiter)
  }

  out + ['\n']
}

// Cuts the line at these offsets. The last value is all that remains, so none can be left over.
fn add_record(edit out: List<u8>, number: Text?, line: [u8], cuts: [Size], delimiter: Delimiter) {
  claim out
    == old out + csv_text.write_record(as_values(number) + cut_at(line, cuts), delimiter.byte)
  claim content(out, delimiter)
    == content(old out, delimiter)
      + content(as_values(number).first() else [], delimiter)
      + content(line, delimiter)
      + ['\n']

  if number is some(digits) {
    add_value(edit out, digits, delimiter)
    out.push(delimiter.byte)
  }

  var start: Size = 0
  spec values = cut_at(line, cuts)
  spec numbered = out
  prove numbered == old out + csv_text.write_leading(as_values(number), delimiter.byte)
  prove content(numbered, delimiter)
    == content(old out, delimiter) + content(as_values(number).first() else [], delimiter)
  for index, end in cuts {
    invariant start <= line.size and start == (cuts.get(index - 1) else 0)
    invariant out == numbered + csv_text.write_leading(values[..index], delimiter.byte)
    invariant content(out, delimiter)
      == content(numbered, delimiter) + content(line[..start], delimiter)

    add_cell(edit out, line[start..end], delimiter)
    out.push(delimiter.byte)
    prove line[..end] == line[..start] + line[start..end]
    prove values[..index + 1] == values[..index] + [line[start..end].trim_chars(" ")]
    start = end
  }

  // Most readers would skip a row that's an empty line.
  if number is none and cuts.is_empty() and line.all(byte => byte == ' ') { out.extend(`""`) }
  prove line == line[..start] + line[start..]
  spec record = as_values(number) + values
  prove record[..record.size - 1] == as_values(number) + values[..cuts.size]
  prove record.last() == line[start..].trim_chars(" ")
  prove csv_text.write_leading(record[..record.size - 1], delimiter.byte)
    == csv_text.write_leading(as_values(number), delimiter.byte)
      + csv_text.write_leading(values[..cuts.size], delimiter.byte)
  add_cell(edit out, line[start..], delimiter)
  out.push('\n')
}

fn add_cell(edit out: List<u8>, padded: [u8], delimiter: Delimiter) {
  claim out == old out + csv_text.write_value(padded.trim_chars(" "), delimiter.byte)
  claim content(out, delimiter) == content(old out, delimiter) + content(padded, delimiter)

  value = kinds.without_padding(padded)
  proof padding_has_no_content(padded, delimiter)
  add_value(edit out, value, delimiter)
}

proof fn padding_has_no_content(padded: [u8], delimiter: Delimiter) {
  claim content(padded.trim_chars(" "), delimiter) == content(padded, delimiter)

  trimmed = padded.trim_end_chars(" ")
  start = trimmed.size - trimmed.trim_start_chars(" ").size
  prove content(padded[..start], delimiter) == []
  prove content(padded[trimmed.size..], delimiter) == []
}

// Quotes as RFC 4180 says. The csv package takes only UTF-8, and an old file may be in any
// encoding.
fn add_value(edit out: List<u8>, value: [u8], delimiter: Delimiter) {
  claim out == old out + csv_text.write_value(value, delimiter.byte)
  claim content(out, delimiter) == content(old out, delimiter) + content(value, delimiter)

  if not value.any(byte => byte == delimiter.byte or byte is '"' | '\r' | '\n') {
    return out.extend(value)
  }

  out.push('"')
  for at, byte in value {
    invariant out == old out + ['"'] + csv_text.doubled(value[..at])
    invariant content(out, delimiter)
      == content(old out, delimiter) + content(value[..at], delimiter)

    if byte == '"' { out.push('"') }
    out.push(byte)
  }

  out.push('"')
}
