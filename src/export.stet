// Makes the delimited copy. Values are never parsed or converted, whatever their fields' types, so
// leading zeros and broken values come through as they are.
import ./kinds
import ./layout { Layout }
import ./sheet { Sheet }

pub table Delimiter | byte: u8 {
  comma             | ','
  tab               | '\t'
  pipe              | '|'
}

pub fn Delimiter.for_file(name: Str) -> Delimiter {
  lower = name.lower_ascii()
  if lower.ends_with(".tsv") { :tab } else if lower.ends_with(".psv") { :pipe } else { :comma }
}

// What's left of a text without the spaces, quotes and delimiters that an export may add or remove.
spec fn content(text: [u8], delimiter: Delimiter) -> [u8] {
  text.filter(byte => byte != ' ' and byte != '"' and byte != delimiter.byte)
}

// The content of the file's first rows, with a line break after each.
spec fn rows_content(sheet: Sheet, count: Size, delimiter: Delimiter) -> [u8] {
  if count == 0 { return [] }
  rows_content(sheet, count - 1, delimiter)
    + content(sheet.line_or_empty(count - 1), delimiter)
    + ['\n']
}

pub fn delimited(sheet: Sheet, layout: Layout, delimiter: Delimiter) -> List<u8> {
  // After the header comes every row, in order, with nothing lost or changed.
  claim content(result, delimiter)
    == content(header(sheet, layout, delimiter), delimiter)
      + rows_content(sheet, sheet.row_count(), delimiter)

  cuts = List.filled_by(column_count(sheet, layout) - 1, index => layout.fields[index].end)
  var out = header(sheet, layout, delimiter)
  for row in 0..sheet.row_count() {
    add_record(edit out, sheet.line(row), sheet.offsets(row, cuts), delimiter)
  }

  out
}

// The overflow gets a column only if some row has any.
fn column_count(sheet: Sheet, layout: Layout) -> Size {
  layout.fields.size + Int(sheet.widest > layout.width())
}

fn header(sheet: Sheet, layout: Layout, delimiter: Delimiter) -> List<u8> {
  var out = List<u8>()
  for index, name in layout.names()[..column_count(sheet, layout)] {
    if index > 0 { out.push(delimiter.byte) }
    add_value(edit out, name, delimiter)
  }

  out + ['\n']
}

// Cuts the line at these offsets. The last value is all that remains, so none can be left over.
fn add_record(edit out: List<u8>, line: [u8], cuts: [Size], delimiter: Delimiter) {
  claim content(out, delimiter) == content(old out, delimiter) + content(line, delimiter) + ['\n']

  var start: Size = 0
  for end in cuts {
    invariant start <= line.size
    invariant content(out, delimiter)
      == content(old out, delimiter) + content(line[..start], delimiter)

    add_cell(edit out, line[start..end], delimiter)
    out.push(delimiter.byte)
    prove line[..end] == line[..start] + line[start..end]
    start = end
  }

  // Most readers would skip a row that's an empty line.
  if cuts.is_empty() and line.all(byte => byte == ' ') { out.extend(`""`) }
  prove line == line[..start] + line[start..]
  add_cell(edit out, line[start..], delimiter)
  out.push('\n')
}

fn add_cell(edit out: List<u8>, padded: [u8], delimiter: Delimiter) {
  claim content(out, delimiter) == content(old out, delimiter) + content(padded, delimiter)

  value = kinds.without_padding(padded)
  proof padding_has_no_content(padded, delimiter)
  add_value(edit out, value, delimiter)
}

proof fn padding_has_no_content(padded: [u8], delimiter: Delimiter) {
  claim content(padded.trim_chars(" "), delimiter) == content(padded, delimiter)

  trimmed = padded.trim_end_chars(" ")
  start = trimmed.size - trimmed.trim_start_chars(" ").size
  prove content(padded[..start], delimiter) == []
  prove content(padded[trimmed.size..], delimiter) == []
}

// Quotes as RFC 4180 says. The csv package takes only UTF-8, and an old file may be in any
// encoding.
fn add_value(edit out: List<u8>, value: [u8], delimiter: Delimiter) {
  claim content(out, delimiter) == content(old out, delimiter) + content(value, delimiter)

  if not value.any(byte => byte == delimiter.byte or byte is '"' | '\r' | '\n') {
    return out.extend(value)
  }

  out.push('"')
  for at, byte in value {
    invariant content(out, delimiter)
      == content(old out, delimiter) + content(value[..at], delimiter)

    if byte == '"' { out.push('"') }
    out.push(byte)
  }

  out.push('"')
}
