// Makes the delimited copy. Values are never parsed or converted, whatever their fields' types, so
// leading zeros and broken values come through as they are.
import ./filler
import ./kinds
import ./layout { Layout }
import ./schema { RecordType }
import ./sheet { Sheet }
import ./specs/csv_text
import ./specs/exported { as_values, content, cut_at, only, records, rows_content, values_content }

pub table Delimiter | byte: u8 {
  comma             | ','
  tab               | '\t'
  pipe              | '|'
}

pub fn Delimiter.for_file(name: Str) -> Delimiter {
  lower = name.lower_ascii()
  if lower.ends_with(".tsv") { :tab } else if lower.ends_with(".psv") { :pipe } else { :comma }
}

// Returns each type's file, and then `other`'s, or none if the name has no extension to put a
// type's name before.
pub fn file_names(types: [RecordType], name: Str) -> List<Text>? {
  claim if result is some(files) { files.size == types.size + 1 and files[types.size] == name }

  if types.is_empty() { return [name] }
  (stem, after_dot) = name.cut_last('.')
  extension = try after_dot
  if extension.lower_ascii() is not ("csv" | "tsv" | "psv") { return none }
  types.map(made => "{stem}.{made.name}.{extension}") + [Text(name)]
}

pub data Delimited {
  bytes: List<u8>,
  // How many filler fields have no column.
  left_out: Size,
  // The indexes of the unnamed filler fields that have a column because they aren't blank.
  kept_filler: List<Size>,
}

// With a `number_name`, a first column of that name has each row's number in the file.
pub fn delimited(
  sheet: Sheet,
  layout: Layout,
  delimiter: Delimiter,
  number_name: Text? = none,
) -> Delimited {
  // A reader gets back every row, in order, with each value whole and in its own column.
  claim if layout.names() returns names {
    csv_text.read(result.bytes, delimiter.byte) == records(sheet, layout, names, number_name)
      and result.bytes == csv_text.write(records(sheet, layout, names, number_name), delimiter.byte)
  }

  // Wherever the columns are, no byte is lost that isn't a space, a quote or the delimiter.
  claim if layout.names() returns names {
    first = records(sheet, layout, names, number_name)[0]
    content(result.bytes, delimiter)
      == content(csv_text.write_record(first, delimiter.byte), delimiter)
        + rows_content(sheet, sheet.row_count(), delimiter, number_name)
  }

  // Without unnamed filler, every field has its column.
  claim if layout.names() returns names
      and every field in layout.fields { field.kind is not :filler or not field.name.is_empty() } {
    result.bytes
      == csv_text.write(exported.whole_records(sheet, layout, names, number_name), delimiter.byte)
  }

  // The count is of the columns that a reader won't find.
  claim if layout.names() returns names {
    result.left_out
      == exported.whole_records(sheet, layout, names, number_name)[0].size
        - records(sheet, layout, names, number_name)[0].size
  }

  // All the filler that's kept for what's in it is reported, in order, and nothing else is.
  claim exported.is_all_used_filler(result.kept_filler, sheet, layout)

  filler.Choice { kept, kept_filler } =
    filler.choose(sheet, layout, is_numbered: number_name is not none)
  cuts = List.filled_by(kept.size - 1, index => layout.fields[index].end)
  titles = layout.names()
  var out = List<u8>(), values = List<[u8]>()
  add_record(edit out, number_name, kept_names(titles, kept), delimiter)
  spec heading = out
  spec expected = records(sheet, layout, titles, number_name)
  prove heading == csv_text.write_record(expected[0], delimiter.byte)
  for row in 0..sheet.row_count() {
    invariant out == csv_text.write(expected[..row + 1], delimiter.byte)
    invariant content(out, delimiter)
      == content(heading, delimiter) + rows_content(sheet, row, delimiter, number_name)

    offsets = sheet.offsets(row, cuts)
    number: Text? = if number_name is none { none } else { "{sheet.origins[row] + 1}" }
    spec all_values = exported.values_of(sheet.line_or_empty(row), sheet, layout, kept.size)
    prove as_values(number) == exported.number_of(sheet, row, number_name)
    prove cut_at(sheet.line(row), offsets) == all_values
    prove as_values(number) + only(all_values, kept) == expected[row + 1]
    proof exported.no_value_is_left_out(sheet, layout, number_name is not none, row)
    proof csv_text.writes_next(expected, row + 1, delimiter.byte)
    cut_values(edit values, sheet.line(row), offsets, kept)
    add_record(edit out, number, values, delimiter)
  }

  proof exported.filler_is_all_that_differs(sheet, layout, titles, number_name)
  prove out == csv_text.write(expected, delimiter.byte)
  proof csv_text.reads_back(expected, delimiter.byte)
  Delimited { bytes: out, left_out: kept.count(is_kept => not is_kept), kept_filler }
}

fn kept_names(names: [Text], kept: [Bool]) -> List<[u8]> {
  claim result == only(names.first_items(kept.size).map(name => name.bytes), kept)

  var found = List<[u8]>()
  spec titles = names.first_items(kept.size).map(name => name.bytes)
  for index, name in names[..kept.size] {
    invariant found == only(titles[..index], kept)

    if kept[index] { found.push(name.bytes) }
  }

  found
}

// Cuts the line at these offsets. The last value is all that remains, so none can be left over.
// The kept values replace those in `found`, which saves making a list for each row.
fn cut_values(edit found: List<[u8]>, line: [u8], cuts: [Size], kept: [Bool]) {
  from line

  proved require kept.size == cuts.size + 1
  proved require every index, is_kept in kept { is_kept or cut_at(line, cuts)[index].is_empty() }
  claim found == only(cut_at(line, cuts), kept)
  claim every delimiter: Delimiter { values_content(found, delimiter) == content(line, delimiter) }

  found.clear()
  var start: Size = 0
  spec values = cut_at(line, cuts)
  for index, is_kept in kept {
    invariant start <= line.size
    invariant start == if index == kept.size { line.size } else { cuts.get(index - 1) else 0 }
    invariant found == only(values[..index], kept)
    invariant every delimiter: Delimiter {
      values_content(found, delimiter) == content(line[..start], delimiter)
    }

    end = cuts.get(index) else line.size
    cell = line[start..end]
    if is_kept { found.push(kinds.without_padding(cell)) }

    prove every delimiter: Delimiter {
      content(cell.trim_chars(" "), delimiter) == content(cell, delimiter)
    } by {
      exported.padding_has_no_content(cell, delimiter)
    }

    prove line[..end] == line[..start] + cell
    prove values[..index + 1] == values[..index] + [cell.trim_chars(" ")]
    start = end
  }

  prove values[..kept.size] == values and line[..start] == line
}

// Writes the header or a row. `number` is what goes in the column of row numbers, if there is one.
fn add_record(edit out: List<u8>, number: Text?, values: [[u8]], delimiter: Delimiter) {
  proved require number is not none or not values.is_empty()
  claim out == old out + csv_text.write_record(as_values(number) + values, delimiter.byte)
  claim content(out, delimiter)
    == content(old out, delimiter)
      + content(as_values(number).first() else [], delimiter)
      + values_content(values, delimiter)
      + ['\n']

  record_start = out.size
  if number is some(text) {
    add_value(edit out, text, delimiter)
    out.push(delimiter.byte)
  }

  spec numbered = out
  prove content(numbered, delimiter)
    == content(old out, delimiter) + content(as_values(number).first() else [], delimiter)
  for index, value in values {
    invariant out == numbered + csv_text.write_leading(values[..index], delimiter.byte)
    invariant content(out, delimiter)
      == content(numbered, delimiter) + values_content(values[..index], delimiter)

    add_value(edit out, value, delimiter)
    out.push(delimiter.byte)
  }

  prove out == old out + csv_text.write_leading(as_values(number) + values, delimiter.byte)
  proof csv_text.record_from_leading(as_values(number) + values, delimiter.byte)
  end_record(edit out, record_start, delimiter)
}

// Puts a line break in place of the delimiter after a record's last value.
fn end_record(edit out: List<u8>, record_start: Size, delimiter: Delimiter) {
  proved require out.last() == delimiter.byte
  claim content(out, delimiter) == content(old out, delimiter) + ['\n']

  _ = out.pop()

  // Most readers would skip a row that's an empty line.
  if out.size == record_start { out.extend(`""`) }
  out.push('\n')
}

// Quotes as RFC 4180 says. The csv package takes only UTF-8, and an old file may be in any
// encoding.
fn add_value(edit out: List<u8>, value: [u8], delimiter: Delimiter) {
  claim out == old out + csv_text.write_value(value, delimiter.byte)
  claim content(out, delimiter) == content(old out, delimiter) + content(value, delimiter)

  if not value.any(byte => byte == delimiter.byte or byte is '"' | '\r' | '\n') {
    return out.extend(value)
  }

  out.push('"')
  for at, byte in value {
    invariant out == old out + ['"'] + csv_text.doubled(value[..at])
    invariant content(out, delimiter)
      == content(old out, delimiter) + content(value[..at], delimiter)

    if byte == '"' { out.push('"') }
    out.push(byte)
  }

  out.push('"')
}
