import csv
import ./layout { Field }
import ./model { Recipe }
import ./sheet { RowLength, Unit }
import ./testing/fixtures { layout_ending_at, layout_of, pay_schema }

fn export_of(text: [u8], ends: [Size], delimiter: Delimiter = :comma) -> List<u8> {
  delimited(Sheet.new(copy text), layout_ending_at(ends), delimiter).bytes
}

test "padding goes, and leading zeros stay even in a field of integers" {
  expect export_of("007 A B \n  0N/A  \n", [3, 8]) == "field_1,field_2\n007,A B\n0,N/A\n"
}

test "long, short and empty rows are all there" {
  expect export_of("1122\n1122extra\n1\n\n", [2, 4])
    == "field_1,field_2,overflow\n11,22,\n11,22,extra\n1,,\n,,\n"
  expect export_of("1\n \n", [1]) == "field_1\n1\n\"\"\n"
}

test "a value is quoted if it has the delimiter, a quote or a line break" {
  expect export_of("a,b\t5\"\rx\n", [3, 4, 6, 8], :tab)
    .ends_with("a,b\t\"\t\"\t\"5\"\"\"\t\"\rx\"\n")
}

test "bytes that aren't UTF-8 are copied as they are" {
  expect export_of([0xe9, 0, 'x'], [2, 3]).ends_with([0xe9, 0, ',', 'x', '\n'])
}

test "numbered rows have their numbers in the file, and only their own overflow" {
  file = Sheet.new(copy "11\n2222\n\n44\n".bytes)
  expect delimited(file.only([0, 2]), layout_ending_at([2]), :comma, "row").bytes
    == "row,field_1\n1,11\n3,\n"
  expect delimited(file.only([1, 3]), layout_ending_at([2]), :pipe, "row").bytes
    == "row|field_1|overflow\n2|22|22\n4|44|\n"
  expect delimited(file.only([]), layout_ending_at([2]), :comma, "row").bytes == "row,field_1\n"
}

// The fields at these indexes are unnamed filler.
fn with_filler(ends: [Size], indexes: [Size]) -> Layout {
  var layout = layout_ending_at(ends)
  for index in indexes { layout.set_kind(index, :filler, is_overridden: false) }
  layout
}

fn without_filler(text: Str, ends: [Size], indexes: [Size], number_name: Text? = none) -> List<u8> {
  delimited(
    Sheet.new(copy text.bytes, :bytes),
    with_filler(ends, indexes),
    :comma,
    number_name,
  ).bytes
}

test "filler is left out wherever it is, and the other columns keep their names" {
  expect without_filler(" a  b \n c\n", [1, 2, 3, 4, 5, 6], [0, 2, 3, 5])
    == "field_2,field_5\na,b\nc,\n"
}

test "filler stays if even its last row has something there" {
  (last, value) = each(("c x", "x"), ("c\t  d", "\t"), ("c,  d", `","`))
  lines = without_filler("a   b\n".repeat(99) + last, [1, 3, 4, 5], [1, 2])
    .utf8_lossy()
    .lines()
    .map(line => Text(line))
  expect lines[..2] == ["field_1,field_2,field_4", "a,,b"] and lines[100].starts_with("c,{value},")
}

test "a character keeps in only the filler that it starts in" {
  expect without_filler("é 1\n", [1, 3, 4], [1]) == "field_1,field_3\né,1\n"
  expect without_filler("aé1\n", [1, 2, 4], [1]) == "field_1,field_2,field_3\na,é,1\n"
}

test "a row with one column left is never an empty line" {
  expect without_filler("0017   \n       \n", [4, 7], [1]) == "field_1\n0017\n\"\"\n"
  expect without_filler("  x\n  \n", [1, 2], [0, 1]) == "overflow\nx\n\"\"\n"
}

test "if all is filler, the first field stays unless the rows have numbers" {
  expect without_filler("  \n\n", [1, 2], [0, 1]) == "field_1\n\"\"\n\"\"\n"
  expect without_filler("  \n\n", [1, 2], [0, 1], "row") == "row\n1\n2\n"
}

test "the file's name chooses the delimiter" {
  expect ["a.csv", "a.TSV", "a.psv", "a"].map(name => Delimiter.for_file(name))
    == [:comma, :tab, :pipe, :comma]
}

test "a type's name goes before the extension, which is needed only if there are types" {
  types = pay_schema().types
  expect file_names(types, "a.b/o.1.TSV") == ["a.b/o.1.head.TSV", "a.b/o.1.tail.TSV", "a.b/o.1.TSV"]
  for name in ["o.txt", "csv", "a.csv/o", "o.csv "] {
    expect file_names(types, name) is none and file_names([], name) == [name]
  }
}

test "a CSV reader gets back what a plain model cuts out" (
  rows: List<List<u8>>,
  widths: List<u8>,
  delimiter: Delimiter,
) {
  letters = ["0", "7", " ", " ", ",", "\"", "\t", "|", "é", "東"]
  lines = rows.map(row => row.map(pick => letters[pick % letters.size]))
  var ends: List<Size> = [2]
  for width in widths { ends.push(ends[ends.size - 1] + 1 + width % 4) }

  sheet = Sheet.new(lines.map(line => line.join("") + "\n").join("").into_bytes(), :characters)
  text =
    delimited(sheet, layout_ending_at(ends), delimiter).bytes.into_text() else panic("it's UTF-8")
  widest = lines.map(line => line.size).max() else 0
  if widest > ends[ends.size - 1] { ends.push(widest) }
  expected = lines.map(line => List.filled_by(ends.size, index => {
    start = if index == 0 { 0 } else { ends[index - 1] }
    value = line[min(start, line.size)..min(ends[index], line.size)].join("")
    copy value.trim_chars(" ")
  }))

  separator = csv.Separator.of(delimiter.byte) else panic("it's ASCII")
  expect csv.rows(text, separator)[1..] == expected
}

// The csv package reads only UTF-8, so each byte is given to it as one character.
fn as_latin1(bytes: [u8]) -> Text { bytes.map(byte => "{Char(byte)}").join("") }

fn expect_model_agrees(
  file: [u8],
  unit: Unit,
  row_length: RowLength?,
  layout: Layout,
  delimiter: Delimiter,
  number_name: Text? = none,
) {
  rows = model.rows(file, row_length).map(row => model.columns(file, row, unit))

  // Each column has its name, and then its values.
  var columns = List<List<Text>>(), start = 0
  if number_name is some(name) {
    columns.push([name] + List.filled_by(rows.size, at => "{at + 1}"))
  }

  for index, field in layout.fields {
    values = rows.map(row => as_latin1(model.value(row, start, field.end)))
    start = field.end
    if field.name != "" {
      columns.push([field.name] + values)
    } else if field.kind != :filler or values.any(value => value != "") {
      columns.push(["field_{index + 1}"] + values)
    }
  }

  if rows.any(row => row.size > start) {
    columns.push(["overflow"] + rows.map(row => as_latin1(model.value(row, start, row.size))))
  }

  if columns.is_empty() { columns.push(["field_1"] + List.filled(rows.size, "")) }

  copied = delimited(Sheet.new(copy file, unit, row_length), layout, delimiter, number_name)
  kept_fields = columns.count(column => column[0] is not ("row" | "overflow"))
  expect copied.left_out == layout.fields.size - kept_fields

  separator = csv.Separator.of(delimiter.byte) else panic("it's ASCII")
  expect csv.rows(as_latin1(copied.bytes), separator)
    == List.filled_by(rows.size + 1, at => columns.map(column => column[at]))
}

test "the model agrees in any unit, encoding, line ending and row length" (
  recipe: Recipe,
  unit: Unit,
  widths: List<u8>,
  delimiter: Delimiter,
) {
  var ends = List<Size>()
  for width in widths + [0] { ends.push((ends.last() else 0) + 1 + width % 4) }
  expect_model_agrees(recipe.file(), unit, recipe.length(), layout_ending_at(ends), delimiter)
}

test "the model agrees wherever a row or a field cuts through a character" {
  row_length: RowLength? = each(none, 1, 2, 3, 4, 5)
  ends: List<Size> = each([1], [2], [1, 2, 3], [3, 4])
  layout = each(layout_ending_at(ends), with_filler(ends, [ends.size - 1]))
  expect_model_agrees("a東b😀 é\r\n東", each(Unit.all), row_length, layout, :comma)
}

test "the model agrees on which filler is left out of rows that are mostly blank" (
  rows: List<List<u8>>,
  picks: List<(u8, u8, Bool)>,
  unit: Unit,
  delimiter: Delimiter,
  is_numbered: Bool,
) {
  pieces = [" ", "  ", "   ", "    ", " ", "7", "\t", "東"]
  file = rows.map(row => row.map(pick => pieces[pick % pieces.size]).join("") + "\n").join("")
  var fields = List<Field>()
  for at, (width, sort, is_overridden) in picks + [(0, 0, false)] {
    fields.push(Field {
      end: (fields.last()?.end else 0) + 1 + width % 3,
      name: if sort % 4 == 2 { "n{at}" } else { "" },
      kind: if sort % 4 == 3 { :text } else { :filler },
      is_overridden,
    })
  }

  layout = layout_of(fields)
  expect_model_agrees(file, unit, none, layout, delimiter, if is_numbered { "row" } else { none })
}
