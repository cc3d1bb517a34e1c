// A file as rows and columns. It takes any bytes, and keeps them as they are.
import parallel
import ./specs/file_rows
import ./specs/row_columns

// What one column holds. The two differ only in rows that have UTF-8 characters of several bytes.
// A byte that isn't UTF-8 is always one column.
pub type Unit = characters | bytes

pub type RowLength = Int where it >= 1

// Where a row is in the file, without its line ending.
data Span { start: Size, end: Size }

// If a row has fewer columns than bytes, its cells are in `Sheet.narrowed`, from `narrowed_at` on.
data Row { span: Span, width: Size, narrowed_at: Size = 0 }

// A sheet may have only some of its file's rows. It shares the file's bytes, and its unit and
// encoding are still the whole file's.
pub type Sheet {
  bytes: Frozen<List<u8>>,
  rows: List<Row>,
  narrowed: Frozen<List<u8>>,
  // For each of the sheet's rows, which row of the file it is.
  pub readonly origins: List<Size>,
  pub readonly unit: Unit,
  // The bytes in each row, for a file that has no line breaks.
  pub readonly row_length: RowLength?,
  // The number of columns in the longest row.
  pub readonly widest: Size,
  pub readonly is_utf8: Bool,
  // Whether any row has a UTF-8 character of several bytes. If not, it gives no sign of its unit.
  pub readonly has_multibyte: Bool,
}
  // What's kept about each row is true of its bytes.
  claim every row in @rows {
    is_measured(row, @bytes.value, @narrowed.value, @unit) and row.width <= @widest
  }
  claim @widest == 0 or any row in @rows { row.width == @widest }
  claim @origins.size == @rows.size

spec fn is_measured(row: Row, bytes: [u8], narrowed: [u8], unit: Unit) -> Bool {
  line = text_in(bytes, row.span)
  cells = row_columns.cells(line, unit)
  row.span.start <= row.span.end <= bytes.size
    and row.width == cells.size
    and (row.width == line.size or appears_at(narrowed, cells, row.narrowed_at))
}

spec fn is_multibyte(line: [u8]) -> Bool { row_columns.character_starts(line, 0).size < line.size }

const byte_order_mark = "\u{feff}"

// With no `unit`, this picks the one that lines the rows up better.
pub fn Sheet.new(take bytes: List<u8>, unit: Unit? = none, row_length: RowLength? = none) -> Sheet {
  // The rows are the file's, each once and in order.
  claim result.all_lines() == file_rows.of(old bytes, row_length)
  claim result.is_whole()
  claim result.row_length == row_length
  claim if unit is some(given) { result.unit == given }
  claim result.is_utf8 == (file_rows.without_mark(old bytes).utf8() is not none)
  claim result.has_multibyte == any line in result.all_lines() { is_multibyte(line) }

  if bytes.starts_with(byte_order_mark) { bytes.remove_range(0, byte_order_mark.size) }
  spans = if row_length is some(length) {
    split_evenly(bytes, length)
  } else {
    split_lines(bytes, line_break_of(bytes))
  }

  chosen = unit else likelier_unit(bytes, spans)
  var rows = List<Row>(), narrowed = List<u8>(), widest: Size = 0, has_multibyte = false
  for at, span in spans {
    invariant rows.size == at and every done in 0..at { rows[done].span == spans[done] }
    invariant every row in rows {
      is_measured(row, bytes, narrowed, chosen) and row.width <= widest
    }

    invariant widest == 0 or any row in rows { row.width == widest }
    invariant has_multibyte == any row in rows { is_multibyte(text_in(bytes, row.span)) }

    line = bytes[span.start..span.end]
    width = if chosen is :bytes { line.size } else { character_count(line) }
    rows.push(Row { span, width, narrowed_at: narrowed.size })
    if width < line.size { add_first_bytes(edit narrowed, line) }
    widest = max(widest, width)
    has_multibyte =
      has_multibyte or (if chosen is :bytes { character_count(line) } else { width }) < line.size
  }

  is_utf8 = bytes.utf8() is not none
  origins = List.filled_by(rows.size, row => Size(row))
  Sheet {
    bytes: Frozen.of(bytes),
    rows,
    narrowed: Frozen.of(narrowed),
    origins,
    unit: chosen,
    row_length,
    widest,
    is_utf8,
    has_multibyte,
  }
}

pub spec fn Sheet.is_whole(self) -> Bool {
  every row, origin in @origins { origin == row }
}

// These rows of a whole file, as a sheet of their own.
pub fn Sheet.only(self, take origins: List<Size>) -> Sheet {
  claim result.origins == old origins and result.is_part_of(self)

  rows = origins.map(origin => @rows[origin])
  Sheet { ..self, rows, origins, widest: rows.map(row => row.width).max() else 0 }
}

// Whether each row is the one that it's said to be in the file, and is read in the same way.
pub spec fn Sheet.is_part_of(self, file: Sheet) -> Bool {
  @unit == file.unit
    and @is_utf8 == file.is_utf8
    and every row, origin in @origins { @line_or_empty(row) == file.line_or_empty(origin) }
}

pub fn Sheet.row_count(self) -> Size { @rows.size }

pub fn Sheet.width(self, row: Size) -> Size {
  claim result == @cells_or_empty(row).size

  @rows[row].width
}

// The row's own bytes, without its line ending.
pub fn Sheet.line(self, row: Size) -> [u8] {
  claim result == @line_or_empty(row)

  span = @rows[row].span
  @bytes.value[span.start..span.end]
}

// `line` for claims, which need it to have a value for any row.
pub spec fn Sheet.line_or_empty(self, row: Int) -> [u8] {
  span = @rows.get(row)?.span else return []
  text_in(@bytes.value, span)
}

pub spec fn Sheet.all_lines(self) -> [[u8]] {
  claim result.size == @row_count()
  claim every row in 0..@row_count() { result[row] == @line_or_empty(row) }

  @rows.map(row => text_in(@bytes.value, row.span))
}

spec fn text_in(bytes: [u8], span: Span) -> [u8] {
  if span.start <= span.end <= bytes.size { bytes[span.start..span.end] } else { [] }
}

spec fn texts_in(bytes: [u8], spans: [Span]) -> [[u8]] { spans.map(span => text_in(bytes, span)) }

// The row with one byte for each column, so that a field is found without decoding. A character of
// several bytes appears as its first.
pub fn Sheet.cells(self, row: Size) -> [u8] {
  claim result == @cells_or_empty(row)

  Row { span, width, narrowed_at } = @rows[row]
  proof row_columns.single_bytes_are_columns(@line_or_empty(row), 0)
  if width == span.end - span.start { @line(row) } else { @narrowed.value[narrowed_at..][..width] }
}

pub spec fn Sheet.cells_or_empty(self, row: Int) -> [u8] {
  row_columns.cells(@line_or_empty(row), @unit)
}

// Returns where each of these columns begins in the row's bytes, or the row's size for one that's
// past its end. The columns have to be in order. In a UTF-8 file, no offset is inside a character.
pub fn Sheet.offsets(self, row: Size, columns: [Size]) -> List<Size> {
  proved require every at in 1..columns.size { columns[at - 1] <= columns[at] }
  claim result.size == columns.size
  claim every index, column in columns {
    result[index] == row_columns.offset(@line_or_empty(row), column, @unit, @is_utf8)
  }

  line = @line(row)
  proof row_columns.single_bytes_are_columns(line, 0)
  has_byte_columns = @width(row) == line.size
  avoids_splits = @unit is :bytes and @is_utf8
  var offsets = List<Size>(), at: Size = 0, reached: Size = 0
  spec starts = row_columns.character_starts(line, 0)
  for index, column in columns {
    invariant every done in 0..index {
      offsets[done] == row_columns.offset(line, columns[done], @unit, @is_utf8)
    }

    invariant at == if index == 0 { 0 } else { offsets[index - 1] }
    invariant reached <= if index == 0 { 0 } else { columns[index - 1] }
    invariant has_byte_columns
      or reached <= starts.size and row_columns.character_starts(line, at) == starts[reached..]

    if has_byte_columns {
      at = max(at, min(column, line.size))
      while avoids_splits and 0 < at < line.size and is_continuation(line[at]) {
        invariant min(column, line.size) <= at <= row_columns.offset(line, column, @unit, @is_utf8)

        at += 1
      }
    } else {
      while reached < column and at < line.size {
        invariant reached <= column and at <= line.size
        invariant reached <= starts.size
          and row_columns.character_starts(line, at) == starts[reached..]

        at += character_size(line, at)
        reached += 1
      }
    }

    offsets.push(at)
  }

  offsets
}

// The row's own bytes in these columns.
pub fn Sheet.excerpt(self, row: Size, start: Size, end: Size) -> [u8] {
  require start <= end

  offsets = @offsets(row, [start, end])
  @line(row)[offsets[0]..offsets[1]]
}

// Whether the file has line breaks, and more than half of its lines have this many bytes.
pub fn has_lines_of(file: [u8], length: RowLength) -> Bool {
  claim result == file_rows.has_lines_of(file, length)

  text = file.strip_prefix(byte_order_mark) else file
  if not text.has('\n') and not text.has('\r') { return false }
  lines = split_lines(text, line_break_of(text))
  2 * lines.count(span => text[span.start..span.end].size == length) > lines.size
}

// A file from an old Mac ends its lines with CR alone. Doubling allows for lines that end CR CR LF.
fn line_break_of(bytes: [u8]) -> u8 {
  claim result == file_rows.line_break(bytes)

  returns = bytes.count(byte => byte == '\r')
  if returns > 2 * bytes.count(byte => byte == '\n') { '\r' } else { '\n' }
}

fn split_lines(bytes: [u8], line_break: u8) -> List<Span> {
  claim texts_in(bytes, result) == file_rows.lines(bytes, line_break)

  // Only line endings are left out of the rows. This would catch a slip that file_rows.lines
  // shared, in the files that its own lemma leaves out: those with mixed endings, stray CRs or no
  // last ending.
  claim every at in 0..bytes.size {
    bytes[at] == line_break or bytes[at] == '\r' or is_covered(result, at)
  }

  var spans = List<Span>(), start: Size = 0
  while start < bytes.size {
    invariant texts_in(bytes, spans) + file_rows.lines(bytes[min(start, bytes.size)..], line_break)
      == file_rows.lines(bytes, line_break)
    invariant every at in 0..min(start, bytes.size) {
      bytes[at] == line_break or bytes[at] == '\r' or is_covered(spans, at)
    }

    stop = start + bytes[start..].find_or_end(line_break)
    end = if stop > start and bytes[stop - 1] == '\r' { stop - 1 } else { stop }
    spans.push(Span { start, end })
    start = stop + 1
  }

  spans
}

spec fn is_covered(spans: [Span], at: Int) -> Bool {
  any span in spans { span.start <= at < span.end }
}

fn split_evenly(bytes: [u8], length: RowLength) -> List<Span> {
  claim texts_in(bytes, result) == file_rows.pieces(bytes, length)

  var spans = List<Span>(), start: Size = 0
  while start < bytes.size {
    invariant start <= bytes.size
    invariant texts_in(bytes, spans) + file_rows.pieces(bytes[start..], length)
      == file_rows.pieces(bytes, length)

    end = start + min(length, bytes.size - start)
    spans.push(Span { start, end })
    start = end
  }

  spans
}

fn likelier_unit(bytes: [u8], spans: [Span]) -> Unit {
  if bytes.is_ascii() { return :characters }
  scores = parallel.filled_by(Unit.all.size, at => alignment(bytes, spans, Unit.all[at]))
  if scores[Int(Unit.bytes)] > scores[Int(Unit.characters)] { :bytes } else { :characters }
}

// No mainframe record is longer. A file with no line breaks would take gigabytes to measure whole.
pub const max_measured_columns = 32_760

// Counts the pairs of rows that end in the same column, or have padding or a number that does.
// Widths alone would say nothing about a file that has lost its trailing spaces.
fn alignment(bytes: [u8], spans: [Span], unit: Unit) -> Int {
  var pairs = 0, row_ends = Map<Size, Int>()
  var padding_ends = List.filled(min(bytes.size, max_measured_columns), 0)
  var number_ends = copy padding_ends
  for span in spans {
    line = bytes[span.start..span.end]
    has_byte_columns = unit is :bytes or line.is_ascii()
    width = if has_byte_columns { line.size } else { character_count(line) }
    pairs += count_one(edit row_ends.get_or_insert(width, 0))

    var at: Size = 0
    for column in 0..min(width, max_measured_columns) {
      // A single space may be inside a value, as in "JOSÉ DÍAZ".
      if at >= 2 and line[at] != ' ' and line[at - 1] == ' ' and line[at - 2] == ' ' {
        pairs += count_one(edit padding_ends[column])
      } else if at >= 1 and line[at - 1].is_digit() and not line[at].is_digit() {
        pairs += count_one(edit number_ends[column])
      }

      at += if has_byte_columns { 1 } else { character_size(line, at) }
    }
  }

  pairs
}

// Adds a row to a count, and returns how many earlier rows it pairs with.
fn count_one(edit rows: Int) -> Int { replace(edit rows, rows + 1) }

fn is_continuation(byte: u8) -> Bool { 0x80 <= byte < 0xc0 }

fn character_size(line: [u8], at: Size) -> Size {
  if line.decode_char(at) is some((_, size)) { size } else { 1 }
}

fn character_count(line: [u8]) -> Size {
  claim result == row_columns.character_starts(line, 0).size

  proof row_columns.single_bytes_are_columns(line, 0)
  if line.is_ascii() { return line.size }
  var count: Size = 0, at: Size = 0
  while at < line.size {
    invariant count + row_columns.character_starts(line, at).size
      == row_columns.character_starts(line, 0).size

    at += character_size(line, at)
    count += 1
  }

  count
}

fn add_first_bytes(edit cells: List<u8>, line: [u8]) {
  claim cells == old cells + row_columns.first_bytes(line, 0)

  var at: Size = 0
  while at < line.size {
    invariant cells + row_columns.first_bytes(line, at)
      == old cells + row_columns.first_bytes(line, 0)

    cells.push(line[at])
    at += character_size(line, at)
  }
}
