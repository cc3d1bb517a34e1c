// What a file's rows are, for claims to use. None of this is built into the program.

const byte_order_mark = "\u{feff}"

pub spec fn of(file: [u8], row_length: Int?) -> [[u8]] {
  text = without_mark(file)
  if row_length is some(length) { return pieces(text, length) }
  lines(text, line_break(text))
}

pub spec fn without_mark(file: [u8]) -> [u8] { file.strip_prefix(byte_order_mark) else file }

pub spec fn line_break(text: [u8]) -> u8 {
  if text.count(byte => byte == '\r') > 2 * text.count(byte => byte == '\n') { '\r' } else { '\n' }
}

// The last line needs no line break, and a CR at a line's end is part of its ending.
pub spec fn lines(text: [u8], line_break: u8) -> [[u8]] {
  decreases text.size

  if text.is_empty() { return [] }
  (line, rest) = text.cut(line_break)
  [line.strip_suffix("\r") else line] + lines(rest else [], line_break)
}

// Whether the file has line breaks, and more than half of its lines have this many bytes.
pub spec fn has_lines_of(file: [u8], length: Int) -> Bool {
  (without_mark(file).has('\n') or without_mark(file).has('\r'))
    and 2 * of(file, none).count(line => line.size == length) > of(file, none).size
}

// The last piece has whatever is left over.
pub spec fn pieces(text: [u8], length: Int) -> [[u8]] {
  decreases text.size

  if text.is_empty() { return [] }
  if not 0 < length < text.size { return [text] }
  [text[..length]] + pieces(text[length..], length)
}

// A file that was written a row at a time gives just those rows back, even the empty ones.
pub proof fn written_rows_come_back(rows: [[u8]], ending: [u8]) {
  require ending == "\n" or ending == "\r\n" or ending == "\r"
  require every row in rows { not row.has('\r') and not row.has('\n') }
  claim of(byte_order_mark + written(rows, ending), none) == rows
  claim if not written(rows, ending).starts_with(byte_order_mark) {
    of(written(rows, ending), none) == rows
  }

  counts_of_endings(rows, ending)
  lines_come_back(rows, ending, ending[ending.size - 1])
}

// Rows that are cut by length make up the whole file, and only the last can be short.
pub proof fn pieces_make_the_whole(text: [u8], length: Int) {
  require length > 0
  claim written(pieces(text, length), "") == text
  claim every at, piece in pieces(text, length) {
    piece.size == length or at == pieces(text, length).size - 1 and 0 < piece.size < length
  }

  if length < text.size { pieces_make_the_whole(text[length..], length) }
}

spec fn written(rows: [[u8]], ending: [u8]) -> [u8] {
  if rows.is_empty() { [] } else { rows[0] + ending + written(rows[1..], ending) }
}

proof fn counts_of_endings(rows: [[u8]], ending: [u8]) {
  require ending == "\n" or ending == "\r\n" or ending == "\r"
  require every row in rows { not row.has('\r') and not row.has('\n') }
  claim written(rows, ending).count(byte => byte == '\r')
    == if ending == "\n" { 0 } else { rows.size }
  claim written(rows, ending).count(byte => byte == '\n')
    == if ending == "\r" { 0 } else { rows.size }

  if not rows.is_empty() { counts_of_endings(rows[1..], ending) }
}

proof fn lines_come_back(rows: [[u8]], ending: [u8], line_break: u8) {
  require line_break == '\n' or line_break == '\r'
  require ending == [line_break] or ending == "\r\n" and line_break == '\n'
  require every row in rows { not row.has('\r') and not row.has('\n') }
  claim lines(written(rows, ending), line_break) == rows

  if not rows.is_empty() {
    lines_come_back(rows[1..], ending, line_break)
    line = rows[0] + ending[..ending.size - 1]
    rest = written(rows[1..], ending)
    prove written(rows, ending) == line + [line_break] + rest
  }
}
