// A slow, plain reading of a file, written from NOTES.md. It calls none of the code that it checks.
import ./sheet { RowLength, Unit }

pub table Ending | bytes: Str {
  lf             | "\n"
  cr_lf          | "\r\n"
  cr             | "\r"
  unbroken       | ""
}

// What's needed to make a messy file. `picks` chooses the pieces of each row.
pub data Recipe {
  picks: List<List<u8>>,
  ending: Ending,
  has_last_ending: Bool,
  has_byte_order_mark: Bool,
  is_utf8: Bool,
  row_length: u8?,
}

const utf8_pieces: List<Text> = [
  "0", "7", " ", " ", ",", "\"", "\t", "|", "é", "東", "😀", "-", "Y", "19990131", "\r", "\n",
]

// Latin-1 letters, and characters that have lost their start or their end.
const other_pieces: List<List<u8>> = [[0xe9], [0xa3], [0xe6, 0x9d], [0xff]]

pub fn Recipe.file(self) -> List<u8> {
  var pieces = utf8_pieces.map(piece => copy piece.bytes)
  if not @is_utf8 { pieces += other_pieces }
  rows = @picks.map(row => row.flat_map(pick => pieces[pick % pieces.size]))
  concat([
    if @has_byte_order_mark { "\u{feff}" } else { "" },
    rows.join(@ending.bytes),
    if @has_last_ending { @ending.bytes } else { "" },
  ])
}

pub fn Recipe.length(self) -> RowLength? { @row_length.map(length => 1 + length % 12) }

pub fn rows(file: [u8], row_length: RowLength?) -> List<List<u8>> {
  text = file.strip_prefix("\u{feff}") else file
  if row_length is some(length) { return text.chunks(length).map(row => copy row) }

  is_mac = text.count(byte => byte == '\r') > 2 * text.count(byte => byte == '\n')
  var lines = text.split(if is_mac { '\r' } else { '\n' }).map(line => copy line)
  if lines[lines.size - 1].is_empty() { _ = lines.pop() }
  lines.map(line => copy (line.strip_suffix("\r") else line))
}

// The bytes in each of a row's columns. Where the columns are bytes and the file is UTF-8, a
// character goes whole in its first column, and leaves its other columns empty.
pub fn columns(file: [u8], row: [u8], unit: Unit) -> List<List<u8>> {
  var found = List<List<u8>>(), rest = row
  while not rest.is_empty() {
    size = [1, 2, 3, 4].first_where(size => rest.first_items(size).utf8() is not none) else 1
    found.push(copy rest[..if unit is :characters { size } else { 1 }])
    rest = rest[found[found.size - 1].size..]
  }

  if unit is :bytes and file.utf8() is not none {
    for at in reverse 1..found.size {
      if found[at][0] is 0x80..=0xbf { found[at - 1] += replace(edit found[at], []) }
    }
  }

  found
}

// What's in these columns, without its padding.
pub fn value(row: [List<u8>], start: Int, end: Int) -> List<u8> {
  copy row[min(start, row.size)..min(end, row.size)].join("").trim_chars(" ")
}
