fn sheet_of(bytes: [u8]) -> Sheet { Sheet.new(copy bytes) }

fn Sheet.lines(self) -> List<Text> { List.filled_by(@row_count(), row => @line(row).utf8_lossy()) }

test "rows end in LF, CR LF or CR, and the last needs no ending" {
  text = each("ab\ncd\n", "ab\r\ncd\r\n", "ab\rcd\r", "ab\ncd", "ab\r\ncd\n", "\u{feff}ab\ncd")
  expect sheet_of(text).lines() == ["ab", "cd"]
}

test "an empty line is a row, and a stray CR stays in its row" {
  expect sheet_of("a\n\nb\rc\n\n").lines() == ["a", "", "b\rc", ""]
  expect sheet_of("").row_count() == 0
}

test "a file with no line breaks is cut by length, and keeps what's left over" {
  expect Sheet.new(copy "abcdefg".bytes, row_length: 3).lines() == ["abc", "def", "g"]
}

test "columns count characters or bytes, whichever the file was padded by" {
  by_characters = sheet_of("Zoë 1\nAnn 2\nBob 3\n")
  expect by_characters.unit == :characters and by_characters.widest == 5
  expect by_characters.excerpt(0, 2, 5) == "ë 1" and by_characters.cells(0)[4] == '1'

  by_bytes = sheet_of("Zoë 1\nAnn  2\nBob  3\n")
  expect by_bytes.unit == :bytes and by_bytes.excerpt(0, 5, 6) == "1"
}

test "a byte that isn't UTF-8 is one column" {
  sheet = sheet_of(concat(["Zo", [0xeb], " 1\nAnn 2\n"]))
  expect not sheet.is_utf8 and sheet.width(0) == 5 and sheet.excerpt(0, 4, 5) == "1"
}

test "a character counts as several bytes only if it's whole, and in a row" {
  unit = each(Unit.all)
  expect Sheet.new(concat(["a\n", [0xeb], "\në"]), unit).has_multibyte
  expect not Sheet.new(concat(["\u{feff}Zo", [0xeb]]), unit).has_multibyte
  expect not Sheet.new(copy "aëb".bytes, unit, row_length: 2).has_multibyte
}

test "a column inside a character doesn't split it" {
  sheet = Sheet.new(copy "aéb".bytes, unit: :bytes)
  expect sheet.excerpt(0, 0, 2) == "aé" and sheet.excerpt(0, 2, 9) == "b"
}

test "a row that begins with the end of a character shows those bytes" {
  by_characters = Sheet.new(copy "a東b".bytes, :characters, row_length: 2)
  expect by_characters.excerpt(1, 0, 1) == [0x9d] and by_characters.excerpt(1, 1, 2) == [0xb1]
  expect Sheet.new(copy "a東b".bytes, :bytes, row_length: 2).excerpt(1, 0, 2) == [0x9d, 0xb1]
}

test "any bytes have one cell for each column" (
  bytes: List<u8>,
  unit: Unit?,
  row_length: RowLength?,
) {
  sheet = Sheet.new(bytes, unit, row_length)
  for row in 0..sheet.row_count() {
    expect sheet.cells(row).size == sheet.width(row) <= sheet.widest
    expect sheet.excerpt(row, 0, sheet.width(row)) == sheet.line(row)
  }
}

test "some of a file's rows make a sheet, with its own width and the file's unit" {
  file = Sheet.new(copy "HEADER\nZoë 1\n\nAnn 2\n".bytes, each(Unit.all))
  part = file.only([1, 3])
  expect part.lines() == ["Zoë 1", "Ann 2"] and part.origins == [1, 3]
  expect part.unit == file.unit and part.cells(0) == file.cells(1) and part.widest == file.width(1)
  expect file.only([]).row_count() == 0 and file.only([]).widest == 0
}

// What follows the names in a file, and shows where their field ends.
type Follower = words | codes | amounts

data Person { name: u8, number: u8, note_size: u8 }

type People = List<Person> where it.size <= 40

fn padded(text: Str, width: Size, unit: Unit) -> Text {
  text + " ".repeat(width - if unit is :bytes { text.size } else { text.char_count() })
}

test "the guess is the unit that a file was padded by, even without its trailing spaces" (
  people: People,
  unit: Unit,
  follower: Follower,
  is_trimmed: Bool,
) {
  names = ["ANN", "ZOË", "BO LEE", "JOSÉ DÍAZ", "ANDERSON", "東京"]

  // There's always an accent, and two plain rows whose notes differ in length.
  known = List.filled_by(3, at => Person { name: u8(at), number: 7, note_size: u8(4 - at) })
  lines = (known + people).map(person => {
    next = match follower {
      :words => ["ACTIVE", "CLOSED", "HELD  "][person.number % 3]
      :codes => Int(person.number).zero_pad(6)
      :amounts => "{person.number}.50".pad_start(6)
    }

    note = "X".repeat(person.note_size % 12).pad_end(12)
    line = "{padded(names[person.name % names.size], 14, unit)}{next} {note}"
    if is_trimmed { Text(line.trim_end()) } else { line }
  })

  expect sheet_of(lines.join("\n")).unit == unit
}
