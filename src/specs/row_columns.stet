// What a row's columns are, for claims to use.
import ../sheet { Unit }

// The offset of each character from `at` on. A byte that isn't UTF-8 counts as one.
pub spec fn character_starts(line: [u8], at: Int) -> [Int] {
  decreases line.size - at
  claim every start in result { 0 <= start < line.size and at <= start }
  claim result.size <= max(line.size - at, 0)

  if not 0 <= at < line.size { return [] }
  [at] + character_starts(line, at + if utf8_whole(line, at) { utf8_width(line[at]) } else { 1 })
}

pub spec fn first_bytes(line: [u8], at: Int) -> [u8] {
  character_starts(line, at).map(start => line.get(start) else 0)
}

// The first byte of each column.
pub spec fn cells(line: [u8], unit: Unit) -> [u8] {
  if unit is :bytes { line } else { first_bytes(line, 0) }
}

// Where a column begins in a row, or the row's size if it doesn't reach that far. If the columns of
// a UTF-8 file are bytes, a character belongs to the column that it starts in.
pub spec fn offset(line: [u8], column: Int, unit: Unit, is_utf8_file: Bool) -> Int {
  claim 0 <= result <= line.size

  if column <= 0 { return 0 }
  if unit is :characters { return character_starts(line, 0).get(column) else line.size }
  if is_utf8_file { character_end(line, column) } else { min(column, line.size) }
}

// The first offset from `at` on that isn't inside a character.
pub spec fn character_end(line: [u8], at: Int) -> Int {
  decreases line.size - at
  claim min(at, line.size) <= result <= line.size
  claim every inside in max(at, 0)..result { 0x80 <= line[inside] < 0xc0 }
  claim if 0 <= result < line.size { not 0x80 <= line[result] < 0xc0 }

  if line.get(at) is some(0x80..=0xbf) { character_end(line, at + 1) } else { min(at, line.size) }
}

// Where there are as many characters as bytes, the two units are the same.
pub proof fn single_bytes_are_columns(line: [u8], at: Int) {
  require 0 <= at <= line.size
  decreases line.size - at
  claim if line.is_ascii() { character_starts(line, at).size == line.size - at }
  claim if character_starts(line, at).size == line.size - at {
    character_starts(line, at) == range_list(at, line.size) and first_bytes(line, at) == line[at..]
  }

  if at < line.size { single_bytes_are_columns(line, at + 1) }
}
