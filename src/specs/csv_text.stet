// Delimited text as RFC 4180 describes it, with LF for a line ending, for claims to use.

pub spec fn write(records: [[[u8]]], delimiter: u8) -> [u8] {
  records.flat_map(values => write_record(values, delimiter))
}

pub proof fn writes_next(records: [[[u8]]], at: Int, delimiter: u8) {
  require 0 <= at < records.size
  claim write(records[..at + 1], delimiter)
    == write(records[..at], delimiter) + write_record(records[at], delimiter)
}

pub spec fn write_record(values: [[u8]], delimiter: u8) -> [u8] {
  last = values.last() else return []
  if values.size == 1 and last.is_empty() { return ['"', '"', '\n'] }
  write_leading(values[..values.size - 1], delimiter) + write_value(last, delimiter) + ['\n']
}

// Values that have another after them.
pub spec fn write_leading(values: [[u8]], delimiter: u8) -> [u8] {
  values.flat_map(value => write_value(value, delimiter) + [delimiter])
}

// A record is its values with a delimiter after each, but for its ending.
pub proof fn record_from_leading(values: [[u8]], delimiter: u8) {
  require not values.is_empty()

  spec leading = write_leading(values, delimiter)
  claim leading.last() == delimiter
  claim write_record(values, delimiter)
    == if leading.size == 1 { ['"', '"', '\n'] } else { leading[..leading.size - 1] + ['\n'] }
}

pub spec fn write_value(value: [u8], delimiter: u8) -> [u8] {
  is_plain = every byte in value { byte != delimiter and byte is not '"' | '\r' | '\n' }
  if is_plain { value } else { ['"'] + doubled(value) + ['"'] }
}

pub spec fn doubled(value: [u8]) -> [u8] {
  value.flat_map(byte => if byte == '"' { [byte, byte] } else { [byte] })
}

// A strict reader. It skips an empty line, as most do, and stops at a stray quote or CR.
pub spec fn read(text: [u8], delimiter: u8) -> [[[u8]]] { read_on(text, delimiter, :start, [], []) }

// Where a reader is in a value.
type Place = start | bare | quoted | after_quote

// `value` and `values` are what has been read of the current record.
spec fn read_on(text: [u8], delimiter: u8, place: Place, value: [u8], values: [[u8]]) -> [[[u8]]] {
  decreases text.size

  byte = text.first() else return []
  rest = text[1..]
  if place is :quoted {
    if byte == '"' { return read_on(rest, delimiter, :after_quote, value, values) }
    return read_on(rest, delimiter, :quoted, value + [byte], values)
  }

  if byte == delimiter {
    return read_on(rest, delimiter, :start, [], values + [value])
  }

  if byte == '\n' {
    later = read_on(rest, delimiter, :start, [], [])
    return if place is :start and values.is_empty() { later } else { [values + [value]] + later }
  }

  if byte == '"' and place is :start { return read_on(rest, delimiter, :quoted, [], values) }
  if byte == '"' and place is :after_quote {
    return read_on(rest, delimiter, :quoted, value + [byte], values)
  }

  if byte is '"' | '\r' or place is :after_quote { return [] }
  read_on(rest, delimiter, :bare, value + [byte], values)
}

// Whatever bytes the values have, a reader gets each one back in its own row and column.
pub proof fn reads_back(records: [[[u8]]], delimiter: u8) {
  require delimiter is not '"' | '\r' | '\n'
  require every values in records { not values.is_empty() }
  claim read(write(records, delimiter), delimiter) == records

  if not records.is_empty() {
    reads_back(records[1..], delimiter)
    rest = write(records[1..], delimiter)
    record_reads_back(records[0], rest, delimiter)
  }
}

proof fn record_reads_back(values: [[u8]], rest: [u8], delimiter: u8) {
  require delimiter is not '"' | '\r' | '\n', not values.is_empty()
  claim read(write_record(values, delimiter) + rest, delimiter) == [values] + read(rest, delimiter)

  (leading, last) = (values[..values.size - 1], values[values.size - 1])
  if values.size > 1 or not last.is_empty() {
    ending = write_value(last, delimiter) + (['\n'] + rest)
    leading_reads_back(leading, ending, delimiter)
    value_reads_back(last, ['\n'] + rest, delimiter, leading)
  }
}

proof fn leading_reads_back(values: [[u8]], rest: [u8], delimiter: u8) {
  require delimiter is not '"' | '\r' | '\n'
  claim read(write_leading(values, delimiter) + rest, delimiter)
    == read_on(rest, delimiter, :start, [], values)

  if values.last() is some(last) {
    before = values[..values.size - 1]
    ending = write_value(last, delimiter) + ([delimiter] + rest)
    leading_reads_back(before, ending, delimiter)
    value_reads_back(last, [delimiter] + rest, delimiter, before)
  }
}

spec fn place_after(value: [u8], delimiter: u8) -> Place {
  if value.is_empty() { return :start }
  is_plain = every byte in value { byte != delimiter and byte is not '"' | '\r' | '\n' }
  if is_plain { :bare } else { :after_quote }
}

proof fn value_reads_back(value: [u8], rest: [u8], delimiter: u8, values: [[u8]]) {
  require delimiter is not '"' | '\r' | '\n'
  claim read_on(write_value(value, delimiter) + rest, delimiter, :start, [], values)
    == read_on(rest, delimiter, place_after(value, delimiter), value, values)

  if place_after(value, delimiter) is :after_quote {
    quoted_reads_back(value, rest, delimiter, [], values)
  } else if not value.is_empty() {
    bare_reads_back(value[1..], rest, delimiter, [value[0]], values)
  }
}

proof fn bare_reads_back(value: [u8], rest: [u8], delimiter: u8, seen: [u8], values: [[u8]]) {
  require every byte in value { byte != delimiter and byte is not '"' | '\r' | '\n' }
  decreases value.size
  claim read_on(value + rest, delimiter, :bare, seen, values)
    == read_on(rest, delimiter, :bare, seen + value, values)

  if not value.is_empty() {
    bare_reads_back(value[1..], rest, delimiter, seen + [value[0]], values)
  }
}

proof fn quoted_reads_back(value: [u8], rest: [u8], delimiter: u8, seen: [u8], values: [[u8]]) {
  require delimiter != '"'
  decreases value.size
  claim read_on(doubled(value) + ['"'] + rest, delimiter, :quoted, seen, values)
    == read_on(rest, delimiter, :after_quote, seen + value, values)

  if value.first() is some(byte) {
    quoted_reads_back(value[1..], rest, delimiter, seen + [byte], values)
    later = doubled(value[1..]) + ['"'] + rest
    prove seen + [byte] + value[1..] == seen + value
    if byte == '"' {
      prove doubled(value) + ['"'] + rest == [byte] + ([byte] + later)
      prove read_on([byte] + later, delimiter, :after_quote, seen, values)
        == read_on(later, delimiter, :quoted, seen + [byte], values)
    } else {
      prove doubled(value) + ['"'] + rest == [byte] + later
    }
  }
}
