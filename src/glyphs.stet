// Shows a file's bytes safely. In the grid, each column takes exactly one cell of the screen, so an
// odd character never pushes its row out of line with the ruler.
import unicode
import ./sheet { Sheet }

pub data Glyph { char: Char, is_odd: Bool = false }

// Returns a glyph for each of these columns that the row has.
pub fn of_row(sheet: Sheet, row: Size, start: Size, end: Size) -> List<Glyph> {
  count = max(min(end, sheet.width(row)) - start, 0)
  offsets = sheet.offsets(row, List.filled_by(count + 1, at => start + at))
  List.filled_by(count, at => of_column(sheet.line(row)[offsets[at]..offsets[at + 1]]))
}

fn of_column(bytes: [u8]) -> Glyph {
  // Where columns count bytes, a character's later columns have none of their own.
  first = bytes.first() else return Glyph { char: '·', is_odd: true }
  (char, _) = bytes.decode_char(0) else {
    is_latin1 = first > 0xa0 and is_plain(Char(first))
    return Glyph { char: if is_latin1 { Char(first) } else { '¿' }, is_odd: true }
  }

  if is_plain(char) { Glyph { char } } else { Glyph { char: picture(char) else '◇', is_odd: true } }
}

fn is_plain(char: Char) -> Bool { unicode.is_printable(char) and unicode.char_width(char) == 1 }

// Unicode has a small picture of each ASCII control character, such as ␉ for a tab.
fn picture(char: Char) -> Char? {
  match Int(char) {
    0..=0x1f => Char.of(u32(0x2400 + Int(char)))
    0x7f => '␡'
    else => none
  }
}

// A value for a message, in quotes. It's exact, except that a long one ends in an ellipsis.
pub fn quoted(bytes: [u8], max_characters: Size = 40) -> Text {
  var text = "\"", at: Size = 0
  for _ in 0..max_characters {
    byte = bytes.get(at) else break
    if bytes.decode_char(at) is some((char, size)) {
      text.add(if unicode.is_printable(char) { "{char}" } else { escaped(char) })
      at += size
    } else {
      text.add("\\x{byte.hex(2)}")
      at += 1
    }
  }

  text + if at < bytes.size { "…\"" } else { "\"" }
}

fn escaped(char: Char) -> Text {
  if picture(char) is some(shown) { "{shown}" } else { "\\u{Int(char).hex(4)}" }
}
