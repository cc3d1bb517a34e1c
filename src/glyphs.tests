import ./sheet { Unit }

fn shown(bytes: [u8], unit: Unit = :characters) -> Text {
  of_row(Sheet.new(copy bytes, unit), 0, 0, 80).map(glyph => "{glyph.char}").join("")
}

test "an odd character has a stand-in of one cell" {
  expect shown("é\t\x1b[2J東\u{202e}x") == "é␉␛[2J◇◇x"
  expect shown([0xc9, 0x81, 0x81, 0xc9, 0xad, 'x'], :bytes) == "É¿¿É¿x"
  expect shown("aéb", :bytes) == "aé·b"
}

test "any bytes take one cell for each column" (bytes: List<u8>, unit: Unit) {
  sheet = Sheet.new(bytes, unit)
  for row in 0..sheet.row_count() {
    glyphs = of_row(sheet, row, 0, sheet.widest)
    expect glyphs.size == sheet.width(row)
    expect glyphs.all(glyph => unicode.char_width(glyph.char) == 1)
  }
}

test "a value in a message shows what the grid can't" {
  expect quoted(concat(["東\t\u{a0}", [0xc9]])) == `"東␉\u00a0\xc9"`
  expect quoted("abcdef", max_characters: 3) == `"abc…"`
}
