fn shape_of(text: Str) -> Shape { Shape.of(Sheet.new(copy text.bytes)) }

test "the usual width is the commonest, and a few odd rows don't change it" {
  expect shape_of("HDR\nab 12\ncd 34\nef 5\ngh 67\n\nij 89\nkl 10 and more\n" + "mn 11\n".repeat(9))
    == Shape { width: 5, allows_short_rows: false }
  expect shape_of("ab 12\ncd 3\nef 56\n") == Shape { width: 5, allows_short_rows: false }
  expect shape_of("\n\n").width == 1
}

test "rows that have lost their trailing spaces may be short" {
  trimmed = "1 AL\n2 BOB\n3 CARA\n4 DMITRI\n".repeat(20)
  expect shape_of(trimmed) == Shape { width: 8, allows_short_rows: true }
  expect shape_of("1\n".repeat(17) + "2 NOTE\n".repeat(3))
    == Shape { width: 6, allows_short_rows: true }
  expect shape_of(trimmed + "5 TWO ROWS THAT RAN TOGETHER\n").width == 8
}
