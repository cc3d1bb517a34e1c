import ./layout { Field }
import ./testing/fixtures { layout_of }

// A code of two digits, and then a date.
fn dated(allows_short_rows: Bool = false) -> Layout {
  fields = [Field { end: 2, kind: :code }, Field { end: 10, kind: :yyyymmdd }]
  layout_of(fields, allows_short_rows)
}

fn review_of(text: Str, layout: Layout) -> Review { Review.of(Sheet.new(copy text.bytes), layout) }

test "each field counts the rows that disagree with it" {
  text = "0119990131\n0X19990231\n03        \n041999\n0519990131!\n\n"
  expect review_of(text, dated()) == Review { offenders: [1, 3, 4, 5], counts: [2, 3, 1] }
}

test "a bad row at the end of a long file turns up" {
  text = "0119990131\n".repeat(20_000) + "0219991331"
  expect review_of(text, dated()) == Review { offenders: [20_000], counts: [0, 1, 0] }
}

test "where short rows are allowed, an empty row and a value that's cut off still disagree" {
  expect review_of("01\n021999\n\n", dated(true)) == Review { offenders: [1, 2], counts: [1, 2, 0] }
}

test "jumps go both ways, and wrap around" {
  expect next_among([2, 5, 9], 5, :forward) == 9 and next_among([2, 5, 9], 9, :forward) == 2
  expect next_among([2, 5, 9], 4, :backward) == 2 and next_among([2, 5, 9], 2, :backward) == 9
  expect next_among([5], 5, :forward) == 5
}
