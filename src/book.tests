import ./pay

fn pay_book(rows: Str) -> Book { Book.new(Sheet.new(copy rows.bytes), pay.types()) }

// Each type's rows, by their numbers in the file.
fn Book.numbers(self) -> List<List<Int>> {
  @drafts.map(draft => draft.sheet.origins.map(row => row + 1))
}

test "each type has its own rows, which may be none" {
  expect pay_book(pay.rows).numbers() == [[1], [6], [2, 3, 4, 5]]

  next = pay_book(pay.next_rows)
  expect next.numbers() == [[], [2, 5], [1, 3, 4]]
  expect next.type_at(4) == 1 and next.rank_of(4) == 1 and next.rank_of(3) == 2
}

test "a row is judged by its own type's fields, and counted only there" {
  expect pay_book(pay.rows).offender_count() == 1

  next = pay_book(pay.next_rows)
  expect next.drafts.map(draft => draft.review.counts) == [[0, 0, 0, 0], [0, 1, 1], [1, 1, 1, 2, 0]]
  expect next.offender_count() == 4 and next.offenders_before(3) == 2
}

test "an edit changes only its row's type, and undo takes back the last one in any type" {
  start = pay_book(pay.rows)
  var book = copy start
  book.change(0, (edit layout) => layout.add_boundary(5))
  expect book.drafts[0].layout.fields.size == 4 and book.drafts[1..] == start.drafts[1..]

  book.override_kind(3, 3, :text)
  expect book.offender_count() == 0
  expect book.undo() == 3 and book.offender_count() == 1
  expect book.undo() == 0 and book == start
  expect book.undo() is none
}
