import csv
import ./export
import ./layout { Field }
import ./model
import ./sheet { Unit }
import ./suggest
import ./testing/fixtures { mark, next_pay_rows, pay_rows, pay_schema }

fn pay_book(rows: Str) -> Book { Book.new(Sheet.new(copy rows.bytes), pay_schema()) }

// Each type's rows, by their numbers in the file.
fn Book.numbers(self) -> List<List<Int>> {
  @drafts.map(draft => draft.sheet.origins.map(row => row + 1))
}

test "each type has its own rows, which may be none" {
  expect pay_book(pay_rows).numbers() == [[1], [6], [2, 3, 4, 5]]

  next = pay_book(next_pay_rows)
  expect next.numbers() == [[], [2, 5], [1, 3, 4]]
  expect next.type_at(4) == 1 and next.rank_of(4) == 1 and next.rank_of(3) == 2
}

test "a row is judged by its own type's fields, and counted only there" {
  expect pay_book(pay_rows).offender_count() == 1

  next = pay_book(next_pay_rows)
  expect next.drafts.map(draft => draft.review.counts) == [[0, 0, 0, 0], [0, 1, 1], [1, 1, 1, 2, 0]]
  expect next.offender_count() == 4 and next.offenders_before(3) == 2
}

test "an edit changes only its row's type, and undo takes back the last one in any type" {
  start = pay_book(pay_rows)
  var book = copy start
  book.change(0, (edit layout) => layout.add_boundary(5))
  expect book.drafts[0].layout.fields.size == 4 and book.drafts[1..] == start.drafts[1..]

  book.override_kind(3, 3, :text)
  expect book.offender_count() == 0
  expect book.undo() == 3 and book.offender_count() == 1
  expect book.undo() == 0 and book == start
  expect book.undo() is none
}

fn new_book(rows: [u8], unit: Unit? = none) -> Book {
  file = Sheet.new(copy rows, unit)
  Book.new(file, Schema.only_other(suggest.layout_for(file)))
}

test "a removed type's rows go to the next type that has their marker" {
  var book = new_book("AB1\nAC2\nXB3\nXY4\n")
  mark(edit book, 0, "1", "first")
  mark(edit book, 2, "2", "second")
  expect book.numbers() == [[1, 2], [3], [4]]

  book.remove_type(0)
  expect book.numbers() == [[1, 3], [2, 4]]
  expect book.undo() == 0 and book.numbers() == [[1, 2], [3], [4]]
}

test "a type whose rows change keeps what the user chose, and the rest is guessed again" {
  var book = pay_book(pay_rows)
  book.override_kind(1, 1, :integer)
  mark(edit book, 1, "1", "detail")
  expect book.schema.layouts[3].fields == [
    Field { end: 1, name: "kind", kind: :filler },
    Field { end: 7, name: "id", kind: :integer, is_overridden: true },
    Field { end: 17, name: "name", kind: :filler },
    Field { end: 25, name: "paid", kind: :filler },
  ]
}

test "a type whose rows don't change keeps the types that were saved" {
  // From these rows, tail's count would be guessed to be text, and all of head filler.
  var book = pay_book(next_pay_rows)
  mark(edit book, 0, "1", "detail")
  book.remove_type(0)
  expect book.schema.layouts[..2] == pay_schema().layouts[..2]
}

// Each u8 picks a row or a column.
type Edit = mark(u8, u8, u8) | unmark(u8) | split(u8, u8) | choose(u8, Kind?) | restart(u8) | undo

type Edits = List<Edit> where it.size <= 12

fn Book.apply(edit self, step: Edit, name: Str) {
  (rows, other) = (@file.row_count(), @schema.types.size)
  match step {
    :mark(row, start, more) => if @type_at(row % rows) == other {
      mark(edit self, row % rows, "{1 + start % 3}-{1 + start % 3 + more % 3}", name)
    }
    :unmark(row) => if @type_at(row % rows) < other { @remove_type(row % rows) }
    :split(row, column) => @change(row % rows, (edit next) => next.add_boundary(column % 9))
    :choose(row, kind) => @override_kind(row % rows, 0, kind)
    :restart(row) => @suggest_again(row % rows)
    :undo => _ = @undo()
  }
}

// The first type whose marker is the row's value. Markers go by bytes, as in a file that isn't
// UTF-8.
fn model_owner(types: [RecordType], row: Str, unit: Unit) -> Size {
  columns = model.columns([0xff], row, unit)
  for index, RecordType { marker, .. } in types {
    if model.value(columns, marker.start, marker.end) == marker.value.bytes { return index }
  }

  types.size
}

test "after any edits, each type is judged and exported as a file of just its rows would be" (
  picks: List<List<u8>>,
  unit: Unit,
  edits: Edits,
) {
  pieces = ["A", "B", "0", " ", ",", "é", "19990131"]
  rows = (picks + [[0]]).map(row => row.map(pick => pieces[pick % pieces.size]).join(""))
  var book = new_book(rows.join("\n") + "\n", unit), history = List<Book>()
  for at, step in edits {
    before = copy book
    book.apply(step, "t{at}") catch _ { expect book == before }
    if step is :undo {
      expect book == (history.pop() else before)
    } else if book != before {
      history.push(before)
    }
  }

  for index, draft in book.drafts {
    own = List
      .filled_by(rows.size, row => Size(row))
      .filter(row => model_owner(book.schema.types, rows[row], unit) == index)
    sheet = Sheet.new(own.map(row => "{rows[row]}\n").join("").into_bytes(), unit)
    alone = Draft.new(Frozen.of(sheet), draft.layout)
    expect draft.sheet.origins == own
    expect draft.review == alone.review and draft.tallies == alone.tallies
    expect suggest.layout_for(draft.sheet.value) == suggest.layout_for(sheet)

    copied = export.delimited(draft.sheet.value, draft.layout, :comma, "row")
    records = csv.rows(copied.bytes.utf8() else panic("it's UTF-8"), ',')[1..]
    expect records.map(values => (values[0], values[1..].join("").replace(" ", "")))
      == own.map(row => ("{row + 1}", rows[row].replace(" ", "")))
  }
}
