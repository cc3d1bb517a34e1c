// Measures a file's rows and columns, which is the evidence for suggesting boundaries.
part of suggest

// How wide the rows are meant to be.
data Shape { width: Size, allows_short_rows: Bool }

// In a trimmed file, a row that's this much longer than all the others is taken to be broken.
const outlier_columns = 10

// All that a shape goes by in a row. It's padded if it ends in a space.
data Outline { width: Size, is_padded: Bool }

fn Shape.of(sheet: Sheet) -> Shape {
  Shape.of_outlines(List.filled_by(sheet.row_count(), row => {
    Outline { width: sheet.width(row), is_padded: sheet.cells(row).last() == ' ' }
  }))
}

fn Shape.of_outlines(outlines: [Outline]) -> Shape {
  var rows_by_width = Map<Size, Int>(), rows = 0, padded_rows = 0
  for outline in outlines {
    if outline.width == 0 { continue }
    rows_by_width.increment(outline.width)
    rows += 1
    if outline.is_padded { padded_rows += 1 }
  }

  widths = rows_by_width.entry_list().sorted_by(entry => entry.key)
  usual = widths.max_by(entry => (entry.value, entry.key))
    else return Shape { width: 1, allows_short_rows: false }

  // Allowing short rows hides the ones that were cut off, so it takes strong evidence.
  other_rows = rows - usual.value
  longer_rows = widths.sum(entry => if entry.key > usual.key { entry.value } else { 0 })
  is_uneven = other_rows > 2 and (4 * other_rows > rows or 10 * longer_rows > rows)
  is_trimmed = is_uneven and 20 * padded_rows < rows
  if not is_trimmed { return Shape { width: usual.key, allows_short_rows: false } }

  var width: Size = 0, covered = 0
  for entry in widths {
    if 50 * covered >= 49 * rows and entry.key > width + outlier_columns { break }
    width = entry.key
    covered += entry.value
  }

  Shape { width, allows_short_rows: true }
}

// Nothing that the rows say, such as a date, can widen a layout or allow short rows.
pub proof fn only_widths_and_padding_count(one: Sheet, other: Sheet) {
  require one.row_count() == other.row_count()
  require every row in 0..one.row_count() {
    (these, those) = (one.cells_or_empty(row), other.cells_or_empty(row))
    these.size == those.size and (these.last() == ' ') == (those.last() == ' ')
  }

  claim Shape.of(one) == Shape.of(other)
}

// Counts of the rows that have something in one column.
data Column {
  filled: Int = 0,
  digits: Int = 0,
  letters: Int = 0,
  // Digits, and the marks that numbers are written with.
  numeric: Int = 0,
  // The column before is filled too.
  joined: Int = 0,
  // A word starts here, one space after another.
  next_words: Int = 0,
  // The row before has the same thing here.
  repeats: Int = 0,
}

// The rows in which a word starts at this column.
fn Column.starts(self) -> Int { @filled - @joined }

type Profile {
  // The rows that were counted, which are all those of the right width. The others are likely to be
  // shifted, and would blur the boundaries.
  rows: List<Size>,
  columns: List<Column>,
}

fn Profile.of(sheet: Sheet, shape: Shape) -> Profile {
  var rows = List<Size>()
  for row in 0..sheet.row_count() {
    width = sheet.width(row)
    is_trimmed = shape.allows_short_rows and 0 < width < shape.width
    if width == shape.width or is_trimmed { rows.push(row) }
  }

  columns = parallel.fold(
    rows.size,
    16,
    List.filled(min(shape.width, max_measured_columns), Column {}),
    (edit counts, at) => {
      above = if at > 0 { sheet.cells(rows[at - 1]) } else { "".bytes }
      count_row(edit counts, sheet.cells(rows[at]), above)
    },
    (edit counts, take other) => {
      for at, column in other { counts[at].add_all(column) }
    },
  )
  Profile { rows, columns }
}

fn Profile.width(self) -> Size { @columns.size }

// The columns beyond either end of the rows are blank.
fn Profile.at(self, column: Int) -> Column { @columns.get(column) else Column {} }

const number_marks = ascii_set("0123456789.,+-$")

fn count_row(edit columns: [Column], cells: [u8], above: [u8]) {
  for at, cell in cells.first_items(columns.size) {
    if cell == ' ' { continue }
    edit column = columns[at]
    is_joined = at >= 1 and cells[at - 1] != ' '
    column.filled += 1
    column.digits += Int(cell.is_digit())
    column.letters += Int(cell.is_letter() or cell >= 0x80)
    column.numeric += Int(number_marks.has(cell))
    column.joined += Int(is_joined)
    column.next_words += Int(not is_joined and at >= 2 and cells[at - 2] != ' ')
    column.repeats += Int(above.get(at) == cell)
  }
}

fn Column.add_all(edit self, other: Column) {
  @filled += other.filled
  @digits += other.digits
  @letters += other.letters
  @numeric += other.numeric
  @joined += other.joined
  @next_words += other.next_words
  @repeats += other.repeats
}
