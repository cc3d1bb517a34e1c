// Counts what one record type's rows have in each column, and says what those counts are a sign of.
// These are rules of thumb, each of which allows for some rows that break it.
import parallel
import ./shape { Shape }
import ./sheet { Sheet, max_measured_columns }
import ./survey { Columns }

// Counts of the rows that have something in one column.
pub data Column {
  filled: Int = 0,
  digits: Int = 0,
  letters: Int = 0,
  // Digits, and the marks that numbers are written with.
  numeric: Int = 0,
  // The column before is filled too.
  joined: Int = 0,
  // A word starts here, one space after another.
  next_words: Int = 0,
  // The row before has the same thing here.
  repeats: Int = 0,
}

// The rows in which a word starts at this column.
fn Column.starts(self) -> Int { @filled - @joined }

pub type Profile {
  // The rows that were counted, which are all those of the right width. The others are likely to be
  // shifted, and would blur the boundaries.
  pub readonly rows: List<Size>,
  columns: List<Column>,
}

pub fn Profile.of(sheet: Sheet, shape: Shape) -> Profile {
  var rows = List<Size>()
  for row in 0..sheet.row_count() {
    width = sheet.width(row)
    is_trimmed = shape.allows_short_rows and 0 < width < shape.width
    if width == shape.width or is_trimmed { rows.push(row) }
  }

  columns = parallel.fold(
    rows.size,
    16,
    List.filled(min(shape.width, max_measured_columns), Column {}),
    (edit counts, at) => {
      above = if at > 0 { sheet.cells(rows[at - 1]) } else { "".bytes }
      count_row(edit counts, sheet.cells(rows[at]), above)
    },
    (edit counts, take other) => {
      for at, column in other { counts[at].add_all(column) }
    },
  )
  Profile { rows, columns }
}

pub fn Profile.width(self) -> Size { @columns.size }

// The columns beyond either end of the rows are blank.
pub fn Profile.at(self, column: Int) -> Column { @columns.get(column) else Column {} }

const number_marks = ascii_set("0123456789.,+-$")

fn count_row(edit columns: [Column], cells: [u8], above: [u8]) {
  for at, cell in cells.first_items(columns.size) {
    if cell == ' ' { continue }
    edit column = columns[at]
    is_joined = at >= 1 and cells[at - 1] != ' '
    column.filled += 1
    column.digits += Int(cell.is_digit())
    column.letters += Int(cell.is_letter() or cell >= 0x80)
    column.numeric += Int(number_marks.has(cell))
    column.joined += Int(is_joined)
    column.next_words += Int(not is_joined and at >= 2 and cells[at - 2] != ' ')
    column.repeats += Int(above.get(at) == cell)
  }
}

fn Column.add_all(edit self, other: Column) {
  @filled += other.filled
  @digits += other.digits
  @letters += other.letters
  @numeric += other.numeric
  @joined += other.joined
  @next_words += other.next_words
  @repeats += other.repeats
}

// Whether `part` is at least this percentage of `whole`, and isn't 0.
fn reaches(part: Int, percent: Int, whole: Int) -> Bool {
  part > 0 and 100 * part >= percent * whole
}

// The fewest rows that count as a pattern and not as an accident.
pub fn Profile.quorum(self) -> Int {
  if @rows.size < 6 { 1 } else { 2 + @rows.size / 200 }
}

pub fn Profile.is_filled(self, column: Int, percent: Int) -> Bool {
  reaches(@at(column).filled, percent, @rows.size)
}

fn Column.is_digits(self) -> Bool { reaches(@digits, 90, @filled) }
fn Column.is_letters(self) -> Bool { reaches(@letters, 90, @filled) }
fn Column.is_numeric(self) -> Bool { reaches(@numeric, 75, @filled) }

// Whether this column holds the signs of the numbers before it, as in 12.50-.
fn Profile.is_trailing_sign(self, column: Int) -> Bool {
  here = @at(column)
  here.is_numeric() and here.digits == 0 and here.starts() == 0 and @at(column - 1).is_digits()
}

// Whether a field that's aligned on the left starts here, after the padding of another.
pub fn Profile.starts_word(self, column: Int) -> Bool {
  here = @at(column)
  if here.starts() < @quorum() or @is_inside_phrase(column) { return false }

  // A few rows that are shifted left begin just before the rest.
  if any ahead in 1..=3 { @at(column + ahead).filled >= 4 * here.filled } { return false }
  here.filled >= 4 * @at(column - 1).filled
    or (@is_filled(column, 95) and not @is_filled(column - 1, 80))
}

// Whether the words that start here only carry on a text, as in "NEW YORK".
fn Profile.is_inside_phrase(self, column: Int) -> Bool {
  here = @at(column)
  if @is_trailing_sign(column - 1) { return false }
  is_in_tail = not @is_filled(column - 2, 90) and not @is_filled(column, 50)
  has_uneven_gap = @is_filled(column - 1, if @rows.size < 50 { 15 } else { 6 })
  reaches(here.next_words, 90, here.starts()) and (has_uneven_gap or is_in_tail)
}

// Whether digits run straight into letters here, or letters into digits.
pub fn Profile.changes_class(self, column: Int) -> Bool {
  (before, here) = (@at(column - 1), @at(column))
  if before.is_digits() and here.is_letters() {
    reaches(here.joined - before.letters, 5, @rows.size)
  } else if before.is_letters() and here.is_digits() {
    reaches(here.joined - before.digits, 5, @rows.size) and not @ends_prefix(column)
  } else {
    false
  }
}

// Whether the letters before this column are a short prefix that every row has, as in INV0042.
fn Profile.ends_prefix(self, column: Int) -> Bool {
  for back in 1..=4 {
    letter = @at(column - back)
    if not letter.is_letters() or not @is_filled(column - back, 50) { return back > 1 }
    if not reaches(letter.repeats + 1, 90, letter.filled) { return false }
  }

  false
}

// Whether the numbers in the column before this one carry on into it.
pub fn Profile.continues_number(self, column: Int) -> Bool {
  (before, here) = (@at(column - 1), @at(column))
  before.is_numeric()
    and here.is_numeric()
    and not @is_trailing_sign(column - 1)
    and reaches(here.joined, 75, before.filled)
}

// Returns where the blank columns before `head` begin. The longest values of the field before them
// are kept whole.
pub fn Profile.padding_before(self, head: Size) -> Size {
  var start = head
  while start > 0 and @at(start - 1).filled < @quorum() { start -= 1 }
  while 0 < start < head and @carries_on_text(start) { start += 1 }
  start
}

fn Profile.carries_on_text(self, column: Int) -> Bool {
  next_word = @at(column + 1)
  @at(column).joined > 0
    or not @is_filled(column - 1, 50) and (@at(column).next_words > 0 or next_word.next_words > 0)
}

// Whether the columns from `start` on mostly have digits just where the mask has letters.
pub fn Profile.could_hold(self, mask: Str, start: Size) -> Bool {
  every at in 0..mask.size {
    column = @at(start + at)
    column.filled >= @quorum() and mask[at].is_letter() == reaches(column.digits, 50, column.filled)
  }
}

// Widens a date column to take in its padding and its broken values, as far as `around`. If there's
// a neighbor on the way, it stops within `room`, where that cuts the fewest values.
pub fn Profile.padded(self, dates: Columns, room: Columns, around: Columns) -> Columns {
  var field = around
  if @first_used(around.start, dates.start) is some(neighbor) {
    field.start = dates.start
    for start in reverse max(room.start, neighbor + 1)..dates.start {
      if @cut_by(start) <= @cut_by(field.start) { field.start = start }
    }
  }

  if @first_used(dates.end, around.end) is not none {
    field.end = dates.end
    for end in dates.end..=min(room.end, around.end) {
      if @cut_by(end) <= @cut_by(field.end) { field.end = end }
    }
  }

  field
}

// The first of these columns that has more in it than an accident.
fn Profile.first_used(self, start: Size, end: Size) -> Size? {
  start + try @columns[start..end].find_where(column => column.filled >= @quorum())
}

// How many words a boundary at this column would cut, and how many phrases.
fn Profile.cut_by(self, column: Size) -> (Int, Int) {
  (@at(column).joined, @at(column).next_words + @at(column + 1).next_words)
}
