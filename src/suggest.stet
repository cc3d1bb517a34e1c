// Suggests boundaries. Most come from rules of thumb, each of which allows for some rows that break
// it. The rule that a date column is kept whole outranks them all.
part profile

import parallel
import ./guess { Tally }
import ./kinds { Kind }
import ./layout { Field, Layout }
import ./sheet { Sheet, max_measured_columns }
import ./survey { Columns, Survey }

pub fn layout_for(sheet: Sheet) -> Layout {
  // Wherever the boundaries are, each type is guessed from its own field's columns.
  claim every index, field in result.fields {
    field.kind == Tally.of(sheet, result.start(index), field.end).guess()
  }

  claim result.width() == Shape.of(sheet).width
  claim result.allows_short_rows == allows_short_rows(sheet)

  shape = Shape.of(sheet)
  var fields = List<Field>(), start: Size = 0
  for end in boundaries(sheet, Profile.of(sheet, shape)) + [shape.width] {
    invariant start == (fields.last()?.end else 0)
    invariant every index, field in fields {
      field.kind == Tally.of(sheet, fields.get(index - 1)?.end else 0, field.end).guess()
    }

    fields.push(Field { end, kind: Tally.of(sheet, start, end).guess() })
    start = end
  }

  Layout.of(fields, shape.allows_short_rows) else panic("the boundaries are in order")
}

pub fn allows_short_rows(sheet: Sheet) -> Bool { Shape.of(sheet).allows_short_rows }

// Returns the columns at which a field starts, in order, apart from the first.
fn boundaries(sheet: Sheet, profile: Profile) -> List<Size> {
  var is_boundary = List.filled_by(profile.width(), column => {
    profile.starts_word(column) or profile.changes_class(column)
  })

  mark_right_aligned(edit is_boundary, profile)
  mark_landmarks(edit is_boundary, sheet, profile)

  // Blank columns don't get a field of their own. They stay with the field before them.
  var kept = List<Size>(), pending: Size? = none, has_field = false
  for column in 0..profile.width() {
    if is_boundary[column] and has_field { pending = column }
    if profile.at(column).filled >= profile.quorum() {
      if pending.take() is some(start) { kept.push(start) }
      has_field = true
    }
  }

  with_whole_dates(kept, profile, Survey.of(sheet, profile.width()))
}

// Moves the boundaries around each date column that isn't already in one date field.
fn with_whole_dates(take starts: List<Size>, profile: Profile, sighted: Survey) -> List<Size> {
  found = sighted.date_columns()
  var settled: Size = 0
  for index, dates in found {
    next = starts.first_where(start => start >= dates.end) else profile.width()
    around = Columns {
      start: max(starts.last_where(start => start <= dates.start) else 0, settled),
      end: min(next, found.get(index + 1)?.start else next),
    }

    is_cut = starts.any(start => dates.start < start < dates.end)
    field = if not is_cut and sighted.is_date(around) {
      around
    } else {
      padded = profile.padded(dates, sighted.room_of(dates), around)
      if sighted.is_date(padded) { padded } else { dates }
    }

    starts = starts.filter(start => start < field.start)
      + [field.start, field.end].filter(start => 0 < start < profile.width())
      + starts.filter(start => start > field.end)
    settled = field.end
  }

  starts
}

// Widens a date column to take in its padding and its broken values, as far as `around`. If there's
// a neighbor on the way, it stops within `room`, where that cuts the fewest values.
fn Profile.padded(self, dates: Columns, room: Columns, around: Columns) -> Columns {
  var field = around
  if @first_used(around.start, dates.start) is some(neighbor) {
    field.start = dates.start
    for start in reverse max(room.start, neighbor + 1)..dates.start {
      if @cut_by(start) <= @cut_by(field.start) { field.start = start }
    }
  }

  if @first_used(dates.end, around.end) is not none {
    field.end = dates.end
    for end in dates.end..=min(room.end, around.end) {
      if @cut_by(end) <= @cut_by(field.end) { field.end = end }
    }
  }

  field
}

// The first of these columns that has more in it than an accident.
fn Profile.first_used(self, start: Size, end: Size) -> Size? {
  start + try @columns[start..end].find_where(column => column.filled >= @quorum())
}

// How many words a boundary at this column would cut, and how many phrases.
fn Profile.cut_by(self, column: Size) -> (Int, Int) {
  (@at(column).joined, @at(column).next_words + @at(column + 1).next_words)
}

// Whether `part` is at least this percentage of `whole`, and isn't 0.
fn reaches(part: Int, percent: Int, whole: Int) -> Bool {
  part > 0 and 100 * part >= percent * whole
}

// The fewest rows that count as a pattern and not as an accident.
fn Profile.quorum(self) -> Int {
  if @rows.size < 6 { 1 } else { 2 + @rows.size / 200 }
}

fn Profile.is_filled(self, column: Int, percent: Int) -> Bool {
  reaches(@at(column).filled, percent, @rows.size)
}

fn Column.is_digits(self) -> Bool { reaches(@digits, 90, @filled) }
fn Column.is_letters(self) -> Bool { reaches(@letters, 90, @filled) }
fn Column.is_numeric(self) -> Bool { reaches(@numeric, 75, @filled) }

// Whether this column holds the signs of the numbers before it, as in 12.50-.
fn Profile.is_trailing_sign(self, column: Int) -> Bool {
  here = @at(column)
  here.is_numeric() and here.digits == 0 and here.starts() == 0 and @at(column - 1).is_digits()
}

// Whether a field that's aligned on the left starts here, after the padding of another.
fn Profile.starts_word(self, column: Int) -> Bool {
  here = @at(column)
  if here.starts() < @quorum() or @is_inside_phrase(column) { return false }

  // A few rows that are shifted left begin just before the rest.
  if any ahead in 1..=3 { @at(column + ahead).filled >= 4 * here.filled } { return false }
  here.filled >= 4 * @at(column - 1).filled
    or (@is_filled(column, 95) and not @is_filled(column - 1, 80))
}

// Whether the words that start here only carry on a text, as in "NEW YORK".
fn Profile.is_inside_phrase(self, column: Int) -> Bool {
  here = @at(column)
  if @is_trailing_sign(column - 1) { return false }
  is_in_tail = not @is_filled(column - 2, 90) and not @is_filled(column, 50)
  has_uneven_gap = @is_filled(column - 1, if @rows.size < 50 { 15 } else { 6 })
  reaches(here.next_words, 90, here.starts()) and (has_uneven_gap or is_in_tail)
}

// Whether digits run straight into letters here, or letters into digits.
fn Profile.changes_class(self, column: Int) -> Bool {
  (before, here) = (@at(column - 1), @at(column))
  if before.is_digits() and here.is_letters() {
    reaches(here.joined - before.letters, 5, @rows.size)
  } else if before.is_letters() and here.is_digits() {
    reaches(here.joined - before.digits, 5, @rows.size) and not @ends_prefix(column)
  } else {
    false
  }
}

// Whether the letters before this column are a short prefix that every row has, as in INV0042.
fn Profile.ends_prefix(self, column: Int) -> Bool {
  for back in 1..=4 {
    letter = @at(column - back)
    if not letter.is_letters() or not @is_filled(column - back, 50) { return back > 1 }
    if not reaches(letter.repeats + 1, 90, letter.filled) { return false }
  }

  false
}

// A number that's aligned on the right starts in different columns from row to row. It gets one
// boundary, before its padding.
fn mark_right_aligned(edit is_boundary: [Bool], profile: Profile) {
  for column in 1..profile.width() {
    here = profile.at(column)
    new_numbers = here.numeric - here.joined
    if new_numbers < profile.quorum() or not profile.is_filled(column, 10) { continue }

    var head = column
    while profile.continues_number(head) { head -= 1 }
    if head == column { continue }

    start = profile.padding_before(head)
    is_boundary[start..column + 1].fill(false)
    is_boundary[start] = true
  }
}

// Whether the numbers in the column before this one carry on into it.
fn Profile.continues_number(self, column: Int) -> Bool {
  (before, here) = (@at(column - 1), @at(column))
  before.is_numeric()
    and here.is_numeric()
    and not @is_trailing_sign(column - 1)
    and reaches(here.joined, 75, before.filled)
}

// Returns where the blank columns before `head` begin. The longest values of the field before them
// are kept whole.
fn Profile.padding_before(self, head: Size) -> Size {
  var start = head
  while start > 0 and @at(start - 1).filled < @quorum() { start -= 1 }
  while 0 < start < head and @carries_on_text(start) { start += 1 }
  start
}

fn Profile.carries_on_text(self, column: Int) -> Bool {
  next_word = @at(column + 1)
  @at(column).joined > 0
    or not @is_filled(column - 1, 50) and (@at(column).next_words > 0 or next_word.next_words > 0)
}

// A date or a time, which is a field of its own even in the middle of a run of digits. `shape` has
// a letter wherever a value has a digit.
data Landmark { kind: Kind, shape: Text }

const landmarks = Kind.all
    .filter(kind => kind.is_distinctive_date())
    .map(kind => Landmark { kind, shape: kind.pattern.replace("MON", "---") })
  + [Landmark { kind: :time, shape: "HH:MM:SS" }]

fn mark_landmarks(edit is_boundary: [Bool], sheet: Sheet, profile: Profile) {
  var start: Size = 0
  while start < profile.width() {
    found = landmarks.first_where(landmark => {
      profile.could_hold(landmark, start) and holds(sheet, profile, landmark, start)
    })

    end = start + (found?.shape.size else 0)
    if end > start {
      is_boundary[start..end].fill(false)
      is_boundary[start] = true
      if profile.is_filled(end, 15) { is_boundary[end] = true }
    }

    start = max(end, start + 1)
  }
}

// A quick test that saves reading the rows again for most columns.
fn Profile.could_hold(self, landmark: Landmark, start: Size) -> Bool {
  every at in 0..landmark.shape.size {
    column = @at(start + at)
    column.filled >= @quorum()
      and landmark.shape[at].is_letter() == reaches(column.digits, 50, column.filled)
  }
}

// Whether two thirds of the rows that have anything at `start` have the landmark there.
fn holds(sheet: Sheet, profile: Profile, landmark: Landmark, start: Size) -> Bool {
  var misses = 0
  for row in profile.rows {
    cells = sheet.cells(row)
    if cells.get(start) is none | some(' ') { continue }
    value = guess.value_in(cells, start, start + landmark.shape.size)
    if value.size < landmark.shape.size or landmark.kind.flaw(value) is not none { misses += 1 }
    if 3 * misses > profile.at(start).filled { return false }
  }

  true
}
