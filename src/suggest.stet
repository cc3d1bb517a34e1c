// Suggests a layout for one record type's rows. Its Shape gives the width, rules of thumb on a
// Profile give the boundaries, and the rule that a date column is kept whole outranks those.
//
// Dates are looked for twice, since each search finds some that the other can't.
// - `mark_landmarks` is one of the rules of thumb. It finds a date or a time even among other
//   digits, as in 0413519970128, where only the rows' agreement shows where it starts. So it needs
//   values of full length in the same columns, and it leaves out six-digit dates, which turn up
//   there by chance.
// - A Survey comes last, and upholds the rule. It takes any pattern, length and alignment, as in a
//   column that has both 4/9/24 and 4/10/24, and judges them as the guess will. But it has to see
//   where each date starts and ends, so it only finds those between spaces, letters or a row's
//   ends.
import ./guess { Tally }
import ./kinds { Kind }
import ./layout { Field, Layout }
import ./profile { Profile }
import ./shape { Shape }
import ./sheet { Sheet }
import ./survey { Columns, Survey }

pub fn layout_for(sheet: Sheet) -> Layout {
  // Wherever the boundaries are, each type is guessed from its own field's columns.
  claim every index, field in result.fields {
    field.kind == Tally.of(sheet, result.start(index), field.end).guess()
  }

  claim result.width() == Shape.of(sheet).width
  claim result.allows_short_rows == allows_short_rows(sheet)

  shape = Shape.of(sheet)
  var fields = List<Field>(), start: Size = 0
  for end in boundaries(sheet, Profile.of(sheet, shape)) + [shape.width] {
    invariant start == (fields.last()?.end else 0)
    invariant every index, field in fields {
      field.kind == Tally.of(sheet, fields.get(index - 1)?.end else 0, field.end).guess()
    }

    fields.push(Field { end, kind: Tally.of(sheet, start, end).guess() })
    start = end
  }

  Layout.of(fields, shape.allows_short_rows) else panic("the boundaries are in order")
}

pub fn allows_short_rows(sheet: Sheet) -> Bool { Shape.of(sheet).allows_short_rows }

// Returns the columns at which a field starts, in order, apart from the first.
fn boundaries(sheet: Sheet, profile: Profile) -> List<Size> {
  var is_boundary = List.filled_by(profile.width(), column => {
    profile.starts_word(column) or profile.changes_class(column)
  })

  mark_right_aligned(edit is_boundary, profile)
  mark_landmarks(edit is_boundary, sheet, profile)

  // Blank columns don't get a field of their own. They stay with the field before them.
  var kept = List<Size>(), pending: Size? = none, has_field = false
  for column in 0..profile.width() {
    if is_boundary[column] and has_field { pending = column }
    if profile.at(column).filled >= profile.quorum() {
      if pending.take() is some(start) { kept.push(start) }
      has_field = true
    }
  }

  with_whole_dates(kept, profile, Survey.of(sheet, profile.width()))
}

// Moves the boundaries around each date column that isn't already in one date field.
fn with_whole_dates(take starts: List<Size>, profile: Profile, sighted: Survey) -> List<Size> {
  found = sighted.date_columns()
  var settled: Size = 0
  for index, dates in found {
    next = starts.first_where(start => start >= dates.end) else profile.width()
    around = Columns {
      start: max(starts.last_where(start => start <= dates.start) else 0, settled),
      end: min(next, found.get(index + 1)?.start else next),
    }

    is_cut = starts.any(start => dates.start < start < dates.end)
    field = if not is_cut and sighted.is_date(around) {
      around
    } else {
      padded = profile.padded(dates, sighted.room_of(dates), around)
      if sighted.is_date(padded) { padded } else { dates }
    }

    starts = starts.filter(start => start < field.start)
      + [field.start, field.end].filter(start => 0 < start < profile.width())
      + starts.filter(start => start > field.end)
    settled = field.end
  }

  starts
}

// A number that's aligned on the right starts in different columns from row to row. It gets one
// boundary, before its padding.
fn mark_right_aligned(edit is_boundary: [Bool], profile: Profile) {
  for column in 1..profile.width() {
    here = profile.at(column)
    new_numbers = here.numeric - here.joined
    if new_numbers < profile.quorum() or not profile.is_filled(column, 10) { continue }

    var head = column
    while profile.continues_number(head) { head -= 1 }
    if head == column { continue }

    start = profile.padding_before(head)
    is_boundary[start..column + 1].fill(false)
    is_boundary[start] = true
  }
}

// A date or a time, which is a field of its own even in the middle of a run of digits. `mask` has
// a letter wherever a value has a digit.
data Landmark { kind: Kind, mask: Text }

const landmarks = Kind.all
    .filter(kind => kind.is_distinctive_date())
    .map(kind => Landmark { kind, mask: kind.pattern.replace("MON", "---") })
  + [Landmark { kind: :time, mask: "HH:MM:SS" }]

// Gives each landmark a field, from left to right, and removes any boundaries inside it.
fn mark_landmarks(edit is_boundary: [Bool], sheet: Sheet, profile: Profile) {
  var start: Size = 0
  while start < profile.width() {
    // The profile rules out most columns, which saves reading the rows again.
    found = landmarks.first_where(landmark => {
      profile.could_hold(landmark.mask, start) and holds(sheet, profile, landmark, start)
    })

    end = start + (found?.mask.size else 0)
    if end > start {
      is_boundary[start..end].fill(false)
      is_boundary[start] = true
      if profile.is_filled(end, 15) { is_boundary[end] = true }
    }

    start = max(end, start + 1)
  }
}

// Whether two thirds of the rows that have anything at `start` have the landmark there.
fn holds(sheet: Sheet, profile: Profile, landmark: Landmark, start: Size) -> Bool {
  var misses = 0
  for row in profile.rows {
    cells = sheet.cells(row)
    if cells.get(start) is none | some(' ') { continue }
    value = guess.value_in(cells, start, start + landmark.mask.size)
    if value.size < landmark.mask.size or landmark.kind.flaw(value) is not none { misses += 1 }
    if 3 * misses > profile.at(start).filled { return false }
  }

  true
}
