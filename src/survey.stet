// Finds the columns that would be guessed to be dates, without knowing any boundaries. One reading
// of the rows notes where they have dates and blanks, which is enough to guess for any columns.
import parallel
import ./guess { Tally }
import ./kinds { Kind }
import ./sheet { Sheet }

// Each kind of date, with its separator.
const date_kinds = Kind.all
  .filter(kind => kind.is_date())
  .map(kind => (kind, kind.pattern.bytes.first_where(byte => not byte.is_letter())))

// As in 240131 or 1/2/24, and 31-JAN-2024.
const shortest_date = 6
const longest_date = 11

pub data Columns { start: Size, end: Size }

fn Columns.contains(self, inner: Columns) -> Bool { @start <= inner.start and inner.end <= @end }

// A date that touches only spaces, letters or its row's ends. Its `room` adds the spaces around it.
data Sighting { kind: Kind, date: Columns, room: Columns }

// Whether a field would have this date whole, and nothing else.
fn Sighting.is_value_of(self, field: Columns) -> Bool {
  field.contains(@date) and @room.contains(field)
}

// Each map counts rows. A gap is a run of blank columns that's wide enough for a date.
pub type Survey {
  // Only this many of each row's columns are searched.
  width: Size,
  rows: Size,
  sightings: Map<Sighting, Int> = Map(),
  gaps: Map<Columns, Int> = Map(),
}

pub fn Survey.of(sheet: Sheet, width: Size) -> Survey {
  parallel.fold(
    sheet.row_count(),
    16,
    Survey { width, rows: sheet.row_count() },
    (edit survey, row) => survey.add_row(sheet.cells(row)),
    (edit survey, take other) => {
      for sighting, rows in other.sightings { survey.sightings.get_or_insert(sighting, 0) += rows }
      for gap, rows in other.gaps { survey.gaps.get_or_insert(gap, 0) += rows }
    },
  )
}

fn Survey.add_row(edit self, cells: [u8]) {
  seen = cells.first_items(@width)
  var before = @blanks_at(seen, 0)
  loop {
    if before.end - before.start >= shortest_date { @gaps.increment(before) }
    if before.end == @width { return }

    after = @blanks_at(seen, before.end + seen[before.end..].find_or_end(' '))
    @add_word(cells, before, after)
    before = after
  }
}

// The run of blanks that starts here, which may be empty. A short row's missing columns are blank.
fn Survey.blanks_at(self, cells: [u8], start: Size) -> Columns {
  end = cells.skip(start, " ")
  Columns { start, end: if end < cells.size { end } else { @width } }
}

// Notes the dates between two runs of blanks.
fn Survey.add_word(edit self, cells: [u8], before: Columns, after: Columns) {
  for start in before.end..=after.start - shortest_date {
    if not is_edge(cells[start], cells.get(start - 1)) { continue }
    for end in start + shortest_date..=min(start + longest_date, after.start) {
      if not is_edge(cells[end - 1], cells.get(end)) { continue }
      room = Columns {
        start: if start == before.end { before.start } else { start },
        end: if end == after.start { after.end } else { end },
      }

      value = cells[start..end]
      mark = value.first_where(byte => not byte.is_digit() and not byte.is_letter())
      for (kind, separator) in date_kinds {
        // Reading a date is slow, and these rule out most kinds.
        if mark != separator or mark is none and value.size != kind.pattern.size { continue }
        if kind.flaw(value) is none {
          @sightings.increment(Sighting { kind, date: Columns { start, end }, room })
        }
      }
    }
  }
}

// Whether a date could start or end with the one cell, and be told apart from the other.
fn is_edge(inside: u8, outside: u8?) -> Bool {
  inside.is_digit() and outside is none | some(' ' | 'A'..='Z' | 'a'..='z' | 0x80..=0xff)
}

// Whether the dates that were sighted are enough for a field to be guessed to be a date.
pub fn Survey.is_date(self, field: Columns) -> Bool {
  var tally = Tally { filled: @rows }
  for gap, rows in @gaps {
    if gap.contains(field) { tally.filled -= rows }
  }

  for sighting, rows in @sightings {
    if sighting.is_value_of(field) { tally.fitting[Int(sighting.kind)] += rows }
  }

  tally.guess().is_date()
}

// How far a field could grow without adding anything to one of its dates.
pub fn Survey.room_of(self, field: Columns) -> Columns {
  var room = Columns { start: 0, end: @width }
  for sighting, _ in @sightings {
    if not sighting.is_value_of(field) { continue }
    room.start = max(room.start, sighting.room.start)
    room.end = min(room.end, sighting.room.end)
  }

  room
}

// The search for date columns
//
// A plain search would ask `is_date` about every start and end. That's over 500 million fields in
// the widest rows, and each question goes through every sighting and gap. Trying only fields as
// wide as a date won't do either, since a column's dates may be any distance out of line with each
// other.
//
// So it sweeps instead. With its start held still, a field's tally changes at only a few ends:
// where it takes in a whole date, and where it grows out of a date's room or out of a gap.
// `changes` lists those for every start, `date_ends` adds up one start's, and `date_columns`
// chooses among the fields that they find.

// A field that starts in one of `starts` gains these rows once it reaches to `end`, or loses them
// if they're negative. They fit `kind`, or with none, they're the rows that aren't blank.
data Change { starts: Columns, end: Size, kind: Kind?, rows: Int }

fn Survey.changes(self) -> List<Change> {
  var changes = List<Change>()

  // A field that starts in a gap is blank in those rows at first, until it passes the gap's end.
  for gap, rows in @gaps {
    changes.push(Change { starts: gap, end: gap.start, kind: none, rows: -rows })
    changes.push(Change { starts: gap, end: gap.end + 1, kind: none, rows })
  }

  // A field that starts at a date, or in the spaces before it, has that date as its value from the
  // date's end until it passes the room's.
  for Sighting { kind, date, room }, rows in @sightings {
    starts = Columns { start: room.start, end: date.start + 1 }
    changes.push(Change { starts, end: date.end, kind, rows })
    changes.push(Change { starts, end: room.end + 1, kind, rows: -rows })
  }

  changes.filter(change => change.end <= @width)
}

// The most dates that fields can hold from some column on, and the first of those fields.
data Plan { dates: Int = 0, first: Columns? = none }

// Returns the fields that would be guessed to be dates, in order and as narrow as they can be.
// Where several overlap, it picks those that hold the most dates between them.
pub fn Survey.date_columns(self) -> List<Columns> {
  // `active` has the changes that apply to the current start, and `waiting` those further left.
  var waiting = @changes().sorted_by(change => change.starts.end), active = List<Change>()

  // Starts go from right to left, so the best plan for what follows a field is already known.
  var plans = List.filled(@width + 1, Plan {})
  for start in reverse 0..@width {
    active.append(waiting.split_off(waiting.partition_point(change => change.starts.end <= start)))
    active.retain(change => change.starts.start <= start)
    active.sort_by_int(change => change.end)

    // Either no field starts here, or one does and the best plan from its end follows. A tie keeps
    // the later start and the earlier end, which is what makes the fields narrow.
    plans[start] = plans[start + 1]
    for (end, held) in @date_ends(active) {
      dates = held + plans[end].dates
      if dates > plans[start].dates { plans[start] = Plan { dates, first: Columns { start, end } } }
    }
  }

  // Each field of the best plan leads to the next.
  var found = List<Columns>()
  while plans[found.last()?.end else 0].first is some(next) { found.push(next) }
  found
}

// Takes the changes for one start, in order of their ends. Returns each end at which that field
// would be guessed to be a date, and how many dates it would hold.
fn Survey.date_ends(self, changes: [Change]) -> List<(Size, Size)> {
  var ends = List<(Size, Size)>(), tally = Tally { filled: @rows }
  for together in changes.chunks_by(change => change.end) {
    for change in together {
      match change.kind {
        some(kind) => tally.fitting[Int(kind)] += change.rows
        none => tally.filled += change.rows
      }
    }

    guessed = tally.guess()
    if guessed.is_date() { ends.push((together[0].end, tally.fits(guessed))) }
  }

  ends
}
