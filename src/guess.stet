// Guesses a field's type from how many of its values fit each one.
part guess_rules

import parallel
import ./kinds { Kind }
import ./sheet { Sheet }

const kind_count = Kind.all.size

// What was found in some columns, over all of one record type's rows.
pub data Tally {
  // The values that aren't blank.
  filled: Size = 0,
  with_leading_zero: Size = 0,
  // For each kind, how many of the filled values fit it.
  fitting: [Size; kind_count] = [0; kind_count],
}

// How many parts the rows are counted in, on as many threads as there are.
const part_count = 16

pub fn Tally.of(sheet: Sheet, start: Size, end: Size) -> Tally {
  // Every row of the sheet is counted, once.
  claim is_tally_of(result, values_in(sheet, start, end))

  edges = List.filled_by(part_count + 1, part => sheet.row_count() * part / part_count)
  parts = parallel.filled_by(part_count, part => {
    Tally.of_rows(sheet, edges[part], edges[part + 1], start, end)
  })

  var total = Tally {}
  spec values = values_in(sheet, start, end)
  for part, tally in parts {
    invariant is_tally_of(total, values[..edges[part]])

    prove is_tally_of(tally, values[edges[part]..edges[part + 1]])
    prove values[..edges[part + 1]] == values[..edges[part]] + values[edges[part]..edges[part + 1]]
    total.add_all(tally)
  }

  total
}

fn Tally.of_rows(sheet: Sheet, first_row: Size, end_row: Size, start: Size, end: Size) -> Tally {
  require first_row <= end_row <= sheet.row_count()
  claim is_tally_of(result, values_in(sheet, start, end)[first_row..end_row])

  var tally = Tally {}
  spec values = values_in(sheet, start, end)
  for row in first_row..end_row {
    invariant is_tally_of(tally, values[first_row..row])

    tally.add(value_in(sheet.cells(row), start, end))
  }

  tally
}

// The value that each row of the sheet has in these columns.
pub spec fn values_in(sheet: Sheet, start: Size, end: Size) -> [[u8]] {
  claim result.size == sheet.row_count()
  claim every row, value in result { value == unpadded(sheet.cells_or_empty(row), start, end) }

  range_list(0, sheet.row_count()).map(row => unpadded(sheet.cells_or_empty(row), start, end))
}

pub spec fn unpadded(cells: [u8], start: Size, end: Size) -> [u8] {
  reached = min(end, cells.size)
  if start < reached { cells[start..reached].trim_chars(" ") } else { [] }
}

pub spec fn count_filled(values: [[u8]]) -> Int { values.count(value => not value.is_empty()) }

pub spec fn count_fitting(values: [[u8]], kind: Kind) -> Int {
  values.count(value => not value.is_empty() and kinds.is_valid(kind, value))
}

pub spec fn is_tally_of(tally: Tally, values: [[u8]]) -> Bool {
  tally.filled == count_filled(values)
    and tally.with_leading_zero == values.count(value => kinds.is_zero_led(value))
    and every kind: Kind { tally.fitting[Int(kind)] == count_fitting(values, kind) }
}

// What a row has in these columns, or in as many of them as it reaches.
pub fn value_in(cells: [u8], start: Size, end: Size) -> [u8] {
  claim result == unpadded(cells, start, end)

  kinds.without_padding(cells[min(start, cells.size)..min(end, cells.size)])
}

fn Tally.add(edit self, value: [u8]) {
  claim @filled == old @filled + Int(not value.is_empty())
  claim @with_leading_zero == old @with_leading_zero + Int(kinds.is_zero_led(value))
  claim every kind: Kind {
    @fitting[Int(kind)]
      == (old @fitting)[Int(kind)] + Int(not value.is_empty() and kinds.is_valid(kind, value))
  }

  if value.is_empty() { return }
  @filled += 1
  if kinds.has_leading_zero(value) { @with_leading_zero += 1 }
  for at, kind in Kind.all {
    invariant every other: Kind {
      @fitting[Int(other)]
        == (old @fitting)[Int(other)] + Int(Int(other) < at and kinds.is_valid(other, value))
    }

    if kind.flaw(value) is none { @fitting[Int(kind)] += 1 }
  }
}

fn Tally.add_all(edit self, other: Tally) {
  claim @filled == old @filled + other.filled
  claim @with_leading_zero == old @with_leading_zero + other.with_leading_zero
  claim every at in 0..kind_count { @fitting[at] == (old @fitting)[at] + other.fitting[at] }

  @filled += other.filled
  @with_leading_zero += other.with_leading_zero
  for at in 0..kind_count { @fitting[at] += other.fitting[at] }
}

pub fn Tally.fits(self, kind: Kind) -> Size { @fitting[Int(kind)] }

// Whether at least three values in four fit.
fn Tally.mostly_fits(self, kind: Kind) -> Bool { 4 * @fits(kind) >= 3 * @filled }

pub fn Tally.guess(self) -> Kind {
  // A field is a date if more than half of its values are dates of one distinctive pattern.
  claim every kind: Kind {
    if @filled > 0 and kind.pattern.size > 6 and 2 * @fits(kind) > @filled { result.is_date() }
  }

  // Any pattern will do if three values in four fit it.
  claim every kind: Kind {
    if @filled > 0 and kind.is_date() and 4 * @fits(kind) >= 3 * @filled { result.is_date() }
  }

  // It's never called a date unless most of its values are that kind of date.
  claim if result.is_date() { 2 * @fits(result) > @filled }

  // A single leading zero keeps digits from being called a whole number, unless over 5% of the
  // values have signs or commas. They aren't called a decimal unless 10% have a fraction.
  claim if @with_leading_zero > 0 and 20 * (@fits(:integer) - @fits(:code)) <= @filled {
    result != :integer
  }

  claim if result is :decimal | :decimal_comma { 10 * (@fits(result) - @fits(:integer)) >= @filled }

  if @filled == 0 { return :filler }
  date = @best_date(distinctive_dates)
  if 2 * @fits(date) > @filled { return date }
  if @mostly_fits(@best_date(short_dates)) { return @best_date(short_dates) }
  if @mostly_fits(:time) { return :time }
  if @mostly_fits(:yes_no) { return :yes_no }

  // Every whole number is a decimal too, so it takes one fraction in ten values to make a decimal.
  decimal: Kind = if @fits(:decimal_comma) > @fits(:decimal) { :decimal_comma } else { :decimal }
  if not @mostly_fits(decimal) { return :text }
  if 10 * (@fits(decimal) - @fits(:integer)) >= @filled { return decimal }

  // Amounts may be padded with zeros too. They're told from codes by their signs.
  has_signs = 20 * (@fits(:integer) - @fits(:code)) > @filled
  if @with_leading_zero > 0 and not has_signs { :code } else { :integer }
}

const distinctive_dates = Kind.all.filter(kind => kind.is_distinctive_date())
const short_dates = Kind.all.filter(kind => kind.is_date() and not kind.is_distinctive_date())

// Of those that tie, this returns the first.
fn Tally.best_date(self, dates: [Kind]) -> Kind {
  dates.min_by(kind => -@fits(kind)) else panic("there are kinds of date")
}

// Returns another pattern of date that fits just as many values, as when no day is above 12.
pub fn Tally.rival_of(self, date: Kind) -> Kind? {
  if not date.is_date() or @fits(date) == 0 { return none }
  Kind.all.first_where(kind => kind.is_date() and kind != date and @fits(kind) == @fits(date))
}
