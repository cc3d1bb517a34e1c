// Guesses a field's type from how many of its values fit each one.
import parallel
import ./kinds { Kind }
import ./sheet { Sheet }

const kind_count = Kind.all.size

// What was found in some columns, over every row of a file.
pub data Tally {
  // The values that aren't blank.
  filled: Size = 0,
  with_leading_zero: Size = 0,
  // For each kind, how many of the filled values fit it.
  fitting: [Size; kind_count] = [0; kind_count],
}

pub fn Tally.of(sheet: Sheet, start: Size, end: Size) -> Tally {
  parallel.fold(
    sheet.row_count(),
    16,
    Tally {},
    (edit tally, row) => tally.add(value_in(sheet.cells(row), start, end)),
    (edit tally, take other) => tally.add_all(other),
  )
}

// What a row has in these columns, or in as many of them as it reaches.
pub fn value_in(cells: [u8], start: Size, end: Size) -> [u8] {
  kinds.without_padding(cells[min(start, cells.size)..min(end, cells.size)])
}

fn Tally.add(edit self, value: [u8]) {
  if value.is_empty() { return }
  @filled += 1
  if kinds.has_leading_zero(value) { @with_leading_zero += 1 }
  for kind in Kind.all {
    if kind.flaw(value) is none { @fitting[Int(kind)] += 1 }
  }
}

fn Tally.add_all(edit self, other: Tally) {
  @filled += other.filled
  @with_leading_zero += other.with_leading_zero
  for at in 0..kind_count { @fitting[at] += other.fitting[at] }
}

pub fn Tally.fits(self, kind: Kind) -> Size { @fitting[Int(kind)] }

// Whether at least three values in four fit.
fn Tally.mostly_fits(self, kind: Kind) -> Bool { 4 * @fits(kind) >= 3 * @filled }

pub fn Tally.guess(self) -> Kind {
  // A field is a date if more than half of its values are dates of one distinctive pattern.
  claim every kind: Kind {
    if @filled > 0 and kind.pattern.size > 6 and 2 * @fits(kind) > @filled { result.is_date() }
  }

  // It's never called a date unless most of its values are that kind of date.
  claim if result.is_date() { 2 * @fits(result) > @filled }

  // A single leading zero keeps unsigned digits from being called a whole number.
  claim if @with_leading_zero > 0 and @fits(:code) == @fits(:integer) { result != :integer }

  if @filled == 0 { return :filler }
  date = @best_date(distinctive_dates)
  if 2 * @fits(date) > @filled { return date }
  if @mostly_fits(@best_date(short_dates)) { return @best_date(short_dates) }
  if @mostly_fits(:time) { return :time }
  if @mostly_fits(:yes_no) { return :yes_no }

  // Every whole number is a decimal too, so it takes one fraction in ten values to make a decimal.
  decimal: Kind = if @fits(:decimal_comma) > @fits(:decimal) { :decimal_comma } else { :decimal }
  if not @mostly_fits(decimal) { return :text }
  if 10 * (@fits(decimal) - @fits(:integer)) >= @filled { return decimal }

  // Amounts may be padded with zeros too. They're told from codes by their signs.
  has_signs = 20 * (@fits(:integer) - @fits(:code)) > @filled
  if @with_leading_zero > 0 and not has_signs { :code } else { :integer }
}

const distinctive_dates = Kind.all.filter(kind => kind.is_distinctive_date())
const short_dates = Kind.all.filter(kind => kind.is_date() and not kind.is_distinctive_date())

// Of those that tie, this returns the first.
fn Tally.best_date(self, dates: [Kind]) -> Kind {
  dates.min_by(kind => -@fits(kind)) else panic("there are kinds of date")
}

// Returns another pattern of date that fits just as many values, as when no day is above 12.
pub fn Tally.rival_of(self, date: Kind) -> Kind? {
  if not date.is_date() or @fits(date) == 0 { return none }
  Kind.all.first_where(kind => kind.is_date() and kind != date and @fits(kind) == @fits(date))
}
