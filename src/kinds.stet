// The types that a field can have, and what's wrong with a value that doesn't fit one.
import time

// A date's `pattern` is also how the user sees it. MON is a month's first three letters.
pub table Kind  | pattern: Str  | title: Str {
  text          | ""            | "text"
  code          | ""            | "code"
  integer       | ""            | "integer"
  decimal       | ""            | "decimal"
  decimal_comma | ""            | "decimal,comma"
  yes_no        | ""            | "Y/N"
  time          | ""            | "time"
  filler        | ""            | "filler"
  yyyymmdd      | "YYYYMMDD"    | "date"
  mmddyyyy      | "MMDDYYYY"    | "date"
  ddmmyyyy      | "DDMMYYYY"    | "date"
  yyyy_mm_dd    | "YYYY-MM-DD"  | "date"
  yyyy_slashes  | "YYYY/MM/DD"  | "date"
  mm_dd_yyyy    | "MM/DD/YYYY"  | "date"
  dd_mm_yyyy    | "DD/MM/YYYY"  | "date"
  mm_dd_dashes  | "MM-DD-YYYY"  | "date"
  dd_mm_dashes  | "DD-MM-YYYY"  | "date"
  dd_mm_dots    | "DD.MM.YYYY"  | "date"
  dd_mon_yyyy   | "DD-MON-YYYY" | "date"
  ddmonyyyy     | "DDMONYYYY"   | "date"
  mm_dd_yy      | "MM/DD/YY"    | "date"
  dd_mm_yy      | "DD/MM/YY"    | "date"
  dd_mon_yy     | "DD-MON-YY"   | "date"
  yymmdd        | "YYMMDD"      | "date"
  mmddyy        | "MMDDYY"      | "date"
  ddmmyy        | "DDMMYY"      | "date"
}

pub type Flaw =
  | control_character(u8)
  | wrong_form
  | unlikely_year(Int)
  | no_such_month(Int)
  | no_such_day(day: Int, month: Month)
  | no_such_time

type Month = Int where 1 <= it <= 12

const month_names: List<Text> = [
  "January", "February", "March", "April", "May", "June", "July", "August", "September", "October",
  "November", "December",
]

const digits = ascii_set("0123456789")

pub fn Kind.is_date(self) -> Bool { not @pattern.is_empty() }

// Six digits are a valid date too often by chance to be taken for one as readily as other dates.
pub fn Kind.is_distinctive_date(self) -> Bool { @pattern.size > 6 }

pub fn Kind.label(self) -> Text {
  if @is_date() { "{@title} {@pattern}" } else { @title }
}

pub fn without_padding(cells: [u8]) -> [u8] { cells.trim_chars(" ") }

pub spec fn is_all_digits(value: [u8]) -> Bool {
  value.size > 0 and every byte in value { '0' <= byte <= '9' }
}

pub spec fn is_zero_led(value: [u8]) -> Bool {
  is_all_digits(value) and value.size > 1 and value[0] == '0'
}

// `flaw` for claims, whose lists may be longer than any that code can hold.
pub spec fn is_valid(kind: Kind, value: [u8]) -> Bool {
  value.size <= Size.max_items() and kind.flaw(value) is none
}

pub fn has_leading_zero(value: [u8]) -> Bool {
  claim result == is_zero_led(value)

  value.size > 1 and value[0] == '0' and is_digits(value)
}

// `value` has no padding. A blank one fits every kind.
pub fn Kind.flaw(self, value: [u8]) -> Flaw? {
  claim if value.is_empty() { result is none }
  claim if self is :text {
    (result is none) == every byte in value { byte >= 0x20 and byte != 0x7f }
  }

  claim if self is :filler { (result is none) == value.is_empty() }

  // A code is digits and nothing else. Those pass as a number too, but not as a time or a flag.
  claim if self is :code and not value.is_empty() { (result is none) == is_all_digits(value) }
  claim if self is :integer | :decimal | :decimal_comma and is_all_digits(value) { result is none }
  claim if self is :time | :yes_no and is_all_digits(value) { result is not none }

  if value.is_empty() { return none }
  has_form = match self {
    :text => return :control_character(try value.first_where(is_control))
    :code => is_digits(value)
    :integer => is_whole(without_sign(value), ',')
    :decimal => is_decimal(without_sign(value), '.', ',')
    :decimal_comma => is_decimal(without_sign(value), ',', '.')
    :yes_no => value is ['Y' | 'N' | 'y' | 'n']
    :time => return time_flaw(value)
    :filler => false
    else => return date_flaw(value, @pattern)
  }

  if has_form { none } else { :wrong_form }
}

// Finishes a sentence that begins with the value.
pub fn Kind.explain(self, flaw: Flaw) -> Text {
  match flaw {
    :control_character('\t') => "has a tab in it"
    :control_character(byte) => "has the control character 0x{byte.hex(2)} in it"
    :unlikely_year(year) => "isn't a likely date: its year is {year}"
    :no_such_month(month) => "isn't a date: there's no month {month}"
    :no_such_day(day, month) => "isn't a date: that {month_names[month - 1]} has no day {day}"
    :no_such_time => "isn't a time: no clock shows that"
    :wrong_form => match self {
      :code => "isn't a code: it should be all digits"
      :integer => "isn't a whole number"
      :decimal => "isn't a number like 1234.50"
      :decimal_comma => "isn't a number like 1234,50"
      :yes_no => "isn't Y or N"
      :time => "isn't a time like 23:59 or 23:59:59"
      :filler => "is in a field that should be blank"
      else => "isn't a {@label()}"
    }
  }
}

fn is_control(byte: u8) -> Bool { byte < 0x20 or byte == 0x7f }

fn is_digits(value: [u8]) -> Bool { not value.is_empty() and value.all(byte => byte.is_digit()) }

// Old exports often put the sign last.
fn without_sign(value: [u8]) -> [u8] {
  if value.first() is some('+' | '-') { return value[1..] }
  if value.last() is some('+' | '-') { value[..value.size - 1] } else { value }
}

// Accepts digits, which may be in groups of three.
fn is_whole(value: [u8], group_mark: u8) -> Bool {
  claim if not value.has(group_mark) { result == is_all_digits(value) }

  lead = value.skip(0, digits)
  if lead == value.size { return lead > 0 }
  prove value[lead..].chunks(4).remaining()[0][0] == value[lead]
  1 <= lead <= 3 and value[lead..].chunks(4).all(group => {
    group.size == 4 and group[0] == group_mark and is_digits(group[1..])
  })
}

fn is_decimal(value: [u8], point: u8, group_mark: u8) -> Bool {
  (whole, after_point) = value.cut(point)
  fraction = after_point else return is_whole(whole, group_mark)
  if whole.is_empty() { return is_digits(fraction) }
  is_whole(whole, group_mark) and fraction.all(byte => byte.is_digit())
}

fn time_flaw(value: [u8]) -> Flaw? {
  var at: Size = 0, seconds = 0
  hours = read_number(value, edit at, 1, 2) else return :wrong_form
  if value.get(at) != ':' { return :wrong_form }
  at += 1
  minutes = read_number(value, edit at, 2, 2) else return :wrong_form
  if value.get(at) == ':' {
    at += 1
    seconds = read_number(value, edit at, 2, 2) else return :wrong_form
  }

  if at < value.size { return :wrong_form }
  if hours < 24 and minutes < 60 and seconds < 60 { none } else { :no_such_time }
}

fn date_flaw(value: [u8], pattern: [u8]) -> Flaw? {
  // Between separators, a day or a month may have one digit, as in 3/7/1999.
  if not pattern.size - 2 <= value.size <= pattern.size { return :wrong_form }
  var at: Size = 0, next: Size = 0, year = 0, month = 0, day = 0
  while next < pattern.size {
    part = first_part(pattern[next..])
    match part {
      :year => year = read_number(value, edit at, 4, 4) else return :wrong_form
      :short_year => year = 2000 + (read_number(value, edit at, 2, 2) else return :wrong_form)
      :month_name => month = read_month_name(value, edit at) else return :wrong_form
      :month => month = read_number(value, edit at, 1, 2) else return :wrong_form
      :day => day = read_number(value, edit at, 1, 2) else return :wrong_form
      :separator => {
        if value.get(at) != pattern[next] { return :wrong_form }
        at += 1
      }
    }

    next += part.size
  }

  is_cut_short = value.size < pattern.size and pattern.all(byte => byte.is_letter())
  if at < value.size or is_cut_short { :wrong_form } else { calendar_flaw(year, month, day) }
}

// `size` is how much of a pattern the part takes up.
table DatePart | size: Size {
  year         | 4
  short_year   | 2
  month_name   | 3
  month        | 2
  day          | 2
  separator    | 1
}

fn first_part(pattern: [u8]) -> DatePart {
  match pattern {
    ['Y', 'Y', 'Y', 'Y', ..] => :year
    ['Y', ..] => :short_year
    ['M', 'O', ..] => :month_name
    ['M', ..] => :month
    ['D', ..] => :day
    else => :separator
  }
}

// The year 9999 is allowed because it commonly means "no end".
fn calendar_flaw(year: Int, month: Int, day: Int) -> Flaw? {
  known_month = Month.of(month) else return :no_such_month(month)
  if not 1 <= day <= time.days_in_month(year, month) { return :no_such_day(day, known_month) }
  if 1800 <= year <= 2199 or year == 9999 { none } else { :unlikely_year(year) }
}

// Reads as many digits as it may, and moves `at` past them.
fn read_number(value: [u8], edit at: Size, min_digits: Size, max_digits: Size) -> Int? {
  var number = 0, count = 0
  while count < max_digits and at < value.size and value[at].is_digit() {
    number = number * 10 + Int(value[at] - '0')
    count += 1
    at += 1
  }

  if count >= min_digits { number } else { none }
}

fn read_month_name(value: [u8], edit at: Size) -> Int? {
  letters = try value.slice(at, at + 3)
  at += 3
  1 + try month_names.find_where(name => letters.equals_no_case_ascii(name.bytes[..3]))
}
