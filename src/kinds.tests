fn fits(kind: Kind, value: Str) -> Bool { kind.flaw(value) is none }

fn complaint(kind: Kind, value: Str) -> Text {
  if kind.flaw(value) is some(flaw) { kind.explain(flaw) } else { "fits" }
}

test "a blank fits every kind" { expect fits(each(Kind.all), "") }

test "numbers" {
  expect fits(:integer, each("0", "-12", "12-", "+007", "1,234,567"))
  expect not fits(:integer, each("-", "1.5", "1 2", "-1-", "12,34", "1234,567", "1O"))
  expect fits(:decimal, each("12", "1,234.50", ".5", "5.", "12.50-"))
  expect not fits(:decimal, each(".", "1.2.3", "12,50", "N/A", "1e5"))
  expect fits(:decimal_comma, each("12,50", "1.234,50")) and not fits(:decimal_comma, "12.50")
}

test "codes, flags, times and filler" {
  expect fits(:code, "00042") and not fits(:code, each("-42", "0O42", "4 2"))
  expect fits(:yes_no, each("Y", "n")) and not fits(:yes_no, each("X", "YN"))
  expect fits(:time, each("9:05", "23:59:59"))
  expect not fits(:time, each("24:00", "12:60", "12:00:60", "1200", "12:00:", "12:00x", "12:5"))
  expect not fits(:filler, "x")
}

test "each pattern of date agrees with the calendar" (year: u8, month: u8, day: u8) {
  (y, m, d) = (1901 + Int(year) % 199, Int(month) % 14, Int(day) % 33)
  month_name = month_names.get(m - 1)?.first_bytes(3).upper_ascii() else "XXX"
  for kind in Kind.all.filter(kind => kind.is_date()) {
    value = kind.pattern
      .replace("YYYY", "{y}")
      .replace("YY", (y % 100).zero_pad(2))
      .replace("MM", m.zero_pad(2))
      .replace("DD", d.zero_pad(2))
      .replace("MON", month_name)
    expect fits(kind, value) == (time.Date.of(y, m, d) is not none)
  }
}

test "only a date with separators may have parts of one digit" {
  expect fits(:mm_dd_yyyy, "3/7/1999") and fits(:dd_mon_yy, "7-Mar-99")
  expect not fits(:yyyymmdd, "1999031") and not fits(:mm_dd_yyyy, "03/07/99")
}

test "a date's year is from 1800 to 2199, or 9999" {
  expect fits(:yyyymmdd, each("18000101", "21991231", "99990101"))
  expect not fits(:yyyymmdd, each("17991231", "22000101", "99981231", "00000000"))
}

test "a flaw is explained" {
  expect complaint(:yyyymmdd, "19000229") == "isn't a date: that February has no day 29"
  expect complaint(:yyyymmdd, "19991301") == "isn't a date: there's no month 13"
  expect complaint(:yyyymmdd, "02190101") == "isn't a likely date: its year is 219"
  expect complaint(:yyyymmdd, "99991231") == "fits"
  expect complaint(:yyyymmdd, "UNKNOWN") == "isn't a date YYYYMMDD"
  expect complaint(:time, "24:00") == "isn't a time: no clock shows that"
  expect complaint(:text, "a\tb") == "has a tab in it"
  expect complaint(:text, "a\0b") == "has the control character 0x00 in it"
}

test "any bytes can be checked" (kind: Kind, value: List<u8>) {
  if kind.flaw(value) is some(flaw) { expect not kind.explain(flaw).is_empty() }
}
