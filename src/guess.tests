fn tally_of(values: Str) -> Tally { Tally.of(Sheet.new(copy values.bytes), 0, 40) }

fn guess_of(values: Str) -> Kind { tally_of(values).guess() }

test "each sort of field is recognized" {
  expect guess_of("ANN\nBOB\n12\n") == :text
  expect guess_of("  12\n-345\n\n") == :integer
  expect guess_of(" 1.50\n12.00-\n   7\n") == :decimal
  expect guess_of(" 1,50\n12,00\n") == :decimal_comma
  expect guess_of("Y\nN\nN\n?\n") == :yes_no
  expect guess_of("09:30\n17:45:10\n") == :time
  expect guess_of("   \n   \n") == :filler
  expect guess_of("990131\n870704\n") == :yymmdd
  expect guess_of("04-JUL-76\n") == :dd_mon_yy
}

test "a few broken values don't hide a date" {
  expect guess_of("19990131\nUNKNOWN\n20010230\n20040229\n20111111\n") == :yyyymmdd
}

test "a few dates don't make a date" {
  expect guess_of("19990131\n48151623\n42424242\n") == :integer
}

test "one leading zero in the last row makes a code" {
  expect guess_of("90210\n".repeat(5000)) == :integer
  expect guess_of("90210\n".repeat(5000) + "02134\n") == :code
}

test "amounts that are padded with zeros and have signs are numbers" {
  expect guess_of("00012\n-0034\n00560\n") == :integer
}

// A hundred values, of which this many are the odd one.
fn guess_among(usual: Str, odd: Str, count: Size) -> Kind {
  guess_of("{usual}\n".repeat(100 - count) + "{odd}\n".repeat(count))
}

test guess_among {
  "19990131", "UNKNOWN", 49 => :yyyymmdd
  "19990131", "UNKNOWN", 50 => :text
  "19990131", "", 99        => :yyyymmdd
  "990131", "NONE", 25      => :yymmdd
  "990131", "NONE", 26      => :text
  "0042", "N/A", 25         => :code
  "0042", "N/A", 26         => :text
  "0042", "-042", 5         => :code
  "0042", "-042", 6         => :integer
  "0042", "1,042", 5        => :code
  "0042", "1,042", 6        => :integer
  "0042", "04.2", 9         => :code
  "0042", "04.2", 10        => :decimal
  "0042", "04,2", 9         => :code
  "0042", "04,2", 10        => :decimal_comma
}

test "one day above 12 in the last row settles the order of day and month" {
  unsure = "01/02/2003\n".repeat(5000)
  expect tally_of(unsure).rival_of(guess_of(unsure)) == :dd_mm_yyyy

  sure = unsure + "13/02/2003\n"
  expect guess_of(sure) == :dd_mm_yyyy and tally_of(sure).rival_of(:dd_mm_yyyy) is none
}

test "every row is counted once, however the file divides into parts" {
  rows = each(0..50)
  tally = tally_of("07\n".repeat(rows))
  expect tally.filled == rows and tally.with_leading_zero == rows and tally.fits(:code) == rows
}
