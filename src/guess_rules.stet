// The rules about guesses, in terms of the values that `Tally.of` has counted.
part of guess

// A few broken values don't make a date column pass as anything else.
pub proof fn dates_are_recognized(tally: Tally, values: [[u8]], kind: Kind) {
  require is_tally_of(tally, values), kind.is_date(), count_filled(values) > 0
  require if kind.pattern.size > 6 {
    2 * count_fitting(values, kind) > count_filled(values)
  } else {
    4 * count_fitting(values, kind) >= 3 * count_filled(values)
  }

  claim tally.guess().is_date()
}

// One leading zero anywhere keeps a field from being called a number, however many of its values
// are broken, unless enough of them are written as amounts.
pub proof fn codes_are_not_numbers(tally: Tally, values: [[u8]]) {
  require is_tally_of(tally, values), has_few_amounts(values)
  require any value in values { kinds.is_zero_led(value) }
  claim tally.guess() is not :integer | :decimal | :decimal_comma

  numbers_need_marks(values)
}

// If three values in four are digits too, the field is a code, unless most of them are dates.
pub proof fn codes_are_recognized(tally: Tally, values: [[u8]]) {
  require is_tally_of(tally, values), has_few_amounts(values)
  require any value in values { kinds.is_zero_led(value) }
  require 4 * count_fitting(values, :code) >= 3 * count_filled(values)
  claim tally.guess() is :code or tally.guess().is_date()

  codes_are_not_numbers(tally, values)
  codes_fit_only_numbers(values)
}

// At most 5% of the values have a sign or a comma, and under 10% have a point or a comma.
spec fn has_few_amounts(values: [[u8]]) -> Bool {
  20 * values.count(value => has_sign_or_comma(value)) <= count_filled(values)
    and 10 * values.count(value => has_point_or_comma(value)) < count_filled(values)
}

spec fn has_sign_or_comma(value: [u8]) -> Bool {
  any byte in value { byte is '+' | '-' | ',' }
}

spec fn has_point_or_comma(value: [u8]) -> Bool {
  any byte in value { byte is '.' | ',' }
}

proof fn numbers_need_marks(values: [[u8]]) {
  claim count_fitting(values, :integer)
    <= count_fitting(values, :code) + values.count(value => has_sign_or_comma(value))
  claim count_fitting(values, :decimal)
    <= count_fitting(values, :integer) + values.count(value => has_point_or_comma(value))
  claim count_fitting(values, :decimal_comma)
    <= count_fitting(values, :integer) + values.count(value => has_point_or_comma(value))

  if values.last() is some(last) {
    numbers_need_marks(values[..values.size - 1])
    number_needs_mark(last)
  }
}

proof fn number_needs_mark(value: [u8]) {
  claim if kinds.is_valid(:integer, value) {
    kinds.is_valid(:code, value) or has_sign_or_comma(value)
  }

  claim if kinds.is_valid(:decimal, value) or kinds.is_valid(:decimal_comma, value) {
    kinds.is_valid(:integer, value) or has_point_or_comma(value)
  }
}

proof fn codes_fit_only_numbers(values: [[u8]]) {
  claim count_fitting(values, :code) <= count_fitting(values, :decimal)
  claim count_fitting(values, :code) + count_fitting(values, :time) <= count_filled(values)
  claim count_fitting(values, :code) + count_fitting(values, :yes_no) <= count_filled(values)

  if not values.is_empty() { codes_fit_only_numbers(values[..values.size - 1]) }
}
