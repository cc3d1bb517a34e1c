import ./kinds { Kind }
import ./layout { Field }
import ./sample
import ./sheet { Sheet, Unit }
import ./suggest
import ./testing/fixtures { layout_of }

fn draft_of(bytes: [u8]) -> Draft {
  sheet = Sheet.new(copy bytes)
  Draft.new(Frozen.of(sheet), suggest.layout_for(sheet))
}

test "each sort of problem is explained" {
  draft = draft_of(sample.bytes)
  expect row_complaint(draft, 0, 0) is none
  expect row_complaint(draft, 6, 0)
    == `Row 7, field_6: "19970230" isn't a date: that February has no day 30.`
  expect row_complaint(draft, 24, 0) == "Row 25 is too short: it has 46 of the 74 columns."
  expect row_complaint(draft, 57, 0) == `Row 58, field_2: "LARK,␉MILO" has a tab in it.`
  expect row_complaint(draft, 63, 0) == `Row 64 is too long: "CALL FIRST" comes after column 74.`
  expect row_complaint(draft, 130, 0) == "Row 131 is empty."
}

test "the problem under the cursor comes first, and the row's others are named" {
  draft = draft_of("01 19990131\n".repeat(9) + "0X 19991301!\n0X 1\n")
  expect row_complaint(draft, 9, 1)
    == `Row 10, field_2: "19991301" isn't a date: there's no month 13. Also: field_1, too long.`
  expect row_complaint(draft, 10, 0)
    == `Row 11, field_1: "0X" isn't a code: it should be all digits. Also: too short.`
}

test "a row that breaks many fields has the first few named, and the rest counted" {
  (count, expected) = each(
    (5, "field_5, too long."),
    (6, "field_5, 1 more field, too long."),
    (200, "field_5, 195 more fields, too long."),
  )

  draft = draft_of("XX ".repeat(count) + "!\n" + ("07 ".repeat(count) + "\n").repeat(9))
  expect row_complaint(draft, 0, 0)
    == `Row 1, field_1: "XX" isn't a code: it should be all digits. `
      + "Also: field_2, field_3, field_4, {expected}"
}

// One row, in a field of text and then one of this kind.
fn two_fields(row: Str, unit: Unit, first_width: Size, kind: Kind, width: Size) -> Draft {
  fields = [Field { end: first_width }, Field { end: first_width + width, kind }]
  sheet = Frozen.of(Sheet.new(copy row.bytes, unit))
  Draft.new(sheet, layout_of(fields))
}

test "where a boundary cuts a character, the complaint shows the bytes that are at fault" {
  expect row_complaint(two_fields("Anné1", :bytes, 4, :integer, 2), 0, 1)
    == `Row 1, field_2: "\xa91" isn't a whole number.`
  expect row_complaint(two_fields("Ann 1é", :bytes, 4, :text, 2), 0, 2)
    == `Row 1 is too long: "\xa9" comes after column 6.`
}

test "a field's summary has its counts, and admits a date that could be read either way" {
  draft = draft_of(sample.bytes)
  expect field_summary(draft, 5)
    == "field_6 · 43-50 · 7 rows disagree · date YYYYMMDD (guessed) · 1 blank"
  expect field_summary(draft, 10) == "overflow · 2 rows go past column 74"
  expect field_summary(draft_of("01/02/2003\n"), 0).contains("date MM/DD/YYYY (or DD/MM/YYYY?)")
}

type Picks = List<u8> where it.size <= 12

test "what a complaint quotes is really wrong, wherever the boundaries are" (
  picks: Picks,
  unit: Unit,
  widths: (u8, u8),
  kind: Kind,
) {
  pieces = ["7", " ", "Y", "é", "東", "😀"]
  row = picks.map(pick => pieces[pick % pieces.size]).join("") + "7"
  draft = two_fields(row, unit, 1 + widths.0 % 6, kind, 1 + widths.1 % 6)
  for index in 1..=2 {
    problem = review.problem_at(draft.sheet.value, draft.layout, 0, index) else continue
    if problem is :too_short { continue }

    complaint = row_complaint(draft, 0, index) else panic("it has a problem")
    quoted = complaint.split('"').list()[1]
    expect not quoted.is_empty()
    if problem is :flawed(_) { expect kind.flaw(quoted) is not none }
  }
}
