import ./review { Review }
import ./sheet { Sheet }
import ./suggest

test "the sample's fields and types are all found" {
  layout = suggest.layout_for(Sheet.new(copy bytes))
  expect layout.fields.map(field => (field.end, field.kind)) == [
    (6, :code),
    (23, :text),
    (35, :text),
    (37, :text),
    (42, :code),
    (50, :yyyymmdd),
    (54, :integer),
    (63, :decimal),
    (64, :yes_no),
    (74, :mm_dd_yyyy),
  ]
}

test "every fault that was planted in the sample turns up, and nothing else" {
  sheet = Sheet.new(copy bytes)
  expect Review.of(sheet, suggest.layout_for(sheet)).offenders.map(row => row + 1)
    == [7, 12, 25, 31, 46, 58, 64, 73, 88, 117, 131, 150, 176, 203, 239]
}
