import ./testing/fixtures { ends_of, layout_ending_at }

test "fields that are out of order or empty aren't a layout" {
  expect Layout.of([]) is none and Layout.of([Field { end: 0 }]) is none
  expect Layout.of([Field { end: 3 }, Field { end: 3 }]) is none
}

test "a new boundary splits a field, whose first part keeps its name" {
  var layout = layout_ending_at([5, 9])
  layout.rename(0, "id")
  layout.add_boundary(2)
  expect ends_of(layout) == [2, 5, 9] and layout.names() == ["id", "field_2", "field_3", "overflow"]
  expect layout.add_boundary(each(0, 5, 9)) fails Refusal.boundary_exists

  layout.add_boundary(12)
  expect ends_of(layout) == [2, 5, 9, 12]
}

test "removing a boundary joins two fields, and keeps a name" {
  var layout = layout_ending_at([2, 5, 9])
  layout.rename(1, "city")
  layout.remove_boundary(1, 9)
  expect ends_of(layout) == [5, 9] and layout.fields[0].name == "city"
  expect layout.remove_boundary(0, 9) fails Refusal.start_of_row
  expect layout.remove_boundary(2, 9) fails Refusal.end_of_rows

  layout.remove_boundary(2, 14)
  expect ends_of(layout) == [5, 14]
}

test "a nudge moves a boundary by one column, and never empties a field" {
  var layout = layout_ending_at([1, 3])
  expect layout.nudge(1, :backward, 4) fails Refusal.no_room
  layout.nudge(1, :forward, 4)
  expect layout.nudge(1, :forward, 4) fails Refusal.no_room
  layout.nudge(2, :forward, 4)
  expect ends_of(layout) == [2, 4]
  expect layout.nudge(2, :forward, 4) fails Refusal.end_of_rows
}

test "no two fields have the same name" {
  var layout = layout_ending_at([1, 2, 3])
  layout.rename(0, "field_2")
  layout.rename(2, "overflow")
  expect layout.names() == ["field_2", "field_2_", "overflow", "overflow_"]
  expect layout.rename(1, "overflow") fails Refusal.name_taken
}

test "the column of row numbers gives way to the user's names" {
  var layout = layout_ending_at([1, 2])
  expect layout.number_name() == "row"
  layout.rename(0, "row")
  expect layout.number_name() == "row_"
  layout.rename(1, "row_")
  expect layout.number_name() == "row__"
}
