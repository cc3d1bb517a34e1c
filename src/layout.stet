// How a row is divided into fields. Columns count from 0 here, and from 1 wherever a user sees one.
import ./kinds { Kind }

pub data Field {
  // The column after its last. It starts where the field before it ends.
  end: Size,
  // This is empty until the user gives one.
  name: Text = "",
  kind: Kind = :text,
  // Whether the user chose the kind. If not, it's a guess.
  is_overridden: Bool = false,
}

// A boundary has the index of the field that starts at it. The last one is the layout's end, and
// has the index `fields.size`. Whatever a row has beyond that is its overflow.
pub type Layout {
  pub readonly fields: List<Field>,
  // Set for rows that have lost their trailing spaces.
  pub allows_short_rows: Bool,
}
  // The fields are in order and none is empty, so each column is in exactly one.
  claim are_in_order(@fields)

  // A saved layout would be refused if it gave two fields the same name.
  claim have_own_names(@fields)

pub spec fn have_own_names(fields: [Field]) -> Bool {
  every at, field in fields {
    field.name.is_empty() or every earlier in 0..at { fields[earlier].name != field.name }
  }
}

pub proof fn each_column_is_in_one_field(layout: Layout, column: Size) {
  require column < layout.width()
  claim layout.index_at(column) < layout.fields.size
  claim every index, field in layout.fields {
    (layout.start(index) <= column < field.end) == (index == layout.index_at(column))
  }
}

fn are_in_order(fields: [Field]) -> Bool {
  fields.size > 0
    and fields[0].end > 0
    and every at in 1..fields.size { fields[at - 1].end < fields[at].end }
}

// Why an edit wasn't made.
pub table Refusal | message: Str {
  boundary_exists | "There's already a boundary here."
  start_of_row    | "The first field starts with the row. Move to a later field."
  no_room         | "A field needs at least one column. Remove the boundary instead."
  end_of_rows     | "No row goes any further."
  name_taken      | "Another field has that name."
}

pub fn Layout.of(take fields: List<Field>, allows_short_rows: Bool = false) -> Layout? {
  proved require have_own_names(fields)

  if are_in_order(fields) { Layout { fields, allows_short_rows } } else { none }
}

pub fn Layout.width(self) -> Size { @fields[@fields.size - 1].end }

// The column of a boundary, which is where the field with that index starts.
pub fn Layout.start(self, index: Size) -> Size {
  if index == 0 { 0 } else { @fields[index - 1].end }
}

// Returns the index of the field that has this column, or `fields.size` for the overflow.
pub fn Layout.index_at(self, column: Size) -> Size {
  claim result <= @fields.size and @start(result) <= column
  claim if result < @fields.size { column < @fields[result].end }

  @fields.find_where(field => column < field.end) else @fields.size
}

spec fn ends(fields: [Field]) -> [Int] { fields.map(field => Int(field.end)) }

// Whether a field still has its type, and any name that it was given.
spec fn is_kept(before: Field, after: Field) -> Bool {
  after.kind == before.kind
    and after.is_overridden == before.is_overridden
    and (before.name.is_empty() or after.name == before.name)
}

// Whether a field ends just before this column.
spec fn Layout.has_end(self, column: Int) -> Bool {
  any field in @fields { field.end == column }
}

// Starts a new field at this column. In the overflow, it ends a new field there.
pub fn Layout.add_boundary(edit self, column: Size) {
  claim fails == (column == 0 or (old self).has_end(column))
  claim if fails { self == old self }

  // It adds that boundary, and moves no other.
  claim if succeeds {
    at = (old self).index_at(column)
    ends(@fields) == ends(old @fields)[..at] + [column] + ends(old @fields)[at..]
  }

  claim if succeeds {
    split = (old self).index_at(column)
    every index, field in old @fields { is_kept(field, @fields[index + Int(index > split)]) }
  }

  index = @index_at(column)
  if @start(index) == column { fail Refusal.boundary_exists }
  if index == @fields.size { return @fields.push(Field { end: column }) }
  @fields.insert(index + 1, Field { end: @fields[index].end })
  @fields[index].end = column
}

// Joins a field to the one before it. The overflow reaches to `widest`.
pub fn Layout.remove_boundary(edit self, boundary: Size, widest: Size) {
  require boundary <= @fields.size
  claim if fails { self == old self }
  claim if 0 < boundary < old @fields.size {
    succeeds and ends(@fields) == ends(old @fields).without(boundary - 1)
  }

  // A joined field has the first one's type, and its name if it had one.
  claim if succeeds {
    every index, field in old @fields {
      index == boundary or is_kept(field, @fields[index - Int(index > boundary)])
    }
  }

  if boundary == 0 { fail Refusal.start_of_row }
  if boundary == @fields.size {
    if widest <= @width() { fail Refusal.end_of_rows }
    @fields[boundary - 1].end = widest
  } else {
    removed = @fields.remove(boundary)
    @fields[boundary - 1].end = removed.end
    if @fields[boundary - 1].name.is_empty() { @fields[boundary - 1].name = removed.name }
  }
}

pub table Direction | step: Int {
  backward          | -1
  forward           | 1
}

pub fn Layout.nudge(edit self, boundary: Size, direction: Direction, widest: Size) {
  require boundary <= @fields.size
  claim if fails { self == old self }
  claim if succeeds {
    moved = (old @fields)[boundary - 1].end + direction.step
    ends(@fields) == ends(old @fields).with_item_at(boundary - 1, moved)
  }

  claim every index, field in old @fields { is_kept(field, @fields[index]) }

  if boundary == 0 { fail Refusal.start_of_row }
  column = @start(boundary) + direction.step
  if column <= @start(boundary - 1) { fail Refusal.no_room }
  if boundary < @fields.size and column >= @fields[boundary].end { fail Refusal.no_room }
  if direction is :forward and column > widest { fail Refusal.end_of_rows }
  @fields[boundary - 1].end = column
}

// An empty name gives the field its default one back.
pub fn Layout.rename(edit self, index: Size, name: Str) {
  for at, field in @fields {
    if at != index and not name.is_empty() and field.name == name { fail Refusal.name_taken }
  }

  @fields[index].name = name
}

pub fn Layout.set_kind(edit self, index: Size, kind: Kind, is_overridden: Bool) {
  @fields[index].kind = kind
  @fields[index].is_overridden = is_overridden
}

// Returns each field's name, and then the overflow's. A default name gives way to the user's.
pub fn Layout.names(self) -> List<Text> {
  claim result.size == @fields.size + 1
  claim every name in result { not name.is_empty() }
  claim every index, field in @fields { field.name.is_empty() or result[index] == field.name }

  given = @given_names()
  List.filled_by(@fields.size + 1, index => match @fields.get(index) {
    none => unused("overflow", given)
    some(field) if field.name.is_empty() => unused("field_{index + 1}", given)
    some(field) => field.name
  })
}

// The name of an export's column of row numbers.
pub fn Layout.number_name(self) -> Text { unused("row", @given_names()) }

fn Layout.given_names(self) -> Set<Text> { Set.of(@fields.map(field => field.name)) }

fn unused(wanted: Str, taken: Set<Text>) -> Text {
  claim result.size >= wanted.size

  var name: Text = wanted
  while taken.has(name) { name.push('_') }
  name
}
