// A file whose rows are sorted into record types, with a draft for each. A `row` here is a row of
// the whole file. A draft counts only its own rows, and `Book.rank_of` converts to those.
import parallel
import ./draft { Draft }
import ./schema { RecordType, Schema }
import ./sheet { Sheet }

pub type Book {
  pub readonly file: Frozen<Sheet>,
  pub readonly schema: Schema,
  // One for each type, and then `other`'s.
  pub readonly drafts: List<Draft>,
}
  claim @file.value.is_whole()

  // Each draft has its type's layout, and all of its rows and no others.
  claim are_drafts_of(@drafts, @file.value, @schema)

spec fn are_drafts_of(drafts: [Draft], file: Sheet, of: Schema) -> Bool {
  drafts.size == of.layouts.size and every index, draft in drafts {
    draft.layout == of.layouts[index] and has_rows_of(draft.sheet.value, file, of.types, index)
  }
}

spec fn has_rows_of(sheet: Sheet, file: Sheet, types: [RecordType], index: Int) -> Bool {
  sheet.is_part_of(file) and are_rows_of(sheet.origins, file, types, index, file.row_count())
}

// Whether these are just the type's rows among the file's first `count`, each once and in order.
spec fn are_rows_of(
  rows: [Size],
  file: Sheet,
  types: [RecordType],
  index: Int,
  count: Int,
) -> Bool {
  (every row in rows {
    row < count and schema.owner(types, file.cells_or_empty(row)) == index
  })
    and (every row in 0..count {
      schema.owner(types, file.cells_or_empty(row)) != index or rows.has(row)
    })
    and every at in 0..rows.size {
      every earlier in 0..at { rows[earlier] < rows[at] }
    }
}

pub fn Book.new(take whole: Sheet, take saved: Schema) -> Book {
  proved require whole.is_whole()
  claim result.file.value == old whole and result.schema == old saved

  file = Frozen.of(whole)
  Book { file, schema: saved, drafts: drafts_of(file, saved) }
}

fn drafts_of(file: Frozen<Sheet>, of: Schema) -> List<Draft> {
  proved require file.value.is_whole()
  claim are_drafts_of(result, file.value, of)

  sheets = sheets_of(file, of.types)
  List.filled_by(sheets.size, index => Draft.new(sheets[index], of.layouts[index]))
}

// Returns each type's rows, and then `other`'s.
fn sheets_of(file: Frozen<Sheet>, types: [RecordType]) -> List<Frozen<Sheet>> {
  proved require file.value.is_whole()
  claim result.size == types.size + 1
  claim every index, sheet in result { has_rows_of(sheet.value, file.value, types, index) }

  if types.is_empty() { return [file] }
  whole = file.value
  owners = parallel.filled_by(whole.row_count(), row => schema.type_of(types, whole.cells(row)))
  List.filled_by(types.size + 1, index => Frozen.of(whole.only(rows_with(owners, index))))
}

fn rows_with(owners: [Size], index: Size) -> List<Size> {
  claim every row in result { row < owners.size and owners[row] == index }
  claim every row, owner in owners { owner != index or result.has(row) }
  claim every at in 0..result.size {
    every earlier in 0..at { result[earlier] < result[at] }
  }

  var rows = List<Size>()
  for row, owner in owners {
    if owner == index { rows.push(row) }
  }

  rows
}

pub fn Book.type_at(self, row: Size) -> Size {
  claim result == schema.owner(@schema.types, @file.value.cells_or_empty(row))

  schema.type_of(@schema.types, @file.value.cells(row))
}

pub fn Book.draft_at(self, row: Size) -> read Draft { @drafts[@type_at(row)] }

// Which of its type's rows this is.
pub fn Book.rank_of(self, row: Size) -> Size {
  claim @draft_at(row).sheet.origins.get(result) == row

  @draft_at(row).sheet.origins.partition_point(origin => origin < row)
}

// How many of the rows before this one are offenders, in any type.
pub fn Book.offenders_before(self, row: Size) -> Int {
  @drafts.sum(draft => {
    draft.review.offenders.partition_point(rank => draft.sheet.origins[rank] < row)
  })
}

pub fn Book.offender_count(self) -> Int { @drafts.sum(draft => draft.review.offenders.size) }
