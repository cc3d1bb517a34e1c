// A file whose rows are sorted into record types, with a draft for each. A `row` here is a row of
// the whole file. A draft counts only its own rows, and `Book.rank_of` converts to those.
import parallel
import ./draft { Draft, Snapshot }
import ./kinds { Kind }
import ./layout { Layout, Refusal }
import ./review
import ./schema { RecordType, Schema }
import ./sheet { Sheet }

// An edit that can be undone: the row that it was made on, and how things were before it.
type Step { row: Size, types: List<RecordType>, snapshots: List<Snapshot> }
  claim schema.are_allowed(@types) and @snapshots.size == @types.size + 1

pub type Book {
  pub readonly file: Frozen<Sheet>,
  pub readonly schema: Schema,
  // One for each type, and then `other`'s.
  pub readonly drafts: List<Draft>,
  earlier: List<Frozen<Step>> = [],
}
  claim @file.value.is_whole()

  // Each draft has its type's layout, and all of its rows and no others.
  claim are_drafts_of(@drafts, @file.value, @schema)

spec fn are_drafts_of(drafts: [Draft], file: Sheet, of: Schema) -> Bool {
  drafts.size == of.layouts.size and every index, draft in drafts {
    draft.layout == of.layouts[index] and has_rows_of(draft.sheet.value, file, of.types, index)
  }
}

spec fn has_rows_of(sheet: Sheet, file: Sheet, types: [RecordType], index: Int) -> Bool {
  sheet.is_part_of(file) and are_rows_of(sheet.origins, file, types, index, file.row_count())
}

// Whether these are just the type's rows among the file's first `count`, each once and in order.
spec fn are_rows_of(
  rows: [Size],
  file: Sheet,
  types: [RecordType],
  index: Int,
  count: Int,
) -> Bool {
  (every row in rows {
    row < count and schema.owner(types, file.cells_or_empty(row)) == index
  })
    and (every row in 0..count {
      schema.owner(types, file.cells_or_empty(row)) != index or rows.has(row)
    })
    and every at in 0..rows.size {
      every earlier in 0..at { rows[earlier] < rows[at] }
    }
}

pub proof fn each_row_is_in_one_draft(book: Book, row: Size) {
  require row < book.file.row_count()

  spec owner = schema.owner(book.schema.types, book.file.value.cells_or_empty(row))
  claim owner < book.drafts.size
  claim every index, draft in book.drafts { draft.sheet.origins.has(row) == (index == owner) }
}

pub fn Book.new(take whole: Sheet, take saved: Schema) -> Book {
  proved require whole.is_whole()
  claim result.file.value == old whole and result.schema == old saved
  claim every draft in result.drafts { draft.short_rows_source is :user }

  file = Frozen.of(whole)
  sheets = sheets_of(file, saved.types)
  drafts = List.filled_by(sheets.size, index => Draft.new(sheets[index], saved.layouts[index]))
  Book { file, schema: saved, drafts }
}

// For a file that has no saved layout.
pub fn Book.suggested(take whole: Sheet) -> Book {
  proved require whole.is_whole()
  claim result.file.value == old whole
  claim every draft in result.drafts { draft.short_rows_source is :suggestion }

  file = Frozen.of(whole)
  draft = Draft.suggested(file)
  Book { file, schema: Schema.only_other(draft.layout), drafts: [draft] }
}

// Returns each type's rows, and then `other`'s.
fn sheets_of(file: Frozen<Sheet>, types: [RecordType]) -> List<Frozen<Sheet>> {
  proved require file.value.is_whole()
  claim result.size == types.size + 1
  claim every index, sheet in result { has_rows_of(sheet.value, file.value, types, index) }

  if types.is_empty() { return [file] }
  whole = file.value
  owners = parallel.filled_by(whole.row_count(), row => schema.type_of(types, whole.cells(row)))
  List.filled_by(types.size + 1, index => Frozen.of(whole.only(rows_with(owners, index))))
}

fn rows_with(owners: [Size], index: Size) -> List<Size> {
  claim every row in result { row < owners.size and owners[row] == index }
  claim every row, owner in owners { owner != index or result.has(row) }
  claim every at in 0..result.size {
    every earlier in 0..at { result[earlier] < result[at] }
  }

  var rows = List<Size>()
  for row, owner in owners {
    if owner == index { rows.push(row) }
  }

  rows
}

pub fn Book.type_at(self, row: Size) -> Size {
  claim result == schema.owner(@schema.types, @file.value.cells_or_empty(row))

  schema.type_of(@schema.types, @file.value.cells(row))
}

pub fn Book.draft_at(self, row: Size) -> read Draft { @drafts[@type_at(row)] }

// Which of its type's rows this is.
pub fn Book.rank_of(self, row: Size) -> Size {
  claim @draft_at(row).sheet.origins.get(result) == row

  @draft_at(row).sheet.origins.partition_point(origin => origin < row)
}

// The layout that the row is judged by.
pub spec fn Book.layout_for(self, row: Int) -> Layout {
  @schema.layouts[schema.owner(@schema.types, @file.value.cells_or_empty(row))]
}

// The offenders of every type, one type after another.
pub fn Book.offenders(self) -> List<Size> {
  claim every row in result { review.is_offender(@file.value, @layout_for(row), row) }
  claim every row in 0..@file.row_count() {
    not review.is_offender(@file.value, @layout_for(row), row) or result.has(row)
  }

  var rows = List<Size>()
  for owner in 0..@drafts.size {
    invariant every row in 0..@file.row_count() {
      schema.owner(@schema.types, @file.value.cells_or_empty(row)) >= owner
        or not review.is_offender(@file.value, @layout_for(row), row)
        or rows.has(row)
    }

    rows.append(@offenders_of(owner))
  }

  rows
}

// The rows of one type that disagree with one of its fields, or overflow.
pub fn Book.offenders_at(self, owner: Size, index: Size) -> List<Size> {
  claim every row in result { row < @file.row_count() }
  claim every row in 0..@file.row_count() {
    result.has(row)
      == (schema.owner(@schema.types, @file.value.cells_or_empty(row)) == owner
        and review.is_wrong_at(@file.value, @layout_for(row), row, index))
  }

  @offenders_of(owner)
    .filter(row => review.disagrees(@file.value, @schema.layouts[owner], row, index))
}

fn Book.offenders_of(self, owner: Size) -> List<Size> {
  claim every row in result { @is_offender_of(owner, row) }
  claim every row in 0..@file.row_count() { not @is_offender_of(owner, row) or result.has(row) }

  draft = @drafts[owner]
  (sheet, file) = (draft.sheet.value, @file.value)
  rows = draft.review.offenders.map(rank => sheet.origins[rank])
  prove every rank, row in sheet.origins {
    review.is_offender(sheet, draft.layout, rank) == review.is_offender(file, draft.layout, row)
  } by {
    same_verdict(sheet, file, draft.layout, rank)
  }

  prove every rank in draft.review.offenders { rows.has(sheet.origins[rank]) }
  prove every row in sheet.origins {
    not review.is_offender(file, draft.layout, row) or rows.has(row)
  }

  rows
}

spec fn Book.is_offender_of(self, owner: Int, row: Int) -> Bool {
  schema.owner(@schema.types, @file.value.cells_or_empty(row)) == owner
    and review.is_offender(@file.value, @layout_for(row), row)
}

// A row is judged alike among its type's rows and in the whole file.
proof fn same_verdict(sheet: Sheet, file: Sheet, layout: Layout, rank: Size) {
  require sheet.is_part_of(file), rank < sheet.origins.size, sheet.origins[rank] < file.row_count()
  claim review.is_offender(sheet, layout, rank)
    == review.is_offender(file, layout, sheet.origins[rank])
}

// How many of the rows before this one are offenders, in any type.
pub fn Book.offenders_before(self, row: Size) -> Int {
  @drafts.sum(draft => {
    draft.review.offenders.partition_point(rank => draft.sheet.origins[rank] < row)
  })
}

pub fn Book.offender_count(self) -> Int { @drafts.sum(draft => draft.review.offenders.size) }

// Whether one undo would lead back to `before`, unless nothing has changed.
spec fn Book.can_undo_to(self, before: Book, row: Size) -> Bool {
  self == before or @earlier == before.earlier + [before.step_at(row)]
}

fn Book.step_at(self, row: Size) -> Frozen<Step> {
  claim result.row == row and @is_as_before(result.value)

  Frozen.of(Step { row, types: @schema.types, snapshots: @drafts.map(draft => draft.snapshot()) })
}

// Whether the record types, their layouts and whose each short-row setting is are as they were.
spec fn Book.is_as_before(self, step: Step) -> Bool {
  @schema.types == step.types and every index, snapshot in step.snapshots {
    @schema.layouts.get(index) == snapshot.layout
      and @drafts.get(index)?.short_rows_source == snapshot.short_rows_source
  }
}

// Whether nothing has changed but the layout of the row's type.
spec fn Book.differs_only_at(self, before: Book, row: Size) -> Bool {
  edited = schema.owner(@schema.types, @file.value.cells_or_empty(row))
  @file == before.file
    and @schema.types == before.schema.types
    and every index, draft in @drafts { index == edited or draft == before.drafts[index] }
}

// Edits the layout of the row's type.
pub fn Book.change(edit self, row: Size, apply: fn(edit Layout) fails Refusal) {
  claim if fails { self == old self }
  claim @differs_only_at(old self, row) and @can_undo_to(old self, row)

  var draft = copy @draft_at(row)
  draft.change(apply)
  @replace_draft(row, draft)
}

pub fn Book.override_kind(edit self, row: Size, index: Size, kind: Kind?) {
  claim @differs_only_at(old self, row) and @can_undo_to(old self, row)

  var draft = copy @draft_at(row)
  draft.override_kind(index, kind)
  @replace_draft(row, draft)
}

pub fn Book.toggle_short_rows(edit self, row: Size) {
  claim @differs_only_at(old self, row) and @can_undo_to(old self, row)

  var draft = copy @draft_at(row)
  draft.toggle_short_rows()
  @replace_draft(row, draft)
}

fn Book.replace_draft(edit self, row: Size, take draft: Draft) {
  proved require draft.sheet == @draft_at(row).sheet
  claim @differs_only_at(old self, row) and @can_undo_to(old self, row)
  claim @layout_for(row) == old draft.layout

  index = @type_at(row)
  if draft.snapshot() == @drafts[index].snapshot() { return }
  @earlier.push(@step_at(row))
  @schema.set_layout(index, draft.layout)
  @drafts[index] = draft
}

// Starts the row's type from suggestions again.
pub fn Book.suggest_again(edit self, row: Size) {
  claim @differs_only_at(old self, row) and @can_undo_to(old self, row)

  @replace_draft(row, Draft.suggested(@draft_at(row).sheet))
}

// Makes a type, which starts from suggestions. `row` is the one that its marker came from.
pub fn Book.add_type(edit self, row: Size, made: RecordType) {
  claim fails == (made.fault(old @schema.types) is not none)
  claim if fails { self == old self }
  claim @file == old @file and @can_undo_to(old self, row)
  claim if succeeds {
    @schema.types == old @schema.types + [made] and every index, before in old @drafts {
      @drafts[index + Int(index == old @schema.types.size)].is_carried_from(before)
    }
  }

  if made.fault(@schema.types) is some(fault) { fail fault }
  added = @schema.types.size
  types = @schema.types + [made]
  sheets = sheets_of(@file, types)
  drafts = List.filled_by(sheets.size, index => {
    if index == added { return Draft.suggested(sheets[index]) }
    @drafts[min(index, added)].with_rows(sheets[index])
  })

  @replace_types(row, types, drafts)
}

// Removes the row's type, whose rows go to later types or to `other`.
pub fn Book.remove_type(edit self, row: Size) {
  proved require @type_at(row) < @schema.types.size
  claim @file == old @file and @can_undo_to(old self, row)
  spec gone = (old @type_at(row))
  claim @schema.types == (old @schema.types).without(gone)
  claim every index, draft in @drafts {
    draft.is_carried_from((old @drafts)[index + Int(index >= gone)])
  }

  removed = @type_at(row)
  var types = copy @schema.types
  _ = types.remove(removed)
  sheets = sheets_of(@file, types)
  drafts = List.filled_by(sheets.size, index => {
    @drafts[index + Int(index >= removed)].with_rows(sheets[index])
  })

  @replace_types(row, types, drafts)
}

fn Book.replace_types(
  edit self,
  row: Size,
  take types: List<RecordType>,
  take drafts: List<Draft>,
) {
  proved require schema.are_allowed(types) and drafts.size == types.size + 1
  proved require every index, draft in drafts {
    has_rows_of(draft.sheet.value, @file.value, types, index)
  }

  @earlier.push(@step_at(row))
  @schema = Schema.of(types, drafts.map(draft => draft.layout))
  @drafts = drafts
}

// Returns the row that the edit was made on, or none if there's nothing to undo.
pub fn Book.undo(edit self) -> Size? {
  claim @file == old @file
  claim if (old @earlier).last() is some(last) {
    result == last.row and @is_as_before(last.value) and @earlier + [last] == old @earlier
  } else {
    result is none and self == old self
  }

  step = try @earlier.pop()
  if step.types == @schema.types {
    for index, snapshot in step.snapshots { @drafts[index].restore(snapshot) }
  } else {
    sheets = sheets_of(@file, step.types)
    @drafts = List.filled_by(sheets.size, index => {
      Snapshot { layout, short_rows_source } = step.snapshots[index]
      Draft.new(sheets[index], layout, short_rows_source)
    })
  }

  @schema = Schema.of(step.types, step.snapshots.map(snapshot => snapshot.layout))
  step.row
}
