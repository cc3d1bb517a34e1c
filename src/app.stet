// The editor's state, and what each command does to it. It knows nothing about the terminal.
import unicode
import ./book { Book }
import ./draft { Draft }
import ./kinds { Kind }
import ./layout { Direction, Field, Layout, Refusal }
import ./review
import ./schema { Fault, Marker, RecordType }
import ./storage { Consent }
import ./wording
import ./workspace { Workspace }

pub type App {
  pub readonly workspace: Workspace,
  pub readonly book: Book,
  // The cursor. `row` is a row of the whole file, and its record type is the one that's shown.
  pub readonly row: Size = 0,
  pub readonly column: Size = 0,
  // The part of the file that's on the screen.
  pub readonly window: Window = Window {},
  // The answer to the last command, which is shown until the next key.
  pub notice: Notice? = none,
  pub mode: Mode = :browsing,
  // What has been typed at a prompt, and the position that's selected in a list.
  pub typed: Text = "",
  pub selected: Size = 0,
}

pub type Mode =
  | browsing
  | naming
  | choosing_kind
  | asking_columns
  | naming_type(Marker)
  | asking_where(Output)
  | confirming_replace(Output, names: List<Text>)
  | confirming_quit
  | listing_fields
  | reading_help

pub table Output | question: Str         | hint: Str {
  layout         | "Save the layout as:" | ""
  export         | "Export to:"          | "Use .tsv for tabs, .psv for pipes."
}

pub data Notice { text: Text, is_failure: Bool = false }

// `top` counts only the shown type's rows. `left` and `columns` are in places across the grid, as
// `App.place_of` counts them.
pub data Window { top: Size = 0, left: Size = 0, rows: Size = 1, columns: Size = 1 }

pub fn App.new(take workspace: Workspace, take book: Book) -> App {
  require book.file.row_count() > 0

  text = if workspace.has_layout_file {
    opened = "Opened the layout in {workspace.layout_name}."
    wording.sentences([opened, workspace.unit_warning(book)])
  } else if book.file.row_count() == 1 {
    "This file is one row. If it should be many, reopen it with --row-length BYTES."
  } else {
    "These boundaries and types are suggestions. Press n to see the next row that breaks them."
  }

  App { workspace, book, notice: Notice { text } }
}

// The shown type's rows and layout.
pub fn App.draft(self) -> read Draft { @book.draft_at(@row) }

// Which of the shown rows the cursor is on.
pub fn App.rank(self) -> Size { @book.rank_of(@row) }

// The index of the cursor's field, or the number of fields if it's in the overflow.
pub fn App.index(self) -> Size { @draft().layout.index_at(@column) }

// The cursor can always go past the last field, to take hold of the layout's end.
pub fn App.last_column(self) -> Size { max(@draft().sheet.widest - 1, @draft().layout.width()) }

// The grid has a line before each field, so a column's place in it is further right than in the
// row.
pub fn App.place_of(self, column: Size) -> Size { column + @draft().layout.index_at(column) + 1 }

// The cursor stops at the edges of the shown rows.
pub fn App.move_to(edit self, rank: Int, column: Int) {
  @row = @draft().sheet.origins[rank.clamp(0, @draft().sheet.row_count() - 1)]
  @column = column.clamp(0, @last_column())
}

pub fn App.move_by(edit self, rows: Int, columns: Int) {
  @move_to(@rank() + rows, @column + columns)
}

// Moves to a row of any type, which may be narrower.
fn App.show_row(edit self, row: Size) {
  @row = row
  @column = min(@column, @last_column())
}

// Goes to the first row of the nearest type that has any.
pub fn App.move_by_type(edit self, direction: Direction) {
  var index = @book.type_at(@row)
  loop {
    index = (index + direction.step).floor_mod(@book.drafts.size)
    if @book.drafts[index].sheet.origins.first() is some(row) { return @show_row(row) }
  }
}

pub fn App.move_by_field(edit self, direction: Direction) {
  stops = @draft().layout.fields.size + Int(@draft().sheet.widest > @draft().layout.width())
  @show_field((@index() + direction.step).floor_mod(stops))
}

// Moves to a field's start, and scrolls to show as much of it as fits.
pub fn App.show_field(edit self, index: Size) {
  claim @index() == index

  @column = @draft().layout.start(index)
  prove @index() == index
  end = @draft().layout.fields.get(index)?.end else @last_column() + 1
  @window.left = scrolled(@window.left, @window.columns, @place_of(end - 1))
}

// Which rows a jump stops at.
pub type Scope = whole_layout | this_field

// Whether a jump from this row, in the field with this index, should stop at `row`.
spec fn is_stop(book: Book, scope: Scope, from: Int, index: Int, row: Int) -> Bool {
  (file, types) = (book.file.value, book.schema.types)
  match scope {
    :whole_layout => review.is_offender(file, book.layout_for(row), row)
    :this_field => review.is_wrong_at(file, book.layout_for(row), row, index)
      and schema.owner(types, file.cells_or_empty(row))
        == schema.owner(types, file.cells_or_empty(from))
  }
}

// Moves to the next row that disagrees, and to the first field in scope that it disagrees with.
pub fn App.jump(edit self, scope: Scope, direction: Direction) {
  claim @book == old @book

  // It passes over no offender in the whole file, and lands on a field that the row breaks.
  claim every row in 0..@book.file.row_count() {
    if is_stop(@book, scope, old @row, old @index(), row) {
      not review.is_passed(row, old @row, @row, direction)
        and @row < @book.file.row_count()
        and review.is_wrong_at(@book.file.value, @book.layout_for(@row), @row, @index())
    }
  }

  claim if scope is :this_field {
    @index() == old @index() and @book.type_at(@row) == @book.type_at(old @row)
  }

  // It only says that every row agrees if that's so, and then it stays where it is.
  claim if any row in 0..@book.file.row_count() {
    is_stop(@book, scope, old @row, old @index(), row)
  } {
    @notice == old @notice
  } else {
    @notice is not none and @row == old @row and @column == old @column
  }

  index = @index()
  rows = match scope {
    :whole_layout => @book.offenders()
    :this_field => @book.offenders_at(@book.type_at(@row), index)
  }

  @row = review.next_among(rows, @row, direction) else {
    what = if scope is :this_field { "this field" } else { "the layout" }
    @notice = Notice { text: "Every row agrees with {what}." }
    return
  }

  @show_field(
    if scope is :this_field { index } else { @first_problem() else panic("it's an offender") }
  )
  rank = @rank()
  if not @window.top <= rank < @window.top + @window.rows {
    @window.top = max(rank - @window.rows / 2, 0)
  }
}

fn App.first_problem(self) -> Size? {
  claim if result is some(index) {
    review.is_wrong_at(@book.file.value, @book.layout_for(@row), @row, index)
  } else {
    not review.is_offender(@book.file.value, @book.layout_for(@row), @row)
  }

  layout = @draft().layout
  for index in 0..=layout.fields.size {
    if review.disagrees(@book.file.value, layout, @row, index) { return index }
  }

  none
}

// Makes an edit, or says why it can't and returns false.
fn App.change(edit self, apply: fn(edit Layout) fails Refusal) -> Bool {
  @book.change(@row, apply) catch refusal {
    @notice = Notice { text: refusal.message, is_failure: true }
    return false
  }

  true
}

pub fn App.add_boundary(edit self) {
  column = @column
  _ = @change((edit next) => next.add_boundary(column))
}

pub fn App.remove_boundary(edit self) {
  (boundary, widest) = (@index(), @draft().sheet.widest)
  _ = @change((edit next) => next.remove_boundary(boundary, widest))
}

// The cursor goes with the boundary, so that the next nudge moves the same one.
pub fn App.nudge(edit self, direction: Direction) {
  (boundary, widest) = (@index(), @draft().sheet.widest)
  if @change((edit next) => next.nudge(boundary, direction, widest)) {
    @column = @draft().layout.start(boundary)
  }
}

pub fn App.toggle_short_rows(edit self) {
  @book.toggle_short_rows(@row)
  text = if @draft().layout.allows_short_rows {
    "Short rows are allowed: missing columns count as blank."
  } else {
    "Short rows are offenders."
  }

  @notice = Notice { text }
}

// Returns none in the overflow, and says why.
fn App.field_to_edit(edit self) -> Field? {
  if @draft().layout.fields.get(@index()) is some(field) { return field }
  @notice = Notice {
    text: "This is past the last field. Press b to end a new field here.",
    is_failure: true,
  }

  none
}

pub fn App.start_naming(edit self) {
  field = @field_to_edit() else return
  (@mode, @typed) = (:naming, field.name)
}

// If the name is refused, the prompt stays open.
pub fn App.finish_naming(edit self) {
  (index, name) = (@index(), Text(unicode.trim(@typed)))
  if @change((edit next) => next.rename(index, name)) { @mode = :browsing }
}

// The choices of type. None leaves it to the guess.
pub const kind_choices: List<Kind?> = List.filled_by(Kind.all.size + 1, at => Kind.all.get(at - 1))

pub fn App.start_choosing_kind(edit self) {
  field = @field_to_edit() else return
  (@mode, @selected) = (:choosing_kind, if field.is_overridden { Int(field.kind) + 1 } else { 0 })
}

pub fn App.finish_choosing_kind(edit self) {
  @book.override_kind(@row, @index(), kind_choices[@selected])
  @mode = :browsing
}

pub fn App.suggest_again(edit self) {
  @book.suggest_again(@row)
  @show_row(@row)
  @notice = Notice { text: "These boundaries and types are suggestions again. Press u to go back." }
}

pub fn App.type_name(self) -> Text { @book.schema.name(@book.type_at(@row)) }

fn App.is_in_other(self) -> Bool { @book.type_at(@row) == @book.schema.types.size }

pub fn App.start_making_type(edit self) {
  if not @is_in_other() {
    text = "This row already has the type {@type_name()}. A new type needs a row of other."
    @notice = Notice { text, is_failure: true }
    return
  }

  start = @draft().layout.start(@index())
  end = @draft().layout.fields.get(@index())?.end else max(@book.file.width(@row), start + 1)
  (@mode, @typed) = (:asking_columns, wording.columns(start, end))
}

// If the columns are refused, the prompt stays open.
pub fn App.finish_asking_columns(edit self) {
  marker = Marker.in_row(@book.file.cells(@row), @typed) catch fault { return @refuse_type(fault) }
  (@mode, @typed) = (:naming_type(marker), "")
}

// If the name is refused, the prompt stays open.
pub fn App.finish_making_type(edit self, marker: Marker) {
  made = RecordType { name: unicode.trim(@typed), marker }
  @book.add_type(@row, made) catch fault { return @refuse_type(fault) }
  @show_row(@row)
  @mode = :browsing
  @notice = Notice { text: "Made the type {made.name}. Press ] or [ to see the other rows." }
}

fn App.refuse_type(edit self, fault: Fault) {
  @notice = Notice { text: "Can't make that type: {fault.reason}.", is_failure: true }
}

pub fn App.remove_type(edit self) {
  if @is_in_other() {
    text = "The type other can't be removed. It holds the rows that have no marker."
    @notice = Notice { text, is_failure: true }
    return
  }

  @notice = Notice { text: "Removed the type {@type_name()}. Press u to bring it back." }
  @book.remove_type(@row)
  @show_row(@row)
}

pub fn App.undo(edit self) {
  edited = @book.undo() else {
    @notice = Notice { text: "There's nothing to undo." }
    return
  }

  @notice = Notice { text: "Undone." }
  @show_row(if @book.type_at(@row) == @book.type_at(edited) { @row } else { edited })
}

pub fn App.is_unsaved(self) -> Bool { @workspace.is_unsaved(@book) }

pub fn App.ask_where(edit self, output: Output) {
  @mode = :asking_where(output)
  @typed = match output {
    :layout => @workspace.layout_name
    :export => "{@workspace.name}.csv"
  }
}

// Writes to the name that was typed, and replaces only the files that the user has agreed to. After
// a failure, the prompt is open for another name.
pub fn App.write(edit self, output: Output, consent: Consent = :withheld) {
  @mode = :asking_where(output)
  if @typed.is_blank() { return }
  text = {
    match output {
      :layout => @workspace.save_layout(@book, @typed, consent)
      :export => @workspace.export(@book, @typed, consent)
    }
  } catch e {
    match e {
      storage.Exists(exists) => @mode = :confirming_replace(output, exists.names)
      storage.Failure(failure) => @notice = Notice {
        text: "Not saved: {failure.message}",
        is_failure: true,
      }
    }

    return
  }

  (@mode, @notice) = (:browsing, Notice { text })
}

// Scrolls no further than it takes to have the cursor on a screen of this size.
pub fn App.fit_window(edit self, rows: Size, columns: Size) {
  top = min(@window.top, max(@draft().sheet.row_count() - rows, 0))
  place = @place_of(@column)

  // One more place shows on the cursor's left, which may be its field's boundary.
  left = min(min(@window.left, place - 1), max(@place_of(@last_column()) + 1 - columns, 0))
  @window = Window {
    top: scrolled(top, rows, @rank()),
    left: scrolled(left, columns, place),
    rows,
    columns,
  }
}

fn scrolled(first: Size, shown: Size, cursor: Size) -> Size {
  claim if shown > 0 { result <= cursor < result + shown }

  min(max(first, cursor + 1 - shown), cursor)
}
