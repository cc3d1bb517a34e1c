// One record type's layout as it's being edited, with guesses and counts that follow each edit.
import ./guess { Tally }
import ./kinds { Kind }
import ./layout { Field, Layout, Refusal }
import ./review { Review }
import ./sheet { Sheet }
import ./suggest

// Where a short-row setting came from. It's the user's if they set it, or opened it in a layout.
pub type Source = suggestion | user

// All that undo has to keep of a draft. The rest can be worked out again from its rows.
pub data Snapshot { layout: Layout, short_rows_source: Source }

// The screen copies this at every key, so whatever may be large is Frozen.
pub type Draft {
  pub readonly sheet: Frozen<Sheet>,
  pub readonly layout: Layout,
  pub readonly short_rows_source: Source,
  pub readonly review: Frozen<Review>,
  // One for each field.
  pub readonly tallies: Frozen<List<Tally>>,
}
  // The counts are never left over from an earlier layout.
  claim review.is_review_of(@review.value, @sheet.value, @layout)
  claim are_tallies_of(@tallies.value, @sheet.value, @layout)

// Each field's tally is of the columns that it has now, in every row.
spec fn are_tallies_of(tallies: [Tally], sheet: Sheet, layout: Layout) -> Bool {
  tallies.size == layout.fields.size and every index, field in layout.fields {
    guess.is_tally_of(tallies[index], guess.values_in(sheet, layout.start(index), field.end))
  }
}

spec fn has_field(layout: Layout, start: Size, end: Size) -> Bool {
  any index, field in layout.fields { layout.start(index) == start and field.end == end }
}

// The layout keeps its types, so a saved one finds the offenders in a new file too.
pub fn Draft.new(
  take sheet: Frozen<Sheet>,
  take layout: Layout,
  short_rows_source: Source = :user,
) -> Draft {
  claim result.sheet == old sheet and result.layout == old layout
  claim result.short_rows_source == short_rows_source

  Draft.with_tallies(sheet, layout, short_rows_source, tallies_of(sheet.value, layout))
}

pub fn Draft.suggested(sheet: Frozen<Sheet>) -> Draft {
  claim result.sheet == sheet and result.layout == suggest.layout_for(sheet.value)
  claim result.short_rows_source is :suggestion

  Draft.new(sheet, suggest.layout_for(sheet.value), :suggestion)
}

// The draft for its type's new rows, which may be the ones that it has.
pub fn Draft.with_rows(self, sheet: Frozen<Sheet>) -> Draft {
  claim if sheet.origins == @sheet.origins { result == self } else { result.sheet == sheet }
  claim result.is_carried_from(self)

  if sheet.origins == @sheet.origins { return copy self }
  tallies = tallies_of(sheet.value, @layout)
  var next = guessed_again(@layout, tallies, previous: none)
  if @short_rows_source is :suggestion and sheet.row_count() > 0 {
    next.allows_short_rows = suggest.allows_short_rows(sheet.value)
  }

  Draft.with_tallies(sheet, next, @short_rows_source, tallies)
}

// With the same rows, a draft is unchanged. With others, only what was guessed or suggested
// changes.
pub spec fn Draft.is_carried_from(self, before: Draft) -> Bool {
  if @sheet.origins == before.sheet.origins { return self == before }
  are_guessed_again(@layout, before.layout, @tallies.value, none)
    and @short_rows_source == before.short_rows_source
    and @layout.allows_short_rows
      == if @short_rows_source is :suggestion and @sheet.row_count() > 0 {
        suggest.allows_short_rows(@sheet.value)
      } else {
        before.layout.allows_short_rows
      }
}

// Guesses again for each field whose type the user didn't choose. If the rows haven't changed,
// `previous` is their last layout, and a field that had the same columns there is left alone.
fn guessed_again(layout: Layout, tallies: [Tally], previous: Layout?) -> Layout {
  proved require tallies.size == layout.fields.size
  claim are_guessed_again(result, layout, tallies, previous)
  claim result.allows_short_rows == layout.allows_short_rows

  var next = copy layout
  for index, field in layout.fields {
    if field.is_overridden { continue }
    if previous is some(earlier) and index_in(earlier, layout, index) is not none { continue }
    next.set_kind(index, tallies[index].guess(), is_overridden: false)
  }

  next
}

// Whether `next` has the fields of `layout`, but with a new guess for each that's due one.
spec fn are_guessed_again(
  next: Layout,
  layout: Layout,
  tallies: [Tally],
  previous: Layout?,
) -> Bool {
  next.fields.size == layout.fields.size == tallies.size and every index, field in layout.fields {
    is_due = not field.is_overridden
      and not (previous is some(earlier) and has_field(earlier, layout.start(index), field.end))
    next.fields[index]
      == if is_due { Field { ..field, kind: tallies[index].guess() } } else { field }
  }
}

fn tallies_of(sheet: Sheet, layout: Layout) -> List<Tally> {
  claim are_tallies_of(result, sheet, layout)

  List.filled_by(layout.fields.size, index => {
    Tally.of(sheet, layout.start(index), layout.fields[index].end)
  })
}

fn Draft.with_tallies(
  take sheet: Frozen<Sheet>,
  take layout: Layout,
  short_rows_source: Source,
  take tallies: List<Tally>,
) -> Draft {
  proved require are_tallies_of(tallies, sheet.value, layout)

  found = Frozen.of(Review.of(sheet.value, layout))
  Draft { sheet, layout, short_rows_source, review: found, tallies: Frozen.of(tallies) }
}

// A field whose columns have changed gets a new guess, unless the user chose its type.
pub fn Draft.change(edit self, apply: fn(edit Layout) fails Refusal) {
  claim @sheet == old @sheet
  claim if fails { self == old self }

  // No guess is left over from other columns.
  claim every index, field in @layout.fields {
    field.is_overridden
      or has_field(old @layout, @layout.start(index), field.end)
      or field.kind == @tallies.value[index].guess()
  }

  var next = copy @layout
  apply(edit next)
  if next != @layout { @adopt(next) }
}

fn Draft.adopt(edit self, edited: Layout) {
  claim @sheet == old @sheet
  claim are_guessed_again(@layout, edited, @tallies.value, old @layout)
  claim @layout.allows_short_rows == edited.allows_short_rows

  tallies = @tallies_for(edited)
  @switch_to(guessed_again(edited, tallies, previous: @layout), tallies)
}

pub fn Draft.toggle_short_rows(edit self) {
  claim @sheet == old @sheet and @layout.fields == old @layout.fields
  claim @layout.allows_short_rows != old @layout.allows_short_rows and @short_rows_source is :user

  var next = copy @layout
  next.allows_short_rows = not next.allows_short_rows
  @restore(Snapshot { layout: next, short_rows_source: :user })
}

// With none, the field goes back to the guess.
pub fn Draft.override_kind(edit self, index: Size, kind: Kind?) {
  claim @sheet == old @sheet
  claim @layout.fields[index].kind == (kind else @tallies.value[index].guess())
  claim @layout.fields[index].is_overridden == (kind is not none)

  var next = copy @layout
  next.set_kind(index, kind else @tallies.value[index].guess(), is_overridden: kind is not none)

  // No columns have changed, so the tallies still hold.
  if next != @layout { @switch_to(next, copy @tallies.value) }
}

pub fn Draft.snapshot(self) -> Snapshot {
  claim result.layout == @layout and result.short_rows_source == @short_rows_source

  Snapshot { layout: @layout, short_rows_source: @short_rows_source }
}

// Takes the snapshot's layout as it is, without guessing again.
pub fn Draft.restore(edit self, snapshot: Snapshot) {
  claim @sheet == old @sheet and @snapshot() == snapshot

  if snapshot.layout != @layout { @switch_to(snapshot.layout, @tallies_for(snapshot.layout)) }
  @short_rows_source = snapshot.short_rows_source
}

fn Draft.switch_to(edit self, take next: Layout, take tallies: List<Tally>) {
  proved require are_tallies_of(tallies, @sheet.value, next)

  @review = Frozen.of(Review.of(@sheet.value, next))
  @layout = next
  @tallies = Frozen.of(tallies)
}

// A tally is slow, so only fields with new columns get a new one.
fn Draft.tallies_for(self, next: Layout) -> List<Tally> {
  claim are_tallies_of(result, @sheet.value, next)

  List.filled_by(next.fields.size, index => match index_in(@layout, next, index) {
    some(before) => @tallies.value[before]
    none => Tally.of(@sheet.value, next.start(index), next.fields[index].end)
  })
}

// Finds the field of `earlier` that has exactly the columns of this field of `next`.
fn index_in(earlier: Layout, next: Layout, index: Size) -> Size? {
  require index < next.fields.size
  claim (result is not none) == has_field(earlier, next.start(index), next.fields[index].end)
  claim if result is some(at) {
    at < earlier.fields.size
      and earlier.start(at) == next.start(index)
      and earlier.fields[at].end == next.fields[index].end
  }

  found = earlier.index_at(next.start(index))
  field = try earlier.fields.get(found)
  is_same = earlier.start(found) == next.start(index) and field.end == next.fields[index].end
  if is_same { found } else { none }
}
