// One record type's layout as it's being edited, with guesses and counts that follow each edit.
import ./guess { Tally }
import ./kinds { Kind }
import ./layout { Field, Layout, Refusal }
import ./review { Review }
import ./sheet { Sheet }
import ./suggest

// Where a short-row setting came from. It's the user's if they set it, or opened it in a layout.
pub type Source = suggestion | user

// All that undo has to keep of a draft. The rest can be worked out again from its rows.
pub data Snapshot { layout: Layout, short_rows_source: Source }

// The screen copies this at every key, so whatever may be large is Frozen.
pub type Draft {
  pub readonly sheet: Frozen<Sheet>,
  pub readonly layout: Layout,
  pub readonly short_rows_source: Source,
  pub readonly review: Frozen<Review>,
  // One for each field.
  pub readonly tallies: Frozen<List<Tally>>,
}
  // The counts are never left over from an earlier layout.
  claim review.is_review_of(@review.value, @sheet.value, @layout)
  claim are_tallies_of(@tallies.value, @sheet.value, @layout)

// Each field's tally is of the columns that it has now, in every row.
spec fn are_tallies_of(tallies: [Tally], sheet: Sheet, layout: Layout) -> Bool {
  tallies.size == layout.fields.size and every index, field in layout.fields {
    guess.is_tally_of(tallies[index], guess.values_in(sheet, layout.start(index), field.end))
  }
}

spec fn has_field(layout: Layout, start: Size, end: Size) -> Bool {
  any index, field in layout.fields { layout.start(index) == start and field.end == end }
}

// The layout keeps its types, so a saved one finds the offenders in a new file too.
pub fn Draft.new(
  take sheet: Frozen<Sheet>,
  take layout: Layout,
  short_rows_source: Source = :user,
) -> Draft {
  claim result.sheet == old sheet and result.layout == old layout
  claim result.short_rows_source == short_rows_source

  Draft.with_tallies(sheet, layout, short_rows_source, tallies_of(sheet.value, layout))
}

pub fn Draft.suggested(sheet: Frozen<Sheet>) -> Draft {
  claim result.sheet == sheet and result.layout == suggest.layout_for(sheet.value)
  claim result.short_rows_source is :suggestion

  Draft.new(sheet, suggest.layout_for(sheet.value), :suggestion)
}

// The draft for its type's new rows, which may be the ones that it has.
pub fn Draft.with_rows(self, sheet: Frozen<Sheet>) -> Draft {
  claim if sheet.origins == @sheet.origins { result == self } else { result.sheet == sheet }
  claim result.is_carried_from(self)

  if sheet.origins == @sheet.origins { return copy self }
  tallies = tallies_of(sheet.value, @layout)
  var next = copy @layout
  for index, tally in tallies {
    // The fields before this one have their new guesses, and the rest are as they were.
    invariant are_all_guessed(next, @layout, tallies, index)

    if not @layout.fields[index].is_overridden {
      next.set_kind(index, tally.guess(), is_overridden: false)
    }
  }

  if @short_rows_source is :suggestion and sheet.row_count() > 0 {
    next.allows_short_rows = suggest.allows_short_rows(sheet.value)
  }

  Draft.with_tallies(sheet, next, @short_rows_source, tallies)
}

// With the same rows, a draft is unchanged. With others, only what was guessed or suggested
// changes.
pub spec fn Draft.is_carried_from(self, before: Draft) -> Bool {
  if @sheet.origins == before.sheet.origins { return self == before }
  are_all_guessed(@layout, before.layout, @tallies.value, before.layout.fields.size)
    and @short_rows_source == before.short_rows_source
    and @layout.allows_short_rows
      == if @short_rows_source is :suggestion and @sheet.row_count() > 0 {
        suggest.allows_short_rows(@sheet.value)
      } else {
        before.layout.allows_short_rows
      }
}

// Whether `next` has the fields of `before`, but with a new guess for each of the first that had
// one.
spec fn are_all_guessed(next: Layout, before: Layout, tallies: [Tally], count: Int) -> Bool {
  next.fields.size == before.fields.size == tallies.size and every index, field in before.fields {
    is_due = index < count and not field.is_overridden
    next.fields[index]
      == if is_due { Field { ..field, kind: tallies[index].guess() } } else { field }
  }
}

fn tallies_of(sheet: Sheet, layout: Layout) -> List<Tally> {
  claim are_tallies_of(result, sheet, layout)

  List.filled_by(layout.fields.size, index => {
    Tally.of(sheet, layout.start(index), layout.fields[index].end)
  })
}

fn Draft.with_tallies(
  take sheet: Frozen<Sheet>,
  take layout: Layout,
  short_rows_source: Source,
  take tallies: List<Tally>,
) -> Draft {
  proved require are_tallies_of(tallies, sheet.value, layout)

  found = Frozen.of(Review.of(sheet.value, layout))
  Draft { sheet, layout, short_rows_source, review: found, tallies: Frozen.of(tallies) }
}

// A field whose columns have changed gets a new guess, unless the user chose its type.
pub fn Draft.change(edit self, apply: fn(edit Layout) fails Refusal) {
  claim @sheet == old @sheet
  claim if fails { self == old self }

  // No guess is left over from other columns.
  claim every index, field in @layout.fields {
    field.is_overridden
      or has_field(old @layout, @layout.start(index), field.end)
      or field.kind == @tallies.value[index].guess()
  }

  var next = copy @layout
  apply(edit next)
  if next != @layout { @adopt(next) }
}

fn Draft.adopt(edit self, edited: Layout) {
  claim @sheet == old @sheet
  claim are_guessed_anew(@layout, edited, old @layout, @tallies.value, edited.fields.size)

  tallies = @tallies_for(edited)
  var next = copy edited
  for index, tally in tallies {
    invariant are_guessed_anew(next, edited, @layout, tallies, index)

    if not edited.fields[index].is_overridden and @index_before(edited, index) is none {
      next.set_kind(index, tally.guess(), is_overridden: false)
    }
  }

  @switch_to(next, tallies)
}

// Whether `next` is `edited`, but with a new guess for each of its first fields that's due one.
spec fn are_guessed_anew(
  next: Layout,
  edited: Layout,
  before: Layout,
  tallies: [Tally],
  count: Int,
) -> Bool {
  next.allows_short_rows == edited.allows_short_rows
    and next.fields.size == edited.fields.size == tallies.size
    and every index, field in edited.fields {
      is_due = index < count
        and not field.is_overridden
        and not has_field(before, edited.start(index), field.end)
      next.fields[index]
        == if is_due { Field { ..field, kind: tallies[index].guess() } } else { field }
    }
}

pub fn Draft.toggle_short_rows(edit self) {
  claim @sheet == old @sheet and @layout.fields == old @layout.fields
  claim @layout.allows_short_rows != old @layout.allows_short_rows and @short_rows_source is :user

  var next = copy @layout
  next.allows_short_rows = not next.allows_short_rows
  @restore(Snapshot { layout: next, short_rows_source: :user })
}

// With none, the field goes back to the guess.
pub fn Draft.override_kind(edit self, index: Size, kind: Kind?) {
  claim @sheet == old @sheet
  claim @layout.fields[index].kind == (kind else @tallies.value[index].guess())
  claim @layout.fields[index].is_overridden == (kind is not none)

  guessed = @tallies.value[index].guess()
  spec tally = @tallies.value[index]
  @change((edit next) => next.set_kind(index, kind else guessed, kind is not none)) catch _ {
    panic("a type is never refused")
  }

  // The field has the same columns, so it has the same tally and isn't guessed again.
  prove @layout.fields[index].kind == (kind else guessed)
  prove @tallies.value[index] == tally
}

pub fn Draft.snapshot(self) -> Snapshot {
  claim result.layout == @layout and result.short_rows_source == @short_rows_source

  Snapshot { layout: @layout, short_rows_source: @short_rows_source }
}

// Takes the snapshot's layout as it is, without guessing again.
pub fn Draft.restore(edit self, snapshot: Snapshot) {
  claim @sheet == old @sheet and @snapshot() == snapshot

  if snapshot.layout != @layout { @switch_to(snapshot.layout, @tallies_for(snapshot.layout)) }
  @short_rows_source = snapshot.short_rows_source
}

fn Draft.switch_to(edit self, take next: Layout, take tallies: List<Tally>) {
  proved require are_tallies_of(tallies, @sheet.value, next)

  @review = Frozen.of(Review.of(@sheet.value, next))
  @layout = next
  @tallies = Frozen.of(tallies)
}

// A tally is slow, so only fields with new columns get a new one.
fn Draft.tallies_for(self, next: Layout) -> List<Tally> {
  claim are_tallies_of(result, @sheet.value, next)

  List.filled_by(next.fields.size, index => match @index_before(next, index) {
    some(before) => @tallies.value[before]
    none => Tally.of(@sheet.value, next.start(index), next.fields[index].end)
  })
}

// Finds the current field that has exactly the columns of this field of `next`.
fn Draft.index_before(self, next: Layout, index: Size) -> Size? {
  require index < next.fields.size
  claim (result is not none) == has_field(@layout, next.start(index), next.fields[index].end)
  claim if result is some(at) {
    at < @layout.fields.size
      and @layout.start(at) == next.start(index)
      and @layout.fields[at].end == next.fields[index].end
  }

  before = @layout.index_at(next.start(index))
  field = try @layout.fields.get(before)
  is_same = @layout.start(before) == next.start(index) and field.end == next.fields[index].end
  if is_same { before } else { none }
}
