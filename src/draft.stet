// A layout that's being edited, with guesses and counts that follow each edit.
import ./guess { Tally }
import ./kinds { Kind }
import ./layout { Layout, Refusal }
import ./review { Review }
import ./sheet { Sheet }

// The screen copies this at every key, so whatever may be large is Frozen.
pub type Draft {
  pub readonly sheet: Frozen<Sheet>,
  pub readonly layout: Layout,
  pub readonly review: Frozen<Review>,
  // One for each field.
  pub readonly tallies: Frozen<List<Tally>>,
  earlier: List<Frozen<Layout>> = [],
}
  // The counts are never left over from an earlier layout.
  claim @review.value == Review.of(@sheet.value, @layout)

// The layout keeps its types, so a saved one finds the offenders in a new file too.
pub fn Draft.new(take sheet: Sheet, take layout: Layout) -> Draft {
  tallies = List.filled_by(layout.fields.size, index => {
    Tally.of(sheet, layout.start(index), layout.fields[index].end)
  })

  review = Frozen.of(Review.of(sheet, layout))
  Draft { sheet: Frozen.of(sheet), layout, review, tallies: Frozen.of(tallies) }
}

// Makes an edit that can be undone. A field whose columns have changed gets a new guess, unless the
// user chose its type.
pub fn Draft.change(edit self, apply: fn(edit Layout) fails Refusal) {
  var next = copy @layout
  apply(edit next)
  if next == @layout { return }

  tallies = @tallies_for(next)
  for index, tally in tallies {
    if not next.fields[index].is_overridden and @index_before(next, index) is none {
      next.set_kind(index, tally.guess(), is_overridden: false)
    }
  }

  @earlier.push(Frozen.of(@layout))
  @switch_to(next, tallies)
}

// With none, the field goes back to the guess.
pub fn Draft.override_kind(edit self, index: Size, kind: Kind?) {
  guessed = @tallies.value[index].guess()
  @change((edit next) => next.set_kind(index, kind else guessed, kind is not none)) catch _ {
    panic("a type is never refused")
  }
}

// Returns false if there's nothing to undo.
pub fn Draft.undo(edit self) -> Bool {
  previous = @earlier.pop() else return false
  @switch_to(previous.value, @tallies_for(previous.value))
  true
}

fn Draft.switch_to(edit self, take next: Layout, take tallies: List<Tally>) {
  @review = Frozen.of(Review.of(@sheet.value, next))
  @layout = next
  @tallies = Frozen.of(tallies)
}

// A tally is slow, so only fields with new columns get a new one.
fn Draft.tallies_for(self, next: Layout) -> List<Tally> {
  List.filled_by(next.fields.size, index => match @index_before(next, index) {
    some(before) => @tallies.value[before]
    none => Tally.of(@sheet.value, next.start(index), next.fields[index].end)
  })
}

// Finds the current field that has exactly the columns of this field of `next`.
fn Draft.index_before(self, next: Layout, index: Size) -> Size? {
  before = @layout.index_at(next.start(index))
  field = try @layout.fields.get(before)
  is_same = @layout.start(before) == next.start(index) and field.end == next.fields[index].end
  if is_same { before } else { none }
}
