import ./layout { Direction, Field }
import ./testing/fixtures { layout_of }

// It starts as one field of text.
fn new_draft() -> Draft {
  text = "0719990131\n1220040229\n3120111311\n4519870704x\n9\n"
  sheet = Frozen.of(Sheet.new(copy text.bytes))
  Draft.new(sheet, layout_of([Field { end: 10 }]))
}

fn Draft.kinds(self) -> List<Kind> { @layout.fields.map(field => field.kind) }

test "moving a boundary brings new guesses and counts, and restoring brings back the old" {
  var draft = new_draft()
  draft.change((edit layout) => layout.add_boundary(2))
  expect draft.kinds() == [:code, :yyyymmdd] and draft.review.counts == [1, 2, 1]

  draft.restore(new_draft().snapshot())
  expect draft.kinds() == [:text] and draft.review.counts == [1, 1]
}

test "a type that the user chose outlasts a nudge, until it's given back to the guess" {
  var draft = new_draft()
  draft.change((edit layout) => layout.add_boundary(3))
  draft.override_kind(1, :text)
  draft.change((edit layout) => layout.nudge(1, :backward, 11))
  expect draft.kinds() == [:code, :text]

  draft.override_kind(1, none)
  expect draft.kinds() == [:code, :yyyymmdd] and not draft.layout.fields[1].is_overridden
}

type Step = add(u8) | remove(u8) | nudge(u8, Direction) | choose(u8, Kind?) | undo

test "after any edits, the tallies are those of a fresh start" (steps: List<Step>) {
  var draft = new_draft(), earlier = List<Snapshot>()
  for step in steps {
    (before, count) = (draft.snapshot(), draft.layout.fields.size)
    {
      match step {
        :add(column) => draft.change((edit next) => next.add_boundary(column % 12))
        :remove(at) => draft.change((edit next) => next.remove_boundary(at % (count + 1), 11))
        :nudge(at, way) => draft.change((edit next) => next.nudge(at % (count + 1), way, 11))
        :choose(at, kind) => draft.override_kind(at % count, kind)
        :undo => if earlier.pop() is some(snapshot) { draft.restore(snapshot) }
      }
    } catch _ {
      expect draft.snapshot() == before
    }

    if step is not :undo and draft.snapshot() != before { earlier.push(before) }
    expect draft.tallies == Draft.new(draft.sheet, draft.layout).tallies
  }
}
