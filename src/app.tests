import io
import random
import system { FakeDisk }
import ./suggest

with Fs, Disk, FileInfo, FileControl = FakeDisk.new()

fn opened() -> App {
  (files, book, _hold) = workspace.open("rows", workspace.Choices {})
  App.new(files, book)
}

type Move = mark | unmark | toggle | restart | split | undo | save | reopen

// `name` is for any type that the move makes.
fn App.make(edit self, move: Move, name: Str) {
  match move {
    :mark => if @is_in_other() {
      @typed = name
      @finish_making_type(Marker.in_row(@book.file.cells(@row), "1"))
    }
    :unmark => @remove_type()
    :toggle => @toggle_short_rows()
    :restart => @suggest_again()
    :split => {
      @move_by(0, 1)
      @add_boundary()
    }
    :undo => @undo()
    :save | :reopen => {
      @ask_where(:layout)
      @write(:layout)
    }
  }
}

test "when a type's rows change, short rows are as a would suggest, unless they're the user's" (
  seed: u64,
) {
  var rng = random.new(seed)
  io.save("rows", "H1\nD1234\nD5678\n".repeat(4) + "D12\nT1\n")
  var app = opened()

  // The names of the types whose setting is the user's, now and before each edit.
  var chosen = Set<Text>(), earlier = List<Set<Text>>()
  for at in 0..30 {
    app.show_row(rng.below(app.book.file.row_count()))
    move = Move.all[rng.below(Move.all.size)]
    (before, shown) = (copy app.book, app.type_name())
    app.make(move, "t{at}")
    if move is not :undo and app.book != before { earlier.push(chosen) }
    match move {
      :toggle => _ = chosen.add(shown)
      :restart => _ = chosen.swap_remove(shown)
      :undo => chosen = earlier.pop() else chosen
      :reopen => {
        (app, earlier) = (opened(), [])
        chosen = Set.of(drafts_by_name(before).keys())
      }
      :mark | :unmark => for name, draft in drafts_by_name(app.book) {
        was = drafts_by_name(before).get(name) else continue
        has_new_rows = draft.sheet.row_count() > 0 and draft.sheet.origins != was.sheet.origins
        expect draft.layout.allows_short_rows
          == if has_new_rows and not chosen.has(name) {
            suggest.layout_for(draft.sheet.value).allows_short_rows
          } else {
            was.layout.allows_short_rows
          }
      }
      else => {}
    }
  }
}

fn drafts_by_name(book: Book) -> Map<Text, Draft> {
  Map.of_pairs(List.filled_by(book.drafts.size, at => (book.schema.name(at), book.drafts[at])))
}
