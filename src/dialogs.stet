// The boxes that open over the grid.
import extra/term_ui as ui
import extra/tui { Style }
import ./app { App, Output, kind_choices }
import ./wording

const muted = Style { dim: true }

const kind_columns = [
  ui.TableColumn { title: "Type" },
  ui.TableColumn { title: "Values that fail", width: :fixed(16), align: :right },
]

// Each type shows how it would do, over all of the shown record type's rows, before it's chosen.
pub fn choose_kind(edit app: App) {
  tally = copy app.draft().tallies.value[app.index()]
  ui.dialog(
    "type",
    "Type of {app.draft().layout.names()[app.index()]}",
    height: :percent(80),
    () => {
      app.selected = ui.table_list(
        "types",
        kind_columns,
        kind_choices.size,
        app.selected,
        (at, column) => {
          kind = kind_choices[at] else tally.guess()
          if column == 1 {
            ui.label((tally.filled - tally.fits(kind)).with_commas(), align: :right)
          } else {
            ui.label(if kind_choices[at] is none { "guess: {kind.label()}" } else { kind.label() })
          }
        },
      )
      ui.label("↑ ↓ select · Enter chooses · Esc cancels", style: muted)
      if ui.is_pressed(:enter) { app.finish_choosing_kind() }
      if ui.is_pressed(:escape) { app.mode = :browsing }
    },
  )
}

pub fn confirm_replace(edit app: App, output: Output, names: [Text]) {
  (these, them) = if names.size == 1 {
    ("this file", "it")
  } else {
    ("these {names.size} files", "them")
  }

  ui.dialog("replace", "Replace {these}?", () => {
    ui.text("{wording.already_exist(names)}.")
    ui.label("y replaces {them} · n goes back", style: muted)
    if ui.is_pressed(:char('y')) { app.write(output, consent: :given(names)) }
    if ui.is_pressed(:char('n')) or ui.is_pressed(:escape) { app.mode = :asking_where(output) }
  })
}

pub fn confirm_quit(edit app: App) {
  ui.dialog("quit", "Quit without saving?", () => {
    ui.text("The layout has changes that aren't saved.")
    ui.label("y quits · s saves · n goes back", style: muted)
    if ui.is_pressed(:char('y')) { ui.quit() }
    if ui.is_pressed(:char('s')) { app.ask_where(:layout) }
    if ui.is_pressed(:char('n')) or ui.is_pressed(:escape) { app.mode = :browsing }
  })
}

const field_columns = [
  ui.TableColumn { title: "Name" },
  ui.TableColumn { title: "Columns", width: :fit },
  ui.TableColumn { title: "Type", width: :fit },
  ui.TableColumn { title: "Disagree", width: :fit, align: :right },
]

// The grid's headings are only as wide as their fields, so this shows them in full.
pub fn list_fields(edit app: App) {
  draft = copy app.draft()
  names = draft.layout.names()
  ui.dialog("fields", "Fields", width: :fixed(70), height: :percent(80), () => {
    app.selected = ui.table_list(
      "fields",
      field_columns,
      draft.layout.fields.size,
      app.selected,
      (index, column) => {
        field = draft.layout.fields[index]
        match column {
          0 => ui.label(names[index])
          1 => ui.label(wording.columns_of(draft, index))
          2 => ui.label(
            if field.is_overridden { "*{field.kind.label()}" } else { field.kind.label() }
          )
          else => ui.label(draft.review.counts[index].with_commas(), align: :right)
        }
      },
    )
    ui.label("↑ ↓ select · Enter goes there · Esc closes", style: muted)
    if ui.is_pressed(:enter) {
      app.show_field(app.selected)
      app.mode = :browsing
    }

    if ui.is_pressed(:escape) or ui.is_pressed(:char('v')) { app.mode = :browsing }
  })
}

const help_text = """
  arrows, h j k l   move (also Home, End, PgUp, PgDn, g and G)
  Tab, Shift-Tab    next or previous field
  ], [              next or previous record type
  v                 list all the fields

  b or Space        add a boundary just left of the cursor
  x or Delete       remove the heavy boundary ┃
  < > or , .        nudge the heavy boundary
  r or Enter        name the field
  t                 choose its type (* marks one that you chose)
  w                 allow or forbid short rows
  a                 start this record type from suggestions again
  m, M              make a record type from this row, or remove it
  u                 undo

  n, N              next or previous offender, in any field or type
  f, F              next or previous offender in this field

  s, e, q           save the layout, export a copy, quit

  ! offender   ░ missing columns   ␉ ␀ control characters
  ◇ wide or invisible character   ¿ or gold letter: not UTF-8
  """

pub fn help(edit app: App) {
  ui.dialog("help", "Keys (Esc closes)", width: :fixed(70), () => {
    ui.text(help_text)
    if ui.is_pressed(:escape) or ui.is_pressed(:char('?')) or ui.is_pressed(:char('q')) {
      app.mode = :browsing
    }
  })
}
