// The boxes that open over the grid.
import extra/term_ui as ui
import extra/tui { Style }
import ./app { App, Output, kind_choices }

const muted = Style { dim: true }

const kind_columns = [
  ui.TableColumn { title: "Type" },
  ui.TableColumn { title: "Values that fail", width: :fixed(16), align: :right },
]

// Each type shows how it would do, over the whole file, before it's chosen.
pub fn choose_kind(edit app: App) {
  tally = copy app.draft.tallies.value[app.index()]
  ui.dialog("type", "Type of {app.draft.layout.names()[app.index()]}", height: :percent(80), () => {
    app.selected = ui.table_list(
      "types",
      kind_columns,
      kind_choices.size,
      app.selected,
      (at, column) => {
        kind = kind_choices[at] else tally.guess()
        if column == 1 {
          ui.label((tally.filled - tally.fits(kind)).with_commas(), align: :right)
        } else {
          ui.label(if kind_choices[at] is none { "guess: {kind.label()}" } else { kind.label() })
        }
      },
    )
    ui.label("↑ ↓ select · Enter chooses · Esc cancels", style: muted)
    if ui.is_pressed(:enter) { app.finish_choosing_kind() }
    if ui.is_pressed(:escape) { app.mode = :browsing }
  })
}

pub fn confirm_replace(edit app: App, output: Output) {
  ui.dialog("replace", "Replace this file?", () => {
    ui.text("{app.typed} already exists.")
    ui.label("y replaces it · n goes back", style: muted)
    if ui.is_pressed(:char('y')) { app.write(output, may_replace: true) }
    if ui.is_pressed(:char('n')) or ui.is_pressed(:escape) { app.mode = :asking_where(output) }
  })
}

pub fn confirm_quit(edit app: App) {
  ui.dialog("quit", "Quit without saving?", () => {
    ui.text("The layout has changes that aren't saved.")
    ui.label("y quits · s saves · n goes back", style: muted)
    if ui.is_pressed(:char('y')) { ui.quit() }
    if ui.is_pressed(:char('s')) { app.ask_where(:layout) }
    if ui.is_pressed(:char('n')) or ui.is_pressed(:escape) { app.mode = :browsing }
  })
}
