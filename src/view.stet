// What the screen shows, and what each key does.
import unicode
import extra/term_ui as ui
import extra/tui { Run, Style }
import ./app { App }
import ./dialogs
import ./glyphs
import ./grid
import ./wording

// This runs several times for each key, so the state changes only inside a handler, apart from
// fitting the window, which comes out the same each time.
pub fn show(edit app: App) {
  ui.intercept_keys(event => {
    app.notice = none

    // Ctrl-C asks once about unsaved changes. The second time, it ends the program as usual.
    must_ask =
      event is :key(:char('c'), :ctrl) and app.is_unsaved() and app.mode is not :confirming_quit
    if must_ask { app.mode = :confirming_quit }
    must_ask
  })

  title_bar(app)
  ui.with_size((columns, rows) => {
    app.fit_window(max(rows - grid.heading_rows, 0), max(columns - grid.margin_width(app), 0))
    ui.canvas((edit frame) => grid.draw(edit frame, app))
  })

  field_bar(app)
  message(app)
  match copy app.mode {
    :browsing => browsing_keys(edit app)
    :naming => if prompt(edit app, "Name:", "Leave it empty for the default.") {
      app.finish_naming()
    }
    :choosing_kind => dialogs.choose_kind(edit app)
    :asking_columns => if prompt(edit app, "Columns that mark the type:", "Such as 3 or 1-2.") {
      app.finish_asking_columns()
    }
    :naming_type(marker) => {
      hint = "Its marker is {glyphs.quoted(marker.value, 16)}."
      if prompt(edit app, "Name of the type:", hint) { app.finish_making_type(marker) }
    }
    :asking_where(output) => if prompt(edit app, output.question, output.hint) { app.write(output) }
    :confirming_replace(output, names) => dialogs.confirm_replace(edit app, output, names)
    :confirming_quit => dialogs.confirm_quit(edit app)
    :listing_fields => dialogs.list_fields(edit app)
    :reading_help => dialogs.help(edit app)
  }
}

// Asks for a line below the grid, which stays in view. Returns true at Enter.
fn prompt(edit app: App, question: Str, hint: Str) -> Bool {
  var is_entered = false
  ui.row(gap: 1, padding: (1, 0), () => {
    ui.label(question, style: Style { bold: true })
    is_entered = ui.text_input("answer", edit app.typed)
  })

  ui.label(" Enter accepts, Esc cancels, Ctrl-U clears. {hint}", style: Style { dim: true })
  if ui.is_pressed(:escape) { app.mode = :browsing }
  is_entered
}

fn browsing_keys(edit app: App) {
  key_line([
    ("b", "add boundary"),
    ("x", "remove"),
    ("< >", "nudge"),
    ("r", "name"),
    ("t", "type"),
    ("u", "undo"),
    ("Tab", "next field"),
  ])
  key_line([
    ("n", "next offender"),
    ("f", "in this field"),
    ("s", "save"),
    ("e", "export"),
    ("?", "all keys"),
    ("q", "quit"),
  ])
  movement_keys(edit app)
  jump_keys(edit app)
  editing_keys(edit app)
  if is_typed("v") {
    (app.mode, app.selected) =
      (:listing_fields, min(app.index(), app.draft().layout.fields.size - 1))
  }

  if is_typed("?") { app.mode = :reading_help }
  if is_typed("s") { app.ask_where(:layout) }
  if is_typed("e") { app.ask_where(:export) }
  if is_typed("q") {
    if app.is_unsaved() { app.mode = :confirming_quit } else { ui.quit() }
  }
}

fn key_line(keys: [(Str, Str)]) {
  var runs = List<Run>()
  for (key, action) in keys {
    runs.push(Run { text: " {key}", style: Style { color: :cyan, bold: true } })
    runs.push(Run { text: " {action} " })
  }

  ui.styled_text(runs, wraps: false)
}

fn title_bar(app: App) {
  (sheet, layout) = (app.draft().sheet, app.draft().layout)
  (offenders, found) = (app.book.offender_count(), app.book.offenders_before(app.row))
  var facts: List<Text> = [
    app.type_name(),
    sheet.row_count().with_noun("row", "rows"),
    layout.fields.size.with_noun("field", "fields"),
    if app.book.offenders_before(app.row + 1) > found {
      "offender {(found + 1).with_commas()} of {offenders.with_commas()}"
    } else {
      offenders.with_noun("offender", "offenders")
    },
  ]
  if app.is_unsaved() { facts.push("unsaved") }
  if layout.allows_short_rows { facts.push("short rows allowed") }
  ui.row(gap: 2, padding: (1, 0), style: Style { reverse: true }, () => {
    ui.with_size(height: :fixed(1), (columns, _) => {
      ui.label(unicode.truncate_start(app.workspace.name, columns), style: Style { bold: true })
    })

    ui.label(facts.join(" · "))
  })
}

fn field_bar(app: App) {
  ui.row(gap: 1, padding: (1, 0), style: Style { reverse: true }, () => {
    ui.label(wording.field_summary(app.draft(), app.index()), width: :fill)
    ui.label("col {app.column + 1}")
  })
}

fn message(app: App) {
  run = if app.notice is some(notice) {
    Run {
      text: notice.text,
      style: Style { color: if notice.is_failure { :red } else { :green }, bold: true },
    }
  } else if wording.row_complaint(app.draft(), app.rank(), app.index()) is some(complaint) {
    Run { text: complaint, style: Style { color: :red, bold: true } }
  } else {
    Run { text: wording.value_line(app.draft(), app.rank(), app.index()) }
  }

  // Two rows are enough for most messages, so the grid keeps its height as the cursor moves.
  // A notice is shown whole, since it may end in a warning, and it's gone at the next key.
  height: ui.Length = if app.notice is none { :at_most(4) } else { :auto }
  ui.row(height: height, () => {
    ui.canvas(width: :fixed(1), height: :fixed(2), _ => {})
    ui.styled_text([run], width: :fill)
  })
}

// Whether any of these keys was pressed.
fn is_typed(keys: Str) -> Bool { keys.char_list().any(key => ui.is_pressed(:char(key))) }

fn movement_keys(edit app: App) {
  if ui.is_pressed(:left) or is_typed("h") { app.move_by(0, -1) }
  if ui.is_pressed(:right) or is_typed("l") { app.move_by(0, 1) }
  if ui.is_pressed(:up) or is_typed("k") { app.move_by(-1, 0) }
  if ui.is_pressed(:down) or is_typed("j") { app.move_by(1, 0) }
  if ui.is_pressed(:page_up) { app.move_by(-app.window.rows, 0) }
  if ui.is_pressed(:page_down) { app.move_by(app.window.rows, 0) }
  if ui.is_pressed(:home) { app.move_to(app.rank(), 0) }
  if ui.is_pressed(:end) { app.move_to(app.rank(), app.last_column()) }
  if is_typed("g") { app.move_to(0, app.column) }
  if is_typed("G") { app.move_to(app.draft().sheet.row_count() - 1, app.column) }
  if ui.is_pressed(:tab) { app.move_by_field(:forward) }
  if ui.is_pressed(:tab, mods: :shift) { app.move_by_field(:backward) }
  if is_typed("]") { app.move_by_type(:forward) }
  if is_typed("[") { app.move_by_type(:backward) }
}

fn jump_keys(edit app: App) {
  if is_typed("n") { app.jump(:whole_layout, :forward) }
  if is_typed("N") { app.jump(:whole_layout, :backward) }
  if is_typed("f") { app.jump(:this_field, :forward) }
  if is_typed("F") { app.jump(:this_field, :backward) }
}

fn editing_keys(edit app: App) {
  if is_typed("b ") { app.add_boundary() }
  if is_typed("x") or ui.is_pressed(:delete) { app.remove_boundary() }
  if is_typed("<,") { app.nudge(:backward) }
  if is_typed(">.") { app.nudge(:forward) }
  if is_typed("r") or ui.is_pressed(:enter) { app.start_naming() }
  if is_typed("t") { app.start_choosing_kind() }
  if is_typed("w") { app.toggle_short_rows() }
  if is_typed("a") { app.suggest_again() }
  if is_typed("m") { app.start_making_type() }
  if is_typed("M") { app.remove_type() }
  if is_typed("u") { app.undo() }
}
