// Runs the real main on a simulated machine.
import extra/tui
import server/scenarios { HostProcess, becomes_true, run_command, start_command }
import ../layout_file { Saved }
import ../main
import ../schema { Schema }
import ../sheet { RowLength }

pub const people = "007ANN  19990131\n012BOB  19990231\n345CAROL20040229\n678DEE  20111111 x\n"

// The machine has the files `people` and `empty`.
pub fn with_machine(scene: fn()) {
  scenarios.run(main.main, autostart: false, files: [("people", people), ("empty", "")], scene)
}

// The file rows.txt has these bytes, and the layout L has this schema and row length.
pub fn with_layout(bytes: Str, schema: Schema, row_length: RowLength? = none, scene: fn()) {
  with_machine(() => {
    scenarios.write_file("rows.txt", bytes)
    scenarios.write_file("L", layout_file.encode(Saved { schema, unit: none, row_length }))
    scene()
  })
}

pub fn text_of(name: Str) -> Text { scenarios.read_file(name) else panic("there's no {name}") }

pub fn screen(editor: HostProcess) -> Text {
  var pane = tui.Pane.new(80, 24, 0)
  _ = pane.push(editor.terminal_output().bytes)
  pane.frame(0).text()
}

// Types the keys, and waits for the screen to show the text.
pub fn press(editor: HostProcess, keys: Str, expected: Str) {
  editor.type_text(keys)
  _ = becomes_true(5s, () => screen(editor).contains(expected))
  expect screen(editor).contains(expected)
}

pub fn start(arguments: Str) -> HostProcess {
  editor = start_command(arguments, has_terminal: true)
  press(editor, "", " rows")
  editor
}

// Returns the first row of an export that's made with the saved layout.
pub fn first_exported(arguments: Str) -> Text {
  expect run_command("{arguments} --export out.csv").exit_code == 0
  (scenarios.read_file("out.csv") else panic("it was exported")).lines()[1]
}
