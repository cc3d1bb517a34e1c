// Saving a layout and opening it again, with --layout and --fresh.
import server/scenarios { run_command }
import ../testing/fixtures { pay_rows, pay_schema, two_parts }
import ../testing/machine { people, press, start, text_of, with_layout, with_machine }

test "a saved layout opens with its file, and keeps its types for another" with scenarios {
  with_machine(() => {
    press(start("people"), "rid\r\t\trjoined\rs\r", "It will open with this file.")
    press(start("people"), "\t\t", "joined · 9-16 · 1 row disagrees")
    press(start("people --fresh"), "\t\t", "field_3 · 9-16")

    scenarios.write_file("later", "001ZED  UNKNOWN \n")
    press(start("later --layout people.layout.json"), "n", `joined: "UNKNOWN" isn't a date`)
  })
}

test "if --layout names no file, nothing is exported, and the editor saves there" with scenarios {
  with_machine(() => {
    scenarios.write_file("p", two_parts)
    expect run_command("p --layout new.json --export o.csv").exit_code == 1
    expect scenarios.read_file("o.csv") is none and scenarios.read_file("new.json") is none

    editor = start("p --layout new.json")
    press(editor, "", "These boundaries and types are suggestions.")
    press(editor, "s\r", "Saved the layout. To reopen it, add --layout new.json")
    expect scenarios.read_file("new.json") is not none
    expect scenarios.read_file("p.layout.json") is none
  })
}

test "a damaged layout is reported and left alone" with scenarios {
  with_machine(() => {
    scenarios.write_file("people.layout.json", "[")
    expect run_command("people").stderr.contains("people.layout.json isn't a valid layout")
    press(start("people --fresh"), "s\r", "Replace this file?")
    expect scenarios.read_file("people.layout.json") == "["
  })
}

test "a layout can't name a type so that its file is in another folder" with scenarios {
  with_layout(pay_rows, pay_schema(), scene: () => {
    scenarios.write_file("L", text_of("L").replace("head", "../x"))
    refused = run_command("rows.txt --layout L")
    expect refused.exit_code == 1 and refused.stderr.contains("L isn't a valid layout: in record")
  })
}
