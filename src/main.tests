// Starting and stopping. The tests of the options and of exporting are in command_tests/.
import server/scenarios { CommandResult, run_command }
import ./testing/machine { press, start, with_machine }

test "a file is shown until q is pressed" with scenarios {
  with_machine(() => {
    editor = start("people")
    press(editor, "", "4 rows · 3 fields · 2 offenders")
    editor.type_text("q")
    expect editor.wait_for_exit(1s) == 0
  })
}

test "Ctrl-C isn't a success" with scenarios {
  with_machine(() => {
    editor = start("--sample")
    editor.type_text("\x03")
    expect editor.wait_for_exit(1s) == 130
  })
}

test "it says why it can't start" with scenarios {
  with_machine(() => {
    expect run_command("nowhere")
      == CommandResult { exit_code: 1, stderr: "fixwidth: nowhere: no such file or folder\n" }
    expect run_command("empty")
      == CommandResult { exit_code: 1, stderr: "fixwidth: empty is empty\n" }
    expect run_command("people").stderr.contains("can't use the terminal")
    expect run_command("").stderr.contains("give either a FILE or --sample")

    scenarios.write_file("wide", [0xff, 0xfe, 'a', 0])
    expect run_command("wide").stderr.contains("UTF-16")
  })
}
