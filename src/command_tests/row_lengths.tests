// Files with no line breaks: --row-length, and the length that a layout saves.
import server/scenarios { CommandResult, run_command, start_command }
import ../layout { Field }
import ../schema { Schema }
import ../testing/fixtures { layout_of }
import ../testing/machine { first_exported, press, start, text_of, with_layout, with_machine }

const parts = "0017 BOLT\n0342 NUTS\n0400 PINS\n"

const parts_schema = Schema.only_other(layout_of([
  Field { end: 5, name: "id", kind: :code },
  Field { end: 9, name: "item" },
]))

test "a file with no line breaks is cut by --row-length" with scenarios {
  with_machine(() => {
    scenarios.write_file("tape", "01AB02CD03EF")
    press(start_command("tape", has_terminal: true), "", "reopen it with --row-length")
    press(start("tape --row-length 4"), "s\r", "Saved")
    press(start("tape"), "", "3 rows · 2 fields")
  })
}

test "a layout reopens with its row length, unless --row-length is given" with scenarios {
  with_machine(() => {
    scenarios.write_file("tape", "01AB02CD03EF")
    press(start("tape --row-length 4"), "s\r", "Saved")
    press(start("tape"), "rid\rs\r", "Saved")
    expect first_exported("tape") == "01,AB"
    expect first_exported("tape --row-length 6") == "01,AB,02"
  })
}

test "a saved row length is refused for a file whose lines have that length" with scenarios {
  lines = parts.replace("\n", each("\n", "\r\n", "\r"))
  with_layout(lines, parts_schema, row_length: 9, scene: () => {
    for arguments in ["rows.txt --layout L --export o.csv", "rows.txt --layout L"] {
      expect run_command(arguments) == CommandResult {
        exit_code: 1,
        stderr: "fixwidth: rows.txt has line breaks, so the layout's row length of 9 would shift "
          + "its rows. Delete row_length from L to read lines, or give --row-length 9 to insist\n",
      }
    }

    expect scenarios.read_file("o.csv") is none
    insisted = run_command("rows.txt --layout L --export o.csv --row-length 9")
    expect insisted.exit_code == 0 and insisted.stderr.starts_with("Exported 4 rows")
    press(start("rows.txt --layout L --fresh"), "", "3 rows")
  })
}

test "a saved row length is used unless more than half of the lines have it" with scenarios {
  (bytes, exit_code) = each(
    ("0017 BOLT", 0),
    ("0017 BOLT\n", 1),
    ("\u{feff}0017 BOLT\n", 1),
    ("0017 BOLT\n0342\n", 0),
    ("0017 BOLT\n0342\n0400 PINS", 1),
    ("0017 BOLT\n\n", 0),
    ("0017 BOLÉ\n", 0),
    ("0017 BOÉ\n", 1),
  )

  with_layout(bytes, parts_schema, row_length: 9, scene: () => {
    expect run_command("rows.txt --layout L --export o.csv").exit_code == exit_code
  })
}

test "a saved row length cuts a file with no lines, even if it has a stray LF" with scenarios {
  with_layout(parts.replace("\n", ""), parts_schema, row_length: 9, scene: () => {
    expect run_command("rows.txt --layout L --export o.csv").exit_code == 0
    expect text_of("o.csv") == "id,item\n0017,BOLT\n0342,NUTS\n0400,PINS\n"

    scenarios.write_file("rows.txt", text_of("rows.txt").replace("L", "\n"))
    expect run_command("rows.txt --layout L --export o.csv").stderr
      == "Exported 3 rows to o.csv. That includes 1 offender, uncorrected.\n"
  })
}

test "an export says so if the row length has cut a character in two" with scenarios {
  with_machine(() => {
    scenarios.write_file("tape", "abéc")
    press(start("tape --row-length 4"), "s\r", "Saved")
    expect not run_command("tape --export out.csv").stderr.contains("UTF-8")
    expect run_command("tape --row-length 3 --export out.csv").stderr.contains("isn't all UTF-8")
  })
}
