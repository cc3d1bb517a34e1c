// Whether columns are characters or bytes: the guess, --unit, and what a layout saves of it.
import server/scenarios { CommandResult, run_command }
import ../testing/machine { first_exported, press, screen, start, text_of, with_machine }

// January's rows are all ASCII. A later month has an accent in row 2, with these spaces after it.
const january = """
  0001SMITH       ACTIVE
  0002JONES       CLOSED
  0003BROWN       NEW
  0004LEE         ACTIVE

  """

fn later_month(spaces: Size) -> Text {
  january.replace("JONES       CLOSED", "MUÑOZ{" ".repeat(spaces)}NEW")
}

// February is padded by bytes, and March by characters. The layout L was saved from January.
fn with_months(scene: fn()) {
  with_machine(() => {
    scenarios.write_file("jan", january)
    scenarios.write_file("feb", later_month(6))
    scenarios.write_file("mar", later_month(7))
    press(start("jan --layout L"), "ws\r", "Saved")
    scene()
  })
}

test "a trimmed file is cut in the unit that it was padded by" with scenarios {
  with_machine(() => {
    others = "ANN     CLOSED  RENO\nBOB     ACTIVE  PHILADELPHIA\nCY      CLOSED  PASADENA\n"
    scenarios.write_file("trimmed", "ZOË    ACTIVE  TULSA\n" + others.repeat(10))
    press(start("trimmed"), "s\r", "Saved")
    expect first_exported("trimmed") == "ZOË,ACTIVE,TULSA"
  })
}

test "a layout reopens in the unit that it was saved in, unless --unit is given" with scenarios {
  // Each file is padded by the other unit, which is the one that would be guessed.
  (text, saved, guessed, as_saved, as_guessed) = each(
    ("Zoë12\nAnna12\nBert12\n", "characters", "bytes", "Zoë1,2", "Zoë,12"),
    ("Zoëy12\nAnna12\nBert12\n", "bytes", "characters", "Zoë,y1,2", "Zoëy,12"),
  )

  with_machine(() => {
    scenarios.write_file("names", text)
    press(start("names --unit {saved}"), "s\r", "Saved")
    press(start("names"), "", "offender 1 of 1")
    press(start("names --fresh"), "", "0 offenders")
    expect first_exported("names") == as_saved
    expect first_exported("names --unit {guessed}") == as_guessed

    // Saving it again keeps the unit, though none was given this time.
    press(start("names"), "rname\rs\r", "Saved")
    expect first_exported("names") == as_saved
  })
}

test "a layout from a plain file cuts a later one by the unit that it's padded by" with scenarios {
  (month, unit) = each(("feb", "bytes"), ("mar", "characters"))
  with_months(() => {
    before = text_of("L")
    expect run_command("{month} --layout L --export o.csv") == CommandResult {
      exit_code: 0,
      stderr: "Exported 4 rows to o.csv. The unit was guessed to be {unit}; --unit changes it.\n",
    }

    expect text_of("o.csv").lines()[2] == "0002,MUÑOZ,NEW"
    expect text_of("L") == before
  })
}

test "a layout that leaves its unit open is saved again as it was" with scenarios {
  with_months(() => {
    before = text_of("L")
    expect not before.contains("unit")

    editor = start("jan --layout L")
    expect not screen(editor).contains("unsaved") and not screen(editor).contains("unit")
    press(editor, "s\r", "Saved")
    expect text_of("L") == before
    expect run_command("jan --layout L --export o.csv").stderr == "Exported 4 rows to o.csv.\n"
  })
}

test "the editor says which unit it guessed for a layout, until saving settles it" with scenarios {
  with_months(() => {
    editor = start("feb --layout L")
    press(editor, "", "in L. The unit was guessed to be bytes; --unit changes it.")
    press(editor, "e\r", "to feb.csv. The unit was guessed to be bytes")
    press(editor, "s\r", "Saved")
    expect text_of("L").contains(`"unit": "bytes"`)

    press(editor, "e\ry", "Exported")
    expect not screen(editor).contains("unit")
    expect not screen(start("feb --layout L")).contains("unit")
  })
}

test "--unit outranks the guess, and once it's saved, a plain file doesn't undo it" with scenarios {
  with_months(() => {
    expect run_command("feb --layout L --unit characters --export o.csv")
      == CommandResult { exit_code: 0, stderr: "Exported 4 rows to o.csv.\n" }
    expect text_of("o.csv").lines()[2] == "0002,MUÑOZ      N,EW"

    for arguments in ["jan --layout L --unit characters", "jan --layout L"] {
      press(start(arguments), "s\r", "Saved")
      expect text_of("L").contains(`"unit": "characters"`)
    }

    expect run_command("feb --layout L --export p.csv")
      == CommandResult { exit_code: 0, stderr: "Exported 4 rows to p.csv.\n" }
    expect text_of("p.csv") == text_of("o.csv")
  })
}
