// What --export writes, and what it refuses to replace.
import server/scenarios { CommandResult, run_command }
import ../layout { Field }
import ../sample
import ../schema { Schema }
import ../testing/fixtures { layout_of, next_pay_rows, pay_rows, pay_schema, two_parts }
import ../testing/machine { people, press, start, text_of, with_layout, with_machine }

test "the example in README.md runs as shown" with scenarios {
  with_machine(() => {
    scenarios.write_file("orders.txt", sample.bytes)
    editor = start("orders.txt")
    press(editor, "rcustomer\rn", "other · 240 rows · 10 fields · offender 1 of 15 · unsaved")
    press(editor, "s\r", "Saved the layout as orders.txt.layout.json.")
    press(editor, "e\r", "Exported 240 rows to orders.txt.csv.")
    editor.type_text("q")
    expect editor.wait_for_exit(1s) == 0

    expect run_command("orders.txt --export orders.tsv").exit_code == 0
    for (name, start_of_row) in [
      ("orders.txt.csv", `000401,"GOSS, BRAM",COLD FORK,`),
      ("orders.tsv", "000401\tGOSS, BRAM\tCOLD FORK\t"),
    ] {
      exported = scenarios.read_file_bytes(name) else panic("there's no {name}")
      expect exported.starts_with("customer") and exported.contains("overflow\n{start_of_row}")
    }
  })
}

test "--export uses the saved layout, and writes over neither it nor the original" with scenarios {
  with_machine(() => {
    expect run_command("people --export out.psv").stderr.contains("needs a saved layout")
    press(start("people"), "rid\rs\r", "Saved")
    expect run_command("people --export out.psv").exit_code == 0
    expect scenarios.read_file("out.psv") == """
      id|field_2|field_3|overflow
      007|ANN|19990131|
      012|BOB|19990231|
      345|CAROL|20040229|
      678|DEE|20111111|x

      """
    expect run_command("people --export ./people") == CommandResult {
      exit_code: 1,
      stderr: "fixwidth: ./people is your original file, which is never changed\n",
    }

    expect run_command("people --export people.layout.json").stderr.contains("holds the layout")
    expect scenarios.read_file("people") == people
  })
}

test "an export says so if its header is in UTF-8 and its rows aren't" with scenarios {
  not_utf8 = " Like the original, the copy isn't all UTF-8."
  (letter, name, warning) = each(
    ([u8(0xdc)], "Größe", "{not_utf8} The header is in UTF-8, unlike the rows."),
    ([u8(0xdc)], "size", not_utf8),
    ([u8('U')], "Größe", ""),
  )

  with_machine(() => {
    scenarios.write_file("sizes", concat(["0001M", letter, "LLER  12\n0002SMITH   14\n"]))
    press(start("sizes"), "rid\r\trname\r\tr{name}\rs\r", "Saved")
    expect not text_of("sizes.layout.json").contains("unit")
    expect run_command("sizes --export o.csv")
      == CommandResult { exit_code: 0, stderr: "Exported 2 rows to o.csv.{warning}\n" }
    expect scenarios.read_file_bytes("o.csv")
      == concat(["id,name,{name}\n0001,M", letter, "LLER,12\n0002,SMITH,14\n"])
  })
}

test "each record type is exported to its own file, with its rows' numbers" with scenarios {
  (firm, head_names) = each(("firm", "row,kind,day,firm"), ("row", "row_,kind,day,row"))
  with_layout(pay_rows, pay_schema(), scene: () => {
    scenarios.write_file("L", text_of("L").replace("firm", firm))
    expect run_command("rows.txt --layout L --export o.csv") == CommandResult {
      exit_code: 0,
      stderr: "Exported 1 row to o.head.csv, 1 row to o.tail.csv and 4 rows to o.csv. "
        + "That includes 1 offender, uncorrected.\n",
    }

    expect text_of("o.head.csv") == "{head_names}\n1,H,20240131,ACME\n"
    expect text_of("o.tail.csv") == "row,kind,count\n6,T,000004\n"
    expect text_of("o.csv") == """
      row,kind,id,name,paid
      2,D,000017,SMITH,20240105
      3,D,000342,JONES,20240230
      4,D,001200,LEE,20240117
      5,D,004410,BROWN,20240122

      """
  })
}

test "a type with no rows is still saved, and its export replaces last month's" with scenarios {
  with_layout(pay_rows, pay_schema(), scene: () => {
    scenarios.write_file("next.txt", next_pay_rows)
    before = text_of("L")
    press(start("next.txt --layout L"), "s\r", "Saved")
    expect text_of("L") == before

    expect run_command("rows.txt --layout L --export o.csv").exit_code == 0
    expect run_command("next.txt --layout L --export o.csv").stderr
      == "Exported 0 rows to o.head.csv, 2 rows to o.tail.csv and 3 rows to o.csv. That includes 4 "
        + "offenders, uncorrected. The rest of 1 long row is in the column overflow of o.tail.csv.\n"
    expect text_of("o.head.csv") == "row,kind,day,firm\n"
    expect text_of("o.tail.csv") == "row,kind,count,overflow\n2,T,00000X,\n5,T,000002,END\n"
    expect text_of("o.csv")
      == "row,kind,id,name,paid\n1,D,000017,SMITH,20240105\n3,,,,\n4,D,000342,JONES,20240230\n"
  })
}

// The simulated disk has no pipes, so a device stands in here. test/piped.py has a real one.
test "with rows from no regular file, --export refuses what the editor asks about" with scenarios {
  with_layout(two_parts, Schema.only_other(layout_of([Field { end: 9 }])), scene: () => {
    scenarios.write_file("/dev/tape", two_parts)
    expect run_command("/dev/tape --layout L --export rows.txt") == CommandResult {
      exit_code: 1,
      stderr: "fixwidth: rows.txt isn't empty, and the rows didn't come from a regular file, so "
        + "there's no telling whether it's your original. Remove it or choose another name\n",
    }

    editor = start("/dev/tape --layout L")
    press(editor, "e\x15rows.txt\r", "Replace this file?")
    expect text_of("rows.txt") == two_parts
    press(editor, "y", "Exported 2 rows to rows.txt.")
  })
}

test "if any type's file is refused, none is written" with scenarios {
  (arguments, taken, reason) = each(
    ("rows.txt --layout L --export o.txt", "a.csv", "has to end in .csv, .tsv or .psv"),
    ("o.tail.csv --layout L --export o.csv", "o.tail.csv", "o.tail.csv is your original file"),
    ("/dev/tape --layout L --export o.csv", "o.head.csv", "o.head.csv isn't empty"),
    ("/dev/tape --layout L --export o.csv", "o.csv", "o.csv isn't empty"),
    ("rows.txt --layout o.tail.csv --export o.csv", "o.tail.csv", "o.tail.csv holds the layout"),
  )

  with_layout(pay_rows, pay_schema(), scene: () => {
    scenarios.write_file("/dev/tape", pay_rows)
    contents = text_of(if reason.contains("layout") { "L" } else { "rows.txt" })
    scenarios.write_file(taken, contents)
    refused = run_command(arguments)
    expect refused.exit_code == 1 and refused.stderr.contains(reason)
    for name in ["o.txt", "o.head.txt", "o.csv", "o.head.csv", "o.tail.csv"] {
      expect scenarios.read_file(name) == if name == taken { some(contents) } else { none }
    }
  })
}

test "whatever fails, an export is whole or isn't there" with scenarios {
  with_machine(() => {
    layout = `{"unit": "bytes", "allows_short_rows": false, "fields": [{"start": 1, "width": 3, "type": "code"}]}`
    scenarios.write_file("people.layout.json", layout)
    scenarios.check_all_or_nothing("people --export out.csv")
  })
}
