// These tests run the real main on a simulated machine.
import extra/tui
import server/scenarios { CommandResult, HostProcess, becomes_true, run_command, start_command }
import ./layout { Field, Layout }
import ./layout_file { Saved }
import ./schema { Schema }
import ./testing/fixtures { layout_of, next_pay_rows, pay_rows, pay_schema, two_parts }

const people = "007ANN  19990131\n012BOB  19990231\n345CAROL20040229\n678DEE  20111111 x\n"

fn with_machine(scene: fn()) {
  scenarios.run(main, autostart: false, files: [("people", people), ("empty", "")], scene)
}

fn screen(editor: HostProcess) -> Text {
  var pane = tui.Pane.new(80, 24, 0)
  _ = pane.push(editor.terminal_output().bytes)
  pane.frame(0).text()
}

// Types the keys, and waits for the screen to show the text.
fn press(editor: HostProcess, keys: Str, expected: Str) {
  editor.type_text(keys)
  _ = becomes_true(5s, () => screen(editor).contains(expected))
  expect screen(editor).contains(expected)
}

fn start(arguments: Str) -> HostProcess {
  editor = start_command(arguments, has_terminal: true)
  press(editor, "", " rows")
  editor
}

test "a file is shown until q is pressed" with scenarios {
  with_machine(() => {
    editor = start("people")
    press(editor, "", "4 rows · 3 fields · 2 offenders")
    editor.type_text("q")
    expect editor.wait_for_exit(1s) == 0
  })
}

test "Ctrl-C isn't a success" with scenarios {
  with_machine(() => {
    editor = start("--sample")
    editor.type_text("\x03")
    expect editor.wait_for_exit(1s) == 130
  })
}

test "a file with no line breaks is cut by --row-length" with scenarios {
  with_machine(() => {
    scenarios.write_file("tape", "01AB02CD03EF")
    press(start_command("tape", has_terminal: true), "", "reopen it with --row-length")
    press(start("tape --row-length 4"), "s\r", "Saved")
    press(start("tape"), "", "3 rows · 2 fields")
  })
}

test "it says why it can't start" with scenarios {
  with_machine(() => {
    expect run_command("nowhere")
      == CommandResult { exit_code: 1, stderr: "fixwidth: nowhere: no such file or folder\n" }
    expect run_command("empty")
      == CommandResult { exit_code: 1, stderr: "fixwidth: empty is empty\n" }
    expect run_command("people").stderr.contains("can't use the terminal")
    expect run_command("").stderr.contains("give either a FILE or --sample")

    scenarios.write_file("wide", [0xff, 0xfe, 'a', 0])
    expect run_command("wide").stderr.contains("UTF-16")
  })
}

test "a saved layout opens with its file, and keeps its types for another" with scenarios {
  with_machine(() => {
    press(start("people"), "rid\r\t\trjoined\rs\r", "It will open with this file.")
    press(start("people"), "\t\t", "joined · 9-16 · 1 row disagrees")
    press(start("people --fresh"), "\t\t", "field_3 · 9-16")

    scenarios.write_file("later", "001ZED  UNKNOWN \n")
    press(start("later --layout people.layout.json"), "n", `joined: "UNKNOWN" isn't a date`)
  })
}

test "if --layout names no file, nothing is exported, and the editor saves there" with scenarios {
  with_machine(() => {
    scenarios.write_file("p", two_parts)
    expect run_command("p --layout new.json --export o.csv").exit_code == 1
    expect scenarios.read_file("o.csv") is none and scenarios.read_file("new.json") is none

    editor = start("p --layout new.json")
    press(editor, "", "These boundaries and types are suggestions.")
    press(editor, "s\r", "Saved the layout. To reopen it, add --layout new.json")
    expect scenarios.read_file("new.json") is not none
    expect scenarios.read_file("p.layout.json") is none
  })
}

// Returns the first row of an export that's made with the saved layout.
fn first_exported(arguments: Str) -> Text {
  expect run_command("{arguments} --export out.csv").exit_code == 0
  (scenarios.read_file("out.csv") else panic("it was exported")).lines()[1]
}

test "a layout reopens in the unit that it was saved in, unless --unit is given" with scenarios {
  // Each file is padded by the other unit, which is the one that would be guessed.
  (text, saved, guessed, as_saved, as_guessed) = each(
    ("Zoë12\nAnna12\nBert12\n", "characters", "bytes", "Zoë1,2", "Zoë,12"),
    ("Zoëy12\nAnna12\nBert12\n", "bytes", "characters", "Zoë,y1,2", "Zoëy,12"),
  )

  with_machine(() => {
    scenarios.write_file("names", text)
    press(start("names --unit {saved}"), "s\r", "Saved")
    press(start("names"), "", "offender 1 of 1")
    press(start("names --fresh"), "", "0 offenders")
    expect first_exported("names") == as_saved
    expect first_exported("names --unit {guessed}") == as_guessed

    // Saving it again keeps the unit, though none was given this time.
    press(start("names"), "rname\rs\r", "Saved")
    expect first_exported("names") == as_saved
  })
}

test "a trimmed file is cut in the unit that it was padded by" with scenarios {
  with_machine(() => {
    others = "ANN     CLOSED  RENO\nBOB     ACTIVE  PHILADELPHIA\nCY      CLOSED  PASADENA\n"
    scenarios.write_file("trimmed", "ZOË    ACTIVE  TULSA\n" + others.repeat(10))
    press(start("trimmed"), "s\r", "Saved")
    expect first_exported("trimmed") == "ZOË,ACTIVE,TULSA"
  })
}

// January's rows are all ASCII. A later month has an accent in row 2, with these spaces after it.
const january = """
  0001SMITH       ACTIVE
  0002JONES       CLOSED
  0003BROWN       NEW
  0004LEE         ACTIVE

  """

fn later_month(spaces: Size) -> Text {
  january.replace("JONES       CLOSED", "MUÑOZ{" ".repeat(spaces)}NEW")
}

fn text_of(name: Str) -> Text { scenarios.read_file(name) else panic("there's no {name}") }

// February is padded by bytes, and March by characters. The layout L was saved from January.
fn with_months(scene: fn()) {
  with_machine(() => {
    scenarios.write_file("jan", january)
    scenarios.write_file("feb", later_month(6))
    scenarios.write_file("mar", later_month(7))
    press(start("jan --layout L"), "ws\r", "Saved")
    scene()
  })
}

test "a layout from a plain file cuts a later one by the unit that it's padded by" with scenarios {
  (month, unit) = each(("feb", "bytes"), ("mar", "characters"))
  with_months(() => {
    before = text_of("L")
    expect run_command("{month} --layout L --export o.csv") == CommandResult {
      exit_code: 0,
      stderr: "Exported 4 rows to o.csv. The unit was guessed to be {unit}; --unit changes it.\n",
    }

    expect text_of("o.csv").lines()[2] == "0002,MUÑOZ,NEW"
    expect text_of("L") == before
  })
}

test "a layout that leaves its unit open is saved again as it was" with scenarios {
  with_months(() => {
    before = text_of("L")
    expect not before.contains("unit")

    editor = start("jan --layout L")
    expect not screen(editor).contains("unsaved") and not screen(editor).contains("unit")
    press(editor, "s\r", "Saved")
    expect text_of("L") == before
    expect run_command("jan --layout L --export o.csv").stderr == "Exported 4 rows to o.csv.\n"
  })
}

test "the editor says which unit it guessed for a layout, until saving settles it" with scenarios {
  with_months(() => {
    editor = start("feb --layout L")
    press(editor, "", "in L. The unit was guessed to be bytes; --unit changes it.")
    press(editor, "e\r", "to feb.csv. The unit was guessed to be bytes")
    press(editor, "s\r", "Saved")
    expect text_of("L").contains(`"unit": "bytes"`)

    press(editor, "e\ry", "Exported")
    expect not screen(editor).contains("unit")
    expect not screen(start("feb --layout L")).contains("unit")
  })
}

test "--unit outranks the guess, and once it's saved, a plain file doesn't undo it" with scenarios {
  with_months(() => {
    expect run_command("feb --layout L --unit characters --export o.csv")
      == CommandResult { exit_code: 0, stderr: "Exported 4 rows to o.csv.\n" }
    expect text_of("o.csv").lines()[2] == "0002,MUÑOZ      N,EW"

    for arguments in ["jan --layout L --unit characters", "jan --layout L"] {
      press(start(arguments), "s\r", "Saved")
      expect text_of("L").contains(`"unit": "characters"`)
    }

    expect run_command("feb --layout L --export p.csv")
      == CommandResult { exit_code: 0, stderr: "Exported 4 rows to p.csv.\n" }
    expect text_of("p.csv") == text_of("o.csv")
  })
}

test "a layout reopens with its row length, unless --row-length is given" with scenarios {
  with_machine(() => {
    scenarios.write_file("tape", "01AB02CD03EF")
    press(start("tape --row-length 4"), "s\r", "Saved")
    press(start("tape"), "rid\rs\r", "Saved")
    expect first_exported("tape") == "01,AB"
    expect first_exported("tape --row-length 6") == "01,AB,02"
  })
}

test "an export says so if the row length has cut a character in two" with scenarios {
  with_machine(() => {
    scenarios.write_file("tape", "abéc")
    press(start("tape --row-length 4"), "s\r", "Saved")
    expect not run_command("tape --export out.csv").stderr.contains("UTF-8")
    expect run_command("tape --row-length 3 --export out.csv").stderr.contains("isn't all UTF-8")
  })
}

test "an export says so if its header is in UTF-8 and its rows aren't" with scenarios {
  not_utf8 = " Like the original, the copy isn't all UTF-8."
  (letter, name, warning) = each(
    ([u8(0xdc)], "Größe", "{not_utf8} The header is in UTF-8, unlike the rows."),
    ([u8(0xdc)], "size", not_utf8),
    ([u8('U')], "Größe", ""),
  )

  with_machine(() => {
    scenarios.write_file("sizes", concat(["0001M", letter, "LLER  12\n0002SMITH   14\n"]))
    press(start("sizes"), "rid\r\trname\r\tr{name}\rs\r", "Saved")
    expect not text_of("sizes.layout.json").contains("unit")
    expect run_command("sizes --export o.csv")
      == CommandResult { exit_code: 0, stderr: "Exported 2 rows to o.csv.{warning}\n" }
    expect scenarios.read_file_bytes("o.csv")
      == concat(["id,name,{name}\n0001,M", letter, "LLER,12\n0002,SMITH,14\n"])
  })
}

test "a damaged layout is reported and left alone" with scenarios {
  with_machine(() => {
    scenarios.write_file("people.layout.json", "[")
    expect run_command("people").stderr.contains("people.layout.json isn't a valid layout")
    press(start("people --fresh"), "s\r", "Replace this file?")
    expect scenarios.read_file("people.layout.json") == "["
  })
}

test "--export uses the saved layout, and writes over neither it nor the original" with scenarios {
  with_machine(() => {
    expect run_command("people --export out.psv").stderr.contains("needs a saved layout")
    press(start("people"), "rid\rs\r", "Saved")
    expect run_command("people --export out.psv").exit_code == 0
    expect scenarios.read_file("out.psv") == """
      id|field_2|field_3|overflow
      007|ANN|19990131|
      012|BOB|19990231|
      345|CAROL|20040229|
      678|DEE|20111111|x

      """
    expect run_command("people --export ./people") == CommandResult {
      exit_code: 1,
      stderr: "fixwidth: ./people is your original file, which is never changed\n",
    }

    expect run_command("people --export people.layout.json").stderr.contains("holds the layout")
    expect scenarios.read_file("people") == people
  })
}

// The simulated disk has no pipes, so a device stands in here. test/piped.py has a real one.
test "with rows from no regular file, --export refuses what the editor asks about" with scenarios {
  with_months(() => {
    scenarios.write_file("/dev/tape", january)
    expect run_command("/dev/tape --layout L --export jan") == CommandResult {
      exit_code: 1,
      stderr: "fixwidth: jan isn't empty, and the rows didn't come from a regular file, so there's "
        + "no telling whether it's your original. Remove it or choose another name\n",
    }

    editor = start("/dev/tape --layout L")
    press(editor, "e\x15jan\r", "Replace this file?")
    expect text_of("jan") == january
    press(editor, "y", "Exported 4 rows to jan.")
  })
}

test "whatever fails, an export is whole or isn't there" with scenarios {
  with_machine(() => {
    layout = `{"unit": "bytes", "allows_short_rows": false, "fields": [{"start": 1, "width": 3, "type": "code"}]}`
    scenarios.write_file("people.layout.json", layout)
    scenarios.check_all_or_nothing("people --export out.csv")
  })
}

// The layout L has the record types `head` and `tail`.
fn with_pay(scene: fn()) {
  with_machine(() => {
    scenarios.write_file("pay.txt", pay_rows)
    scenarios.write_file("next.txt", next_pay_rows)
    saved = Saved { schema: pay_schema(), unit: none, row_length: none }
    scenarios.write_file("L", layout_file.encode(saved))
    scene()
  })
}

test "each record type is exported to its own file, with its rows' numbers" with scenarios {
  (firm, head_names) = each(("firm", "row,kind,day,firm"), ("row", "row_,kind,day,row"))
  with_pay(() => {
    scenarios.write_file("L", text_of("L").replace("firm", firm))
    expect run_command("pay.txt --layout L --export o.csv") == CommandResult {
      exit_code: 0,
      stderr: "Exported 1 row to o.head.csv, 1 row to o.tail.csv and 4 rows to o.csv. "
        + "That includes 1 offender, uncorrected.\n",
    }

    expect text_of("o.head.csv") == "{head_names}\n1,H,20240131,ACME\n"
    expect text_of("o.tail.csv") == "row,kind,count\n6,T,000004\n"
    expect text_of("o.csv") == """
      row,kind,id,name,paid
      2,D,000017,SMITH,20240105
      3,D,000342,JONES,20240230
      4,D,001200,LEE,20240117
      5,D,004410,BROWN,20240122

      """
  })
}

test "a type with no rows is still saved, and its export replaces last month's" with scenarios {
  with_pay(() => {
    before = text_of("L")
    press(start("next.txt --layout L"), "s\r", "Saved")
    expect text_of("L") == before

    expect run_command("pay.txt --layout L --export o.csv").exit_code == 0
    expect run_command("next.txt --layout L --export o.csv").stderr
      == "Exported 0 rows to o.head.csv, 2 rows to o.tail.csv and 3 rows to o.csv. That includes 4 "
        + "offenders, uncorrected. The rest of 1 long row is in the column overflow of o.tail.csv.\n"
    expect text_of("o.head.csv") == "row,kind,day,firm\n"
    expect text_of("o.tail.csv") == "row,kind,count,overflow\n2,T,00000X,\n5,T,000002,END\n"
    expect text_of("o.csv")
      == "row,kind,id,name,paid\n1,D,000017,SMITH,20240105\n3,,,,\n4,D,000342,JONES,20240230\n"
  })
}

test "if any type's file is refused, none is written" with scenarios {
  (arguments, taken, reason) = each(
    ("pay.txt --layout L --export o.txt", "a.csv", "has to end in .csv, .tsv or .psv"),
    ("o.tail.csv --layout L --export o.csv", "o.tail.csv", "o.tail.csv is your original file"),
    ("/dev/tape --layout L --export o.csv", "o.head.csv", "o.head.csv isn't empty"),
    ("/dev/tape --layout L --export o.csv", "o.csv", "o.csv isn't empty"),
    ("pay.txt --layout o.tail.csv --export o.csv", "o.tail.csv", "o.tail.csv holds the layout"),
  )

  with_pay(() => {
    scenarios.write_file("/dev/tape", pay_rows)
    contents = text_of(if reason.contains("layout") { "L" } else { "pay.txt" })
    scenarios.write_file(taken, contents)
    refused = run_command(arguments)
    expect refused.exit_code == 1 and refused.stderr.contains(reason)
    for name in ["o.txt", "o.head.txt", "o.csv", "o.head.csv", "o.tail.csv"] {
      expect scenarios.read_file(name) == if name == taken { some(contents) } else { none }
    }
  })
}

test "a layout can't name a type so that its file is in another folder" with scenarios {
  with_pay(() => {
    scenarios.write_file("L", text_of("L").replace("head", "../x"))
    refused = run_command("pay.txt --layout L")
    expect refused.exit_code == 1 and refused.stderr.contains("L isn't a valid layout: in record")
  })
}

const stock = "0017   BOLT     12\n0342   WASHER  300\n"
const stock_export = "id,field_3,qty\n0017,BOLT,12\n0342,WASHER,300\n"

const stock_fields: List<Field> = [
  Field { end: 4, name: "id", kind: :code },
  Field { end: 7, kind: :filler },
  Field { end: 13, kind: :text },
  Field { end: 15, kind: :filler, is_overridden: true },
  Field { end: 18, name: "qty", kind: :integer },
]

// The file stock.txt has these rows, and the layout L has this schema.
fn with_stock(
  rows: Str = stock,
  types: Schema = Schema.only_other(layout_of(stock_fields)),
  scene: fn(),
) {
  with_machine(() => {
    scenarios.write_file("stock.txt", rows)
    saved = Saved { schema: types, unit: none, row_length: none }
    scenarios.write_file("L", layout_file.encode(saved))
    scene()
  })
}

// Returns the export's message.
fn export_stock(name: Str = "o.csv") -> Text {
  result = run_command("stock.txt --layout L --export {name}")
  expect result.exit_code == 0
  result.stderr
}

test "--export leaves out unnamed filler, guessed or chosen, and says how much" with scenarios {
  (name, delimiter) = each(("o.csv", ","), ("o.psv", "|"), ("o.tsv", "\t"))
  with_stock(scene: () => {
    expect export_stock(name) == "Exported 2 rows to {name}. Left out 2 filler fields.\n"
    expect text_of(name) == stock_export.replace(",", delimiter)
  })
}

test "the editor leaves filler out of an export, and still shows and saves it" with scenarios {
  with_stock(scene: () => {
    before = text_of("L")
    editor = start("stock.txt --layout L")
    press(editor, "e\x15o.csv\r", "Exported 2 rows to o.csv. Left out 2 filler fields.")
    expect text_of("o.csv") == stock_export
    expect screen(editor).contains("5 fields") and not screen(editor).contains("unsaved")
    expect screen(editor).contains("0017│   │BOLT  │  │ 12")

    press(editor, "s\r", "Saved")
    expect text_of("L") == before

    press(editor, "v", "16-18")
    expect ["1-4", "5-7", "8-13", "14-15"].all(columns => screen(editor).contains(columns))
  })
}

test "filler is exported once it has a name or another type" with scenarios {
  with_stock(scene: () => {
    editor = start("stock.txt --layout L")
    press(editor, "\trspare\re\x15o.csv\r", "Exported 2 rows to o.csv. Left out 1 filler field.")
    expect text_of("o.csv") == "id,spare,field_3,qty\n0017,,BOLT,12\n0342,,WASHER,300\n"

    press(editor, "\t\tt\x1b[H\x1b[B\r", "field_4 · 14-15 · 0 rows disagree · text (chosen)")
    press(editor, "e\x15p.csv\r", "Exported 2 rows to p.csv.")
    expect not screen(editor).contains("filler")
    expect text_of("p.csv") == "id,spare,field_3,field_4,qty\n0017,,BOLT,,12\n0342,,WASHER,,300\n"
  })
}

test "filler is left out of long, short and empty rows alike" with scenarios {
  with_stock("0017   BOLT     12 END\n0342\n\n", scene: () => {
    expect export_stock()
      == "Exported 3 rows to o.csv. That includes 3 offenders, uncorrected. Left out 2 filler "
        + "fields. The rest of 1 long row is in the column overflow.\n"
    expect text_of("o.csv") == "id,field_3,qty,overflow\n0017,BOLT,12,END\n0342,,,\n,,,\n"
  })
}

test "filler is left out of every record type's file, and counted over them all" with scenarios {
  head = layout_of([
    Field { end: 1, name: "kind" },
    Field { end: 3, kind: :filler },
    Field { end: 11, name: "day", kind: :yyyymmdd },
  ])
  tail = layout_of([Field { end: 7, kind: :filler }])
  types = Schema.of(pay_schema().types, [head, tail, layout_of(stock_fields)])
  with_stock("H  20240131\n{stock}", types, () => {
    expect export_stock()
      == "Exported 1 row to o.head.csv, 0 rows to o.tail.csv and 2 rows to o.csv. "
        + "Left out 4 filler fields.\n"
    expect text_of("o.head.csv") == "row,kind,day\n1,H,20240131\n"
    expect text_of("o.tail.csv") == "row\n"
    expect text_of("o.csv") == "row,id,field_3,qty\n2,0017,BOLT,12\n3,0342,WASHER,300\n"
  })
}

test "a blank row is still there when filler leaves only one column" with scenarios {
  with_stock("0017   \n       \n", Schema.only_other(layout_of(stock_fields[..2])), () => {
    expect export_stock() == "Exported 2 rows to o.csv. Left out 1 filler field.\n"
    expect text_of("o.csv") == "id\n0017\n\"\"\n"
  })
}

test "what a later file has in its filler isn't lost, whether guessed or chosen" with scenarios {
  (row, kept, expected) = each(
    (
      "0500 X NUT       7",
      "field_2",
      "id,field_2,field_3,qty\n0017,,BOLT,12\n0342,,WASHER,300\n0500,X,NUT,7\n",
    ),
    (
      "0500   NUT    1000",
      "field_4",
      "id,field_3,field_4,qty\n0017,BOLT,,12\n0342,WASHER,,300\n0500,NUT,1,000\n",
    ),
  )

  with_stock("{stock}{row}\n", scene: () => {
    expect export_stock()
      == "Exported 3 rows to o.csv. That includes 1 offender, uncorrected. Left out 1 filler field. "
        + "Kept filler that isn't blank: {kept}.\n"
    expect text_of("o.csv") == expected
  })
}

const stray_stock = "0017 X BOLT     12\n0342   WASHER  300\n"

test "--export and the editor both name the filler that a stray X keeps in" with scenarios {
  with_stock(stray_stock, scene: () => {
    expect export_stock()
      == "Exported 2 rows to o.csv. That includes 1 offender, uncorrected. Left out 1 filler field. "
        + "Kept filler that isn't blank: field_2.\n"
    expect text_of("o.csv") == "id,field_2,field_3,qty\n0017,X,BOLT,12\n0342,,WASHER,300\n"

    editor = start("stock.txt --layout L")
    press(editor, "e\x15p.csv\r", "Kept filler that isn't blank: field_2.")
    press(editor, "\trspare\re\x15q.csv\r", "Exported 2 rows to q.csv.")
    expect not screen(editor).contains("Kept")
  })
}

test "an export names three fields of kept filler at most, and counts the rest" with scenarios {
  (row, ending) = each(
    // One field stays only so that the file has a column.
    ("     ", "Left out 4 filler fields."),
    (" B  E", "Kept filler that isn't blank: field_2 and field_5."),
    ("A C E", "Kept filler that isn't blank: field_1, field_3 and field_5."),
    (" BCDE", "Kept filler that isn't blank: field_2, field_3, field_4 and 1 more."),
    ("ABCDE", "Kept filler that isn't blank: field_1, field_2, field_3 and 2 more."),
  )

  fields = List.filled_by(5, at => Field { end: at + 1, kind: :filler })
  with_stock("{row}\n", Schema.only_other(layout_of(fields)), () => {
    expect export_stock().ends_with(". {ending}\n")
  })
}

test "kept filler is named with its record type, in the order of the files" with scenarios {
  marked = layout_of([Field { end: 1, name: "kind" }, Field { end: 3, kind: :filler }])
  types = Schema.of(pay_schema().types, [marked, marked, layout_of(stock_fields)])
  with_stock("{stray_stock}T  \nH X\n", types, () => {
    expect export_stock()
      .ends_with(" Kept filler that isn't blank: field_2 in head and field_2 in other.\n")
  })
}

const parts = "0017 BOLT\n0342 NUTS\n0400 PINS\n"

// The file g.txt has these bytes, and the layout R has a row length of 9.
fn with_row_length(bytes: Str, scene: fn()) {
  with_machine(() => {
    fields = [Field { end: 5, name: "id", kind: :code }, Field { end: 9, name: "item" }]
    saved = Saved { schema: Schema.only_other(layout_of(fields)), unit: none, row_length: 9 }
    scenarios.write_file("R", layout_file.encode(saved))
    scenarios.write_file("g.txt", bytes)
    scene()
  })
}

test "a saved row length is refused for a file whose lines have that length" with scenarios {
  with_row_length(parts.replace("\n", each("\n", "\r\n", "\r")), () => {
    for arguments in ["g.txt --layout R --export o.csv", "g.txt --layout R"] {
      expect run_command(arguments) == CommandResult {
        exit_code: 1,
        stderr: "fixwidth: g.txt has line breaks, so the layout's row length of 9 would shift its "
          + "rows. Delete row_length from R to read lines, or give --row-length 9 to insist\n",
      }
    }

    expect scenarios.read_file("o.csv") is none
    insisted = run_command("g.txt --layout R --export o.csv --row-length 9")
    expect insisted.exit_code == 0 and insisted.stderr.starts_with("Exported 4 rows")
    press(start("g.txt --layout R --fresh"), "", "3 rows")
  })
}

test "a saved row length is used unless more than half of the lines have it" with scenarios {
  (bytes, exit_code) = each(
    ("0017 BOLT", 0),
    ("0017 BOLT\n", 1),
    ("\u{feff}0017 BOLT\n", 1),
    ("0017 BOLT\n0342\n", 0),
    ("0017 BOLT\n0342\n0400 PINS", 1),
    ("0017 BOLT\n\n", 0),
    ("0017 BOLÉ\n", 0),
    ("0017 BOÉ\n", 1),
  )

  with_row_length(bytes, () => {
    expect run_command("g.txt --layout R --export o.csv").exit_code == exit_code
  })
}

test "a saved row length cuts a file with no lines, even if it has a stray LF" with scenarios {
  with_row_length(parts.replace("\n", ""), () => {
    expect run_command("g.txt --layout R --export o.csv").exit_code == 0
    expect text_of("o.csv") == "id,item\n0017,BOLT\n0342,NUTS\n0400,PINS\n"

    scenarios.write_file("g.txt", text_of("g.txt").replace("L", "\n"))
    expect run_command("g.txt --layout R --export o.csv").stderr
      == "Exported 3 rows to o.csv. That includes 1 offender, uncorrected.\n"
  })
}
