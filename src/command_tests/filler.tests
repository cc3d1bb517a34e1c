// The filler that an export leaves out, and the filler that it keeps.
import server/scenarios { run_command }
import ../layout { Field }
import ../schema { Schema }
import ../testing/fixtures { layout_of, pay_schema }
import ../testing/machine { press, screen, start, text_of, with_layout }

const stock = "0017   BOLT     12\n0342   WASHER  300\n"
const stray_stock = "0017 X BOLT     12\n0342   WASHER  300\n"
const stock_export = "id,field_3,qty\n0017,BOLT,12\n0342,WASHER,300\n"

const stock_fields: List<Field> = [
  Field { end: 4, name: "id", kind: :code },
  Field { end: 7, kind: :filler },
  Field { end: 13, kind: :text },
  Field { end: 15, kind: :filler, is_overridden: true },
  Field { end: 18, name: "qty", kind: :integer },
]

const stock_schema = Schema.only_other(layout_of(stock_fields))

// Returns the export's message.
fn export_stock(name: Str = "o.csv") -> Text {
  result = run_command("rows.txt --layout L --export {name}")
  expect result.exit_code == 0
  result.stderr
}

test "--export leaves out unnamed filler, guessed or chosen, and says how much" with scenarios {
  (name, delimiter) = each(("o.csv", ","), ("o.psv", "|"), ("o.tsv", "\t"))
  with_layout(stock, stock_schema, scene: () => {
    expect export_stock(name) == "Exported 2 rows to {name}. Left out 2 filler fields.\n"
    expect text_of(name) == stock_export.replace(",", delimiter)
  })
}

test "the editor leaves filler out of an export, and still shows and saves it" with scenarios {
  with_layout(stock, stock_schema, scene: () => {
    before = text_of("L")
    editor = start("rows.txt --layout L")
    press(editor, "e\x15o.csv\r", "Exported 2 rows to o.csv. Left out 2 filler fields.")
    expect text_of("o.csv") == stock_export
    expect screen(editor).contains("5 fields") and not screen(editor).contains("unsaved")
    expect screen(editor).contains("0017│   │BOLT  │  │ 12")

    press(editor, "s\r", "Saved")
    expect text_of("L") == before

    press(editor, "v", "16-18")
    expect ["1-4", "5-7", "8-13", "14-15"].all(columns => screen(editor).contains(columns))
  })
}

test "filler is exported once it has a name or another type" with scenarios {
  with_layout(stock, stock_schema, scene: () => {
    editor = start("rows.txt --layout L")
    press(editor, "\trspare\re\x15o.csv\r", "Exported 2 rows to o.csv. Left out 1 filler field.")
    expect text_of("o.csv") == "id,spare,field_3,qty\n0017,,BOLT,12\n0342,,WASHER,300\n"

    press(editor, "\t\tt\x1b[H\x1b[B\r", "field_4 · 14-15 · 0 rows disagree · text (chosen)")
    press(editor, "e\x15p.csv\r", "Exported 2 rows to p.csv.")
    expect not screen(editor).contains("filler")
    expect text_of("p.csv") == "id,spare,field_3,field_4,qty\n0017,,BOLT,,12\n0342,,WASHER,,300\n"
  })
}

test "filler is left out of long, short and empty rows alike" with scenarios {
  with_layout("0017   BOLT     12 END\n0342\n\n", stock_schema, scene: () => {
    expect export_stock()
      == "Exported 3 rows to o.csv. That includes 3 offenders, uncorrected. Left out 2 filler "
        + "fields. The rest of 1 long row is in the column overflow.\n"
    expect text_of("o.csv") == "id,field_3,qty,overflow\n0017,BOLT,12,END\n0342,,,\n,,,\n"
  })
}

test "filler is left out of every record type's file, and counted over them all" with scenarios {
  head = layout_of([
    Field { end: 1, name: "kind" },
    Field { end: 3, kind: :filler },
    Field { end: 11, name: "day", kind: :yyyymmdd },
  ])
  tail = layout_of([Field { end: 7, kind: :filler }])
  types = Schema.of(pay_schema().types, [head, tail, layout_of(stock_fields)])
  with_layout("H  20240131\n{stock}", types, scene: () => {
    expect export_stock()
      == "Exported 1 row to o.head.csv, 0 rows to o.tail.csv and 2 rows to o.csv. "
        + "Left out 4 filler fields.\n"
    expect text_of("o.head.csv") == "row,kind,day\n1,H,20240131\n"
    expect text_of("o.tail.csv") == "row\n"
    expect text_of("o.csv") == "row,id,field_3,qty\n2,0017,BOLT,12\n3,0342,WASHER,300\n"
  })
}

test "a blank row is still there when filler leaves only one column" with scenarios {
  with_layout("0017   \n       \n", Schema.only_other(layout_of(stock_fields[..2])), scene: () => {
    expect export_stock() == "Exported 2 rows to o.csv. Left out 1 filler field.\n"
    expect text_of("o.csv") == "id\n0017\n\"\"\n"
  })
}

test "what a later file has in its filler isn't lost, whether guessed or chosen" with scenarios {
  (row, kept, expected) = each(
    (
      "0500 X NUT       7",
      "field_2",
      "id,field_2,field_3,qty\n0017,,BOLT,12\n0342,,WASHER,300\n0500,X,NUT,7\n",
    ),
    (
      "0500   NUT    1000",
      "field_4",
      "id,field_3,field_4,qty\n0017,BOLT,,12\n0342,WASHER,,300\n0500,NUT,1,000\n",
    ),
  )

  with_layout("{stock}{row}\n", stock_schema, scene: () => {
    expect export_stock()
      == "Exported 3 rows to o.csv. That includes 1 offender, uncorrected. Left out 1 filler field. "
        + "Kept filler that isn't blank: {kept}.\n"
    expect text_of("o.csv") == expected
  })
}

test "--export and the editor both name the filler that a stray X keeps in" with scenarios {
  with_layout(stray_stock, stock_schema, scene: () => {
    expect export_stock()
      == "Exported 2 rows to o.csv. That includes 1 offender, uncorrected. Left out 1 filler field. "
        + "Kept filler that isn't blank: field_2.\n"
    expect text_of("o.csv") == "id,field_2,field_3,qty\n0017,X,BOLT,12\n0342,,WASHER,300\n"

    editor = start("rows.txt --layout L")
    press(editor, "e\x15p.csv\r", "Kept filler that isn't blank: field_2.")
    press(editor, "\trspare\re\x15q.csv\r", "Exported 2 rows to q.csv.")
    expect not screen(editor).contains("Kept")
  })
}

test "an export names three fields of kept filler at most, and counts the rest" with scenarios {
  (row, ending) = each(
    // One field stays only so that the file has a column.
    ("     ", "Left out 4 filler fields."),
    (" B  E", "Kept filler that isn't blank: field_2 and field_5."),
    ("A C E", "Kept filler that isn't blank: field_1, field_3 and field_5."),
    (" BCDE", "Kept filler that isn't blank: field_2, field_3, field_4 and 1 more."),
    ("ABCDE", "Kept filler that isn't blank: field_1, field_2, field_3 and 2 more."),
  )

  fields = List.filled_by(5, at => Field { end: at + 1, kind: :filler })
  with_layout("{row}\n", Schema.only_other(layout_of(fields)), scene: () => {
    expect export_stock().ends_with(". {ending}\n")
  })
}

test "kept filler is named with its record type, in the order of the files" with scenarios {
  marked = layout_of([Field { end: 1, name: "kind" }, Field { end: 3, kind: :filler }])
  types = Schema.of(pay_schema().types, [marked, marked, layout_of(stock_fields)])
  with_layout("{stray_stock}T  \nH X\n", types, scene: () => {
    expect export_stock()
      .ends_with(" Kept filler that isn't blank: field_2 in head and field_2 in other.\n")
  })
}
