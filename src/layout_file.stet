// A layout as JSON, which other people and programs may read. Its columns count from 1.
import json { Json }
import ./kinds { Kind }
import ./layout { Field, Layout }
import ./sheet { RowLength, Unit }

// A layout, and how to find the rows and columns that it applies to.
pub data Saved { layout: Layout, unit: Unit, row_length: RowLength? }

data Document { unit: Unit, row_length: RowLength?, allows_short_rows: Bool, fields: List<Entry> }
data Entry { name: Text = "", start: Size, width: Size, kind: Kind, is_overridden: Bool = false }

Document is Json { is_saved = true }

Entry is Json {
  kind as "type"
  is_overridden as "type_overridden"
}

pub data Damaged { reason: Text }

pub fn encode(saved: Saved) -> Text {
  entries = List.filled_by(saved.layout.fields.size, index => {
    Field { end, name, kind, is_overridden } = saved.layout.fields[index]
    start = saved.layout.start(index)
    Entry { name, start: start + 1, width: end - start, kind, is_overridden }
  })

  document = Document {
    unit: saved.unit,
    row_length: saved.row_length,
    allows_short_rows: saved.layout.allows_short_rows,
    fields: entries,
  }

  json.pretty(json.encode(document)) + "\n"
}

pub fn decode(bytes: [u8]) -> Saved {
  document = json.decode_strict<Document>(bytes) catch e { fail Damaged { reason: "{e}" } }
  var fields = List<Field>(), names = Set<Text>(), end: Size = 0
  for index, Entry { name, start, width, kind, is_overridden } in document.fields {
    if start != end + 1 {
      fail Damaged { reason: "field {index + 1} should start at column {end + 1}" }
    }

    if names.has(name) { fail Damaged { reason: "two fields are named {name}" } }
    if not name.is_empty() { names.add(name) }
    end = Size.of(end + width) else fail Damaged { reason: "field {index + 1} is too wide" }
    fields.push(Field { end, name, kind, is_overridden })
  }

  layout = Layout.of(fields, document.allows_short_rows)
    else fail Damaged { reason: "it needs at least one field, and each needs a width" }

  Saved { layout, unit: document.unit, row_length: document.row_length }
}
