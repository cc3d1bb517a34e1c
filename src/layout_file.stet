// A layout as JSON, which other people and programs may read. Its columns count from 1.
import json { Json }
import ./kinds { Kind }
import ./layout { Field, Layout }
import ./sheet { RowLength, Unit }

// A layout, and how to find the rows and columns that it applies to. With no unit, that's left
// open, to be guessed for each file.
pub data Saved { layout: Layout, unit: Unit?, row_length: RowLength? }

data Document { unit: Unit?, row_length: RowLength?, allows_short_rows: Bool, fields: List<Entry> }
data Entry { name: Text = "", start: Size, width: Size, kind: Kind, is_overridden: Bool = false }

Document is Json { is_saved = true }

Entry is Json {
  kind as "type"
  is_overridden as "type_overridden"
}

pub data Damaged { reason: Text }

pub fn encode(saved: Saved) -> Text {
  // The text has the whole layout, and can't be read as any other.
  claim json.means(result, Document.of(saved))
  claim if decode(result) returns back { back == saved }

  json.pretty(json.encode(Document.of(saved))) + "\n"
}

pub fn decode(bytes: [u8]) -> Saved {
  document = json.decode_strict<Document>(bytes) catch e { fail Damaged { reason: "{e}" } }
  document.to_saved()
}

spec fn describes(document: Document, saved: Saved) -> Bool {
  document.unit == saved.unit
    and document.row_length == saved.row_length
    and document.allows_short_rows == saved.layout.allows_short_rows
    and document.fields.size == saved.layout.fields.size
    and every index, entry in document.fields {
      field = saved.layout.fields[index]
      entry.start == saved.layout.start(index) + 1
        and entry.start + entry.width - 1 == field.end
        and entry.name == field.name
        and entry.kind == field.kind
        and entry.is_overridden == field.is_overridden
    }
}

fn Document.of(saved: Saved) -> Document {
  claim describes(result, saved)

  entries = List.filled_by(saved.layout.fields.size, index => {
    Field { end, name, kind, is_overridden } = saved.layout.fields[index]
    start = saved.layout.start(index)
    Entry { name, start: start + 1, width: end - start, kind, is_overridden }
  })

  Document {
    unit: saved.unit,
    row_length: saved.row_length,
    allows_short_rows: saved.layout.allows_short_rows,
    fields: entries,
  }
}

fn Document.to_saved(self) -> Saved {
  // No layout is refused, and nothing in it is lost, on its way to a document and back.
  claim every saved: Saved {
    if describes(self, saved) { succeeds and result == saved }
  }

  var fields = List<Field>(), names = Set<Text>(), end: Size = 0
  for index, Entry { name, start, width, kind, is_overridden } in @fields {
    invariant every name_seen: Text {
      names.has(name_seen)
        == (not name_seen.is_empty() and any field in fields { field.name == name_seen })
    }

    invariant fields.size == index and end == (fields.last()?.end else 0)
    invariant every saved: Saved {
      if describes(self, saved) { fields == saved.layout.fields[..index] }
    }

    if start != end + 1 {
      fail Damaged { reason: "field {index + 1} should start at column {end + 1}" }
    }

    if names.has(name) { fail Damaged { reason: "two fields are named {name}" } }
    if not name.is_empty() { names.add(name) }
    end = Size.of(end + width) else fail Damaged { reason: "field {index + 1} is too wide" }
    fields.push(Field { end, name, kind, is_overridden })
  }

  checked = Layout.of(fields, @allows_short_rows)
    else fail Damaged { reason: "it needs at least one field, and each needs a width" }

  Saved { layout: checked, unit: @unit, row_length: @row_length }
}
