// A layout as JSON, which other people and programs may read. Its columns count from 1.
import json { Json }
import ./kinds { Kind }
import ./layout { Field, Layout }
import ./schema { Fault, Marker, RecordType, Schema }
import ./sheet { RowLength, Unit }

// Each type's layout, and how to find the rows and columns that they apply to. With no unit, that's
// left open, to be guessed for each file.
pub data Saved { schema: Schema, unit: Unit?, row_length: RowLength? }

// Its own fields are `other`'s. With no other types, `record_types` is left out.
data Document {
  unit: Unit?,
  row_length: RowLength?,
  allows_short_rows: Bool,
  fields: List<Entry>,
  record_types: List<TypeEntry>? = none,
}

data TypeEntry {
  name: Text,
  start: Size,
  width: Size,
  marker: Text,
  allows_short_rows: Bool,
  fields: List<Entry>,
}

data Entry { name: Text = "", start: Size, width: Size, kind: Kind, is_overridden: Bool = false }

Document is Json { is_saved = true }
TypeEntry is Json

Entry is Json {
  kind as "type"
  is_overridden as "type_overridden"
}

pub data Damaged { reason: Text }

pub fn encode(saved: Saved) -> Text {
  // The text has the whole layout, and can't be read as any other.
  claim json.means(result, Document.of(saved))
  claim if decode(result) returns back { back == saved }

  json.pretty(json.encode(Document.of(saved))) + "\n"
}

pub fn decode(bytes: [u8]) -> Saved {
  document = json.decode_strict<Document>(bytes) catch e { fail Damaged { reason: "{e}" } }
  document.to_saved()
}

spec fn describes(document: Document, saved: Saved) -> Bool {
  (types, layouts) = (saved.schema.types, saved.schema.layouts)
  entries = document.record_types else []
  document.unit == saved.unit
    and document.row_length == saved.row_length
    and describes_layout(document.fields, document.allows_short_rows, layouts[types.size])
    and entries.size == types.size
    and every index, entry in entries { describes_type(entry, types[index], layouts[index]) }
}

spec fn describes_type(entry: TypeEntry, made: RecordType, layout: Layout) -> Bool {
  entry.name == made.name
    and entry.start == made.marker.start + 1
    and entry.start + entry.width - 1 == made.marker.end
    and entry.marker == made.marker.value
    and describes_layout(entry.fields, entry.allows_short_rows, layout)
}

spec fn describes_layout(entries: [Entry], allows_short_rows: Bool, layout: Layout) -> Bool {
  allows_short_rows == layout.allows_short_rows
    and entries.size == layout.fields.size
    and every index, entry in entries {
      field = layout.fields[index]
      entry.start == layout.start(index) + 1
        and entry.start + entry.width - 1 == field.end
        and entry.name == field.name
        and entry.kind == field.kind
        and entry.is_overridden == field.is_overridden
    }
}

fn Document.of(saved: Saved) -> Document {
  claim describes(result, saved)
  claim (result.record_types is none) == saved.schema.types.is_empty()

  (types, layouts) = (saved.schema.types, saved.schema.layouts)
  entries = List.filled_by(types.size, index => TypeEntry.of(types[index], layouts[index]))
  Document {
    unit: saved.unit,
    row_length: saved.row_length,
    allows_short_rows: layouts[types.size].allows_short_rows,
    fields: entries_of(layouts[types.size]),
    record_types: if entries.is_empty() { none } else { entries },
  }
}

fn TypeEntry.of(made: RecordType, layout: Layout) -> TypeEntry {
  claim describes_type(result, made, layout)

  Marker { start, end, value } = made.marker
  TypeEntry {
    name: made.name,
    start: start + 1,
    width: end - start,
    marker: value,
    allows_short_rows: layout.allows_short_rows,
    fields: entries_of(layout),
  }
}

fn entries_of(layout: Layout) -> List<Entry> {
  claim describes_layout(result, layout.allows_short_rows, layout)

  List.filled_by(layout.fields.size, index => {
    Field { end, name, kind, is_overridden } = layout.fields[index]
    start = layout.start(index)
    Entry { name, start: start + 1, width: end - start, kind, is_overridden }
  })
}

fn Document.to_saved(self) -> Saved {
  // No layout is refused, and nothing in it is lost, on its way to a document and back.
  claim every saved: Saved {
    if describes(self, saved) { succeeds and result == saved }
  }

  var types = List<RecordType>(), layouts = List<Layout>()
  for index, entry in @record_types else [] {
    invariant types.size == layouts.size == index and schema.are_allowed(types)
    invariant every saved: Saved {
      if describes(self, saved) {
        types == saved.schema.types[..index] and layouts == saved.schema.layouts[..index]
      }
    }

    {
      types.push(entry.to_type(types))
      layouts.push(layout_of(entry.fields, entry.allows_short_rows))
    } catch damage {
      fail Damaged { reason: "in record type {index + 1}, {damage.reason}" }
    }
  }

  layouts.push(layout_of(@fields, @allows_short_rows))
  Saved { schema: Schema.of(types, layouts), unit: @unit, row_length: @row_length }
}

fn TypeEntry.to_type(self, earlier: [RecordType]) -> RecordType {
  start = Size.of(@start - 1) else fail Damaged { reason: Fault.bad_columns.reason }
  end = Size.of(start + @width) else fail Damaged { reason: Fault.bad_columns.reason }
  made = RecordType { name: @name, marker: Marker { start, end, value: @marker } }
  if made.fault(earlier) is some(fault) { fail Damaged { reason: fault.reason } }
  made
}

fn layout_of(entries: [Entry], allows_short_rows: Bool) -> Layout {
  claim every layout: Layout {
    if describes_layout(entries, allows_short_rows, layout) { succeeds and result == layout }
  }

  var fields = List<Field>(), names = Set<Text>(), end: Size = 0
  for index, Entry { name, start, width, kind, is_overridden } in entries {
    invariant every name_seen: Text {
      names.has(name_seen)
        == (not name_seen.is_empty() and any field in fields { field.name == name_seen })
    }

    invariant fields.size == index and end == (fields.last()?.end else 0)
    invariant every layout: Layout {
      if describes_layout(entries, allows_short_rows, layout) { fields == layout.fields[..index] }
    }

    if start != end + 1 {
      fail Damaged { reason: "field {index + 1} should start at column {end + 1}" }
    }

    if names.has(name) { fail Damaged { reason: "two fields are named {name}" } }
    if not name.is_empty() { names.add(name) }
    end = Size.of(end + width) else fail Damaged { reason: "field {index + 1} is too wide" }
    fields.push(Field { end, name, kind, is_overridden })
  }

  Layout.of(fields, allows_short_rows)
    else fail Damaged { reason: "it needs at least one field, and each needs a width" }
}
