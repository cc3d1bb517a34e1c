// Puts fields, what's wrong with a row, and what was exported into words. A `rank` is a row's place
// among its record type's rows, but a message gives the row's number in the file.
import ./book { Book }
import ./draft { Draft }
import ./glyphs
import ./kinds
import ./review { Problem }
import ./sheet { Sheet }

// The count comes early, so that it's still there if a narrow screen cuts the line.
pub fn field_summary(draft: Draft, index: Size) -> Text {
  (name, count) = (draft.layout.names()[index], draft.review.counts[index])
  field = draft.layout.fields.get(index)
    else return "{name} · {count.with_noun("row goes", "rows go")} past column {draft.layout.width()}"

  tally = draft.tallies.value[index]
  var source = if field.is_overridden { "chosen" } else { "guessed" }
  if not field.is_overridden and tally.rival_of(field.kind) is some(rival) {
    source = "or {rival.pattern}?"
  }

  [
    name,
    columns_of(draft, index),
    count.with_noun("row disagrees", "rows disagree"),
    "{field.kind.label()} ({source})",
    "{(draft.sheet.row_count() - tally.filled).with_commas()} blank",
  ].join(" · ")
}

pub fn columns_of(draft: Draft, index: Size) -> Text {
  columns(draft.layout.start(index), draft.layout.fields[index].end)
}

pub fn columns(start: Size, end: Size) -> Text {
  if start + 1 == end { "{end}" } else { "{start + 1}-{end}" }
}

// Says what's wrong with the row, if anything. It explains the problem at the field with this
// index, or else the row's first, and sums up the rest.
pub fn row_complaint(draft: Draft, rank: Size, index: Size) -> Text? {
  problems = List.filled_by(draft.layout.fields.size + 1, at => {
    review.problem_at(draft.sheet.value, draft.layout, rank, at)
  })

  main = if problems[index] is none { try problems.find_where(p => p is not none) } else { index }
  problem = try problems[main]

  names = draft.layout.names()
  var flawed = List<Text>(), lengths = List<Text>()
  for at, other in problems {
    match other {
      some(:flawed(_)) if at != main => flawed.push(names[at])
      some(:too_long) if at != main => lengths.push("too long")
      some(:too_short) if problem is not :too_short => _ = lengths.push_unique("too short")
      else => {}
    }
  }

  others = shortened(flawed) + lengths
  also = if others.is_empty() { "" } else { " Also: {others.join(", ")}." }
  "Row {draft.sheet.origins[rank] + 1}{explain(draft, rank, main, problem)}.{also}"
}

const max_named_fields = 4

// A header or a shifted row may break hundreds of fields.
fn shortened(names: [Text]) -> List<Text> {
  if names.size <= max_named_fields { return copy names }
  rest = (names.size - max_named_fields).with_noun("more field", "more fields")
  names[..max_named_fields] + [rest]
}

fn explain(draft: Draft, rank: Size, index: Size, problem: Problem) -> Text {
  (sheet, layout) = (draft.sheet, draft.layout)
  width = sheet.width(rank)
  match problem {
    :too_short if width == 0 => " is empty"
    :too_short => " is too short: it has {width} of the {layout.width()} columns"
    :too_long => {
      extra = glyphs.quoted(judged(sheet.value, rank, layout.width(), width))
      " is too long: {extra} comes after column {layout.width()}"
    }
    :flawed(flaw) => {
      field = layout.fields[index]
      value = kinds.without_padding(judged(sheet.value, rank, layout.start(index), field.end))
      ", {layout.names()[index]}: {glyphs.quoted(value)} {field.kind.explain(flaw)}"
    }
  }
}

// What's in these columns. Where they're bytes, that includes the end of a character that starts
// before them, which an excerpt leaves out but a row is judged by.
fn judged(sheet: Sheet, rank: Size, start: Size, end: Size) -> [u8] {
  require start < sheet.width(rank)

  if sheet.unit is :characters { return sheet.excerpt(rank, start, end) }
  sheet.excerpt(rank, 0, end)[start..]
}

// The row's value in one field, exactly.
pub fn value_line(draft: Draft, rank: Size, index: Size) -> Text {
  start = draft.layout.start(index)
  end = draft.layout.fields.get(index)?.end else max(draft.sheet.width(rank), start)
  value = glyphs.quoted(draft.sheet.excerpt(rank, start, end))
  "Row {draft.sheet.origins[rank] + 1} fits. Here it has {value}."
}

// As in "a, b and c".
pub fn listed(items: [Text]) -> Text {
  if items.size < 2 { return items.join("") }
  "{items[..items.size - 1].join(", ")} and {items[items.size - 1]}"
}

// Makes one message of the sentences that there are.
pub fn sentences(parts: [Text?]) -> Text { parts.filter_map(part => part).join(" ") }

pub fn already_exist(files: [Text]) -> Text {
  "{listed(files)} already {if files.size == 1 { "exists" } else { "exist" }}"
}

// One record type's file, once it's been exported. A list of these is in the order of the drafts.
pub data Written {
  file: Text,
  // How many filler fields have no column.
  left_out: Size,
  // The indexes of the unnamed filler fields that have a column because they aren't blank.
  kept_filler: List<Size>,
  // Whether the row length has cut a character of a UTF-8 file in two.
  has_cut_character: Bool,
}

// Owns up to everything in the copy that may surprise the user.
pub fn export_summary(book: Book, written: [Written]) -> Text {
  copies = List.filled_by(written.size, index => {
    "{book.drafts[index].sheet.row_count().with_noun("row", "rows")} to {written[index].file}"
  })

  var parts: List<Text?> = ["Exported {listed(copies)}."]
  offenders = book.offender_count()
  if offenders > 0 {
    parts.push("That includes {offenders.with_noun("offender", "offenders")}, uncorrected.")
  }

  left_out = written.sum(output => output.left_out)
  if left_out > 0 {
    parts.push("Left out {left_out.with_noun("filler field", "filler fields")}.")
  }

  parts.push(filler_warning(book, written))
  for index, draft in book.drafts {
    parts.push(overflow_warning(draft, if written.size > 1 { written[index].file } else { none }))
  }

  parts.push(encoding_warning(book, written))
  sentences(parts)
}

// For an export of several files that stopped partway.
pub fn export_failure(book: Book, written: [Written], reason: Str) -> Text {
  files = if written.is_empty() { "none" } else { listed(written.map(output => output.file)) }
  sentences(["{reason}.", "Files written: {files}.", filler_warning(book, written)])
}

const max_named_filler = 3

// Names the filler that was kept because it isn't blank, as in "field_2", or "field_2 in head" if
// there are record types.
fn filler_warning(book: Book, written: [Written]) -> Text? {
  var kept = List<Text>()
  for owner, output in written {
    names = book.schema.layouts[owner].names()
    of_type = if book.schema.types.is_empty() { "" } else { " in {book.schema.name(owner)}" }
    kept += output.kept_filler.map(index => names[index] + of_type)
  }

  if kept.is_empty() { return none }
  var named = copy kept.first_items(max_named_filler)
  if kept.size > named.size { named.push("{(kept.size - named.size).with_commas()} more") }
  "Kept filler that isn't blank: {listed(named)}."
}

// `file` is named only if the export has several.
fn overflow_warning(draft: Draft, file: Text?) -> Text? {
  overflow = draft.layout.fields.size
  if draft.review.counts[overflow] == 0 { return none }
  long_rows = draft.review.counts[overflow].with_noun("long row", "long rows")
  of_file = if file is some(name) { " of {name}" } else { "" }
  "The rest of {long_rows} is in the column {draft.layout.names()[overflow]}{of_file}."
}

fn encoding_warning(book: Book, written: [Written]) -> Text? {
  if book.file.is_utf8 {
    if not written.any(output => output.has_cut_character) { return none }
    return "The row length cuts a character in two, so the copy isn't all UTF-8."
  }

  is_header_ascii =
    book.schema.layouts.all(layout => layout.fields.all(field => field.name.is_ascii()))
  sentences([
    "Like the original, the copy isn't all UTF-8.",
    if is_header_ascii { none } else { "The header is in UTF-8, unlike the rows." },
  ])
}
