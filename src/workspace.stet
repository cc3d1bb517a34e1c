// The original file, and the files that are made from it.
import io
import ./book { Book }
import ./draft { Draft }
import ./export { Delimiter }
import ./layout_file { Saved }
import ./sample
import ./schema { Schema }
import ./sheet { RowLength, Sheet, Unit, has_lines_of }
import ./specs/csv_text
import ./specs/exported
import ./specs/file_rows
import ./storage { Consent, Exists, Failure, Hold, Original }
import ./wording { Written }

pub type Workspace {
  pub readonly original: Original,
  pub readonly name: Text,
  // Where the layout is kept, or would be.
  pub readonly layout_name: Text,
  // Whether the layout has been read from there or saved there.
  pub readonly has_layout_file: Bool,
  // The layout as it was last opened or saved.
  baseline: Frozen<Schema>,
  // Whether the unit is from --unit or the layout's file. If not, it's a guess about these rows.
  is_unit_settled: Bool,
}

// `unit` and `row_length` override a saved layout's.
pub data Choices {
  layout_name: Text? = none,
  ignores_saved_layout: Bool = false,
  unit: Unit? = none,
  row_length: RowLength? = none,
}

// With no path, this opens the sample.
pub fn open(path: Path?, choices: Choices) -> (Workspace, Book, Hold) {
  // The rows are those of the file that was named, and that's the file that writes are kept off.
  claim if succeeds and path is some(file) {
    sheet = result.1.file.value
    result.0.original.source is some(source)
      and source.path == file
      and io.open(file) returned _
      and io.open.calls.size == 1
      and io.File.stat returned source.stat
      and any io.File.read_all(_, _) returned contents {
        sheet.all_lines() == file_rows.of(contents, sheet.row_length)
      }
  }

  // A file that has lines isn't cut by their length, which would shift them, unless that was given.
  claim if succeeds and path is not none and choices.row_length is none {
    if result.1.file.row_length is some(length) {
      any io.File.read_all(_, _) returned contents {
        result.1.file.value.all_lines() == file_rows.of(contents, length)
          and not file_rows.has_lines_of(contents, length)
      }
    }
  }

  // A saved layout is used as it is, with its unit and row length unless others were given. Where
  // there's no unit, the sheet is left to guess one.
  claim if succeeds and not choices.ignores_saved_layout {
    sheet = result.1.file.value
    any read_layout(from) returned found {
      from == result.0.layout_name
        and if found is some(saved) {
          result.1.schema == saved.schema
            and sheet.row_length == (choices.row_length else saved.row_length)
        }
        and is_read_in(choices.unit else found?.unit, result.0, sheet)
        and any Sheet.new(_, unit, _) returned made {
          made == sheet and unit == (choices.unit else found?.unit)
        }
    }
  }

  claim if succeeds and choices.ignores_saved_layout {
    is_read_in(choices.unit, result.0, result.1.file.value)
  }

  (original, bytes, hold) = if path is some(file) {
    Original.open(file)
  } else {
    (Original.built_in(), copy sample.bytes, Hold.of_nothing())
  }

  name = path?.display() else sample.name
  check_encoding(name, bytes)

  layout_name = choices.layout_name else "{name}.layout.json"
  saved = if choices.ignores_saved_layout { none } else { read_layout(layout_name) }
  row_length = row_length_for(name, bytes, choices.row_length, saved?.row_length, layout_name)
  unit = choices.unit else saved?.unit
  sheet = Sheet.new(bytes, unit, row_length)
  if sheet.row_count() == 0 { fail Failure { message: "{name} is empty" } }

  book = if saved is some(found) { Book.new(sheet, found.schema) } else { Book.suggested(sheet) }
  workspace = Workspace {
    original,
    name,
    layout_name,
    has_layout_file: saved is not none,
    baseline: Frozen.of(book.schema),
    is_unit_settled: unit is not none,
  }

  (workspace, book, hold)
}

// Whether the sheet has the unit that was asked for, and it counts as settled only if there is one.
spec fn is_read_in(asked: Unit?, workspace: Workspace, sheet: Sheet) -> Bool {
  asked == if workspace.is_unit_settled { some(sheet.unit) } else { none }
}

fn check_encoding(name: Str, bytes: [u8]) {
  if bytes.starts_with([0xff, 0xfe]) or bytes.starts_with([0xfe, 0xff]) {
    fail Failure { message: "{name} is in UTF-16. Convert a copy: iconv -f UTF-16 -t UTF-8" }
  }
}

// Returns the length that was given, or else the saved one, unless that would shift the file's
// rows.
fn row_length_for(
  name: Str,
  bytes: [u8],
  given: RowLength?,
  saved: RowLength?,
  layout_name: Str,
) -> RowLength? {
  if given is not none { return given }
  if saved is some(length) and has_lines_of(bytes, length) {
    fail Failure {
      message: "{name} has line breaks, so the layout's row length of {length} would shift its "
        + "rows. Delete row_length from {layout_name} to read lines, or give --row-length {length} "
        + "to insist",
    }
  }

  saved
}

fn read_layout(name: Str) -> Saved? {
  layout_file.decode(try storage.read(name)) catch layout_file.Damaged(damage) {
    fail Failure {
      message: "{name} isn't a valid layout: {damage.reason}. To ignore it, add --fresh",
    }
  }
}

pub fn Workspace.is_unsaved(self, book: Book) -> Bool { book.schema != @baseline.value }

// A sentence for the user, if a saved layout left the unit to a guess that matters here.
pub fn Workspace.unit_warning(self, book: Book) -> Text? {
  if not @has_layout_file or @is_unit_settled or not book.file.has_multibyte { return none }
  "The unit was guessed to be {book.file.unit.name}; --unit changes it."
}

// The file that the layout came from is replaced without asking. Returns a message for the user.
pub fn Workspace.save_layout(edit self, book: Book, name: Str, consent: Consent) -> Text {
  claim @original == old @original
  claim before Original.save_other(original, _, _, _) { original == old @original }

  // The unit is left open just if nothing has settled it, and these rows give no sign of it.
  claim if succeeds {
    sheet = book.file.value
    is_open = not old @is_unit_settled and not sheet.has_multibyte
    @is_unit_settled != is_open
      and any Original.save_other(_, to, bytes, _) returned _ {
        to == name
          and bytes
            == layout_file.encode(Saved {
              schema: book.schema,
              unit: if is_open { none } else { sheet.unit },
              row_length: sheet.row_length,
            }).bytes
      }
  }

  // Changes count as unsaved until they've been saved.
  claim if succeeds { not @is_unsaved(book) } else { self == old self }

  unit: Unit? = if @is_unit_settled or book.file.has_multibyte { book.file.unit } else { none }
  saved = Saved { schema: book.schema, unit, row_length: book.file.row_length }
  is_own = @has_layout_file and name == @layout_name
  @original.save_other(
    name,
    layout_file.encode(saved),
    if is_own { :given([name]) } else { consent },
  )
  (@layout_name, @has_layout_file, @baseline) = (name, true, Frozen.of(book.schema))
  @is_unit_settled = unit is not none

  if name == "{@name}.layout.json" {
    "Saved the layout as {name}. It will open with this file."
  } else {
    "Saved the layout. To reopen it, add --layout {name}"
  }
}

// Writes a file for each record type. Returns a message for the user.
pub fn Workspace.export(self, book: Book, name: Str, consent: Consent) -> Text {
  claim before Original.save_other(original, _, _, _) { original == @original }

  // Nothing is written until every name has been checked.
  claim before Original.save_other(_, to, _, _) {
    any Workspace.check_outputs(_, files, _) returned _ {
      files.has(to) and export.file_names(book.schema.types, name) == files
    }
  }

  // If it says that it has exported, each type's file reads back as the values of all of its rows.
  claim if succeeds and export.file_names(book.schema.types, name) returns found {
    found is some(files) and every index, draft in book.drafts {
      if draft.layout.names() returns names and draft.layout.number_name() returns number_name {
        is_exported(
          draft,
          files[index],
          Delimiter.for_file(name),
          names,
          if files.size > 1 { number_name } else { none },
        )
      }
    }
  }

  files = export.file_names(book.schema.types, name)
    else fail Failure { message: "with record types, the name has to end in .csv, .tsv or .psv" }

  @check_outputs(files, consent)
  var written = List<Written>()
  for index, draft in book.drafts {
    output = @export_type(draft, files, index, Delimiter.for_file(name), consent) catch e {
      if files.size == 1 { fail e }
      reason = match e {
        Failure(failure) => failure.message
        Exists(exists) => wording.already_exist(exists.names)
      }

      fail Failure { message: wording.export_failure(book, written, reason) }
    }

    written.push(output)
  }

  wording.sentences([wording.export_summary(book, written), @unit_warning(book)])
}

// Writes the draft's rows to the file with this index, once those before it have been written.
fn Workspace.export_type(
  self,
  draft: Draft,
  files: [Text],
  index: Size,
  delimiter: Delimiter,
  consent: Consent,
) -> Written {
  (file, sheet) = (files[index], draft.sheet.value)
  number_name: Text? = if files.size > 1 { draft.layout.number_name() } else { none }
  copied = export.delimited(sheet, draft.layout, delimiter, number_name)

  // A link that led nowhere may lead to one of the earlier files now.
  check_apart(file, files[..index])
  @original.save_other(file, copied.bytes, consent)
  Written {
    file,
    left_out: copied.left_out,
    kept_filler: copied.kept_filler,
    has_cut_character: sheet.is_utf8
      and sheet.row_length is not none
      and copied.bytes.utf8() is none,
  }
}

spec fn is_exported(
  draft: Draft,
  file: Str,
  delimiter: Delimiter,
  names: [Text],
  number_name: Text?,
) -> Bool {
  any Original.save_other(_, to, bytes, _) returned _ {
    to == file
      and csv_text.read(bytes, delimiter.byte)
        == exported.records(draft.sheet.value, draft.layout, names, number_name)
  }
}

// If any file can't be replaced without asking, this fails with all that would be replaced.
fn Workspace.check_outputs(self, files: [Text], consent: Consent) {
  claim if succeeds {
    every file in files {
      any Original.check_other(_, checked, _) returned _ { checked == file }
    }
  }

  var existing = List<Text>()
  for index, file in files {
    if storage.is_same_file(file, @layout_name) {
      fail Failure { message: "{file} holds the layout" }
    }

    @original.check_other(file, consent)
    check_apart(file, files[..index])
    if consent is not :assumed and storage.exists(file) { existing.push(file) }
  }

  if not existing.all(file => consent.covers(file)) { fail Exists { names: existing } }
}

// Through a link, one type's rows could replace another's.
fn check_apart(file: Str, others: [Text]) {
  for other in others {
    if storage.is_same_file(file, other) {
      fail Failure { message: "{other} and {file} are the same file" }
    }
  }
}
