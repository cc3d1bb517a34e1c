// Chooses an export's columns. Unnamed filler is left out, unless a row has something in it.
import ./kinds
import ./layout { Field, Layout }
import ./sheet { Sheet }
import ./specs/exported { is_unused, is_unused_before, should_keep }

pub data Choice {
  // Whether each field gets a column. The overflow comes last, and only if some row has any.
  kept: List<Bool>,
  // The indexes of the unnamed filler fields that have a column because they aren't blank.
  kept_filler: List<Size>,
}

// `is_numbered` says whether the file has a column of row numbers too.
pub fn choose(sheet: Sheet, layout: Layout, is_numbered: Bool) -> Choice {
  claim result.kept == should_keep(sheet, layout, is_numbered)
  claim is_numbered or result.kept.has(true)
  claim exported.is_all_used_filler(result.kept_filler, sheet, layout)

  var kept = fields_in_use(sheet, layout)
  kept_filler = filler_in_use(layout, kept)
  if sheet.widest > layout.width() { kept.push(true) }

  // With no column at all, a reader would find no rows.
  if not is_numbered and not kept.has(true) { kept[0] = true }
  Choice { kept, kept_filler }
}

fn is_unnamed_filler(field: Field) -> Bool { field.kind is :filler and field.name.is_empty() }

fn filler_in_use(layout: Layout, in_use: [Bool]) -> List<Size> {
  claim every index, field in layout.fields {
    result.has(index) == (in_use[index] and is_unnamed_filler(field))
  }

  claim every index in result { index < layout.fields.size }
  claim every at in 1..result.size { result[at - 1] < result[at] }

  var indexes = List<Size>()
  for index, field in layout.fields {
    if in_use[index] and is_unnamed_filler(field) { indexes.push(index) }
  }

  indexes
}

// Filler with something in it is in use, since leaving it out would shorten a row. The tallies
// can't say, as they count the end of a character that's exported with the field before.
fn fields_in_use(sheet: Sheet, layout: Layout) -> List<Bool> {
  claim result.size == layout.fields.size
  claim every index, is_used in result { is_used != is_unused(sheet, layout, index) }

  var in_use = layout.fields.map(field => not is_unnamed_filler(field))
  if not in_use.has(false) { return in_use }

  ends = layout.fields.map(field => field.end)
  for row in 0..sheet.row_count() {
    invariant every at, is_used in in_use { is_used != is_unused_before(sheet, layout, at, row) }

    (line, offsets) = (sheet.line(row), sheet.offsets(row, ends))
    for index, end in offsets {
      invariant every at, is_used in in_use {
        is_used != is_unused_before(sheet, layout, at, row + Int(at < index))
      }

      if in_use[index] { continue }
      start = if index == 0 { 0 } else { offsets[index - 1] }
      in_use[index] = not kinds.without_padding(line[start..end]).is_empty()
    }
  }

  in_use
}
