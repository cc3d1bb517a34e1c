// Suggests a layout's width, and whether its rows may be short.
import ./sheet { Sheet }

// How wide the rows are meant to be.
pub data Shape { width: Size, allows_short_rows: Bool }

// Among trimmed rows, one that's this much longer than all the others is taken to be broken.
const outlier_columns = 10

// All that a shape goes by in a row. It's padded if it ends in a space.
data Outline { width: Size, is_padded: Bool }

pub fn Shape.of(sheet: Sheet) -> Shape {
  Shape.of_outlines(List.filled_by(sheet.row_count(), row => {
    Outline { width: sheet.width(row), is_padded: sheet.cells(row).last() == ' ' }
  }))
}

fn Shape.of_outlines(outlines: [Outline]) -> Shape {
  var rows_by_width = Map<Size, Int>(), rows = 0, padded_rows = 0
  for outline in outlines {
    if outline.width == 0 { continue }
    rows_by_width.increment(outline.width)
    rows += 1
    if outline.is_padded { padded_rows += 1 }
  }

  widths = rows_by_width.entry_list().sorted_by(entry => entry.key)
  usual = widths.max_by(entry => (entry.value, entry.key))
    else return Shape { width: 1, allows_short_rows: false }

  // Allowing short rows hides the ones that were cut off, so it takes strong evidence.
  other_rows = rows - usual.value
  longer_rows = widths.sum(entry => if entry.key > usual.key { entry.value } else { 0 })
  is_uneven = other_rows > 2 and (4 * other_rows > rows or 10 * longer_rows > rows)
  is_trimmed = is_uneven and 20 * padded_rows < rows
  if not is_trimmed { return Shape { width: usual.key, allows_short_rows: false } }

  var width: Size = 0, covered = 0
  for entry in widths {
    if 50 * covered >= 49 * rows and entry.key > width + outlier_columns { break }
    width = entry.key
    covered += entry.value
  }

  Shape { width, allows_short_rows: true }
}

// Nothing that the rows say, such as a date, can widen a layout or allow short rows.
pub proof fn only_widths_and_padding_count(one: Sheet, other: Sheet) {
  require one.row_count() == other.row_count()
  require every row in 0..one.row_count() {
    (these, those) = (one.cells_or_empty(row), other.cells_or_empty(row))
    these.size == those.size and (these.last() == ' ') == (those.last() == ' ')
  }

  claim Shape.of(one) == Shape.of(other)
}
