// Finds the rows that disagree with a layout. Where a function takes a field's index, the index
// after the last field's stands for the overflow.
import parallel
import ./guess
import ./kinds { Flaw }
import ./layout { Direction, Layout }
import ./sheet { Sheet }

pub type Problem = too_long | too_short | flawed(Flaw)

pub fn problem_at(sheet: Sheet, layout: Layout, row: Size, index: Size) -> Problem? {
  cells = sheet.cells(row)
  field = layout.fields.get(index) else {
    return if cells.size > layout.width() { :too_long } else { none }
  }

  may_be_short = layout.allows_short_rows and not cells.is_empty()
  if cells.size < field.end and not may_be_short { return :too_short }
  :flawed(try field.kind.flaw(guess.value_in(cells, layout.start(index), field.end)))
}

pub fn disagrees(sheet: Sheet, layout: Layout, row: Size, index: Size) -> Bool {
  problem_at(sheet, layout, row, index) is not none
}

pub fn breaks_layout(sheet: Sheet, layout: Layout, row: Size) -> Bool {
  // A row of the wrong length never passes, whatever the fields' types are.
  claim if sheet.cells(row).size > layout.width() { result }
  claim if sheet.cells(row).size < layout.width() and not layout.allows_short_rows { result }

  any index in 0..=layout.fields.size { disagrees(sheet, layout, row, index) }
}

pub data Review {
  // The rows that break the layout anywhere, in order.
  offenders: List<Size>,
  // How many rows disagree with each field, and then how many overflow.
  counts: List<Int>,
}

pub fn Review.of(sheet: Sheet, layout: Layout) -> Review {
  // Every row of the file is checked.
  claim every row in 0..sheet.row_count() {
    result.offenders.has(row) == breaks_layout(sheet, layout, row)
  }

  claim result.counts.size == layout.fields.size + 1
  claim every index, count in result.counts {
    count == range_list(0, sheet.row_count()).count(row => disagrees(sheet, layout, row, index))
  }

  is_broken = parallel.filled_by(sheet.row_count(), row => breaks_layout(sheet, layout, row))
  var offenders = List<Size>()
  for row, breaks in is_broken {
    invariant every index in 0..=layout.fields.size {
      offenders.count(seen => disagrees(sheet, layout, seen, index))
        == range_list(0, row).count(seen => disagrees(sheet, layout, seen, index))
    }

    if breaks { offenders.push(row) }
  }

  counts = parallel.filled_by(layout.fields.size + 1, index => {
    offenders.count(row => disagrees(sheet, layout, row, index))
  })

  Review { offenders, counts }
}

// Returns the nearest of these rows on that side of `from`, or else wraps around the file's end.
pub fn next_among(rows: [Size], from: Size, direction: Direction) -> Size? {
  claim (result is none) == rows.is_empty()

  // No row is jumped over.
  claim if result is some(found) {
    rows.has(found) and every row in rows { not is_passed(row, from, found, direction) }
  }

  match direction {
    :forward => rows.filter(row => row > from).min() else rows.min()
    :backward => rows.filter(row => row < from).max() else rows.max()
  }
}

spec fn is_passed(row: Int, from: Int, to: Int, direction: Direction) -> Bool {
  (low, high) = if direction is :forward { (from, to) } else { (to, from) }
  if low < high { low < row < high } else { row > low or row < high }
}
