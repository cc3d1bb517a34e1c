// Finds the rows that disagree with a layout. Where a function takes a field's index, the index
// after the last field's stands for the overflow.
import parallel
import ./guess
import ./kinds { Flaw }
import ./layout { Direction, Layout }
import ./sheet { Sheet }

pub type Problem = too_long | too_short | flawed(Flaw)

// Whether the row overflows, or doesn't finish the field, or has a value there of the wrong type.
pub spec fn is_wrong_at(sheet: Sheet, layout: Layout, row: Int, index: Int) -> Bool {
  cells = sheet.cells_or_empty(row)
  field = layout.fields.get(index) else return cells.size > layout.width()
  cells.is_empty()
    or cells.size < field.end and not layout.allows_short_rows
    or not kinds.is_valid(field.kind, guess.unpadded(cells, layout.start(index), field.end))
}

pub spec fn is_offender(sheet: Sheet, layout: Layout, row: Int) -> Bool {
  0 <= row < sheet.row_count()
    and any index in 0..=layout.fields.size { is_wrong_at(sheet, layout, row, index) }
}

pub fn problem_at(sheet: Sheet, layout: Layout, row: Size, index: Size) -> Problem? {
  claim (result is not none) == is_wrong_at(sheet, layout, row, index)

  cells = sheet.cells(row)
  field = layout.fields.get(index) else {
    return if cells.size > layout.width() { :too_long } else { none }
  }

  may_be_short = layout.allows_short_rows and not cells.is_empty()
  if cells.size < field.end and not may_be_short { return :too_short }
  :flawed(try field.kind.flaw(guess.value_in(cells, layout.start(index), field.end)))
}

pub fn disagrees(sheet: Sheet, layout: Layout, row: Size, index: Size) -> Bool {
  claim result == is_wrong_at(sheet, layout, row, index)

  problem_at(sheet, layout, row, index) is not none
}

pub fn breaks_layout(sheet: Sheet, layout: Layout, row: Size) -> Bool {
  claim result == is_offender(sheet, layout, row)

  any index in 0..=layout.fields.size { disagrees(sheet, layout, row, index) }
}

pub data Review {
  // The rows that break the layout anywhere, in order.
  offenders: List<Size>,
  // How many rows disagree with each field, and then how many overflow.
  counts: List<Int>,
}

// All of the record type's rows have been checked, and the offenders are listed once each.
pub spec fn is_review_of(review: Review, sheet: Sheet, layout: Layout) -> Bool {
  offenders = review.offenders
  (every row in offenders { is_offender(sheet, layout, row) })
    and (every row in 0..sheet.row_count() {
      not is_offender(sheet, layout, row) or offenders.has(row)
    })
    and (every at in 1..offenders.size { offenders[at - 1] < offenders[at] })
    and review.counts.size == layout.fields.size + 1
    and every index, count in review.counts {
      count == range_list(0, sheet.row_count()).count(row => is_wrong_at(sheet, layout, row, index))
    }
}

pub fn Review.of(sheet: Sheet, layout: Layout) -> Review {
  claim is_review_of(result, sheet, layout)

  is_broken = parallel.filled_by(sheet.row_count(), row => breaks_layout(sheet, layout, row))
  var offenders = List<Size>()
  for row, breaks in is_broken {
    invariant every seen in offenders { seen < row and is_offender(sheet, layout, seen) }
    invariant every seen in 0..row { not is_offender(sheet, layout, seen) or offenders.has(seen) }
    invariant every at in 1..offenders.size { offenders[at - 1] < offenders[at] }
    invariant every index in 0..=layout.fields.size {
      offenders.count(seen => is_wrong_at(sheet, layout, seen, index))
        == range_list(0, row).count(seen => is_wrong_at(sheet, layout, seen, index))
    }

    if breaks { offenders.push(row) }
  }

  counts = parallel.filled_by(layout.fields.size + 1, index => {
    offenders.count(row => disagrees(sheet, layout, row, index))
  })

  Review { offenders, counts }
}

// Returns the nearest of these rows on that side of `from`, or else wraps around the file's end.
pub fn next_among(rows: [Size], from: Size, direction: Direction) -> Size? {
  claim (result is none) == rows.is_empty()

  // No row is jumped over.
  claim if result is some(found) {
    rows.has(found) and every row in rows { not is_passed(row, from, found, direction) }
  }

  match direction {
    :forward => rows.filter(row => row > from).min() else rows.min()
    :backward => rows.filter(row => row < from).max() else rows.max()
  }
}

// Whether a jump between these two rows goes over `row`, wrapping around if it has to.
pub spec fn is_passed(row: Int, from: Int, to: Int, direction: Direction) -> Bool {
  (low, high) = if direction is :forward { (from, to) } else { (to, from) }
  if low < high { low < row < high } else { row > low or row < high }
}
