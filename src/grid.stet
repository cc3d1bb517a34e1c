// Draws the shown type's rows under the fields' headings and the ruler. A line runs down each
// boundary, so that the fields can be told apart without color too.
import unicode
import extra/tui { Frame, Style }
import ./app { App }
import ./glyphs
import ./review

// Three rows of headings, and the ruler.
pub const heading_rows = 4
const ruler_row = 3

const muted = Style { dim: true }
const accent = Style { color: :yellow, bold: true }
const alarm = Style { color: :numbered(231), background: :numbered(124), underline: true }

// The margin has each row's number and a mark for an offender.
pub fn margin_width(app: App) -> Size { max("{app.book.file.row_count()}".size, 3) + 1 }

// The columns of a field, or of the overflow, that are on the screen. The first is drawn at `x`.
data Band { index: Size, start: Size, end: Size, x: Int, shade: Style }

pub fn draw(edit frame: Frame, app: App) {
  bands = visible_bands(app)
  end_row = min(app.window.top + app.window.rows, app.draft().sheet.row_count())
  draw_boundaries(edit frame, app, bands, heading_rows + end_row - app.window.top)
  draw_headings(edit frame, app, bands)
  draw_ruler(edit frame, app, bands)
  for rank in app.window.top..end_row { draw_row(edit frame, app, bands, rank) }
}

fn visible_bands(app: App) -> List<Band> {
  layout = app.draft().layout
  var bands = List<Band>()
  for index in 0..=layout.fields.size {
    first_shown = app.window.left - index - 1
    start = max(layout.start(index), first_shown)
    field_end = layout.fields.get(index)?.end else app.last_column() + 1
    end = min(field_end, first_shown + app.window.columns)
    if start < end {
      x = margin_width(app) + start - first_shown
      bands.push(Band { index, start, end, x, shade: shade(app, index) })
    }
  }

  bands
}

// Both colors are set, so that the shading works on light and dark terminals.
fn shade(app: App, index: Size) -> Style {
  if index == app.draft().layout.fields.size { return Style {} }
  background: u8 = if index == app.index() { 24 } else if index % 2 == 0 { 235 } else { 239 }
  Style { color: :numbered(254), background: :numbered(background) }
}

// The heavy line is the boundary that the keys would remove or nudge.
fn draw_boundaries(edit frame: Frame, app: App, bands: [Band], height: Int) {
  for band in bands {
    if band.x == margin_width(app) { continue }
    (line, style) = if band.index == app.index() { ("┃", accent) } else { ("│", muted) }
    for y in 0..height { frame.put(band.x - 1, y, line, style) }
  }
}

fn draw_headings(edit frame: Frame, app: App, bands: [Band]) {
  for y, title in ["name", "type", "bad"] { frame.put(0, y, title, muted) }
  names = app.draft().layout.names()
  for Band { index, start, end, x, shade } in bands {
    width = end - start
    count = app.draft().review.counts[index]
    var name = names[index], kind = ""
    if app.draft().layout.fields.get(index) is some(field) {
      if field.name.is_empty() and name.size > width { name = "{index + 1}" }
      if field.is_overridden { kind.push('*') }
      label = field.kind.label()
      kind.add(if kind.size + label.size <= width { label } else { field.kind.title })
    } else if count == 0 {
      continue
    }

    count_style = if count > 0 {
      Style { ..shade, color: :numbered(210), bold: true }
    } else {
      shade
    }

    frame.put(x, 0, heading(name, width), Style { ..shade, bold: true })
    frame.put(x, 1, heading(kind, width), shade)
    frame.put(x, 2, count_within(count, width).pad_end(width), count_style)
  }
}

fn heading(text: Str, width: Size) -> Text {
  unicode.fit(text, width, ellipsis: if width > 4 { "…" } else { "" })
}

// Cutting digits off a count would misstate it, so one that doesn't fit becomes "9+" or the like.
fn count_within(count: Int, width: Size) -> Text {
  if "{count}".size <= width { "{count}" } else { "9".repeat(width - 1) + "+" }
}

fn draw_ruler(edit frame: Frame, app: App, bands: [Band]) {
  for Band { start, end, x, .. } in bands {
    for column in start..end {
      style = if column == app.column { Style { reverse: true } } else { muted }
      frame.put(x + column - start, ruler_row, "{ruler_mark(column + 1)}", style)
    }
  }
}

// Each tenth column has its number, which ends in that column.
fn ruler_mark(number: Int) -> Char {
  tenth = number.round_up(10)
  label = "{tenth}"
  if label.get(label.size - 1 - (tenth - number)) is some(digit) { return Char(digit) }
  if number == 1 { '1' } else if number % 5 == 0 { '+' } else { '.' }
}

fn draw_row(edit frame: Frame, app: App, bands: [Band], rank: Size) {
  (sheet, layout) = (app.draft().sheet, app.draft().layout)
  row = sheet.origins[rank]
  y = heading_rows + rank - app.window.top
  number = "{row + 1}".pad_start(margin_width(app) - 1)
  frame.put(0, y, number, if row == app.row { accent } else { muted })
  if review.breaks_layout(sheet.value, layout, rank) {
    frame.put(number.size, y, "!", Style { color: :red, bold: true })
  }

  for Band { index, start, end, x, shade } in bands {
    problem = review.problem_at(sheet.value, layout, rank, index)
    shown = glyphs.of_row(sheet.value, rank, start, end)
    for at in 0..end - start {
      var char = ' ', style = shade
      if shown.get(at) is some(glyph) {
        char = glyph.char
        if problem is not none { style = alarm }
        if glyph.is_odd { style = Style { ..style, color: :numbered(220), bold: true } }
      } else if problem is some(:too_short) {
        (char, style) = ('░', Style { ..shade, color: :numbered(167) })
      }

      style.reverse = row == app.row and start + at == app.column
      frame.put(x + at, y, "{char}", style)
    }
  }
}
