// A table with names down the side and along the top, which scrolls to keep one cell in view.
import unicode
import extra/tui { Frame, Run }
import ./paint { put_right }

// A column's name is cut short to make the table fit, but not below this.
const least_name_width = 5

// Draws a heading, the columns' names and as many rows as fit.
pub fn draw(
  edit frame: Frame,
  title: Str,
  row_names: [Text],
  column_names: [Text],
  row: Size,
  column: Size,
  marks_column: Bool,
  cell: fn(Size, Size) -> Run,
) {
  require column < column_names.size

  rows = paint.window(row_names.size, row, frame.rows - 2)
  cells = List.filled_by(
    column_names.size,
    j => List.filled_by(rows.end - rows.first, i => cell(rows.first + i, j)),
  )
  name_width = min(paint.widest(row_names), max(12, frame.columns / 5)) + 2
  room = frame.columns - name_width
  widths =
    column_widths(column_names, cells.map(runs => paint.widest(runs.map(run => run.text))), room)
  columns = column_window(widths, column, room)
  paint.heading(edit frame, title, scrolling_note(rows, columns))
  for i in rows.first..rows.end {
    paint.put_name(edit frame, 2 + i - rows.first, name_width, row_names[i], i == row, paint.plain)
  }

  var x = name_width
  for j in columns.first..columns.end {
    width = widths[j] - 1
    put_right(
      edit frame,
      x + 1,
      1,
      width,
      column_title(column_names, j, width),
      if j == column and marks_column { paint.accent } else { paint.muted },
    )
    for i, run in cells[j] {
      put_right(edit frame, x + 1, 2 + i, width, run.text, run.style)
    }

    x += widths[j]
  }
}

// The start of a name reads best in a narrow column, unless another name starts the same way.
fn column_title(names: [Text], column: Size, width: Int) -> Text {
  start = unicode.truncate(names[column], width, "")
  if names.count(name => name.starts_with(start)) == 1 {
    start
  } else {
    paint.shorten(names[column], width)
  }
}

// Each width includes a space. The longest names are cut first, until the columns fit in `room`.
fn column_widths(names: [Text], cell_widths: [Int], room: Int) -> List<Int> {
  var longest = min(paint.widest(names), room)
  loop {
    widths = List.filled_by(names.size, j => {
      max(cell_widths[j], max(min(unicode.display_width(names[j]), longest), least_name_width)) + 1
    })

    if widths.sum() <= room or longest <= least_name_width { return widths }
    longest -= 1
  }
}

// Grows outward from `column` for as long as whole columns fit.
fn column_window(widths: [Int], column: Size, room: Int) -> paint.Window {
  var first = column, end = column + 1, used = widths[column]
  loop {
    before = used
    if end < widths.size and used + widths[end] <= room {
      used += widths[end]
      end += 1
    }

    if first > 0 and used + widths[first - 1] <= room {
      first -= 1
      used += widths[first]
    }

    if used == before { return paint.Window { first, end, count: widths.size } }
  }
}

// Arrows point to the parts that are out of sight.
fn scrolling_note(rows: paint.Window, columns: paint.Window) -> Text {
  var arrows = ""
  if columns.first > 0 { arrows.add("←") }
  if rows.first > 0 { arrows.add("↑") }
  if rows.end < rows.count { arrows.add("↓") }
  if columns.end < columns.count { arrows.add("→") }
  if arrows.is_empty() { "" } else { "more {arrows}" }
}
