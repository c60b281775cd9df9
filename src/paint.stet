// Styles, and the drawing that several panels share.
import big { Integer }
import unicode
import extra/term_ui as ui
import extra/tui { Frame, Run, Style }
import ./fraction { cents_text }

pub const plain = Style {}
pub const muted = Style { dim: true }
pub const strong = Style { bold: true }
pub const accent = Style { color: :cyan, bold: true }
pub const chosen = Style { reverse: true }
pub const payment = Style { color: :yellow }
pub const notice = Style { color: :yellow }
pub const warning = Style { color: :red, bold: true }

// A wider figure is written with an exponent.
pub const widest_figure = 10

// Stands for a figure that doesn't exist because the rounds never die away.
pub const withheld = "n/a"

pub fn figure(cents: Integer) -> Text { cents_text(cents, widest_figure) }

pub fn signed(cents: Integer) -> Text { cents_text(cents, widest_figure, shows_plus: true) }

pub fn widest(texts: [Text]) -> Int { texts.map(text => unicode.display_width(text)).max() else 0 }

// Cuts out a name's middle, since long names such as "Manufacture of …" often differ only at the
// end.
pub fn shorten(name: Str, width: Int) -> Text {
  if unicode.display_width(name) <= width or width < 5 { return unicode.truncate(name, width) }
  ending = unicode.truncate_start(name, (width + 1) / 2)
  unicode.truncate(name, width - unicode.display_width(ending), "") + ending
}

pub fn put_left(edit frame: Frame, x: Int, y: Int, width: Int, text: Str, style: Style) {
  if width > 0 {
    frame.put(x, y, unicode.pad_end(shorten(text, width), width), style)
  }
}

// Part of a figure would read as another number, so one that the frame's edge would cut is left
// out.
pub fn put_right(edit frame: Frame, x: Int, y: Int, width: Int, text: Str, style: Style) {
  end = x + width
  if text.is_empty() or (end <= frame.columns and end >= unicode.display_width(text)) {
    frame.put(x, y, unicode.pad_start(text, width), style)
  } else if x + 1 < frame.columns {
    frame.put(min(end, frame.columns) - 1, y, "…", style)
  }
}

// Room for these names and "All local" after the selection's mark, without crowding out the
// figures.
pub fn name_width(names: [Text], columns: Int) -> Int {
  widest(names).clamp(9, max(9, columns / 6)) + 2
}

// The mark shows the selection on a terminal that has no styles.
pub fn put_name(edit frame: Frame, y: Int, width: Int, name: Str, is_selected: Bool, style: Style) {
  if is_selected {
    put_left(edit frame, 0, y, width, "▸ {name}", chosen)
  } else {
    put_left(edit frame, 0, y, width, "  {name}", style)
  }
}

// A title on a line across the top of the frame. The note is left out if there's no room for it.
pub fn heading(edit frame: Frame, title: Str, note: Str = "") {
  frame.put(0, 0, "─".repeat(frame.columns), muted)
  if not title.is_empty() {
    frame.put(0, 0, unicode.truncate("{title} ", frame.columns), accent)
  }

  start = frame.columns - unicode.display_width(note) - 1
  if not note.is_empty() and start > unicode.display_width(title) + 1 {
    frame.put(start, 0, " {note}", muted)
  }
}

// The items from `first` up to `end` are on the screen.
pub data Window { first: Size, end: Size, count: Size }

// The part of a list that fits in `room` rows, with `selected` near its middle.
pub fn window(count: Size, selected: Size, room: Int) -> Window {
  claim result.first <= result.end <= count
  claim if selected < count and room > 0 { result.first <= selected < result.end }

  shown = room.clamp(0, count)
  first = (selected - shown / 2).clamp(0, count - shown)
  Window { first, end: first + shown, count }
}

// Says which part of a list is showing, unless it's all there.
pub fn Window.note(self) -> Text {
  if @end - @first == @count { "" } else { " ({@first + 1}-{@end} of {@count})" }
}

// The room that the note needs, however far the list is scrolled.
pub fn Window.widest_note(self) -> Int {
  Window { ..self, first: @count - (@end - @first), end: @count }.note().size
}

// A row of keys, each with what it does.
pub fn hints(keys: [(Str, Str)]) {
  var runs = List<Run>()
  for (key, action) in keys {
    runs.push(Run { text: key, style: accent })
    runs.push(Run { text: " {action}  ", style: muted })
  }

  ui.styled_text(runs, wraps: false)
}
