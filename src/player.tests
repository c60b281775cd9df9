// Plays the program without a terminal, for the tests of the screens.
import extra/term_ui as ui
import extra/tui { Frame }
import ./app { App }
import ./samples { Sample }
import ./view

pub const up = "\x1b[A"
pub const down = "\x1b[B"
pub const right = "\x1b[C"
pub const left = "\x1b[D"
pub const home = "\x1b[H"
pub const escape = "\x1b"

pub type Player { pub app: App, pub session: ui.Session }

pub fn Player.new(
  sample: Sample = :cedar_valley,
  other: Sample = :imported_lumber,
  size: (Int, Int) = (80, 24),
) -> Player {
  Player { app: App(sample.region(), other.region()), session: ui.Session.new(size) }
}

pub fn Player.frame(edit self) -> Frame {
  @session.render((edit provider) => with ui.View = edit provider { view.show(edit @app) })
}

// Returns the screen after these keys, with each run of spaces as one.
pub fn Player.press(edit self, keys: Str) -> Text {
  @session.send_keys(keys)
  @frame().text().lines().map(line => line.words().list().join(" ")).join("\n")
}

// The line's words, leaving out any bar and the selection's mark.
pub fn without_bars(line: Str) -> Text {
  line.words().filter(word => not word.chars.all(char => char is '▀'..='▟' | '▸' | '│')).join(" ")
}

// The first line of the screen that starts with `start`.
pub fn Player.line(edit self, start: Str) -> Text {
  screen = @press("")
  lines = screen.lines().map(line => without_bars(line))
  lines.first_where(line => line.starts_with(start))
    else panic("no line starts with {start} in {screen}")
}
