// Plays the program without a terminal, for the tests of the screens.
import big { Integer }
import extra/term_ui as ui
import extra/tui { Frame }
import ./app { App }
import ./region { Region }
import ./report { Figures }
import ./samples { Sample }
import ./view

pub const up = "\x1b[A"
pub const down = "\x1b[B"
pub const right = "\x1b[C"
pub const left = "\x1b[D"
pub const home = "\x1b[H"
pub const page_up = "\x1b[5~"
pub const page_down = "\x1b[6~"
pub const escape = "\x1b"
pub const ctrl_c = "\x03"

// The Open box lists the samples, and then the working folder's files.
pub fn open_sample(sample: Sample) -> Text { "o{down.repeat(Int(sample))}\r" }

pub const open_first_file = "o{down.repeat(Sample.all.size)}\r"

const standard_size = (80, 24)

pub type Player { pub app: App, pub session: ui.Session }

pub fn Player.new(
  sample: Sample = :cedar_valley,
  other: Sample = :imported_lumber,
  size: (Int, Int) = standard_size,
) -> Player {
  Player.of_both(sample.region(), other.region(), size)
}

// Both scenarios start with this table.
pub fn Player.of(table: Region, size: (Int, Int) = standard_size) -> Player {
  Player.of_both(table, table, size)
}

pub fn Player.of_both(a: Region, b: Region, size: (Int, Int) = standard_size) -> Player {
  Player { app: App(a, b), session: ui.Session.new(size) }
}

pub fn Player.frame(edit self) -> Frame {
  @session.render((edit provider) => with ui.View = edit provider { view.show(edit @app) })
}

// Returns the screen after these keys, with each run of spaces as one.
pub fn Player.press(edit self, keys: Str) -> Text {
  @session.send_keys(keys)
  @frame().text().lines().map(line => line.words().list().join(" ")).join("\n")
}

// The line's words, leaving out any bar and the selection's mark.
pub fn without_bars(line: Str) -> Text {
  line.words().filter(word => not word.chars.all(char => char is '▀'..='▟' | '▸' | '│')).join(" ")
}

// The first line of the screen that starts with `start`.
pub fn Player.line(edit self, start: Str) -> Text {
  screen = @press("")
  lines = screen.lines().map(line => without_bars(line))
  lines.first_where(line => line.starts_with(start))
    else panic("no line starts with {start} in {screen}")
}

// Goes to the Ripple page, and returns its totals for production, wages and imports.
pub fn Player.totals(edit self) -> Text {
  _ = @press("r")
  ["All local", "Wages", "Imports"]
    .map(name => copy (@line(name).cut_last(' ').1 else ""))
    .join(" ")
}

// The three figures in each row of the Effects page.
pub fn Player.effects(edit self) -> List<Text> {
  ["Direct", "Indirect", "Induced", "Total"].map(name => @line(name).words().list()[1..4].join(" "))
}

// Each buyer and its purchase, from the box that Enter opens.
pub fn Player.causes(edit self) -> List<Text> {
  screen = @press("\r").replace("┃", " ")
  _ = @press("\r")
  screen.lines().filter(line => line.contains("¢ =")).map(line => {
    words = without_bars(line).words().list().map(word => copy word)
    at = words.find("×") else panic("it shows the working")
    "{words[at - 2]} {words[at + 3]}"
  })
}

// How many cells of the bar in `text` are solid, and how many it has with the shaded ones.
pub fn bar_cells(text: Str) -> (Int, Int) {
  all = text.char_list().count(char => char is '▀'..='▟')
  (all - text.count("░"), all)
}

// The same for a bar of these figures, where `longest` cents fill `room` cells.
pub fn plain_bar_cells(figures: Figures, longest: Int, room: Int) -> (Int, Int) {
  so_far = cents_in(figures.so_far)
  total = cents_in(figures.eventual?.total else figures.so_far)
  ((so_far * room).ceil_div(longest), (total * room).ceil_div(longest))
}

pub fn cents_in(figure: Integer) -> Int {
  figure.abs().to_int() else panic("it's of the usual size")
}
