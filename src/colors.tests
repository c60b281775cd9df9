// A bar's color says what kind of money it is, wherever it's drawn.
import system { FakeDisk }
import extra/term_ui as ui
import extra/tui { Color, Run }
import ./app { App }
import ./player { Player, down, right, without_bars }
import ./table_file { parse }

with Fs, Disk, FileInfo, FileControl = FakeDisk.new()

// The colors of a bar's cells, each once, from left to right.
data Painted { solid: List<Color> = [], shaded: List<Color> = [] }

// A line of the screen. It has a bar, which may be empty, before each "│" and after the last.
data Line { text: Text, bars: List<Painted> }

fn read_line(runs: [Run]) -> Line {
  var bars: List<Painted> = [Painted {}]
  for run in runs {
    for char in run.text.chars {
      match char {
        '│' => bars.push(Painted {})
        '░' => _ = bars[bars.size - 1].shaded.push_unique(run.style.color)
        '▀'..='▟' => _ = bars[bars.size - 1].solid.push_unique(run.style.color)
        else => {}
      }
    }
  }

  Line { text: without_bars(runs.map(run => run.text).join("")), bars }
}

fn Player.lines(edit self) -> List<Line> { @frame().runs().map(runs => read_line(runs)) }

// The bar in this row of the Ripple page, or A's and B's on the Compare page.
fn Player.bars(edit self, name: Str) -> List<Painted> {
  lines = @lines()
  row = lines.first_where(line => line.text.starts_with("{name} ")) else panic("no row for {name}")
  if @app.page == :compare { copy row.bars[1..] } else { row.bars }
}

fn Player.colors(edit self, name: Str) -> List<Set<Color>> {
  @bars(name).map(bar => Set.of(bar.solid + bar.shaded))
}

const green = Set.of([Color.green])
const red = Set.of([Color.red])
const yellow = Set.of([Color.yellow])

test "the Compare page's bars have the Ripple page's colors" {
  var user = Player()
  expect user.colors("Sawmills") == [green]
  expect user.colors("Wages") == [yellow] and user.colors("Imports") == [yellow]

  _ = user.press("c")
  expect user.line("Imports") == "Imports 0.00 32.28 0.00 48.30 +16.02"
  expect user.colors("Sawmills") == [green, green] and user.colors("Wages") == [yellow, yellow]
  expect user.colors("Imports") == [yellow, yellow]
}

test "a fall in production is red, and a fall in imports is yellow" {
  var user = Player()
  _ = user.press("<<c")
  expect user.line("Imports") == "Imports 0.00 -32.28 0.00 48.30 +80.58"
  expect user.colors("Sawmills") == [red, green]
  expect user.colors("Imports") == [yellow, yellow]
}

test "imports are yellow with spending on, apart from what the round adds" {
  var user = Player()
  _ = user.press("hc")
  expect user.line("Imports") == "Imports 0.00 60.14 0.00 48.30 -11.84"
  expect user.colors("Imports") == [yellow, yellow]

  _ = user.press(right + right)
  growing = Set.of([Color.cyan, Color.yellow])
  expect user.colors("Imports") == [growing, growing]
}

const plain = "Plain,Mills\nMills,50\nImports,20\nTotal output,100"
const paid = "Paid,Mills\nMills,50\nWages,10\nImports,20\nTotal output,100"

test "the same imports have the same color, with or without a Wages row" {
  var user = Player { app: App(parse(plain), parse(paid)), session: ui.Session.new((80, 24)) }
  _ = user.press("c")
  expect user.line("Imports") == "Imports 0.00 40.00 0.00 40.00 0.00"
  mills = Painted { solid: [:cyan], shaded: [:green] }
  expect user.bars("Mills") == [mills, mills]
  expect user.colors("Imports") == [yellow, yellow]
}

test "imports stay yellow when a Wages row is added, and when that's undone" {
  var user = Player.of(parse(plain))
  for keys in ["c", "twc", "u"] {
    expect user.press(keys).contains("Wages │") == (keys == "twc")
    expect user.colors("Imports") == [yellow, yellow]
  }
}

test "imports are yellow when the rounds never die away" {
  var user = Player()
  _ = user.press("o{down.repeat(4)}\r{right.repeat(10)}c")
  expect user.line("Imports") == "Imports 38.46 n/a 48.30 48.30 n/a"
  expect user.colors("Imports") == [yellow, yellow]
}
