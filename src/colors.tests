// A bar's color says what kind of money it is, wherever it's drawn.
import system { FakeDisk }
import extra/tui { Color, Run }
import ./app { Page }
import ./made_up { MadeUp, with_last_as_households }
import ./player { Player, open_sample, right, without_bars }
import ./region { Region }
import ./scenario { Scenario }
import ./table_file { parse }

with Fs, Disk, FileInfo, FileControl = FakeDisk.new()

// The colors of a bar's cells, each once, from left to right.
data Painted { solid: List<Color> = [], shaded: List<Color> = [] }

// A line of the screen. It has a bar, which may be empty, before each "│" and after the last.
data Line { text: Text, bars: List<Painted> }

fn read_line(runs: [Run]) -> Line {
  var bars: List<Painted> = [Painted {}]
  for run in runs {
    for char in run.text.chars {
      match char {
        '│' => bars.push(Painted {})
        '░' => _ = bars[bars.size - 1].shaded.push_unique(run.style.color)
        '▀'..='▟' => _ = bars[bars.size - 1].solid.push_unique(run.style.color)
        else => {}
      }
    }
  }

  Line { text: without_bars(runs.map(run => run.text).join("")), bars }
}

fn Player.lines(edit self) -> List<Line> { @frame().runs().map(runs => read_line(runs)) }

// The bar in this row of the Ripple page, or A's and B's on the Compare page.
fn Player.bars(edit self, name: Str) -> List<Painted> {
  lines = @lines()
  row = lines.first_where(line => line.text.starts_with("{name} ")) else panic("no row for {name}")
  if @app.page == :compare { copy row.bars[1..] } else { row.bars }
}

fn Player.colors(edit self, name: Str) -> List<Set<Color>> {
  @bars(name).map(bar => Set.of(bar.solid + bar.shaded))
}

const green = Set.of([Color.green])
const red = Set.of([Color.red])
const yellow = Set.of([Color.yellow])

test "the Compare page's bars have the Ripple page's colors" {
  var user = Player()
  expect user.colors("Sawmills") == [green]
  expect user.colors("Wages") == [yellow] and user.colors("Imports") == [yellow]

  _ = user.press("c")
  expect user.line("Imports") == "Imports 0.00 32.28 0.00 48.30 +16.02"
  expect user.colors("Sawmills") == [green, green] and user.colors("Wages") == [yellow, yellow]
  expect user.colors("Imports") == [yellow, yellow]
}

test "a fall in production is red, and a fall in imports is yellow" {
  var user = Player()
  _ = user.press("<<c")
  expect user.line("Imports") == "Imports 0.00 -32.28 0.00 48.30 +80.58"
  expect user.colors("Sawmills") == [red, green]
  expect user.colors("Imports") == [yellow, yellow]
}

test "imports are yellow with spending on, apart from what the round adds" {
  var user = Player()
  _ = user.press("hc")
  expect user.line("Imports") == "Imports 0.00 60.14 0.00 48.30 -11.84"
  expect user.colors("Imports") == [yellow, yellow]

  _ = user.press(right + right)
  growing = Set.of([Color.cyan, Color.yellow])
  expect user.colors("Imports") == [growing, growing]
}

const plain = "Plain,Mills\nMills,50\nImports,20\nTotal output,100"
const paid = "Paid,Mills\nMills,50\nWages,10\nImports,20\nTotal output,100"

test "the same imports have the same color, with or without a Wages row" {
  var user = Player.of_both(parse(plain), parse(paid))
  _ = user.press("c")
  expect user.line("Imports") == "Imports 0.00 40.00 0.00 40.00 0.00"
  mills = Painted { solid: [:cyan], shaded: [:green] }
  expect user.bars("Mills") == [mills, mills]
  expect user.colors("Imports") == [yellow, yellow]
}

test "imports stay yellow when a Wages row is added, and when that's undone" {
  var user = Player.of(parse(plain))
  for keys in ["c", "twc", "u"] {
    expect user.press(keys).contains("Wages │") == (keys == "twc")
    expect user.colors("Imports") == [yellow, yellow]
  }
}

test "imports are yellow when the rounds never die away" {
  var user = Player()
  _ = user.press("{open_sample(:runaway_gulch)}{right.repeat(10)}c")
  expect user.line("Imports") == "Imports 38.46 n/a 48.30 48.30 n/a"
  expect user.colors("Imports") == [yellow, yellow]
}

test "an ordinary industry called Wages has the colors of production" {
  var user = Player.of(
    parse("Vale,Wages,Mills\nWages,0,20\nMills,50,0\nImports,10,30\nTotal output,100,100")
  )
  _ = user.press(right)
  expect user.colors("Wages") == [green] and user.line("All local").ends_with(" 166.67")
  _ = user.press("<<c")
  expect user.colors("Wages") == [red, green]
}

data Setup { table: MadeUp, has_households: Bool, is_spending: Bool }
type Round = Int where 0 <= it <= 12

fn Setup.region(self) -> Region {
  table = @table.region(["Ale", "Bread", "Coal", "Dye", "Eggs"])
  if @has_households and table.size() > 1 { with_last_as_households(table) } else { table }
}

// The screen has room for every row, and for a bar beside the widest figures.
fn set_up(a: Setup, b: Setup, round: Round) -> Player {
  var user = Player.of_both(a.region(), b.region(), size: (100, 28))
  for setup in [a, b] {
    for i in 0..user.app.current.size() {
      user.app.select(i)
      user.app.change_demand(setup.table.dollars[i] - user.app.current.demand()[i])
    }

    if setup.is_spending { user.app.toggle_spending() }
    user.app.switch_scenario()
  }

  user.app.go_to_round(round)
  user
}

// This goes by the name that a student reads, and not by the row's place in the table.
fn color_of(name: Str, is_fall: Bool) -> Color {
  if name is "Wages" | "Imports" { :yellow } else if is_fall { :red } else { :green }
}

fn expect_row(bar: Painted, name: Str, scenario: Scenario) {
  seller = scenario.region.seller_names().find(name) else {
    expect bar == Painted {}
    return
  }

  figures = scenario.report.bars()[seller]
  color = color_of(name, figures.so_far.negative)
  if figures.so_far.is_zero() {
    expect bar.solid == []
  } else if figures.change.is_zero() {
    expect bar.solid == [color]
  } else if figures.change == figures.so_far {
    expect bar.solid == [:cyan]
  } else {
    // What was there before may be too short to have a cell of its own.
    if bar.solid != [:cyan] { expect bar.solid.filter(each => each != :cyan) == [color] }
  }

  total = figures.eventual?.total else figures.so_far
  expect bar.shaded == [] or bar.shaded == [color_of(name, total.negative)]
}

// A cause is a purchase from the seller that the heading names, and its figure ends its line.
fn expect_cause(line: Line, seller: Str) {
  is_fall = line.text.cut_last(' ').1 is some(figure) and figure.starts_with("-")
  expect line.bars == [Painted { solid: [color_of(seller, is_fall)] }]
}

// Looks at every line below the page's title, its heading with the legend, and its columns' titles.
fn expect_screen(edit user: Player) {
  lines = user.lines()
  var rest = lines[3..]
  if user.app.page is :ripple | :compare {
    last = rest.find_where(line => line.text.starts_with("Imports ")) else panic("it has a row")
    for line in rest[..last + 1] {
      name = line.text.cut(' ').0
      if user.app.page == :ripple {
        expect_row(line.bars[0], name, user.app.current)
      } else {
        for side, each in user.app.scenarios() { expect_row(line.bars[side + 1], name, each) }
      }
    }

    rest = rest[last + 1..]
  }

  var explained: Text? = none
  for line in rest {
    if line.text.cut_text("Why ").1 is some(title) { explained = copy title.cut(' ').0 }
    if line.bars.any(bar => bar != Painted {}) {
      expect_cause(line, explained else panic("no rule gives this bar's color: {line.text}"))
    }
  }
}

test "every bar on every page has the color of its kind of money" (
  a: Setup,
  b: Setup,
  round: Round,
  is_b_picked: Bool,
) {
  set_time_limit(120s)
  var user = set_up(a, b, round)
  if is_b_picked { user.app.switch_scenario() }
  for seller in 0..=user.app.current.sectors() {
    user.app.select(seller)
    expect_screen(edit user)
  }

  for page in Page.all {
    user.app.open_page(page)
    expect_screen(edit user)
  }
}
