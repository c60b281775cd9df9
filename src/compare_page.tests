import ./economy { Amount }
import ./made_up { MadeUp, idle_region }
import ./player {
  Player, bar_cells, cents_in, down, page_down, page_up, plain_bar_cells, right, up, without_bars,
}
import ./region { Region }
import ./table_file { parse }
import ./tables { two_rivers }

test "the same demand makes less where the lumber is imported" {
  var user = Player()
  screen = user.press("c{right}")
  expect screen.contains("A: Cedar Valley") and screen.contains("B: Imported lumber")
  expect user.line("Sawmills") == "Sawmills 28.00 31.41 5.00 5.62 -25.79"
  expect screen.contains("Construction │ +100 0.00 1.96 │ +100 0.00 1.44 -0.52")
  expect screen.contains("B makes $51.97 less than A locally")
}

test "a change goes to the scenario that's picked, and undo finds it again" {
  var user = Player()
  _ = user.press("c{down}s+s")
  expect user.app.scenarios()[0].ripple.demand == [100, 0, 0, 0, 0, 0]
  expect user.app.scenarios()[1].ripple.demand == [100, 10, 0, 0, 0, 0]
  _ = user.press("u")
  expect user.app.side == 1 and user.app.current.ripple.demand == [100, 0, 0, 0, 0, 0]
}

test "a duplicate is the same until it's changed, and can be undone" {
  var user = Player()
  expect user.press("cd").contains("B makes as much as A")
  expect user.press(">").contains("B makes $195.58 more than A")
  expect user.press("uu").contains("B: Imported lumber")
}

test "an industry that only one side has isn't compared" {
  var user = Player(other: :gull_island, size: (80, 40))
  _ = user.press("c")
  expect user.line("Sawmills") == "Sawmills 0.00 31.41 – – –"
  expect user.line("Hotels").starts_with("Hotels – – 100.00 ")
}

test "wages are compared only if both scenarios have them" {
  plain = Region("Plain", ["Farms"], [[0]], [1], [10])
  var user = Player.of_both(two_rivers(), plain)
  expect user.press("c{right}{down}{down}").contains("▸ Wages")
  expect user.line("Wages") == "Wages 30.00 44.22 – – –"
  expect user.line("Imports") == "Imports 5.00 10.23 10.00 10.00 -0.23"
  expect user.press("s").contains("▸ Imports") and user.press("s").contains("▸ Imports")
  expect not user.press("sd").contains("Wages")
}

test "an endless side has no totals, no multipliers and no differences" {
  var user = Player(:runaway_gulch, other: :runaway_gulch)
  screen = user.press("dt{down}{right}{right}10\rc")
  expect screen.contains("A: The rounds never die away") and not screen.contains("B: The rounds")
  expect user.line("Saloons").starts_with("Saloons 100.00 n/a 100.00 100.")
  expect user.line("All local").ends_with(" n/a")
  expect screen.contains("Saloons │ +100 +100.00 n/a │ +100 +100.00 1.")
}

test "a wide figure doesn't cover the last digit of the demand beside it" {
  var user = Player()
  screen = user.press("c{">".repeat(9)}")
  expect screen.contains("Construction │ +1000 +1000.00 1.96 │ +100 +100.00 1.44 -0.52")
  expect screen.contains("Industry │ Demand Round Mult. │ Demand Round Mult. B − A")
}

// B lists its industries in another order and another case, and may lack some of A's.
const a_names: List<Text> = ["Ale", "Bread", "Coal", "Dye", "Eggs"]
const b_names: List<Text> = ["COAL", "ale", "Flax", "Eggs", "Bread"]

type Round = Int where 0 <= it <= 12
type Columns = Int where 80 <= it <= 130

// One side's cells in a row, and the cents that are compared.
data Half { text: Text, cents: Integer? }

fn production_half(figures: Figures) -> Half {
  total = figures.eventual?.total
  Half {
    text: "{figure(figures.so_far)} {total.map(cents => figure(cents)) else "n/a"}",
    cents: total,
  }
}

fn drivers_half(scenario: Scenario, i: Size) -> Half {
  demand = scenario.ripple.demand[i]
  asked = if demand == 0 { "·" } else if demand > 0 { "+{demand}" } else { "{demand}" }
  change = signed(scenario.report.industries[i].change)
  multiplier = scenario.multiplier(i)?.cents()
  Half {
    text: "{asked} {change} {multiplier.map(cents => figure(cents)) else "n/a"}",
    cents: multiplier,
  }
}

fn plain_line(name: Str, a: Half?, b: Half?, blank: Str) -> Text {
  more = match (a, b) {
    (some(Half { cents: some(x), .. }), some(Half { cents: some(y), .. })) => signed(y.sub(x))
    (some(_), some(_)) => "n/a"
    else => "–"
  }

  "{name} {a.map(half => half.text) else blank} {b.map(half => half.text) else blank} {more}"
}

// The lines of both blocks that have figures, from the reports, which are proved.
fn plain_lines(a: Scenario, b: Scenario) -> List<Text> {
  only_in_b =
    b.region.names.filter(name => not a.region.names.any(each => each.equals_no_case_ascii(name)))
  var production = List<Text>(), drivers = List<Text>()
  for name in a.region.names + only_in_b {
    in_a = a.region.names.find_where(each => each.equals_no_case_ascii(name))
    in_b = b.region.names.find_where(each => each.equals_no_case_ascii(name))
    made_in_a = in_a.map(i => production_half(a.report.industries[i]))
    made_in_b = in_b.map(i => production_half(b.report.industries[i]))
    production.push(plain_line(name, made_in_a, made_in_b, "– –"))
    drivers.push(
      plain_line(
        name,
        in_a.map(i => drivers_half(a, i)),
        in_b.map(i => drivers_half(b, i)),
        "– – –",
      )
    )
  }

  local =
    plain_line("All local", production_half(a.report.local), production_half(b.report.local), "")
  imports =
    plain_line("Imports", production_half(a.report.imports), production_half(b.report.imports), "")
  production + [local, imports] + drivers
}

const demands_differ = "A and B have different changes in demand."

// The industries whose demand has changed, and by how much.
fn changes_in_demand(scenario: Scenario) -> Map<Text, Int> {
  var changes = Map<Text, Int>()
  for i, dollars in scenario.demand() {
    if dollars != 0 { changes[scenario.region.names[i].lower_ascii()] = dollars }
  }

  changes
}

fn plain_summary(a: Scenario, b: Scenario) -> Text? {
  more = (try b.report.local.eventual).total.sub((try a.report.local.eventual).total)
  amount = match more.sign() {
    0 => "as much as"
    1 => "${figure(more)} more than"
    else => "${figure(more.neg())} less than"
  }

  caveat = if changes_in_demand(a) == changes_in_demand(b) { "" } else { " {demands_differ}" }
  "The rounds die away in both. In the end, B makes {amount} A locally.{caveat}"
}

fn expect_plain_page(a: Scenario, b: Scenario, columns: Int, side: Size) {
  var session = ui.Session.new((columns, 40))
  frame = session.render((edit provider) => with ui.View = edit provider { show([a, b], side, 0) })

  lines = frame.text().lines().map(line => without_bars(line))
  labels = a_names + b_names + ["All local", "Imports"]
  rows = lines.filter(
    line => labels.any(label => line.starts_with("{label} ")) and not line.contains(" of ")
  )
  expect rows == plain_lines(a, b)

  // The summary is last, and may be wrapped.
  start = lines.find_where(line => line.contains("in both"))
  expect start.map(at => lines[at..].filter(line => not line.is_empty()).join(" "))
    == plain_summary(a, b)
  expect lines.any(line => line.starts_with("A: The rounds never")) == a.is_endless()
  expect lines.any(line => line.starts_with("B: The rounds never")) == b.is_endless()
}

test "every figure and difference belongs to its own industry and side" (
  first: MadeUp,
  second: MadeUp,
  round: Round,
  columns: Columns,
  is_b_picked: Bool,
) {
  a = Scenario(first.region(a_names), first.demand(), round)
  b = Scenario(second.region(b_names), second.demand(), round)
  expect_plain_page(a, b, columns, if is_b_picked { 1 } else { 0 })
}

// Drawn demands are hardly ever the same, so this tries every mix of a few.
test "the summary is silent about demand just if each industry has the same change on both sides" {
  (first, second) = (idle_region(["Ale", "Bread", "Coal"]), idle_region(["COAL", "ale", "Flax"]))
  a = Scenario(first, [each(0, 10, -10), each(0, 10), each(0, 10)], 0)
  b = Scenario(second, [each(0, 10), each(0, 10), each(0, -10)], 0)
  expect_plain_page(a, b, 80, 0)
}

test "figures of every width are whole on a standard screen" {
  zeros = each(0..12)
  bought = Amount.units(10.pow(zeros) * 1_000_000)
  a = Scenario(Region("A", ["Ale", "Bread"], [[0, 0], [bought, 0]], [1, 1], [1, 1]), [-9990, 10], 1)
  b = Scenario(
    Region("B", ["Bread", "ale"], [[0, 1], [0, 0]], [bought, 0], [1, 2]),
    [99_990, 10],
    1,
  )
  expect_plain_page(a, b, 80, 0)
  expect_plain_page(b, a, 80, 0)
}

test "both sides' bars are drawn on one scale, which the longer side fills" {
  var user = Player()
  screen = user.press("c{right}{each(">", "s>")}")
  rows = screen.lines()[3..12].filter(line => not line.contains("All local"))
  var bars = List<(Int, Int)>(), sellers = List<Figures>()
  for side, scenario in user.app.scenarios() {
    bars.append(rows.map(row => bar_cells(row.split_text("│").get(side + 1) else "")))
    sellers.append(scenario.report.bars())
  }

  totals = sellers.map(figures => cents_in(figures.eventual?.total else panic("it dies away")))
  room = 11  // What each side has between its two figures, on 80 columns.
  expect bars == sellers.map(figures => plain_bar_cells(figures, totals.max() else 0, room))
}

test "the selection is in the picked scenario, and stays with its industry" {
  var user = Player.of_both(idle_region(["Ale", "Bread", "Coal"]), idle_region(["COAL", "ale"]))
  expect user.press("c{down}{down}s+").contains("▸ Coal │ · 0.00 1.00 │ +10 +10.00 1.00 0.00")
  expect user.press(up).contains("▸ Ale") and user.press(down + down).contains("▸ Imports")
  expect user.press("s").contains("▸ Imports")
}

test "duplicating keeps the selection and the cursor, whatever the other scenario had" {
  var user = Player(other: :gull_island)
  _ = user.press("t{down.repeat(7)}{right.repeat(5)}r{down.repeat(each(1, 6, 7))}")
  (selected, cursor) = (user.app.selected, user.app.cursor)
  _ = user.press("d")
  expect user.app.side == 1 and user.app.selected == selected and user.app.cursor == cursor
}

// The name in the first row that has the selection's mark.
fn marked(screen: Str) -> Text {
  row = screen.lines().first_where(line => line.starts_with("▸ ")) else panic("no mark in {screen}")
  copy row.trim_prefix("▸ ").cut_text(" │").0
}

test "the arrows reach an industry that only B has, in its place below A's" {
  var user = Player()
  expect marked(user.press("txcs")) == "Sawmills" and marked(user.press(up)) == "Sawmills"
  for name in ["Logging", "Transport", "Energy", "Services", "Construction"] {
    expect marked(user.press(down)) == name
  }

  expect user.press("+").contains("▸ Construction │ – – – │ +110 ")
  expect user.line("All local").contains(" 110.00 157.97 ")
  expect marked(user.press(down)) == "Wages" and marked(user.press(down)) == "Imports"

  expect marked(user.press("s{up}{up}")) == "Services" and marked(user.press(down)) == "Wages"
}

fn same_table_in_two_orders() -> Player {
  a = parse(
    "P,Farms,Mills,Shops\nFarms,10,20,5\nMills,30,0,10\nShops,5,10,20\nTotal output,100,100,100"
  )
  b = parse(
    "Q,Shops,Mills,Farms\nShops,20,10,5\nMills,10,0,30\nFarms,5,20,10\nTotal output,100,100,100"
  )
  Player.of_both(a, b)
}

test "the arrows follow the rows when B's industries are in another order" {
  var user = same_table_in_two_orders()
  expect marked(user.press("cs")) == "Farms" and marked(user.press(up)) == "Farms"
  for name in ["Mills", "Shops", "Imports"] { expect marked(user.press(down)) == name }
  for name in ["Shops", "Mills", "Farms"] { expect marked(user.press(up)) == name }
}

// Some of 16 industries, in the order of their ranks.
data Listing { ranks: [u8; 16], size: u8, has_households: Bool }

fn Listing.region(self) -> Region {
  order = List.filled_by(16, i => i).sorted_by(i => @ranks[i])
  var table = idle_region(order[..16 - @size % 16].map(i => "Trade{i}"))
  if @has_households { table.add_households() }
  table
}

// The names in the top block, from the top down, that have a bar on this side.
fn rows_with_bars(screen: Str, side: Size) -> List<Text> {
  var names = List<Text>()
  for line in screen.lines()[3..] {
    cells = line.trim_prefix("▸ ").split_text("│").map(cell => copy cell.trim())
    if cells[0] != "All local" and not cells[side + 1].starts_with("–") { names.push(cells[0]) }
    if cells[0] == "Imports" { break }
  }

  names
}

test "each key moves the mark through the picked scenario's rows, as the screen has them" (
  a: Listing,
  b: Listing,
  is_b_picked: Bool,
  choices: [u8; 8],
) {
  set_time_limit(120s)
  var user = Player.of_both(a.region(), b.region(), size: (80, 50))
  var screen = user.press(if is_b_picked { "cs" } else { "c" })
  rows = rows_with_bars(screen, user.app.side)
  moves: List<(Text, Int)> = [(down, 1), (page_down, 10), (up, -1), (page_up, -10)]
  for choice in choices {
    (key, by) = moves[choice % moves.size]
    at = rows.find(marked(screen)) else panic("the mark is on a bar")
    screen = user.press(key)
    expect marked(screen) == rows[(at + by).clamp(0, rows.size - 1)]
    expect marked(screen) == user.app.current.seller_name(user.app.selected)
  }
}

test "the summary says when the changes in demand differ, and every row still shows" {
  var user = Player()
  screen = user.press("0{down}>c")
  expect screen.contains("B makes $79.11 less than A locally.\n{demands_differ}\n")
  for name in user.app.current.region.names { expect screen.count("{name} │") == 2 }
  for name in ["All local", "Wages", "Imports"] { expect screen.contains("{name} │") }

  same = user.press("s>{up}0")
  expect same.contains("B makes $2.44 less than A") and not same.contains(demands_differ)
}

test "the same demand in another order isn't a different one" {
  var user = same_table_in_two_orders()
  screen = user.press("cs")
  expect screen.contains("B makes as much as A") and not screen.contains(demands_differ)
}
