import ./economy { Amount, Output }
import ./player { Player, bar_cells, down, escape, home, left, right, up, without_bars }
import ./region { Region }
import ./table_file { parse }
import ./tables { two_rivers, two_rivers_file }

test "new houses reach the sawmills in round 1, and the forest in round 2" {
  var user = Player()
  expect user.line("Construction").starts_with("Construction +100 +100.00 100.00 ")
  expect user.line("Sawmills").starts_with("Sawmills · 0.00 0.00 ")
  _ = user.press(right)
  expect user.line("Sawmills").starts_with("Sawmills · +28.00 28.00 ")
  expect user.line("Logging").starts_with("Logging · 0.00 0.00 ")
  expect user.line("Imports").starts_with("Imports +18.00 18.00 ")
  _ = user.press(right)
  expect user.line("Logging").starts_with("Logging · +11.84 11.84 ")
}

test "stepping back shows what was there before, and stops at round 0" {
  var user = Player()
  start = user.press("")
  second = user.press(right + right)
  expect user.press(right + left) == second
  expect user.press(left + left + left) == start
  expect user.press(right + right + home) == start
}

test "demand is raised, lowered and cleared for the selected industry" {
  var user = Player()
  _ = user.press("0{down}>+=-{down}<")
  expect user.app.current.ripple.demand == [0, 110, -100, 0, 0, 0]
  expect user.line("Logging").starts_with("Logging -100 -100.00 -100.00 ")
  expect user.line("All local").starts_with("All local +10 +10.00 10.00 ")
}

test "imports have no final demand" {
  var user = Player()
  expect user.press(down.repeat(9) + "+").contains("Imports aren't made here")
  expect user.app.current.ripple.demand == [100, 0, 0, 0, 0, 0]
  expect user.press(up.repeat(9)).contains("▸ Construction")
}

test "wages take no demand" {
  var user = Player.of(two_rivers())
  before = user.app.current
  expect user.press("{down}{down}{each("+", "<", "0")}").contains("Wages aren't production")
  expect user.app.current == before
}

test "Space plays until the ripple settles, and then plays it again" {
  var user = Player()
  _ = user.press(" ")
  for _ in 0..40 {
    user.session.advance(round_time)
    _ = user.frame()
  }

  expect not user.app.is_playing and 5 < user.app.round() < 40
  expect user.line("All local").contains(" 0.00 ")
  expect user.press(" ").contains("Round 0") and user.app.is_playing
}

test "rounds that never die away are explained, and have no multipliers or totals" {
  var user = Player(:runaway_gulch)
  screen = user.press(right + right).replace("\n", " ")
  expect screen.contains("never die away. Mines and Power form a loop")

  // $112.50 of mining and $100 of power take $112.50 of mining and $121.875 of power.
  expect screen.contains("takes $110.29 of those same goods")
  expect user.line("Mines") == "Mines · +13.50 13.50 n/a n/a n/a"
  expect user.line("All local").ends_with("n/a n/a") and user.line("Imports").ends_with("n/a n/a")
}

test "a rise and a fall can cancel exactly, leaving no bar at all" {
  table = Region("Seesaw", ["Left", "Right"], [[0, 1], [1, 0]], [0, 0], [1, 1])
  var user = Player.of(table)
  _ = user.press("{down}<{right}")
  expect user.line("Left") == "Left +100 -100.00 0.00 n/a n/a n/a"
}

fn numbers_in(screen: Str) -> List<Text> {
  words = screen.replace("▸", " ").words()
  words.filter(word => word.to_float() is not none).map(word => copy word)
}

test "a narrow screen never shows just part of a figure" {
  keys = "{">".repeat(11)}{down}{right}{right}{each("r", "c", "e", "t123456.789\r")}"
  var wide = Player(size: (200, 40)), narrow = Player(size: (80, 40))
  whole = numbers_in(wide.press(keys))
  _ = narrow.press(keys)
  for columns in 12..=80 {
    narrow.session.resize((columns, 40))
    expect numbers_in(narrow.press("")).filter(number => not whole.has(number)) == []
  }
}

test "a narrow screen never cuts Type II down to Type I" {
  var user = Player.of(two_rivers())
  _ = user.press("hdc")
  for columns in 1..=80 {
    user.session.resize((columns, 24))
    screen = user.press("")
    expect screen.count("Type I") == screen.count("Type II")
  }
}

test "every page gives the type, however long the title is" {
  var user = Player.of(parse("{"Long ".repeat(30)}{two_rivers_file}"))
  (page, count) = each(("r", 1), ("t", 1), ("e", 1), ("c", 3))
  off = user.press(page)
  expect off.count("Type I") == count and not off.contains("Type II")
  expect user.press("hd").count("Type II") == count
}

// Each industry buys a different amount from each, so no two have the same figures.
fn busy_region(output: Int) -> Region {
  size = 20
  purchases = List.filled_by(
    size,
    i => List.filled_by(size, j => Amount.units((7 * i + 3 * j + 1) * 1_000_000)),
  )
  outputs = List.filled(size, Output.units(output * 1_000_000))
  Region(
    "Busy",
    List.filled_by(size, i => "Trade{i}"),
    purchases,
    List<Amount>.filled(size, 5),
    outputs,
  )
}

// The causes are beside some of the rows, and start with a buyer's name or with "16 others".
fn without_causes(row: Str) -> Text {
  (start, sum) = row.cut_text(" others")
  copy (if sum is none { row.cut_text(" Trade").0 } else { start.cut_last(' ').0 })
}

fn industry_rows(screen: Str) -> List<Text> {
  rows = screen.lines().map(line => without_bars(line)).filter(line => line.starts_with("Trade"))
  rows.map(row => without_causes(row))
}

test "a scrolled page has the selected industry, and each row is as it is on a tall screen" {
  (page, lists) = each(("r", 2), ("c", 2), ("t", 1), ("e", 1))
  keys = "{right}{right}{page}{down.repeat(each(0, 9, 19))}"
  (a, b) = (busy_region(3000), busy_region(4000))
  var tall = Player.of_both(a, b, size: (300, 80)), short = Player.of_both(a, b, size: (300, 20))
  whole = industry_rows(tall.press(keys))
  screen = short.press(keys)
  rows = industry_rows(screen)
  expect 7 <= rows.size < whole.size
  expect rows.filter(row => not whole.has(row)) == []
  expect screen.count("▸ Trade{keys.count(down)} ") == lists
}

// Presses Space, and returns the round that playing stops in, or the 60th.
fn last_round_played(edit user: Player) -> Size {
  _ = user.press(" ")
  for _ in 0..60 {
    user.session.advance(round_time)
    _ = user.frame()
  }

  user.app.round()
}

test "playing stops in the first round that has nothing to come on the page" {
  // After round n, halves of $100 have 100 / 2^n to come, and tenths have 100 / (9 * 10^n).
  tenths = Region("Tenths", ["Mills"], [[1]], [0], [10])
  halves = Region("Halves", ["Mills"], [[1]], [0], [2])
  (keys, round) = each(("", 4), ("<<", 4), ("s", 15), ("c", 15))
  var user = Player.of_both(tenths, halves)
  _ = user.press(keys)
  expect last_round_played(edit user) == round
}

test "playing goes on if the rounds never die away" {
  var user = Player(:runaway_gulch)
  expect last_round_played(edit user) == 60 and user.app.is_playing
}

test "playing goes on into the Compare page, and stops for the Table page or a box" {
  var user = Player()
  expect user.press(" c").contains("Space pause") and user.app.is_playing
  expect user.press("tr").contains("Space play") and not user.app.is_playing
  _ = user.press(" ?")
  expect user.press(escape).contains("Space play") and not user.app.is_playing
}

test "the rounds haven't settled while wages are still to come" {
  var user = Player.of(Region("T", ["Crafts"], [[0, 0], [5, 0]], [0, 0], [10, 100], true))
  expect not user.app.current.has_settled()
  _ = user.press(right)
  expect user.app.current.has_settled()
}

test "the Compare page's count of industries isn't cut short" {
  table = busy_region(3000)
  var user = Player.of(table)
  expect user.press("c{down.repeat(10)}").contains(" of 20)")
}

type NameLength = Int where 1 <= it <= 70
type Columns = Int where 80 <= it <= 130
type Selected = Int where 0 <= it <= 20

fn is_cut_number(word: Str) -> Bool {
  word.ends_with("…") and word.chars.any(char => char is '0'..='9' | '+' | '-')
}

test "on a standard screen, no name cuts a number in a heading or hides it" (
  length: NameLength,
  columns: Columns,
  selected: Selected,
) {
  set_time_limit(120s)
  var table = busy_region(3000)
  for i in 0..table.size() { table.rename(i, "{Char(u8(65 + i))}".repeat(length)) }
  var user = Player.of(table, size: (columns, 24))
  ripple = user.press("{">".repeat(9)}{down.repeat(selected)}{right}")
  change = paint.signed(user.app.current.seller_figures(selected).change)
  expect ripple.lines().any(line => line.cut_text("Why ").1 is some(rest) and rest.contains(change))

  for screen in [ripple, user.press("t"), user.press("c")] {
    expect screen.words().filter(word => is_cut_number(word)) == []
    expect screen.count("(") == screen.count(" of 20)")
  }

  expect user.press("\r").contains(" {change} in round 1 ")
}

test "all of Cedar Valley's bars show on a standard screen, even above a long verdict" {
  var user = Player()
  setup = each("", "h", "ht{right.repeat(6)}9999\r")
  screen = user.press("{setup}r{right.repeat(3)}{each("r", "c")}")
  for name in user.app.current.region.seller_names() {
    expect screen.lines()[..12]
      .any(line => without_bars(line).starts_with(name) and bar_cells(line).0 > 0)
  }
}
