// Sessions on tables that have households.
import extra/term_ui as ui
import ./app { App }
import ./player { Player, down, right, up, without_bars }
import ./region { Region }
import ./table_file { parse }

const two_rivers_file = """
  Two Rivers,Farms,Factories,Households
  Farms,150,500,50
  Factories,200,100,400
  Wages,300,500,50
  Imports,50,300,200
  Total output,1000,2000,1000
  """

fn two_rivers() -> Region { parse(two_rivers_file) }

// The lines of the box that Enter opens.
fn causes(edit user: Player) -> List<Text> {
  screen = user.press("\r").replace("┃", " ")
  _ = user.press("\r")
  screen.lines().filter(line => line.contains("¢ =")).map(line => {
    words = without_bars(line).words().list().map(word => copy word)
    at = words.find("×") else panic("it shows the working")
    "{words[at - 2]} {words[at + 3]}"
  })
}

test "wages have a bar and causes, a round after the production that paid them" {
  var user = Player.of(two_rivers())
  _ = user.press("{right}{right}{down}{down}")
  expect user.line("Farms") == "Farms +100 +7.25 122.25 3.16 125.41 1.52"
  expect user.line("Factories").ends_with(" 1.45")
  expect user.line("All local") == "All local +100 +11.25 146.25 5.57 151.82"
  expect user.line("Wages") == "Wages +9.50 39.50 4.72 44.22"
  expect user.line("Imports") == "Imports +3.75 8.75 1.48 10.23"
  expect causes(edit user) == ["Factories +5.00", "Farms +4.50"]
}

test "wages take no demand" {
  var user = Player.of(two_rivers())
  before = user.app.current
  expect user.press("{down}{down}{each("+", "<", "0")}").contains("Wages aren't production")
  expect user.app.current == before
}

test "wages are compared only if both scenarios have them" {
  plain = Region("Plain", ["Farms"], [[0]], [1], [10])
  var user = Player { app: App(two_rivers(), plain), session: ui.Session.new((80, 24)) }
  expect user.press("c{right}{down}{down}").contains("▸ Wages")
  expect user.line("Wages") == "Wages 30.00 44.22 – – –"
  expect user.line("Imports") == "Imports 5.00 10.23 10.00 10.00 -0.23"
  expect user.press("s").contains("▸ Imports") and user.press("s").contains("▸ Imports")
  expect not user.press("sd").contains("Wages")
}

test "the rounds haven't settled while wages are still to come" {
  var user = Player.of(Region("T", ["Crafts"], [[0, 0], [5, 0]], [0, 0], [10, 100], true))
  expect not user.app.current.has_settled()
  _ = user.press(right)
  expect user.app.current.has_settled()
}

test "the table has Households last, and what's left after wages" {
  var user = Player.of(two_rivers())
  expect user.press("t").contains("\nFarms Factories Households\n")
  expect user.line("Wages") == "Wages 300 500 50"
  expect user.line("Profit") == "Profit, saving 300.00 600.00 300.00"
  expect user.line("Multiplier") == "Multiplier 1.52 1.45"
  for (keys, sentence) in [
    (down + down, "Farms pays $300 in wages to make $1000: 30.00¢ per $1."),
    (right + right, "Households pay $50 in wages out of $1000: 5.00¢ per $1."),
    (up + right, "Households buy $400 from Factories out of $1000: 40.00¢ per $1."),
    (down + down, "Households buy $200 from outside the region out of $1000: 20.00¢ per $1."),
    (down + down, "Households have an income of $1000"),
  ] {
    expect user.press(keys).contains(sentence)
  }
}

test "the households' cells are edited like any others" {
  var user = Player.of(two_rivers())
  _ = user.press("t{down}{down}+{right}7\r{right}-{up}iil{down}{down}+{down}2000\r")
  table = user.app.current.region
  expect table.purchases == [[150, 500, 50], [200, 100, 390], [310, 7, 40]]
  expect table.imports == [50, 300, 220] and table.outputs == [1000, 2000, 2000]
  _ = user.press("r{right}")
  expect user.line("Wages").starts_with("Wages +31.00 ")
}

test "edits that would treat households as an industry are refused" {
  (keys, message) = each(
    ("{down}{down}i", "Pick a purchase from a local industry first."),
    ("{down}{down}{right}{right}l", "Pick a purchase from a local industry first."),
    ("{right}{right}n", "they can't be renamed"),
    ("{right}{right}x", "they can't be removed"),
    ("nWAGES\r", `"WAGES" can't be an industry in a table that has`),
    ("ahouseholds\r", `"households" can't be an industry in a table that`),
  )

  var user = Player.of(two_rivers())
  before = user.app.current
  expect user.press("t{keys}").contains(message) and user.app.current == before
}

test "w adds a Wages row of zeros, as if read from a file, and it's an edit" {
  file = "T,A\nA,1\nImports,2\nTotal output,9"
  var user = Player.of(parse(file))
  before = user.press("t{down}")
  expect user.press("w").contains("▸ Imports ▸2 0")
  expect user.app.edited_tables() == [parse("{file}\nWages,0")]
  expect user.press("w").contains("already has a Wages row")
  expect user.press("{up}{right}").contains("▸ Wages 0 ▸0")
  expect user.press("u") == before and user.app.edited_tables().is_empty()
}

test "a table with an industry of either name can't be given households" {
  name = each("wages", "Households")
  var user = Player.of(parse("T,A\nA,1\nTotal output,9"))
  _ = user.press("ta{name}\r")
  before = user.app.current
  expect user.press("w").contains("\"{name}\" is an ordinary industry here")
  expect user.app.current == before
}
