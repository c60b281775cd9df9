// What the Table page's keys do to the table.
import ./player { Player, down, escape, left, right, up }
import ./samples { Sample }
import ./table_file { parse }
import ./tables { two_rivers }

test "an edit changes the round that's showing, and undo takes it back" {
  var user = Player()
  before = user.press(right)
  _ = user.press("t{down}200.5\r+r")
  expect user.line("Sawmills").starts_with("Sawmills · +51.13 ")
  expect user.press("uu") == before
  expect user.press("u").contains("nothing to undo")
}

test "typing -5 lowers the cell and then enters 5, as two edits" {
  var user = Player()
  for (keys, amount, multiplier) in [
    ("t{down}-5\r", "5", "1.35"),
    ("u", "108", "1.93"),
    ("u", "112", "1.96"),
  ] {
    _ = user.press(keys)
    expect user.line("Sawmills").starts_with("Sawmills ▸{amount} ")
    expect user.line("Multiplier").starts_with("Multiplier {multiplier} ")
  }

  expect user.app.edited_tables().is_empty()
}

test "more imports alone change no local figure" {
  var user = Player()
  _ = user.press(right + right)
  before = user.app.current.report
  _ = user.press("t{down.repeat(7)}99999\r")
  after = user.app.current.report
  expect after.industries == before.industries and after.local == before.local
  expect after.imports != before.imports
}

test "importing boards instead of buying them locally lowers the multiplier" {
  var user = Player()
  _ = user.press("t{down}{"i".repeat(23)}")
  expect user.app.current.region.purchases == Sample.imported_lumber.region().purchases
  expect user.app.current.region.imports == Sample.imported_lumber.region().imports
  expect user.line("Multiplier").starts_with("Multiplier 1.44 ")
}

test "multipliers go when an edit reaches the edge, and come back when it's left" {
  var user = Player(:gull_island)
  screen = user.press("t300\r").replace("\n", " ")
  expect screen.contains("never die away. Hotels uses up $100.00 of its own output for each $100")
  expect user.line("Multiplier") == "Multiplier n/a n/a n/a n/a"
  expect user.press("-").contains("The rounds die away.")
}

test "industries are added, renamed and removed, and keep their demand" {
  var user = Player(:gull_island)
  expect user.press("{down}+taimports\r").contains(`"imports" is a row of its own`)
  _ = user.press(escape)
  expect user.press("aFISHING\r").contains("two industries are called")
  _ = user.press(escape)
  _ = user.press("aBars\rnCafés\r{left.repeat(4)}x")
  expect user.app.current.region.names == ["Restaurants", "Fishing", "Ferries", "Cafés"]
  expect user.app.current.ripple.demand == [10, 0, 0, 0]
  expect user.press("xxxx").contains("at least one industry")
}

test "removing an industry leaves the selection on the one that was picked" {
  var user = Player()
  _ = user.press("{down}txr+")
  expect user.line("Sawmills").starts_with("Sawmills +10 ")
}

test "removing an industry, and undoing that, keep the round and household spending" {
  var user = Player()
  removed = user.press("{down}>{down}+{right}{right}ht{right}x")
  expect removed.ends_with("\nRemoved Sawmills. What it sold is now imported. Press u to undo.")
  for (key, figures) in [
    ("r", "+110 +23.81 159.81 33.40 193.21"),
    ("u", "+210 +82.92 418.92 137.59 556.51"),
  ] {
    screen = user.press(key)
    expect screen.contains("Round 2") and screen.contains("Type II")
    expect user.line("All local") == "All local {figures}"
  }
}

test "an edit that's refused says why, and leaves the table as it was" {
  (setup, keys, message) = each(
    (down.repeat(8), "+", "Type a number to change total output."),
    (down.repeat(7), "l", "Pick a purchase from a local industry first."),
    ("999999999999\r", "+", "An amount must be under a trillion."),
    ("{down}999999999999\r", "l", "An amount must be under a trillion."),
    ("{down}999999999999\r{right}", "x", "An amount must be under a trillion."),
    ("", "nImports\r", `"Imports" is a row of its own`),
    ("", "nLOGGING\r", `two industries are called "LOGGING"`),
  )

  var user = Player()
  _ = user.press("t{setup}")
  before = user.app.current
  expect user.press(keys).contains(message) and user.app.current == before
}

test "the households' cells are edited like any others" {
  var user = Player.of(two_rivers())
  _ = user.press("t{down}{down}+{right}7\r{right}-{up}iil{down}{down}+{down}2000\r")
  table = user.app.current.region
  expect table.purchases == [[150, 500, 50], [200, 100, 390], [310, 7, 40]]
  expect table.imports == [50, 300, 220] and table.outputs == [1000, 2000, 2000]
  _ = user.press("r{right}")
  expect user.line("Wages").starts_with("Wages +31.00 ")
}

test "edits that would treat households as an industry are refused" {
  (keys, message) = each(
    ("{down}{down}i", "Pick a purchase from a local industry first."),
    ("{down}{down}{right}{right}l", "Pick a purchase from a local industry first."),
    ("{right}{right}n", "they can't be renamed"),
    ("{right}{right}x", "they can't be removed"),
    ("nWAGES\r", `"WAGES" can't be an industry in a table that has`),
    ("ahouseholds\r", `"households" can't be an industry in a table that`),
  )

  var user = Player.of(two_rivers())
  before = user.app.current
  expect user.press("t{keys}").contains(message) and user.app.current == before
}

test "w adds a Wages row of zeros, as if read from a file, and it's an edit" {
  file = "T,A\nA,1\nImports,2\nTotal output,9"
  var user = Player.of(parse(file))
  before = user.press("t{down}")
  expect user.press("w").contains("▸ Imports ▸2 0")
  expect user.app.edited_tables() == [parse("{file}\nWages,0")]
  expect user.press("w").contains("already has a Wages row")
  expect user.press("{up}{right}").contains("▸ Wages 0 ▸0")
  expect user.press("u") == before and user.app.edited_tables().is_empty()
}

test "a table with an industry of either name can't be given households" {
  name = each("wages", "Households")
  var user = Player.of(parse("T,A\nA,1\nTotal output,9"))
  _ = user.press("ta{name}\r")
  before = user.app.current
  expect user.press("w").contains("\"{name}\" is an ordinary industry here")
  expect user.app.current == before
}
