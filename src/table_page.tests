import ./player { Player, down, escape, right }
import ./samples { Sample }

test "the table shows amounts, what's left, and multipliers" {
  var user = Player()
  expect user.press("t{down}").contains("Construction buys $112 from Sawmills to make $400: 28.00¢")
  expect user.line("Sawmills") == "Sawmills ▸112 16 0 0 2 0 0"
  expect user.line("Wages") == "Wages 96 28 42 39 15 240 6"
  expect user.line("Left") == "Left over 32.00 12.00 18.00 15.00 20.00 120.00 84.00"
  expect user.line("Multiplier") == "Multiplier 1.96 2.23 1.65 1.65 1.67 1.43"
}

test "without households, what's left is wages and profit" {
  var user = Player.of(region.Region("T", ["Mills"], [[1]], [2], [10]))
  expect not user.press("t").contains("Households")
  expect user.line("Wages") == "Wages, profit 7.00"
}

test "an edit changes the round that's showing, and undo takes it back" {
  var user = Player()
  before = user.press(right)
  _ = user.press("t{down}200.5\r+r")
  expect user.line("Sawmills").starts_with("Sawmills · +51.13 ")
  expect user.press("uu") == before
  expect user.press("u").contains("nothing to undo")
}

test "a bad amount stays in its box, and the table is left alone" {
  var user = Player()
  expect user.press("t1.2.3q\r").contains("Type a number from 0") and not user.session.has_quit()
  _ = user.press(escape)
  expect user.press("{down.repeat(8)}0\r").contains("Total output must be above 0.")
  expect user.app.current.region.value == Sample.cedar_valley.region()
}

test "more imports alone change no local figure" {
  var user = Player()
  _ = user.press(right + right)
  before = user.app.current.report
  _ = user.press("t{down.repeat(7)}99999\r")
  after = user.app.current.report
  expect after.industries == before.industries and after.local == before.local
  expect after.imports != before.imports
}

test "importing boards instead of buying them locally lowers the multiplier" {
  var user = Player()
  _ = user.press("t{down}{"i".repeat(23)}")
  expect user.app.current.region.purchases == Sample.imported_lumber.region().purchases
  expect user.app.current.region.imports == Sample.imported_lumber.region().imports
  expect user.line("Multiplier").starts_with("Multiplier 1.44 ")
}

test "multipliers go when an edit reaches the edge, and come back when it's left" {
  var user = Player(:gull_island)
  screen = user.press("t300\r").replace("\n", " ")
  expect screen.contains("never die away. Hotels uses up $100.00 of its own output for each $100")
  expect user.line("Multiplier") == "Multiplier n/a n/a n/a n/a"
  expect user.press("-").contains("The rounds die away.")
}

test "industries are added, renamed and removed, and keep their demand" {
  var user = Player(:gull_island)
  expect user.press("{down}+taimports\r").contains(`"imports" is a row of its own`)
  _ = user.press(escape)
  expect user.press("aFISHING\r").contains("two industries are called")
  _ = user.press(escape)
  _ = user.press("aBars\rnCafés\r{player.left.repeat(4)}x")
  expect user.app.current.region.names == ["Restaurants", "Fishing", "Ferries", "Cafés"]
  expect user.app.current.ripple.demand == [10, 0, 0, 0]
  expect user.press("xxxx").contains("at least one industry")
}

test "the lines under the table are about the cursor's column" {
  var user = Player()
  screen = user.press("t{right}{down}{down}")
  expect screen.contains("Sawmills buys $84 from Logging to make $200: 42.00¢ per $1.")
  expect screen.contains("$1 of demand for Sawmills makes $2.23 locally")
  expect user.press(down.repeat(5))
    .contains("Sawmills buys $16 from outside the region to make $200: 8.00¢")
  expect user.press(down).contains("Sawmills makes $200 with the purchases in its column.")
}

test "an edit that's refused says why, and leaves the table as it was" {
  (setup, keys, message) = each(
    (down.repeat(8), "+", "Type a number to change total output."),
    (down.repeat(7), "l", "Pick a purchase from a local industry first."),
    ("999999999999\r", "+", "An amount must be under a trillion."),
    ("{down}999999999999\r", "l", "An amount must be under a trillion."),
    ("{down}999999999999\r{right}", "x", "An amount must be under a trillion."),
    ("", "nImports\r", `"Imports" is a row of its own`),
    ("", "nLOGGING\r", `two industries are called "LOGGING"`),
  )

  var user = Player()
  _ = user.press("t{setup}")
  before = user.app.current
  expect user.press(keys).contains(message) and user.app.current == before
}

test "removing an industry leaves the selection on the one that was picked" {
  var user = Player()
  _ = user.press("{down}txr+")
  expect user.line("Sawmills").starts_with("Sawmills +10 ")
}

test "an amount can be typed as a textbook prints it" {
  (keys, amount) = each(
    ("1,250.50", "1250.5"),
    ("$1,250.50", "1250.5"),
    ("$-", "0"),
    ("\r-", "0"),
    ("–", "0"),
    ("—", "0"),
  )

  var user = Player()
  _ = user.press("t{down}{keys}\r")
  expect user.line("Sawmills") == "Sawmills ▸{amount} 16 0 0 2 0 0" and user.app.dialog == :closed
}

test "a typed amount is refused as it is in a file" {
  (keys, message) = each(
    ("$", "Type a number from 0"),
    ("$-5", "Type a number from 0"),
    ("1,5", "Type a number with commas for thousands"),
    ("{down.repeat(8)}—", "Total output must be above 0."),
  )

  var user = Player()
  expect user.press("t{keys}\r").contains(message) and user.app.edited_tables().is_empty()
}

test "a stray comma stays in the box with the reason, even if it's typed first" {
  typed = each(",5", "1,5.0", "0,0,250", "1,,000", ",250.5", "1234,567.5")
  var user = Player()
  screen = user.press("t{typed}\r")
  expect screen.contains(" {typed} ") and screen.contains("Type a number with commas for thousands")
  expect user.app.current.region.value == Sample.cedar_valley.region()
}
