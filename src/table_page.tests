import ./player { Player, down, page_down, page_up, right, up }
import ./tables { two_rivers }

test "the table shows amounts, what's left, and multipliers" {
  var user = Player()
  expect user.press("t{down}").contains("Construction buys $112 from Sawmills to make $400: 28.00¢")
  expect user.line("Sawmills") == "Sawmills ▸112 16 0 0 2 0 0"
  expect user.line("Wages") == "Wages 96 28 42 39 15 240 6"
  expect user.line("Left") == "Left over 32.00 12.00 18.00 15.00 20.00 120.00 84.00"
  expect user.line("Multiplier") == "Multiplier 1.96 2.23 1.65 1.65 1.67 1.43"
}

test "without households, what's left is wages and profit" {
  var user = Player.of(region.Region("T", ["Mills"], [[1]], [2], [10]))
  expect not user.press("t").contains("Households")
  expect user.line("Wages") == "Wages, profit 7.00"
}

test "the table has Households last, and what's left after wages" {
  var user = Player.of(two_rivers())
  expect user.press("t").contains("\nFarms Factories Households\n")
  expect user.line("Wages") == "Wages 300 500 50"
  expect user.line("Left") == "Left over 300.00 600.00 300.00"
  expect user.line("Multiplier") == "Multiplier 1.52 1.45"
  for (keys, sentence) in [
    (down + down, "Farms pays $300 in wages to make $1000: 30.00¢ per $1."),
    (right + right, "Households pay $50 in wages out of $1000: 5.00¢ per $1."),
    (up + right, "Households buy $400 from Factories out of $1000: 40.00¢ per $1."),
    (down + down, "Households buy $200 from outside the region out of $1000: 20.00¢ per $1."),
    (down + down, "Households have an income of $1000"),
  ] {
    expect user.press(keys).contains(sentence)
  }
}

test "the lines under the table are about the cursor's column" {
  var user = Player()
  screen = user.press("t{right}{down}{down}")
  expect screen.contains("Sawmills buys $84 from Logging to make $200: 42.00¢ per $1.")
  expect screen.contains("$1 of demand for Sawmills makes $2.23 locally")
  expect user.press(down.repeat(5))
    .contains("Sawmills buys $16 from outside the region to make $200: 8.00¢")
  expect user.press(down).contains("Sawmills makes $200 with the purchases in its column.")
}

test "the cursor passes over the rows that are worked out" {
  var user = Player()
  expect user.press("t{page_down}").contains("▸ Total output ▸400 ")
  expect user.press(up).contains("▸ Imports ▸72 ")
  expect user.press("=").contains("▸ Imports ▸76 ")
  expect user.line("Left").starts_with("Left over 28.00 ")
  expect user.line("Multiplier").starts_with("Multiplier 1.96 ")
  expect user.press(page_up).contains("▸ Construction ▸0 ")
}
