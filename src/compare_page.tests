import ./player { Player, down, right }

test "the same demand makes less where the lumber is imported" {
  var user = Player()
  screen = user.press("c{right}")
  expect screen.contains("A: Cedar Valley") and screen.contains("B: Imported lumber")
  expect user.line("Sawmills") == "Sawmills 28.00 31.41 5.00 5.62 -25.79"
  expect screen.contains("Construction │ +100 0.00 1.96 │ +100 0.00 1.44 -0.52")
  expect screen.contains("B makes $51.97 less than A locally")
}

test "a change goes to the scenario that's picked, and undo finds it again" {
  var user = Player()
  _ = user.press("c{down}s+s")
  expect user.app.scenarios()[0].ripple.demand == [100, 0, 0, 0, 0, 0]
  expect user.app.scenarios()[1].ripple.demand == [100, 10, 0, 0, 0, 0]
  _ = user.press("u")
  expect user.app.side == 1 and user.app.current.ripple.demand == [100, 0, 0, 0, 0, 0]
}

test "a duplicate is the same until it's changed, and can be undone" {
  var user = Player()
  expect user.press("cd").contains("B makes as much as A")
  expect user.press(">").contains("B makes $195.58 more than A")
  expect user.press("uu").contains("B: Imported lumber")
}

test "an industry that only one side has isn't compared" {
  var user = Player(other: :gull_island, size: (80, 40))
  _ = user.press("c")
  expect user.line("Sawmills") == "Sawmills 0.00 31.41 – – –"
  expect user.line("Hotels").starts_with("Hotels – – 100.00 ")
}

test "an endless side has no totals, no multipliers and no differences" {
  var user = Player(:runaway_gulch, other: :runaway_gulch)
  screen = user.press("dt{down}{right}{right}10\rc")
  expect screen.contains("A: The rounds never die away") and not screen.contains("B: The rounds")
  expect user.line("Saloons").starts_with("Saloons 100.00 n/a 100.00 100.")
  expect user.line("All local").ends_with(" n/a")
  expect screen.contains("Saloons │ +100 +100.00 n/a │ +100 +100.00 1.")
}
