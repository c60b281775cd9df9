import ./made_up { MadeUp }
import ./player { Player, down, escape, right }
import ./samples { Sample }

fn drawn(round: Size, seller: Size, size: (Int, Int)) -> List<Text> {
  var frame = Frame.new(size)
  draw(edit frame, Scenario(Sample.cedar_valley.region(), [100, 0, 0, 0, 0, 0], round), seller)
  frame.text().lines().map(line => player.without_bars(line)).filter(line => not line.is_empty())
}

test "the buyers are listed largest first, with the working if there's room" {
  expect drawn(2, 2, (50, 8))[2..]
    == ["Sawmills +28.00 × 42.00¢ = +11.76", "Energy +2.00 × 4.00¢ = +0.08"]
  expect drawn(2, 2, (28, 8))[2..] == ["Sawmills +11.76", "Energy +0.08"]
}

test "buyers that don't fit are added together, and not dropped" {
  lines = drawn(2, 5, (28, 5))
  expect lines[0].starts_with("Why Services +5.16")
  expect lines[2..] == ["Services +2.80", "Sawmills +1.40", "2 others +0.96"]
}

test "wages and imports have buyers too" {
  expect drawn(1, 6, (28, 8))[2..] == ["Construction +24.00"]
  expect drawn(1, 7, (28, 8))[2..] == ["Construction +18.00"]
}

test "round 0 is caused by final demand, and a quiet round by nobody" {
  expect drawn(0, 0, (28, 8))[1] == "Final demand: +100"
  expect drawn(0, each(1, 6, 7), (28, 8))[1] == "Nothing is ordered yet."
  expect drawn(1, 2, (28, 8))[1] == "No buyer changed its orders."
}

test "the table and the selected bar's causes share the screen, and Enter shows the working" {
  var user = Player()
  screen = user.press(right + down)
  expect screen.contains("▸ Sawmills 28.00 8.00 · · 2.00 ·")
    and screen.contains("Why Sawmills +28.00")
  expect user.press("\r").contains("Construction +100.00 × 28.00¢ = +28.00")
  expect user.press(escape) == screen
}

type Round = Int where 1 <= it <= 6

test "however few lines fit, they add up to the bar's change, apart from rounding" (
  table: MadeUp,
  round: Round,
) {
  scenario = Scenario(table.region(["A", "B", "C", "D", "E"]), table.demand(), round)
  for seller in 0..=table.size {
    found = ranked_causes(scenario, seller)
    for room in 1..=5 {
      lines = lines_for(scenario, seller, found, room)
      var gap = copy scenario.seller_figures(seller).change
      for line in lines { gap = gap.sub(line.cents) }

      // The change and each line may be out by half a cent.
      expect lines.size == min(found.size, room)
      expect gap.abs().to_int() is some(cents) and 2 * cents <= lines.size + 1
    }
  }
}

test "a rise and a fall among the buyers that don't fit offset each other" {
  var frame = Frame.new((28, 4))
  draw(edit frame, Scenario(Sample.cedar_valley.region(), [100, -100, 50, 0, 0, 0], 1), 5)
  lines = frame.text().lines().map(line => player.without_bars(line))
  expect lines[0].starts_with("Why Services +13.00")
  expect lines[2..] == ["Construction +14.00", "2 others -1.00"]
}

test "a long name doesn't cut the change that the heading explains" {
  var user = Player()
  expect user.press("t{right}nForestry and logging\rr{down}{right}").contains("logging +28.00")
}
