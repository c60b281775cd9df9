import ./player { Player, bar_cells, cents_in, down, plain_bar_cells, right }
import ./samples { Sample }
import ./tables { two_rivers }

fn drawn(sample: Sample, dollars: Int, round: Size) -> (Scenario, Frame) {
  table = sample.region()
  scenario =
    Scenario(table, List.filled_by(table.size(), i => if i == 0 { dollars } else { 0 }), round)
  var frame = Frame.new((100, table.sectors() + extra_rows))
  draw(edit frame, scenario, 0)
  (scenario, frame)
}

test "each bar is solid up to its own rounds so far, and shaded up to its own total" {
  sample = each(Sample.cedar_valley, Sample.gull_island, Sample.forge_basin)
  (scenario, frame) = drawn(sample, each(100, -100), each(0, 1, 2, 9))
  bars = frame.text()
    .lines()[2..]
    .filter(line => not line.contains("All local"))
    .map(line => bar_cells(line))
  sellers = scenario.report.bars()
  totals = sellers.map(figures => cents_in(figures.eventual?.total else panic("it dies away")))
  room = bars.map(cells => cells.1).max() else 0
  expect room > 30
  expect bars == sellers.map(figures => plain_bar_cells(figures, totals.max() else 0, room))
}

test "endless bars have no goal, and are drawn on the scale that the legend gives" {
  (scenario, frame) = drawn(:runaway_gulch, 100, 20)
  text = frame.text()
  expect text.contains("on a scale to 1000.00") and not text.contains("░")
  bars = text.lines()[2..6].map(line => bar_cells(line))
  room = 43  // What the names and figures leave of 100 columns.
  expect bars == scenario.report.industries.map(figures => plain_bar_cells(figures, 100_000, room))
}

test "the part of a bar that stands out as new starts where the round before left it" {
  (before, _) = drawn(:cedar_valley, 100, 1)
  (now, _) = drawn(:cedar_valley, 100, 2)
  expect bar_of(now, 1).earlier == before.report.industries[1].so_far
}

test "wages have a bar and causes, a round after the production that paid them" {
  var user = Player.of(two_rivers())
  _ = user.press("{right}{right}{down}{down}")
  expect user.line("Farms") == "Farms +100 +7.25 122.25 3.16 125.41 1.52"
  expect user.line("Factories").ends_with(" 1.45")
  expect user.line("All local") == "All local +100 +11.25 146.25 5.57 151.82"
  expect user.line("Wages") == "Wages +9.50 39.50 4.72 44.22"
  expect user.line("Imports") == "Imports +3.75 8.75 1.48 10.23"
  expect user.causes() == ["Factories +5.00", "Farms +4.50"]
}
