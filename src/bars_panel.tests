import ./player { bar_cells, cents_in, plain_bar_cells }
import ./samples { Sample }

fn drawn(sample: Sample, dollars: Int, round: Size) -> (Scenario, Frame) {
  table = sample.region()
  scenario =
    Scenario(table, List.filled_by(table.size(), i => if i == 0 { dollars } else { 0 }), round)
  var frame = Frame.new((100, table.sectors() + extra_rows))
  draw(edit frame, scenario, 0)
  (scenario, frame)
}

test "each bar is solid up to its own rounds so far, and shaded up to its own total" {
  sample = each(Sample.cedar_valley, Sample.gull_island, Sample.forge_basin)
  (scenario, frame) = drawn(sample, each(100, -100), each(0, 1, 2, 9))
  bars = frame.text()
    .lines()[2..]
    .filter(line => not line.contains("All local"))
    .map(line => bar_cells(line))
  sellers = scenario.report.bars()
  totals = sellers.map(figures => cents_in(figures.eventual?.total else panic("it dies away")))
  room = bars.map(cells => cells.1).max() else 0
  expect room > 30
  expect bars == sellers.map(figures => plain_bar_cells(figures, totals.max() else 0, room))
}

test "endless bars have no goal, and are drawn on the scale that the legend gives" {
  (scenario, frame) = drawn(:runaway_gulch, 100, 20)
  text = frame.text()
  expect text.contains("on a scale to 1000.00") and not text.contains("░")
  bars = text.lines()[2..6].map(line => bar_cells(line))
  room = 43  // What the names and figures leave of 100 columns.
  expect bars == scenario.report.industries.map(figures => plain_bar_cells(figures, 100_000, room))
}

test "the part of a bar that stands out as new starts where the round before left it" {
  (before, _) = drawn(:cedar_valley, 100, 1)
  (now, _) = drawn(:cedar_valley, 100, 2)
  expect bar_of(now, 1).earlier == before.report.industries[1].so_far
}
