import ./made_up { MadeUp }
import ./samples { Sample }

type Round = Int where 0 <= it <= 40

test "a round is the same however it's reached" (table: MadeUp, rounds: [Round; 6]) {
  var scenario = Scenario(table.region(["A", "B", "C", "D", "E"]), table.demand(), 0)
  for round in rounds {
    scenario = scenario.at_round(round)
    expect scenario.ripple.value == Ripple(scenario.ripple.judged, table.demand(), round)
  }
}

test "only a few of a thousand rounds are kept, and they include the last four" {
  scenario = Scenario(Sample.runaway_gulch.region(), [100, 0, 0, 0], 1000)
  kept = scenario.trail.map(earlier => earlier.round)
  expect kept.size <= 20 and kept.last_items(4) == [996, 997, 998, 999]
}
