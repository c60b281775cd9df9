import ./made_up { MadeUp, with_last_as_households }
import ./samples { Sample }

type Round = Int where 0 <= it <= 40

test "a round is the same however it's reached" (table: MadeUp, rounds: [Round; 6]) {
  var scenario = Scenario(table.region(["A", "B", "C", "D", "E"]), table.demand(), 0)
  for round in rounds {
    scenario = scenario.at_round(round)
    expect scenario.ripple.value == Ripple(scenario.ripple.judged, table.demand(), round)
  }
}

test "only a few of a thousand rounds are kept, and they include the last four" {
  scenario = Scenario(Sample.runaway_gulch.region(), [100, 0, 0, 0], 1000)
  kept = scenario.trail.map(earlier => earlier.round)
  expect kept.size <= 20 and kept.last_items(4) == [996, 997, 998, 999]
}

test "with spending off, households make no difference to production or imports" (
  made_up: MadeUp,
  round: Round,
) {
  if made_up.size == 1 { return }
  industries = MadeUp { ..made_up, size: made_up.size - 1 }
  plain = Scenario(industries.region(["A", "B", "C", "D"]), industries.demand(), round)
  table = with_last_as_households(made_up.region(["A", "B", "C", "D", "E"]))
  off = Scenario(table, industries.demand(), round, is_spending: true).with_spending(false)

  expect Report { ..off.report.value, wages: none } == plain.report.value
  expect off.ripple.judged.verdict == plain.ripple.judged.verdict
  for i in 0..off.size() { expect off.multiplier(i) == plain.multiplier(i) }
}

test "with spending on, the bars are those of households as an industry, but aren't all local" (
  made_up: MadeUp,
  round: Round,
) {
  if made_up.size == 1 { return }
  (table, demand) = (made_up.region(["A", "B", "C", "D", "E"]), made_up.demand())
  plain = Scenario(table, demand[1..] + [0], round)
  on = Scenario(with_last_as_households(table), demand[1..], round).with_spending(true)
  expect on.report.bars() == plain.report.bars() and on.is_endless() == plain.is_endless()

  // Each of the three figures is rounded by itself.
  wages = on.report.wages else panic("it has households")
  gap = plain.report.local.so_far.sub(wages.so_far).sub(on.report.local.so_far)
  expect gap.abs().to_int() is some(0 | 1)
}

test "a multiplier counts the production that wages lead to, but not the wages" {
  // $1 of crafts pays 50¢, which buys 50¢ of crafts, and so on.
  table = Region("T", ["Crafts"], [[0, 1], [1, 0]], [0, 0], [2, 1], has_households: true)
  scenario = Scenario(table, [100], 0, is_spending: true)
  expect scenario.multiplier(0)?.text(9) == "2.00"
  expect scenario.report.local.eventual?.total.to_int() == 200_00
  expect scenario.report.wages?.eventual?.total.to_int() == 100_00
}
