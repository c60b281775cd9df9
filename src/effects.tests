import ./exact { are_equal }
import ./made_up { MadeUp, with_last_as_households }

type Round = Int where 0 <= it <= 6

fn ripple_total(scenario: Scenario, measure: Measure) -> Integer? {
  match measure {
    :production => scenario.report.local.eventual?.total
    :wages => scenario.report.wages?.eventual?.total
    :imports => scenario.report.imports.eventual?.total
  }
}

test "spending leaves Direct and Indirect alone, and Induced makes up the Ripple page's total" (
  made_up: MadeUp,
  round: Round,
) {
  if made_up.size == 1 { return }
  table = with_last_as_households(made_up.region(["A", "B", "C", "D", "E"]))
  type_one = Scenario(table, made_up.demand()[1..], round)
  type_two = type_one.with_spending(true)
  for measure in Measure.all {
    (off, on) = (effect_of(type_one, measure), effect_of(type_two, measure))
    expect are_equal(on.direct, off.direct)
    expect off.knock_on?.total.cents() == ripple_total(type_one, measure)
    expect on.knock_on?.total.cents() == ripple_total(type_two, measure)

    with_spending = on.knock_on else continue
    without = off.knock_on else panic("spending never ends endless rounds")
    induced = with_spending.induced else panic("spending is on")
    expect without.induced is none and are_equal(with_spending.indirect, without.indirect)
    expect are_equal(off.direct.plus(without.indirect), without.total)
    expect are_equal(without.total.plus(induced), with_spending.total)
  }
}

test "wages per dollar, times each change in demand, add up to the total wages" (
  made_up: MadeUp,
  is_spending: Bool,
) {
  if made_up.size == 1 { return }
  table = with_last_as_households(made_up.region(["A", "B", "C", "D", "E"]))
  scenario = Scenario(table, made_up.demand()[1..], 0, is_spending)
  rest = effect_of(scenario, :wages).knock_on else return
  var sum = Fraction.of_ints(0)
  for i, dollars in scenario.demand() {
    sum = sum.plus((wages_per_dollar(scenario, i) else panic("it dies away")).times(dollars))
  }

  expect are_equal(sum, rest.total)
}
