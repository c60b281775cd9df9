// A scenario's verdict, in words.
import big { Integer }
import ./economy { sum_of }
import ./fraction { Fraction }
import ./paint { figure }
import ./scenario { Scenario }

const most_names = 4

pub fn verdict(scenario: Scenario, selected: Size) -> Text {
  if scenario.ripple.judged.verdict is :endless(mix) { return why_endless(scenario, mix) }
  if selected == scenario.size() {
    return "The rounds die away. Imports leave the region, and start no further round."
  }

  multiplier = scenario.multiplier(selected) else panic("the rounds die away")
  name = scenario.region.names[selected]
  "The rounds die away. $1 of demand for {name} makes ${figure(multiplier.cents())} locally in all."
}

fn why_endless(scenario: Scenario, mix: [Integer]) -> Text {
  economy = scenario.ripple.judged.economy
  orders = economy.orders(mix)
  var names = List<Text>(), used = Integer.from_int(0)
  for i, made in mix {
    if made.is_zero() { continue }
    names.push(scenario.region.names[i])
    used = used.add(orders[i])
  }

  needed = figure(Fraction(used.mul_int(100), sum_of(mix).mul(economy.scale)).cents())
  cause = if names.size == 1 {
    "{names[0]} uses up ${needed} of its own output for each $100 that it makes"
  } else {
    "{listed(names)} form a loop: making $100 of a certain mix of their goods takes ${needed} of those same goods"
  }

  "The rounds never die away. {cause}, so a change that gets there comes back undiminished, for ever. Multipliers and totals are withheld."
}

fn listed(names: [Text]) -> Text {
  if names.size > most_names {
    return "{names[..most_names - 1].join(", ")} and {names.size - most_names + 1} others"
  }

  "{names[..names.size - 1].join(", ")} and {names[names.size - 1]}"
}
