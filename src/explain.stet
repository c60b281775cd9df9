// A scenario's verdict, in words.
import big { Integer }
import ./economy { Economy, added, ordered, sum_of, values }
import ./fraction { is_nearest, nearest_cents }
import ./paint { figure }
import ./scenario { Scenario }
import ./verdict as verdicts { feeds_itself }

const most_names = 4

// What economists call the scenario's multipliers, if it has households.
pub fn type_name(scenario: Scenario) -> Text? {
  if not scenario.region.has_households { return none }
  if scenario.is_spending() { "Type II" } else { "Type I" }
}

pub fn verdict(scenario: Scenario, selected: Size) -> Text {
  if scenario.ripple.judged.verdict is :endless(mix) {
    return why_endless(scenario, loop_of(scenario.ripple.judged.economy, mix))
  }

  kind = scenario.region.kind_of(selected)
  if kind == :imports {
    return "The rounds die away. Imports leave the region, and start no further round."
  }

  if kind == :wages {
    if scenario.is_spending() {
      return "The rounds die away. Households spend each round's wages in the next."
    }

    return "The rounds die away. Wages go no further while household spending is off."
  }

  multiplier = scenario.multiplier(selected) else panic("the rounds die away")
  name = scenario.region.names[selected]
  "The rounds die away. $1 of demand for {name} makes ${figure(multiplier.cents())} locally in all."
}

// Making $100 of a mix of the members' goods takes `needed` cents of those same goods.
data Loop { members: List<Size>, needed: Integer }

// What making `mix` orders from those of the first `count` industries that are in it, times
// `scale`.
spec fn used_up(economy: Economy, mix: [Int], count: Int) -> Int {
  if count <= 0 or count > mix.size { return 0 }
  last = count - 1
  used_up(economy, mix, last) + if mix[last] > 0 { ordered(economy, mix, last) } else { 0 }
}

fn loop_of(economy: Economy, mix: [Integer]) -> Loop {
  proved require feeds_itself(economy, values(mix))
  claim every i in 0..mix.size { result.members.has(i) == (mix[i].value() > 0) }
  claim is_nearest(
    result.needed.value(),
    100 * used_up(economy, values(mix), mix.size),
    added(mix) * economy.scale.value(),
  )

  // The explanation never blames a loop that takes less than it makes.
  claim result.needed.value() >= 100 * 100

  orders = economy.orders(mix)
  var members = List<Size>(), used = Integer.from_int(0)
  for i, made in mix {
    invariant every j in 0..mix.size { members.has(j) == (j < i and mix[j].value() > 0) }
    invariant used.value() == used_up(economy, values(mix), i)
    invariant used.value() >= added(mix[..i]) * economy.scale.value()

    if made.is_zero() { continue }
    members.push(i)
    used = used.add(orders[i])
  }

  Loop { members, needed: nearest_cents(used.mul_int(100), sum_of(mix).mul(economy.scale)) }
}

fn why_endless(scenario: Scenario, found: Loop) -> Text {
  buyers = scenario.region.buyer_names()
  names = found.members.map(member => buyers[member])
  has_households = found.members.any(member => scenario.region.is_households(member))
  needed = figure(found.needed)
  cause = if names.size == 1 and has_households {
    "{names[0]} pay each other ${needed} in wages for each $100 that they earn"
  } else if names.size == 1 {
    "{names[0]} uses up ${needed} of its own output for each $100 that it makes"
  } else {
    "{listed(names, has_households)} form a loop: making $100 of a certain mix of their goods takes ${needed} of those same goods"
  }

  "The rounds never die away. {cause}, so a change that gets there comes back undiminished, for ever. Multipliers and totals are withheld."
}

// Households come last, and are named however long the list is.
fn listed(names: [Text], has_households: Bool) -> Text {
  if names.size > most_names and has_households {
    others = "{names.size - most_names + 1} others"
    return "{names[..most_names - 2].join(", ")}, {others} and {names[names.size - 1]}"
  }

  if names.size > most_names {
    return "{names[..most_names - 1].join(", ")} and {names.size - most_names + 1} others"
  }

  "{names[..names.size - 1].join(", ")} and {names[names.size - 1]}"
}
