// What a multiplier says about the totals on the screen. None of this runs.
import big { Integer }
import ./economy { Economy, orders_are_linear, orders_are_monotone, produced, values }
import ./fraction { Fraction }
import ./meaning { enough_is_never_negative, nothing_makes_itself }
import ./ripple { Ripple }
import ./verdict {
  Solution, has_multipliers, is_multiplier, is_sum_for_one_dollar, is_total, leaves_surplus,
  one_dollar_for,
}

// $1 of demand never makes less than $1. Inverting an endless table gives "multipliers" that do.
pub proof fn a_multiplier_is_at_least_one(
  economy: Economy,
  plan: [Int],
  industry: Size,
  multiplier: Fraction,
) {
  require leaves_surplus(economy, plan),
    industry < economy.industries,
    is_multiplier(multiplier, economy, industry)
  claim multiplier.top.value() >= multiplier.bottom.value()

  prove every total: List<Integer> {
    if is_sum_for_one_dollar(multiplier, economy, industry, total) {
      multiplier.top.value() >= multiplier.bottom.value()
    }
  } by {
    made = values(total)
    enough_is_never_negative(economy, plan, made)
    prove made[industry] >= multiplier.bottom.value()
  }
}

// The changes in demand for the first `count` industries, each times its multiplier, added up. It's
// over the solution's `divisor`.
pub spec fn multiplied(demand: [Int], solution: Solution, count: Int) -> Int {
  if count <= 0 or count > demand.size or count > solution.multipliers.size { return 0 }
  multiplied(demand, solution, count - 1)
    + demand[count - 1] * solution.multipliers[count - 1].top.value()
}

// The multipliers predict the total of all local production, for any change in demand.
pub proof fn the_total_is_demand_times_multipliers(ripple: Ripple) {
  claim if ripple.judged.verdict is :dies_away(solution) and ripple.outlook is some(ahead) {
    solution.divisor.value() * produced(ripple.judged.economy, ahead.total)
      == ripple.unit.value() * multiplied(ripple.demand, solution, ripple.demand.size)
  }

  if ripple.judged.verdict is :dies_away(solution) and ripple.outlook is some(ahead) {
    (demand, size) = (ripple.demand, ripple.demand.size)
    first_demands_multiply(
      ripple.judged.economy,
      solution,
      demand,
      size,
      values(ahead.total),
      ripple.unit.value(),
    )
  }
}

// The demand for just the first `count` industries.
spec fn first_of(demand: [Int], count: Int) -> [Int] {
  claim result.size == demand.size
  claim every i in 0..demand.size {
    result[i] == if i < count { demand[i] } else { 0 }
  }

  range_list(0, demand.size).map(i => if i < count { demand[i] } else { 0 })
}

// Taking out the last industry's part of a total leaves a total for the industries before it.
proof fn first_demands_multiply(
  economy: Economy,
  solution: Solution,
  demand: [Int],
  count: Int,
  total: [Int],
  divisor: Int,
) {
  require leaves_surplus(economy, values(solution.plan)), has_multipliers(solution, economy)
  require 0 <= count <= demand.size, is_total(economy, first_of(demand, count), total, divisor)
  claim solution.divisor.value() * total[..economy.industries].sum()
    == divisor * multiplied(demand, solution, count)
  decreases count

  if count == 0 {
    nothing_makes_itself(economy, values(solution.plan), total)
  } else {
    (last, bottom) = (count - 1, solution.divisor.value())
    multiplier = solution.multipliers[last]
    prove every one_dollar: List<Integer> {
      if is_sum_for_one_dollar(multiplier, economy, last, one_dollar) {
        bottom * total[..economy.industries].sum() == divisor * multiplied(demand, solution, count)
      }
    } by {
      (own, times) = (values(one_dollar), -divisor * demand[last])
      rest = range_list(0, total.size).map(i => bottom * total[i] + times * own[i])
      totals_combine(
        economy,
        first_of(demand, count),
        total,
        divisor,
        last,
        own,
        bottom,
        first_of(demand, last),
        rest,
      )
      first_demands_multiply(economy, solution, demand, last, rest, divisor * bottom)
    }
  }
}

proof fn totals_combine(
  economy: Economy,
  demand: [Int],
  total: [Int],
  divisor: Int,
  industry: Int,
  own: [Int],
  bottom: Int,
  other_demand: [Int],
  rest: [Int],
) {
  require is_total(economy, demand, total, divisor), 0 <= industry < demand.size
  require is_total(economy, one_dollar_for(industry, demand.size), own, bottom)
  require other_demand.size == demand.size, rest.size == demand.size
  require every i in 0..demand.size {
    other_demand[i] == if i == industry { 0 } else { demand[i] }
  }

  require every i in 0..demand.size {
    rest[i] == bottom * total[i] - divisor * demand[industry] * own[i]
  }

  claim is_total(economy, other_demand, rest, divisor * bottom)

  orders_are_linear(economy, 1, rest, bottom, total, -divisor * demand[industry], own)
}
