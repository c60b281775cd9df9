// What a verdict's evidence, and a table, say about the rounds themselves. None of this runs.
import big { Integer, power }
import ./economy {
  Amount, Economy, ordered, orders_are_linear, orders_are_monotone, round_of, scaling_keeps_order,
  spent,
}
import ./region { Region }
import ./report { Report, report_of }
import ./ripple { Ripple }
import ./verdict { feeds_itself, is_total, leaves_surplus }

// If a mix feeds itself, then after a demand for that mix no round is smaller than the first.
pub proof fn endless_rounds_never_shrink(economy: Economy, mix: [Int], round: Int) {
  require feeds_itself(economy, mix), round >= 0
  claim every i in 0..mix.size {
    round_of(economy, mix, round)[i] >= power(economy.scale.value(), round) * mix[i]
  }

  decreases round

  if round > 0 {
    scale = economy.scale.value()
    finer = power(scale, round - 1)
    endless_rounds_never_shrink(economy, mix, round - 1)
    orders_are_monotone(economy, finer, mix, 1, round_of(economy, mix, round - 1))
  }
}

// If a plan leaves a surplus, then after any demand at all, the rounds stay inside a bound that
// shrinks by the same ratio, which is below 1, in every round. In dollars, the bound is
// `bound * plan[i] * ((scale * top - 1) / (scale * top)) ^ round`. Any large enough `top` and
// `bound` will do.
pub proof fn rounds_die_away(
  economy: Economy,
  plan: [Int],
  demand: [Int],
  top: Int,
  bound: Int,
  round: Int,
) {
  require leaves_surplus(economy, plan), demand.size == plan.size, round >= 0
  require top > 0, bound >= 0
  require every i in 0..plan.size { plan[i] <= top and -bound <= demand[i] <= bound }
  claim every i in 0..plan.size {
    limit = bound * power(economy.scale.value() * top - 1, round) * plan[i]
    -limit <= power(top, round) * round_of(economy, demand, round)[i] <= limit
  }

  decreases round

  ratio = economy.scale.value() * top - 1
  if round > 0 {
    rounds_die_away(economy, plan, demand, top, bound, round - 1)
    before = round_of(economy, demand, round - 1)
    finer = power(top, round - 1)
    reach = bound * power(ratio, round - 1)
    orders_are_monotone(economy, finer, before, reach, plan)
    orders_are_monotone(economy, -finer, before, reach, plan)
    prove every i in 0..plan.size {
      limit = reach * ratio * plan[i]
      -limit <= top * finer * round_of(economy, demand, round)[i] <= limit
    } by {
      bound_shrinks(
        economy.scale.value(),
        top,
        reach,
        plan[i],
        ordered(economy, plan, i),
        finer * ordered(economy, before, i),
      )
    }
  }
}

proof fn bound_shrinks(scale: Int, top: Int, reach: Int, planned: Int, used: Int, change: Int) {
  require 0 < planned <= top, used < scale * planned, reach >= 0
  require -reach * used <= change <= reach * used
  claim -reach * (scale * top - 1) * planned <= top * change <= reach * (scale * top - 1) * planned
}

// Where the rounds die away, Leontief's equation has only one solution. So a total that satisfies
// it is the total, however it was found.
pub proof fn there_is_only_one_total(
  economy: Economy,
  plan: [Int],
  demand: [Int],
  xs: [Int],
  x_divisor: Int,
  ys: [Int],
  y_divisor: Int,
) {
  require leaves_surplus(economy, plan)
  require is_total(economy, demand, xs, x_divisor), is_total(economy, demand, ys, y_divisor)
  claim every i in 0..demand.size { y_divisor * xs[i] == x_divisor * ys[i] }

  gap = range_list(0, demand.size).map(i => y_divisor * xs[i] - x_divisor * ys[i])
  orders_are_linear(economy, 1, gap, y_divisor, xs, -x_divisor, ys)
  nothing_makes_itself(economy, plan, gap)
}

pub proof fn nothing_makes_itself(economy: Economy, plan: [Int], made: [Int]) {
  require leaves_surplus(economy, plan), made.size == plan.size
  require every i in 0..made.size { economy.scale.value() * made[i] == ordered(economy, made, i) }
  claim every i in 0..made.size { made[i] == 0 }

  opposite = made.map(dollars => -dollars)
  orders_are_linear(economy, 1, opposite, -1, made, 0, made)
  enough_is_never_negative(economy, plan, made)
  enough_is_never_negative(economy, plan, opposite)
}

// If each industry makes at least what's ordered from it, none makes less than nothing. Otherwise
// take the one that's lowest for its part in the plan: the surplus would put its orders above it.
pub proof fn enough_is_never_negative(economy: Economy, plan: [Int], made: [Int]) {
  require leaves_surplus(economy, plan), made.size == plan.size
  require every i in 0..made.size { economy.scale.value() * made[i] >= ordered(economy, made, i) }
  claim every i in 0..made.size { made[i] >= 0 }

  if made.size > 0 {
    low = lowest(made, plan, made.size)
    lowest_is_lowest(made, plan, made.size)
    orders_are_monotone(economy, made[low], plan, plan[low], made)
    surplus_rules_out_negative(
      economy.scale.value(),
      plan[low],
      ordered(economy, plan, low),
      made[low],
      ordered(economy, made, low),
    )

    // The lowest isn't negative, so none of them is.
    prove made[low] >= 0
  }
}

proof fn surplus_rules_out_negative(scale: Int, planned: Int, used: Int, made: Int, orders: Int) {
  require planned > 0,
    used < scale * planned,
    orders <= scale * made,
    made * used <= planned * orders
  claim made >= 0
}

// Which of the first `count` industries has the lowest `made / plan`.
spec fn lowest(made: [Int], plan: [Int], count: Int) -> Int {
  claim 0 <= result < max(count, 1)

  if count <= 1 or count > made.size or count > plan.size { return 0 }
  (low, last) = (lowest(made, plan, count - 1), count - 1)
  if made[low] * plan[last] <= plan[low] * made[last] { low } else { last }
}

proof fn lowest_is_lowest(made: [Int], plan: [Int], count: Int) {
  require 0 < count <= made.size, plan.size == made.size, every i in 0..plan.size { plan[i] > 0 }
  claim every i in 0..count {
    low = lowest(made, plan, count)
    made[low] * plan[i] <= plan[low] * made[i]
  }

  decreases count

  if count > 1 { lowest_is_lowest(made, plan, count - 1) }
}

// If a region buys less locally, as when it imports more, a rise in demand never makes more in any
// industry in any round.
pub proof fn buying_less_locally_never_makes_more(
  less: Economy,
  more: Economy,
  demand: [Int],
  round: Int,
) {
  require less.outputs == more.outputs, less.scale == more.scale, less.weights == more.weights
  require every i in 0..less.size() {
    every j in 0..less.size() { less.purchases[i][j] <= more.purchases[i][j] }
  }

  require demand.size == less.size(), every dollars in demand { dollars >= 0 }
  claim every i in 0..demand.size {
    0 <= round_of(less, demand, round)[i] <= round_of(more, demand, round)[i]
  }

  decreases round

  if round > 0 {
    buying_less_locally_never_makes_more(less, more, demand, round - 1)
    (fewer, larger) = (round_of(less, demand, round - 1), round_of(more, demand, round - 1))
    prove every i in 0..demand.size {
      0 <= ordered(less, fewer, i) <= ordered(more, larger, i)
    } by {
      spends_less(less.purchases[i], more.purchases[i], less.weights, fewer, larger, demand.size)
    }
  }
}

proof fn spends_less(
  low: [Amount],
  high: [Amount],
  weights: [Integer],
  fewer: [Int],
  larger: [Int],
  buyers: Int,
) {
  require high.size == low.size,
    weights.size == low.size,
    fewer.size == low.size,
    larger.size == low.size
  require every j in 0..low.size {
    low[j] <= high[j] and weights[j].value() > 0 and 0 <= fewer[j] <= larger[j]
  }

  claim 0 <= spent(low, weights, fewer, buyers) <= spent(high, weights, larger, buyers)
  decreases buyers

  if 0 < buyers <= low.size {
    last = buyers - 1
    spends_less(low, high, weights, fewer, larger, last)
  }
}

// So `buying_less_locally_never_makes_more` covers any two tables that have the same total outputs.
pub proof fn scale_depends_only_on_outputs(a: Region, b: Region, is_spending: Bool) {
  require a.has_households or not is_spending
  require a.outputs == b.outputs, a.has_households == b.has_households
  claim if a.economy(is_spending) returns first and b.economy(is_spending) returns second {
    first.scale == second.scale and first.weights == second.weights
  }
}

// `bare` is the table without its Wages row and its Households column.
spec fn is_without_households(bare: Region, table: Region) -> Bool {
  size = table.names.size
  not bare.has_households
    and bare.names == table.names
    and bare.imports == table.imports[..size]
    and bare.outputs == table.outputs[..size]
    and every seller in 0..size { bare.purchases[seller] == table.purchases[seller][..size] }
}

// With spending off, the verdict, the multipliers and the rounds come from the very same economy as
// they do without households. The report on those rounds differs only in having wages.
pub proof fn unspent_wages_change_nothing(table: Region, bare: Region, ripple: Ripple) {
  require is_without_households(bare, table), bare.starts_with(ripple.judged.economy)
  claim if table.economy(is_spending: false) returns first and bare.economy() returns second {
    first == second
  }

  claim if report_of(ripple, table) returns first and report_of(ripple, bare) returns second {
    Report { ..first, wages: none } == second
  }
}

// With spending on, the economy is the one in which households are an ordinary industry, apart from
// which of its buyers count as production.
pub proof fn spenders_are_like_an_industry(table: Region, plain: Region) {
  require table.has_households, not plain.has_households
  require plain.purchases == table.purchases, plain.outputs == table.outputs
  claim if table.economy(is_spending: true) returns first and plain.economy() returns second {
    first.purchases == second.purchases
      and first.outputs == second.outputs
      and first.scale == second.scale
      and first.weights == second.weights
      and first.industries == second.industries - 1
  }
}
