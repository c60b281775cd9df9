// Whether an economy's rounds die away, and the totals that they approach if they do. Either answer
// comes with evidence, which is checked here against the table itself.
import big { Integer }
import ./economy { Economy, ordered, produced, values }
import ./elimination
import ./fraction { Fraction }

// Every industry can make more than the region uses up in making it.
pub spec fn leaves_surplus(economy: Economy, plan: [Int]) -> Bool {
  plan.size == economy.outputs.size and every i in 0..plan.size {
    plan[i] > 0 and ordered(economy, plan, i) < economy.scale.value() * plan[i]
  }
}

// Making this mix of goods takes at least as much again of every one of them.
pub spec fn feeds_itself(economy: Economy, mix: [Int]) -> Bool {
  mix.size == economy.outputs.size
    and (any i in 0..mix.size { mix[i] > 0 })
    and every i in 0..mix.size {
      mix[i] >= 0 and ordered(economy, mix, i) >= economy.scale.value() * mix[i]
    }
}

// Leontief's equation, for `total / divisor`: each industry makes its final demand, plus what the
// industries order from it in order to make their totals.
pub spec fn is_total(economy: Economy, demand: [Int], total: [Int], divisor: Int) -> Bool {
  scale = economy.scale.value()
  total.size == economy.outputs.size and demand.size == total.size and every i in 0..total.size {
    scale * total[i] == scale * divisor * demand[i] + ordered(economy, total, i)
  }
}

pub spec fn one_dollar_for(industry: Int, size: Int) -> [Int] {
  claim result.size == max(size, 0)
  claim every i in 0..size {
    result[i] == if i == industry { 1 } else { 0 }
  }

  range_list(0, size).map(i => if i == industry { 1 } else { 0 })
}

// `total` is what $1 of final demand for `industry` leads to, and `multiplier` is its sum over
// the industries.
pub spec fn is_sum_for_one_dollar(
  multiplier: Fraction,
  economy: Economy,
  industry: Int,
  total: [Integer],
) -> Bool {
  is_total(
    economy,
    one_dollar_for(industry, economy.outputs.size),
    values(total),
    multiplier.bottom.value(),
  ) and multiplier.top.value() == produced(economy, total)
}

// The equation has only one solution, as src/meaning.stet proves, so only one number fits.
pub spec fn is_multiplier(multiplier: Fraction, economy: Economy, industry: Int) -> Bool {
  any total: List<Integer> { is_sum_for_one_dollar(multiplier, economy, industry, total) }
}

pub spec fn has_multipliers(solution: Solution, economy: Economy) -> Bool {
  solution.multipliers.size == economy.outputs.size
    and every i, multiplier in solution.multipliers {
      is_multiplier(multiplier, economy, i) and multiplier.bottom == solution.divisor
    }
}

pub spec fn has_totals_per_dollar(solution: Solution, economy: Economy) -> Bool {
  size = economy.outputs.size
  solution.per_dollar.size == size and every i, total in solution.per_dollar {
    is_total(economy, one_dollar_for(i, size), values(total), solution.divisor.value())
  }
}

// Multipliers and totals can only be had from a Solution, so an endless economy has none to show.
pub type Verdict = dies_away(Solution) | endless(mix: List<Integer>)

pub type Solution {
  // For each buyer, the totals that $1 of its final demand leads to, times `divisor`. These are the
  // columns of Leontief's inverse.
  pub readonly per_dollar: List<List<Integer>>,
  pub readonly divisor: Integer,
  // The evidence that the rounds die away.
  pub readonly plan: List<Integer>,
  // For each industry, all the local production that one more dollar of its final demand leads to.
  pub readonly multipliers: List<Fraction>,
}
  claim @divisor.value() > 0

// An economy together with its verdict.
pub type Judged { pub readonly economy: Economy, pub readonly verdict: Verdict }
  claim match @verdict {
    :dies_away(solution) => leaves_surplus(@economy, values(solution.plan))
    :endless(mix) => feeds_itself(@economy, values(mix))
  }
  claim if @verdict is :dies_away(solution) { has_multipliers(solution, @economy) }
  claim if @verdict is :dies_away(solution) { has_totals_per_dollar(solution, @economy) }

pub fn judge(take economy: Economy) -> Judged {
  claim result.economy == economy

  verdict: Verdict = match take elimination.invert(economy) {
    :inverted(rows, divisor) => :dies_away(solution_of(economy, rows, divisor))
    :stuck(mix) => {
      check_feeds_itself(economy, mix)
      :endless(mix)
    }
  }

  Judged { economy, verdict }
}

// The total production that `demand` leads to, times `divisor`. It's solved directly, with no
// rounds.
pub fn Solution.total(self, economy: Economy, demand: [Int]) -> List<Integer> {
  claim is_total(economy, demand, values(result), @divisor.value())

  solve(economy, @per_dollar, @divisor, demand)
}

fn solution_of(economy: Economy, inverse: [List<Integer>], take divisor: Integer) -> Solution {
  claim leaves_surplus(economy, values(result.plan)) and has_multipliers(result, economy)
  claim has_totals_per_dollar(result, economy)

  if divisor.sign() <= 0 { panic("every pivot was positive") }
  size = economy.size()
  per_dollar = List.filled_by(size, industry => column_of(economy, inverse, divisor, industry))
  plan = solve(economy, per_dollar, divisor, List.filled(size, 1))
  check_leaves_surplus(economy, plan)

  multipliers = List.filled_by(size, i => multiplier_of(economy, per_dollar[i], divisor, i))
  Solution { per_dollar, divisor, plan, multipliers }
}

fn column_of(
  economy: Economy,
  inverse: [List<Integer>],
  divisor: Integer,
  industry: Size,
) -> List<Integer> {
  claim is_total(economy, one_dollar_for(industry, economy.size()), values(result), divisor.value())

  one_dollar = List.filled_by(economy.size(), i => if i == industry { 1 } else { 0 })
  total = inverse.map(row => row[industry])
  check_total(economy, one_dollar, total, divisor)
  total
}

fn multiplier_of(economy: Economy, total: [Integer], divisor: Integer, industry: Size) -> Fraction {
  proved require is_total(
    economy,
    one_dollar_for(industry, economy.size()),
    values(total),
    divisor.value(),
  )
  claim is_multiplier(result, economy, industry) and result.bottom == divisor

  Fraction(economy.production(total), divisor)
}

fn solve(
  economy: Economy,
  per_dollar: [List<Integer>],
  divisor: Integer,
  demand: [Int],
) -> List<Integer> {
  require per_dollar.size == economy.size(), demand.size == economy.size()
  claim is_total(economy, demand, values(result), divisor.value())

  total = List.filled_by(demand.size, seller => {
    var sum = Integer.from_int(0)
    for i, dollars in demand {
      if dollars != 0 { sum = sum.add(per_dollar[i][seller].mul_int(dollars)) }
    }

    sum
  })

  check_total(economy, demand, total, divisor)
  total
}

pub fn check_total(economy: Economy, demand: [Int], total: [Integer], divisor: Integer) {
  require demand.size == economy.size(), total.size == economy.size()
  claim is_total(economy, demand, values(total), divisor.value())

  orders = economy.orders(total)
  for i in 0..total.size {
    needed = economy.scale.mul(divisor).mul_int(demand[i]).add(orders[i])
    if economy.scale.mul(total[i]).compare(needed) != 0 { panic("the total solves the table") }
  }
}

fn check_leaves_surplus(economy: Economy, plan: [Integer]) {
  claim leaves_surplus(economy, values(plan))

  orders = economy.orders(plan)
  for i, made in plan {
    if made.sign() <= 0 or orders[i].compare(economy.scale.mul(made)) >= 0 {
      panic("the plan leaves a surplus of everything")
    }
  }
}

fn check_feeds_itself(economy: Economy, mix: [Integer]) {
  claim feeds_itself(economy, values(mix))

  if not mix.any(made => made.sign() > 0) { panic("the mix has something in it") }
  orders = economy.orders(mix)
  for i, made in mix {
    if made.sign() < 0 or orders[i].compare(economy.scale.mul(made)) < 0 {
      panic("the mix uses itself up")
    }
  }
}
