// A scenario's eventual totals, split exactly into their direct, indirect and induced effects.
import big { Integer }
import ./economy { Economy, produced, spent, values }
import ./fraction { Fraction, is_difference, is_nearest, scaling_keeps_cents }
import ./region { Region }
import ./report { Report }
import ./scenario { Scenario }
import ./verdict { Solution, check_total, is_total, one_dollar_for }

pub table Measure | title: Str {
  production      | "Production"
  wages           | "Wages"
  imports         | "Imports"
}

// There's no induced effect while spending is off.
pub data KnockOn { indirect: Fraction, induced: Fraction?, total: Fraction }

pub type Effect { pub readonly direct: Fraction, pub readonly knock_on: KnockOn? }
  claim if @knock_on is some(rest) { adds_up(@direct, rest) }

// Direct, indirect and induced make the total. Both sides are multiplied by all the bottoms.
spec fn adds_up(direct: Fraction, rest: KnockOn) -> Bool {
  bottom = direct.bottom.value() * rest.indirect.bottom.value()
  top = direct.top.value() * rest.indirect.bottom.value()
    + rest.indirect.top.value() * direct.bottom.value()
  match rest.induced {
    none => top * rest.total.bottom.value() == rest.total.top.value() * bottom
    some(induced) => (top * induced.bottom.value() + induced.top.value() * bottom)
        * rest.total.bottom.value()
      == rest.total.top.value() * bottom * induced.bottom.value()
  }
}

// Each of the economy's buyers makes its amount, over `unit`.
data Made { economy: Economy, amounts: List<Integer>, unit: Integer }

// It's all that `demand` leads to in the end.
spec fn Made.meets(self, demand: [Int]) -> Bool {
  is_total(@economy, demand, values(@amounts), @unit.value())
}

// `dollars` is the production in what's made, or the wages or the imports that are paid for it.
spec fn Made.comes_to(self, table: Region, measure: Measure, dollars: Fraction) -> Bool {
  (top, bottom, size) = (dollars.top.value(), dollars.bottom.value(), @economy.outputs.size)
  if not table.starts_with(@economy) or (measure == :wages and not table.has_households) {
    return false
  }

  if measure == :production {
    return top == produced(@economy, @amounts) and bottom == @unit.value()
  }

  row = if measure == :wages { table.purchases[table.names.size] } else { table.imports }
  top == spent(row[..size], @economy.weights, values(@amounts), size)
    and bottom == @unit.value() * @economy.scale.value()
}

fn Made.dollars(self, table: Region, measure: Measure) -> Fraction {
  proved require table.starts_with(@economy)
  require table.has_households or measure != :wages
  claim @comes_to(table, measure, result)

  if measure == :production { return Fraction(@economy.production(@amounts), @unit) }
  row = table.row(
    if measure == :wages { table.wages_row() } else { table.imports_row() },
    @economy.size(),
  )
  Fraction(@economy.spent_on(row, @amounts), @unit.mul(@economy.scale))
}

// `dollars` comes from the solution of Leontief's equation. Households are in that equation just if
// `demand` has a place for them.
spec fn is_eventual(dollars: Fraction, table: Region, measure: Measure, demand: [Int]) -> Bool {
  any made: Made {
    made.meets(demand) and made.comes_to(table, measure, dollars)
  }
}

spec fn is_direct(dollars: Fraction, table: Region, measure: Measure, demand: [Int]) -> Bool {
  any made: Made {
    values(made.amounts) == demand
      and made.unit.value() == 1
      and made.comes_to(table, measure, dollars)
  }
}

// Rounded to cents, `dollars` is the total on the Ripple page.
spec fn is_reported(dollars: Fraction, report: Report, measure: Measure) -> Bool {
  eventual = match measure {
    :production => report.local.eventual
    :wages => report.wages?.eventual
    :imports => report.imports.eventual
  }

  eventual is some(end)
    and is_nearest(end.total.value(), dollars.top.value(), dollars.bottom.value())
}

pub fn effect_of(scenario: Scenario, measure: Measure) -> Effect {
  require scenario.region.has_households or measure != :wages
  claim (result.knock_on is none) == scenario.is_endless()
  claim if result.knock_on is some(rest) { (rest.induced is not none) == scenario.is_spending() }
  claim is_direct(result.direct, scenario.region.value, measure, scenario.ripple.demand)
  claim if result.knock_on is some(rest) {
    is_eventual(rest.total, scenario.region.value, measure, scenario.ripple.demand)
      and is_reported(rest.total, scenario.report.value, measure)
  }

  // The total with spending off is where Indirect ends and Induced begins.
  claim if result.knock_on is some(rest) {
    any off: Fraction {
      is_eventual(off, scenario.region.value, measure, scenario.demand())
        and is_difference(rest.indirect, off, result.direct)
        and if rest.induced is some(induced) { is_difference(induced, rest.total, off) }
    }
  }

  (table, ripple) = (scenario.region.value, scenario.ripple)
  direct = made_directly(scenario).dollars(table, measure)
  ahead = ripple.outlook else return Effect { direct, knock_on: none }
  in_all = Made { economy: ripple.judged.economy, amounts: ahead.total, unit: ripple.unit }
  unspent: Fraction? = if scenario.is_spending() {
    made_without_spending(scenario).dollars(table, measure)
  } else {
    none
  }

  total = in_all.dollars(table, measure)
  proof total_is_reported(scenario, in_all, measure, total)
  split(direct, unspent, total)
}

proof fn total_is_reported(scenario: Scenario, made: Made, measure: Measure, total: Fraction) {
  require scenario.ripple.outlook is some(ahead) and made.amounts == ahead.total
  require made.economy == scenario.ripple.judged.economy, made.unit == scenario.ripple.unit
  require made.comes_to(scenario.region.value, measure, total)
  claim is_reported(total, scenario.report.value, measure) by { cases measure }

  if measure == :wages and scenario.is_spending() and scenario.report.wages?.eventual is some(end) {
    (scale, income) = (made.economy.scale.value(), made.amounts[scenario.size()].value())

    // Households have no final demand, so all that they make is the wages that they're paid.
    prove total.top.value() == scale * income
    scaling_keeps_cents(end.total.value(), income, made.unit.value(), scale)
  }
}

// If spending is on, `unspent` is what the total would be with it off.
fn split(direct: Fraction, unspent: Fraction?, total: Fraction) -> Effect {
  indirect = (unspent else total).minus(direct)
  induced = unspent.map(dollars => total.minus(dollars))
  Effect { direct, knock_on: KnockOn { indirect, induced, total } }
}

fn made_directly(scenario: Scenario) -> Made {
  amounts = scenario.ripple.demand.map(dollars => Integer.from_int(dollars))
  Made { economy: scenario.ripple.judged.economy, amounts, unit: Integer.from_int(1) }
}

// Solving the industries' table too would double the wait for each edit. So this starts from the
// total with spending on, and takes away all that follows from the households' income.
fn made_without_spending(scenario: Scenario) -> Made {
  require scenario.is_spending()
  claim scenario.region.starts_with(result.economy) and result.meets(scenario.demand())

  (judged, households) = (scenario.ripple.judged, scenario.size())
  :dies_away(solution) = judged.verdict else panic("the rounds die away")
  total = solution.total(judged.economy, scenario.ripple.demand)
  echo = solution.per_dollar[households]
  amounts = List.filled_by(
    households,
    i => total[i].mul(echo[households]).sub(total[households].mul(echo[i])),
  )
  unit = solution.divisor.mul(echo[households])

  economy = scenario.region.economy(is_spending: false)
  check_total(economy, scenario.demand(), amounts, unit)
  Made { economy, amounts, unit }
}

// All the wages that $1 of final demand for `industry` leads to.
pub fn wages_per_dollar(scenario: Scenario, industry: Size) -> Fraction? {
  require scenario.region.has_households, industry < scenario.size()
  claim (result is none) == scenario.is_endless()
  claim if result is some(wages) {
    one_dollar = one_dollar_for(industry, scenario.ripple.buyers())
    is_eventual(wages, scenario.region.value, :wages, one_dollar)
  }

  judged = scenario.ripple.judged
  :dies_away(solution) = judged.verdict else return none
  made = Made {
    economy: judged.economy,
    amounts: solution.per_dollar[industry],
    unit: solution.divisor,
  }

  made.dollars(scenario.region.value, :wages)
}
