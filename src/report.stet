// The figures that the screen shows for a ripple.
import big { Integer, power }
import ./economy {
  Amount, Economy, added, ordered, produced, round_of, spent, spent_is_linear, values,
}
import ./fraction { Fraction, is_nearest, nearest_cents }
import ./region { Region }
import ./ripple { Ripple, rounds_through }

part proofs/report

pub data Eventual { to_come: Integer, total: Integer }

// One bar's figures, in cents. Each is rounded by itself from the exact one.
pub type Figures {
  pub readonly change: Integer,
  pub readonly so_far: Integer,
  pub readonly eventual: Eventual?,
}
  // On the screen, the rounds so far plus what's to come are within a cent of the total.
  claim if @eventual is some(end) {
    -1 <= @so_far.value() + end.to_come.value() - end.total.value() <= 1
  }

// `local` is all the industries together. It doesn't include `wages` or `imports`.
pub data Report { industries: List<Figures>, local: Figures, wages: Figures?, imports: Figures }

// Each seller's figures, in the table's order.
pub fn Report.bars(self) -> List<Figures> {
  if @wages is some(wages) { @industries + [wages, @imports] } else { @industries + [@imports] }
}

// Each figure of industry `i`'s bar is its own in the ripple, to the nearest cent.
pub spec fn shows_industry(figures: Figures, ripple: Ripple, i: Int) -> Bool {
  unit = ripple.unit.value()
  0 <= i < ripple.demand.size
    and is_nearest(figures.change.value(), ripple.change[i].value(), unit)
    and is_nearest(figures.so_far.value(), ripple.so_far[i].value(), unit)
    and (figures.eventual is none) == (ripple.judged.verdict is :endless(_))
    and if figures.eventual is some(end) and ripple.outlook is some(ahead) {
      is_nearest(end.to_come.value(), ahead.to_come[i].value(), unit)
        and is_nearest(end.total.value(), ahead.total[i].value(), unit)
    }
}

// Each figure is the exact sum of the industries', to the nearest cent.
pub spec fn shows_local(figures: Figures, ripple: Ripple) -> Bool {
  (economy, unit) = (ripple.judged.economy, ripple.unit.value())
  is_nearest(figures.change.value(), produced(economy, ripple.change), unit)
    and is_nearest(figures.so_far.value(), produced(economy, ripple.so_far), unit)
    and (figures.eventual is none) == (ripple.judged.verdict is :endless(_))
    and if figures.eventual is some(end) and ripple.outlook is some(ahead) {
      is_nearest(end.to_come.value(), produced(economy, ahead.to_come), unit)
        and is_nearest(end.total.value(), produced(economy, ahead.total), unit)
    }
}

// What's paid in `round` on a row that starts no further round, as for Imports. It's for the round
// before's production, and on the same scale as `round_of`.
pub spec fn paid_in(economy: Economy, row: [Amount], demand: [Int], round: Int) -> Int {
  if round <= 0 { return 0 }
  spent(row, economy.weights, round_of(economy, demand, round - 1), row.size)
}

// The payments of the rounds from 0 to `round`, added up, on the same scale.
pub spec fn paid_through(economy: Economy, row: [Amount], demand: [Int], round: Int) -> Int {
  if round <= 0 { return 0 }
  economy.scale.value() * paid_through(economy, row, demand, round - 1)
    + paid_in(economy, row, demand, round)
}

// The total is what's paid in order to make the industries' totals. What's to come is for this
// round's production and all that follows it.
pub spec fn shows_payments(figures: Figures, ripple: Ripple, row: [Amount]) -> Bool {
  (economy, demand, round) = (ripple.judged.economy, ripple.demand, ripple.round)
  finer = ripple.first_unit.value() * economy.scale.value()
  unit = ripple.unit.value() * economy.scale.value()
  is_nearest(figures.change.value(), finer * paid_in(economy, row, demand, round), unit)
    and is_nearest(figures.so_far.value(), finer * paid_through(economy, row, demand, round), unit)
    and (figures.eventual is none) == (ripple.judged.verdict is :endless(_))
    and if figures.eventual is some(end) and ripple.outlook is some(ahead) {
      to_come = spent(row, economy.weights, values(ripple.change), row.size)
        + spent(row, economy.weights, values(ahead.to_come), row.size)
      total = spent(row, economy.weights, values(ahead.total), row.size)
      is_nearest(end.to_come.value(), to_come, unit) and is_nearest(end.total.value(), total, unit)
    }
}

pub spec fn is_report_of(report: Report, ripple: Ripple, table: Region) -> Bool {
  (size, buyers) = (table.names.size, ripple.demand.size)
  table.starts_with(ripple.judged.economy)
    and report.industries.size == size
    and (every i, figures in report.industries { shows_industry(figures, ripple, i) })
    and shows_local(report.local, ripple)
    and shows_payments(report.imports, ripple, table.imports[..buyers])
    and (report.wages is not none) == table.has_households
    and if report.wages is some(wages) {
      if ripple.judged.economy.is_spending {
        shows_industry(wages, ripple, size)
      } else {
        shows_payments(wages, ripple, table.purchases[size][..buyers])
      }
    }
}

pub fn report_of(ripple: Ripple, table: Region) -> Report {
  proved require table.starts_with(ripple.judged.economy)
  claim is_report_of(result, ripple, table)

  Report {
    industries: List.filled_by(table.size(), i => industry_figures(ripple, i)),
    local: local_figures(ripple),
    wages: wage_figures(ripple, table),
    imports: payment_figures(ripple, table.imports[..ripple.buyers()]),
  }
}

// If households are in the rounds, their wages are what they make.
fn wage_figures(ripple: Ripple, table: Region) -> Figures? {
  if not table.has_households { return none }
  if ripple.is_spending() { return industry_figures(ripple, table.wages_row()) }
  payment_figures(ripple, table.row(table.wages_row(), ripple.buyers()))
}

fn industry_figures(ripple: Ripple, i: Size) -> Figures {
  require i < ripple.buyers()
  claim shows_industry(result, ripple, i)

  exact = ripple.outlook.map(ahead => Eventual { to_come: ahead.to_come[i], total: ahead.total[i] })
  rounded(ripple.change[i], ripple.so_far[i], exact, ripple.unit)
}

fn local_figures(ripple: Ripple) -> Figures {
  claim shows_local(result, ripple)

  economy = ripple.judged.economy
  if ripple.outlook is some(ahead) {
    spec size = economy.industries
    proof sums_add(ripple.so_far[..size], ahead.to_come[..size], ahead.total[..size])
  }

  exact = ripple.outlook.map(ahead => Eventual {
    to_come: economy.production(ahead.to_come),
    total: economy.production(ahead.total),
  })

  rounded(economy.production(ripple.change), economy.production(ripple.so_far), exact, ripple.unit)
}

// The row is paid for alongside local goods, so what's made in one round is paid for in the next,
// and the payments for this round's production are still to come.
fn payment_figures(ripple: Ripple, row: [Amount]) -> Figures {
  require row.size == ripple.buyers()
  claim shows_payments(result, ripple, row)

  economy = ripple.judged.economy
  earlier = List.filled_by(row.size, i => ripple.so_far[i].sub(ripple.change[i]))
  var exact: Eventual? = none
  if ripple.outlook is some(ahead) {
    later = List.filled_by(row.size, i => ripple.change[i].add(ahead.to_come[i]))
    proof payments_add(row, economy.weights, ripple.change, ahead.to_come, later)
    proof payments_add(row, economy.weights, earlier, later, ahead.total)
    exact = Eventual {
      to_come: economy.spent_on(row, later),
      total: economy.spent_on(row, ahead.total),
    }
  }

  proof change_is_this_rounds_payments(ripple, row)
  proof so_far_is_all_rounds_payments(ripple, row, values(earlier))
  change = economy.spent_on(row, ripple.previous).mul(economy.scale)
  rounded(change, economy.spent_on(row, earlier), exact, ripple.unit.mul(economy.scale))
}

fn rounded(change: Integer, so_far: Integer, exact: Eventual?, unit: Integer) -> Figures {
  proved require unit.value() > 0
  proved require if exact is some(end) { so_far.value() + end.to_come.value() == end.total.value() }
  claim is_nearest(result.change.value(), change.value(), unit.value())
  claim is_nearest(result.so_far.value(), so_far.value(), unit.value())
  claim (result.eventual is none) == (exact is none)
  claim if result.eventual is some(shown) and exact is some(end) {
    is_nearest(shown.to_come.value(), end.to_come.value(), unit.value())
      and is_nearest(shown.total.value(), end.total.value(), unit.value())
  }

  Figures {
    change: nearest_cents(change, unit),
    so_far: nearest_cents(so_far, unit),
    eventual: exact.map(end => Eventual {
      to_come: nearest_cents(end.to_come, unit),
      total: nearest_cents(end.total, unit),
    }),
  }
}

// `buyer` changed its production by `made` in the round before, and so its purchases by `bought`.
pub data Cause { buyer: Size, made: Fraction, bought: Fraction }

// `made` is the buyer's own change in the round before, and `bought` is that times the share of its
// output that it spends on `row`.
pub spec fn is_cause(cause: Cause, ripple: Ripple, row: [Amount]) -> Bool {
  (economy, buyer, made, bought) = (ripple.judged.economy, cause.buyer, cause.made, cause.bought)
  last = ripple.round - 1
  buyer < row.size
    and row.size == ripple.demand.size
    and bought.bottom == ripple.unit
    and if last < 0 {
      made.top.value() == 0
    } else {
      made.top.value() * power(economy.scale.value(), last)
        == round_of(economy, ripple.demand, last)[buyer] * made.bottom.value()
    }
    and made.bottom == bought.bottom
    and bought.top.value() * economy.outputs[buyer].units == made.top.value() * row[buyer].units
}

// What these buyers bought between them, times the ripple's `unit`.
pub spec fn bought_by(found: [Cause]) -> Int { found.sum(cause => cause.bought.top.value()) }

// What each buyer spent in this round on `row`, which is a seller's row of the table, or imports.
pub fn causes(ripple: Ripple, row: [Amount]) -> List<Cause> {
  require row.size == ripple.buyers()
  claim result.size == row.size
  claim every i, cause in result { cause.buyer == i and is_cause(cause, ripple, row) }
  claim bought_by(result)
    == spent(row, ripple.judged.economy.weights, values(ripple.previous), row.size)

  spec economy = ripple.judged.economy
  var found = List<Cause>()
  for buyer in 0..row.size {
    // The causes add up buyer by buyer, just as `spent` does.
    invariant found.size == buyer
    invariant bought_by(found) == spent(row, economy.weights, values(ripple.previous), buyer)

    found.push(cause_of(ripple, row, buyer))
  }

  found
}

fn cause_of(ripple: Ripple, row: [Amount], buyer: Size) -> Cause {
  require row.size == ripple.buyers(), buyer < row.size
  claim result.buyer == buyer and is_cause(result, ripple, row)

  proof previous_in_dollars(ripple, buyer)
  (economy, made) = (ripple.judged.economy, ripple.previous[buyer])
  Cause {
    buyer,
    made: Fraction(made.mul(economy.scale), ripple.unit),
    bought: Fraction(economy.weights[buyer].mul(made).mul_int(row[buyer].units), ripple.unit),
  }
}

pub proof fn causes_explain_the_whole_change(ripple: Ripple, seller: Size) {
  require ripple.round > 0, seller < ripple.buyers()
  claim bought_by(causes(ripple, ripple.judged.economy.purchases[seller]))
    == ripple.change[seller].value()
}

// Added up exactly and then rounded, the buyers' payments are the change in the row's bar.
pub proof fn causes_explain_the_payments(figures: Figures, ripple: Ripple, row: [Amount]) {
  require shows_payments(figures, ripple, row)
  claim is_nearest(
    figures.change.value(),
    spent(row, ripple.judged.economy.weights, values(ripple.previous), row.size),
    ripple.unit.value(),
  )

  change_is_this_rounds_payments(ripple, row)
}
