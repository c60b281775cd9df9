// The lemmas that the report's claims need. None of this runs.
part of report

proof fn sums_add(xs: [Integer], ys: [Integer], zs: [Integer]) {
  require ys.size == xs.size, zs.size == xs.size
  require every i in 0..xs.size { xs[i].value() + ys[i].value() == zs[i].value() }
  claim added(xs) + added(ys) == added(zs)

  last = xs.size - 1
  if last >= 0 { sums_add(xs[..last], ys[..last], zs[..last]) }
}

proof fn payments_add(
  row: [Amount],
  weights: [Integer],
  xs: [Integer],
  ys: [Integer],
  sums: [Integer],
) {
  require xs.size == sums.size, ys.size == sums.size
  require every i in 0..sums.size { xs[i].value() + ys[i].value() == sums[i].value() }
  claim spent(row, weights, values(xs), row.size) + spent(row, weights, values(ys), row.size)
    == spent(row, weights, values(sums), row.size)

  spent_is_linear(row, weights, row.size, 1, values(sums), 1, values(xs), 1, values(ys))
}

proof fn change_is_this_rounds_payments(ripple: Ripple, row: [Amount]) {
  claim spent(row, ripple.judged.economy.weights, values(ripple.previous), row.size)
    == ripple.first_unit.value() * paid_in(ripple.judged.economy, row, ripple.demand, ripple.round)

  economy = ripple.judged.economy
  before = round_of(economy, ripple.demand, ripple.round - 1)
  factor = if ripple.round == 0 { 0 } else { ripple.first_unit.value() }
  spent_is_linear(
    row,
    economy.weights,
    row.size,
    1,
    values(ripple.previous),
    factor,
    before,
    0,
    before,
  )
}

proof fn so_far_is_all_rounds_payments(ripple: Ripple, row: [Amount], earlier: [Int]) {
  require earlier.size == ripple.demand.size
  require every i in 0..earlier.size {
    earlier[i] == ripple.so_far[i].value() - ripple.change[i].value()
  }

  claim spent(row, ripple.judged.economy.weights, earlier, row.size)
    == ripple.first_unit.value() * ripple.judged.economy.scale.value()
      * paid_through(ripple.judged.economy, row, ripple.demand, ripple.round)

  economy = ripple.judged.economy
  finer = ripple.first_unit.value() * economy.scale.value()
  payments_for_earlier(economy, row, ripple.demand, ripple.round, finer, earlier)
}

// Paying for all the earlier rounds' production at once comes to the same as round by round.
proof fn payments_for_earlier(
  economy: Economy,
  row: [Amount],
  demand: [Int],
  round: Int,
  factor: Int,
  earlier: [Int],
) {
  require earlier.size == demand.size
  require every i in 0..demand.size {
    earlier[i] == factor * rounds_through(economy, demand, round - 1, i)
  }

  claim spent(row, economy.weights, earlier, row.size)
    == factor * paid_through(economy, row, demand, round)
  decreases round

  if round <= 0 {
    spent_is_linear(row, economy.weights, row.size, 1, earlier, 0, earlier, 0, earlier)
  } else {
    before = range_list(0, demand.size).map(i => rounds_through(economy, demand, round - 2, i))
    last = round_of(economy, demand, round - 1)
    payments_for_earlier(economy, row, demand, round - 1, 1, before)
    spent_is_linear(
      row,
      economy.weights,
      row.size,
      1,
      earlier,
      factor * economy.scale.value(),
      before,
      factor,
      last,
    )
  }
}

proof fn previous_in_dollars(ripple: Ripple, buyer: Size) {
  require buyer < ripple.demand.size
  claim if ripple.round > 0 {
    (economy, last) = (ripple.judged.economy, ripple.round - 1)
    ripple.previous[buyer].value() * economy.scale.value() * power(economy.scale.value(), last)
      == round_of(economy, ripple.demand, last)[buyer] * ripple.unit.value()
  }
}
