import ./fraction { Fraction }
import ./made_up { MadeUp }
import ./verdict

type Round = Int where 0 <= it <= 12

fn ripple_of(economy: Economy, demand: [Int], round: Size) -> Ripple {
  Ripple(Frozen.of(verdict.judge(economy)), demand, round)
}

fn Ripple.shown(self, figures: [Integer]) -> List<Text> {
  figures.map(figure => Fraction(figure, @unit).text(20))
}

test "houses order boards, and boards order logs" {
  ripple = ripple_of(Economy([[0, 0, 0], [30, 0, 0], [0, 25, 10]], [100, 50, 100]), [100, 0, 0], 2)
  ahead = ripple.outlook else panic("it dies away")
  expect ripple.shown(ripple.change) == ["0.00", "0.00", "15.00"]
  expect ripple.shown(ripple.so_far) == ["100.00", "30.00", "15.00"]
  expect ripple.shown(ahead.to_come) == ["0.00", "0.00", "1.67"]
  expect ripple.shown(ahead.total) == ["100.00", "30.00", "16.67"]
}

test "rounds that never die away can be followed, but have no total" {
  ripple = ripple_of(Economy([[2]], [1]), [-1], 100)
  expect ripple.outlook is none and ripple.shown(ripple.change) == ["-1.27e30"]
}

test "the rounds agree with plain floats" (table: MadeUp, round: Round) {
  demand = table.demand()
  var change = demand.map(dollars => F64(dollars)), so_far = copy change
  var sizes = change.map(dollars => dollars.abs()), tolerance = 1e-9
  for _ in 0..round {
    change = table.plain_round(change)
    sizes = table.plain_round(sizes)
    for i, dollars in change {
      so_far[i] += dollars
      tolerance += sizes[i] * 1e-12  // Rises and falls can cancel, but their rounding doesn't.
    }
  }

  ripple = ripple_of(table.economy(), demand, round)
  for i in 0..table.size {
    exact_change = ripple.change[i].divide_to_float(ripple.unit) else panic("it's finite")
    exact_so_far = ripple.so_far[i].divide_to_float(ripple.unit) else panic("it's finite")
    expect (exact_change - change[i]).abs() <= tolerance
    expect (exact_so_far - so_far[i]).abs() <= tolerance
  }
}
