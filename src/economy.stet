// What the region's industries buy from each other, which is all that drives the rounds. Imports
// are left out of it on purpose: code that has only an Economy can't bring them back.
// Households are in it only if they spend their wages. The rounds then treat them as one more
// industry, but their income isn't production.
//
// The arithmetic is in whole numbers. For each dollar that it makes, a buyer spends
// `purchases[seller][buyer] / outputs[buyer]` with a seller. `scale` is a common denominator of
// those shares, so each round's figures are `scale` times finer than the last one's.
import big { Integer }

// An entry of a table, in whatever unit of money the table uses.
pub type Money = Decimal(6)
pub type Amount = Money where 0 <= it < 1_000_000_000_000
pub type Output = Money where 0 < it < 1_000_000_000_000

pub type Economy {
  pub readonly purchases: List<List<Amount>>,
  pub readonly outputs: List<Output>,
  pub readonly scale: Integer,
  pub readonly weights: List<Integer>,
  // How many of the buyers are industries. If `is_spending`, households come after them.
  pub readonly industries: Size,
  pub readonly is_spending: Bool,
}
  claim @outputs.size == @industries + (if @is_spending { 1 } else { 0 })
  claim @purchases.size == @outputs.size and @weights.size == @outputs.size
  claim every row in @purchases { row.size == @outputs.size }
  claim @scale.value() > 0
  // A purchase times its buyer's weight, over `scale`, is its share of that buyer's output.
  claim every buyer in 0..@outputs.size {
    @weights[buyer].value() > 0
      and @weights[buyer].value() * @outputs[buyer].units == @scale.value()
  }

// If `is_spending`, the last row and column are the households'.
pub fn Economy.new(
  take purchases: List<List<Amount>>,
  take outputs: List<Output>,
  is_spending: Bool = false,
) -> Economy {
  require purchases.size == outputs.size, purchases.all(row => row.size == outputs.size)
  claim result.purchases == purchases and result.outputs == outputs
  claim result.industries == outputs.size - (if is_spending { 1 } else { 0 })

  scale = common_multiple(outputs)
  weights = outputs.map(output => divide_exactly(scale, Integer.from_int(output.units)))
  industries = if is_spending { outputs.size - 1 } else { outputs.size }
  Economy { purchases, outputs, scale, weights, industries, is_spending }
}

fn common_multiple(outputs: [Output]) -> Integer {
  claim result.value() > 0

  var multiple = Integer.from_int(1)
  for output in outputs {
    units = Integer.from_int(output.units)
    shared = multiple.magnitude.gcd(units.magnitude).to_integer()
    multiple = multiple.mul(divide_exactly(units, shared))
  }

  if multiple.sign() <= 0 { panic("every output is positive") }
  multiple
}

pub fn divide_exactly(dividend: Integer, divisor: Integer) -> Integer {
  claim result.value() * divisor.value() == dividend.value()

  division = dividend.div_rem_truncated(divisor) else panic("the divisor isn't zero")
  if not division.remainder.is_zero() { panic("the division leaves nothing over") }
  take division.quotient
}

pub spec fn added(numbers: [Integer]) -> Int { numbers.sum(number => number.value()) }

pub fn sum_of(numbers: [Integer]) -> Integer {
  claim result.value() == added(numbers)

  var sum = Integer.from_int(0)
  for number in numbers { sum = sum.add(number) }
  sum
}

pub fn Economy.size(self) -> Size { @outputs.size }

// All the local production among these figures, which leaves out the households' income.
pub spec fn produced(economy: Economy, made: [Integer]) -> Int {
  added(made[..min(economy.industries, made.size)])
}

pub fn Economy.production(self, made: [Integer]) -> Integer {
  require made.size == @size()
  claim result.value() == produced(self, made)

  sum_of(made[..@industries])
}

pub spec fn values(numbers: [Integer]) -> [Int] {
  claim result.size == numbers.size
  claim every i in 0..numbers.size { result[i] == numbers[i].value() }

  numbers.map(number => number.value())
}

// What the first `buyers` industries spend on one row of the table in order to make `made`, times
// `scale`.
pub spec fn spent(row: [Amount], weights: [Integer], made: [Int], buyers: Int) -> Int {
  if buyers <= 0 or buyers > row.size or buyers > weights.size or buyers > made.size { return 0 }
  last = buyers - 1
  spent(row, weights, made, last) + row[last].units * (weights[last].value() * made[last])
}

// What all the industries order from `seller` in order to make `made`, times `scale`.
pub spec fn ordered(economy: Economy, made: [Int], seller: Int) -> Int {
  if not 0 <= seller < economy.purchases.size { return 0 }
  spent(economy.purchases[seller], economy.weights, made, economy.outputs.size)
}

// What's spent is linear in what's made.
pub proof fn spent_is_linear(
  row: [Amount],
  weights: [Integer],
  buyers: Int,
  a: Int,
  xs: [Int],
  b: Int,
  ys: [Int],
  c: Int,
  zs: [Int],
) {
  require ys.size == xs.size, zs.size == xs.size
  require every i in 0..xs.size { a * xs[i] == b * ys[i] + c * zs[i] }
  claim a * spent(row, weights, xs, buyers)
    == b * spent(row, weights, ys, buyers) + c * spent(row, weights, zs, buyers)
  decreases buyers

  if 0 < buyers <= min(row.size, min(weights.size, xs.size)) {
    last = buyers - 1
    spent_is_linear(row, weights, last, a, xs, b, ys, c, zs)
  }
}

pub proof fn orders_are_linear(
  economy: Economy,
  a: Int,
  xs: [Int],
  b: Int,
  ys: [Int],
  c: Int,
  zs: [Int],
) {
  require ys.size == xs.size, zs.size == xs.size
  require every i in 0..xs.size { a * xs[i] == b * ys[i] + c * zs[i] }
  claim every i in 0..economy.size() {
    a * ordered(economy, xs, i) == b * ordered(economy, ys, i) + c * ordered(economy, zs, i)
  } by {
    spent_is_linear(economy.purchases[i], economy.weights, economy.size(), a, xs, b, ys, c, zs)
  }
}

// Making more never orders less.
pub proof fn spent_is_monotone(
  row: [Amount],
  weights: [Integer],
  buyers: Int,
  a: Int,
  xs: [Int],
  b: Int,
  ys: [Int],
) {
  require ys.size == xs.size, every weight in weights { weight.value() > 0 }
  require every i in 0..xs.size { a * xs[i] <= b * ys[i] }
  claim a * spent(row, weights, xs, buyers) <= b * spent(row, weights, ys, buyers)
  decreases buyers

  if 0 < buyers <= min(row.size, min(weights.size, xs.size)) {
    last = buyers - 1
    spent_is_monotone(row, weights, last, a, xs, b, ys)
  }
}

pub proof fn scaling_keeps_order(factor: Int, low: Int, high: Int) {
  require factor >= 0, low <= high
  claim factor * low <= factor * high
}

pub proof fn orders_are_monotone(economy: Economy, a: Int, xs: [Int], b: Int, ys: [Int]) {
  require ys.size == xs.size, every i in 0..xs.size { a * xs[i] <= b * ys[i] }
  claim every i in 0..economy.size() {
    a * ordered(economy, xs, i) <= b * ordered(economy, ys, i)
  } by {
    spent_is_monotone(economy.purchases[i], economy.weights, economy.size(), a, xs, b, ys)
  }
}

// The change in each industry's production in one round, times `scale` to the power of `round`.
// Round 0 is the change in final demand itself.
pub spec fn round_of(economy: Economy, demand: [Int], round: Int) -> [Int] {
  claim result.size == demand.size

  if round <= 0 { return demand }
  before = round_of(economy, demand, round - 1)
  range_list(0, demand.size).map(seller => ordered(economy, before, seller))
}

// What each industry is asked for when the industries make `made`, times `scale`.
pub fn Economy.orders(self, made: [Integer]) -> List<Integer> {
  require made.size == @size()
  claim result.size == @size()
  claim every seller in 0..@size() {
    result[seller].value() == ordered(self, values(made), seller)
  }

  @spent_on_each(@purchases, made)
}

// The same for one row that has an amount for each buyer.
pub fn Economy.spent_on(self, row: [Amount], made: [Integer]) -> Integer {
  require made.size == @size(), row.size == @size()
  claim result.value() == spent(row, @weights, values(made), @size())

  @spent_on_each([copy row], made)[0]
}

fn Economy.spent_on_each(self, rows: [List<Amount>], made: [Integer]) -> List<Integer> {
  require made.size == @size(), rows.all(row => row.size == @size())
  claim result.size == rows.size
  claim every i in 0..rows.size {
    result[i].value() == spent(rows[i], @weights, values(made), @size())
  }

  // Both factors may be long, so they're multiplied once here and not once for each row.
  weighted = List.filled_by(@size(), buyer => @weights[buyer].mul(made[buyer]))
  var sums = List<Integer>()
  for at, row in rows {
    invariant sums.size == at
    invariant every i in 0..at {
      sums[i].value() == spent(rows[i], @weights, values(made), @size())
    }

    var sum = Integer.from_int(0)
    for buyer, amount in row {
      invariant sum.value() == spent(row, @weights, values(made), buyer)

      sum = sum.add(weighted[buyer].mul_int(amount.units))
    }

    sums.push(sum)
  }

  sums
}
