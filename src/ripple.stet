// One change in final demand, followed through an economy a round at a time.
import big { Integer, power }
import ./economy { Economy, ordered, orders_are_linear, round_of, values }
import ./verdict { Judged, is_total }

// One industry's rounds from 0 to `round`, added up, on the same scale as `round_of`.
pub spec fn rounds_through(economy: Economy, demand: [Int], round: Int, industry: Int) -> Int {
  if not 0 <= industry < demand.size or round < 0 { return 0 }
  economy.scale.value() * rounds_through(economy, demand, round - 1, industry)
    + round_of(economy, demand, round)[industry]
}

// `to_come` is all the knock-on from `change`: what `change` orders, and what it orders itself.
spec fn is_knock_on(economy: Economy, change: [Int], to_come: [Int]) -> Bool {
  to_come.size == change.size and every i in 0..change.size {
    economy.scale.value() * to_come[i] == ordered(economy, change, i) + ordered(economy, to_come, i)
  }
}

pub data Outlook { to_come: List<Integer>, total: List<Integer> }

// Each list has a figure for each industry, in dollars times `unit`. Only `previous`, which is the
// round before's `change`, is still in that round's unit.
pub type Ripple {
  pub readonly judged: Frozen<Judged>,
  pub readonly demand: List<Int>,
  pub readonly round: Size,
  pub readonly unit: Integer,
  pub readonly first_unit: Integer,
  pub readonly previous: List<Integer>,
  pub readonly change: List<Integer>,
  pub readonly so_far: List<Integer>,
  pub readonly outlook: Outlook?,
}
  claim @demand.size == @judged.economy.outputs.size
  claim @previous.size == @demand.size
    and @change.size == @demand.size
    and @so_far.size == @demand.size
  claim @first_unit.value() > 0 and @unit.value() > 0
  claim @unit.value() == @first_unit.value() * power(@judged.economy.scale.value(), @round)
  // The figures depend on the local purchases, the demand and the round, and on nothing else.
  claim every i in 0..@demand.size {
    @change[i].value() == @first_unit.value() * round_of(@judged.economy, @demand, @round)[i]
  }
  claim every i in 0..@demand.size {
    @so_far[i].value() == @first_unit.value() * rounds_through(@judged.economy, @demand, @round, i)
  }
  claim every i in 0..@demand.size {
    @previous[i].value()
      == if @round == 0 {
        0
      } else {
        @first_unit.value() * round_of(@judged.economy, @demand, @round - 1)[i]
      }
  }
  // After round 0, the whole of a change is what the round before ordered.
  claim every i in 0..@demand.size {
    if @round > 0 {
      @change[i].value() == ordered(@judged.economy, values(@previous), i)
    }
  }
  // There's an eventual total just when the rounds die away.
  claim (@outlook is none) == (@judged.verdict is :endless(_))
  claim if @outlook is some(ahead) {
    is_total(@judged.economy, @demand, values(ahead.total), @unit.value())
      and is_knock_on(@judged.economy, values(@change), values(ahead.to_come))
  }
  // The rounds so far plus the effect still to come are exactly the directly solved total.
  claim if @outlook is some(ahead) {
    every i in 0..@demand.size {
      @so_far[i].value() + ahead.to_come[i].value() == ahead.total[i].value()
    }
  }

// The ripple as it stands in `round`.
pub fn Ripple.new(judged: Frozen<Judged>, demand: [Int], round: Size) -> Ripple {
  require demand.size == judged.economy.size()
  claim result.judged == judged and result.demand == demand and result.round == round

  var ripple = first_round(judged, demand)
  for done in 0..round {
    invariant ripple.judged == judged and ripple.demand == demand and ripple.round == done

    ripple = ripple.next()
  }

  ripple
}

// Whether households spend their wages, and so take part in the rounds.
pub fn Ripple.is_spending(self) -> Bool {
  claim result == (@demand.size > @judged.economy.industries)

  @judged.economy.is_spending
}

// How many buyers take part in the rounds: the industries, and the households if they spend.
pub fn Ripple.buyers(self) -> Size { @demand.size }

// Whether what `seller` is paid starts another round. Imports never do, and wages do if they're
// spent.
pub fn Ripple.passes_on(self, seller: Size) -> Bool { seller < @buyers() }

fn first_round(judged: Frozen<Judged>, demand: [Int]) -> Ripple {
  require demand.size == judged.economy.size()
  claim result.judged == judged and result.demand == demand and result.round == 0

  size = demand.size
  unit = if judged.verdict is :dies_away(solution) {
    copy solution.divisor
  } else {
    Integer.from_int(1)
  }

  change = demand.map(dollars => unit.mul_int(dollars))
  var outlook: Outlook? = none
  if judged.verdict is :dies_away(solution) {
    total = solution.total(judged.economy, demand)
    to_come = List.filled_by(size, i => total[i].sub(change[i]))
    proof orders_are_linear(judged.economy, 1, values(total), 1, values(change), 1, values(to_come))
    outlook = Outlook { to_come, total }
  }

  previous = List.filled(size, Integer.from_int(0))
  Ripple {
    judged,
    demand,
    round: 0,
    unit,
    first_unit: unit,
    previous,
    change,
    so_far: change,
    outlook,
  }
}

pub fn Ripple.next(take self) -> Ripple {
  claim result.judged == @judged and result.demand == @demand and result.round == @round + 1
  claim result.previous == @change

  economy = @judged.economy
  change = economy.orders(@change)
  spec before = round_of(economy, @demand, @round)
  proof orders_are_linear(economy, 1, values(@change), @first_unit.value(), before, 0, before)
  so_far = List.filled_by(@demand.size, i => @so_far[i].mul(economy.scale).add(change[i]))
  prove every i in 0..@demand.size {
    change[i].value() == @first_unit.value() * round_of(economy, @demand, @round + 1)[i]
  }

  var outlook: Outlook? = none
  if @outlook is some(ahead) {
    outlook = ahead.next(economy, @demand, @unit, @change, change)
  }

  Ripple {
    ..self,
    round: @round + 1,
    unit: @unit.mul(economy.scale),
    previous: @change,
    change,
    so_far,
    outlook,
  }
}

// What's to come goes through the table as a round does. It isn't the total less the rounds so far,
// so it's a fact about the arithmetic that the three agree.
fn Outlook.next(
  self,
  economy: Economy,
  demand: [Int],
  unit: Integer,
  last: [Integer],
  change: [Integer],
) -> Outlook {
  proved require is_total(economy, demand, values(@total), unit.value())
  proved require last.size == demand.size and change.size == demand.size
  proved require is_knock_on(economy, values(last), values(@to_come))
  proved require every i in 0..demand.size {
    change[i].value() == ordered(economy, values(last), i)
  }

  claim is_total(economy, demand, values(result.total), unit.value() * economy.scale.value())
  claim is_knock_on(economy, values(change), values(result.to_come))
  claim every i in 0..demand.size {
    result.total[i].value() == economy.scale.value() * @total[i].value()
      and change[i].value() + result.to_come[i].value()
        == economy.scale.value() * @to_come[i].value()
  }

  to_come = economy.orders(@to_come)
  total = @total.map(dollars => dollars.mul(economy.scale))
  spec scale = economy.scale.value()
  proof orders_are_linear(economy, scale, values(@to_come), 1, values(change), 1, values(to_come))
  proof orders_are_linear(economy, 1, values(total), scale, values(@total), 0, values(@total))
  Outlook { to_come, total }
}
