// A region, a change in its final demand, and how far that has spread. The large parts are shared,
// so a Scenario is cheap to copy.
import ./economy { Amount }
import ./fraction { Fraction }
import ./names { imports_name, wages_name }
import ./region { Region }
import ./report { Report, is_report_of, report_of, shows_payments, shows_industry }
import ./ripple { Ripple }
import ./verdict { is_multiplier }

pub type Scenario {
  pub readonly region: Frozen<Region>,
  pub readonly ripple: Frozen<Ripple>,
  pub readonly report: Frozen<Report>,
  // A few of the earlier rounds, in order, so that stepping back needn't start again from round 0.
  trail: List<Frozen<Ripple>>,
}
  // The figures always belong to this table.
  claim @region.starts_with(@ripple.judged.economy)
  claim @report.value == report_of(@ripple.value, @region.value)
  claim is_report_of(@report.value, @ripple.value, @region.value)
  claim is_trail_of(@trail, @ripple.value)
  claim is_for_industries(@ripple.demand, @region.value)

// Households take no final demand.
spec fn is_for_industries(demand: [Int], table: Region) -> Bool {
  every i in table.names.size..demand.size { demand[i] == 0 }
}

spec fn is_trail_of(trail: [Frozen<Ripple>], ripple: Ripple) -> Bool {
  every earlier in trail {
    earlier.judged == ripple.judged and earlier.demand == ripple.demand
  }
}

pub fn Scenario.new(
  take region: Region,
  demand: [Int],
  round: Size,
  is_spending: Bool = false,
) -> Scenario {
  require demand.size == region.size(), region.has_households or not is_spending
  claim result.region.value == region and result.demand() == demand and result.round() == round
  claim result.is_spending() == is_spending

  judged = Frozen.of(verdict.judge(region.economy(is_spending)))
  start = Ripple(judged, if is_spending { demand + [0] } else { copy demand }, 0)
  assemble(Frozen.of(region), Frozen.of(start), [], round)
}

// Gets to `round` from `start`, or if that's too late, from the nearest round of its trail.
fn assemble(
  region: Frozen<Region>,
  start: Frozen<Ripple>,
  earlier: [Frozen<Ripple>],
  round: Size,
) -> Scenario {
  proved require region.starts_with(start.judged.economy) and is_trail_of(earlier, start.value)
  proved require is_for_industries(start.demand, region.value)
  claim result.region == region and result.ripple.demand == start.demand and result.round() == round

  var ripple = start, trail = copy earlier
  while ripple.round > round {
    ripple = trail.pop() else Frozen.of(Ripple(start.judged, start.demand, 0))
  }

  while ripple.round < round {
    trail.push(ripple)
    ripple = Frozen.of((copy ripple.value).next())
    trail.retain(kept => is_worth_keeping(kept.round, ripple.round))
  }

  Scenario { region, ripple, report: Frozen.of(report_of(ripple.value, region.value)), trail }
}

// Late rounds are too large to keep them all. So the trail has the last four rounds, the last four
// even ones, the last four multiples of 4, and so on.
fn is_worth_keeping(round: Size, now: Size) -> Bool {
  power_of_two = round & -round
  now - round <= 4 * power_of_two
}

pub fn Scenario.size(self) -> Size { @region.size() }

pub fn Scenario.sectors(self) -> Size { @region.sectors() }

pub fn Scenario.round(self) -> Size { @ripple.round }

// The change in each industry's final demand.
pub fn Scenario.demand(self) -> [Int] { @ripple.demand[..@size()] }

pub fn Scenario.is_spending(self) -> Bool { @ripple.is_spending() }

// It has the same table, change in demand and spending, though it may be in another round.
pub spec fn Scenario.is_set_up_as(self, other: Scenario) -> Bool {
  @region == other.region
    and @ripple.demand == other.ripple.demand
    and @is_spending() == other.is_spending()
}

pub fn Scenario.at_round(self, round: Size) -> Scenario {
  claim result.is_set_up_as(self) and result.round() == round

  if round == @round() { return self }
  assemble(@region, @ripple, @trail, round)
}

// It takes far less memory, and its first step back is slow.
pub fn Scenario.without_trail(self) -> Scenario { Scenario { ..self, trail: [] } }

// The rounds are kept if only the names, the imports or households who don't spend differ.
pub fn Scenario.with_table(self, take table: Region, demand: [Int]) -> Scenario {
  require demand.size == table.size()
  claim result.region.value == table and result.demand() == demand
  claim result.round() == @round() and result.is_spending() == @is_spending()

  has_same_rounds = table.economy(@is_spending()) == @ripple.judged.economy and demand == @demand()
  if not has_same_rounds { return Scenario(table, demand, @round(), @is_spending()) }
  assemble(Frozen.of(table), @ripple, @trail, @round())
}

pub fn Scenario.with_demand(self, industry: Size, dollars: Int) -> Scenario {
  require industry < @size()
  claim result.region == @region and result.round() == @round()
  claim result.ripple.demand == @ripple.demand.with_item_at(industry, dollars)

  var demand = copy @ripple.demand
  demand[industry] = dollars
  assemble(@region, Frozen.of(Ripple(@ripple.judged, demand, 0)), [], @round())
}

pub fn Scenario.with_spending(self, is_spending: Bool) -> Scenario {
  require @region.has_households
  claim result.region == @region and result.demand() == @demand() and result.round() == @round()
  claim result.is_spending() == is_spending

  Scenario(@region.value, @demand(), @round(), is_spending)
}

pub fn Scenario.is_endless(self) -> Bool { @ripple.judged.verdict is :endless(_) }

pub fn Scenario.multiplier(self, industry: Size) -> Fraction? {
  require industry < @size()
  claim (result is none) == @is_endless()
  claim if result is some(multiplier) {
    is_multiplier(multiplier, @ripple.judged.economy, industry)
  }

  :dies_away(solution) = @ripple.judged.verdict else return none
  solution.multipliers[industry]
}

// Whether what's still to come is too small to show.
pub fn Scenario.has_settled(self) -> Bool {
  (@report.bars() + [@report.local]).all(figures => {
    figures.eventual is some(end) and end.to_come.is_zero()
  })
}

pub fn Scenario.seller_name(self, seller: Size) -> Str {
  match @region.kind_of(seller) {
    :industry => @region.names[seller]
    :wages => wages_name
    :imports => imports_name
    :output => panic("total output isn't a seller")
  }
}

// A seller's row of the table, for the buyers that take part in the rounds.
pub fn Scenario.seller_row(self, seller: Size) -> [Amount] {
  require seller <= @region.imports_row()
  spec whole = if seller == @region.imports_row() {
    @region.imports
  } else {
    @region.purchases[seller]
  }

  claim result == whole[..@ripple.buyers()]

  @region.row(seller, @ripple.buyers())
}

pub fn Scenario.seller_figures(self, seller: Size) -> read report.Figures {
  require seller <= @region.imports_row()
  claim if @ripple.passes_on(seller) {
    shows_industry(result, @ripple.value, seller)
  } else {
    shows_payments(result, @ripple.value, @seller_row(seller))
  }

  kind = @region.kind_of(seller)
  if kind == :industry { return @report.industries[seller] }
  if kind == :wages and @report.wages is some(wages) { wages } else { @report.imports }
}
