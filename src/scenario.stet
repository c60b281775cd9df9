// A region, a change in its final demand, and how far that has spread. The large parts are shared,
// so a Scenario is cheap to copy.
import ./economy { Amount }
import ./fraction { Fraction }
import ./region { Region }
import ./report { Report, is_report_of, report_of, shows_imports, shows_industry }
import ./ripple { Ripple }
import ./verdict { Judged, is_multiplier }

pub type Scenario {
  pub readonly region: Frozen<Region>,
  pub readonly ripple: Frozen<Ripple>,
  pub readonly report: Frozen<Report>,
}
  // The figures always belong to this table.
  claim is_for(@ripple.judged.value, @region.value)
  claim @report.value == report_of(@ripple.value, @region.imports)
  claim is_report_of(@report.value, @ripple.value, @region.imports)

spec fn is_for(judged: Judged, region: Region) -> Bool {
  judged.economy.purchases == region.purchases and judged.economy.outputs == region.outputs
}

pub fn Scenario.new(take region: Region, demand: [Int], round: Size) -> Scenario {
  require demand.size == region.size()
  claim result.region.value == region and result.ripple.demand == demand and result.round() == round

  ripple = Ripple(Frozen.of(verdict.judge(region.economy())), demand, round)
  assemble(Frozen.of(region), ripple)
}

fn assemble(region: Frozen<Region>, take ripple: Ripple) -> Scenario {
  proved require is_for(ripple.judged.value, region.value)
  claim result.region == region and result.ripple.value == ripple

  report = Frozen.of(report_of(ripple, region.imports))
  Scenario { region, ripple: Frozen.of(ripple), report }
}

pub fn Scenario.size(self) -> Size { @region.size() }

pub fn Scenario.round(self) -> Size { @ripple.round }

// It has the same table and the same change in demand, though it may be in another round.
pub spec fn Scenario.is_set_up_as(self, other: Scenario) -> Bool {
  @region == other.region and @ripple.demand == other.ripple.demand
}

pub fn Scenario.at_round(self, round: Size) -> Scenario {
  claim result.is_set_up_as(self) and result.round() == round

  if round == @round() { return self }
  if round == @round() + 1 { return assemble(@region, (copy @ripple.value).next()) }
  assemble(@region, Ripple(@ripple.judged, @ripple.demand, round))
}

pub fn Scenario.with_demand(self, industry: Size, dollars: Int) -> Scenario {
  require industry < @size()
  claim result.region == @region and result.round() == @round()
  claim result.ripple.demand == @ripple.demand.with_item_at(industry, dollars)

  var demand = copy @ripple.demand
  demand[industry] = dollars
  assemble(@region, Ripple(@ripple.judged, demand, @round()))
}

pub fn Scenario.is_endless(self) -> Bool { @ripple.judged.verdict is :endless(_) }

pub fn Scenario.multiplier(self, industry: Size) -> Fraction? {
  require industry < @size()
  claim (result is none) == @is_endless()
  claim if result is some(multiplier) {
    is_multiplier(multiplier, @ripple.judged.economy, industry)
  }

  :dies_away(solution) = @ripple.judged.verdict else return none
  solution.multipliers[industry]
}

// Whether what's still to come is too small to show.
pub fn Scenario.has_settled(self) -> Bool {
  (@report.industries + [@report.local, @report.imports]).all(figures => {
    figures.eventual is some(end) and end.to_come.is_zero()
  })
}

// The sellers are the industries, and after them imports. Each has a bar and a row of the table.
pub fn Scenario.seller_name(self, seller: Size) -> Str {
  if seller == @size() { region.imports_name } else { @region.names[seller] }
}

pub fn Scenario.seller_row(self, seller: Size) -> [Amount] {
  require seller <= @size()
  claim result == if seller < @size() { @region.purchases[seller] } else { @region.imports }

  if seller == @size() { @region.imports } else { @region.purchases[seller] }
}

pub fn Scenario.seller_figures(self, seller: Size) -> read report.Figures {
  require seller <= @size()
  claim if seller < @size() { shows_industry(result, @ripple.value, seller) }
  claim if seller == @size() { shows_imports(result, @ripple.value, @region.imports) }

  if seller == @size() { @report.imports } else { @report.industries[seller] }
}
