// The short texts that several pages show.
import ./fraction { Fraction }
import ./paint { figure, withheld }
import ./region { Cell }
import ./scenario { Scenario }

pub fn side_letter(side: Size) -> Str {
  if side == 0 { "A" } else { "B" }
}

pub fn dollars(demand: Int) -> Text {
  if demand > 0 { "+{demand}" } else if demand < 0 { "{demand}" } else { "·" }
}

pub fn multiplier_cell(scenario: Scenario, seller: Size) -> Text {
  if scenario.region.is_payment(seller) { return "" }
  scenario.multiplier(seller).map(multiplier => figure(multiplier.cents())) else withheld
}

// What `buyer` spends with `seller` for each dollar that it makes, in cents.
pub fn share(scenario: Scenario, seller: Size, buyer: Size) -> Text {
  amount = scenario.region.amount(Cell { row: seller, buyer })
  figure(Fraction.of_ints(amount.units, scenario.region.outputs[buyer].units).times(100).cents())
}
