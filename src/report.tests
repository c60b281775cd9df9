import ./fraction { cents_text }
import ./made_up { MadeUp }
import ./region { Region }
import ./samples { Sample }
import ./verdict

fn ripple_in(table: Region, demand: [Int], round: Size) -> Ripple {
  Ripple(Frozen.of(verdict.judge(table.economy())), demand, round)
}

fn Figures.text(self) -> Text {
  ahead = @eventual.map(end => " + {cents_text(end.to_come, 20)} = {cents_text(end.total, 20)}")
  "{cents_text(@change, 20)}, {cents_text(@so_far, 20)}{ahead else ""}"
}

test "imports leave a round after the production that needs them, and aren't counted as local" {
  table = Region("T", ["Mills"], [[50]], [20], [100])
  first = report_of(ripple_in(table, [100], 0), table)
  expect first.local.text() == "100.00, 100.00 + 100.00 = 200.00"
  expect first.imports.text() == "0.00, 0.00 + 40.00 = 40.00"

  later = report_of(ripple_in(table, [100], 2), table)
  expect later.industries[0].text() == "25.00, 175.00 + 25.00 = 200.00"
  expect later.local == later.industries[0]
  expect later.imports.text() == "10.00, 30.00 + 10.00 = 40.00"
}

test "if nothing is paid in wages, every dollar leaves as imports in the end" (made_up: MadeUp) {
  economy = made_up.economy()
  size = economy.size()
  imports = economy.outputs.map(output => Amount(output))
  outputs = List.filled_by(size, j => economy.purchases.sum(row => row[j]) + imports[j])
  table = Region("T", List.filled(size, "x"), economy.purchases, imports, outputs.map(sum => sum))
  report = report_of(ripple_in(table, made_up.demand(), 3), table)
  expect report.imports.eventual?.total == Integer.from_int(100 * made_up.demand().sum())
}

test "the sawmills' second round comes from the sawmills themselves and from energy" {
  table = Sample.cedar_valley.region()
  found = causes(ripple_in(table, [100, 0, 0, 0, 0, 0], 2), table.row(1, table.size()))
  expect found.map(cause => cause.made.text(9))
    == ["0.00", "28.00", "0.00", "6.00", "2.00", "14.00"]
  expect found.map(cause => cause.bought.text(9))
    == ["0.00", "2.24", "0.00", "0.00", "0.04", "0.00"]
}
