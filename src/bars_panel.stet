// A bar and its figures for each industry, for wages and for imports.
import big { Integer }
import extra/tui { Frame }
import ./bar { Axis, Bar }
import ./labels { dollars, multiplier_cell }
import ./paint { figure, put_right, signed, withheld }
import ./report { Figures }
import ./scenario { Scenario }

const titles: List<Text> = ["Demand", "Round", "So far", "To come", "Total", "Mult."]

// So that the columns don't shift from round to round while the figures are of the usual size.
const least_widths = [6, 7, 7, 7, 7, 5]
const columns_before_bar = 3

// The heading, the titles, the region's sum and imports. Wages take one more.
pub const extra_rows = 4

pub fn wage_rows(scenario: Scenario) -> Size {
  if scenario.region.has_households { 1 } else { 0 }
}

data Line { name: Text, cells: List<Text>, bar: Bar? = none, is_selected: Bool = false }

pub fn draw(edit frame: Frame, scenario: Scenario, selected: Size) {
  shown = paint.window(scenario.size(), selected, frame.rows - extra_rows - wage_rows(scenario))
  var lines: List<Line> = [Line { name: "Industry", cells: titles }]
  for i in shown.first..shown.end { lines.push(seller_line(scenario, i, selected)) }
  lines.push(Line {
    name: "All local",
    cells: [dollars(scenario.demand().sum())] + figure_cells(scenario.report.local) + [""],
  })

  for row in scenario.region.payment_rows() { lines.push(seller_line(scenario, row, selected)) }

  paint.heading(edit frame, "{round_title(scenario.round())}{shown.note()}", legend(scenario))
  widths = List.filled_by(
    titles.size,
    i => max(least_widths[i], paint.widest(lines.map(line => line.cells[i]))) + 1,
  )
  name_width = paint.name_width(scenario.region.names, frame.columns)
  bar_width = max(frame.columns - name_width - widths.sum() - 1, 0)
  axis = Axis(axis_figures(scenario), bar_width)
  for row, line in lines {
    style = if row == 0 {
      paint.muted
    } else if line.bar is none {
      paint.strong
    } else {
      paint.plain
    }

    paint.put_name(edit frame, row + 1, name_width, line.name, line.is_selected, style)
    var x = name_width
    for i, cell in line.cells {
      if i == columns_before_bar {
        if line.bar is some(bar) { axis.draw(edit frame, x + 1, row + 1, bar) }
        x += bar_width + 1
      }

      put_right(edit frame, x, row + 1, widths[i], cell, style)
      x += widths[i]
    }
  }
}

pub fn round_title(round: Size) -> Text {
  match round {
    0 => "Round 0: the change in demand"
    1 => "Round 1: direct suppliers"
    2 => "Round 2: the suppliers' suppliers"
    else => "Round {round}"
  }
}

fn legend(scenario: Scenario) -> Text {
  if not scenario.is_endless() { return "█ so far  ░ still to come" }
  "█ so far, on a scale to {figure(endless_scale(scenario))}"
}

fn seller_line(scenario: Scenario, seller: Size, selected: Size) -> Line {
  figures = scenario.seller_figures(seller)
  demand = if scenario.region.is_payment(seller) { "" } else { dollars(scenario.demand()[seller]) }
  Line {
    name: scenario.seller_name(seller),
    cells: [demand] + figure_cells(figures) + [multiplier_cell(scenario, seller)],
    bar: bar_of(scenario, seller),
    is_selected: seller == selected,
  }
}

fn figure_cells(figures: Figures) -> List<Text> {
  to_come = figures.eventual.map(end => figure(end.to_come)) else withheld
  total = figures.eventual.map(end => figure(end.total)) else withheld
  [signed(figures.change), figure(figures.so_far), to_come, total]
}

pub fn bar_of(scenario: Scenario, seller: Size) -> Bar {
  figures = scenario.seller_figures(seller)
  Bar {
    reached: figures.so_far,
    earlier: figures.so_far.sub(figures.change),
    goal: figures.eventual?.total else figures.so_far,
    is_payment: scenario.region.is_payment(seller),
  }
}

// What a scenario's axis needs room for.
pub fn axis_figures(scenario: Scenario) -> List<Integer> {
  sellers = scenario.report.bars()
  if scenario.is_endless() {
    scale = endless_scale(scenario)
    return sellers.map(figures => scale.mul_int(figures.so_far.sign()))
  }

  sellers.flat_map(figures => [figures.so_far] + [figures.eventual?.total else figures.so_far])
}

// With no totals to grow toward, bars grow toward a round number, which moves when they pass it.
fn endless_scale(scenario: Scenario) -> Integer {
  var largest = Integer.from_int(0)
  for figures in scenario.report.bars() {
    if figures.so_far.abs().compare(largest) > 0 { largest = figures.so_far.abs() }
  }

  Integer.from_int(10).pow(largest.decimal().size)
}
