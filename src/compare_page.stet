// The two scenarios side by side, in the same round. Industries are matched by name.
import big { Integer }
import unicode
import extra/term_ui as ui
import extra/tui { Frame, Style }
import ./bar { Axis }
import ./bars_panel { axis_figures, bar_of, wage_rows }
import ./explain
import ./labels { dollars, multiplier_cell, side_letter }
import ./names { imports_name, wages_name }
import ./paint { figure, put_right, signed, withheld }
import ./report { Figures }
import ./scenario { Scenario }

// A row is an industry or wages, which either scenario may lack, the region's sum, or imports.
type Place = seller(Size) | all_local | absent
data Row { name: Text, places: [Place; 2], is_selected: Bool }

// The top block has the production and its bars, and the bottom one the demand and multipliers.
type Block = production | drivers

// A block's heading and titles, and its rows for the region's sum and for imports. Wages take one
// more.
const extra_rows = 4

// So that the columns don't shift from round to round while the figures are of the usual size.
const least_cell_width = 6

// Names give way to wide figures, but only down to this.
const least_name_width = 7

// The line that divides a side from what's on its left, and a space on its right.
const side_margin = 2

// `selected` is a seller in `scenarios[side]`.
pub fn show(scenarios: [Scenario; 2], side: Size, selected: Size) {
  rows = industry_rows(scenarios, side, selected)
  ui.with_size((_, height) => {
    wages = max(wage_rows(scenarios[0]), wage_rows(scenarios[1]))
    top = min(rows.size + extra_rows, (height + 2 + wages) / 2) + wages
    ui.column(height: :fill, gap: if height > 2 * top - 2 { 1 } else { 0 }, () => {
      ui.canvas(height: :fixed(top), (edit frame) => {
        draw(edit frame, :production, scenarios, side, rows, footer_rows(scenarios, side, selected))
      })

      ui.canvas((edit frame) => draw(edit frame, :drivers, scenarios, side, rows, []))
    })
  })

  summary(scenarios, rows)
}

fn industry_rows(scenarios: [Scenario; 2], side: Size, selected: Size) -> List<Row> {
  var rows = Map<Text, Row>()
  for at, scenario in scenarios {
    for i, name in scenario.region.names {
      blank = Row { name, places: [:absent, :absent], is_selected: false }
      edit row = rows.get_or_insert(unicode.name_key(name), blank)
      row.places[at] = :seller(i)
      if at == side and i == selected { row.is_selected = true }
    }
  }

  rows.values()
}

fn wages_in(scenario: Scenario) -> Place {
  if scenario.region.has_households { :seller(scenario.region.wages_row()) } else { :absent }
}

fn footer_rows(scenarios: [Scenario; 2], side: Size, selected: Size) -> List<Row> {
  wages = [wages_in(scenarios[0]), wages_in(scenarios[1])]
  imports: [Place; 2] = [
    :seller(scenarios[0].region.imports_row()),
    :seller(scenarios[1].region.imports_row()),
  ]
  rows = [
    Row { name: "All local", places: [:all_local, :all_local], is_selected: false },
    Row { name: wages_name, places: wages, is_selected: wages[side] == :seller(selected) },
    Row { name: imports_name, places: imports, is_selected: imports[side] == :seller(selected) },
  ]

  rows.filter(row => row.places.any(place => place is not :absent))
}

// The seller that's `by` rows below `selected`, counting only those that `scenarios[side]` has. It
// stops at the ends.
pub fn seller_below(scenarios: [Scenario; 2], side: Size, selected: Size, by: Int) -> Size {
  var sellers = List<Size>()
  for row in industry_rows(scenarios, side, selected) + footer_rows(scenarios, side, selected) {
    if row.places[side] is :seller(seller) { sellers.push(seller) }
  }

  at = sellers.find(selected) else panic("every seller has a row")
  sellers[(at + by).clamp(0, sellers.size - 1)]
}

fn figures_at(scenario: Scenario, place: Place) -> Figures? {
  match place {
    :seller(seller) => scenario.seller_figures(seller)
    :all_local => scenario.report.local
    :absent => none
  }
}

fn cells(block: Block, scenario: Scenario, place: Place) -> List<Text> {
  figures = figures_at(scenario, place) else return titles(block).map(_ => "–")
  if block == :drivers and place is :seller(i) {
    return [dollars(scenario.demand()[i]), signed(figures.change), multiplier_cell(scenario, i)]
  }

  [figure(figures.so_far), figures.eventual.map(end => figure(end.total)) else withheld]
}

fn titles(block: Block) -> List<Text> {
  match block {
    :production => ["So far", "Total"]
    :drivers => ["Demand", "Round", "Mult."]
  }
}

// The figure in a block's last column, which is the one that's compared.
fn compared(block: Block, scenario: Scenario, place: Place) -> Integer? {
  if block == :drivers and place is :seller(i) { return scenario.multiplier(i)?.cents() }
  figures_at(scenario, place)?.eventual?.total
}

fn difference(block: Block, scenarios: [Scenario; 2], row: Row) -> Text {
  if row.places.any(place => place is :absent) { return "–" }
  a = compared(block, scenarios[0], row.places[0]) else return withheld
  b = compared(block, scenarios[1], row.places[1]) else return withheld
  signed(b.sub(a))
}

fn draw(
  edit frame: Frame,
  block: Block,
  scenarios: [Scenario; 2],
  side: Size,
  industries: [Row],
  footer: [Row],
) {
  at = industries.find_where(row => row.is_selected) else industries.size
  shown = paint.window(industries.size, at, frame.rows - 2 - footer.size)
  rows = industries[shown.first..shown.end] + footer
  differences = rows.map(row => difference(block, scenarios, row))
  difference_width = max(paint.widest(differences), 7) + 1
  widths = cell_widths(block, scenarios, rows)
  spare = frame.columns - difference_width - 2 * (widths.sum() + side_margin)
  wanted = paint.name_width(industries.map(row => row.name), frame.columns) + 1
  name_width = spare.clamp(least_name_width, max(wanted, shown.widest_note() + 1))
  half = max((frame.columns - name_width - difference_width) / 2, 0)

  paint.heading(edit frame, if block == :production { "Round {scenarios[0].round()}" } else { "" })
  note = shown.note()
  frame.put(1, 1, if 0 < note.size < name_width { note[..] } else { " Industry" }, paint.muted)
  put_right(edit frame, frame.columns - difference_width, 1, difference_width, "B − A", paint.muted)
  for i, row in rows {
    paint.put_name(edit frame, i + 2, name_width, row.name, row.is_selected, style_of(row))
    put_right(
      edit frame,
      frame.columns - difference_width,
      i + 2,
      difference_width,
      differences[i],
      style_of(row),
    )
  }

  // Both sides share one scale, or equal bars could stand for different amounts.
  extent = axis_figures(scenarios[0]) + axis_figures(scenarios[1])
  for at_side, scenario in scenarios {
    var column = Frame.new((half, frame.rows))
    column.put(0, 0, "─".repeat(half), paint.muted)
    if block == :production {
      kind = explain.type_name(scenario).map(name => " {name} ") else ""
      put_right(edit column, half - kind.size, 0, kind.size, kind, paint.accent)
      room = max(half - kind.trim_start().size, 0)
      title = unicode.truncate(" {side_letter(at_side)}: {scenario.region.title} ", room)
      column.put(0, 0, title, if at_side == side { paint.chosen } else { paint.strong })
    }

    draw_side(edit column, block, scenario, at_side, rows, widths, extent)
    frame.put_frame(name_width + at_side * half, 0, column)
  }
}

// Each of a side's columns is as wide as it needs to be on either side, with a space before it.
fn cell_widths(block: Block, scenarios: [Scenario; 2], rows: [Row]) -> List<Int> {
  lines = rows.flat_map(row => [
    cells(block, scenarios[0], row.places[0]),
    cells(block, scenarios[1], row.places[1]),
  ])
  List.filled_by(
    titles(block).size,
    i => max(paint.widest(lines.map(line => line[i])), least_cell_width) + 1,
  )
}

fn style_of(row: Row) -> Style {
  if row.places[0] is :all_local { paint.strong } else { paint.plain }
}

fn draw_side(
  edit frame: Frame,
  block: Block,
  scenario: Scenario,
  side: Size,
  rows: [Row],
  widths: [Int],
  extent: [Integer],
) {
  spare = max(frame.columns - side_margin - widths.sum(), 0)
  axis = Axis(extent, max(spare - 1, 0))
  put_cells(edit frame, 1, widths, spare, titles(block), paint.muted)
  for i, row in rows {
    place = row.places[side]
    if block == :production and place is :seller(seller) {
      axis.draw(edit frame, widths[0] + 2, i + 2, bar_of(scenario, seller))
    }

    put_cells(edit frame, i + 2, widths, spare, cells(block, scenario, place), style_of(row))
  }
}

// Shares the `spare` room out between the cells, so that none of them covers another.
fn put_cells(edit frame: Frame, y: Int, widths: [Int], spare: Int, texts: [Text], style: Style) {
  frame.put(0, y, "│", paint.muted)
  for i, text in texts {
    x = 1 + widths[..i].sum() + i * spare / (texts.size - 1)
    put_right(edit frame, x, y, widths[i], text, style)
  }
}

fn demand_at(scenario: Scenario, place: Place) -> Int {
  if place is :seller(industry) { scenario.demand()[industry] } else { 0 }
}

fn summary(scenarios: [Scenario; 2], industries: [Row]) {
  if scenarios[0].report.local.eventual is some(a)
      and scenarios[1].report.local.eventual is some(b) {
    more = b.total.sub(a.total)
    amount = if more.is_zero() {
      "as much as"
    } else {
      "${figure(more.abs())} {if more.negative { "less" } else { "more" }} than"
    }

    ui.text("The rounds die away in both. In the end, B makes {amount} A locally.")
    demands_differ = industries.any(row => {
      demand_at(scenarios[0], row.places[0]) != demand_at(scenarios[1], row.places[1])
    })

    if demands_differ { ui.text("A and B have different changes in demand.") }
  }

  for side, scenario in scenarios {
    if scenario.is_endless() {
      ui.text("{side_letter(side)}: {explain.verdict(scenario, 0)}", style: paint.warning)
    }
  }
}
