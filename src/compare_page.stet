// The two scenarios side by side, in the same round. Industries are matched by name.
import big { Integer }
import unicode
import extra/term_ui as ui
import extra/tui { Frame, Style }
import ./bar { Axis }
import ./bars_panel { axis_figures, bar_of, wage_rows }
import ./explain
import ./labels { dollars, multiplier_cell, side_letter }
import ./names { imports_name, wages_name }
import ./paint { figure, put_right, signed, withheld }
import ./report { Figures }
import ./scenario { Scenario }

// A row is an industry or wages, which either scenario may lack, the region's sum, or imports.
type Place = seller(Size) | all_local | absent
data Row { name: Text, places: [Place; 2] }

// A seller in the scenario that's picked.
data Selection { side: Size, seller: Size }

// One side's cells in a row, and the figure in the last of them, which is the one that's compared.
data Cells { texts: List<Text>, compared: Integer? }

data Line { row: Row, is_selected: Bool, sides: [Cells; 2], difference: Text }

// The rows that fit in a block, and the widths of its columns: the names, each side and "B − A".
data Block {
  titles: List<Text>,
  lines: List<Line>,
  note: Text,
  name_width: Int,
  side_width: Int,
  cell_widths: List<Int>,
  difference_width: Int,
}

// A block's heading and titles, and its rows for the region's sum and for imports. Wages take one
// more.
const extra_rows = 4

// So that the columns don't shift from round to round while the figures are of the usual size.
const least_cell_width = 6

// Names give way to wide figures, but only down to this.
const least_name_width = 7

// The line that divides a side from what's on its left, and a space on its right.
const side_margin = 2

// `selected` is a seller in `scenarios[picked]`.
pub fn show(scenarios: [Scenario; 2], picked: Size, selected: Size) {
  rows = industry_rows(scenarios)
  selection = Selection { side: picked, seller: selected }
  ui.with_size((_, height) => {
    wages = max(wage_rows(scenarios[0]), wage_rows(scenarios[1]))
    top = min(rows.size + extra_rows, (height + 2 + wages) / 2) + wages
    ui.column(height: :fill, gap: if height > 2 * top - 2 { 1 } else { 0 }, () => {
      ui.canvas(height: :fixed(top), (edit frame) => {
        draw_production(edit frame, scenarios, selection, rows)
      })

      ui.canvas((edit frame) => draw_drivers(edit frame, scenarios, selection, rows))
    })
  })

  summary(scenarios, rows)
}

fn industry_rows(scenarios: [Scenario; 2]) -> List<Row> {
  var rows = Map<Text, Row>()
  for side, scenario in scenarios {
    for i, name in scenario.region.names {
      blank = Row { name, places: [:absent, :absent] }
      edit row = rows.get_or_insert(unicode.name_key(name), blank)
      row.places[side] = :seller(i)
    }
  }

  rows.values()
}

fn wages_in(scenario: Scenario) -> Place {
  if scenario.region.has_households { :seller(scenario.region.wages_row()) } else { :absent }
}

fn footer_rows(scenarios: [Scenario; 2]) -> List<Row> {
  wages = [wages_in(scenarios[0]), wages_in(scenarios[1])]
  imports: [Place; 2] = [
    :seller(scenarios[0].region.imports_row()),
    :seller(scenarios[1].region.imports_row()),
  ]
  rows = [
    Row { name: "All local", places: [:all_local, :all_local] },
    Row { name: wages_name, places: wages },
    Row { name: imports_name, places: imports },
  ]

  rows.filter(row => row.places.any(place => place is not :absent))
}

// The seller that's `by` rows below `selected`, counting only those that `scenarios[picked]` has.
// It stops at the ends.
pub fn seller_below(scenarios: [Scenario; 2], picked: Size, selected: Size, by: Int) -> Size {
  var sellers = List<Size>()
  for row in industry_rows(scenarios) + footer_rows(scenarios) {
    if row.places[picked] is :seller(seller) { sellers.push(seller) }
  }

  at = sellers.find(selected) else panic("every seller has a row")
  sellers[(at + by).clamp(0, sellers.size - 1)]
}

fn figures_at(scenario: Scenario, place: Place) -> Figures? {
  match place {
    :seller(seller) => scenario.seller_figures(seller)
    :all_local => scenario.report.local
    :absent => none
  }
}

// The top block has the production and its bars.
fn draw_production(
  edit frame: Frame,
  scenarios: [Scenario; 2],
  selection: Selection,
  industries: [Row],
) {
  block = Block(
    frame,
    ["So far", "Total"],
    industries,
    footer_rows(scenarios),
    selection,
    (side, place) => production_cells(scenarios[side], place),
  )
  paint.heading(edit frame, "Round {scenarios[0].round()}")
  block.draw(edit frame)

  // Both sides share one scale, or equal bars could stand for different amounts.
  axis = Axis(axis_figures(scenarios[0]) + axis_figures(scenarios[1]), max(block.spare() - 1, 0))
  for side, scenario in scenarios {
    style = if side == selection.side { paint.chosen } else { paint.strong }
    frame.put_frame(block.left_of(side), 0, side_heading(scenario, side, block.side_width, style))
    x = block.left_of(side) + block.cell_widths[0] + 2
    for i, line in block.lines {
      if line.row.places[side] is :seller(seller) {
        axis.draw(edit frame, x, i + 2, bar_of(scenario, seller))
      }
    }
  }
}

fn production_cells(scenario: Scenario, place: Place) -> Cells {
  figures = figures_at(scenario, place) else return Cells { texts: ["–", "–"], compared: none }
  total = figures.eventual?.total
  Cells {
    texts: [figure(figures.so_far), total.map(cents => figure(cents)) else withheld],
    compared: total,
  }
}

fn side_heading(scenario: Scenario, side: Size, width: Int, style: Style) -> Frame {
  var heading = Frame.new((width, 1))
  paint.heading(edit heading, "")
  kind = explain.type_name(scenario).map(name => " {name} ") else ""
  put_right(edit heading, width - kind.size, 0, kind.size, kind, paint.accent)
  room = max(width - kind.trim_start().size, 0)
  heading.put(0, 0, unicode.truncate(" {side_letter(side)}: {scenario.region.title} ", room), style)
  heading
}

// The bottom block has the demand and the multipliers.
fn draw_drivers(
  edit frame: Frame,
  scenarios: [Scenario; 2],
  selection: Selection,
  industries: [Row],
) {
  block = Block(
    frame,
    ["Demand", "Round", "Mult."],
    industries,
    footer: [],
    selection,
    (side, place) => drivers_cells(scenarios[side], place),
  )
  paint.heading(edit frame, "")
  block.draw(edit frame)
}

fn drivers_cells(scenario: Scenario, place: Place) -> Cells {
  :seller(i) = place else return Cells { texts: ["–", "–", "–"], compared: none }
  change = signed(scenario.seller_figures(i).change)
  Cells {
    texts: [dollars(scenario.demand()[i]), change, multiplier_cell(scenario, i)],
    compared: scenario.multiplier(i)?.cents(),
  }
}

// The industries scroll to fit in `frame`, and the footer stays below them.
fn Block.new(
  frame: Frame,
  titles: [Text],
  industries: [Row],
  footer: [Row],
  selection: Selection,
  cells_of: fn(Size, Place) -> Cells,
) -> Block {
  at = industries.find_where(row => selection.is_on(row)) else industries.size
  shown = paint.window(industries.size, at, frame.rows - 2 - footer.size)
  lines = (industries[shown.first..shown.end] + footer).map(row => {
    sides = [cells_of(0, row.places[0]), cells_of(1, row.places[1])]
    Line { row, is_selected: selection.is_on(row), sides, difference: difference(row, sides) }
  })

  difference_width = max(paint.widest(lines.map(line => line.difference)), 7) + 1
  cell_widths = List.filled_by(titles.size, i => cell_width(lines, i))
  room = frame.columns - difference_width
  spare = room - 2 * (cell_widths.sum() + side_margin)
  wanted = paint.name_width(industries.map(row => row.name), frame.columns) + 1
  name_width = spare.clamp(least_name_width, max(wanted, shown.widest_note() + 1))
  side_width = max((room - name_width) / 2, 0)
  Block { titles, lines, note: shown.note(), name_width, side_width, cell_widths, difference_width }
}

fn Selection.is_on(self, row: Row) -> Bool { row.places[@side] == :seller(@seller) }

fn difference(row: Row, sides: [Cells; 2]) -> Text {
  if row.places.any(place => place is :absent) { return "–" }
  a = sides[0].compared else return withheld
  b = sides[1].compared else return withheld
  signed(b.sub(a))
}

// Each of a side's columns is as wide as it needs to be on either side, with a space before it.
fn cell_width(lines: [Line], column: Size) -> Int {
  texts = lines.flat_map(line => [line.sides[0].texts[column], line.sides[1].texts[column]])
  max(paint.widest(texts), least_cell_width) + 1
}

fn Block.left_of(self, side: Size) -> Int { @name_width + side * @side_width }

// The room in a side that its cells don't need.
fn Block.spare(self) -> Int { max(@side_width - side_margin - @cell_widths.sum(), 0) }

fn Block.draw(self, edit frame: Frame) {
  x = frame.columns - @difference_width
  frame.put(1, 1, if 0 < @note.size < @name_width { @note[..] } else { " Industry" }, paint.muted)
  put_right(edit frame, x, 1, @difference_width, "B − A", paint.muted)
  for i, line in @lines {
    style = style_of(line.row)
    paint.put_name(edit frame, i + 2, @name_width, line.row.name, line.is_selected, style)
    put_right(edit frame, x, i + 2, @difference_width, line.difference, style)
  }

  // A side has a frame of its own, so that its cells can't run into what's on its right.
  for side in 0..2 {
    var column = Frame.new((@side_width, frame.rows))
    paint.heading(edit column, "")
    @put_cells(edit column, 1, @titles, paint.muted)
    for i, line in @lines {
      @put_cells(edit column, i + 2, line.sides[side].texts, style_of(line.row))
    }

    frame.put_frame(@left_of(side), 0, column)
  }
}

fn style_of(row: Row) -> Style {
  if row.places[0] is :all_local { paint.strong } else { paint.plain }
}

// Shares the spare room out between the cells, so that none of them covers another.
fn Block.put_cells(self, edit frame: Frame, y: Int, texts: [Text], style: Style) {
  frame.put(0, y, "│", paint.muted)
  for i, text in texts {
    x = 1 + @cell_widths[..i].sum() + i * @spare() / (texts.size - 1)
    put_right(edit frame, x, y, @cell_widths[i], text, style)
  }
}

fn demand_at(scenario: Scenario, place: Place) -> Int {
  if place is :seller(industry) { scenario.demand()[industry] } else { 0 }
}

fn summary(scenarios: [Scenario; 2], industries: [Row]) {
  if scenarios[0].report.local.eventual is some(a)
      and scenarios[1].report.local.eventual is some(b) {
    more = b.total.sub(a.total)
    amount = if more.is_zero() {
      "as much as"
    } else {
      "${figure(more.abs())} {if more.negative { "less" } else { "more" }} than"
    }

    ui.text("The rounds die away in both. In the end, B makes {amount} A locally.")
    demands_differ = industries.any(row => {
      demand_at(scenarios[0], row.places[0]) != demand_at(scenarios[1], row.places[1])
    })

    if demands_differ { ui.text("A and B have different changes in demand.") }
  }

  for side, scenario in scenarios {
    if scenario.is_endless() {
      ui.text("{side_letter(side)}: {explain.verdict(scenario, 0)}", style: paint.warning)
    }
  }
}
