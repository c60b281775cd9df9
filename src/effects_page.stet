// The direct, indirect and induced effects, and what $1 of each industry's demand leads to.
import extra/term_ui as ui
import extra/tui { Frame, Style }
import ./effects { Effect, Measure, effect_of, wages_per_dollar }
import ./fraction { Fraction }
import ./labels { dollars, multiplier_cell }
import ./paint { figure, withheld }
import ./scenario { Scenario }

table Part | title: Str | meaning: Str {
  direct   | "Direct"   | "the demand itself"
  indirect | "Indirect" | "what suppliers add"
  induced  | "Induced"  | "what households add"
  total    | "Total"    | ""
}

const cell_width = 13

// A block's heading and titles.
const extra_rows = 2

pub fn show(scenario: Scenario, selected: Size) {
  parts = Part.all.filter(each => each != :induced or scenario.region.has_households)
  ui.column(height: :fill, gap: 1, () => {
    ui.canvas(
      height: :fixed(parts.size + extra_rows),
      (edit frame) => draw_effects(edit frame, scenario, parts, selected),
    )
    ui.canvas((edit frame) => draw_industries(edit frame, scenario, selected))
  })
}

fn draw_effects(edit frame: Frame, scenario: Scenario, parts: [Part], selected: Size) {
  measures = Measure.all.filter(measure => measure != :wages or scenario.region.has_households)
  columns = measures.map(measure => effect_of(scenario, measure))
  name_width = paint.name_width(scenario.region.names, frame.columns)
  paint.heading(edit frame, "The eventual effects of the change in demand")
  titles = measures.map(measure => column_title(scenario, measure, selected))
  put_cells(edit frame, name_width, 1, titles, paint.muted)
  for i, row in parts {
    (y, style) = (i + extra_rows, if row == :total { paint.strong } else { paint.plain })
    paint.put_name(edit frame, y, name_width, row.title, is_selected: false, style)
    put_cells(edit frame, name_width, y, columns.map(effect => cell(scenario, effect, row)), style)
    frame.put(name_width + measures.size * cell_width + 3, y, row.meaning, paint.muted)
  }
}

// Wages and imports have no row in the list, so the selection's mark goes on their columns.
fn column_title(scenario: Scenario, measure: Measure, selected: Size) -> Text {
  is_selected = match measure {
    :production => false
    :wages => scenario.region.kind_of(selected) == :wages
    :imports => scenario.region.kind_of(selected) == :imports
  }

  if is_selected { "▸ {measure.title}" } else { measure.title }
}

fn cell(scenario: Scenario, effect: Effect, row: Part) -> Text {
  match row {
    :direct => shown(effect.direct)
    :indirect => shown(effect.knock_on?.indirect)
    :induced => if scenario.is_spending() { shown(effect.knock_on?.induced) } else { "off" }
    :total => shown(effect.knock_on?.total)
  }
}

fn shown(exact: Fraction?) -> Text { exact.map(amount => figure(amount.cents())) else withheld }

fn draw_industries(edit frame: Frame, scenario: Scenario, selected: Size) {
  table = scenario.region
  window = paint.window(scenario.size(), selected, frame.rows - extra_rows)
  name_width = paint.name_width(table.names, frame.columns)
  var titles: List<Text> = ["Demand", "Multiplier"]
  if table.has_households { titles.push("Wages per $1") }

  paint.heading(edit frame, "What $1 of an industry's demand leads to{window.note()}")
  paint.put_name(edit frame, 1, name_width, "Industry", is_selected: false, paint.muted)
  put_cells(edit frame, name_width, 1, titles, paint.muted)
  for i in window.first..window.end {
    var cells: List<Text> = [dollars(scenario.demand()[i]), multiplier_cell(scenario, i)]
    if table.has_households { cells.push(shown(wages_per_dollar(scenario, i))) }
    y = i - window.first + extra_rows
    paint.put_name(edit frame, y, name_width, table.names[i], i == selected, paint.plain)
    put_cells(edit frame, name_width, y, cells, paint.plain)
  }
}

fn put_cells(edit frame: Frame, x: Int, y: Int, texts: [Text], style: Style) {
  for i, text in texts {
    paint.put_right(edit frame, x + i * cell_width, y, cell_width, text, style)
  }
}
