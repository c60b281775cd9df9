// The table as it's written in a file, with a cursor for editing it.
import extra/term_ui as ui
import extra/tui { Frame, Run }
import ./amounts { amount_text }
import ./grid
import ./labels { multiplier_cell, share }
import ./names { output_name }
import ./paint
import ./region { Cell }
import ./scenario { Scenario }

pub fn show(scenario: Scenario, cursor: Cell) {
  ui.canvas((edit frame) => draw(edit frame, scenario, cursor))
  ui.text(describe(scenario, cursor))
}

// Two lines are worked out and not edited, so the cursor never lands on them.
type Line = row(Size) | left_over | multiplier

fn draw(edit frame: Frame, scenario: Scenario, cursor: Cell) {
  table = scenario.region
  sellers = table.seller_names()
  left_name = if table.has_households { "Left over" } else { "Wages, profit" }
  lines = List.filled_by(sellers.size, row => Line.row(row))
    + [Line.left_over, Line.row(table.output_row()), Line.multiplier]
  grid.draw(
    edit frame,
    "What each column buys from each row, in dollars",
    sellers + [left_name, output_name, "Multiplier"],
    table.buyer_names(),
    lines.find(:row(cursor.row)) else panic("every row has a line"),
    cursor.buyer,
    marks_column: true,
    (at, buyer) => match lines[at] {
      :row(row) => amount_run(scenario, Cell { row, buyer }, cursor)
      :left_over => left_over_run(scenario, buyer)
      :multiplier => Run { text: multiplier_cell(scenario, buyer), style: paint.accent }
    },
  )
}

fn amount_run(scenario: Scenario, cell: Cell, cursor: Cell) -> Run {
  table = scenario.region
  text = amount_text(table.amount(cell))
  if cell == cursor { return Run { text: "▸{text}", style: paint.chosen } }
  Run {
    text: " {text}",
    style: if table.is_payment(cell.row) { paint.payment } else { paint.plain },
  }
}

fn left_over_run(scenario: Scenario, buyer: Size) -> Run {
  left = scenario.region.left_over(buyer)
  text = left.text(paint.widest_figure)
  Run { text, style: if left.sign() < 0 { paint.warning } else { paint.muted } }
}

pub fn describe(scenario: Scenario, cursor: Cell) -> Text {
  table = scenario.region
  buyer = table.buyer_names()[cursor.buyer]
  is_industry = not table.is_households(cursor.buyer)
  kind = table.kind_of(cursor.row)
  output = amount_text(table.outputs[cursor.buyer])
  if kind == :output {
    if not is_industry {
      return "{buyer} have an income of ${output} to pay for their column."
    }

    return "{buyer} makes ${output} with the purchases in its column."
  }

  (verb, source): (Str, Text) = if kind == :industry {
    ("buy", "from {table.names[cursor.row]}")
  } else if kind == :wages {
    ("pay", "in wages")
  } else {
    ("buy", "from outside the region")
  }

  spent = "${amount_text(table.amount(cursor))} {source}"
  ending = "${output}: {share(scenario, cursor.row, cursor.buyer)}¢ per $1."
  if is_industry {
    "{buyer} {verb}s {spent} to make {ending}"
  } else {
    "{buyer} {verb} {spent} out of {ending}"
  }
}
