// The table as it's written in a file, with a cursor for editing it.
import extra/term_ui as ui
import extra/tui { Frame, Run }
import ./bars_panel { multiplier_cell }
import ./causes_panel { share }
import ./grid
import ./paint
import ./region { Cell, amount_text, imports_name, output_name }
import ./scenario { Scenario }

pub fn show(scenario: Scenario, cursor: Cell) {
  ui.canvas((edit frame) => draw(edit frame, scenario, cursor))
  ui.text(describe(scenario, cursor))
}

// Two rows are worked out and not edited, so the cursor never lands on them.
fn draw(edit frame: Frame, scenario: Scenario, cursor: Cell) {
  (table, size) = (scenario.region, scenario.size())
  (wages_row, output_row, multiplier_row) = (size + 1, size + 2, size + 3)
  row_names = table.names + [imports_name, "Wages, profit", output_name, "Multiplier"]
  cursor_row = if cursor.row > size { output_row } else { cursor.row }
  title = "What each column buys from each row, in dollars"
  grid.draw(
    edit frame,
    title,
    row_names,
    table.names,
    cursor_row,
    cursor.buyer,
    marks_column: true,
    (row, buyer) => {
      if row == multiplier_row {
        return Run { text: multiplier_cell(scenario, buyer), style: paint.accent }
      }

      if row == wages_row {
        left = table.value_added(buyer)
        text = left.text(paint.widest_figure)
        return Run { text, style: if left.sign() < 0 { paint.warning } else { paint.muted } }
      }

      cell = Cell { row: if row == output_row { size + 1 } else { row }, buyer }
      text = amount_text(table.amount(cell))
      if cell == cursor { return Run { text: "▸{text}", style: paint.chosen } }
      Run { text: " {text}", style: if row == size { paint.leak } else { paint.plain } }
    },
  )
}

pub fn describe(scenario: Scenario, cursor: Cell) -> Text {
  table = scenario.region
  buyer = table.names[cursor.buyer]
  output = amount_text(table.outputs[cursor.buyer])
  if cursor.row > table.size() {
    return "{buyer} makes ${output} with the purchases in its column."
  }

  source = if cursor.row == table.size() {
    "outside the region"
  } else {
    table.names[cursor.row][..]
  }

  amount = amount_text(table.amount(cursor))
  "{buyer} buys ${amount} from {source} to make ${output}: {share(scenario, cursor.row, cursor.buyer)}¢ per $1."
}
