// The table as it's written in a file, with a cursor for editing it.
import extra/term_ui as ui
import extra/tui { Frame, Run }
import ./amounts { amount_text }
import ./grid
import ./labels { multiplier_cell, share }
import ./names { output_name }
import ./paint
import ./region { Cell }
import ./scenario { Scenario }

pub fn show(scenario: Scenario, cursor: Cell) {
  ui.canvas((edit frame) => draw(edit frame, scenario, cursor))
  ui.text(describe(scenario, cursor))
}

// Two rows are worked out and not edited, so the cursor never lands on them.
fn draw(edit frame: Frame, scenario: Scenario, cursor: Cell) {
  (table, size) = (scenario.region, scenario.sectors())
  (left_row, output_row, multiplier_row) = (size + 1, size + 2, size + 3)
  left_name = if table.has_households { "Left over" } else { "Wages, profit" }
  row_names = table.seller_names() + [left_name, output_name, "Multiplier"]
  cursor_row = if cursor.row > size { output_row } else { cursor.row }
  title = "What each column buys from each row, in dollars"
  grid.draw(
    edit frame,
    title,
    row_names,
    table.buyer_names(),
    cursor_row,
    cursor.buyer,
    marks_column: true,
    (row, buyer) => {
      if row == multiplier_row {
        return Run { text: multiplier_cell(scenario, buyer), style: paint.accent }
      }

      if row == left_row {
        left = table.left_over(buyer)
        text = left.text(paint.widest_figure)
        return Run { text, style: if left.sign() < 0 { paint.warning } else { paint.muted } }
      }

      cell = Cell { row: if row == output_row { size + 1 } else { row }, buyer }
      text = amount_text(table.amount(cell))
      if cell == cursor { return Run { text: "▸{text}", style: paint.chosen } }
      Run {
        text: " {text}",
        style: if table.size() <= row <= size { paint.payment } else { paint.plain },
      }
    },
  )
}

pub fn describe(scenario: Scenario, cursor: Cell) -> Text {
  table = scenario.region
  buyer = table.buyer_names()[cursor.buyer]
  is_industry = cursor.buyer < table.size()
  output = amount_text(table.outputs[cursor.buyer])
  if cursor.row > table.sectors() {
    if not is_industry {
      return "{buyer} have an income of ${output} to pay for their column."
    }

    return "{buyer} makes ${output} with the purchases in its column."
  }

  (verb, source): (Str, Text) = if cursor.row < table.size() {
    ("buy", "from {table.names[cursor.row]}")
  } else if cursor.row < table.sectors() {
    ("pay", "in wages")
  } else {
    ("buy", "from outside the region")
  }

  spent = "${amount_text(table.amount(cursor))} {source}"
  ending = "${output}: {share(scenario, cursor.row, cursor.buyer)}¢ per $1."
  if is_industry {
    "{buyer} {verb}s {spent} to make {ending}"
  } else {
    "{buyer} {verb} {spent} out of {ending}"
  }
}
