// What the screen shows, and what each key does.
import extra/term_ui as ui
import ./app { App, Page }
import ./bars_panel
import ./causes_panel
import ./compare_page
import ./dialogs
import ./effects_page
import ./explain
import ./labels { side_letter }
import ./paint
import ./scenario { Scenario }
import ./table_page

const round_time = 600ms

// This runs again after every key or timer, so change the state only inside a handler, such as
// `if ui.is_pressed(…)` or `if ui.every(…)`.
pub fn show(edit app: App) {
  // A notice stays until the next key.
  ui.intercept_keys(_ => {
    app.notice.clear()
    false
  })

  title_line(app)
  match app.page {
    :ripple => {
      ripple_page(app)
      verdict_line(app.current, app.selected)
      demand_keys(edit app)
      round_keys(edit app)
    }
    :table => {
      table_page.show(app.current, app.cursor)
      verdict_line(app.current, app.cursor.buyer)
      table_keys(edit app)
    }
    :compare => {
      compare_page.show(app.scenarios(), app.side, app.selected)
      demand_keys(edit app)
      round_keys(edit app)
    }
    :effects => {
      effects_page.show(app.current, app.selected)
      verdict_line(app.current, app.selected)
      demand_keys(edit app)
    }
  }

  page_hints(app)
  status_line(app)
  shared_keys(edit app)
  dialogs.show(edit app)
}

fn title_line(app: App) {
  ui.row(gap: 1, () => {
    ui.label(" {side_letter(app.side)} ", style: paint.chosen)
    ui.label(app.current.region.title, style: paint.strong, width: :fill)
    if explain.type_name(app.current) is some(name) { ui.label(name, style: paint.accent) }
    for page in Page.all {
      ui.label(
        " {page.key} {page.title} ",
        style: if page == app.page { paint.chosen } else { paint.muted },
      )
    }
  })
}

fn verdict_line(scenario: Scenario, selected: Size) {
  style = if scenario.is_endless() { paint.warning } else { paint.plain }
  ui.text(explain.verdict(scenario, selected), style: style)
}

fn ripple_page(app: App) {
  (scenario, selected) = (app.current, app.selected)
  ui.with_size((columns, rows) => {
    wage_rows = bars_panel.wage_rows(scenario)
    wanted = scenario.size() + bars_panel.extra_rows + wage_rows
    gap = if rows >= 2 * wanted { 1 } else { 0 }
    ui.column(height: :fill, gap: gap, () => {
      ui.canvas(
        height: :fixed(min(wanted, rows * 3 / 5 + wage_rows)),
        (edit frame) => bars_panel.draw(edit frame, scenario, selected),
      )
      ui.row(height: :fill, gap: 2, () => {
        ui.canvas((edit frame) => causes_panel.draw_shares(edit frame, scenario, selected))
        ui.canvas(
          width: :fixed(causes_width(columns)),
          (edit frame) => causes_panel.draw(edit frame, scenario, selected),
        )
      })
    })
  })
}

// The table gets the first 50 columns, and the causes have the next 52 before it gets more.
fn causes_width(columns: Size) -> Size { (columns - 52).clamp(26, max(52, columns * 2 / 5)) }

fn is_typed(char: Char) -> Bool { ui.is_pressed(:char(char)) }

fn shared_keys(edit app: App) {
  for page in Page.all {
    if is_typed(page.key) { app.open_page(page) }
  }

  if ui.is_pressed(:tab) { app.open_page(Page.all[(Int(app.page) + 1) % Page.all.size]) }
  if is_typed('s') { app.switch_scenario() }
  if is_typed('d') { app.duplicate_scenario() }
  if is_typed('h') { app.toggle_spending() }
  if is_typed('o') { app.offer_sources() }
  if is_typed('?') { app.open_dialog(:help) }
  if is_typed('u') { app.undo() }
  if is_typed('q') { ui.quit() }
}

fn demand_keys(edit app: App) {
  if ui.is_pressed(:up) { move_selection(edit app, -1) }
  if ui.is_pressed(:down) { move_selection(edit app, 1) }
  if ui.is_pressed(:page_up) { move_selection(edit app, -10) }
  if ui.is_pressed(:page_down) { move_selection(edit app, 10) }

  if is_typed('+') or is_typed('=') { app.change_demand(10) }
  if is_typed('-') { app.change_demand(-10) }
  if is_typed('>') { app.change_demand(100) }
  if is_typed('<') { app.change_demand(-100) }
  if is_typed('0') { app.clear_demand() }
}

// The Compare page has its rows in an order of its own.
fn move_selection(edit app: App, by: Int) {
  app.select(
    if app.page == :compare {
      compare_page.seller_below(app.scenarios(), app.side, app.selected, by)
    } else {
      (app.selected + by).clamp(0, app.current.region.imports_row())
    }
  )
}

fn round_keys(edit app: App) {
  if ui.is_pressed(:right) { app.go_to_round(app.round() + 1) }
  if ui.is_pressed(:left) { app.go_to_round(max(app.round() - 1, 0)) }
  if ui.is_pressed(:home) { app.go_to_round(0) }
  if ui.is_pressed(:enter) { app.open_dialog(:causes) }
  if is_typed(' ') { app.toggle_playing() }
  if app.is_playing and ui.every("play", round_time) { app.play_one_round() }
}

fn table_keys(edit app: App) {
  if ui.is_pressed(:up) { app.move_cursor(-1, 0) }
  if ui.is_pressed(:down) { app.move_cursor(1, 0) }
  if ui.is_pressed(:page_up) { app.move_cursor(-10, 0) }
  if ui.is_pressed(:page_down) { app.move_cursor(10, 0) }
  if ui.is_pressed(:left) { app.move_cursor(0, -1) }
  if ui.is_pressed(:right) { app.move_cursor(0, 1) }

  if ui.is_pressed(:enter) { app.open_dialog(:amount) }
  for char in "0123456789.,$–—".chars {
    if is_typed(char) { app.open_dialog(:amount, "{char}") }
  }

  if is_typed('+') or is_typed('=') { app.nudge(is_up: true) }
  if is_typed('-') { app.nudge(is_up: false) }
  if is_typed('i') { app.change_source(to_imports: true) }
  if is_typed('l') { app.change_source(to_imports: false) }
  if is_typed('a') { app.open_dialog(:new_industry) }
  if is_typed('n') { app.ask_for_new_name() }
  if is_typed('x') { app.remove_industry() }
  if is_typed('w') { app.add_households() }
}

fn page_hints(app: App) {
  space = if app.is_playing { "pause" } else { "play" }
  match app.page {
    :ripple | :compare => paint.hints([
      ("↑↓", "pick"),
      ("+ -", "demand"),
      ("← →", "round"),
      ("Space", space),
      ("Enter", "why"),
    ])
    :table => paint.hints([
      ("0-9", "set"),
      ("+ -", "nudge"),
      ("i", "import"),
      ("l", "buy local"),
      ("a", "add"),
      ("n", "rename"),
      ("x", "remove column"),
    ])
    :effects => paint.hints([("↑↓", "pick"), ("+ -", "demand")])
  }
}

fn status_line(app: App) {
  if not app.notice.is_empty() { return ui.text(app.notice, style: paint.notice) }
  other = side_letter(1 - app.side)
  needs_wages = app.page == :table and not app.current.region.has_households
  paint.hints([
    if needs_wages { ("w", "add wages") } else { ("h", "spending") },
    ("s", "switch to {other}"),
    ("d", "duplicate as {other}"),
    ("o", "open"),
    ("u", "undo"),
    ("?", "help"),
    ("q", "quit"),
  ])
}
