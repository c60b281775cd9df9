// What the screen shows, and what each key does.
import extra/term_ui as ui
import extra/tui { Run }
import ./app { App }
import ./bars_panel
import ./causes_panel
import ./dialogs
import ./explain
import ./paint

const round_time = 600ms
const notice_time = 6s

// This runs again after every key or timer, so change the state only inside a handler, such as
// `if ui.is_pressed(…)` or `if ui.every(…)`.
pub fn show(edit app: App) {
  ui.label(app.current.region.title, style: paint.strong)
  ripple_page(app)
  ui.text(
    explain.verdict(app.current, app.selected),
    style: if app.current.is_endless() { paint.warning } else { paint.plain },
  )
  status_line(edit app)
  ripple_keys(edit app)
  if is_typed('q') { ui.quit() }
  dialogs.show(edit app)
}

fn ripple_page(app: App) {
  (scenario, selected) = (app.current, app.selected)
  ui.with_size((columns, rows) => {
    wanted = scenario.size() + bars_panel.extra_rows
    gap = if rows >= 2 * wanted { 1 } else { 0 }
    ui.column(height: :fill, gap: gap, () => {
      ui.canvas(
        height: :fixed(min(wanted, rows * 3 / 5)),
        (edit frame) => bars_panel.draw(edit frame, scenario, selected),
      )
      ui.row(height: :fill, gap: 2, () => {
        ui.canvas((edit frame) => causes_panel.draw_shares(edit frame, scenario, selected))
        ui.canvas(
          width: :fixed(causes_width(columns)),
          (edit frame) => causes_panel.draw(edit frame, scenario, selected),
        )
      })
    })
  })
}

// The table gets the first 50 columns, and the causes have the next 52 before it gets more.
fn causes_width(columns: Size) -> Size { (columns - 52).clamp(26, max(52, columns * 2 / 5)) }

fn is_typed(char: Char) -> Bool { ui.is_pressed(:char(char)) }

fn ripple_keys(edit app: App) {
  if ui.is_pressed(:up) { app.move_selection(-1) }
  if ui.is_pressed(:down) { app.move_selection(1) }
  if ui.is_pressed(:page_up) { app.move_selection(-10) }
  if ui.is_pressed(:page_down) { app.move_selection(10) }

  if is_typed('+') or is_typed('=') { app.change_demand(10) }
  if is_typed('-') { app.change_demand(-10) }
  if is_typed('>') { app.change_demand(100) }
  if is_typed('<') { app.change_demand(-100) }
  if is_typed('0') { app.clear_demand() }

  if ui.is_pressed(:right) { app.go_to_round(app.round() + 1) }
  if ui.is_pressed(:left) { app.go_to_round(max(app.round() - 1, 0)) }
  if ui.is_pressed(:home) { app.go_to_round(0) }
  if ui.is_pressed(:enter) { app.open_dialog(:causes) }
  if is_typed(' ') { app.toggle_playing() }
  if app.is_playing and ui.every("play", round_time) { app.play_one_round() }
}

fn status_line(edit app: App) {
  if app.notice.is_empty() {
    space = if app.is_playing { "pause" } else { "play" }
    return hints([
      ("↑↓", "pick"),
      ("+ -", "demand"),
      ("← →", "round"),
      ("Space", space),
      ("Enter", "why"),
      ("q", "quit"),
    ])
  }

  ui.text(app.notice, style: paint.leak)

  // The timer is named after the notice, so a new notice gets its full time.
  if ui.after(app.notice, notice_time) { app.notice.clear() }
}

fn hints(keys: [(Str, Str)]) {
  var runs = List<Run>()
  for (key, action) in keys {
    runs.push(Run { text: key, style: paint.accent })
    runs.push(Run { text: " {action}  ", style: paint.muted })
  }

  ui.styled_text(runs, wraps: false)
}
