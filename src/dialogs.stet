// The boxes that open over a page.
import extra/term_ui as ui
import ./app { App }
import ./causes_panel
import ./paint
import ./table_page

pub fn show(edit app: App) {
  match app.dialog {
    :closed => {}
    :causes => all_causes(edit app)
    :amount => {
      if ask(edit app, "New amount", table_page.describe(app.current, app.cursor)) {
        app.enter_amount()
      }
    }
    :new_industry => {
      if ask(edit app, "Add an industry", "What's it called?") { app.enter_new_industry() }
    }
    :new_name => {
      if ask(
        edit app,
        "Rename {app.current.region.names[app.cursor.buyer]}",
        "What's its new name?",
      ) {
        app.enter_new_name()
      }
    }
  }
}

// Returns true at Enter.
fn ask(edit app: App, title: Str, question: Str) -> Bool {
  var is_entered = false
  ui.dialog("ask", title, width: :fixed(68), () => {
    ui.text(question, style: paint.muted)
    is_entered = ui.text_input("answer", edit app.typed)
    if not app.problem.is_empty() { ui.text(app.problem, style: paint.warning) }
    if ui.is_pressed(:escape) { app.close_dialog() }
    paint.hints([("Enter", "accept"), ("Esc", "cancel")])
  })

  is_entered
}

fn all_causes(edit app: App) {
  (scenario, seller) = (app.current, app.selected)
  found = causes_panel.ranked_causes(scenario, seller)
  ui.dialog(
    "causes",
    "{causes_panel.title(scenario, seller)} in round {scenario.round()}",
    width: :fixed(68),
    () => {
      if found.is_empty() {
        ui.label(causes_panel.no_buyer(scenario, seller))
      } else {
        ui.label(
          "Each buyer's change in round {scenario.round() - 1} × its cents per dollar = bought",
          style: paint.muted,
        )
        ui.scroll_list(
          "buyers",
          found.size,
          height: :fixed(min(found.size, 12)),
          i => ui.row(gap: 1, () => {
            cause = found[i]
            ui.label(scenario.region.names[cause.buyer], width: :fill)
            ui.label(causes_panel.working(scenario, seller, cause))
            ui.label(
              paint.signed(cause.bought.cents()),
              align: :right,
              width: :fixed(paint.widest_figure),
            )
          }),
        )
      }

      if ui.is_pressed(:escape) or ui.is_pressed(:enter) { app.close_dialog() }
      paint.hints([("↑↓", "scroll"), ("Esc", "close")])
    },
  )
}
