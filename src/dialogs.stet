// The boxes that open over a page.
import extra/term_ui as ui
import ./app { App }
import ./causes_panel
import ./paint

pub fn show(edit app: App) {
  match app.dialog {
    :closed => {}
    :causes => all_causes(edit app)
  }
}

fn all_causes(edit app: App) {
  (scenario, seller) = (app.current, app.selected)
  found = causes_panel.ranked_causes(scenario, seller)
  ui.dialog(
    "causes",
    "{causes_panel.title(scenario, seller)} in round {scenario.round()}",
    width: :fixed(68),
    () => {
      if found.is_empty() {
        ui.label(causes_panel.no_buyer(scenario, seller))
      } else {
        ui.label(
          "Each buyer's change in round {scenario.round() - 1} × its cents per dollar = bought",
          style: paint.muted,
        )
        ui.scroll_list(
          "buyers",
          found.size,
          height: :fixed(min(found.size, 12)),
          i => ui.row(gap: 1, () => {
            cause = found[i]
            ui.label(scenario.region.names[cause.buyer], width: :fill)
            ui.label(causes_panel.working(scenario, seller, cause))
            ui.label(
              paint.signed(cause.bought.cents()),
              align: :right,
              width: :fixed(paint.widest_figure),
            )
          }),
        )
      }

      if ui.is_pressed(:escape, help: "close") or ui.is_pressed(:enter) { app.dialog = :closed }
      ui.key_help()
    },
  )
}
