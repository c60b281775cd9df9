// The boxes that open over a page.
import extra/term_ui as ui
import ./app { App }
import ./causes_panel
import ./labels { side_letter }
import ./paint
import ./table_page

pub fn show(edit app: App) {
  match app.dialog {
    :closed => {}
    :causes => all_causes(edit app)
    :open => choose_table(edit app)
    :help => help(edit app)
    :amount => {
      if ask(edit app, "New amount", table_page.describe(app.current, app.cursor)) {
        app.enter_amount()
      }
    }
    :new_industry => {
      if ask(edit app, "Add an industry", "What's it called?") { app.enter_new_industry() }
    }
    :new_name => {
      if ask(
        edit app,
        "Rename {app.current.region.names[app.cursor.buyer]}",
        "What's its new name?",
      ) {
        app.enter_new_name()
      }
    }
  }
}

// Returns true at Enter.
fn ask(edit app: App, title: Str, question: Str) -> Bool {
  var is_entered = false
  ui.dialog("ask", title, width: :fixed(68), () => {
    ui.text(question, style: paint.muted)
    is_entered = ui.text_input("answer", edit app.typed)
    if not app.problem.is_empty() { ui.text(app.problem, style: paint.warning) }
    if ui.is_pressed(:escape) { app.close_dialog() }
    paint.hints([("Enter", "accept"), ("Esc", "cancel")])
  })

  is_entered
}

// A dialog's corners, and a space on each side of its title.
const title_margin = 4

fn all_causes(edit app: App) {
  (scenario, seller) = (app.current, app.selected)
  found = causes_panel.ranked_causes(scenario, seller)
  buyers = scenario.region.buyer_names()
  width = 68
  ending = " in round {scenario.round()}"
  ui.dialog(
    "causes",
    causes_panel.title(scenario, seller, width - title_margin - ending.size) + ending,
    width: :fixed(width),
    () => {
      if found.is_empty() {
        ui.label(causes_panel.no_buyer(scenario, seller))
      } else {
        ui.label(
          "Each buyer's change in round {scenario.round() - 1} × its cents per dollar = bought",
          style: paint.muted,
        )
        ui.scroll_list(
          "buyers",
          found.size,
          height: :fixed(min(found.size, 12)),
          i => ui.row(gap: 1, () => {
            cause = found[i]
            ui.label(buyers[cause.buyer], width: :fill)
            ui.label(causes_panel.working(scenario, seller, cause))
            ui.label(
              paint.signed(cause.bought.cents()),
              align: :right,
              width: :fixed(paint.widest_figure),
            )
          }),
        )
      }

      if ui.is_pressed(:escape) or ui.is_pressed(:enter) { app.close_dialog() }
      paint.hints([("↑↓", "scroll"), ("Esc", "close")])
    },
  )
}

fn choose_table(edit app: App) {
  ui.dialog("open", "Open a table as scenario {side_letter(app.side)}", width: :fixed(72), () => {
    sources = app.sources
    app.picked_source = ui.list(
      "sources",
      sources.size,
      app.picked_source,
      height: :fixed(min(sources.size, 12)),
      i => {
        match sources[i] {
          :sample(sample) => ui.label("{sample.region().title.pad_end(17)}{sample.lesson}")
          :file(name) => ui.label(name)
        }
      },
    )

    if app.problem.is_empty() {
      ui.text(
        "The .csv files in the working folder are listed after the samples.",
        style: paint.muted,
      )
    } else {
      ui.text(app.problem, style: paint.warning)
    }

    if ui.is_pressed(:enter) { app.open_picked_source() }
    if ui.is_pressed(:escape) { app.close_dialog() }
    paint.hints([("↑↓", "pick"), ("Enter", "open"), ("Esc", "cancel")])
  })
}

const introduction = "To make more, an industry buys more from its suppliers, who buy more from theirs. Each step is a round. A multiplier is all the local production that $1 of final demand leads to. Profit and imports start no new round. Nor do wages (Type I), unless households spend them (Type II). The direct effect is the change in demand itself, the indirect effect is what suppliers add, and the induced effect is what spent wages add."

const keys: List<(Text, Text)> = [
  ("r t c e Tab", "go to the Ripple, Table, Compare or Effects page"),
  ("↑ ↓", "pick a bar; Enter shows whose purchases moved it"),
  ("+ -  > <  0", "change final demand by $10 or $100, or clear it"),
  ("→ ←  Home", "step through the rounds, or go back to round 0"),
  ("Space", "play or pause the rounds"),
  ("h", "turn household spending on or off in this scenario"),
  ("s  d", "switch scenario, or duplicate this one as the other"),
  ("o  u  q", "open a table, undo, quit"),
  ("In the table", ""),
  ("0-9  + -", "type an amount, or move it by 1% of the buyer's output"),
  ("i  l", "import that much instead, or buy it locally instead"),
  ("a  n  x", "add an industry, or rename or remove this column's"),
  ("w", "add a Wages row and a Households column"),
]

fn help(edit app: App) {
  ui.dialog("help", "Regional Ripple Explorer", width: :fixed(78), gap: 1, () => {
    ui.text(introduction)
    ui.column(
      () => for (key, action) in keys {
        ui.row(() => {
          ui.label(
            key,
            style: if action.is_empty() { paint.strong } else { paint.accent },
            width: :fixed(14),
          )
          ui.label(action)
        })
      }
    )

    if ui.is_pressed(:escape) or ui.is_pressed(:enter) or ui.is_pressed(:char('?')) {
      app.close_dialog()
    }

    paint.hints([("Esc", "close")])
  })
}
