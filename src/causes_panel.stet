// Whose purchases made the selected bar change in this round, and the table that they follow.
import big { Integer }
import extra/tui { Frame, Run }
import ./bar { Axis, Bar }
import ./fraction { Fraction, is_nearest }
import ./grid
import ./labels { dollars, share }
import ./paint { figure, put_left, put_right, signed }
import ./report { Cause, bought_by, is_cause }
import ./scenario { Scenario }

// Below this, the panel has no room for how each purchase is worked out.
const width_for_working = 50

pub fn draw_shares(edit frame: Frame, scenario: Scenario, selected: Size) {
  names = scenario.region.buyer_names()[..scenario.ripple.buyers()]
  column = min(selected, names.size - 1)
  grid.draw(
    edit frame,
    "Cents a column buys per $1 that it makes",
    scenario.region.seller_names(),
    names,
    selected,
    column,
    marks_column: false,
    (seller, buyer) => {
      if scenario.seller_row(seller)[buyer] == 0 { return Run { text: "·", style: paint.muted } }
      Run {
        text: share(scenario, seller, buyer),
        style: if seller == selected { paint.accent } else { paint.plain },
      }
    },
  )
}

// The buyers whose purchases changed, the largest change first.
pub fn ranked_causes(scenario: Scenario, seller: Size) -> List<Cause> {
  require seller <= scenario.region.imports_row()
  claim every cause in result {
    is_cause(cause, scenario.ripple.value, scenario.seller_row(seller))
  }

  // Nobody who bought is left out, even if a rise and a fall would cancel.
  claim every cause in report.causes(scenario.ripple.value, scenario.seller_row(seller)) {
    result.has(cause) == (cause.bought.top.value() != 0)
  }

  // Added up exactly and then rounded, their purchases are the change that the seller's bar shows.
  claim if scenario.round() > 0 {
    is_nearest(
      scenario.seller_figures(seller).change.value(),
      bought_by(result),
      scenario.ripple.unit.value(),
    )
  }

  if not scenario.ripple.passes_on(seller) {
    proof report.causes_explain_the_payments(
      scenario.seller_figures(seller),
      scenario.ripple.value,
      scenario.seller_row(seller),
    )
  }

  var found = report.causes(scenario.ripple.value, scenario.seller_row(seller))
  spec whole = bought_by(found)
  prove if scenario.round() > 0 {
    is_nearest(scenario.seller_figures(seller).change.value(), whole, scenario.ripple.unit.value())
  } by {
    cases scenario.ripple.passes_on(seller)
  }

  found.retain(cause => cause.bought.sign() != 0)
  prove bought_by(found) == whole
  found.sort_with((a, b) => a.bought.top.magnitude.compare(b.bought.top.magnitude) > 0)
  found
}

// The name is shortened so that the figure fits in `width`.
pub fn title(scenario: Scenario, seller: Size, width: Int) -> Text {
  change = signed(scenario.seller_figures(seller).change)
  room = max(width - "Why  {change}".size, 1)
  "Why {paint.shorten(scenario.seller_name(seller), room)} {change}"
}

// What to say when no buyer's purchases changed.
pub fn no_buyer(scenario: Scenario, seller: Size) -> Text {
  if scenario.round() > 0 { return "No buyer changed its orders." }
  if scenario.region.is_payment(seller) or scenario.demand()[seller] == 0 {
    return "Nothing is ordered yet."
  }

  "Final demand: {dollars(scenario.demand()[seller])}"
}

pub fn working(scenario: Scenario, seller: Size, cause: Cause) -> Text {
  "{signed(cause.made.cents())} × {share(scenario, seller, cause.buyer).pad_start(5)}¢ ="
}

data Line { name: Text, working: Text, cents: Integer }

// If they don't all fit, the last line has the rest, so that the lines still add up to the change.
fn lines_for(scenario: Scenario, seller: Size, found: [Cause], room: Int) -> List<Line> {
  named = if found.size <= room { found.size } else { max(room - 1, 0) }
  buyers = scenario.region.buyer_names()
  var lines = found[..named].map(cause => Line {
    name: buyers[cause.buyer],
    working: working(scenario, seller, cause),
    cents: cause.bought.cents(),
  })

  if named < found.size {
    var rest = Fraction.of_ints(0)
    for cause in found[named..] { rest = rest.plus(cause.bought) }
    lines.push(Line { name: "{found.size - named} others", working: "", cents: rest.cents() })
  }

  lines
}

pub fn draw(edit frame: Frame, scenario: Scenario, seller: Size) {
  paint.heading(edit frame, title(scenario, seller, frame.columns - 1))
  found = ranked_causes(scenario, seller)
  if found.is_empty() {
    return frame.put(0, 1, no_buyer(scenario, seller), paint.plain)
  }

  lines = lines_for(scenario, seller, found, frame.rows - 2)
  name_width = min(paint.widest(lines.map(line => line.name)), max(12, frame.columns / 4))
  working_width = if frame.columns < width_for_working {
    0
  } else {
    paint.widest(lines.map(line => line.working)) + 2
  }

  figure_width = paint.widest(lines.map(line => signed(line.cents))) + 1
  bar_start = name_width + working_width + figure_width + 1
  axis = Axis(lines.map(line => line.cents), max(frame.columns - bar_start, 0))
  caption = if working_width > 0 {
    "Buyer's round {scenario.round() - 1} × its share = bought"
  } else {
    "Whose purchases caused it"
  }

  frame.put(0, 1, caption, paint.muted)
  for i, line in lines {
    y = i + 2
    put_left(edit frame, 0, y, name_width, line.name, paint.plain)
    if working_width > 0 {
      put_right(edit frame, name_width, y, working_width, line.working, paint.muted)
    }

    put_right(
      edit frame,
      name_width + working_width,
      y,
      figure_width,
      signed(line.cents),
      paint.plain,
    )
    axis.draw(edit frame, bar_start, y, Bar {
      reached: line.cents,
      earlier: line.cents,
      goal: line.cents,
      is_payment: scenario.region.is_payment(seller),
    })
  }
}
