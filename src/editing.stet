// Changing the current scenario's table, and undoing that.
part of app

pub fn App.move_cursor(edit self, rows: Int, columns: Int) {
  @cursor = within(@current, @cursor.row + rows, @cursor.buyer + columns)
}

fn within(scenario: Scenario, row: Int, buyer: Int) -> Cell {
  Cell {
    row: row.clamp(0, scenario.region.output_row()),
    buyer: buyer.clamp(0, scenario.sectors() - 1),
  }
}

fn App.show_scenario(edit self, take scenario: Scenario) {
  require scenario.round() == @round()
  claim @current == scenario and @other == old @other

  @selected = same_row(@current.region.value, scenario.region.value, @selected)
  @cursor = same_cell(@current.region.value, scenario.region.value, @cursor)
  @current = scenario
}

fn App.remember(edit self, undo: Undo) { @history.edit_value(history => history.push(undo)) }

fn App.change_scenario(edit self, take scenario: Scenario, is_unrelated: Bool = false) {
  @remember(Undo { side: @side, scenario: @current.without_trail(), was_replaced: is_unrelated })

  @show_scenario(scenario)
}

// Every edit of the table goes through here. One that adds or removes an industry gives the
// `new_demand` too. One that's refused, or that changes nothing, leaves nothing to undo.
fn App.edit_table<E>(edit self, change: fn(edit Region) fails E, new_demand: List<Int>? = none) {
  var table = copy @current.region.value
  change(edit table)
  demand = new_demand else copy @current.demand()
  if table == @current.region.value and demand == @current.demand() { return }
  @change_scenario(@current.with_table(table, demand))
}

pub fn App.undo(edit self) {
  earlier = @history.edit_value(history => history.pop()) else {
    @notice = "There's nothing to undo."
    return
  }

  scenario = earlier.scenario.at_round(@round())
  if earlier.side == @side { return @show_scenario(scenario) }
  @other = scenario
  @switch_scenario()
}

pub fn App.nudge(edit self, is_up: Bool) {
  cell = @cursor
  if @current.region.kind_of(cell.row) == :output {
    @notice = "Type a number to change total output."
    return
  }

  @edit_table((edit table) => table.nudge(cell, is_up)) catch refusal { @notice = refusal.message }
}

pub fn App.change_source(edit self, to_imports: Bool) {
  cell = @cursor
  if @current.region.kind_of(cell.row) != :industry {
    @notice = "Pick a purchase from a local industry first."
    return
  }

  @edit_table((edit table) => table.change_source(cell, to_imports)) catch refusal {
    @notice = refusal.message
  }
}

pub fn App.remove_industry(edit self) {
  industry = @cursor.buyer
  if @current.region.is_households(industry) {
    @notice = "Households aren't an industry, so they can't be removed."
    return
  }

  name = copy @current.region.names[industry]
  new_demand = without(@current.demand(), industry)
  @edit_table((edit table) => table.remove_industry(industry), new_demand) catch refusal {
    @notice = refusal.message
    return
  }

  @notice = "Removed {name}. What it sold is now imported. Press u to undo."
}

pub fn App.add_households(edit self) {
  if @current.region.has_households {
    @notice = "This table already has a Wages row."
    return
  }

  if @households_obstacle() is some(reason) {
    @notice = reason
    return
  }

  @edit_table((edit table) => table.add_households())
}

// Why the table can't be given households, if it can't.
fn App.households_obstacle(self) -> Text? {
  name = try @current.region.names.first_where(each => is_name_for_households(each))
  "\"{name}\" is an ordinary industry here, so this table can't have households."
}

pub fn App.enter_amount(edit self) {
  cell = @cursor
  amount = read_amount(@typed.trim()) catch e {
    @problem = "Type {e.wanted}."
    return
  }

  @edit_table((edit table) => table.set(cell, amount)) catch refusal {
    @problem = refusal.message
    return
  }

  @close_dialog()
}

pub fn App.enter_new_industry(edit self) {
  name = @typed_name(copy @current.region.names) else return
  @edit_table((edit table) => table.add_industry(name), new_demand: @current.demand() + [0])
  @cursor = within(@current, 0, @current.size() - 1)
  @close_dialog()
}

pub fn App.ask_for_new_name(edit self) {
  if not @current.region.is_households(@cursor.buyer) { return @open_dialog(:new_name) }
  @notice = "Households aren't an industry, so they can't be renamed."
}

pub fn App.enter_new_name(edit self) {
  industry = @cursor.buyer
  name = @typed_name(without(@current.region.names, industry)) else return
  @edit_table((edit table) => table.rename(industry, name))
  @close_dialog()
}

fn App.typed_name(edit self, others: [Text]) -> Text? {
  name = copy unicode.trim(@typed)
  problem = name_problem(name, others, @current.region.has_households) else return name
  @problem = "That won't do: {problem}."
  none
}
