// The state of the interface, and what the user can do to it. It knows nothing about the screen.
import unicode
import ./amounts { read_amount }
import ./lists { without }
import ./names { is_name_for_households, name_problem }
import ./opening { Source }
import ./region { Cell, Region }
import ./scenario { Scenario }

part editing

// A table starts with this rise in demand for its first industry, so that there's something to see.
const opening_demand = 100

pub table Page | title: Str | key: Char {
  ripple       | "Ripple"   | 'r'
  table        | "Table"    | 't'
  compare      | "Compare"  | 'c'
  effects      | "Effects"  | 'e'
}

pub type Dialog = closed | causes | amount | new_industry | new_name | open | help

pub type Side = Int where 0 <= it <= 1

// What to put back in order to undo a change. It `was_replaced` if an unrelated scenario took its
// place, and not an edit of it.
data Undo { side: Side, scenario: Scenario, was_replaced: Bool }

pub type App {
  // The keys act on `current`, which is scenario A if `side` is 0, and B if it's 1.
  pub readonly current: Scenario,
  pub readonly other: Scenario,
  pub readonly side: Side = 0,
  // A seller: one of the industries, wages or imports.
  pub readonly selected: Size = 0,
  pub readonly is_playing: Bool = false,
  pub readonly cursor: Cell = Cell { row: 0, buyer: 0 },
  pub readonly page: Page = :ripple,
  // It's shared, since the app is copied several times for each key.
  history: Frozen<List<Undo>>,
  // Every table as it was when it was opened, so as to tell which have been edited.
  opened: List<Frozen<Region>>,
  // What the Open dialog offers, and which of those is picked.
  pub readonly sources: List<Source> = [],
  pub picked_source: Size = 0,
  pub readonly dialog: Dialog = :closed,
  // What's in the dialog's field, and why the dialog refused it.
  pub typed: Text = "",
  pub readonly problem: Text = "",
  pub notice: Text = "",
}
  // The scenarios are always compared in the same round.
  claim @current.round() == @other.round()
  claim @selected <= @current.region.imports_row()
  claim @cursor.row <= @current.region.output_row() and @cursor.buyer < @current.sectors()
  // Whatever the user does, the scenario that isn't picked afterwards is set up as it was.
  claim every method {
    @other.is_set_up_as(if @side == old @side { old @other } else { old @current })
  }

pub fn App.new(take a: Region, take b: Region) -> App {
  demand = opening_demand_for(a)
  current = Scenario(a, demand, 0)
  other = if a == b { current } else { Scenario(b, demand_carried_to(b, current), 0) }
  App { current, other, history: Frozen.of(List<Undo>()), opened: [current.region, other.region] }
}

fn opening_demand_for(table: Region) -> List<Int> {
  List.filled_by(table.size(), i => if i == 0 { opening_demand } else { 0 })
}

// The same change in demand as `earlier` has, for the industries that the two tables share.
fn demand_carried_to(table: Region, earlier: Scenario) -> List<Int> {
  demand = table.names.map(name => earlier.region.find(name).map(i => earlier.demand()[i]) else 0)
  if demand.all(dollars => dollars == 0) { opening_demand_for(table) } else { demand }
}

// Scenario A, and then B.
pub fn App.scenarios(self) -> [Scenario; 2] {
  if @side == 0 { [@current, @other] } else { [@other, @current] }
}

// Where a row of one table is in another. An industry is found by its name, and if the other table
// lacks that, the nearest one takes its place. If it lacks wages, imports take theirs.
fn same_row(from: Region, to: Region, row: Size) -> Size {
  require row <= from.output_row()
  claim result <= to.output_row()
  spec kind = from.kind_of(row)
  claim to.kind_of(result) == if kind == :wages and not to.has_households { :imports } else { kind }

  match from.kind_of(row) {
    :industry => to.find(from.names[row]) else min(row, to.size() - 1)
    :wages => if to.has_households { to.wages_row() } else { to.imports_row() }
    :imports => to.imports_row()
    :output => to.output_row()
  }
}

fn same_cell(from: Region, to: Region, cell: Cell) -> Cell {
  buyer = min(same_row(from, to, cell.buyer), to.sectors() - 1)
  Cell { row: same_row(from, to, cell.row), buyer }
}

pub fn App.switch_scenario(edit self) {
  claim @current == old @other and @other == old @current and @side == 1 - old @side

  @selected = same_row(@current.region.value, @other.region.value, @selected)
  @cursor = same_cell(@current.region.value, @other.region.value, @cursor)
  swap(edit @current, edit @other)
  @side = 1 - @side
}

// Makes the other scenario a copy of this one, and goes to it.
pub fn App.duplicate_scenario(edit self) {
  claim @current == old @current and @other == old @current

  @remember(Undo { side: 1 - @side, scenario: @other.without_trail(), was_replaced: true })
  @other = @current
  @switch_scenario()
  @notice = "This scenario is now a copy of the other. Change it, then press c to compare."
}

pub fn App.round(self) -> Size { @current.round() }

pub fn App.select(edit self, seller: Size) {
  require seller <= @current.region.imports_row()

  @selected = seller
}

pub fn App.change_demand(edit self, by: Int) {
  industry = @selected_industry() else return
  @change_scenario(@current.with_demand(industry, @current.demand()[industry] + by))
}

pub fn App.clear_demand(edit self) {
  industry = @selected_industry() else return
  if @current.demand()[industry] != 0 { @change_scenario(@current.with_demand(industry, 0)) }
}

pub fn App.toggle_spending(edit self) {
  spec before = old @current
  claim @current.region == before.region and @current.demand() == before.demand()
  claim @round() == before.round()
  claim @current.is_spending() == (before.region.has_households and not before.is_spending())

  if not @current.region.has_households {
    @notice = @households_obstacle()
      else "Household spending needs a Wages row. Press w on the Table page to add one."
    return
  }

  @change_scenario(@current.with_spending(not @current.is_spending()))
}

fn App.selected_industry(edit self) -> Size? {
  kind = @current.region.kind_of(@selected)
  if kind == :industry { return @selected }
  @notice = if kind == :wages {
    "Wages aren't production, so they have no final demand. Pick an industry."
  } else {
    "Imports aren't made here, so they have no final demand. Pick an industry."
  }

  none
}

pub fn App.open_page(edit self, page: Page) {
  @is_playing = @is_playing and page is :ripple | :compare
  @page = page
}

pub fn App.open_dialog(edit self, dialog: Dialog, take typed: Text = "") {
  @is_playing = false
  @dialog = dialog
  @typed = typed
  @problem.clear()
}

pub fn App.close_dialog(edit self) { @open_dialog(:closed) }

pub fn App.go_to_round(edit self, round: Size) {
  claim @round() == round and @current.is_set_up_as(old @current)

  @is_playing = false
  @show_round(round)
}

fn App.show_round(edit self, round: Size) {
  claim @round() == round and @current.is_set_up_as(old @current)

  (@current, @other) = (@current.at_round(round), @other.at_round(round))
}

// Whether playing on would change nothing that's on the screen.
fn App.has_settled(self) -> Bool {
  @current.has_settled() and (@page != :compare or @other.has_settled())
}

// Once the ripple has settled, playing starts it again.
pub fn App.toggle_playing(edit self) {
  @is_playing = not @is_playing
  if @is_playing and @has_settled() { @show_round(0) }
}

pub fn App.play_one_round(edit self) {
  @show_round(@round() + 1)
  if @has_settled() { @is_playing = false }
}

pub fn App.offer_sources(edit self) {
  @open_dialog(:open)
  files = opening.file_sources() catch e {
    @problem = "Can't list this folder: {e.message}"
    []
  }

  @sources = opening.sample_sources() + files
  @picked_source = 0
}

pub fn App.open_picked_source(edit self) {
  table = @sources[@picked_source].open() catch e {
    @problem = e.message
    return
  }

  @go_to_round(0)
  @change_scenario(Scenario(table, demand_carried_to(table, @current), 0), is_unrelated: true)
  @opened.push(@current.region)
  @selected = 0
  @close_dialog()
}

// The tables that exist only in this run: any that were replaced, and then A's and B's.
pub fn App.edited_tables(self) -> List<Region> {
  replaced = @history.value.filter(undo => undo.was_replaced).map(undo => undo.scenario)
  var edited = List<Region>()
  for scenario in replaced + @scenarios() {
    if not @opened.has(scenario.region) { _ = edited.push_unique(scenario.region.value) }
  }

  edited
}
