// The state of the interface, and what the user can do to it. It knows nothing about the screen.
import unicode
import ./region { Cell, Region, amount_rule, name_problem, read_amount, without }
import ./scenario { Scenario }

part editing

// A table starts with this rise in demand for its first industry, so that there's something to see.
const opening_demand = 100

pub table Page | title: Str | key: Char {
  ripple       | "Ripple"   | 'r'
  table        | "Table"    | 't'
}

pub type Dialog = closed | causes | amount | new_industry | new_name

pub type App {
  pub readonly current: Scenario,
  // A seller: one of the industries, or imports.
  pub readonly selected: Size = 0,
  pub readonly is_playing: Bool = false,
  pub readonly cursor: Cell = Cell { row: 0, buyer: 0 },
  pub readonly page: Page = :ripple,
  // The scenario before each change to its table or its demand, for undo.
  history: List<Scenario> = [],
  pub readonly dialog: Dialog = :closed,
  // What's in the dialog's field, and why the dialog refused it.
  pub typed: Text = "",
  pub readonly problem: Text = "",
  pub notice: Text = "",
}
  claim @selected <= @current.size()
  claim @cursor.row <= @current.size() + 1 and @cursor.buyer < @current.size()

pub fn App.new(take region: Region) -> App {
  demand = List.filled_by(region.size(), i => if i == 0 { opening_demand } else { 0 })
  App { current: Scenario(region, demand, 0) }
}

pub fn App.round(self) -> Size { @current.round() }

pub fn App.move_selection(edit self, by: Int) {
  @selected = (@selected + by).clamp(0, @current.size())
}

pub fn App.change_demand(edit self, by: Int) {
  industry = @selected_industry() else return
  @change_scenario(@current.with_demand(industry, @current.ripple.demand[industry] + by))
}

pub fn App.clear_demand(edit self) {
  industry = @selected_industry() else return
  if @current.ripple.demand[industry] != 0 { @change_scenario(@current.with_demand(industry, 0)) }
}

fn App.selected_industry(edit self) -> Size? {
  if @selected < @current.size() { return @selected }
  @notice = "Imports aren't made here, so they have no final demand. Pick an industry."
  none
}

pub fn App.open_page(edit self, page: Page) {
  @is_playing = @is_playing and page != :table
  @page = page
}

pub fn App.open_dialog(edit self, dialog: Dialog, take typed: Text = "") {
  @is_playing = false
  @dialog = dialog
  @typed = typed
  @problem.clear()
}

pub fn App.close_dialog(edit self) { @open_dialog(:closed) }

pub fn App.go_to_round(edit self, round: Size) {
  @is_playing = false
  @show_round(round)
}

fn App.show_round(edit self, round: Size) { @current = @current.at_round(round) }

fn App.has_settled(self) -> Bool { @current.has_settled() }

// Once the ripple has settled, playing starts it again.
pub fn App.toggle_playing(edit self) {
  @is_playing = not @is_playing
  if @is_playing and @has_settled() { @show_round(0) }
}

pub fn App.play_one_round(edit self) {
  @show_round(@round() + 1)
  if @has_settled() { @is_playing = false }
}
