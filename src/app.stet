// The state of the interface, and what the user can do to it. It knows nothing about the screen.
import ./region { Region }
import ./scenario { Scenario }

// A table starts with this rise in demand for its first industry, so that there's something to see.
const opening_demand = 100

pub type Dialog = closed | causes

pub type App {
  pub readonly current: Scenario,
  // A seller: one of the industries, or imports.
  pub readonly selected: Size = 0,
  pub readonly is_playing: Bool = false,
  pub dialog: Dialog = :closed,
  pub notice: Text = "",
}
  claim @selected <= @current.size()

pub fn App.new(take region: Region) -> App {
  demand = List.filled_by(region.size(), i => if i == 0 { opening_demand } else { 0 })
  App { current: Scenario(region, demand, 0) }
}

pub fn App.round(self) -> Size { @current.round() }

pub fn App.move_selection(edit self, by: Int) {
  @selected = (@selected + by).clamp(0, @current.size())
}

pub fn App.change_demand(edit self, by: Int) {
  industry = @selected_industry() else return
  @current = @current.with_demand(industry, @current.ripple.demand[industry] + by)
}

pub fn App.clear_demand(edit self) {
  industry = @selected_industry() else return
  @current = @current.with_demand(industry, 0)
}

fn App.selected_industry(edit self) -> Size? {
  if @selected < @current.size() { return @selected }
  @notice = "Imports aren't made here, so they have no final demand. Pick an industry."
  none
}

pub fn App.open_dialog(edit self, take dialog: Dialog) {
  @is_playing = false
  @dialog = dialog
}

pub fn App.go_to_round(edit self, round: Size) {
  @is_playing = false
  @show_round(round)
}

fn App.show_round(edit self, round: Size) { @current = @current.at_round(round) }

fn App.has_settled(self) -> Bool { @current.has_settled() }

// Once the ripple has settled, playing starts it again.
pub fn App.toggle_playing(edit self) {
  @is_playing = not @is_playing
  if @is_playing and @has_settled() { @show_round(0) }
}

pub fn App.play_one_round(edit self) {
  @show_round(@round() + 1)
  if @has_settled() { @is_playing = false }
}
