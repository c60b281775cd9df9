// Horizontal bars. A rise goes right from zero, and a fall goes left.
import big { Integer }
import extra/tui { Color, Frame, Style }

// `zero` is the column that bars start from, and `cells` columns stand for `span` cents.
pub type Axis { width: Int, zero: Int, cells: Int, span: Integer }

// An axis with room for each of these figures.
pub fn Axis.new(figures: [Integer], width: Int) -> Axis {
  var low = Integer.from_int(0), high = Integer.from_int(0)
  for cents in figures {
    if cents.compare(low) < 0 { low = cents }
    if cents.compare(high) > 0 { high = cents }
  }

  // If there are bars on both sides, one cell is kept spare so that zero can be on a cell's edge.
  cells = if low.is_zero() or high.is_zero() { width } else { width - 1 }
  axis = Axis { width, zero: 0, cells: max(cells, 0), span: high.sub(low) }
  Axis { ..axis, zero: axis.eighths(low.neg()).ceil_div(8) }
}

// A figure that isn't zero is always long enough to see.
fn Axis.eighths(self, cents: Integer) -> Int {
  if cents.is_zero() { return 0 }
  length = cents.mul_int(8 * @cells).div_rounded(@span, :up)?.to_int()
  length else panic("the figure is on the axis")
}

// How many eighths of a cell are covered by a bar of this length.
fn Axis.covered(self, length: Int, cell: Int) -> Int {
  from_zero = if cell >= @zero {
    length - 8 * (cell - @zero)
  } else {
    -length - 8 * (@zero - 1 - cell)
  }

  from_zero.clamp(0, 8)
}

const rising: [Str; 9] = [" ", "▏", "▎", "▍", "▌", "▋", "▊", "▉", "█"]
const falling: [Str; 9] = [" ", "▕", "▕", "▐", "▐", "▐", "█", "█", "█"]

// The bar is solid up to `reached` and shaded from there to `goal`. The cells that it has gained
// since `earlier` stand out.
pub data Bar { reached: Integer, earlier: Integer, goal: Integer, is_payment: Bool }

pub fn Axis.draw(self, edit frame: Frame, x: Int, y: Int, bar: Bar) {
  reached = @eighths(bar.reached)

  // A bar that has shrunk has gained nothing, and where it was before may be off the axis.
  has_shrunk = bar.earlier.magnitude.compare(bar.reached.magnitude) > 0
  earlier = if has_shrunk { reached } else { @eighths(bar.earlier) }
  goal = @eighths(bar.goal)
  for cell in 0..@width {
    is_rise = cell >= @zero
    color: Color = if bar.is_payment { :yellow } else if is_rise { :green } else { :red }
    solid = @covered(reached, cell)
    if solid > 0 {
      is_new = solid > @covered(earlier, cell)
      glyph = if is_rise { rising[solid] } else { falling[solid] }
      frame.put(x + cell, y, glyph, Style { color: if is_new { :cyan } else { color } })
    } else if @covered(goal, cell) > 0 {
      frame.put(x + cell, y, "░", Style { color, dim: true })
    }
  }
}
