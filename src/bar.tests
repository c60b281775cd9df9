fn drawn(axis_figures: [Int], reached: Int, goal: Int) -> Text {
  var frame = Frame.new((11, 1))
  (solid, end) = (Integer.from_int(reached), Integer.from_int(goal))
  axis = Axis(axis_figures.map(cents => Integer.from_int(cents)), 10)
  axis.draw(edit frame, 0, 0, Bar { reached: solid, earlier: solid, goal: end, is_payment: false })
  frame.put(10, 0, "|", Style {})
  copy frame.text().trim_end()
}

test "a bar grows toward its goal" {
  expect drawn([100], 0, 80) == "░░░░░░░░  |"
  expect drawn([100], 35, 80) == "███▌░░░░  |"
  expect drawn([100], 100, 100) == "██████████|"
}

test "a fall goes left" {
  expect drawn([-100], -35, -80) == "  ░░░░▐███|"
  expect drawn([-30, 60], -30, -30) == "███       |"
  expect drawn([-30, 60], 20, 60) == "   ██░░░░ |"
}

test "nothing draws no bar, and next to nothing draws a sliver" {
  expect drawn([0], 0, 0) == "          |"
  expect drawn([1_000_000], 1, 1) == "▏         |"
}
