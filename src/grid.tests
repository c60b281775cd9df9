fn drawn(names: [Text], row: Size, column: Size, size: (Int, Int)) -> List<Text> {
  var frame = Frame.new(size)
  draw(edit frame, "T", names, names, row, column, marks_column: true, (i, j) => Run {
    text: "{i}:{j}",
  })

  frame.text().lines().map(line => line.words().list().join(" "))
}

test "a large table scrolls to the cell, and says which way there's more" {
  lines = drawn(List.filled_by(30, i => "Trade {i}"), 29, 15, (29, 4))
  expect lines[0].ends_with("more ←↑→")
  expect lines[1..]
    == ["Tr…14 Tr…15 Tr…16", "Trade 28 28:14 28:15 28:16", "▸ Trade 29 29:14 29:15 29:16"]
}

test "long names that start alike can still be told apart" {
  lines = drawn(["Manufacture of glass", "Manufacture of steel", "Construction"], 0, 0, (35, 5))
  expect lines[1] == "Man…ss Man…el Constr"
  expect lines[3] == "Manuf… steel 1:0 1:1 1:2"
}
