fn vale() -> Region {
  Region("Vale", ["Farms", "Mills"], [[1, 30], [3, 0]], [5, 0.5], [10, 200])
}

test "what isn't spent on purchases or imports is wages and profit" {
  var table = vale()
  expect table.left_over(0).text(9) == "1.00" and table.left_over(1).text(9) == "169.50"
  table.set(Cell { row: 3, buyer: 0 }, 6)
  expect table.left_over(0).text(9) == "-3.00"
}

test "a purchase moves by a cent per dollar of output, and stops at 0" {
  var table = vale()
  table.nudge(Cell { row: 0, buyer: 1 }, is_up: true)
  table.nudge(Cell { row: 2, buyer: 1 }, is_up: false)
  expect table.purchases == [[1, 32], [3, 0]] and table.imports == [5, 0]
}

test "only what's imported can be bought locally instead" {
  var table = vale()
  table.change_source(Cell { row: 0, buyer: 1 }, to_imports: false)
  expect table.purchases[0] == [1, 30.5] and table.imports == [5, 0]
  table.change_source(Cell { row: 0, buyer: 1 }, to_imports: true)
  expect table.purchases[0] == [1, 28.5] and table.imports == [5, 2]
}

test "a new industry trades with nobody" {
  var table = vale()
  table.add_industry("Inns")
  expect table == Region(
    "Vale",
    ["Farms", "Mills", "Inns"],
    [[1, 30, 0], [3, 0, 0], [0, 0, 0]],
    [5, 0.5, 0],
    [10, 200, 100],
  )
}

test "what a removed industry sold is imported instead" {
  var table = vale()
  table.remove_industry(0)
  expect table == Region("Vale", ["Mills"], [[0]], [30.5], [200])
  expect table.remove_industry(0) fails :last_industry
}

test "an edit that can't be made changes nothing" {
  var table = vale()
  table.set(Cell { row: 2, buyer: 1 }, 999_999_999_999.5)
  before = table
  expect table.set(Cell { row: 3, buyer: 1 }, 0) fails :no_output
  expect table.nudge(Cell { row: 2, buyer: 1 }, is_up: true) fails :too_large
  expect table.change_source(Cell { row: 0, buyer: 1 }, to_imports: true) fails :too_large
  expect table.remove_industry(0) fails :too_large
  expect table == before
}

fn town() -> Region {
  purchases: List<List<Amount>> = [[1, 30, 7], [3, 0, 8], [0.5, 90, 2]]
  Region("Town", ["Farms", "Mills"], purchases, [5, 0.5, 9], [10, 200, 50], has_households: true)
}

test "wages come out of what's left, in the households' column too" {
  expect [0, 1, 2].map(buyer => town().left_over(buyer).text(9)) == ["0.50", "79.50", "24.00"]
}

test "new households are paid nothing, and buy nothing from an income of 100" {
  var table = vale()
  table.add_households()
  expect table.purchases == [[1, 30, 0], [3, 0, 0], [0, 0, 0]]
  expect table.imports == [5, 0.5, 0] and table.outputs == [10, 200, 100]
  expect table.buyer_names() == ["Farms", "Mills", "Households"]
  expect table.seller_names() == ["Farms", "Mills", "Wages", "Imports"]
}

test "a new industry comes before the households, and pays no wages" {
  var table = town()
  table.add_industry("Inns")
  expect table.purchases == [[1, 30, 0, 7], [3, 0, 0, 8], [0, 0, 0, 0], [0.5, 90, 0, 2]]
  expect table.imports == [5, 0.5, 0, 9] and table.outputs == [10, 200, 100, 50]
}

test "households import what a removed industry sold them, and can't be left alone" {
  var table = town()
  table.remove_industry(1)
  expect table == Region("Town", ["Farms"], [[1, 7], [0.5, 2]], [8, 17], [10, 50], true)
  expect table.remove_industry(0) fails :last_industry
}
