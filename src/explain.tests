import ./made_up { MadeUp, with_last_as_households }
import ./region { Region }

const names: List<Text> = ["Ale", "Bread", "Coal", "Dye", "Eggs", "Flax"]

// The determinant of these rows and columns of I - A, with each column times its output.
fn minor(table: MadeUp, rows: [Int], columns: [Int]) -> Int {
  seller = rows.first() else return 1
  var sum = 0
  for at, buyer in columns {
    entry =
      (if seller == buyer { Int(table.outputs[buyer]) } else { 0 }) - table.purchases[seller][buyer]
    sign = if at % 2 == 0 { 1 } else { -1 }
    sum += sign * entry * minor(table, rows[1..], columns[..at] + columns[at + 1..])
  }

  sum
}

// Whether an order to `from` leads to one to `to`, through the industries of `group`.
fn reaches(table: MadeUp, group: [Int], from: Int, to: Int) -> Bool {
  others = group.filter(industry => industry != from)
  from == to
    or others.any(next => table.purchases[next][from] > 0 and reaches(table, others, next, to))
}

// The first industries that are endless by themselves, less those that aren't in a loop with the
// last of them.
fn plain_members(table: MadeUp) -> List<Int>? {
  for last in 0..table.size {
    group = List.filled_by(last + 1, i => Int(i))
    if minor(table, group, group) <= 0 {
      return group.filter(i => reaches(table, group, i, last) and reaches(table, group, last, i))
    }
  }

  none
}

// In the mix, each member but the last makes just what's ordered from it. Cramer's rule gives that.
fn plain_needed(table: MadeUp, members: [Int]) -> Int {
  last = members.size - 1
  var made = 0, used = 0
  for at, buyer in members {
    sign = if (last - at) % 2 == 0 { 1 } else { -1 }
    batches = sign * minor(table, members[..last], members[..at] + members[at + 1..])
    made += batches * table.outputs[buyer]
    used += batches * members.sum(seller => Int(table.purchases[seller][buyer]))
  }

  (2 * 100 * 100 * used + made) / (2 * made)
}

fn expect_plain_explanation(table: MadeUp) {
  text = verdict(Scenario(table.region(names), table.demand(), 0), 0)
  members = plain_members(table) else {
    expect text.starts_with("The rounds die away. $1 of demand for Ale makes $")
    return
  }

  cents = plain_needed(table, members)
  expect text.starts_with("The rounds never die away.")
  expect text.contains(" ${cents / 100}.{(cents % 100).zero_pad(2)} of ")
  named = if members.size == 5 { members[..3] } else { members[..] }
  expect names.filter(name => text.contains(name)) == named.map(i => names[i])
}

test "the verdict, the loop and its amount agree with plain determinants" (table: MadeUp) {
  expect_plain_explanation(table)
}

// Generated tables seldom have long loops, or several, so this tries every way to join them up.
test "they agree however three industries trade with each other" {
  var table = MadeUp { size: 3, purchases: [[0; 5]; 5], outputs: [3, 2, 4, 1, 1], dollars: [0; 5] }
  for links in 0..512 {
    for cell in 0..9 {
      table.purchases[cell / 3][cell % 3] = if (links >> cell) % 2 == 1 { 3 } else { 0 }
    }

    expect_plain_explanation(table)
    table.outputs = [table.outputs[1], table.outputs[2], table.outputs[0] % 5 + 1, 1, 1]
  }
}

// Each industry buys 3 from the next in order to make 2.
fn ring(size: Size, has_households: Bool = false) -> Text {
  purchases = List.filled_by(
    size,
    i => List<economy.Amount>.filled_by(size, j => if i == (j + 1) % size { 3 } else { 0 }),
  )
  table = Region(
    "Ring",
    names[..size],
    purchases,
    List<economy.Amount>.filled(size, 0),
    List<economy.Output>.filled(size, 2),
  )
  shown = if has_households { with_last_as_households(table) } else { table }
  verdict(Scenario(shown, List.filled(shown.size(), 0), 0, has_households), 0)
}

test "a loop's members are named, unless there are many" {
  expect ring(1).contains(". Ale uses up $150.00 of its own output for each $100 that it makes, so")
  expect ring(2).contains(
    ". Ale and Bread form a loop: making $100 of a certain mix of their goods takes $150.00 of"
  )
  expect ring(4).contains(". Ale, Bread, Coal and Dye form a loop")
  expect ring(5).contains(". Ale, Bread, Coal and 2 others form a loop")
  expect ring(6).contains(". Ale, Bread, Coal and 3 others form a loop")
}

test "households are named in a loop of any length" {
  servants = Region("T", ["Ale"], [[0, 0], [0, 3]], [0, 0], [2, 2], has_households: true)
  expect verdict(Scenario(servants, [0], 0, is_spending: true), 0)
    .contains(". Households pay each other $150.00 in wages for each $100")
  expect ring(4, true).contains(". Ale, Bread, Coal and Households form a loop")
  expect ring(5, true).contains(". Ale, Bread, 2 others and Households form a loop")
  expect ring(6, true).contains(". Ale, Bread, 3 others and Households form a loop")
}
