// Imports and subtotals aren't local production, so they can't be industries.
import io
import system { FakeDisk }
import ./player { Player, down, escape }
import ./table_file { parse }

with Fs, Disk, FileInfo, FileControl = FakeDisk.new()

pub const port_town = """
  Port,Farms,Factories,Rest of world
  Farms,150,500,100
  Factories,200,100,400
  Rest of world,200,300,0
  Total output,1000,2000,500
  """

const with_subtotal = """
  T,Farms,Factories,Total
  Farms,150,500,650
  Factories,200,100,300
  Total,350,600,950
  Total output,1000,2000,3000
  """

test "o refuses the outside world or a subtotal as an industry, and says what to do" {
  run_as_written()
  (table, name, advice) = each(
    (port_town, "Rest of world", "Call the row Imports and the column Exports"),
    (with_subtotal, "Total", "Remove the row and the column, or rename them"),
  )

  io.save("table.csv", table)
  var user = Player()
  before = user.app.scenarios()
  screen = user.press("o{down.repeat(5)}\r")
  expect user.app.scenarios() == before
  expect screen.contains("\"{name}\"") and user.app.problem.contains(advice)
}

test "with the row called Imports and the column Exports, imports leave the region" {
  text = port_town.replace("\nRest of world", "\nImports").replace("Rest of world", "Exports")
  var user = Player.of(parse(text))
  expect user.line("Farms").ends_with(" 125.41 1.52")
  expect user.line("Factories").ends_with(" 26.40 1.45")
  expect user.line("All local").ends_with(" 151.82") and user.line("Imports").ends_with(" 29.04")
}

test "without the subtotal, the multipliers are right, even if a name has Total in it" {
  name = each("Factories", "Total Energy")
  var user =
    Player.of(parse("T,Farms,{name}\nFarms,150,500\n{name},200,100\nTotal output,1000,2000"))
  expect user.line("Farms").ends_with(" 1.52") and user.line(name).ends_with(" 1.45")
}

test "such a name is refused when it's typed, and that's no edit" {
  var user = Player()
  for (key, name) in [("a", "SUBTOTAL"), ("n", "all local"), ("n", "Rest of the world")] {
    screen = user.press("t{key}{name}\r")
    expect screen.contains("That won't do: \"{name}\"") and not user.app.problem.contains("column")
    _ = user.press(escape)
  }

  expect user.app.edited_tables().is_empty()
}
