// Imports and subtotals aren't local production, so they can't be industries.
import io
import system { FakeDisk }
import ./amounts { amount_text }
import ./made_up { MadeUp }
import ./player { Player, escape, open_first_file }
import ./region { Region }
import ./table_file { BadTable, parse }
import ./tables { port_town, problem }

with Fs, Disk, FileInfo, FileControl = FakeDisk.new()

const with_subtotal = """
  T,Farms,Factories,Total
  Farms,150,500,650
  Factories,200,100,300
  Total,350,600,950
  Total output,1000,2000,3000
  """

test "o refuses the outside world or a subtotal as an industry, and says what to do" {
  run_as_written()
  (table, name, advice) = each(
    (port_town, "Rest of world", "Call the row Imports and the column Exports"),
    (with_subtotal, "Total", "Remove the row and the column, or rename them"),
  )

  io.save("table.csv", table)
  var user = Player()
  before = user.app.scenarios()
  screen = user.press(open_first_file)
  expect user.app.scenarios() == before
  expect screen.contains("\"{name}\"") and user.app.problem.contains(advice)
}

test "imports can't be made an industry" {
  expect problem("T,A,imports\nA,1,1\nimports,1,1\nTotal output,9,9")
    == `line 1: "imports" is a row of its own, and can't be an industry`
}

test "with the row called Imports and the column Exports, imports leave the region" {
  text = port_town.replace("\nRest of world", "\nImports").replace("Rest of world", "Exports")
  var user = Player.of(parse(text))
  expect user.line("Farms").ends_with(" 125.41 1.52")
  expect user.line("Factories").ends_with(" 26.40 1.45")
  expect user.line("All local").ends_with(" 151.82") and user.line("Imports").ends_with(" 29.04")
}

test "without the subtotal, the multipliers are right, even if a name has Total in it" {
  name = each("Factories", "Total Energy")
  var user =
    Player.of(parse("T,Farms,{name}\nFarms,150,500\n{name},200,100\nTotal output,1000,2000"))
  expect user.line("Farms").ends_with(" 1.52") and user.line(name).ends_with(" 1.45")
}

test "such a name is refused when it's typed, and that's no edit" {
  var user = Player()
  for (key, name) in [("a", "SUBTOTAL"), ("n", "all local"), ("n", "Rest of the world")] {
    screen = user.press("t{key}{name}\r")
    expect screen.contains("That won't do: \"{name}\"") and not user.app.problem.contains("column")
    _ = user.press(escape)
  }

  expect user.app.edited_tables().is_empty()
}

const industries: List<Text> = ["Ale", "Total Energy", "Rest homes", "Subtotals", "All local news"]

// What a table calls a row and a column that make nothing in the region.
const not_industries: List<Text> = [
  "Imports", "Rest of world", "Rest of the world", "Total output", "Total", "Subtotal", "All local",
]

fn respelled(name: Str, capitals: u32) -> Text {
  var spelling = ""
  for i, byte in name.bytes {
    spelling.push(if (capitals >> i) % 2 == 1 { byte.upper_ascii() } else { byte.lower_ascii() })
  }

  " {spelling} "
}

// The table as a file, with one more row and column, of ones, at `at`.
fn with_extra(table: Region, name: Str, at: Size) -> Text {
  var rows: List<List<Text>> = [[table.title] + table.names]
  for i, row in table.purchases {
    rows.push([table.names[i]] + row.map(amount => amount_text(amount)))
  }

  rows.push(["Total output"] + table.outputs.map(output => amount_text(output)))
  rows.insert(at + 1, [copy name] + List<Text>.filled(table.size(), "1"))
  for i in 0..rows.size {
    rows[i].insert(at + 1, if i == 0 { copy name } else { "1" })
  }

  rows.map(row => row.join(",")).join("\n")
}

test "in a file, a row and a column are production just if their name is an industry's" (
  made_up: MadeUp,
  choice: u8,
  capitals: u32,
  place: u8,
) {
  table = made_up.region(industries)
  at = place % (table.size() + 1)
  expect parse(with_extra(table, "Mills", at)).names.filter(name => name != "Mills") == table.names

  name = respelled(not_industries[choice % not_industries.size], capitals)
  expect parse(with_extra(table, name, at)) fails BadTable { message }
    and message.lower_ascii().contains("\"{name.trim().lower_ascii()}\"")
}

test "no typed name makes an industry of something that isn't one" (capitals: u32) {
  key = each("a", "n")
  var user = Player()
  for name in not_industries {
    typed = respelled(name, capitals)
    _ = user.press("t{key}{typed}\r")
    expect user.app.edited_tables().is_empty() and user.app.problem.contains(typed.trim())
    _ = user.press(escape)
  }

  for name in industries {
    _ = user.press("{key}{name}\r")
    expect user.app.current.region.names.has(name)
  }
}
