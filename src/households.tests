// Sessions on tables that have households.
import io
import system { FakeDisk }
import ./player { Player, down, open_first_file, right, up, without_bars }
import ./region { Region }
import ./table_file { parse, text_of }

with Fs, Disk, FileInfo, FileControl = FakeDisk.new()

const two_rivers_file = """
  Two Rivers,Farms,Factories,Households
  Farms,150,500,50
  Factories,200,100,400
  Wages,300,500,50
  Imports,50,300,200
  Total output,1000,2000,1000
  """

fn two_rivers() -> Region { parse(two_rivers_file) }

// The Ripple page's totals for production, wages and imports.
fn totals(edit user: Player) -> Text {
  _ = user.press("r")
  ["All local", "Wages", "Imports"]
    .map(name => copy (user.line(name).cut_last(' ').1 else ""))
    .join(" ")
}

// The three figures in each row of the Effects page.
fn effects(edit user: Player) -> List<Text> {
  ["Direct", "Indirect", "Induced", "Total"].map(
    name => user.line(name).words().list()[1..4].join(" ")
  )
}

// The lines of the box that Enter opens.
fn causes(edit user: Player) -> List<Text> {
  screen = user.press("\r").replace("┃", " ")
  _ = user.press("\r")
  screen.lines().filter(line => line.contains("¢ =")).map(line => {
    words = without_bars(line).words().list().map(word => copy word)
    at = words.find("×") else panic("it shows the working")
    "{words[at - 2]} {words[at + 3]}"
  })
}

test "wages have a bar and causes, a round after the production that paid them" {
  var user = Player.of(two_rivers())
  _ = user.press("{right}{right}{down}{down}")
  expect user.line("Farms") == "Farms +100 +7.25 122.25 3.16 125.41 1.52"
  expect user.line("Factories").ends_with(" 1.45")
  expect user.line("All local") == "All local +100 +11.25 146.25 5.57 151.82"
  expect user.line("Wages") == "Wages +9.50 39.50 4.72 44.22"
  expect user.line("Imports") == "Imports +3.75 8.75 1.48 10.23"
  expect causes(edit user) == ["Factories +5.00", "Farms +4.50"]
}

test "wages take no demand" {
  var user = Player.of(two_rivers())
  before = user.app.current
  expect user.press("{down}{down}{each("+", "<", "0")}").contains("Wages aren't production")
  expect user.app.current == before
}

test "wages are compared only if both scenarios have them" {
  plain = Region("Plain", ["Farms"], [[0]], [1], [10])
  var user = Player.of_both(two_rivers(), plain)
  expect user.press("c{right}{down}{down}").contains("▸ Wages")
  expect user.line("Wages") == "Wages 30.00 44.22 – – –"
  expect user.line("Imports") == "Imports 5.00 10.23 10.00 10.00 -0.23"
  expect user.press("s").contains("▸ Imports") and user.press("s").contains("▸ Imports")
  expect not user.press("sd").contains("Wages")
}

test "the rounds haven't settled while wages are still to come" {
  var user = Player.of(Region("T", ["Crafts"], [[0, 0], [5, 0]], [0, 0], [10, 100], true))
  expect not user.app.current.has_settled()
  _ = user.press(right)
  expect user.app.current.has_settled()
}

test "the table has Households last, and what's left after wages" {
  var user = Player.of(two_rivers())
  expect user.press("t").contains("\nFarms Factories Households\n")
  expect user.line("Wages") == "Wages 300 500 50"
  expect user.line("Left") == "Left over 300.00 600.00 300.00"
  expect user.line("Multiplier") == "Multiplier 1.52 1.45"
  for (keys, sentence) in [
    (down + down, "Farms pays $300 in wages to make $1000: 30.00¢ per $1."),
    (right + right, "Households pay $50 in wages out of $1000: 5.00¢ per $1."),
    (up + right, "Households buy $400 from Factories out of $1000: 40.00¢ per $1."),
    (down + down, "Households buy $200 from outside the region out of $1000: 20.00¢ per $1."),
    (down + down, "Households have an income of $1000"),
  ] {
    expect user.press(keys).contains(sentence)
  }
}

test "the households' cells are edited like any others" {
  var user = Player.of(two_rivers())
  _ = user.press("t{down}{down}+{right}7\r{right}-{up}iil{down}{down}+{down}2000\r")
  table = user.app.current.region
  expect table.purchases == [[150, 500, 50], [200, 100, 390], [310, 7, 40]]
  expect table.imports == [50, 300, 220] and table.outputs == [1000, 2000, 2000]
  _ = user.press("r{right}")
  expect user.line("Wages").starts_with("Wages +31.00 ")
}

test "edits that would treat households as an industry are refused" {
  (keys, message) = each(
    ("{down}{down}i", "Pick a purchase from a local industry first."),
    ("{down}{down}{right}{right}l", "Pick a purchase from a local industry first."),
    ("{right}{right}n", "they can't be renamed"),
    ("{right}{right}x", "they can't be removed"),
    ("nWAGES\r", `"WAGES" can't be an industry in a table that has`),
    ("ahouseholds\r", `"households" can't be an industry in a table that`),
  )

  var user = Player.of(two_rivers())
  before = user.app.current
  expect user.press("t{keys}").contains(message) and user.app.current == before
}

test "w adds a Wages row of zeros, as if read from a file, and it's an edit" {
  file = "T,A\nA,1\nImports,2\nTotal output,9"
  var user = Player.of(parse(file))
  before = user.press("t{down}")
  expect user.press("w").contains("▸ Imports ▸2 0")
  expect user.app.edited_tables() == [parse("{file}\nWages,0")]
  expect user.press("w").contains("already has a Wages row")
  expect user.press("{up}{right}").contains("▸ Wages 0 ▸0")
  expect user.press("u") == before and user.app.edited_tables().is_empty()
}

test "a table with an industry of either name can't be given households" {
  name = each("wages", "Households")
  var user = Player.of(parse("T,A\nA,1\nTotal output,9"))
  _ = user.press("ta{name}\r")
  before = user.app.current
  expect user.press("w").contains("\"{name}\" is an ordinary industry here")
  expect user.app.current == before
}

test "h has households spend their wages, in the same round, and u takes that back" {
  var user = Player.of(two_rivers())
  before = user.press("{right}{right}{down}")
  screen = user.press("h")
  expect before.contains("Type I ") and screen.contains("Type II ") and screen.contains("Round 2")
  expect user.line("Farms").ends_with(" 1.89")
  expect user.line("Factories") == "Factories · +16.00 36.00 16.73 52.73 1.77"
  expect causes(edit user) == ["Households +12.00", "Farms +3.00", "Factories +1.00"]
  expect user.line("All local") == "All local +100 +24.75 159.75 29.49 189.24"
  expect user.line("Wages") == "Wages +11.00 41.00 15.98 56.98"
  expect user.line("Imports") == "Imports +9.75 14.75 11.38 26.13"
  expect user.press("u") == before
  expect user.press("h") == screen and user.app.edited_tables().is_empty()
}

test "each scenario has its own setting, which d copies" {
  var user = Player.of(two_rivers())
  heading = user.press("dhc").replace("─", " ").words().list().join(" ")
  expect heading.contains("A: Two Rivers Type I B: Two Rivers Type II ")
  expect user.line("All local").ends_with(" +37.42")
  expect user.line("Wages").ends_with(" +12.76") and user.line("Imports").ends_with(" +15.90")
  expect user.press("d").count("Type II") == 3
}

test "every page gives the type, however long the title is" {
  var user = Player.of(parse("{"Long ".repeat(30)}{two_rivers_file}"))
  (page, count) = each(("r", 1), ("t", 1), ("e", 1), ("c", 3))
  off = user.press(page)
  expect off.count("Type I") == count and not off.contains("Type II")
  expect user.press("hd").count("Type II") == count
}

test "what households import matters only while they spend" {
  var user = Player.of(two_rivers())
  _ = user.press("ht{down}{right}{right}{"i".repeat(10)}")
  expect user.line("Factories") == "Factories 200 100 ▸300"
  expect user.line("Imports") == "Imports 50 300 300"
  expect totals(edit user) == "179.61 54.33 29.82"
  _ = user.press("h")
  expect totals(edit user) == "151.82 44.22 10.23"
}

test "a table that's edited while households spend is printed, and opens with spending off" {
  run_as_written()
  var user = Player.of(two_rivers())
  _ = user.press("ht{right}x")
  expect totals(edit user) == "119.87 37.85 52.68"
  printed = text_of(user.app.edited_tables()[0])
  expect printed
    == "Two Rivers,Farms,Households\nFarms,150,50\nWages,300,50\nImports,250,600\nTotal output,1000,1000\n"

  io.save("printed.csv", printed)
  expect user.press(open_first_file).contains("Type I ")
  _ = user.press(each("h", "u"))
  expect totals(edit user) == "119.87 37.85 52.68"
}

test "without a column, households have nothing to spend on" {
  file = two_rivers_file.lines().map(line => line.cut_last(',').0).join("\n")
  var user = Player.of(parse(file))
  _ = user.press(each("", "h"))
  expect totals(edit user) == "151.82 44.22 10.23"
}

test "households that are an ordinary industry count as production, as they always have" {
  var user = Player.of(parse(two_rivers_file.replace("Wages", "Households")))
  before = user.app.current
  expect user.line("All local").ends_with(" 246.23")
  screen = user.press(each("h", "tw"))
  expect screen.contains(`"Households" is an ordinary industry here`)
    and not screen.contains("Type I")
  expect user.app.current == before
}

test "without households, h says what's needed" {
  var user = Player.of(parse("T,A\nA,1\nTotal output,9"))
  expect user.press("h").contains("needs a Wages row. Press w on the Table page")
  expect user.press("u").contains("nothing to undo")
}

const company_town = "Company Town,Households,Mine\nMine,100,40\nWages,0,60\nTotal output,100,100"

test "spending can make the rounds endless, and the smallest leak ends them" {
  var user = Player.of(parse(company_town))
  expect user.line("Mine").ends_with(" 1.67") and totals(edit user) == "166.67 100.00 0.00"
  expect user.press("h{right}{right}").contains("never die away. Mine and Households form a loop")
  expect user.line("Mine") == "Mine +100 +76.00 216.00 n/a n/a n/a"
  expect totals(edit user) == "n/a n/a n/a"
  _ = user.press("c")
  expect user.line("Wages") == "Wages 84.00 n/a 84.00 100.00 n/a"
  _ = user.press("e")
  expect effects(edit user) == ["100.00 60.00 0.00", "n/a n/a n/a", "n/a n/a n/a", "n/a n/a n/a"]
  expect user.line("Mine") == "Mine +100 n/a n/a"
  _ = user.press("t")
  expect user.line("Multiplier") == "Multiplier n/a"
  expect user.press("{right}i").contains("The rounds die away.")
  expect totals(edit user) == "16666.67 10000.00 100.00"
}

test "the Effects page splits each total, and follows spending and demand" {
  var user = Player.of(two_rivers())
  _ = user.press(each("e", "\t\t\t", "{right}{right}e"))
  (direct, indirect) = ("100.00 30.00 5.00", "51.82 14.22 5.23")
  expect effects(edit user) == [direct, indirect, "off off off", "151.82 44.22 10.23"]
  expect user.line("Farms") == "Farms +100 1.52 0.44"
  expect user.line("Factories") == "Factories · 1.45 0.38"

  _ = user.press("h")
  expect effects(edit user) == [direct, indirect, "37.43 12.76 15.90", "189.24 56.98 26.13"]
  expect user.line("Farms") == "Farms +100 1.89 0.57"
  expect user.line("Factories") == "Factories · 1.77 0.49"

  expect user.press("{down}<").contains("▸ Factories -100 ")
  expect effects(edit user)
    == ["0.00 5.00 -10.00", "6.60 1.27 1.75", "5.31 1.81 2.25", "11.91 8.08 -6.00"]
  expect user.press(down).contains("▸ Wages") and user.press(down).contains("▸ Imports")
}

test "without households, the Effects page has no wages and no Induced" {
  var user = Player.of(parse("T,Mills\nMills,5\nImports,2\nTotal output,10"))
  screen = user.press(" e")
  expect not screen.contains("Wages") and not screen.contains("Induced") and not user.app.is_playing
  expect user.line("Direct").starts_with("Direct 100.00 20.00 ")
  expect user.line("Indirect").starts_with("Indirect 100.00 20.00 ")
  expect user.line("Total") == "Total 200.00 40.00" and user.line("Mills") == "Mills +100 2.00"
}

test "a narrow screen never cuts Type II down to Type I" {
  var user = Player.of(two_rivers())
  _ = user.press("hdc")
  for columns in 1..=80 {
    user.session.resize((columns, 24))
    screen = user.press("")
    expect screen.count("Type I") == screen.count("Type II")
  }
}
