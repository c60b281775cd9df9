// Turning household spending on and off with `h`.
import io
import system { FakeDisk }
import ./player { Player, down, open_first_file, right }
import ./table_file { parse, text_of }
import ./tables { two_rivers, two_rivers_file }

with Fs, Disk, FileInfo, FileControl = FakeDisk.new()

test "h has households spend their wages, in the same round, and u takes that back" {
  var user = Player.of(two_rivers())
  before = user.press("{right}{right}{down}")
  screen = user.press("h")
  expect before.contains("Type I ") and screen.contains("Type II ") and screen.contains("Round 2")
  expect user.line("Farms").ends_with(" 1.89")
  expect user.line("Factories") == "Factories · +16.00 36.00 16.73 52.73 1.77"
  expect user.causes() == ["Households +12.00", "Farms +3.00", "Factories +1.00"]
  expect user.line("All local") == "All local +100 +24.75 159.75 29.49 189.24"
  expect user.line("Wages") == "Wages +11.00 41.00 15.98 56.98"
  expect user.line("Imports") == "Imports +9.75 14.75 11.38 26.13"
  expect user.press("u") == before
  expect user.press("h") == screen and user.app.edited_tables().is_empty()
}

test "each scenario has its own setting, which d copies" {
  var user = Player.of(two_rivers())
  heading = user.press("dhc").replace("─", " ").words().list().join(" ")
  expect heading.contains("A: Two Rivers Type I B: Two Rivers Type II ")
  expect user.line("All local").ends_with(" +37.42")
  expect user.line("Wages").ends_with(" +12.76") and user.line("Imports").ends_with(" +15.90")
  expect user.press("d").count("Type II") == 3
}

test "what households import matters only while they spend" {
  var user = Player.of(two_rivers())
  _ = user.press("ht{down}{right}{right}{"i".repeat(10)}")
  expect user.line("Factories") == "Factories 200 100 ▸300"
  expect user.line("Imports") == "Imports 50 300 300"
  expect user.totals() == "179.61 54.33 29.82"
  _ = user.press("h")
  expect user.totals() == "151.82 44.22 10.23"
}

test "a table that's edited while households spend is printed, and opens with spending off" {
  run_as_written()
  var user = Player.of(two_rivers())
  _ = user.press("ht{right}x")
  expect user.totals() == "119.87 37.85 52.68"
  printed = text_of(user.app.edited_tables()[0])
  expect printed
    == "Two Rivers,Farms,Households\nFarms,150,50\nWages,300,50\nImports,250,600\nTotal output,1000,1000\n"

  io.save("printed.csv", printed)
  expect user.press(open_first_file).contains("Type I ")
  _ = user.press(each("h", "u"))
  expect user.totals() == "119.87 37.85 52.68"
}

test "without a column, households have nothing to spend on" {
  file = two_rivers_file.lines().map(line => line.cut_last(',').0).join("\n")
  var user = Player.of(parse(file))
  _ = user.press(each("", "h"))
  expect user.totals() == "151.82 44.22 10.23"
}

test "households that are an ordinary industry count as production" {
  var user = Player.of(parse(two_rivers_file.replace("Wages", "Households")))
  before = user.app.current
  expect user.line("All local").ends_with(" 246.23")
  screen = user.press(each("h", "tw"))
  expect screen.contains(`"Households" is an ordinary industry here`)
    and not screen.contains("Type I")
  expect user.app.current == before
}

test "without households, h says what's needed" {
  var user = Player.of(parse("T,A\nA,1\nTotal output,9"))
  expect user.press("h").contains("needs a Wages row. Press w on the Table page")
  expect user.press("u").contains("nothing to undo")
}

const company_town = "Company Town,Households,Mine\nMine,100,40\nWages,0,60\nTotal output,100,100"

test "spending can make the rounds endless, and the smallest leak ends them" {
  var user = Player.of(parse(company_town))
  expect user.line("Mine").ends_with(" 1.67") and user.totals() == "166.67 100.00 0.00"
  expect user.press("h{right}{right}").contains("never die away. Mine and Households form a loop")
  expect user.line("Mine") == "Mine +100 +76.00 216.00 n/a n/a n/a"
  expect user.totals() == "n/a n/a n/a"
  _ = user.press("c")
  expect user.line("Wages") == "Wages 84.00 n/a 84.00 100.00 n/a"
  _ = user.press("e")
  expect user.effects() == ["100.00 60.00 0.00", "n/a n/a n/a", "n/a n/a n/a", "n/a n/a n/a"]
  expect user.line("Mine") == "Mine +100 n/a n/a"
  _ = user.press("t")
  expect user.line("Multiplier") == "Multiplier n/a"
  expect user.press("{right}i").contains("The rounds die away.")
  expect user.totals() == "16666.67 10000.00 100.00"
}
