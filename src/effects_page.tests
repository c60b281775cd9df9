import ./player { Player, down, right }
import ./table_file { parse }
import ./tables { two_rivers }

test "the Effects page splits each total, and follows spending and demand" {
  var user = Player.of(two_rivers())
  _ = user.press(each("e", "\t\t\t", "{right}{right}e"))
  (direct, indirect) = ("100.00 30.00 5.00", "51.82 14.22 5.23")
  expect user.effects() == [direct, indirect, "off off off", "151.82 44.22 10.23"]
  expect user.line("Farms") == "Farms +100 1.52 0.44"
  expect user.line("Factories") == "Factories · 1.45 0.38"

  _ = user.press("h")
  expect user.effects() == [direct, indirect, "37.43 12.76 15.90", "189.24 56.98 26.13"]
  expect user.line("Farms") == "Farms +100 1.89 0.57"
  expect user.line("Factories") == "Factories · 1.77 0.49"

  expect user.press("{down}<").contains("▸ Factories -100 ")
  expect user.effects()
    == ["0.00 5.00 -10.00", "6.60 1.27 1.75", "5.31 1.81 2.25", "11.91 8.08 -6.00"]
  expect user.press(down).contains("▸ Wages") and user.press(down).contains("▸ Imports")
}

test "without households, the Effects page has no wages and no Induced" {
  var user = Player.of(parse("T,Mills\nMills,5\nImports,2\nTotal output,10"))
  screen = user.press(" e")
  expect not screen.contains("Wages") and not screen.contains("Induced") and not user.app.is_playing
  expect user.line("Direct").starts_with("Direct 100.00 20.00 ")
  expect user.line("Indirect").starts_with("Indirect 100.00 20.00 ")
  expect user.line("Total") == "Total 200.00 40.00" and user.line("Mills") == "Mills +100 2.00"
}
