// Sessions on tables that are written as a textbook prints them.
import io
import system { FakeDisk }
import ./player { Player, open_first_file }
import ./table_file { BadTable, parse }
import ./tables { textbook_file }

with Fs, Disk, FileInfo, FileControl = FakeDisk.new()

const harbor = """
  Harbor,EXPORTS,Boats,Households,Fish
  Boats,"$2,499.50",-,$-,"$2,500.50"
  taxes,n/a,(25),$600,300
  Fish,-40,–,"$3,000",$500
  Wages,,"2,000",—,"4,000"
  Imports,,"1,500","2,400",$999.50
  Total output,,"$5,000","$6,000","$10,000"
  """

test "a table opens with its final demand and value added, and that's no edit" {
  var user = Player.of(parse(textbook_file))
  expect user.app.current.region.seller_names() == ["Farms", "Factories", "Imports"]
  expect user.line("Farms") == "Farms +100 +100.00 100.00 25.41 125.41 1.52"
  expect user.line("Factories") == "Factories · 0.00 0.00 26.40 26.40 1.45"
  expect user.line("All local").ends_with(" 151.82") and user.line("Imports").ends_with(" 0.00")
  expect user.app.edited_tables().is_empty()
}

test "o opens a spreadsheet's table that has households" {
  run_as_written()
  io.save("harbor.csv", harbor)
  var user = Player()
  _ = user.press("0{open_first_file}")
  expect user.app.current.region.seller_names() == ["Boats", "Fish", "Wages", "Imports"]
  expect user.line("All local").ends_with(" 100.00")
  expect user.line("Wages").ends_with(" 40.00") and user.line("Imports").ends_with(" 30.00")

  _ = user.press("h")
  expect user.line("All local").ends_with(" 135.72")
  expect user.line("Wages").ends_with(" 54.29") and user.line("Imports").ends_with(" 56.71")
  expect user.line("Boats").ends_with(" 1.36") and user.line("Fish").ends_with(" 1.79")
}

test "any other column needs a row, and a table needs an industry" {
  expect parse(textbook_file.replace("Final demand", "Investment")) fails BadTable {
    message: `there's no row for "Investment"`,
  }

  expect parse("T,Final demand,Total output\nTotal output,1,1") fails BadTable {
    message: "line 1: there's no industry, only columns for final demand, exports or total output",
  }
}

test "Exports is still an industry if it has a row" {
  var user = Player.of(parse("Port,Farms,Exports\nFarms,10,20\nExports,30,0\nTotal output,100,100"))
  expect user.app.current.region.names == ["Farms", "Exports"]
  expect user.line("Farms").starts_with("Farms +100 +100.00 100.00 19.05 119.05 ")
  expect user.line("Exports").starts_with("Exports · 0.00 0.00 35.71 35.71 ")
  expect user.line("All local").ends_with(" 154.76")
}
