// Which of a file's rows and columns are left out, and which are the households'.
import csv
import io
import system { FakeDisk }
import ./amounts { amount_rule }
import ./economy { Amount, Output }
import ./player { Player, open_first_file }
import ./region { Region }
import ./table_file { BadTable, parse, text_of }
import ./tables { plain_text, printed_text, problem, textbook_file }

with Fs, Disk, FileInfo, FileControl = FakeDisk.new()

const harbor = """
  Harbor,EXPORTS,Boats,Households,Fish
  Boats,"$2,499.50",-,$-,"$2,500.50"
  taxes,n/a,(25),$600,300
  Fish,-40,–,"$3,000",$500
  Wages,,"2,000",—,"4,000"
  Imports,,"1,500","2,400",$999.50
  Total output,,"$5,000","$6,000","$10,000"
  """

test "a table opens with its final demand and value added, and that's no edit" {
  var user = Player.of(parse(textbook_file))
  expect user.app.current.region.seller_names() == ["Farms", "Factories", "Imports"]
  expect user.line("Farms") == "Farms +100 +100.00 100.00 25.41 125.41 1.52"
  expect user.line("Factories") == "Factories · 0.00 0.00 26.40 26.40 1.45"
  expect user.line("All local").ends_with(" 151.82") and user.line("Imports").ends_with(" 0.00")
  expect user.app.edited_tables().is_empty()
}

test "o opens a spreadsheet's table that has households" {
  run_as_written()
  io.save("harbor.csv", harbor)
  var user = Player()
  _ = user.press("0{open_first_file}")
  expect user.app.current.region.seller_names() == ["Boats", "Fish", "Wages", "Imports"]
  expect user.line("All local").ends_with(" 100.00")
  expect user.line("Wages").ends_with(" 40.00") and user.line("Imports").ends_with(" 30.00")

  _ = user.press("h")
  expect user.line("All local").ends_with(" 135.72")
  expect user.line("Wages").ends_with(" 54.29") and user.line("Imports").ends_with(" 56.71")
  expect user.line("Boats").ends_with(" 1.36") and user.line("Fish").ends_with(" 1.79")
}

test "any other column needs a row, and a table needs an industry" {
  expect parse(textbook_file.replace("Final demand", "Investment")) fails BadTable {
    message: `there's no row for "Investment"`,
  }

  expect parse("T,Final demand,Total output\nTotal output,1,1") fails BadTable {
    message: "line 1: there's no industry, only columns for final demand, exports or total output",
  }
}

test "Exports is still an industry if it has a row" {
  var user = Player.of(parse("Port,Farms,Exports\nFarms,10,20\nExports,30,0\nTotal output,100,100"))
  expect user.app.current.region.names == ["Farms", "Exports"]
  expect user.line("Farms").starts_with("Farms +100 +100.00 100.00 19.05 119.05 ")
  expect user.line("Exports").starts_with("Exports · 0.00 0.00 35.71 35.71 ")
  expect user.line("All local").ends_with(" 154.76")
}

test "extra rows and columns make no difference, wherever they are and whatever they hold" (
  amounts: [[Amount; 3]; 4],
  outputs: [Output; 3],
  row_ranks: [u8; 8],
  column_ranks: [u8; 6],
  junk: Text,
) {
  names: List<Text> = ["Mills", "Inns", "Households", "FINAL DEMAND", "exports", "Total Output"]
  labels: List<Text> = [
    "Mills", "Inns", "Wages", "Imports", "Total output", "value added", "PROFIT", "Taxes",
  ]
  units =
    amounts.map(row => row.map(amount => amount.units)) + [outputs.map(output => output.units)]
  columns = [0, 1, 2, 3, 4, 5].sorted_by(j => column_ranks[j])
  wanted = columns.filter(j => j < 3)

  var printed = csv.Writer.for_programs(','), plain = csv.Writer.for_programs(',')
  printed.write_row(["Vale"] + columns.map(j => names[j]))
  plain.write_row(["Vale"] + wanted.map(j => names[j]))
  for i in [0, 1, 2, 3, 4, 5, 6, 7].sorted_by(i => row_ranks[i]) {
    cells =
      columns.map(j => if i < 5 and j < 3 { "${printed_text(units[i][j])}" } else { copy junk })
    printed.write_row([labels[i]] + cells)
    if i < 5 {
      plain.write_row([labels[i]] + wanted.map(j => plain_text(units[i][j])))
    }
  }

  expect parse(printed.take_text()) == parse(plain.take_text())
}

test "an extra name is an ordinary industry if it has both a row and a column" {
  name = each("Final demand", "Exports", "Value added", "Profit", "Taxes")
  table = parse("T,{name},Total output,A\nA,3,x,4\n{name.upper_ascii()},1,x,2\nTotal output,8,x,9")
  expect table == Region("T", [name, "A"], [[1, 2], [3, 4]], [0, 0], [8, 9])
  expect parse(text_of(table)) == table
}

test "the title isn't the name of a row or a column" {
  title = each("Exports", "Taxes")
  expect parse("{title},A,Exports\nA,1,2\nTaxes,3,4\nTotal output,9,9")
    == Region(title, ["A"], [[1]], [0], [9])
}

test "what's left out may come twice, and such a row may have any number of cells" {
  expect parse("T,Exports,A,Exports\nTaxes\nA,x,1,x\nTaxes,1,000,2,000\nTotal output,,9,")
    == Region("T", ["A"], [[1]], [0], [9])
}

test "a column that's left out doesn't hide a missing cell, or a comma without quotes" {
  expect problem("T,A,Exports\nA,1,700,5\nTotal output,9,9")
    == `line 2: expected 2 amounts after "A", but found 3`
  expect problem("T,Exports,A\nA,5\nTotal output,9,9")
    == `line 2: expected 2 amounts after "A", but found 1`
}

test "a table with extra rows and columns is refused for what's wrong with the rest" {
  expect problem("T,Exports,A\nTaxes,x,x\nA,x,y")
    == "line 3: \"y\", under \"A\", isn't {amount_rule}"
  expect problem("T,A,Total output\nA,1,9") == `there's no row for "Total output"`
  expect problem("T,A,Taxes\nA,1,1\nTotal output,9,9") == `there's no row for "Taxes"`
  expect problem("T,A\nA,1\nExports,1").starts_with(`line 3: "Exports" isn't an industry`)
  expect problem("T,Exports,Households\nWages,1,1\nTotal output,9,9")
    == "line 1: expected an industry as well as Households"
  expect problem("T,Exports\nProfit,1\nTotal output,9")
    == "line 1: there's no industry, only columns for final demand, exports or total output"
}

test "the Households column may be anywhere, and the table reads back the same" (
  amounts: [[Amount; 3]; 4],
  outputs: [Output; 3],
) {
  labels: List<Text> = ["Vale", "Mills", "Inns", "WAGES", "Imports", "Total output"]
  var rows: List<List<Text>> = [["Mills", "Inns", "households"]]
  rows.append(amounts.map(row => row.map(amount => plain_text(amount.units))))
  rows.push(outputs.map(output => plain_text(output.units)))
  purchases = amounts[..3].map(row => copy row[..])
  table = Region("Vale", ["Mills", "Inns"], purchases, copy amounts[3][..], copy outputs[..], true)
  for order in [[2, 0, 1], [0, 2, 1], [0, 1, 2]] {
    lines = [0, 3, 5, 2, 4, 1].map(i => "{labels[i]},{order.map(j => rows[i][j]).join(",")}")
    expect parse(lines.join("\n")) == table
  }

  expect parse(text_of(table)) == table
}

test "with only a Wages row, households buy nothing from an income of 100" {
  expect text_of(parse("T,A\nWages,3\nA,1\nTotal output,9"))
    == "T,A,Households\nA,1,0\nWages,3,0\nImports,0,0\nTotal output,9,100\n"
}

test "either name is an ordinary industry if it has both a row and a column" {
  name = each("Wages", "Households")
  table = parse("T,{name},A\nA,3,4\n{name},1,2\nTotal output,8,9")
  expect table == Region("T", [name, "A"], [[1, 2], [3, 4]], [0, 0], [8, 9])
  expect parse(text_of(table)) == table
}

test "households that are incomplete, or that clash with an industry, are refused" {
  expect problem("T,A,Households\nA,1,1\nTotal output,9,9")
    == "line 1: a Households column needs a Wages row, to say who pays them"
  expect problem("T,Households\nWages,1\nTotal output,9")
    == "line 1: expected an industry as well as Households"
  expect problem("T,Households,A\nA,1,1\nWages,1,1\nTotal output,0,9")
    == `the total output of "Households" must be above 0`
  expect problem("T,Households,A\nA,1,1\nWages,1")
    == `line 3: expected 2 amounts after "Wages", but found 1`
  expect problem("T,Households,A\nWages,x,1").contains(`under "Households"`)
  expect problem("T,A,Wages\nA,1,1\nTotal output,9,9") == `there's no row for "Wages"`

  clash = "has a row and a column, so it's an industry, and the table can't have households"
  expect problem("T,Households\nHouseholds,1\nWages,1\nTotal output,9")
    == "line 1: \"Households\" {clash}"
  expect problem("T,Wages,Households\nWages,1,1\nTotal output,9,9") == "line 1: \"Wages\" {clash}"
}

test "any mix of these rows and columns is either refused, or prints as a table that's the same" {
  names: List<Text> = ["Households", "A", "Wages"]
  var opened = 0
  for choice in 0..64 {
    columns = [0, 1, 2].filter(i => (choice >> i) % 2 == 1).map(i => names[i])
    labels = [0, 1, 2].filter(i => (choice >> (i + 3)) % 2 == 1).map(i => names[i])
    rows = (labels + ["Total output"]).map(label => label + ",7".repeat(columns.size))
    table = parse("T,{columns.join(",")}\n{rows.join("\n")}") catch _ { continue }
    expect parse(text_of(table)) == table
    opened += 1
  }

  // Seven have the same rows as columns, and two give A households.
  expect opened == 9
}
