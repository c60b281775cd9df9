import ./tables { plain_text, problem }

test "rows are sellers, columns are buyers, and rows may come in any order" {
  table = parse(
    "\u{feff}Vale, Farms ,Mills\r\nTOTAL OUTPUT,10,20\r\n,,\r\nmills,3,\r\nImports,5,6\r\nFarms,1,2.5\r\n"
  )
  expect table == Region("Vale", ["Farms", "Mills"], [[1, 2.5], [3, 0]], [5, 6], [10, 20])
}

test "the title and the imports may be left out" {
  expect parse(",A\nA,0.25\nTotal output,1") == Region("Untitled region", ["A"], [[0.25]], [0], [1])
}

test "a table of the wrong shape is refused, with the reason" {
  expect problem(" \n") == "the file is empty"
  expect problem("T;A;B") == "line 1: expected a title and then the industries, separated by commas"
  expect problem("T,A,") == "line 1: an industry needs a name"
  expect problem("T,A,a") == `line 1: two industries are called "a"`
  expect problem("T,A\x1b[2J") == "line 1: a name can't have control characters"
  expect problem("T\x07,A") == "line 1: a title can't have control characters"
  expect problem("T,A\nB,1")
    == `line 2: "B" isn't an industry in the first line, Wages, Imports or Total output`
  expect problem("T,A\nA,1\nA,1") == `line 3: there's already a row for "A"`
  expect problem("T,A\nA,1,2") == `line 2: expected 1 amount after "A", but found 2`
  expect problem("T,A\nTotal output,1") == `there's no row for "A"`
  expect problem("T,A\nA,1") == `there's no row for "Total output"`
  expect problem("T,A\nA,0\nTotal output,0") == `the total output of "A" must be above 0`
  expect problem("T,A\nA,\"1").contains("line 2")
}

test "what's written reads back the same" (
  purchases: [Amount; 4],
  imports: [Amount; 2],
  outputs: [Output; 2],
) {
  rows: List<List<Amount>> = [copy purchases[..2], copy purchases[2..]]
  table = Region("A \"vale\"", ["Oil, gas", "=Cafés"], rows, copy imports[..], copy outputs[..])
  expect parse(text_of(table)) == table
}

test "no text makes the reader panic" (start: Text, rest: Text) {
  _ = problem("T,A{start}\nA,{rest}\nTotal output,1")
}

test "each amount lands in its own cell, in whatever order the rows come" (
  amounts: [[Amount; 3]; 4],
  outputs: [Output; 3],
  ranks: [u8; 5],
) {
  labels: List<Text> = ["MILLS", "inns", "Farms", "imports", "total output"]
  units =
    amounts.map(row => row.map(amount => amount.units)) + [outputs.map(output => output.units)]
  var text = "Vale,Mills,Inns,Farms\n"
  for row in [0, 1, 2, 3, 4].sorted_by(row => ranks[row]) {
    text.add("{labels[row]},{units[row].map(each => plain_text(each)).join(",")}\n")
  }

  purchases = amounts[..3].map(row => copy row[..])
  expect parse(text)
    == Region("Vale", ["Mills", "Inns", "Farms"], purchases, copy amounts[3][..], copy outputs[..])
}
