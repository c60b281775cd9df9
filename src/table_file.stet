// Reads and writes a region as CSV. README.md describes the format.
import csv
import unicode
import ./economy { Amount, Output }
import ./region {
  Region, amount_rule, amount_text, imports_name, is_printable, is_same_name, name_problem,
  output_name, read_amount,
}

pub data BadTable { message: Text }

data Row { line: Size, label: Text, cells: List<Text> }

fn bad_row(row: Row, problem: Str) -> BadTable {
  BadTable { message: "line {row.line}: {problem}" }
}

pub fn parse(text: Str) -> Region {
  rows = read_rows(text) catch e { fail BadTable { message: "{e}" } }
  header = rows.first() else fail BadTable { message: "the file is empty" }
  check_header(header)
  names = header.cells

  var found = Map<Text, List<Amount>>()
  known = (names + [imports_name, output_name]).map(name => unicode.name_key(name))
  for row in rows[1..] {
    key = unicode.name_key(row.label)
    if not known.has(key) {
      fail bad_row(
        row,
        "\"{row.label}\" isn't an industry in the first line, {imports_name} or {output_name}",
      )
    }

    if found.has(key) {
      fail bad_row(row, "there's already a row for \"{row.label}\"")
    }

    found[key] = read_amounts(row, names)
  }

  purchases = names.map(name => needed_row(found, name))
  imports = found.get(unicode.name_key(imports_name)) else List<Amount>.filled(names.size, 0)
  var outputs = List<Output>()
  for i, amount in needed_row(found, output_name) {
    outputs.push(Output.of(amount)
      else fail BadTable { message: "the total output of \"{names[i]}\" must be above 0" })
  }

  title = if header.label.is_empty() { "Untitled region" } else { copy header.label }
  Region(title, names, purchases, imports, outputs)
}

// A spreadsheet writes an empty row as a line of commas, so those are skipped too.
fn read_rows(text: Str) -> List<Row> {
  var reader = csv.reader(text, ','), rows = List<Row>()
  while reader.next() {
    cells: List<Text> = reader.row.map(cell => copy unicode.trim(cell))
    if cells.all(cell => cell.is_empty()) { continue }
    rows.push(Row { line: reader.line, label: cells[0], cells: cells[1..] })
  }

  rows
}

fn check_header(header: Row) {
  if header.cells.is_empty() {
    fail bad_row(header, "expected a title and then the industries, separated by commas")
  }

  if not is_printable(header.label) {
    fail bad_row(header, "a title can't have control characters")
  }

  for i, name in header.cells {
    if name_problem(name, header.cells[..i], has_households: false) is some(problem) {
      fail bad_row(header, problem)
    }
  }
}

fn read_amounts(row: Row, names: [Text]) -> List<Amount> {
  if row.cells.size != names.size {
    wanted = names.size.with_noun("amount", "amounts")
    fail bad_row(row, "expected {wanted} after \"{row.label}\", but found {row.cells.size}")
  }

  var amounts = List<Amount>()
  for i, cell in row.cells {
    amount: Amount? = if cell.is_empty() { 0 } else { read_amount(cell) }
    amounts.push(
      amount else fail bad_row(row, "\"{cell}\", under \"{names[i]}\", isn't {amount_rule}")
    )
  }

  amounts
}

fn needed_row(found: Map<Text, List<Amount>>, label: Str) -> List<Amount> {
  found.get(unicode.name_key(label))
    else fail BadTable { message: "there's no row for \"{label}\"" }
}

pub fn text_of(table: Region) -> Text {
  var writer = csv.Writer.for_programs(',', line_ending: :lf)
  writer.write_row([table.title] + table.names)
  for i, name in table.names { write_amounts(edit writer, name, table.purchases[i]) }
  write_amounts(edit writer, imports_name, table.imports)
  write_amounts(edit writer, output_name, table.outputs.map(output => Amount(output)))
  writer.take_text()
}

fn write_amounts(edit writer: csv.Writer, label: Str, amounts: [Amount]) {
  writer.write_cell(label)
  for amount in amounts { writer.write_cell(amount_text(amount)) }
  writer.end_row()
}
