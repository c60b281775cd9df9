// Reads and writes a region as CSV. README.md describes the format.
import csv
import unicode
import ./amounts { amount_text, read_amount }
import ./economy { Amount, Output }
import ./names {
  Lookalike, has_name, households_name, imports_name, is_name_for_households, is_printable,
  is_same_name, name_problem, output_name, wages_name,
}
import ./region { Region, starting_output }

pub data BadTable { message: Text }

// A textbook's table has these too, but the rounds don't depend on them.
const extra_columns: List<Text> = ["Final demand", "Exports"]
const extra_rows: List<Text> = ["Value added", "Profit", "Taxes"]

data Row { line: Size, label: Text, cells: List<Text> }

fn bad_row(row: Row, problem: Str) -> BadTable {
  BadTable { message: "line {row.line}: {problem}" }
}

pub fn parse(text: Str) -> Region {
  rows = read_rows(text) catch e { fail BadTable { message: "{e}" } }
  first = rows.first() else fail BadTable { message: "the file is empty" }
  columns = kept_columns(first, rows[1..])
  header = Row { ..first, cells: columns.map(i => first.cells[i]) }
  body = rows[1..].filter(row => not is_left_out(row.label, extra_rows, across: first.cells))
  check_header(header)
  has_households = check_households(header, body)
  names = header.cells.filter(name => not (has_households and is_same_name(name, households_name)))

  sellers = if has_households { names + [wages_name] } else { copy names }
  var found = Map<Text, List<Amount>>()
  known = (sellers + [imports_name, output_name]).map(name => unicode.name_key(name))
  for row in body {
    key = unicode.name_key(row.label)
    if not known.has(key) {
      fail bad_row(
        row,
        "\"{row.label}\" isn't an industry in the first line, {wages_name}, {imports_name} or {output_name}",
      )
    }

    if found.has(key) {
      fail bad_row(row, "there's already a row for \"{row.label}\"")
    }

    var amounts = read_amounts(row, first.cells, columns)
    if has_households { put_households_last(edit amounts, header, row) }
    found[key] = amounts
  }

  purchases = sellers.map(name => needed_row(found, name))
  imports = found.get(unicode.name_key(imports_name)) else List<Amount>.filled(sellers.size, 0)
  var outputs = List<Output>()
  for i, amount in needed_row(found, output_name) {
    buyer = if i < names.size { names[i][..] } else { households_name }
    outputs.push(Output.of(amount)
      else fail BadTable { message: "the total output of \"{buyer}\" must be above 0" })
  }

  title = if header.label.is_empty() { "Untitled region" } else { copy header.label }
  Region(title, names, purchases, imports, outputs, has_households)
}

// If they have no column, they buy nothing.
fn put_households_last(edit amounts: List<Amount>, header: Row, row: Row) {
  theirs: Amount = if header.cells.find_where(name => is_same_name(name, households_name))
      is some(at) {
    amounts.remove(at)
  } else if is_same_name(row.label, output_name) {
    starting_output
  } else {
    0
  }

  amounts.push(theirs)
}

// A spreadsheet writes an empty row as a line of commas, so those are skipped too.
fn read_rows(text: Str) -> List<Row> {
  var reader = csv.reader(text, ','), rows = List<Row>()
  while reader.next() {
    cells: List<Text> = reader.row.map(cell => copy unicode.trim(cell))
    if cells.all(cell => cell.is_empty()) { continue }
    rows.push(Row { line: reader.line, label: cells[0], cells: cells[1..] })
  }

  rows
}

// An extra name that has both a row and a column is an industry, so it stays.
fn is_left_out(name: Str, extras: [Text], across: [Text]) -> Bool {
  has_name(extras, name) and not has_name(across, name)
}

// Returns the positions of the columns that aren't left out. There has to be one.
fn kept_columns(header: Row, rows: [Row]) -> List<Size> {
  if header.cells.is_empty() {
    fail bad_row(header, "expected a title and then the industries, separated by commas")
  }

  labels = rows.map(row => row.label)
  var kept = List<Size>()
  for i, name in header.cells {
    if is_same_name(name, output_name) or is_left_out(name, extra_columns, across: labels) {
      continue
    }

    kept.push(i)
  }

  if kept.is_empty() {
    fail bad_row(
      header,
      "there's no industry, only columns for final demand, exports or total output",
    )
  }

  kept
}

fn check_header(header: Row) {
  if not is_printable(header.label) {
    fail bad_row(header, "a title can't have control characters")
  }

  for i, name in header.cells {
    if name_problem(name, header.cells[..i], has_households: false) is some(problem) {
      advice = Lookalike.called(name).map(lookalike => ". {lookalike.advice}") else ""
      fail bad_row(header, problem + advice)
    }
  }
}

// Returns whether the table has households. A name with both a row and a column is an industry.
fn check_households(header: Row, rows: [Row]) -> Bool {
  (columns, labels) = (header.cells, rows.map(row => row.label))
  has_row = has_name(labels, wages_name) and not has_name(columns, wages_name)
  has_column = has_name(columns, households_name) and not has_name(labels, households_name)
  if not has_row and not has_column { return false }

  for name in columns {
    if is_name_for_households(name) and has_name(labels, name) {
      fail bad_row(
        header,
        "\"{name}\" has a row and a column, so it's an industry, and the table can't have households",
      )
    }
  }

  if not has_row {
    fail bad_row(
      header,
      "a {households_name} column needs a {wages_name} row, to say who pays them",
    )
  }

  if has_column and columns.size == 1 {
    fail bad_row(header, "expected an industry as well as {households_name}")
  }

  true
}

// The row needs a cell under each of `names`, but only those in `columns` are read.
fn read_amounts(row: Row, names: [Text], columns: [Size]) -> List<Amount> {
  if row.cells.size != names.size {
    wanted = names.size.with_noun("amount", "amounts")
    fail bad_row(row, "expected {wanted} after \"{row.label}\", but found {row.cells.size}")
  }

  var amounts = List<Amount>()
  for i in columns {
    cell = row.cells[i]
    amount: Amount = (if cell.is_empty() { 0 } else { read_amount(cell) }) catch e {
      fail bad_row(row, "\"{cell}\", under \"{names[i]}\", isn't {e.wanted}")
    }

    amounts.push(amount)
  }

  amounts
}

fn needed_row(found: Map<Text, List<Amount>>, label: Str) -> List<Amount> {
  found.get(unicode.name_key(label))
    else fail BadTable { message: "there's no row for \"{label}\"" }
}

pub fn text_of(table: Region) -> Text {
  var writer = csv.Writer.for_programs(',', line_ending: :lf)
  writer.write_row([table.title] + table.buyer_names())
  for i, name in table.seller_names() {
    write_amounts(edit writer, name, table.row(i, table.sectors()))
  }

  write_amounts(edit writer, output_name, table.outputs.map(output => Amount(output)))
  writer.take_text()
}

fn write_amounts(edit writer: csv.Writer, label: Str, amounts: [Amount]) {
  writer.write_cell(label)
  for amount in amounts { writer.write_cell(amount_text(amount)) }
  writer.end_row()
}
