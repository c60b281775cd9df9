// Reads and writes a region as CSV. README.md describes the format.
import csv
import unicode
import ./amounts { amount_text, read_amount }
import ./economy { Amount, Output }
import ./names { households_name, imports_name, is_same_name, output_name, wages_name }
import ./region { Region, starting_output }
import ./table_layout { Layout }

pub data BadTable { message: Text }

data Line { number: Size, label: Text, cells: List<Text> }

fn bad_line(line: Line, problem: Str) -> BadTable {
  BadTable { message: "line {line.number}: {problem}" }
}

// A file with several faults is refused for the first.
pub fn parse(text: Str) -> Region {
  lines = read_lines(text) catch e { fail BadTable { message: "{e}" } }
  header = lines.first() else fail BadTable { message: "the file is empty" }
  body = lines[1..]
  layout = Layout(header.label, header.cells, body.map(line => line.label)) catch e {
    fail bad_line(header, e.problem)
  }

  region_of(layout, read_rows(layout, body))
}

// A spreadsheet writes an empty row as a line of commas, so those are skipped too.
fn read_lines(text: Str) -> List<Line> {
  var reader = csv.reader(text, ','), lines = List<Line>()
  while reader.next() {
    cells: List<Text> = reader.row.map(cell => copy unicode.trim(cell))
    if cells.all(cell => cell.is_empty()) { continue }
    lines.push(Line { number: reader.line, label: cells[0], cells: cells[1..] })
  }

  lines
}

// Returns each row's amounts, under the key of its name.
fn read_rows(layout: Layout, body: [Line]) -> Map<Text, List<Amount>> {
  known = (sector_rows(layout) + [imports_name, output_name]).map(name => unicode.name_key(name))
  var rows = Map<Text, List<Amount>>()
  for line in body {
    if layout.leaves_out_row(line.label) { continue }
    key = unicode.name_key(line.label)
    if not known.has(key) {
      fail bad_line(
        line,
        "\"{line.label}\" isn't an industry in the first line, {wages_name}, {imports_name} or {output_name}",
      )
    }

    if rows.has(key) {
      fail bad_line(line, "there's already a row for \"{line.label}\"")
    }

    rows[key] = read_row(layout, line)
  }

  rows
}

// The names of the industries' rows, and of the households' if there are any.
fn sector_rows(layout: Layout) -> List<Text> {
  if layout.has_households() { layout.industries() + [wages_name] } else { layout.industries() }
}

// Returns each industry's amount, and then any households'. Without a column, they buy nothing.
fn read_row(layout: Layout, line: Line) -> List<Amount> {
  cells = read_cells(layout, line)
  var row = layout.industry_columns().map(i => cells[i])
  match layout.households {
    :absent => {}
    :row_only => row.push(if is_same_name(line.label, output_name) { starting_output } else { 0 })
    :column(i) => row.push(cells[i])
  }

  row
}

// The line needs a cell under each heading. One that's empty or left out counts as 0.
fn read_cells(layout: Layout, line: Line) -> List<Amount> {
  headings = layout.headings
  if line.cells.size != headings.size {
    wanted = headings.size.with_noun("amount", "amounts")
    fail bad_line(line, "expected {wanted} after \"{line.label}\", but found {line.cells.size}")
  }

  var amounts = List<Amount>.filled(headings.size, 0)
  for i in layout.kept_columns {
    cell = line.cells[i]
    if cell.is_empty() { continue }
    amounts[i] = read_amount(cell) catch e {
      fail bad_line(line, "\"{cell}\", under \"{headings[i]}\", isn't {e.wanted}")
    }
  }

  amounts
}

fn region_of(layout: Layout, rows: Map<Text, List<Amount>>) -> Region {
  names = layout.industries()
  purchases = sector_rows(layout).map(name => needed_row(rows, name))
  imports = rows.get(unicode.name_key(imports_name)) else List<Amount>.filled(purchases.size, 0)
  var outputs = List<Output>()
  for i, amount in needed_row(rows, output_name) {
    buyer = if i < names.size { names[i][..] } else { households_name }
    outputs.push(Output.of(amount)
      else fail BadTable { message: "the total output of \"{buyer}\" must be above 0" })
  }

  Region(layout.title, names, purchases, imports, outputs, layout.has_households())
}

fn needed_row(found: Map<Text, List<Amount>>, label: Str) -> List<Amount> {
  found.get(unicode.name_key(label))
    else fail BadTable { message: "there's no row for \"{label}\"" }
}

pub fn text_of(table: Region) -> Text {
  var writer = csv.Writer.for_programs(',', line_ending: :lf)
  writer.write_row([table.title] + table.buyer_names())
  for i, name in table.seller_names() {
    write_amounts(edit writer, name, table.row(i, table.sectors()))
  }

  write_amounts(edit writer, output_name, table.outputs.map(output => Amount(output)))
  writer.take_text()
}

fn write_amounts(edit writer: csv.Writer, label: Str, amounts: [Amount]) {
  writer.write_cell(label)
  for amount in amounts { writer.write_cell(amount_text(amount)) }
  writer.end_row()
}
