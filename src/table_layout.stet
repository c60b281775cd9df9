// Works out what each of a file's rows and columns is, from their names alone.
import ./names {
  Lookalike, has_name, households_name, is_name_for_households, is_printable, is_same_name,
  name_problem, output_name, wages_name,
}

// What's wrong with the file's first line.
pub data BadHeader { problem: Text }

// A textbook's table has these too, but the rounds don't depend on them.
const extra_columns: List<Text> = ["Final demand", "Exports"]
const extra_rows: List<Text> = ["Value added", "Profit", "Taxes"]

// Households have a Wages row, and may have a column too.
pub type Households = absent | row_only | column(Size)

// A column is a position in `headings`, which includes those that are left out.
pub data Layout {
  title: Text,
  headings: List<Text>,
  kept_columns: List<Size>,
  households: Households,
}

// `headings` are the columns' names, and `labels` the rows'.
pub fn Layout.new(title: Str, headings: [Text], labels: [Text]) -> Layout {
  kept_columns = columns_to_keep(headings, labels)
  names = kept_columns.map(i => headings[i])
  if not is_printable(title) {
    fail BadHeader { problem: "a title can't have control characters" }
  }

  check_names(names)

  households = find_households(headings, labels)
  if households is not :absent { check_households(names, labels) }
  Layout {
    title: if title.is_empty() { "Untitled region" } else { title },
    headings,
    kept_columns,
    households,
  }
}

pub fn Layout.industry_columns(self) -> List<Size> {
  @kept_columns.filter(i => @households != :column(i))
}

pub fn Layout.industries(self) -> List<Text> { @industry_columns().map(i => @headings[i]) }

pub fn Layout.has_households(self) -> Bool { @households is not :absent }

pub fn Layout.leaves_out_row(self, label: Str) -> Bool {
  is_left_out(label, extra_rows, across: @headings)
}

// An extra name that has both a row and a column is an industry, so it stays.
fn is_left_out(name: Str, extras: [Text], across: [Text]) -> Bool {
  has_name(extras, name) and not has_name(across, name)
}

fn columns_to_keep(headings: [Text], labels: [Text]) -> List<Size> {
  if headings.is_empty() {
    fail BadHeader { problem: "expected a title and then the industries, separated by commas" }
  }

  var kept = List<Size>()
  for i, name in headings {
    if is_same_name(name, output_name) or is_left_out(name, extra_columns, across: labels) {
      continue
    }

    kept.push(i)
  }

  if kept.is_empty() {
    fail BadHeader {
      problem: "there's no industry, only columns for final demand, exports or total output",
    }
  }

  kept
}

fn check_names(names: [Text]) {
  for i, name in names {
    if name_problem(name, names[..i], has_households: false) is some(problem) {
      advice = Lookalike.called(name).map(lookalike => ". {lookalike.advice}") else ""
      fail BadHeader { problem: problem + advice }
    }
  }
}

// Either name is an industry if it has both a row and a column.
fn find_households(headings: [Text], labels: [Text]) -> Households {
  column = headings.find_where(name => is_same_name(name, households_name))
  if column is some(at) and not has_name(labels, households_name) { return :column(at) }
  if has_name(labels, wages_name) and not has_name(headings, wages_name) { return :row_only }
  :absent
}

// `names` are the kept columns of a table that has households.
fn check_households(names: [Text], labels: [Text]) {
  for name in names {
    if is_name_for_households(name) and has_name(labels, name) {
      fail BadHeader {
        problem: "\"{name}\" has a row and a column, so it's an industry, and the table can't have households",
      }
    }
  }

  if not has_name(labels, wages_name) {
    fail BadHeader {
      problem: "a {households_name} column needs a {wages_name} row, to say who pays them",
    }
  }

  if names is [only] and is_same_name(only, households_name) {
    fail BadHeader { problem: "expected an industry as well as {households_name}" }
  }
}
