// What a table's rows and columns are called, and which names an industry may have.
import unicode

pub const imports_name = "Imports"
pub const output_name = "Total output"
pub const wages_name = "Wages"
pub const households_name = "Households"

pub fn is_same_name(a: Str, b: Str) -> Bool { unicode.name_key(a) == unicode.name_key(b) }

pub fn has_name(names: [Text], wanted: Str) -> Bool {
  names.any(name => is_same_name(name, wanted))
}

pub fn is_name_for_households(name: Str) -> Bool {
  is_same_name(name, wages_name) or is_same_name(name, households_name)
}

// What a table may have a row and a column for, though it's no industry. The `advice` is for a
// file.
pub table Lookalike | meaning: Str          | advice: Str {
  outside           | "outside the region"  | "Call the row Imports and the column Exports"
  subtotal          | "a sum of industries" | "Remove the row and the column, or rename them if they're really an industry"
}

pub fn Lookalike.called(name: Str) -> Lookalike? {
  match unicode.name_key(name) {
    "rest of world" | "rest of the world" => :outside
    "total" | "subtotal" | "all local" => :subtotal
    else => none
  }
}

// Why an industry can't be called `name` beside `others`, if it can't.
pub fn name_problem(name: Str, others: [Text], has_households: Bool) -> Text? {
  if unicode.name_key(name).is_empty() { return "an industry needs a name" }
  if not is_printable(name) { return "a name can't have control characters" }

  // As an industry, imports would buy from the region, and the money would come back.
  if is_same_name(name, imports_name) or is_same_name(name, output_name) {
    return "\"{name}\" is a row of its own, and can't be an industry"
  }

  if Lookalike.called(name) is some(lookalike) {
    return "\"{name}\" is {lookalike.meaning}, so it can't be an industry"
  }

  if has_households and is_name_for_households(name) {
    return "\"{name}\" can't be an industry in a table that has households"
  }

  if has_name(others, name) { return "two industries are called \"{name}\"" }

  none
}

pub fn is_printable(text: Str) -> Bool { not text.chars.any(char => char.is_unsafe_to_print()) }
