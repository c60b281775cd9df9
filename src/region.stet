// A region's input-output table, as the user reads and edits it.
import unicode
import ./economy { Amount, Economy, Output }

pub const imports_name = "Imports"
pub const output_name = "Total output"

// `purchases[seller][buyer]` is bought inside the region, and `imports[buyer]` outside it, in order
// to make `outputs[buyer]`.
pub type Region {
  pub readonly title: Text,
  pub readonly names: List<Text>,
  pub readonly purchases: List<List<Amount>>,
  pub readonly imports: List<Amount>,
  pub readonly outputs: List<Output>,
}
  claim @names.size > 0 and @imports.size == @names.size and @outputs.size == @names.size
  claim @purchases.size == @names.size and every row in @purchases { row.size == @names.size }

pub fn Region.new(
  take title: Text,
  take names: List<Text>,
  take purchases: List<List<Amount>>,
  take imports: List<Amount>,
  take outputs: List<Output>,
) -> Region {
  require names.size > 0, imports.size == names.size, outputs.size == names.size
  require purchases.size == names.size, purchases.all(row => row.size == names.size)

  Region { title, names, purchases, imports, outputs }
}

pub fn Region.size(self) -> Size { @names.size }

pub fn Region.economy(self) -> Economy {
  claim result.purchases == @purchases and result.outputs == @outputs

  Economy(@purchases, @outputs)
}

// No amount of imports makes any difference to the economy that the rounds go through.
pub proof fn imports_never_return(a: Region, b: Region) {
  require a.purchases == b.purchases, a.outputs == b.outputs
  claim a.economy() == b.economy()
}

pub fn is_same_name(a: Str, b: Str) -> Bool { unicode.name_key(a) == unicode.name_key(b) }

// Why an industry can't be called `name` beside `others`, if it can't.
pub fn name_problem(name: Str, others: [Text]) -> Text? {
  if unicode.name_key(name).is_empty() { return "an industry needs a name" }
  if not is_printable(name) { return "a name can't have control characters" }

  // As an industry, imports would buy from the region, and the money would come back.
  if is_same_name(name, imports_name) or is_same_name(name, output_name) {
    return "\"{name}\" is a row of its own, and can't be an industry"
  }

  if others.any(other => is_same_name(other, name)) {
    return "two industries are called \"{name}\""
  }

  none
}

pub fn is_printable(text: Str) -> Bool { not text.chars.any(char => char.is_unsafe_to_print()) }

pub const amount_rule = "a number from 0 to under a trillion, with at most 6 decimal places"

pub fn read_amount(text: Str) -> Amount? { Amount.of(try economy.Money.read(text)) }
