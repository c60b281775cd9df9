// A region's input-output table, as the user reads and edits it.
import big { Integer }
import unicode
import ./economy { Amount, Economy, Money, Output }
import ./fraction { Fraction }

pub const imports_name = "Imports"
pub const output_name = "Total output"

// `purchases[seller][buyer]` is bought inside the region, and `imports[buyer]` outside it, in order
// to make `outputs[buyer]`.
pub type Region {
  pub readonly title: Text,
  pub readonly names: List<Text>,
  pub readonly purchases: List<List<Amount>>,
  pub readonly imports: List<Amount>,
  pub readonly outputs: List<Output>,
}
  claim @names.size > 0 and @imports.size == @names.size and @outputs.size == @names.size
  claim @purchases.size == @names.size and every row in @purchases { row.size == @names.size }

pub fn Region.new(
  take title: Text,
  take names: List<Text>,
  take purchases: List<List<Amount>>,
  take imports: List<Amount>,
  take outputs: List<Output>,
) -> Region {
  require names.size > 0, imports.size == names.size, outputs.size == names.size
  require purchases.size == names.size, purchases.all(row => row.size == names.size)

  Region { title, names, purchases, imports, outputs }
}

pub fn Region.size(self) -> Size { @names.size }

pub fn Region.find(self, name: Str) -> Size? {
  claim if result is some(industry) { industry < @size() }

  @names.find_where(each => is_same_name(each, name))
}

pub fn Region.economy(self) -> Economy {
  claim result.purchases == @purchases and result.outputs == @outputs

  Economy(@purchases, @outputs)
}

// No amount of imports makes any difference to the economy that the rounds go through.
pub proof fn imports_never_return(a: Region, b: Region) {
  require a.purchases == b.purchases, a.outputs == b.outputs
  claim a.economy() == b.economy()
}

// What's left of `buyer`'s output for wages and profit. It's negative if the industry makes a loss.
pub fn Region.value_added(self, buyer: Size) -> Fraction {
  var left = Integer.from_int(@outputs[buyer].units - @imports[buyer].units)
  for row in @purchases { left = left.sub_int(row[buyer].units) }
  Fraction(left, Integer.from_int(Money(1).units))
}

// An entry of the table. The rows are the sellers, then imports, and then total output.
pub data Cell { row: Size, buyer: Size }

pub table Refusal | message: Str {
  too_large       | "An amount must be under a trillion."
  no_output       | "Total output must be above 0."
  last_industry   | "A region needs at least one industry."
}

pub fn Region.amount(self, cell: Cell) -> Amount {
  if cell.row < @size() { return @purchases[cell.row][cell.buyer] }
  if cell.row == @size() { @imports[cell.buyer] } else { @outputs[cell.buyer] }
}

pub fn Region.set(edit self, cell: Cell, amount: Amount) {
  require cell.row <= @size() + 1, cell.buyer < @size()
  claim @names == old @names
  claim if succeeds { @amount(cell) == amount } else { self == old self }
  claim if cell.row == @size() { @purchases == old @purchases and @outputs == old @outputs }

  if cell.row < @size() {
    @purchases[cell.row][cell.buyer] = amount
  } else if cell.row == @size() {
    @imports[cell.buyer] = amount
  } else {
    @outputs[cell.buyer] = Output.of(amount) else fail Refusal.no_output
  }
}

// How far one key press moves a purchase: a cent for each dollar that its buyer makes.
pub fn Region.step(self, buyer: Size) -> Money { Money.units(max(@outputs[buyer].units / 100, 1)) }

// Moves a purchase a step up or down, stopping at 0.
pub fn Region.nudge(edit self, cell: Cell, is_up: Bool) {
  (amount, step) = (@amount(cell), @step(cell.buyer))
  @set(cell, checked(if is_up { amount + step } else { amount - min(amount, step) }))
}

// Has the buyer import a step of what it bought from a local seller, or the other way around.
pub fn Region.change_source(edit self, cell: Cell, to_imports: Bool) {
  require cell.row < @size(), cell.buyer < @size()

  // The buyer spends as much as before.
  claim @purchases[cell.row][cell.buyer] + @imports[cell.buyer]
    == (old @purchases)[cell.row][cell.buyer] + (old @imports)[cell.buyer]

  (local, imported, step) =
    (@purchases[cell.row][cell.buyer], @imports[cell.buyer], @step(cell.buyer))
  moved = if to_imports { min(local, step) } else { -min(imported, step) }
  (new_local, new_imports) = (checked(local - moved), checked(imported + moved))
  @purchases[cell.row][cell.buyer] = new_local
  @imports[cell.buyer] = new_imports
}

fn checked(money: Money) -> Amount {
  require money >= 0

  Amount.of(money) else fail Refusal.too_large
}

// The new industry makes 100, and neither buys nor sells anything yet.
pub fn Region.add_industry(edit self, take name: Text) {
  claim @size() == (old self).size() + 1

  @names.push(name)
  @purchases = @purchases.map(row => row + [0])
  @purchases.push(List<Amount>.filled(@names.size, 0))
  @imports.push(0)
  @outputs.push(100)
}

// Its customers still need what it sold them, so they import that instead.
pub fn Region.remove_industry(edit self, industry: Size) {
  require industry < @size()
  claim if succeeds { @size() == (old self).size() - 1 } else { self == old self }

  if @size() == 1 { fail Refusal.last_industry }
  var imports = List<Amount>()
  for buyer, sold in @purchases[industry] {
    if buyer != industry { imports.push(checked(@imports[buyer] + sold)) }
  }

  self = Region(
    @title,
    without(@names, industry),
    without(@purchases, industry).map(row => without(row, industry)),
    imports,
    without(@outputs, industry),
  )
}

pub fn without<T: Copy>(items: [T], at: Size) -> List<T> {
  var kept = copy items
  _ = kept.remove(at)
  kept
}

pub fn Region.rename(edit self, industry: Size, take name: Text) { @names[industry] = name }

pub fn is_same_name(a: Str, b: Str) -> Bool { unicode.name_key(a) == unicode.name_key(b) }

// Why an industry can't be called `name` beside `others`, if it can't.
pub fn name_problem(name: Str, others: [Text]) -> Text? {
  if unicode.name_key(name).is_empty() { return "an industry needs a name" }
  if not is_printable(name) { return "a name can't have control characters" }

  // As an industry, imports would buy from the region, and the money would come back.
  if is_same_name(name, imports_name) or is_same_name(name, output_name) {
    return "\"{name}\" is a row of its own, and can't be an industry"
  }

  if others.any(other => is_same_name(other, name)) {
    return "two industries are called \"{name}\""
  }

  none
}

pub fn is_printable(text: Str) -> Bool { not text.chars.any(char => char.is_unsafe_to_print()) }

pub const amount_rule = "a number from 0 to under a trillion, with at most 6 decimal places"

pub fn read_amount(text: Str) -> Amount? { Amount.of(try Money.read(text)) }

pub fn amount_text(amount: Amount) -> Text { amount.text().without_trailing_zeros() }
