// A region's input-output table, as the user reads and edits it.
import big { Integer }
import ./amounts { trillion }
import ./economy { Amount, Economy, Money, Output }
import ./fraction { Fraction }
import ./names { households_name, imports_name, is_same_name, wages_name }

// The output of a new industry, and the income of households that have no column yet.
pub const starting_output: Output = 100

// `purchases[seller][buyer]` is bought inside the region, and `imports[buyer]` outside it, in order
// to make `outputs[buyer]`. Those lists cover the sectors: the industries in `names`, and after
// them any households, whose row is wages and whose output is their income.
pub type Region {
  pub readonly title: Text,
  pub readonly names: List<Text>,
  pub readonly purchases: List<List<Amount>>,
  pub readonly imports: List<Amount>,
  pub readonly outputs: List<Output>,
  pub readonly has_households: Bool,
}
  claim @names.size > 0 and @outputs.size == @names.size + (if @has_households { 1 } else { 0 })
  claim @imports.size == @outputs.size
  claim @purchases.size == @outputs.size and every row in @purchases { row.size == @outputs.size }

pub fn Region.new(
  take title: Text,
  take names: List<Text>,
  take purchases: List<List<Amount>>,
  take imports: List<Amount>,
  take outputs: List<Output>,
  has_households: Bool = false,
) -> Region {
  require names.size > 0, outputs.size == names.size + (if has_households { 1 } else { 0 })
  require imports.size == outputs.size
  require purchases.size == outputs.size, purchases.all(row => row.size == outputs.size)

  Region { title, names, purchases, imports, outputs, has_households }
}

// The number of industries.
pub fn Region.size(self) -> Size { @names.size }

pub fn Region.sectors(self) -> Size { @outputs.size }

pub fn Region.buyer_names(self) -> List<Text> {
  if @has_households { @names + [households_name] } else { @names }
}

// Each seller has a row of the table, and a bar.
pub fn Region.seller_names(self) -> List<Text> {
  if @has_households { @names + [wages_name, imports_name] } else { @names + [imports_name] }
}

pub fn Region.find(self, name: Str) -> Size? {
  claim if result is some(industry) { industry < @size() }

  @names.find_where(each => is_same_name(each, name))
}

// What the first `buyers` sectors buy from a seller.
pub fn Region.row(self, seller: Size, buyers: Size) -> [Amount] {
  require seller <= @sectors(), buyers <= @sectors()

  if seller == @sectors() { @imports[..buyers] } else { @purchases[seller][..buyers] }
}

// The economy is the table's industries, and perhaps its households, just as they're written.
pub spec fn Region.starts_with(self, economy: Economy) -> Bool {
  size = economy.outputs.size
  economy.industries == @names.size
    and size <= @outputs.size
    and economy.outputs == @outputs[..size]
    and every seller in 0..size { economy.purchases[seller] == @purchases[seller][..size] }
}

pub fn Region.economy(self, is_spending: Bool = false) -> Economy {
  require @has_households or not is_spending
  claim @starts_with(result)
  claim result.outputs.size == if is_spending { @outputs.size } else { @names.size }

  size = if is_spending { @sectors() } else { @size() }
  Economy(@purchases[..size].map(row => copy row[..size]), @outputs[..size], is_spending)
}

// No amount of imports makes any difference to the economy that the rounds go through.
pub proof fn imports_never_return(a: Region, b: Region, is_spending: Bool) {
  require a.has_households or not is_spending
  require a.purchases == b.purchases, a.outputs == b.outputs, a.has_households == b.has_households
  claim if a.economy(is_spending) returns first and b.economy(is_spending) returns second {
    first == second
  }
}

// All that `buyer` pays for local goods, wages and imports, in millionths.
spec fn Region.column_total(self, buyer: Int) -> Int {
  if not 0 <= buyer < @imports.size { return 0 }
  @purchases.sum(row => units_at(row, buyer)) + @imports[buyer].units
}

spec fn units_at(row: [Amount], buyer: Int) -> Int {
  if 0 <= buyer < row.size { row[buyer].units } else { 0 }
}

// What's left of `buyer`'s output after all that its column pays. It's negative for a loss.
pub fn Region.left_over(self, buyer: Size) -> Fraction {
  require buyer < @sectors()
  claim result.top.value() == @outputs[buyer].units - @column_total(buyer)
  claim result.bottom.value() == 1_000_000

  var left = Integer.from_int(@outputs[buyer].units - @imports[buyer].units)
  for row in @purchases { left = left.sub_int(row[buyer].units) }
  Fraction(left, Integer.from_int(Money(1).units))
}

// An entry of the table. The rows are the sectors, then imports, and then total output.
pub data Cell { row: Size, buyer: Size }

pub table Refusal | message: Str {
  too_large       | "An amount must be under a trillion."
  no_output       | "Total output must be above 0."
  last_industry   | "A region needs at least one industry."
}

pub fn Region.amount(self, cell: Cell) -> Amount {
  if cell.row < @sectors() { return @purchases[cell.row][cell.buyer] }
  if cell.row == @sectors() { @imports[cell.buyer] } else { @outputs[cell.buyer] }
}

// The table is as it was `before`, apart from its amounts in these two cells.
spec fn Region.differs_only_at(self, before: Region, first: Cell, second: Cell) -> Bool {
  size = @outputs.size
  has_same_sectors = @names == before.names and @has_households == before.has_households
  @title == before.title and has_same_sectors and every buyer in 0..size {
    (every seller in 0..size {
      first.is_at(seller, buyer)
        or second.is_at(seller, buyer)
        or @purchases[seller][buyer] == before.purchases[seller][buyer]
    })
      and (first.is_at(size, buyer)
        or second.is_at(size, buyer)
        or @imports[buyer] == before.imports[buyer])
      and (first.is_at(size + 1, buyer)
        or second.is_at(size + 1, buyer)
        or @outputs[buyer] == before.outputs[buyer])
  }
}

spec fn Cell.is_at(self, row: Int, buyer: Int) -> Bool { @row == row and @buyer == buyer }

pub fn Region.set(edit self, cell: Cell, amount: Amount) {
  require cell.row <= @sectors() + 1, cell.buyer < @sectors()
  claim @names == old @names and @has_households == old @has_households
  claim fails == (cell.row == @sectors() + 1 and amount == 0)
  claim if succeeds { @amount(cell) == amount } else { self == old self }
  claim @differs_only_at(old self, cell, cell)
  claim if cell.row == @sectors() { @purchases == old @purchases and @outputs == old @outputs }

  if cell.row < @sectors() {
    @purchases[cell.row][cell.buyer] = amount
  } else if cell.row == @sectors() {
    @imports[cell.buyer] = amount
  } else {
    @outputs[cell.buyer] = Output.of(amount) else fail Refusal.no_output
  }
}

// How far one key press moves a purchase: a cent for each dollar that its buyer makes.
pub fn Region.step(self, buyer: Size) -> Money { Money.units(max(@outputs[buyer].units / 100, 1)) }

// Moves a purchase a step up or down, stopping at 0.
pub fn Region.nudge(edit self, cell: Cell, is_up: Bool) {
  require cell.row <= @sectors(), cell.buyer < @sectors()
  spec was = (old self).amount(cell).units
  spec one_step = (old self).step(cell.buyer).units
  spec wanted = if is_up { was + one_step } else { max(was - one_step, 0) }
  claim fails == (wanted >= trillion)
  claim if succeeds { @amount(cell).units == wanted } else { self == old self }
  claim @differs_only_at(old self, cell, cell)

  (amount, step) = (@amount(cell), @step(cell.buyer))
  @set(cell, checked(if is_up { amount + step } else { amount - min(amount, step) }))
}

// Has the buyer import a step of what it bought from a local industry, or the other way around.
pub fn Region.change_source(edit self, cell: Cell, to_imports: Bool) {
  require cell.row < @size(), cell.buyer < @sectors()

  spec was_local = (old @purchases)[cell.row][cell.buyer].units
  spec was_imported = (old @imports)[cell.buyer].units
  spec source = if to_imports { was_local } else { was_imported }
  spec destination = if to_imports { was_imported } else { was_local }
  spec amount = min(source, (old self).step(cell.buyer).units)
  claim fails == (destination + amount >= trillion)
  claim if fails {
    self == old self
  } else {
    @imports[cell.buyer].units == was_imported + (if to_imports { amount } else { -amount })
  }

  // The buyer spends as much as before.
  claim @purchases[cell.row][cell.buyer] + @imports[cell.buyer]
    == (old @purchases)[cell.row][cell.buyer] + (old @imports)[cell.buyer]
  claim @differs_only_at(old self, cell, Cell { row: @sectors(), buyer: cell.buyer })

  (local, imported, step) =
    (@purchases[cell.row][cell.buyer], @imports[cell.buyer], @step(cell.buyer))
  moved = if to_imports { min(local, step) } else { -min(imported, step) }
  (new_local, new_imports) = (checked(local - moved), checked(imported + moved))
  @purchases[cell.row][cell.buyer] = new_local
  @imports[cell.buyer] = new_imports
}

fn checked(money: Money) -> Amount {
  require money >= 0

  Amount.of(money) else fail Refusal.too_large
}

pub fn Region.add_industry(edit self, take name: Text) {
  claim @size() == (old self).size() + 1
  claim @names == old @names + [name] and @has_households == old @has_households
  claim @adds_idle_sector_to(old self)

  self = @with_idle_sector(copy @names + [name], @has_households)
}

pub fn Region.add_households(edit self) {
  require not @has_households
  claim @names == old @names and @has_households
  claim @adds_idle_sector_to(old self)

  self = @with_idle_sector(copy @names, has_households: true)
}

// After the industries that were there `before` is a new sector. It makes 100, and neither buys nor
// sells anything yet.
spec fn Region.adds_idle_sector_to(self, before: Region) -> Bool {
  at = before.names.size
  @title == before.title
    and @imports == before.imports[..at] + [0] + before.imports[at..]
    and @outputs == before.outputs[..at] + [100] + before.outputs[at..]
    and (every amount in @purchases[at] { amount == 0 })
    and every seller, row in before.purchases {
      @purchases[if seller < at { seller } else { seller + 1 }] == row[..at] + [0] + row[at..]
    }
}

fn Region.with_idle_sector(self, take names: List<Text>, has_households: Bool) -> Region {
  claim result.names == names and result.has_households == has_households
  claim result.adds_idle_sector_to(self)

  at = @size()
  var purchases = @purchases.map(row => inserted(row, at, 0))
  purchases.insert(at, List<Amount>.filled(@sectors() + 1, 0))
  (imports, outputs) = (inserted(@imports, at, 0), inserted(@outputs, at, starting_output))
  Region(@title, names, purchases, imports, outputs, has_households)
}

fn inserted<T: Copy>(items: [T], at: Size, take item: T) -> List<T> {
  items[..at] + [item] + items[at..]
}

// Where the industry that's now at `at` was before `removed` was taken out.
spec fn former(at: Int, removed: Int) -> Int {
  if at < removed { at } else { at + 1 }
}

// Its customers still need what it sold them, so they import that instead.
pub fn Region.remove_industry(edit self, industry: Size) {
  require industry < @size()
  claim if succeeds { @size() == (old self).size() - 1 } else { self == old self }
  spec before = old self
  claim fails
    == (before.size() == 1 or any buyer in 0..before.sectors() {
      buyer != industry
        and before.imports[buyer].units + before.purchases[industry][buyer].units >= trillion
    })

  claim if succeeds {
    @title == before.title
      and @has_households == before.has_households
      and @names == before.names.without(industry)
      and @outputs == before.outputs.without(industry)
  }

  claim if succeeds {
    every seller in 0..@sectors() {
      @purchases[seller] == before.purchases[former(seller, industry)].without(industry)
    }
  }

  claim if succeeds {
    every buyer in 0..@sectors() {
      was_at = former(buyer, industry)
      @imports[buyer] == before.imports[was_at] + before.purchases[industry][was_at]
    }
  }

  // No money appears or vanishes: each buyer that's left spends as much as before.
  claim if succeeds {
    every buyer in 0..@sectors() {
      @column_total(buyer) == before.column_total(former(buyer, industry))
    }
  }

  if @size() == 1 { fail Refusal.last_industry }
  var imports = List<Amount>()
  for buyer, sold in @purchases[industry] {
    invariant imports.size == if buyer <= industry { buyer } else { buyer - 1 }
    invariant every i in 0..imports.size {
      imports[i] == @imports[former(i, industry)] + @purchases[industry][former(i, industry)]
    }

    if buyer != industry { imports.push(checked(@imports[buyer] + sold)) }
  }

  self = Region(
    @title,
    without(@names, industry),
    without(@purchases, industry).map(row => without(row, industry)),
    imports,
    without(@outputs, industry),
    @has_households,
  )
}

pub fn without<T: Copy>(items: [T], at: Size) -> List<T> {
  var kept = copy items
  _ = kept.remove(at)
  kept
}

pub fn Region.rename(edit self, industry: Size, take name: Text) {
  require industry < @size()
  claim self == Region { ..old self, names: (old @names).with_item_at(industry, name) }

  @names[industry] = name
}
