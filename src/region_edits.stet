// The edits that a table allows, each with a claim that it changes just what it should.
part of region

pub table Refusal | message: Str {
  too_large       | "An amount must be under a trillion."
  no_output       | "Total output must be above 0."
  last_industry   | "A region needs at least one industry."
}

// The table is as it was `before`, apart from its amounts in these two cells.
spec fn Region.differs_only_at(self, before: Region, first: Cell, second: Cell) -> Bool {
  size = @outputs.size
  has_same_sectors = @names == before.names and @has_households == before.has_households
  @title == before.title and has_same_sectors and every buyer in 0..size {
    (every seller in 0..size {
      first.is_at(seller, buyer)
        or second.is_at(seller, buyer)
        or @purchases[seller][buyer] == before.purchases[seller][buyer]
    })
      and (first.is_at(size, buyer)
        or second.is_at(size, buyer)
        or @imports[buyer] == before.imports[buyer])
      and (first.is_at(size + 1, buyer)
        or second.is_at(size + 1, buyer)
        or @outputs[buyer] == before.outputs[buyer])
  }
}

spec fn Cell.is_at(self, row: Int, buyer: Int) -> Bool { @row == row and @buyer == buyer }

pub fn Region.set(edit self, cell: Cell, amount: Amount) {
  require cell.row <= @output_row(), cell.buyer < @sectors()
  claim @names == old @names and @has_households == old @has_households
  claim fails == (cell.row == @output_row() and amount == 0)
  claim if succeeds { @amount(cell) == amount } else { self == old self }
  claim @differs_only_at(old self, cell, cell)
  claim if cell.row == @imports_row() { @purchases == old @purchases and @outputs == old @outputs }

  match @kind_of(cell.row) {
    :industry | :wages => @purchases[cell.row][cell.buyer] = amount
    :imports => @imports[cell.buyer] = amount
    :output => @outputs[cell.buyer] = Output.of(amount) else fail Refusal.no_output
  }
}

// How far one key press moves a purchase: a cent for each dollar that its buyer makes.
pub fn Region.step(self, buyer: Size) -> Money { Money.units(max(@outputs[buyer].units / 100, 1)) }

// Moves a purchase a step up or down, stopping at 0.
pub fn Region.nudge(edit self, cell: Cell, is_up: Bool) {
  require cell.row <= @imports_row(), cell.buyer < @sectors()
  spec was = (old self).amount(cell).units
  spec one_step = (old self).step(cell.buyer).units
  spec wanted = if is_up { was + one_step } else { max(was - one_step, 0) }
  claim fails == (wanted >= trillion)
  claim if succeeds { @amount(cell).units == wanted } else { self == old self }
  claim @differs_only_at(old self, cell, cell)

  (amount, step) = (@amount(cell), @step(cell.buyer))
  @set(cell, checked(if is_up { amount + step } else { amount - min(amount, step) }))
}

// Has the buyer import a step of what it bought from a local industry, or the other way around.
pub fn Region.change_source(edit self, cell: Cell, to_imports: Bool) {
  require @kind_of(cell.row) == :industry, cell.buyer < @sectors()

  spec was_local = (old @purchases)[cell.row][cell.buyer].units
  spec was_imported = (old @imports)[cell.buyer].units
  spec source = if to_imports { was_local } else { was_imported }
  spec destination = if to_imports { was_imported } else { was_local }
  spec amount = min(source, (old self).step(cell.buyer).units)
  claim fails == (destination + amount >= trillion)
  claim if fails {
    self == old self
  } else {
    @imports[cell.buyer].units == was_imported + (if to_imports { amount } else { -amount })
  }

  // The buyer spends as much as before.
  claim @purchases[cell.row][cell.buyer] + @imports[cell.buyer]
    == (old @purchases)[cell.row][cell.buyer] + (old @imports)[cell.buyer]
  claim @differs_only_at(old self, cell, Cell { row: @imports_row(), buyer: cell.buyer })

  (local, imported, step) =
    (@purchases[cell.row][cell.buyer], @imports[cell.buyer], @step(cell.buyer))
  moved = if to_imports { min(local, step) } else { -min(imported, step) }
  (new_local, new_imports) = (checked(local - moved), checked(imported + moved))
  @purchases[cell.row][cell.buyer] = new_local
  @imports[cell.buyer] = new_imports
}

fn checked(money: Money) -> Amount {
  require money >= 0

  Amount.of(money) else fail Refusal.too_large
}

pub fn Region.add_industry(edit self, take name: Text) {
  claim @size() == (old self).size() + 1
  claim @names == old @names + [name] and @has_households == old @has_households
  claim @adds_idle_sector_to(old self)

  self = @with_idle_sector(copy @names + [name], @has_households)
}

pub fn Region.add_households(edit self) {
  require not @has_households
  claim @names == old @names and @has_households
  claim @adds_idle_sector_to(old self)

  self = @with_idle_sector(copy @names, has_households: true)
}

// After the industries that were there `before` is a new sector. It makes 100, and neither buys nor
// sells anything yet.
spec fn Region.adds_idle_sector_to(self, before: Region) -> Bool {
  at = before.names.size
  @title == before.title
    and @imports == before.imports[..at] + [0] + before.imports[at..]
    and @outputs == before.outputs[..at] + [100] + before.outputs[at..]
    and (every amount in @purchases[at] { amount == 0 })
    and every seller, row in before.purchases {
      @purchases[if seller < at { seller } else { seller + 1 }] == row[..at] + [0] + row[at..]
    }
}

fn Region.with_idle_sector(self, take names: List<Text>, has_households: Bool) -> Region {
  claim result.names == names and result.has_households == has_households
  claim result.adds_idle_sector_to(self)

  at = @size()
  var purchases = @purchases.map(row => inserted(row, at, 0))
  purchases.insert(at, List<Amount>.filled(@sectors() + 1, 0))
  (imports, outputs) = (inserted(@imports, at, 0), inserted(@outputs, at, starting_output))
  Region(@title, names, purchases, imports, outputs, has_households)
}

// Where the industry that's now at `at` was before `removed` was taken out.
spec fn former(at: Int, removed: Int) -> Int {
  if at < removed { at } else { at + 1 }
}

// Its customers still need what it sold them, so they import that instead.
pub fn Region.remove_industry(edit self, industry: Size) {
  require industry < @size()
  claim if succeeds { @size() == (old self).size() - 1 } else { self == old self }
  spec before = old self
  claim fails
    == (before.size() == 1 or any buyer in 0..before.sectors() {
      buyer != industry
        and before.imports[buyer].units + before.purchases[industry][buyer].units >= trillion
    })

  claim if succeeds {
    @title == before.title
      and @has_households == before.has_households
      and @names == before.names.without(industry)
      and @outputs == before.outputs.without(industry)
  }

  claim if succeeds {
    every seller in 0..@sectors() {
      @purchases[seller] == before.purchases[former(seller, industry)].without(industry)
    }
  }

  claim if succeeds {
    every buyer in 0..@sectors() {
      was_at = former(buyer, industry)
      @imports[buyer] == before.imports[was_at] + before.purchases[industry][was_at]
    }
  }

  // No money appears or vanishes: each buyer that's left spends as much as before.
  claim if succeeds {
    every buyer in 0..@sectors() {
      @column_total(buyer) == before.column_total(former(buyer, industry))
    }
  }

  if @size() == 1 { fail Refusal.last_industry }
  var imports = List<Amount>()
  for buyer, sold in @purchases[industry] {
    invariant imports.size == if buyer <= industry { buyer } else { buyer - 1 }
    invariant every i in 0..imports.size {
      imports[i] == @imports[former(i, industry)] + @purchases[industry][former(i, industry)]
    }

    if buyer != industry { imports.push(checked(@imports[buyer] + sold)) }
  }

  self = Region(
    @title,
    without(@names, industry),
    without(@purchases, industry).map(row => without(row, industry)),
    imports,
    without(@outputs, industry),
    @has_households,
  )
}

pub fn Region.rename(edit self, industry: Size, take name: Text) {
  require industry < @size()
  claim self == Region { ..old self, names: (old @names).with_item_at(industry, name) }

  @names[industry] = name
}
