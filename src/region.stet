// A region's input-output table, as the user reads and edits it.
import big { Integer }
import ./amounts { trillion }
import ./economy { Amount, Economy, Money, Output }
import ./fraction { Fraction }
import ./lists { inserted, without }
import ./names { households_name, imports_name, is_same_name, wages_name }

part region_edits

// The output of a new industry, and the income of households that have no column yet.
pub const starting_output: Output = 100

// `purchases[seller][buyer]` is bought inside the region, and `imports[buyer]` outside it, in order
// to make `outputs[buyer]`. Those lists cover the sectors: the industries in `names`, and after
// them any households, whose row is wages and whose output is their income.
pub type Region {
  pub readonly title: Text,
  pub readonly names: List<Text>,
  pub readonly purchases: List<List<Amount>>,
  pub readonly imports: List<Amount>,
  pub readonly outputs: List<Output>,
  pub readonly has_households: Bool,
}
  claim @names.size > 0 and @outputs.size == @names.size + (if @has_households { 1 } else { 0 })
  claim @imports.size == @outputs.size
  claim @purchases.size == @outputs.size and every row in @purchases { row.size == @outputs.size }

pub fn Region.new(
  take title: Text,
  take names: List<Text>,
  take purchases: List<List<Amount>>,
  take imports: List<Amount>,
  take outputs: List<Output>,
  has_households: Bool = false,
) -> Region {
  require names.size > 0, outputs.size == names.size + (if has_households { 1 } else { 0 })
  require imports.size == outputs.size
  require purchases.size == outputs.size, purchases.all(row => row.size == outputs.size)

  Region { title, names, purchases, imports, outputs, has_households }
}

// The number of industries.
pub fn Region.size(self) -> Size { @names.size }

pub fn Region.sectors(self) -> Size { @outputs.size }

// The table's rows come in this order. All but total output are sellers.
pub type RowKind = industry | wages | imports | output

pub fn Region.wages_row(self) -> Size { @size() }

pub fn Region.imports_row(self) -> Size { @sectors() }

pub fn Region.output_row(self) -> Size { @sectors() + 1 }

pub fn Region.kind_of(self, row: Size) -> RowKind {
  if row < @size() { return :industry }
  if row < @imports_row() { return :wages }
  if row == @imports_row() { :imports } else { :output }
}

// Other claims rely on `kind_of`, as the code does, so this ties it to the table's own lists.
pub proof fn kinds_follow_the_lists(table: Region, row: Size) {
  claim (table.kind_of(row) == :industry) == (row < table.names.size)
  claim (table.kind_of(row) == :wages) == (table.has_households and row == table.names.size)
  claim (table.kind_of(row) == :imports) == (row == table.purchases.size)
}

pub fn Region.is_households(self, buyer: Size) -> Bool { @kind_of(buyer) == :wages }

// Wages and imports are payments, and not local production.
pub fn Region.is_payment(self, row: Size) -> Bool { @kind_of(row) is :wages | :imports }

pub fn Region.payment_rows(self) -> List<Size> {
  if @has_households { [@wages_row(), @imports_row()] } else { [@imports_row()] }
}

pub fn Region.buyer_names(self) -> List<Text> {
  if @has_households { @names + [households_name] } else { @names }
}

// Each seller has a row of the table, and a bar.
pub fn Region.seller_names(self) -> List<Text> {
  if @has_households { @names + [wages_name, imports_name] } else { @names + [imports_name] }
}

pub fn Region.find(self, name: Str) -> Size? {
  claim if result is some(industry) { industry < @size() }

  @names.find_where(each => is_same_name(each, name))
}

// What the first `buyers` sectors buy from a seller.
pub fn Region.row(self, seller: Size, buyers: Size) -> [Amount] {
  require seller <= @imports_row(), buyers <= @sectors()

  if @kind_of(seller) == :imports { @imports[..buyers] } else { @purchases[seller][..buyers] }
}

// The economy is the table's industries, and perhaps its households, just as they're written.
pub spec fn Region.starts_with(self, economy: Economy) -> Bool {
  size = economy.outputs.size
  economy.industries == @names.size
    and size <= @outputs.size
    and economy.outputs == @outputs[..size]
    and every seller in 0..size { economy.purchases[seller] == @purchases[seller][..size] }
}

pub fn Region.economy(self, is_spending: Bool = false) -> Economy {
  require @has_households or not is_spending
  claim @starts_with(result)
  claim result.outputs.size == if is_spending { @outputs.size } else { @names.size }

  size = if is_spending { @sectors() } else { @size() }
  Economy(@purchases[..size].map(row => copy row[..size]), @outputs[..size], is_spending)
}

// No amount of imports makes any difference to the economy that the rounds go through.
pub proof fn imports_never_return(a: Region, b: Region, is_spending: Bool) {
  require a.has_households or not is_spending
  require a.purchases == b.purchases, a.outputs == b.outputs, a.has_households == b.has_households
  claim if a.economy(is_spending) returns first and b.economy(is_spending) returns second {
    first == second
  }
}

// All that `buyer` pays for local goods, wages and imports, in millionths.
spec fn Region.column_total(self, buyer: Int) -> Int {
  if not 0 <= buyer < @imports.size { return 0 }
  @purchases.sum(row => units_at(row, buyer)) + @imports[buyer].units
}

spec fn units_at(row: [Amount], buyer: Int) -> Int {
  if 0 <= buyer < row.size { row[buyer].units } else { 0 }
}

// What's left of `buyer`'s output after all that its column pays. It's negative for a loss.
pub fn Region.left_over(self, buyer: Size) -> Fraction {
  require buyer < @sectors()
  claim result.top.value() == @outputs[buyer].units - @column_total(buyer)
  claim result.bottom.value() == 1_000_000

  var left = Integer.from_int(@outputs[buyer].units - @imports[buyer].units)
  for row in @purchases { left = left.sub_int(row[buyer].units) }
  Fraction(left, Integer.from_int(Money(1).units))
}

// An entry of the table.
pub data Cell { row: Size, buyer: Size }

pub fn Region.amount(self, cell: Cell) -> Amount {
  match @kind_of(cell.row) {
    :industry | :wages => @purchases[cell.row][cell.buyer]
    :imports => @imports[cell.buyer]
    :output => @outputs[cell.buyer]
  }
}
