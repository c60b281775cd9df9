// Generated economies for the tests. The numbers are small, so that many tables have industries
// that don't trade with each other, and many fall exactly on the edge of dying away.
import ./economy { Amount, Economy, Output }
import ./region { Region }

pub type Purchase = Int where 0 <= it <= 4
pub type Made = Int where 1 <= it <= 12
pub type Dollars = Int where -1000 <= it <= 1000
pub type Count = Int where 1 <= it <= 5

pub data MadeUp {
  size: Count,
  purchases: [[Purchase; 5]; 5],
  outputs: [Made; 5],
  dollars: [Dollars; 5],
}

pub fn MadeUp.economy(self) -> Economy {
  Economy(
    List.filled_by(
      @size,
      i => List.filled_by(@size, j => Amount.units(@purchases[i][j] * 1_000_000)),
    ),
    List.filled_by(@size, j => Output.units(@outputs[j] * 1_000_000)),
  )
}

// Each industry imports 1, so they spend different shares of their outputs on that.
pub fn MadeUp.region(self, names: [Text]) -> Region {
  economy = @economy()
  Region(
    "Made up",
    names[..@size],
    economy.purchases,
    List<Amount>.filled(@size, 1),
    economy.outputs,
  )
}

// The same table, with its last industry as the households. It needs at least two.
pub fn with_last_as_households(table: Region) -> Region {
  names = table.names[..table.size() - 1]
  Region(table.title, names, table.purchases, table.imports, table.outputs, has_households: true)
}

pub fn MadeUp.demand(self) -> List<Int> { List.filled_by(@size, i => Int(@dollars[i])) }

// The next round, worked out in floats and with none of the program's code.
pub fn MadeUp.plain_round(self, made: [F64]) -> List<F64> {
  List.filled_by(@size, seller => {
    var sum = 0.0
    for buyer in 0..@size {
      sum += F64(@purchases[seller][buyer]) / F64(@outputs[buyer]) * made[buyer]
    }

    sum
  })
}

// Each industry makes 1, and neither buys nor sells anything.
pub fn idle_region(names: [Text]) -> Region {
  zeros = List<Amount>.filled(names.size, 0)
  Region("Idle", names, List.filled(names.size, zeros), zeros, List<Output>.filled(names.size, 1))
}
