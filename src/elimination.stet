// Inverts the table, or finds why it can't be done. Nothing here is proved: src/verdict.stet checks
// each answer before anyone relies on it.
//
// The matrix is Leontief's I - A, with each column multiplied by the least number that makes its
// entries whole. By the Hawkins-Simon condition, the rounds die away just when all of its leading
// minors are positive. Bareiss's elimination has those minors as its pivots, and all of its
// divisions are exact.
import big { Integer }
import ./economy { Economy, divide_exactly }

pub type Outcome =
  // Leontief's inverse is `rows` over `divisor`.
  | inverted(rows: List<List<Integer>>, divisor: Integer)
  // Making this mix of goods uses up at least as much of each of them.
  | stuck(mix: List<Integer>)

pub fn invert(economy: Economy) -> Outcome {
  size = economy.size()
  columns = List.filled_by(size, buyer => whole_column(economy, buyer))
  var rows = List.filled_by(size, i => columns.map(column => Integer.from_int(column.entries[i])))
  var minor = Integer.from_int(1)
  for at in 0..size {
    if rows[at][at].sign() <= 0 { return :stuck(stuck_mix(economy, columns, rows, at, minor)) }
    minor = eliminate(edit rows, at, minor)
  }

  for i, column in columns {
    for edit entry in rows[i] { entry = entry.mul_int(column.factor) }
  }

  :inverted(rows, minor)
}

// A column of I - A, times `factor`.
data Column { entries: List<Int>, factor: Int }

// The minors' lengths add up from the entries', so it pays to keep those small.
fn whole_column(economy: Economy, buyer: Size) -> Column {
  output = economy.outputs[buyer].units
  var shared = output
  for row in economy.purchases { shared = shared.gcd(row[buyer].units) }
  entries = List.filled_by(economy.size(), seller => {
    made = if seller == buyer { output } else { 0 }
    (made - economy.purchases[seller][buyer].units) / shared
  })

  Column { entries, factor: output / shared }
}

// One step of Gauss-Jordan elimination, which returns its pivot. The column that it clears is
// reused for the same column of the inverse.
fn eliminate(edit rows: List<List<Integer>>, at: Size, last_pivot: Integer) -> Integer {
  pivot_row = copy rows[at]
  pivot = pivot_row[at]
  rows.parallel_each((i, edit row) => {
    if i == at {
      row[at] = last_pivot
      return
    }

    factor = copy row[at]
    for j in 0..row.size {
      row[j] = if j == at {
        factor.neg()
      } else {
        divide_exactly(row[j].mul(pivot).sub(factor.mul(pivot_row[j])), last_pivot)
      }
    }
  })

  pivot
}

// The industries before `at` are productive among themselves, and column `at` now says what they
// must make to supply industry `at`. Its pivot says that they use up all that it makes in doing so.
fn stuck_mix(
  economy: Economy,
  columns: [Column],
  rows: [List<Integer>],
  at: Size,
  minor: Integer,
) -> List<Integer> {
  in_loop = supplied_by(economy, at)
  List.filled_by(economy.size(), i => {
    // An industry that only sells to the loop isn't a cause of it.
    if not in_loop.has(i) { return Integer.from_int(0) }
    (if i == at { minor } else { rows[i][at].neg() }).mul_int(columns[i].factor)
  })
}

// Industry `last`, and those before it that buy from it, directly or through each other.
fn supplied_by(economy: Economy, last: Size) -> Set<Int> {
  var found = Set<Int>.of([last]), waiting: List<Int> = [last]
  while waiting.pop() is some(seller) {
    for buyer in 0..last {
      if economy.purchases[seller][buyer] > 0 and not found.has(buyer) {
        found.add(buyer)
        waiting.push(buyer)
      }
    }
  }

  found
}
