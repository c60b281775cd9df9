// Inverts the table, or finds why it can't be done. Nothing here is proved: src/verdict.stet checks
// each answer before anyone relies on it.
//
// The matrix is diag(outputs) - purchases, which is Leontief's I - A with each column multiplied by
// its industry's output, and so has whole entries. By the Hawkins-Simon condition, the rounds die
// away just when all of its leading minors are positive. Bareiss's elimination has those minors as
// its pivots, and all of its divisions are exact.
import big { Integer }
import ./economy { Economy, divide_exactly }

pub type Outcome =
  // Leontief's inverse is `rows` over `divisor`.
  | inverted(rows: List<List<Integer>>, divisor: Integer)
  // Making this mix of goods uses up at least as much of each of them.
  | stuck(mix: List<Integer>)

pub fn invert(economy: Economy) -> Outcome {
  var rows = starting_rows(economy), minor = Integer.from_int(1)
  for at in 0..economy.size() {
    if rows[at][at].sign() <= 0 { return :stuck(stuck_mix(economy, rows, at, minor)) }
    minor = eliminate(edit rows, at, minor)
  }

  for i, output in economy.outputs {
    for edit entry in rows[i] { entry = entry.mul_int(output.units) }
  }

  :inverted(rows, minor)
}

fn starting_rows(economy: Economy) -> List<List<Integer>> {
  List.filled_by(economy.size(), seller => List.filled_by(economy.size(), buyer => {
    made = if seller == buyer { economy.outputs[buyer].units } else { 0 }
    Integer.from_int(made - economy.purchases[seller][buyer].units)
  }))
}

// One step of Gauss-Jordan elimination, which returns its pivot. The column that it clears is
// reused for the same column of the inverse.
fn eliminate(edit rows: List<List<Integer>>, at: Size, last_pivot: Integer) -> Integer {
  pivot_row = copy rows[at]
  pivot = pivot_row[at]
  rows.parallel_each((i, edit row) => {
    if i == at {
      row[at] = last_pivot
      return
    }

    factor = copy row[at]
    for j in 0..row.size {
      row[j] = if j == at {
        factor.neg()
      } else {
        divide_exactly(row[j].mul(pivot).sub(factor.mul(pivot_row[j])), last_pivot)
      }
    }
  })

  pivot
}

// The industries before `at` are productive among themselves, and column `at` now says what they
// must make to supply industry `at`. Its pivot says that they use up all that it makes in doing so.
fn stuck_mix(economy: Economy, rows: [List<Integer>], at: Size, minor: Integer) -> List<Integer> {
  in_loop = supplied_by(economy, at)
  List.filled_by(economy.size(), i => {
    // An industry that only sells to the loop isn't a cause of it.
    if not in_loop.has(i) { return Integer.from_int(0) }
    (if i == at { minor } else { rows[i][at].neg() }).mul_int(economy.outputs[i].units)
  })
}

// Industry `last`, and those before it that buy from it, directly or through each other.
fn supplied_by(economy: Economy, last: Size) -> Set<Int> {
  var found = Set<Int>.of([last]), waiting: List<Int> = [last]
  while waiting.pop() is some(seller) {
    for buyer in 0..last {
      if economy.purchases[seller][buyer] > 0 and not found.has(buyer) {
        found.add(buyer)
        waiting.push(buyer)
      }
    }
  }

  found
}
