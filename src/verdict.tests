import ./economy { Amount, Output }
import ./made_up { MadeUp }

fn multipliers(purchases: List<List<Amount>>, outputs: List<Output>) -> List<Text>? {
  :dies_away(solution) = judge(Economy(purchases, outputs)).verdict else return none
  solution.multipliers.map(multiplier => multiplier.text(30))
}

fn loop_members(purchases: List<List<Amount>>, outputs: List<Output>) -> List<Bool>? {
  :endless(mix) = judge(Economy(purchases, outputs)).verdict else return none
  mix.map(made => not made.is_zero())
}

// The two-sector example of Miller and Blair's "Input-Output Analysis", chapter 2.
test "a textbook table has the textbook's multipliers" {
  expect multipliers([[150, 500], [200, 100]], [1000, 2000]) == ["1.52", "1.45"]
}

test "an industry that buys nothing locally has a multiplier of 1" {
  expect multipliers([[0]], [5]) == ["1.00"]
}

test "a table exactly on the edge never dies away, though its shares aren't exact decimals" {
  expect loop_members([[1, 1, 1], [1, 1, 1], [1, 1, 1]], [3, 3, 3]) == [true, true, true]
  expect loop_members([[7]], [7]) == [true]
}

test "a table just inside the edge dies away" {
  expect multipliers([[999_999_999_999.999998]], [999_999_999_999.999999])
    == ["999999999999999999.00"]
}

test "an industry can spend more than it makes, and the rounds still die away" {
  expect multipliers([[0, 0], [300, 50]], [100, 100]) == ["7.00", "2.00"]
}

test "a table whose equations have a solution may still never die away" {
  expect loop_members([[0, 2], [2, 0]], [1, 1]) == [true, true]
  expect loop_members([[2, 0], [0, 2]], [1, 1]) == [true, false]  // Its determinant is positive.
}

test "the loop leaves out industries that only sell to it or buy from it" {
  purchases: List<List<Amount>> = [[0, 0, 1, 1], [0, 0, 0, 0], [0, 1, 0, 5], [0, 0, 5, 0]]
  expect loop_members(purchases, [5, 5, 5, 5]) == [false, false, true, true]
}

test "the verdict and the multipliers agree with running many rounds" (table: MadeUp) {
  var made = List.filled(table.size, 1.0), so_far = 0.0
  for _ in 0..200 {
    for dollars in made { so_far += dollars }
    made = table.plain_round(made)
  }

  largest = made.max_by(dollars => dollars) else panic("there's an industry")
  match judge(table.economy()).verdict {
    :endless(_) => expect largest > 0.999_999
    :dies_away(solution) => {
      var total = 0.0
      for each_one in solution.multipliers {
        total += each_one.top.divide_to_float(each_one.bottom) else panic("it's finite")
      }

      // What's left is the last round's knock-on, which is at most `largest` times the total.
      expect so_far - 1e-6 <= total <= so_far + largest * total + 1e-6
    }
  }
}
