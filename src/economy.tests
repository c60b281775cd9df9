import ./exact { are_equal }
import ./fraction { Fraction }

test "each buyer orders its share of what it makes" {
  economy = Economy([[0, 10], [1.5, 20]], [3, 70])
  orders = economy.orders([Integer.from_int(100), Integer.from_int(-10)])
  expect are_equal(Fraction(orders[0], economy.scale), Fraction.of_ints(-10, 7))
  expect are_equal(Fraction(orders[1], economy.scale), Fraction.of_ints(350 - 20, 7))
}

test "the scale is the least that makes every share whole" {
  expect Economy([[0, 0], [0, 0]], [4, 6]).scale == Integer.from_int(12_000_000)
}
