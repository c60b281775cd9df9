import ./exact { are_equal }

test "a figure is rounded to the nearest cent, the same way up and down" {
  expect Fraction.of_ints(2, 3).text(9) == "0.67"
  expect Fraction.of_ints(1, 200).text(9) == "0.01"
  expect Fraction.of_ints(-1, 200).text(9) == "-0.01"
  expect Fraction.of_ints(1234).text(9, shows_plus: true) == "+1234.00"
}

test "a figure that rounds to nothing has no sign" {
  expect Fraction.of_ints(each(-1, 0, 1), 201).text(9, shows_plus: true) == "0.00"
}

test "a figure that's too wide gets an exponent" {
  expect Fraction.of_ints(999_999).text(9) == "999999.00"
  expect Fraction.of_ints(-999_499).text(9) == "-9.99e5"
  expect Fraction.of_ints(9_995_000).text(9) == "1.00e7"
  expect Fraction(Integer.from_int(2).pow(1000), Integer.from_int(1)).text(9) == "1.07e301"
}

test "sums are exact" {
  third = Fraction.of_ints(1, 3)
  expect are_equal(third.plus(third).plus(third), Fraction.of_ints(1))
  expect are_equal(third.plus(Fraction.of_ints(-1, 2)), Fraction.of_ints(-1, 6))
  expect not are_equal(third, Fraction.of_ints(333_333, 1_000_000))
}
