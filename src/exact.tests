// Compares fractions for the tests. The program never needs to.
import ./fraction { Fraction }

pub fn are_equal(a: Fraction, b: Fraction) -> Bool { a.top.mul(b.bottom) == b.top.mul(a.bottom) }
