// Exact fractions, and their rounding for display, which is the only rounding in the program.
import big { Integer }

// It isn't kept in lowest terms, so `==` can be false for two that have the same value.
pub type Fraction { pub readonly top: Integer, pub readonly bottom: Integer }
  claim @bottom.value() > 0

pub fn Fraction.new(take top: Integer, take bottom: Integer) -> Fraction {
  require bottom.sign() > 0
  claim result.top == top and result.bottom == bottom

  Fraction { top, bottom }
}

pub fn Fraction.of_ints(top: Int, bottom: Int = 1) -> Fraction {
  require bottom > 0

  Fraction(Integer.from_int(top), Integer.from_int(bottom))
}

pub fn Fraction.sign(self) -> Int { @top.sign() }

pub fn Fraction.times(self, factor: Int) -> Fraction { Fraction(@top.mul_int(factor), @bottom) }

pub fn Fraction.plus(self, other: Fraction) -> Fraction {
  if @bottom == other.bottom { return Fraction(@top.add(other.top), copy @bottom) }
  Fraction(@top.mul(other.bottom).add(other.top.mul(@bottom)), @bottom.mul(other.bottom))
}

pub fn Fraction.minus(self, other: Fraction) -> Fraction {
  claim is_difference(result, self, other)

  Fraction(@top.mul(other.bottom).sub(other.top.mul(@bottom)), @bottom.mul(other.bottom))
}

pub spec fn is_difference(gap: Fraction, a: Fraction, b: Fraction) -> Bool {
  gap.top.value() == a.top.value() * b.bottom.value() - b.top.value() * a.bottom.value()
    and gap.bottom.value() == a.bottom.value() * b.bottom.value()
}

// Whether `cents` is the nearest whole number of hundredths to `top / bottom`. A half goes away
// from zero, so that a fall in demand shows the same digits as a rise.
pub spec fn is_nearest(cents: Int, top: Int, bottom: Int) -> Bool {
  error = 2 * (cents * bottom - 100 * top)
  if top < 0 { -bottom <= error < bottom } else { -bottom < error <= bottom }
}

pub proof fn scaling_keeps_cents(cents: Int, top: Int, bottom: Int, factor: Int) {
  require is_nearest(cents, top, bottom), factor > 0
  claim is_nearest(cents, factor * top, bottom * factor)
}

pub fn nearest_cents(top: Integer, bottom: Integer) -> Integer {
  require bottom.sign() > 0
  claim is_nearest(result.value(), top.value(), bottom.value())

  top.mul_int(100).div_rounded(bottom, :half_up) else panic("the bottom isn't zero")
}

pub fn Fraction.cents(self) -> Integer {
  claim is_nearest(result.value(), @top.value(), @bottom.value())

  nearest_cents(@top, @bottom)
}

pub fn Fraction.text(self, width: Int, shows_plus: Bool = false) -> Text {
  cents_text(@cents(), width, shows_plus)
}

// A figure that needs more than `width` characters is written as 1.23e45, since rounds that never
// die away can outgrow any column.
pub fn cents_text(cents: Integer, width: Int, shows_plus: Bool = false) -> Text {
  sign = if cents.negative { "-" } else if shows_plus and not cents.is_zero() { "+" } else { "" }
  digits = cents.magnitude.decimal().pad_start(3, '0')
  point = digits.size - 2
  plain = "{sign}{digits[..point]}.{digits[point..]}"
  if plain.size <= width or point < 4 { plain } else { sign + scientific(digits[..point]) }
}

fn scientific(digits: Str) -> Text {
  leading = digits[..4].to_int() else panic("they're all digits")
  rounded = "{(leading + 5) / 10}"
  exponent = digits.size - 1 + (rounded.size - 3)  // 9,995 rounds up to one more digit.
  "{rounded[..1]}.{rounded[1..3]}e{exponent}"
}
