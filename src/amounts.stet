// Reads and writes a table's amounts, which are the same in a file and on the Table page.
import unicode
import ./economy { Amount, Money }

// The least amount that's too large, in millionths.
pub const trillion = 1_000_000_000_000_000_000

pub const amount_rule = "a number from 0 to under a trillion, with at most 6 decimal places"

pub table BadAmount | wanted: Str {
  not_amount        | amount_rule
  stray_comma       | "a number with commas for thousands and a point for decimals, as in 1,250.50"
}

pub fn read_amount(text: Str) -> Amount {
  // A plain number is read as just that number, or refused for being out of range.
  claim if Money.read(text) is some(plain) {
    if 0 <= plain.units < trillion { succeeds and result == plain } else { fails }
  }

  money = Money.read(text) else read_as_printed(text)
  Amount.of(money) else fail BadAmount.not_amount
}

// Reads money as a textbook or a spreadsheet prints it, such as "$1,250.50" or a dash.
fn read_as_printed(text: Str) -> Money {
  number = unicode.trim(text.trim_prefix("$"))
  if number is "-" | "–" | "—" { return 0 }
  money = Money.read(number.replace(",", "")) else fail BadAmount.not_amount

  // Zero is zero whatever its commas mean, and a negative amount is refused for being negative.
  if money > 0 and not has_proper_commas(number) { fail BadAmount.stray_comma }
  money
}

const digits_and_commas = ascii_set("0123456789,")

// Whether any commas only separate groups of digits before the point, as in "1,250.50" or
// "12,50,000". Dropping another, as from "1,5" or "1,,000", would give a number that nobody wrote.
fn has_proper_commas(number: Str) -> Bool {
  unsigned = number.trim_prefix("+")
  end = unsigned.bytes.skip(0, digits_and_commas)
  if unsigned[end..].has(',') { return false }
  groups = unsigned[..end].split(',').list()
  if groups.size == 1 { return true }

  (first, last) = (groups[0], groups.size - 1)
  1 <= first.size <= 3
    and not first.starts_with("0")
    and groups[1..last].all(group => 2 <= group.size <= 3)
    and groups[last].size == 3
}

pub fn amount_text(amount: Amount) -> Text { amount.text().without_trailing_zeros() }
