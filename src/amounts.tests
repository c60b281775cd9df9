// Amounts in a file, where their commas may go, and amounts that are typed.
import ./player { Player, down, escape, right }
import ./region { Cell, Region }
import ./samples { Sample }
import ./table_file { BadTable, parse }
import ./tables { printed_text, problem, textbook_file }

fn with_cell(cell: Str) -> Text { "T,A\nA,\"{cell}\"\nTotal output,1" }

test "an amount is never rounded or guessed at" {
  cell = each("-1", "0.1234567", "1000000000000", "NaN", "5%", "1 000")
  expect problem("T,A\n\nA,\"{cell}\"\nTotal output,1")
    == "line 3: \"{cell}\", under \"A\", isn't {amount_rule}"
}

test "an amount may have a dollar sign and commas" {
  (printed, plain) = each(
    ("$5", "5"),
    ("$.5", "0.5"),
    ("1,700", "1700"),
    ("999,000", "999000"),
    ("$1,250.50", "1250.5"),
    (" $ 1,250.50 ", "1250.5"),
    ("+1,000e3", "1000000"),
    ("12,50,000", "1250000"),
    ("0,00", "0"),
    ("$999,999,999,999.999999", "999999999999.999999"),
  )

  expect parse(with_cell(printed)) == parse(with_cell(plain))
}

test "any amount is read exactly, with its commas" (amount: Amount, has_sign: Bool) {
  cell = (if has_sign { "$" } else { "" }) + printed_text(amount.units)
  expect parse(with_cell(cell)).purchases == [[amount]]
}

test "a dash is 0, alone or after the dollar sign" {
  expect parse(with_cell(each("", "$", "$ ") + each("-", "–", "—"))).purchases == [[0]]
}

test "a dollar sign, commas or a dash make no other cell an amount" {
  cell = each(
    "$",
    ",",
    "$,",
    "$$5",
    "5$",
    "-$5",
    "$-5",
    "-$",
    "--",
    "-,",
    "–5",
    "-1,000",
    "-1,5",
    "(25)",
    "n/a, none",
    "1,000,000,000,000",
    "$1,000.1234567",
  )

  expect problem(with_cell(cell)) == "line 2: \"{cell}\", under \"A\", isn't {amount_rule}"
}

fn with_own_purchase(cell: Str) -> Text { textbook_file.replace("Farms,150,", "Farms,\"{cell}\",") }

test "the largest amount opens" {
  var user = Player.of(parse(with_own_purchase("$999,999,999,999.999999")))
  expect user.press("").contains("The rounds never die away.")
}

test "a bad amount is refused with its line, and as it was written" {
  cell = each("1,000,000,000,000", "-$5", "$-5", "$", "--")
  message = "line 2: \"{cell}\", under \"Farms\", isn't {amount_rule}"
  expect parse(with_own_purchase(cell)) fails BadTable { message: refusal } and refusal == message
}

test "a dash is no total output" {
  expect parse(textbook_file.replace(`Total output,"1,000"`, "Total output,-")) fails BadTable {
    message: `the total output of "Farms" must be above 0`,
  }
}

test "a decimal comma is refused, and never dropped" {
  cell =
    each("1,5", "$12,50", ",250", "0,250", "1,2345", "1000,500", "1.250,500", "1,000,00", "1,5e3")
  expect problem(with_cell(cell))
    == "line 2: \"{cell}\", under \"A\", isn't a number with commas for thousands and a point for decimals, as in 1,250.50"
}

test "an amount with a decimal comma is refused, unless it's also how thousands are written" (
  whole: u16,
  part: u16,
) {
  is_like_thousands = 1 <= whole <= 999 and 100 <= part <= 999
  is_read = problem(with_cell("{whole},{part}")) == "no problem"
  expect is_read == (is_like_thousands or (whole == 0 and part == 0))
}

test "a stray comma is refused, and never dropped" {
  cell = each("1,5.0", "0,0,250", "1,,000", ",250.5", "1234,567.5", "1234,567,890", "1,0e,003")
  expect problem(with_cell(cell))
    == "line 2: \"{cell}\", under \"A\", isn't a number with commas for thousands and a point for decimals, as in 1,250.50"
}

// Every way to write these digits as a first group, and then groups of two or three. This model
// writes numbers out, where the program reads them.
fn leading_groups(digits: Str) -> List<Text> {
  var ways = List<Text>()
  if 1 <= digits.size <= 3 and not digits.starts_with("0") { ways.push(digits) }
  for width in [2, 3] { ways.append(ending_in_group(digits, width)) }
  ways
}

fn ending_in_group(digits: Str, width: Size) -> List<Text> {
  if digits.size <= width { return [] }
  at = digits.size - width
  leading_groups(digits[..at]).map(start => "{start},{digits[at..]}")
}

// Every way to put from one to `most` commas anywhere in `text`.
fn with_commas_anywhere(text: Str, most: Size) -> List<Text> {
  var ways = List<Text>()
  if most == 0 { return ways }
  for at in 0..=text.size {
    rests = [copy text[at..]] + with_commas_anywhere(text[at..], most - 1)
    ways.append(rests.map(rest => "{text[..at]},{rest}"))
  }

  ways
}

fn reading(text: Str) -> Text? {
  amount_text(read_amount(text) catch _ { return none })
}

test "an amount with commas is read just if that's a way to write it, or it's 0" {
  (sign, ending) = each(("", ""), ("$", ".250"), ("+", "."), ("", "e000"))
  digits = each("120456789012", "001234567890", "000000000000")
  for size in 0..=digits.size {
    plain = reading("{sign}{digits[..size]}{ending}")
    proper = ending_in_group(digits[..size], 3).map(whole => "{sign}{whole}{ending}")
    scattered = with_commas_anywhere("{digits[..size]}{ending}", 3).map(text => sign + text)
    misread = (proper + scattered).filter(text => {
      reading(text) != if proper.has(text) or plain == "0" { plain } else { none }
    })

    expect misread.first_items(3) == []
  }
}

test "an amount can be typed as a textbook prints it" {
  (keys, amount) = each(
    ("1,250.50", "1250.5"),
    ("$1,250.50", "1250.5"),
    ("$-", "0"),
    ("\r-", "0"),
    ("–", "0"),
    ("—", "0"),
  )

  var user = Player()
  _ = user.press("t{down}{keys}\r")
  expect user.line("Sawmills") == "Sawmills ▸{amount} 16 0 0 2 0 0" and user.app.dialog == :closed
}

test "a typed amount is refused as it is in a file" {
  (keys, message) = each(
    ("$", "Type a number from 0"),
    ("$-5", "Type a number from 0"),
    ("1,5", "Type a number with commas for thousands"),
    ("{down.repeat(8)}—", "Total output must be above 0."),
  )

  var user = Player()
  expect user.press("t{keys}\r").contains(message) and user.app.edited_tables().is_empty()
}

test "a bad amount stays in its box, and the table is left alone" {
  var user = Player()
  expect user.press("t1.2.3q\r").contains("Type a number from 0") and not user.session.has_quit()
  _ = user.press(escape)
  expect user.press("{down.repeat(8)}0\r").contains("Total output must be above 0.")
  expect user.app.current.region.value == Sample.cedar_valley.region()
}

test "a stray comma stays in the box with the reason, even if it's typed first" {
  typed = each(",5", "1,5.0", "0,0,250", "1,,000", ",250.5", "1234,567.5")
  var user = Player()
  screen = user.press("t{typed}\r")
  expect screen.contains(" {typed} ") and screen.contains("Type a number with commas for thousands")
  expect user.app.current.region.value == Sample.cedar_valley.region()
}

test "a purchase is typed with a comma" {
  var user = Player.of(parse(textbook_file))
  _ = user.press("t{right}1,250.50\rr")
  expect user.line("Farms").ends_with(" 139.20 1.69")
  expect user.line("Factories").ends_with(" 29.31 2.16")
  expect user.line("All local").ends_with(" 168.51")
}

test "a typed amount is read as it would be in a file, whichever key is first" {
  first = each("0", "1", "2", "3", "4", "5", "6", "7", "8", "9", ".", ",", "$", "–", "—")
  typed = first + each("", "5", "0", ",500", "1,5")
  var user = Player.of(Region("T", ["Mills"], [[7]], [0], [9]))
  _ = user.press("t{typed}\r")

  cell = amount_text(user.app.current.region.amount(Cell { row: 0, buyer: 0 }))
  match reading(typed) {
    some(amount) => expect cell == amount and user.app.dialog == :closed
    none => expect cell == "7" and user.app.typed == typed and not user.app.problem.is_empty()
  }
}
