// Where an amount's commas may go. The model writes numbers out, where the program reads them.
import ./player { Player }
import ./region { Cell, amount_text, read_amount }

// Every way to write these digits as a first group, and then groups of two or three.
fn leading_groups(digits: Str) -> List<Text> {
  var ways = List<Text>()
  if 1 <= digits.size <= 3 and not digits.starts_with("0") { ways.push(digits) }
  for width in [2, 3] { ways.append(ending_in_group(digits, width)) }
  ways
}

fn ending_in_group(digits: Str, width: Size) -> List<Text> {
  if digits.size <= width { return [] }
  at = digits.size - width
  leading_groups(digits[..at]).map(start => "{start},{digits[at..]}")
}

// Every way to put from one to `most` commas anywhere in `text`.
fn with_commas_anywhere(text: Str, most: Size) -> List<Text> {
  var ways = List<Text>()
  if most == 0 { return ways }
  for at in 0..=text.size {
    rests = [copy text[at..]] + with_commas_anywhere(text[at..], most - 1)
    ways.append(rests.map(rest => "{text[..at]},{rest}"))
  }

  ways
}

fn reading(text: Str) -> Text? {
  amount_text(read_amount(text) catch _ { return none })
}

test "an amount with commas is read just if that's a way to write it, or it's 0" {
  (sign, ending) = each(("", ""), ("$", ".250"), ("+", "."), ("", "e000"))
  digits = each("120456789012", "001234567890", "000000000000")
  for size in 0..=digits.size {
    plain = reading("{sign}{digits[..size]}{ending}")
    proper = ending_in_group(digits[..size], 3).map(whole => "{sign}{whole}{ending}")
    scattered = with_commas_anywhere("{digits[..size]}{ending}", 3).map(text => sign + text)
    misread = (proper + scattered).filter(text => {
      reading(text) != if proper.has(text) or plain == "0" { plain } else { none }
    })

    expect misread.first_items(3) == []
  }
}

test "a typed amount is read as it would be in a file, whichever key is first" {
  first = each("0", "1", "2", "3", "4", "5", "6", "7", "8", "9", ".", ",", "$", "–", "—")
  typed = first + each("", "5", "0", ",500", "1,5")
  var user = Player.of(region.Region("T", ["Mills"], [[7]], [0], [9]))
  _ = user.press("t{typed}\r")

  cell = amount_text(user.app.current.region.amount(Cell { row: 0, buyer: 0 }))
  match reading(typed) {
    some(amount) => expect cell == amount and user.app.dialog == :closed
    none => expect cell == "7" and user.app.typed == typed and not user.app.problem.is_empty()
  }
}
