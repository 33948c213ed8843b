// The kinds of number that the page asks for, and how one that she has typed is read.
import unicode
import ./cable { Minutes, max_boxes }
import ./span { Length, max_length }

pub table Quantity | noun: Str        | least: Int | most: Int {
  length           | "a whole number" | 1          | max_length
  minutes          | "whole minutes"  | 0          | 999
  box_count        | "a whole number" | 1          | max_boxes
}

fn Quantity.takes(self, number: Int) -> Bool { @least <= number <= @most }

// The range that a field gives is just the range that the job can hold.
claim every number: Int {
  Quantity.length.takes(number) == (Length.of(number) is not none)
    and Quantity.minutes.takes(number) == (Minutes.of(number) is not none)
}

pub fn Quantity.rule(self) -> Text { "Enter {@noun} from {@least} to {@most.with_commas()}." }

// The digits may be in any script. Commas may mark thousands, unless they're her decimal mark.
pub fn Quantity.read(self, typed: Str, has_decimal_comma: Bool) -> Int? {
  claim if result is some(number) { @takes(number) }

  var plain = ""
  for c in unicode.trim(typed).chars {
    if unicode.digit_value(c) is some(digit) { plain.add("{digit}") } else { plain.push_char(c) }
  }

  number = try plain.replace(",", "").to_int()
  is_grouped = (plain.strip_prefix("+") else plain) == number.with_commas()
  if plain.has(',') and (has_decimal_comma or not is_grouped) { return none }
  if @takes(number) { number } else { none }
}

test "a number reads back as it's written, just if it's in range" (
  quantity: Quantity,
  number: Int,
) {
  expected = if quantity.least <= number <= quantity.most { some(number) } else { none }
  expect quantity.read("{number}", has_decimal_comma: each(false, true)) == expected
  expect quantity.read(number.with_commas(), has_decimal_comma: false) == expected
}

expect ["0,100", "01,000", ",100", "1,000,", "1,0000", "12.0", "1e3", "1 000"].all(
  it => Quantity.length.read(it, has_decimal_comma: false) is none
)
