// Amounts of money, which are counted in cents.
import decimal
import ./facts { Value }

const max_whole_digits = 15

// Returns none if the value isn't an amount.
pub fn cents_in(value: Value) -> Int? {
  :text(text) = value else return none
  if not is_amount(text) { return none }
  decimal.read(text, 2) else panic("an amount's cents fit in an Int")
}

// A sum may be too large for an Int.
pub fn written(cents: i128) -> Text { decimal.text(cents, 2) }

fn is_amount(text: [u8]) -> Bool {
  (whole, fraction) = (text.strip_prefix("-") else text).cut('.')
  are_digits(whole, max_whole_digits) and are_digits(fraction else "0", 2)
}

fn are_digits(text: [u8], most: Int) -> Bool {
  1 <= text.size <= most and text.all(c => c.is_digit())
}
