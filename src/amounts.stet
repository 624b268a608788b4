// Amounts of money, which are counted in cents.
import decimal
import ./facts { Value }

const max_whole_digits = 15

// Returns none if the value isn't an amount.
pub fn cents_in(value: Value) -> Int? {
  claim (result is not none) == is_an_amount(value)
  claim if result is some(cents) { cents == exact_cents(value) }

  :text(text) = value else return none
  if not is_amount(text) { return none }
  decimal.read(text, 2) else panic("an amount's cents fit in an Int")
}

// A sum may be too large for an Int.
pub fn written(cents: i128) -> Text {
  claim result == fixed_point_text(cents, 2)

  decimal.text(cents, 2)
}

fn is_amount(text: [u8]) -> Bool {
  (whole, fraction) = (text.strip_prefix("-") else text).cut('.')
  are_digits(whole, max_whole_digits) and are_digits(fraction else "0", 2)
}

fn are_digits(text: [u8], most: Int) -> Bool {
  1 <= text.size <= most and text.all(c => c.is_digit())
}

// An optional minus, one to 15 digits, and optionally a point and one or two digits.
pub spec fn is_an_amount(value: Value) -> Bool {
  opaque
  :text(text) = value else return false
  start = if text.get(0) == '-' { 1 } else { 0 }
  point = text.find('.') else text.size
  1 <= point - start <= 15
    and (point == text.size or 1 <= text.size - point - 1 <= 2)
    and every at in start..text.size { at == point or '0' <= text[at] <= '9' }
}

pub spec fn exact_cents(value: Value) -> Int {
  opaque
  if value is :text(text) { decimal.read(text, 2) else 0 } else { 0 }
}
