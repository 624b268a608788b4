test "an amount is read to the cent" {
  (text, cents) = each(
    ("100", 10_000),
    ("20.5", 2050),
    ("0.10", 10),
    ("007", 700),
    ("-0", 0),
    ("-0.05", -5),
    ("999999999999999.99", 99_999_999_999_999_999),
    ("-999999999999999.99", -99_999_999_999_999_999),
  )
  expect cents_in(:text(text)) == cents
}

test "nothing else is an amount" {
  misshapen: [Str] = ["", "-", "--5", "+5", "5-", ".5", "-.5", "5.", "5.-1", "1.2.3", "1e3", "0x10"]
  too_long: [Str] = ["1.234", "1.230", "1000000000000000", "0000000000000001"]
  foreign: [Str] = ["1 200,50", "1,5", "1_000", " 5", "5 ", "5\n", "5€", "−5", "٥", "５"]
  for text in misshapen + too_long + foreign { expect cents_in(:text(text)) is none }
  expect cents_in(:list(["5"])) is none
}

test "a sum is written with two decimals, however long it is" {
  expect written(0) == "0.00" and written(-5) == "-0.05" and written(125_050) == "1250.50"
  expect written(i128(99_999_999_999_999_999) * -1000) == "-999999999999999990.00"
}

type Whole = Int where 0 <= it <= 999_999_999_999_999
type Hundredths = Int where 0 <= it <= 99

test "any amount is read exactly, and written back" (whole: Whole, hundredths: Hundredths) {
  text = "{whole}.{hundredths.zero_pad(2)}"
  cents = whole * 100 + hundredths
  expect cents_in(:text(text)) == cents and cents_in(:text("-{text}")) == -cents
  expect written(cents) == text and written(-cents) == if cents == 0 { text } else { "-{text}" }
}
