fn amount(text: Str) -> Amount { Amount.read(text) else panic("that isn't the standard form") }

fn fitted(text: Str, places: Places) -> Text? {
  amount(text).with_places(places).map(it => it.text())
}

test "only zeros are added or dropped" {
  expect fitted("007.5", 2) == "7.50"
  expect fitted("1.2300", 2) == "1.23"
  expect fitted("-0.000", 0) == "0"
  expect fitted("1.2301", 2) is none
  expect fitted("-123456789012345678901234567890.12", 2) == "-123456789012345678901234567890.12"
}

test "only the standard form is read" {
  expect Amount.read(each("", "-", "1.", ".5", "+1", "--1", "1,000", "1.2.3", "1e3", " 1")) is none
}

test "a carry can add a digit, and zero has no sign" {
  expect amount("-999.995").rounded(2).text() == "-1000.00"
  expect amount("-0.004").rounded(2).text() == "0.00"
  expect amount("0.5").rounded(0).text() == "1"
}

fn in_units(units: Int, places: Int) -> Text {
  scale = Int(10).pow(places)
  sign = if units < 0 { "-" } else { "" }
  "{sign}{units.abs() / scale}.{(units.abs() % scale).zero_pad(places)}"
}

test "rounding agrees with arithmetic on integers" (units: i32) {
  cents = (Int(units).abs() + 50) / 100 * Int(units).sign()
  expect amount(in_units(units, 4)).rounded(2).text() == in_units(cents, 2)
}
