import /src/candidate { sole_value }
import /src/value { CurrencySign, CurrencySigns }

// Lists the readings of a text for a field of dollars and cents. An unconfirmed one ends with ?,
// and an amount that has too many places with !.
fn read(text: Str) -> Text { read_in(["$", "USD", "Rs"], text) }

fn read_in(currency: CurrencySigns, text: Str) -> Text {
  read_as(AmountType { places: 2, currency }, text)
}

fn read_as(amount_type: AmountType, text: Str) -> Text {
  found = candidates(text, amount_type)
  if sole_value(found) is some(:amount(amount)) { return amount.text() }
  found
    .map(candidate => match candidate.meaning {
      :exact(:amount(amount)) => amount.text()
      :unconfirmed(:amount(amount)) => "{amount.text()}?"
      :too_precise(amount, _) => "{amount.text()}!"
      else => panic("that isn't an amount")
    })
    .join(" or ")
}

test "an amount with one reading" {
  expect read(each("1234.5", "1,234.50", "1.234,5", "1 234,50", "1'234.500", " $1,234.50 usd\n"))
    == "1234.50"
  expect read(each("-$5", "$-5", "−5", "USD -5", "-005")) == "-5.00"
  expect read(each(".5", "$.50", "+0,5", "0,500")) == "0.50"
  expect read("1,234,567") == "1234567.00"
  expect read("98765432109876543210987654321.01") == "98765432109876543210987654321.01"
}

test "a mark before three digits has two readings" {
  expect read("1,250") == "1250.00 or 1.25"
  expect read("1.000") == "1.00 or 1000.00"
  expect read("1.234") == "1.234! or 1234.00"
}

test "zeros in front don't rule out a mark for thousands" {
  expect read("001,250") == "1250.00 or 1.25"
  expect read("000.500") == "0.50 or 500.00"
  expect read("000,000") == "0.00"
}

test "a mark before three digits has two readings, however many come before it" {
  expect read("$1500,000") == "1500000.00 or 1500.00"
  expect read("1234.567") == "1234.567! or 1234567.00"
  expect read("(1500,000)") == "-1500000.00? or -1500.00?"
  expect read_as(AmountType { places: 3 }, "1234.500") == "1234.500 or 1234500.000"
  expect read_as(AmountType { places: 3 }, "-12345.678") == "-12345.678 or -12345678.000"
}

test "any other number has its thousands in groups of three, or has none" {
  expect read(each("0,500", ",500")) == "0.50"
  expect read("0000,000") == "0.00"
  expect read(each("1500,00", "1 500,000", "1,500.000")) == "1500.00"
  expect read("1500,0000") == "1500.00?"
  expect read(each("1500,000.50", "1500,000.000", "1500,000,000", "1500 000", "1500'000")) == ""
}

test "a comma before four or more digits needs a person, unless it can only begin a fraction" {
  amount_type = AmountType { places: 4, currency: ["$"] }
  (text, found) = each(
    ("-1,2345", "-1.2345?"),
    ("1,00000", "1.0000?"),
    ("00,0375", "0.0375?"),
    ("1,23456", "1.23456!"),
    ("0,0375", "0.0375"),
    (",0375", "0.0375"),
    ("00,0000", "0.0000"),
    ("1.234,5678", "1234.5678"),
    ("1 234,5678", "1234.5678"),
    ("12.5000", "12.5000"),
    ("1,25", "1.2500"),
  )
  expect read_as(amount_type, text) == found
}

test "brackets, another currency and extra places need a person" {
  expect read("($1,234.50)") == "-1234.50?"
  expect read("1.234,50 €") == "1234.50?"
  expect read("0.125") == "0.125!"
}

test "a remark needs confirming, and changes nothing" {
  expect read(each("500 (est)", "$500 (write-off)", "500 USD (approx., −)", "500 (k)"))
    == "500.00? or 500.00?"
  expect read(each("(2.50) (refund)", "-2.50 (refund)")) == "-2.50?"
  expect read("1,250 (est.)") == "1250.00? or 1.25?"
  expect read("0.125 (est)") == "0.125!"
  expect read(each("500 (2 units)", "500(est)", "500 (est) (net)", " (est)", "(500 (est))")) == ""
}

test "a ~ may come first, and needs confirming" {
  expect read(each("~2.5", " ~ $2.50", "~\u{a0}2,5 (est)")) == "2.50?"
  expect read(each("~-.5", "~ (0.50)")) == "-0.50?"
  expect read("~$1,200") == "1200.00? or 1.20?"
  expect read(each("~", "~~5", "-~5", "$~5", "(~5)", "5~", "5~6")) == ""
  expect read_in(["~"], "~5") == "5.00"
}

test "k and m multiply each reading, and need confirming" {
  expect read(each("12k", "$12K", "12k USD", "12k€")) == "12000.00? or 12000.00?"
  expect read("-$1.5M") == "-1500000.00?"
  expect read(each(".5k", "0,0005m")) == "500.00?"
  expect read("~(2k) (write-off)") == "-2000.00? or -2000.00?"
  expect read("~$1,250k") == "1250000.00? or 1250.00?"
  expect read(each("k", "12 k", "12km", "12kUSD", "12k5", "12.k", "12k.", "k12", "12$k")) == ""
}

test "extra places are counted after multiplying" {
  expect read("1.2345k") == "1234.50?"
  expect read("1.234567k") == "1234.567!"
}

test "the field's own currency doesn't multiply" {
  expect read_in(["K"], "5k") == "5.00"
  expect read_in(["K"], each("~5k", "5k (est)")) == "5.00? or 5.00?"
  expect read_in(["K"], each("K1.5m", "1.5m K")) == "1500000.00?"
  expect read_in(["K"], "5k USD") == ""
  expect read_in(["kr", "M$"], each("~1.5kr", "~1.5m$")) == "1.50?"
  expect read_in(["kr"], "1.5k") == "1500.00?"
  expect read_in(["č"], "5kč") == ""
}

test "nothing is made of what may not be one plain amount" {
  expect read(
    each(
      "",
      "TBD",
      ".",
      "5%",
      "1e3",
      "10-20",
      "5 or 6",
      "1,23,456",
      "1.2.3",
      "1,234.5,6",
      "12 34",
      "5.",
      "5-",
      "--5",
      "-$-5",
      "- 5",
      "(-5)",
      "(5",
      "USD-5",
      "Rs.500",
      "Rs. 500",
      "5½",
      "1٣",
    )
  ) == ""
}

test "the dot that ends a currency's sign isn't a decimal point" {
  sign = each("S/", "₹", "रु")
  expect read_in([sign], "{sign}.500") == ""
}

test "a dash after a word may not be a sign, even if the word ends in a vowel mark" {
  expect read_in(["रु"], "रु-500") == ""
  expect read_in(["₹"], "₹-500") == "-500.00"
}

test "a mark that touches a currency is only a decimal one after $, € or £" (sign: CurrencySign) {
  last = sign.char_list().last() else panic("a sign isn't empty")
  if not last.is_space() and last is not '$' | '€' | '£' | '−' {
    // A ~ that comes first needn't be the currency.
    expect read_in([sign], "{sign}{each(".", ",")}500") == if sign == "~" { "0.50?" } else { "" }
  }
}

test "cents may follow $, € or £ without a zero" {
  sign = each("$", "US$", "€", "£")
  expect read_in([sign], "{sign}{each(".", ",", " .", "+.")}50") == "0.50"
  expect read_in([sign], each("-{sign}.50", "{sign}-.50", "−.50")) == "-0.50"
}

test "a minus or a digit isn't dropped as the field's currency" {
  expect read_in(["−", "–", "٣"], each("5−", "–5", "1٣")) == ""
}

test "no dash or numeral is ever part of a currency" {
  ranges = unicode.property_ranges(each("Dash", "Number")) else panic("Unicode has both")
  for range in ranges.chunks(2) {
    for code in range[0]..=range[1] {
      character = Char.of(u32(code)) else panic("it's a character")
      for written in ["{character}", "R{character}", "{character}$"] {
        sign = CurrencySign.of(written) else continue
        expect read_in([sign], "-{sign}5") == ""
        expect read_in([sign], "5{sign}") == ""
      }
    }
  }
}

type Style = plain | english | german | french

test "a formatted amount is among its own readings" (cents: Int, style: Style) {
  (separator, mark) = match style {
    :plain => ("", ".")
    :english => (",", ".")
    :german => (".", ",")
    :french => ("\u{202f}", ",")
  }

  sign = if cents < 0 { "-" } else { "" }
  (whole, fraction) = ((cents / 100).abs(), (cents % 100).abs().zero_pad(2))
  written = whole.with_commas().replace(",", separator)
  expect read("{sign}{written}{mark}{fraction}") == "{sign}{whole}.{fraction}"
  expect read(written).split_text(" or ").has("{whole}.00")
}

test "thousands and millions read as they would in full" (drawn: u32) {
  (letter, places, unit) = each(("k", 5, 100_000), ("M", 8, 100_000_000))
  cents = Int(drawn)
  written = "{cents / unit}{each(".", ",")}{(cents % unit).zero_pad(places)}{letter}"
  expect read(written) == "{cents / 100}.{(cents % 100).zero_pad(2)}?"
}

type Digit = Int where 0 <= it <= 9

test "any digits, a mark and three more are read as 1,250 is, whatever is around them" (
  lead: Digit,
  more: List<Digit>,
  last: [Digit; 3],
) {
  (whole, fraction) = (spelled([lead] + more), spelled(last))
  (before, after, sign, doubt) = each(
    ("", "", "", ""),
    ("+", " $", "", ""),
    (" -$", "", "-", ""),
    ("−", " €", "-", "?"),
    ("($", ")", "-", "?"),
  )
  mark = each(".", ",")
  found =
    read_as(AmountType { places: 3, currency: ["$"] }, "{before}{whole}{mark}{fraction}{after}")
  small = "{sign}{unpadded(whole)}.{fraction}{doubt}"
  large = "{sign}{unpadded(whole + fraction)}.000{doubt}"
  if unpadded(whole + fraction) == "0" {
    expect found
      == if doubt == "" { "0.000" } else if whole == "0" { "0.000?" } else { "0.000? or 0.000?" }
  } else if whole == "0" {
    expect found == small
  } else {
    expect found == if mark == "." { "{small} or {large}" } else { "{large} or {small}" }
  }
}

test "any digits, a comma and four or more keep their one reading, and need a person" (
  first: List<Digit>,
  four: [Digit; 4],
  more: List<Digit>,
  places: Places,
) {
  (whole, fraction) = (spelled(first), spelled(four) + spelled(more))
  (before, after) = each(("", ""), ("+", " $"), (" -$", ""), ("−", " USD "))
  text = "{before}{whole},{fraction}{after}"
  [only] = candidates(text, AmountType { places, currency: ["$", "USD"] }) else panic("it has one")
  expect only.reading == :decimal_comma
  if fraction.trim_end_chars("0").size > places {
    expect only.meaning is :too_precise(_, _)
  } else if whole is "" | "0" or unpadded(whole + fraction) == "0" {
    expect only.meaning is :exact(_)
  } else {
    expect only.meaning is :unconfirmed(_)
  }
}

fn spelled(digits: [Digit]) -> Text { digits.map(digit => "{digit}").join("") }

fn unpadded(digits: Str) -> Str {
  digits[(digits.bytes.find_where(digit => digit != '0') else digits.size - 1)..]
}

test "any text is read without a panic" (text: Text) { _ = read(text) }
