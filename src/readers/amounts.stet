// Reads amounts as people write them, such as $1,234.50, 1.234,50 € and (12).
import unicode
import /src/amount { Amount }
import /src/candidate { Candidate, Meaning }
import /src/value { AmountType }

// Any other word beside a number, such as k or %, may change its size, and makes it unreadable.
const known_currencies: List<Text> = [
  "$", "€", "£", "¥", "₹", "AUD", "CAD", "CHF", "CNY", "EUR", "GBP", "INR", "JPY", "NZD", "USD",
]

// These may separate thousands, as may whichever of . and , isn't the decimal mark.
const group_separators: List<Text> = [" ", "\u{a0}", "\u{202f}", "'", "’"]

type Mark = u8 where it == '.' or it == ','

// True if the amount has each of the text's digits, in the place that this decimal mark gives it.
// Only zeros at either end may differ.
spec fn has_every_digit(amount: Amount, text: Str, mark: Mark) -> Bool {
  amount.has_digits_of(as_written(text, mark, false))
}

spec fn loses_no_digit(candidate: Candidate, text: Str) -> Bool {
  mark: Mark = if candidate.reading == :decimal_point { '.' } else { ',' }
  match candidate.meaning {
    :exact(:amount(amount)) | :guess(:amount(amount)) | :too_precise(amount, _) =>
      has_every_digit(amount, text, mark)
    else => false
  }
}

// Returns every valid reading of the text.
pub fn candidates(text: Str, wanted: AmountType) -> List<Candidate> {
  claim every candidate in result { loses_no_digit(candidate, text) }

  layout = split(text, wanted) else return []
  var found = List<Candidate>()
  if is_number(layout.number, '.') {
    found.push(Candidate { reading: :decimal_point, meaning: meaning(text, '.', layout, wanted) })
  }

  if is_number(layout.number, ',') {
    found.push(Candidate { reading: :decimal_comma, meaning: meaning(text, ',', layout, wanted) })
  }

  found
}

// The digits are taken from the whole text, and not from the layout, so that none can be left out.
fn meaning(text: Str, mark: Mark, layout: Layout, wanted: AmountType) -> Meaning {
  written = as_written(text, mark, layout.is_negative)
  fitted = written.with_places(wanted.places) else return :too_precise(written, wanted.places)
  if layout.is_guess { :guess(:amount(fitted)) } else { :exact(:amount(fitted)) }
}

fn as_written(text: Str, mark: Mark, is_negative: Bool) -> Amount {
  // Every digit is there in order, and those after the mark are the fraction.
  claim result.whole + result.fraction == text.bytes.filter(byte => byte.is_digit())
  claim result.fraction.size
    == text.bytes[(text.bytes.find(mark) else text.size)..].count(byte => byte.is_digit())

  at = text.bytes.find_or_end(mark)
  Amount {
    is_negative,
    whole: text.bytes[..at].filter(byte => byte.is_digit()),
    fraction: text.bytes[at..].filter(byte => byte.is_digit()),
  }
}

// A number, and what the characters around it say.
data Layout { number: Str, is_negative: Bool, is_guess: Bool }

fn split(text: Str, wanted: AmountType) -> Layout? {
  trimmed = unicode.trim(text)
  bracketed = trimmed.strip_prefix("(")?.strip_suffix(")")
  inner = bracketed else trimmed
  start = try inner.bytes.find_where(byte => byte is '0'..='9' | '.' | ',')
  end = (try inner.bytes.find_last_where(byte => byte.is_digit())) + 1
  (prefix, number, suffix) = (inner[..start], inner[start..end], inner[end..])
  if has_unclear_punctuation(prefix, number) { return none }

  (sign, before) = cut_sign(prefix)
  if sign is not none and bracketed is not none { return none }

  // Brackets usually mean a negative amount, but may just be an aside.
  var is_guess = bracketed is not none
  for currency in [unicode.trim(before), unicode.trim(suffix)] {
    if currency.is_empty() or wanted.currency.any(own => own.equals_no_case_ascii(currency)) {
      continue
    }

    if not known_currencies.any(known => known.equals_no_case_ascii(currency)) { return none }
    is_guess = true
  }

  Layout { number, is_negative: sign == :minus or bracketed is not none, is_guess }
}

// The dot in Rs.500 isn't a decimal point, and the dashes in USD-5 and - 5 may not be signs.
fn has_unclear_punctuation(prefix: Str, number: Str) -> Bool {
  characters = prefix.char_list() + [Char(number[0])]
  for at in 1..characters.size {
    (left, right) = (characters[at - 1], characters[at])
    if unicode.is_letter(left) and right is '.' | ',' | '-' | '−' { return true }
    if left is '-' | '−' and right.is_space() { return true }
  }

  false
}

type Sign = plus | minus

const signs: List<(Text, Sign)> = [("-", :minus), ("−", :minus), ("+", :plus)]

// A sign may come before or after the currency, as in -$5 and $-5.
fn cut_sign(prefix: Str) -> (Sign?, Str) {
  for (written, sign) in signs {
    if (prefix.strip_prefix(written) else prefix.strip_suffix(written)) is some(rest) {
      return (sign, rest)
    }
  }

  (none, prefix)
}

fn is_number(number: Str, mark: Mark) -> Bool {
  (whole, fraction) = number.cut(mark)
  if not is_digits(fraction else "") { return false }
  is_digits(whole)
    or is_grouped(whole, if mark == '.' { "," } else { "." })
    or group_separators.any(separator => is_grouped(whole, separator))
}

fn is_digits(text: Str) -> Bool { text.bytes.all(byte => byte.is_digit()) }

fn is_grouped(whole: Str, separator: Str) -> Bool {
  (first, rest) = whole.cut_text(separator)
  groups = rest else return false
  1 <= first.size <= 3
    and is_digits(first)
    and not first.starts_with("0")
    and groups.split_text(separator).all(group => group.size == 3 and is_digits(group))
}
