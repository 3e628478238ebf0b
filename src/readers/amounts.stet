// Reads amounts as people write them, such as $1,234.50, 1.234,50 €, (12) and ~12k (est).
part specs/amounts, proofs/amounts

import unicode
import /src/amount { Amount, Places }
import /src/candidate { Candidate, Meaning, sole_value }
import /src/value { AmountType }
import /src/words { is_numeral }
import ./remarks { without_remark }

// Any other word beside a number, such as bn or %, may change its size, and makes it unreadable.
const known_currencies: List<Text> = [
  "$", "€", "£", "¥", "₹", "AUD", "CAD", "CHF", "CNY", "EUR", "GBP", "INR", "JPY", "NZD", "USD",
]

// These may separate thousands, as may whichever of . and , isn't the decimal mark.
const group_separators: List<Text> = [" ", "\u{a0}", "\u{202f}", "'", "’"]

type Mark = u8 where it == '.' or it == ','

// Returns every valid reading of the text.
pub fn candidates(text: Str, amount_type: AmountType) -> List<Candidate> {
  claim every candidate in result {
    loses_no_digit(candidate, text, zeros_after_digits(text))
      or (has_currency_like_multiplier(amount_type) and loses_no_digit(candidate, text, 0))
  }

  claim every candidate in result { keeps_the_sign(candidate, without_remark(text)) }

  claim every candidate in result { candidate.meaning.has_places_of(:amount(amount_type)) }

  // Nobody is spared the question by a remark, a multiplier or a ~.
  claim every candidate in result {
    if candidate.meaning is :exact(_) {
      without_remark(text) == text
        and loses_no_digit(candidate, text, 0)
        and not has_stray_tilde(text, amount_type)
    }
  }

  // Whatever is around a number like 1,250, it never has just one of its readings.
  claim if has_doubtful_number(without_remark(text)) {
    result.is_empty() or has_both_readings(result)
  }

  claim if has_doubtful_mark(text) { has_both_readings(result) }

  // So nobody's amount is made a thousand times too large or too small without being asked.
  claim if has_doubtful_number(without_remark(text)) and is_nonzero(text) {
    sole_value(result) is none
  } by {
    if without_remark(text) == text { doubtful_readings_differ(text) }
  }

  // Nor is it shrunk by a comma that may have been meant for thousands, whatever is around it.
  claim if is_unbroken(text) and has_stray_comma(bare(text)) and is_nonzero(bare(text)) {
    sole_value(result) is none
  }

  layout = layout_of(text, amount_type) else return []
  prove if is_number(layout.number, '.') or is_number(layout.number, ',') {
    layout.is_negative == has_minus(without_remark(text))
  }

  var found = List<Candidate>()
  if is_number(layout.number, '.') {
    found.push(Candidate {
      reading: :decimal_point,
      meaning: meaning(text, '.', layout, amount_type),
    })
  }

  if is_number(layout.number, ',') {
    found.push(Candidate {
      reading: :decimal_comma,
      meaning: meaning(text, ',', layout, amount_type),
    })
  }

  found
}

// The digits are taken from the whole text, and not from the layout, so that none can be left out.
fn meaning(text: Str, mark: Mark, layout: Layout, amount_type: AmountType) -> Meaning {
  claim match result {
    :exact(:amount(amount))
      | :unconfirmed(:amount(amount))
      | :too_precise(amount, _) => has_every_digit(amount, text, mark, layout.zeros)
        and if amount.is_negative {
          layout.is_negative
        } else {
          amount.is_zero() or not layout.is_negative
        }
    else => false
  }

  claim if result is :exact(_) {
    not layout.needs_confirming and not may_be_mistyped(layout.number)
  }

  claim result.has_places_of(:amount(amount_type))

  written = as_written(text, mark, layout.is_negative).shifted(layout.zeros)
  fitted =
    written.with_places(amount_type.places) else return :too_precise(written, amount_type.places)
  needs_confirming = layout.needs_confirming or may_be_mistyped(layout.number)
  if needs_confirming { :unconfirmed(:amount(fitted)) } else { :exact(:amount(fitted)) }
}

fn as_written(text: Str, mark: Mark, is_negative: Bool) -> Amount {
  // Every digit is there in order, and those after the mark are the fraction.
  claim result.whole + result.fraction == text.bytes.filter(byte => byte.is_digit())
  claim result.fraction.size
    == text.bytes[(text.bytes.find(mark) else text.size)..].count(byte => byte.is_digit())

  at = text.bytes.find_or_end(mark)
  Amount {
    is_negative,
    whole: text.bytes[..at].filter(byte => byte.is_digit()),
    fraction: text.bytes[at..].filter(byte => byte.is_digit()),
  }
}

// A number, and what the characters around it say. `zeros` is 3 for thousands, and 6 for millions.
data Layout { number: Str, zeros: Places, is_negative: Bool, needs_confirming: Bool }

fn layout_of(text: Str, amount_type: AmountType) -> Layout? {
  claim if result is some(layout) { bare(layout.number) == bare(without_remark(text)) }
  claim if result is some(layout) and is_unbroken(without_remark(text)) {
    layout.number.bytes == bare(without_remark(text))
  }

  claim if has_doubtful_mark(text) { result?.number == text }
  claim if result is some(layout) { layout.has_sign_of(without_remark(text)) }
  claim if result is some(layout) {
    is_multiplier(layout.zeros, zeros_after_digits(text), amount_type)
  }

  claim if result is some(layout) and not layout.needs_confirming {
    layout.zeros == 0
      and without_remark(text) == text
      and (not has_stray_tilde(text, amount_type) or layout.number.has('~'))
  }

  figure = without_remark(text)
  if split(figure, amount_type) is some(layout) {
    return Layout { ..layout, needs_confirming: layout.needs_confirming or figure.size < text.size }
  }

  // This is tried second, since ~ may be part of the field's own currency.
  layout = try split(try trim(figure).strip_prefix("~"), amount_type)
  Layout { ..layout, needs_confirming: true }
}

fn split(text: Str, amount_type: AmountType) -> Layout? {
  claim if result is some(layout) { bare(layout.number) == bare(text) }
  claim if result is some(layout) and is_unbroken(text) { layout.number.bytes == bare(text) }
  claim if has_doubtful_mark(text) { result?.number == text }
  claim if result is some(layout) { layout.has_sign_of(text) }
  claim if result is some(layout) {
    is_multiplier(layout.zeros, zeros_after_digits(text), amount_type)
  }

  claim if result is some(layout) and not layout.needs_confirming {
    layout.zeros == 0 and (not has_stray_tilde(text, amount_type) or layout.number.has('~'))
  }

  trimmed = trim(text)
  bracketed = trimmed.strip_prefix("(")?.strip_suffix(")")
  inner = bracketed else trimmed
  start = try inner.bytes.find_where(byte => byte is '0'..='9' | '.' | ',')
  end = (try inner.bytes.find_last_where(byte => byte.is_digit())) + 1
  (prefix, number, suffix) = (inner[..start], inner[start..end], inner[end..])
  prove inner == prefix + number + suffix
  prove bare(prefix).is_empty()
  prove bare(inner) == bare(number) + bare(suffix)
  prove if is_unbroken(text) { bare(number) == number.bytes } by {
    prove is_unbroken(inner)
    unbroken_number_is_bare(inner, start, end)
  }

  prove if has_doubtful_mark(text) { prefix == "" and number == text and suffix == "" }
  prove if text.has('~') { prefix.has('~') or number.has('~') or suffix.has('~') } by {
    prove inner.has('~')
  }

  if has_unclear_punctuation(prefix, number) { return none }

  (sign, before) = cut_sign(prefix)
  if sign is not none and bracketed is not none { return none }

  (zeros, after) = cut_multiplier(suffix, amount_type)
  is_foreign_before = try is_foreign(before, amount_type)
  is_foreign_after = try is_foreign(after, amount_type)

  prove bare(suffix).is_empty()
  prove bare(inner) == bare(text)

  // Brackets usually mean a negative amount, but may just be an aside.
  needs_confirming = bracketed is not none or is_foreign_before or is_foreign_after or zeros > 0
  Layout { number, zeros, is_negative: sign == :minus or bracketed is not none, needs_confirming }
}

// Returns the zeros that a k or an m adds, and the rest of what follows the last digit.
fn cut_multiplier(suffix: Str, amount_type: AmountType) -> (Places, Str) {
  claim result.0 == zeros_of(suffix) or (result.0 == 0 and result.1 == suffix)
  claim bare(result.1) == bare(suffix) and has_minus(result.1) == has_minus(suffix)
  claim if suffix == "" { result.1 == "" }
  claim if suffix.has('~') { result.1.has('~') }

  zeros: Places = match suffix.get(0) {
    some('k' | 'K') => 3
    some('m' | 'M') => 6
    else => return (0, suffix)
  }

  (letter, rest) = (suffix[..1], suffix[1..])
  begins_a_word = rest.bytes.decode_char(0) is some((next, _)) and unicode.is_letter(next)
  if begins_a_word or is_own(letter, amount_type) or is_own(trim(suffix), amount_type) {
    return (0, suffix)
  }

  (zeros, rest)
}

fn is_own(currency: Str, amount_type: AmountType) -> Bool {
  amount_type.currency.any(own => own.equals_no_case_ascii(currency))
}

// Says whether what's beside a number is another currency. Returns none if it isn't a currency, or
// just spaces.
fn is_foreign(beside: Str, amount_type: AmountType) -> Bool? {
  claim if result is not none { bare(beside).is_empty() }
  claim if result is not none { not has_minus(beside) }
  claim if beside == "" { result is not none }
  claim if result is not none { not has_stray_tilde(beside, amount_type) }
  claim if result is not none and zeros_of(beside) > 0 { has_currency_like_multiplier(amount_type) }

  // Even the field's own currency mustn't hide a minus or a digit.
  if beside.contains("−") or beside.chars.any(character => is_dash_or_numeral(character)) {
    return none
  }

  currency = trim(beside)
  if currency.is_empty() or is_own(currency, amount_type) {
    prove every byte in currency.bytes { not is_numeric(byte) }
    return false
  }

  if not known_currencies.any(known => known.equals_no_case_ascii(currency)) { return none }
  prove every byte in currency.bytes { not is_numeric(byte) }
  true
}

// Besides its minus sign, Unicode has three dashes that aren't filed as dash punctuation.
fn is_dash_or_numeral(character: Char) -> Bool {
  character is '⁻' | '₋' | '⁓'
    or unicode.category(character) == :dash_punctuation
    or is_numeral(character)
}

fn trim(text: Str) -> Str {
  claim bare(result) == bare(text)
  claim if is_unbroken(text) { is_unbroken(result) }
  claim if has_doubtful_mark(text) { result == text }
  claim every byte: u8 {
    if byte is '-' | '(' | '~' { result.bytes.has(byte) == text.bytes.has(byte) }
  }

  claim result.contains("−") == text.contains("−")
  claim if zeros_of(text) > 0 { zeros_of(result) == zeros_of(text) }
  claim zeros_after_digits(result) == zeros_after_digits(text)

  unicode.trim(text)
}

// The dot in $.50 is a decimal point, but those in Rs.500 and S/.500 aren't. The dashes in USD-5
// and - 5 may not be signs.
fn has_unclear_punctuation(prefix: Str, number: Str) -> Bool {
  claim if prefix == "" { not result }

  characters = prefix.char_list() + [Char(number[0])]
  for at in 1..characters.size {
    (left, right) = (characters[at - 1], characters[at])
    if left.is_space() { continue }
    if right is '.' | ',' and left is not '$' | '€' | '£' | '+' | '-' | '−' { return true }
    if right is '-' | '−' and not unicode.is_punctuation_or_symbol(left) { return true }
    if left is '-' | '−' and right.is_space() { return true }
  }

  false
}

type Sign = plus | minus

const signs: List<(Text, Sign)> = [("-", :minus), ("−", :minus), ("+", :plus)]

// A sign may come before or after the currency, as in -$5 and $-5.
fn cut_sign(prefix: Str) -> (Sign?, Str) {
  claim if prefix == "" { result.1 == "" }
  claim if prefix.has('~') { result.1.has('~') }
  claim if has_minus(prefix) { result.0 == :minus or has_minus(result.1) }
  claim if result.0 == :minus {
    has_minus(prefix)
  } else {
    every byte in prefix.bytes { byte == '+' or result.1.bytes.has(byte) }
  }

  for (written, sign) in signs {
    if (prefix.strip_prefix(written) else prefix.strip_suffix(written)) is some(rest) {
      return (sign, rest)
    }
  }

  (none, prefix)
}

// Unicode's minus sign, −, has three bytes. A number may hold its first, which ’ shares, but not
// this last one. So a claim about single bytes can say that a number has no such sign.
const end_of_minus: u8 = 0x92

fn is_number(number: Str, mark: Mark) -> Bool {
  claim if has_doubtful_mark(number) { result }
  claim if result and has_doubtful_mark(bare(number)) and bare(number).size <= 7 {
    bare(number) == number
  }

  // A number hides no minus, bracket or ~.
  claim if result {
    every byte in number.bytes { byte is not '-' | '(' | '~' and byte != end_of_minus }
  }

  (whole, fraction) = number.cut(mark)
  if not is_digits(fraction else "") { return false }
  prove if has_doubtful_mark(bare(number)) and fraction is not none {
    bare(whole).size <= bare(number).size - 4
  }

  other_mark = if mark == '.' { "," } else { "." }
  prove if has_doubtful_mark(bare(number)) and fraction is none { bare(number).has(other_mark[0]) }
  prove if has_doubtful_mark(bare(number)) and fraction is none { whole.bytes.has(other_mark[0]) }

  is_digits(whole)
    or is_grouped(whole, other_mark)
    or group_separators.any(separator => is_grouped(whole, separator))
    or has_one_group(number, other_mark[0])
}

// The writer of 1500,000 may have left a comma out. So a number's only mark may be for thousands,
// however many digits come before it.
fn has_one_group(number: Str, separator: Mark) -> Bool {
  digits_after_only_mark(number, separator) == 3
}

// 10,0000 can only be read as ten, but is likelier to be 100,000 with its comma out of place.
fn may_be_mistyped(number: Str) -> Bool {
  claim if has_stray_comma(number) and is_nonzero(number) { result }

  digits_after_only_mark(number, ',') is some(count)
    and count >= 4
    and number.bytes.any(byte => byte is '1'..='9')
}

// Counts them if the number is just digits, this mark and more digits. Returns none if the mark has
// a lone zero or nothing before it, since that's just how a fraction begins.
fn digits_after_only_mark(number: Str, mark: Mark) -> Int? {
  (before, rest) = number.cut(mark)
  after = try rest
  if before is not "" | "0" and is_digits(before) and is_digits(after) { after.size } else { none }
}

fn is_digits(text: Str) -> Bool { text.bytes.all(byte => byte.is_digit()) }

fn is_grouped(whole: Str, separator: Str) -> Bool {
  claim if result {
    every byte in whole.bytes { byte.is_digit() or separator.bytes.has(byte) }
  }

  claim if result { bare(whole).size >= 4 }
  claim if has_doubtful_mark(whole)
      and whole.size <= 7
      and separator.bytes == [whole[whole.size - 4]] {
    result
  }

  (first, rest) = whole.cut_text(separator)
  groups = rest else return false
  if not (1 <= first.size <= 3 and is_digits(first)) or first == "0" { return false }
  if not groups.split_text(separator).all(group => group.size == 3 and is_digits(group)) {
    return false
  }

  proof parts_cover_the_text(groups, separator)
  true
}
