// The terms that the amount reader's claims are written in. None of this runs.
part of amounts

// True if the amount has each of the text's digits, `zeros` places to the left of where this
// decimal mark puts it. Only zeros at either end may differ.
spec fn has_every_digit(amount: Amount, text: Str, mark: Mark, zeros: Int) -> Bool {
  written = as_written(text, mark, false)
  every power: Int { amount.digit(power) == written.digit(power - zeros) }
}

spec fn loses_no_digit(candidate: Candidate, text: Str, zeros: Int) -> Bool {
  mark: Mark = if candidate.reading == :decimal_point { '.' } else { ',' }
  match candidate.meaning {
    :exact(:amount(amount)) | :unconfirmed(:amount(amount)) | :too_precise(amount, _) =>
      has_every_digit(amount, text, mark, zeros)
    else => false
  }
}

// The zeros that a k or an m at the start of this text stands for.
spec fn zeros_of(text: [u8]) -> Int {
  match text.first() {
    some('k' | 'K') => 3
    some('m' | 'M') => 6
    else => 0
  }
}

spec fn zeros_after_digits(text: [u8]) -> Int {
  last = text.find_last_where(byte => byte.is_digit()) else return 0
  zeros_of(text[last + 1..])
}

// True of a field whose own currency is written like K or kr.
spec fn has_currency_like_multiplier(amount_type: AmountType) -> Bool {
  any own in amount_type.currency { zeros_of(own) > 0 }
}

// True if the text's k or m adds these zeros, or may be the field's own currency and adds none.
spec fn is_multiplier(zeros: Int, written: Int, amount_type: AmountType) -> Bool {
  zeros == written or (zeros == 0 and has_currency_like_multiplier(amount_type))
}

spec fn has_stray_tilde(text: [u8], amount_type: AmountType) -> Bool {
  text.has('~') and every own in amount_type.currency { not own.bytes.has('~') }
}

// Brackets count as a minus sign.
spec fn has_minus(text: [u8]) -> Bool { text.has('-') or text.has('(') or text.contains("−") }

spec fn keeps_the_sign(candidate: Candidate, text: Str) -> Bool {
  match candidate.meaning {
    :exact(:amount(amount))
      | :unconfirmed(:amount(amount))
      | :too_precise(amount, _) => if amount.is_negative {
        has_minus(text)
      } else {
        amount.is_zero() or not has_minus(text)
      }
    else => false
  }
}

spec fn Layout.has_sign_of(self, text: [u8]) -> Bool {
  if @is_negative { has_minus(text) } else { has_minus(@number) or not has_minus(text) }
}

spec fn is_numeric(byte: u8) -> Bool { byte is '0'..='9' | '.' | ',' }

// The text's digits, points and commas.
spec fn bare(text: [u8]) -> [u8] { text.filter(byte => is_numeric(byte)) }

// True of a number like 1,250, 1234.500 or 001,250, whose mark may be for decimals or for
// thousands. A lone zero, as in 0,500, is just how a fraction begins.
spec fn has_doubtful_mark(number: [u8]) -> Bool {
  number.size >= 5 and (number.size > 5 or number[0] != '0') and every at, byte in number {
    if at == number.size - 4 { byte is '.' | ',' } else { byte.is_digit() }
  }
}

// True if nothing else comes between the text's digits, points and commas.
spec fn is_unbroken(text: [u8]) -> Bool {
  every first in 0..text.size, last in first..text.size, at in first..last {
    if is_numeric(text[first]) and is_numeric(text[last]) { is_numeric(text[at]) }
  }
}

// True of such a number with anything around it. 1 500,000 isn't in doubt, since its space is what
// separates thousands, but a number of up to six digits has no room for that.
spec fn has_doubtful_number(text: [u8]) -> Bool {
  has_doubtful_mark(bare(text)) and (is_unbroken(text) or bare(text).size <= 7)
}

spec fn is_nonzero(text: [u8]) -> Bool {
  any byte in text { byte is '1'..='9' }
}

// True of a number like 10,0000, which is digits, one comma and four or more digits. A lone zero is
// just how a fraction begins.
spec fn has_stray_comma(number: [u8]) -> Bool {
  any comma in 1..number.size - 4 {
    (comma > 1 or number[0] != '0') and every at, byte in number {
      if at == comma { byte == ',' } else { byte.is_digit() }
    }
  }
}

spec fn has_both_readings(found: [Candidate]) -> Bool {
  found.size == 2 and found[0].reading == :decimal_point and found[1].reading == :decimal_comma
}
