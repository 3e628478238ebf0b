// An exact amount. It's kept as its digits, so no size overflows and nothing is rounded in passing.
part proofs/amount

pub type Digits = List<u8> where it.all(byte => byte.is_digit())
pub type Places = Int where 0 <= it <= 30

// `whole` is the digits before the decimal mark, and `fraction` is those after it.
pub data Amount { is_negative: Bool, whole: Digits, fraction: Digits }

// The digit that's worth ten to this power.
pub spec fn Amount.digit(self, power: Int) -> u8 {
  if power >= 0 {
    @whole.get(@whole.size - 1 - power) else '0'
  } else {
    @fraction.get(-1 - power) else '0'
  }
}

pub spec fn Amount.has_digits_of(self, other: Amount) -> Bool {
  every power: Int { @digit(power) == other.digit(power) }
}

pub spec fn Amount.is_zero(self) -> Bool {
  (every digit in @whole { digit == '0' }) and every digit in @fraction { digit == '0' }
}

// True if it has the other's sign, except that zero has none.
pub spec fn Amount.has_sign_of(self, other: Amount) -> Bool {
  @is_negative == (other.is_negative and not @is_zero())
}

// How many whole units of this decimal place it has, without its sign. 1.256 has 125 of the second.
pub spec fn Amount.units(self, places: Int) -> Int {
  decreases places

  if places <= 0 { return value_of_digits(@whole, 10) }
  @units(places - 1) * 10 + (Int(@digit(-places)) - '0')
}

// Returns the same number with exactly this many decimal places, and no leading zeros. Returns none
// if that would drop a digit other than 0.
pub fn Amount.with_places(self, places: Places) -> Amount? {
  claim (result is none) == any at in places..@fraction.size { @fraction[at] != '0' }
  claim if result is some(fitted) {
    fitted.has_digits_of(self) and fitted.has_sign_of(self) and fitted.fraction.size == places
  }

  if @fraction.size > places and @fraction[places..].any(digit => digit != '0') { return none }
  @cut_to(places)
}

// The fewest places that it can have without losing a digit other than 0.
pub fn Amount.places_needed(self) -> Int {
  claim every places: Places { (result <= places) == (@with_places(places) is not none) }

  (@fraction.find_last_where(digit => digit != '0') else return 0) + 1
}

fn Amount.cut_to(self, places: Places) -> Amount {
  claim result.units(places) == @units(places)
  claim result.has_sign_of(self) and result.fraction.size == places
  claim every power: Int { power < -places or result.digit(power) == @digit(power) }

  whole = copy @whole[(@whole.find_where(digit => digit != '0') else @whole.size)..]
  var fraction: List<u8> = copy @fraction.first_items(places)
  fraction.grow_to(places, '0')
  is_zero = whole.is_empty() and fraction.all(digit => digit == '0')
  cut = Amount { is_negative: @is_negative and not is_zero, whole, fraction }
  proof leading_zeros_add_nothing(@whole, @whole.size - cut.whole.size)
  cut
}

// Multiplies by ten to this power, by moving the decimal mark.
pub fn Amount.shifted(self, zeros: Places) -> Amount {
  claim every power: Int { result.digit(power) == @digit(power - zeros) }
  claim result.is_negative == @is_negative

  var moved: List<u8> = copy @fraction
  moved.grow_to(zeros, '0')
  fraction = moved.split_off(zeros)
  Amount { is_negative: @is_negative, whole: @whole + moved, fraction }
}

// Halves go away from zero.
pub fn Amount.rounded(self, places: Places) -> Amount {
  claim result.units(places) == (@units(places + 1) + 5) / 10
  claim result.has_sign_of(self) and result.fraction.size == places

  if not (@fraction.get(places) is some(next) and next >= '5') { return @cut_to(places) }

  // The leading 0 takes a carry out of the first digit.
  var digits = concat(["0", @whole, @fraction[..places]])
  spec uncarried = digits
  proof units_ignore_the_mark(self, places)
  proof leading_zeros_add_nothing(digits, 1)
  prove digits[1..] == @whole + @fraction[..places]
  for at in reverse 0..digits.size {
    // The carry has only passed over nines, and has made them zeros.
    invariant at > 0 and digits.size == uncarried.size
    invariant every left in 0..at { digits[left] == uncarried[left] }
    invariant every right in at..digits.size { uncarried[right] == '9' and digits[right] == '0' }

    if digits[at] != '9' {
      digits[at] += 1
      proof carrying_adds_one(uncarried, digits, at)
      break
    }

    digits[at] = '0'
  }

  fraction = digits.split_off(digits.size - places)
  raised = Amount { is_negative: @is_negative, whole: digits, fraction }
  raised.cut_to(places)
}

// The sign, these digits, and then any fraction after a point.
spec fn Amount.spelled(self, whole: [u8]) -> [u8] {
  sign: [u8] = if @is_negative { ['-'] } else { [] }
  if @fraction.is_empty() { sign + whole } else { sign + whole + ['.'] + @fraction }
}

// Writes the standard form, as in -1234.50.
pub fn Amount.text(self) -> Text {
  claim result.bytes == @spelled(if @whole.is_empty() { "0".bytes } else { @whole })

  sign = if @is_negative { "-" } else { "" }
  zero = if @whole.is_empty() { "0" } else { "" }
  point = if @fraction.is_empty() { "" } else { "." }
  "{sign}{zero}{@whole.utf8_lossy()}{point}{@fraction.utf8_lossy()}"
}

// Reads the standard form, and no other.
pub fn Amount.read(text: Str) -> Amount? {
  claim if result is some(amount) {
    not amount.whole.is_empty() and text.bytes == amount.spelled(amount.whole)
  }

  claim every amount: Amount {
    if not amount.whole.is_empty() and text.bytes == amount.spelled(amount.whole) {
      result == amount
    }
  }

  (whole, fraction) = text.trim_prefix("-").cut('.')
  if whole.is_empty() or fraction == "" { return none }
  Amount {
    is_negative: text.starts_with("-"),
    whole: try Digits.of(copy whole.bytes),
    fraction: try Digits.of(copy (fraction else "").bytes),
  }
}

// A client that sends back the amount that it was shown sends the same number.
pub proof fn standard_form_reads_back(amount: Amount) {
  claim Amount.read(amount.text()) is some(again)
    and again.has_digits_of(amount)
    and again.is_negative == amount.is_negative
}
