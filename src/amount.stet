// An exact amount. It's kept as its digits, so no size overflows and nothing is rounded in passing.

pub type Digits = List<u8> where it.all(byte => byte.is_digit())
pub type Places = Int where 0 <= it <= 30

// `whole` is the digits before the decimal mark, and `fraction` is those after it.
pub data Amount { is_negative: Bool, whole: Digits, fraction: Digits }

// The digit that's worth ten to this power.
pub spec fn Amount.digit(self, power: Int) -> u8 {
  if power >= 0 {
    @whole.get(@whole.size - 1 - power) else '0'
  } else {
    @fraction.get(-1 - power) else '0'
  }
}

pub spec fn Amount.has_digits_of(self, other: Amount) -> Bool {
  every power: Int { @digit(power) == other.digit(power) }
}

// Returns the same number with exactly this many decimal places, and no leading zeros. Returns none
// if that would drop a digit other than 0.
pub fn Amount.with_places(self, places: Places) -> Amount? {
  claim (result is none) == any at in places..@fraction.size { @fraction[at] != '0' }
  claim if result is some(fitted) {
    fitted.has_digits_of(self) and fitted.fraction.size == places
  }

  if @fraction.size > places and @fraction[places..].any(digit => digit != '0') { return none }
  @cut_to(places)
}

fn Amount.cut_to(self, places: Places) -> Amount {
  whole = copy @whole[(@whole.find_where(digit => digit != '0') else @whole.size)..]
  var fraction: List<u8> = copy @fraction.first_items(places)
  fraction.grow_to(places, '0')
  is_zero = whole.is_empty() and fraction.all(digit => digit == '0')
  Amount { is_negative: @is_negative and not is_zero, whole, fraction }
}

// Halves go away from zero.
pub fn Amount.rounded(self, places: Places) -> Amount {
  if not (@fraction.get(places) is some(next) and next >= '5') { return @cut_to(places) }

  // The leading 0 takes a carry out of the first digit.
  var digits = concat(["0", @whole, @fraction[..places]])
  for at in reverse 0..digits.size {
    if digits[at] != '9' {
      digits[at] += 1
      break
    }

    digits[at] = '0'
  }

  fraction = digits.split_off(digits.size - places)
  Amount { is_negative: @is_negative, whole: digits, fraction }.cut_to(places)
}

// Writes the standard form, as in -1234.50.
pub fn Amount.text(self) -> Text {
  sign = if @is_negative { "-" } else { "" }
  zero = if @whole.is_empty() { "0" } else { "" }
  point = if @fraction.is_empty() { "" } else { "." }
  "{sign}{zero}{@whole.utf8_lossy()}{point}{@fraction.utf8_lossy()}"
}

// Reads the standard form, and no other.
pub fn Amount.read(text: Str) -> Amount? {
  (whole, fraction) = text.trim_prefix("-").cut('.')
  if whole.is_empty() or fraction == "" { return none }
  Amount {
    is_negative: text.starts_with("-"),
    whole: try Digits.of(copy whole.bytes),
    fraction: try Digits.of(copy (fraction else "").bytes),
  }
}
