// Lemmas about what a row of digits is worth.
part of amount

proof fn leading_zeros_add_nothing(digits: [u8], zeros: Int) {
  require 0 <= zeros <= digits.size, every at in 0..zeros { digits[at] == '0' }
  claim value_of_digits(digits[zeros..], 10) == value_of_digits(digits, 10)
  decreases digits.size

  if digits.size > 0 {
    leading_zeros_add_nothing(digits[..digits.size - 1], min(zeros, digits.size - 1))
  }
}

proof fn units_ignore_the_mark(amount: Amount, places: Int) {
  require 0 <= places <= amount.fraction.size
  claim amount.units(places) == value_of_digits(amount.whole + amount.fraction[..places], 10)
  decreases places

  if places > 0 { units_ignore_the_mark(amount, places - 1) }
}

// True if the digit at `at` has gone up by one, and the nines after it have become zeros.
spec fn is_carried(before: [u8], after: [u8], at: Int) -> Bool {
  0 <= at < before.size
    and after.size == before.size
    and (every left in 0..at { after[left] == before[left] })
    and '0' <= before[at] < '9'
    and after[at] == before[at] + 1
    and every right in at + 1..before.size { before[right] == '9' and after[right] == '0' }
}

proof fn carrying_adds_one(before: [u8], after: [u8], at: Int) {
  require is_carried(before, after, at)
  claim value_of_digits(after, 10) == value_of_digits(before, 10) + 1
  decreases before.size

  last = before.size - 1
  if at < last { carrying_adds_one(before[..last], after[..last], at) }
}
