// Lemmas about the pieces that an amount's text is cut into.
part of amounts

proof fn parts_cover_the_text(text: [u8], separator: [u8]) {
  require every part in text.text_parts(separator) {
    every byte in part { byte.is_digit() }
  }

  claim every byte in text { byte.is_digit() or separator.has(byte) }
  claim text.text_parts(separator)[0].size <= bare(text).size
  decreases text.size

  at = first_split_index(text, separator, 0)
  if separator.size > 0 and at >= 0 {
    rest = text[at + separator.size..]
    parts_cover_the_text(rest, separator)
    prove bare(text[..at]) == text[..at]
  }
}

// The mark's two readings differ at the larger one's first digit that isn't 0.
proof fn doubtful_readings_differ(text: Str) {
  require has_doubtful_mark(bare(text)), is_nonzero(text)
  claim not as_written(text, '.', false).has_digits_of(as_written(text, ',', false))

  number = bare(text)
  at = number.size - 4
  mark: Mark = if number[at] == '.' { '.' } else { ',' }
  other: Mark = if number[at] == '.' { ',' } else { '.' }
  (small, large) = (as_written(text, mark, false), as_written(text, other, false))
  prove not text.bytes.has(other)
  prove large.fraction.size == 0
  found = text.bytes.find(mark) else 0
  prove text.bytes == text.bytes[..found] + text.bytes[found..]
  prove not bare(text.bytes[..found]).has(mark)
  prove bare(text.bytes[..found]).size <= at
  prove text.bytes[found..].has(number[at + 1]) and number[at + 1].is_digit()
  prove text.bytes[found..].count(byte => byte.is_digit()) > 0
  prove small.fraction.size > 0
  prove small.whole.size < large.whole.size
  prove large.whole == small.whole + small.fraction
  prove any digit in large.whole { digit != '0' }
  first = large.whole.find_where(digit => digit != '0') else 0
  power = large.whole.size - 1 - first
  prove large.digit(power) != '0'
  prove small.digit(power) == '0'
}

proof fn unbroken_number_is_bare(text: [u8], start: Int, end: Int) {
  require is_unbroken(text), 0 <= start < end <= text.size
  require is_numeric(text[start]), is_numeric(text[end - 1])
  claim bare(text[start..end]) == text[start..end]
}
