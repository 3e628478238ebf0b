// Cuts text into pieces, without regard to case or spacing.
import unicode

// Returns the text in lower case, with one space between its words and none around them.
pub fn normalized(text: Str) -> Text { unicode.words(unicode.name_key(text)).join(" ") }

pub fn is_numeral(character: Char) -> Bool {
  unicode.category(character) is :decimal_number | :letter_number | :other_number
}

pub type Kind = digits | letters | other

fn kind(byte: u8) -> Kind {
  if byte.is_digit() {
    :digits
  } else if byte.is_letter() or byte >= 0x80 {
    :letters
  } else {
    :other
  }
}

pub data Run { kind: Kind, text: Str }

// Everything outside ASCII counts as a letter, so no run ends inside a character.
pub fn runs(text: Str) -> List<Run> {
  var found = List<Run>(), start = 0
  for end in 1..=text.size {
    if end < text.size and kind(text[end]) == kind(text[start]) { continue }
    found.push(Run { kind: kind(text[start]), text: text[start..end] })
    start = end
  }

  found
}
