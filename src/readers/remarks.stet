// Finds the remark that may follow a date or an amount, as in 500 (est).
import unicode
import /src/words { is_numeral }

// Returns what comes before the remark's bracket, or the whole text if it doesn't end with one.
pub fn without_remark(text: Str) -> Str {
  claim text.starts_with(result)
  claim result == text or text[result.size] == '('
  claim every at in result.size..text.size { not text[at].is_digit() }

  opening = text.find_last('(') else return text
  (before, remark) = (text[..opening], text[opening..])
  if ends_with_space(before) and is_remark(remark) { before } else { text }
}

fn ends_with_space(text: Str) -> Bool {
  var characters = text.chars
  characters.next_back() is some(last) and last.is_space()
}

// A numeral could be another date or amount, as in (or 5th).
fn is_remark(text: Str) -> Bool {
  claim if result {
    every byte in text.bytes { not byte.is_digit() }
  }

  inside = unicode.trim(text).strip_prefix("(")?.strip_suffix(")") else return false
  prove every byte in text.bytes {
    if byte.is_digit() { inside.bytes.has(byte) }
  }

  prove every byte in inside.bytes {
    if byte.is_digit() { inside.char_list().has(Char(byte)) }
  }

  prove every character: Char {
    if character is '0'..='9' { is_numeral(character) }
  }

  not inside.chars.any(character => is_numeral(character) or is_bracket(character))
}

// Unicode files its low quotation marks with the opening brackets.
fn is_bracket(character: Char) -> Bool {
  unicode.category(character) is :open_punctuation | :close_punctuation
    and character is not '\u{201a}' | '\u{201e}'
}
