// Finds the remark that may follow a date or an amount, as in 500 (est).
import unicode
import /src/words { is_numeral }

// Returns what comes before the remark's bracket, or the whole text if it doesn't end with one.
pub fn without_remark(text: Str) -> Str {
  opening = text.find_last('(') else return text
  (before, remark) = (text[..opening], text[opening..])
  if ends_with_space(before) and is_remark(remark) { before } else { text }
}

fn ends_with_space(text: Str) -> Bool {
  var characters = text.chars
  characters.next_back() is some(last) and last.is_space()
}

// A numeral could be another date or amount, as in (or 5th).
fn is_remark(text: Str) -> Bool {
  inside = unicode.trim(text).strip_prefix("(")?.strip_suffix(")") else return false
  not inside.chars.any(character => is_numeral(character) or is_bracket(character))
}

// Unicode files its low quotation marks with the opening brackets.
fn is_bracket(character: Char) -> Bool {
  unicode.category(character) is :open_punctuation | :close_punctuation
    and character is not '\u{201a}' | '\u{201e}'
}
