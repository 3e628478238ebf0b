// Finds the time that may follow a date, such as 9:30 pm or t23:30:00.5-05:00.

const digits = ascii_set("0123456789")

// Returns what comes before the time, or the whole text if it doesn't end with one.
pub fn without_time(normalized: Str) -> Str {
  colon = normalized.find(':') else return normalized
  before = normalized[..colon].trim_end_chars(digits)
  if not is_time(normalized[before.size..]) { return normalized }
  before.strip_suffix(", ")
    else before.strip_suffix(" ")
    else before.strip_suffix("t")
    else normalized
}

fn is_time(text: Str) -> Bool {
  rest = after_minutes(text) else return false
  ending = (after_seconds(rest) else rest).trim_prefix(" ")
  ending is "" | "am" | "pm" | "z" or is_offset(ending)
}

fn is_offset(text: Str) -> Bool {
  text.size == "-05:00".size and text[0] is '+' | '-' and after_minutes(text[1..]) == ""
}

// Returns none unless the text begins with hours and minutes.
fn after_minutes(text: Str) -> Str? {
  end = text.skip(0, digits)
  if end > 2 or (try text[..end].to_int()) > 23 { return none }
  after_sixtieths(text[end..])
}

fn after_seconds(text: Str) -> Str? {
  rest = try after_sixtieths(text)
  if rest.bytes is ['.', '0'..='9', ..] { rest[rest.skip(1, digits)..] } else { rest }
}

fn after_sixtieths(text: Str) -> Str? {
  if text.bytes is [':', '0'..='5', '0'..='9', ..] { text[3..] } else { none }
}
