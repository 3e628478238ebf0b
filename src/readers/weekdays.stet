// Finds the weekday that may come before a date, as in Thu 3/4/2021.
import /src/candidate { Weekday }

const weekday_names: List<Text> = [
  "monday", "tuesday", "wednesday", "thursday", "friday", "saturday", "sunday",
]

const separators = ascii_set(" ,.")

// Returns the weekday that the text begins with, if any, and the rest of the text.
pub fn cut_weekday(normalized: Str) -> (Weekday?, Str) {
  end = normalized.find_in(separators) else return (none, normalized)
  weekday = weekday_number(normalized[..end]) else return (none, normalized)
  (weekday, normalized[end..].trim_start_chars(separators))
}

// Takes a weekday's name in lower case, whole or as its first three letters.
pub fn weekday_number(word: Str) -> Weekday? {
  (try weekday_names.find_where(name => word == name or word == name[..3])) + 1
}
