// Reads dates as people write them, such as 3/4/21, March 4 and 4th of March, 2021.
import time
import /src/candidate {
  Candidate, DayOfYear, Meaning, Reading, ShortYear, Weekday, falls_on, is_usual_year, sole_value,
}
import /src/words
import ./remarks { without_remark }
import ./times { without_time }
import ./weekdays { cut_weekday }

const month_names: List<Text> = [
  "january", "february", "march", "april", "may", "june",
  "july", "august", "september", "october", "november", "december",
]

const separators = ascii_set(" /-.,'")
const leap_year = 2000

// The days that spreadsheets count from.
const epochs: List<(Reading, time.Date)> = [
  (:days_1900, time.Date { year: 1899, month: 12, day: 30 }),
  (:days_1904, time.Date { year: 1904, month: 1, day: 1 }),
]

// One of a date's two or three parts. `small` has one or two digits, and `year` has four.
type Part = small(Int, digits: Int) | year(Int) | ordinal(Int) | month_name(Int)

// Returns every valid reading of the text.
pub fn candidates(text: Str) -> List<Candidate> {
  // Each reading keeps the text's weekday, and one that's a full date falls on it.
  claim every candidate in result {
    candidate.weekday == cut_weekday(words.normalized(text)).0
      and if candidate.meaning is :exact(value) | :unconfirmed(value) {
        falls_on(value, candidate.weekday)
      }
  }

  // Nobody is spared the question by a weekday, a remark or a time.
  claim if result.any(candidate => candidate.meaning is :exact(_)) {
    plain = words.normalized(text)
    cut_weekday(plain).0 is none and without_remark(plain) == plain and without_time(plain) == plain
  }

  // No slip of the finger puts a date in a far century without a person.
  claim every candidate in result {
    if candidate.meaning is :exact(:date(date)) { 1900 <= date.year <= 2099 }
  }

  normalized = words.normalized(text)
  (weekday, rest) = cut_weekday(normalized)
  date = without_time(without_remark(rest).trim_end())
  found = bare_readings(date)
  if date.size == normalized.size { return found }
  found.filter_map(candidate => to_confirm(candidate, weekday))
}

// What was around the date may have mattered, so a person has to agree to leave it out. Returns
// none for a full date that falls on another weekday.
fn to_confirm(bare: Candidate, weekday: Weekday?) -> Candidate? {
  candidate = Candidate { ..bare, weekday }
  :exact(value) | :unconfirmed(value) = candidate.meaning else return candidate
  if candidate.allows(value) {
    Candidate { ..candidate, meaning: :unconfirmed(value) }
  } else {
    none
  }
}

// The readings of a date that has nothing around it.
fn bare_readings(date: Str) -> List<Candidate> {
  claim every candidate in result { candidate.weekday is none }

  if date.bytes.all(byte => byte.is_digit()) {
    if date.size == 8 { return unseparated(date) }
    if date.size == 5 and date.to_int() is some(days) and days >= 10_000 { return counted(days) }
  }

  readings_of(parts(date) else return [])
}

// Five digits may be a spreadsheet's day number, or may not be a date at all.
fn counted(days: Int) -> List<Candidate> {
  claim every candidate in result {
    candidate.meaning is :unconfirmed(_) and candidate.weekday is none
  }

  epochs.map(((reading, epoch)) => {
    date = epoch.plus_days(days) else panic("five digits count fewer than 300 years")
    Candidate { reading, meaning: :unconfirmed(:date(date)) }
  })
}

// Eight digits have the year at one end or the other.
fn unseparated(digits: Str) -> List<Candidate> {
  year_last = parts("{digits[..2]} {digits[2..4]} {digits[4..]}") else []
  year_first = parts("{digits[..4]} {digits[4..6]} {digits[6..]}") else []
  readings_of(year_last) + readings_of(year_first)
}

fn readings_of(parts: [Part]) -> List<Candidate> {
  // No year or day is made up.
  claim every candidate in result {
    if candidate.meaning is :exact(_) { parts.size == 3 }
  }

  var found = List<Candidate>()
  match parts {
    [month, :year(year)] => add(edit found, :month_first, whole_month(year, month))
    [:year(year), month] => add(edit found, :year_first, whole_month(year, month))
    [first, second] => {
      add(edit found, :month_first, meaning(none, month: first, day: second))
      add(edit found, :day_first, meaning(none, month: second, day: first))
    }
    [first, second, third] => {
      add(edit found, :month_first, meaning(third, month: first, day: second))
      add(edit found, :day_first, meaning(third, month: second, day: first))
      add(edit found, :year_first, meaning(first, month: second, day: third))
    }
    else => {}
  }

  found
}

fn add(edit found: List<Candidate>, reading: Reading, meaning: Meaning?) {
  if meaning is some(valid) { found.push(Candidate { reading, meaning: valid }) }
}

fn whole_month(year: Int, month: Part) -> Meaning? {
  :small(month_number, _) | :month_name(month_number) = month else return none
  :no_day((try time.Date.of(year, month_number, 1)).year_month())
}

// Returns none if no year has such a day, or a part can't play its role.
fn meaning(year: Part?, month: Part, day: Part) -> Meaning? {
  :small(month_number, _) | :month_name(month_number) = month else return none
  :small(day_number, _) | :ordinal(day_number) = day else return none
  day_of_year = DayOfYear { month: month_number, day: day_number }
  match year {
    some(:year(full)) => {
      date = try time.Date.of(full, month_number, day_number)
      if is_usual_year(full) { :exact(:date(date)) } else { :unconfirmed(:date(date)) }
    }
    some(:small(short, 2)) => {
      // The 2000s have every leap day that the 1900s have.
      _ = try time.Date.of(2000 + short, month_number, day_number)
      :short_year(try ShortYear.of(short), day_of_year)
    }
    some(_) => none
    none => {
      _ = try time.Date.of(leap_year, month_number, day_number)
      :no_year(day_of_year)
    }
  }
}

// Returns none if the text has anything else in it, since that may change what it means.
fn parts(normalized: Str) -> List<Part>? {
  runs = words.runs(normalized.trim_suffix("."))
  var found = List<Part>()
  for at, run in runs {
    match run.kind {
      :digits => found.push(try number(run.text))
      :letters if is_ordinal_suffix(run.text) and at > 0 and runs[at - 1].kind == :digits => {
        :small(day, _) = try found.pop() else return none
        found.push(:ordinal(day))
      }
      :letters if run.text == "of" and found.last() is some(:ordinal(_)) => {}
      :letters => found.push(:month_name(try month_number(run.text)))
      :other => {
        is_between = 0 < at < runs.size - 1
        if not is_between or not run.text.bytes.all(byte => separators.has(byte)) { return none }
      }
    }
  }

  found
}

fn number(digits: Str) -> Part? {
  value = try digits.to_int()
  if digits.size <= 2 { return :small(value, digits.size) }
  if digits.size == 4 and value >= 1000 { :year(value) } else { none }
}

pub fn is_ordinal_suffix(word: Str) -> Bool { word is "st" | "nd" | "rd" | "th" }

// Takes a month's name in lower case, whole or shortened.
pub fn month_number(word: Str) -> Int? {
  if word == "sept" { return 9 }
  (try month_names.find_where(name => word == name or word == name[..3])) + 1
}

// A date that's valid with its first two numbers either way round is never taken for granted.
pub proof fn swappable_dates_are_doubtful(first: Int, second: Int, year: Int, sizes: (Int, Int)) {
  require first != second
  require time.Date.of(year, first, second) is not none,
    time.Date.of(year, second, first) is not none
  claim sole_value(readings_of([:small(first, sizes.0), :small(second, sizes.1), :year(year)]))
    is none
}
