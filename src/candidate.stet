// The readings that a text can have, and the rule for when nobody has to choose among them.
import json { Json }
import time
import server/store
import ./amount { Amount, Places }
import ./value { Target, Value, has_places_of }

// A way to read a text. Of two that tie for a proposal, the earlier wins.
pub type Reading =
  | month_first
  | day_first
  | year_first
  | days_1900
  | days_1904
  | decimal_point
  | decimal_comma
  | option_name

pub Reading is Json

pub type ShortYear = Int where 0 <= it <= 99
pub data DayOfYear { month: Int, day: Int }
pub type Weekday = Int where 1 <= it <= 7  // Monday is 1.

// What a text says when it's read in one way. Only `exact` can do without a person.
pub type Meaning =
  | exact(Value)
  | unconfirmed(Value)  // such as a misspelled option, another currency or a date with a time
  | short_year(ShortYear, DayOfYear)
  | no_year(DayOfYear)
  | no_day(time.YearMonth)
  | too_precise(Amount, Places)

pub Meaning is store.Row { unconfirmed as "guess" }

// True if any amount that comes of it has the target's places.
pub spec fn Meaning.has_places_of(self, target: Target) -> Bool {
  match self {
    :exact(value) | :unconfirmed(value) => has_places_of(value, target)
    :too_precise(_, places) => if target is :amount(amount_type) { places == amount_type.places }
    :short_year(_, _) | :no_year(_) | :no_day(_) => true
  }
}

// `weekday` is the one that the text names.
pub data Candidate { reading: Reading, meaning: Meaning, weekday: Weekday? = none }

pub spec fn falls_on(value: Value?, weekday: Weekday?) -> Bool {
  if weekday is some(named) { value is some(:date(date)) and date.weekday() == named }
}

// A text that names a weekday can only mean a date that falls on it.
pub fn Candidate.allows(self, value: Value?) -> Bool {
  claim result == falls_on(value, @weekday)

  weekday = @weekday else return true
  value is some(:date(date)) and date.weekday() == weekday
}

// A year outside these is likelier to be a slip of the finger than what was meant.
pub fn is_usual_year(year: Int) -> Bool { 1900 <= year <= 2099 }

fn Candidate.is_in_far_century(self) -> Bool {
  @meaning is :exact(:date(date)) | :unconfirmed(:date(date)) and not is_usual_year(date.year)
}

// A reading in a far century only counts if all of the text's readings are like that.
pub fn Candidate.counts_for_proposals(self, all: [Candidate]) -> Bool {
  not @is_in_far_century() or all.all(other => other.is_in_far_century())
}

// True if there's a reading, and every reading gives just this value.
pub spec fn all_mean(candidates: [Candidate], value: Value) -> Bool {
  candidates.size > 0 and every candidate in candidates { candidate.meaning == :exact(value) }
}

// Returns the value that a text has however it's read, if there is one.
pub fn sole_value(candidates: [Candidate]) -> Value? {
  claim if result is some(value) { all_mean(candidates, value) }
  claim every value: Value {
    if all_mean(candidates, value) { result == value }
  }

  first = try candidates.first()
  :exact(value) = first.meaning else return none
  if candidates.all(candidate => candidate.meaning == first.meaning) { value } else { none }
}
