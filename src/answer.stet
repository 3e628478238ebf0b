// What a steward can say about a group of texts, and what that makes of each one.
import json { Json }
import time
import ./amount { Places }
import ./candidate { Candidate, Meaning, Reading, falls_on }
import ./value { Target, Value, has_places_of }

pub type CenturyStart = Int where 1900 <= it <= 2000
pub type Year = Int where 1000 <= it <= 9999
pub type DayOfMonth = first | last

// A reading, along with whatever the texts leave unsaid.
pub data Instruction is Json {
  reading: Reading,
  years_from: CenturyStart? = none,  // the first of the 100 years that two digits may stand for
  year: Year? = none,  // for dates that have none
  day: DayOfMonth? = none,  // for dates that are just a month and a year
  round: Bool = false,  // lets an amount lose the places that the field has no room for
}

// `blank_unreadable` is what a blank means for a group whose texts differ.
pub type Answer = read(Instruction) | set(Value) | blank | blank_unreadable

// `places` are those that a conversion to amounts had when it was given. Where an earlier version
// left them out, src/earlier.stet fills them in before the decision is used.
pub data Decision { answer: Answer, by: Text, at: Moment, places: Places? = none }

pub fn Decision.new(answer: Answer, by: Str, at: Moment, target: Target) -> Decision {
  Decision { answer, by, at, places: target.places() }
}

// Leave to round holds for the places that it was given for, and for more.
fn Decision.may_round_to(self, places: Int) -> Bool {
  @answer is :read(instruction)
    and instruction.round
    and @places is some(agreed)
    and places >= agreed
}

// What a text can't be read without: a steward's say-so, or one of an instruction's fields.
pub type Need = nothing | confirmation | years_from | year | day | round

pub fn need_of(meaning: Meaning) -> Need {
  match meaning {
    :exact(_) => :nothing
    :unconfirmed(_) => :confirmation
    :short_year(_, _) => :years_from
    :no_year(_) => :year
    :no_day(_) => :day
    :too_precise(_, _) => :round
  }
}

pub fn Instruction.meets(self, need: Need) -> Bool {
  match need {
    :nothing | :confirmation => true
    :years_from => @years_from is not none
    :year => @year is not none
    :day => @day is not none
    :round => @round
  }
}

// No value means that the field is left empty.
pub data Result { value: Value?, is_rounded: Bool = false }

// True if this is what the text means, with what it leaves unsaid taken from the instruction.
spec fn Instruction.gives(self, meaning: Meaning, made: Result) -> Bool {
  match meaning {
    :exact(value) | :unconfirmed(value) => made == Result { value }
    :short_year(short, day) => made.value is some(:date(date))
      and (date.month, date.day) == (day.month, day.day)
      and date.year % 100 == short
      and @years_from is some(first)
      and first <= date.year < first + 100
    :no_year(day) => made.value is some(:date(date))
      and (date.month, date.day) == (day.month, day.day)
      and @year == date.year
    :no_day(month) => made.value is some(:date(date))
      and (date.year, date.month) == (month.year, month.month)
      and @day is some(day)
      and date.day == if day == :first { 1 } else { time.days_in_month(month.year, month.month) }

    // An amount is only rounded if the steward asked for that, and the result then says so.
    :too_precise(amount, places) =>
      @round and made.is_rounded and made.value == :amount(amount.rounded(places))
  }
}

// A decision is stored as it was given, so an amount that it sets may have other places than the
// conversion has now. Returns none if there's no room for that amount.
pub fn Answer.fitted_to(self, target: Target) -> Answer? {
  :set(value) = self else return self
  :set(try value.fitted_to(target))
}

// Returns none if the decision doesn't fit a text that has these readings for this target.
pub fn Decision.applied_to(self, candidates: [Candidate], target: Target) -> Result? {
  claim if every candidate in candidates { candidate.meaning.has_places_of(target) } {
    has_places_of(result?.value, target)
  }

  // No amount is rounded to fewer places than its steward agreed to.
  claim if result is some(made) and made.is_rounded and made.value is some(:amount(amount)) {
    @answer is :read(instruction)
      and instruction.round
      and @places is some(agreed)
      and amount.fraction.size >= agreed
  }

  made = try (try @answer.fitted_to(target)).applied_to(candidates)
  if made.is_rounded
      and made.value is some(:amount(amount))
      and not @may_round_to(amount.fraction.size) {
    return none
  }

  made
}

// Returns none if the answer doesn't fit a text that has these readings.
pub fn Answer.applied_to(self, candidates: [Candidate]) -> Result? {
  claim match self {
    :blank => result == Result { value: none }
    :blank_unreadable => if candidates.is_empty() {
      result == Result { value: none }
    } else {
      result is none
    }
    :set(value) => result == Result { value }
    :read(instruction) => if result is some(made) {
      any candidate in candidates {
        candidate.reading == instruction.reading
          and instruction.gives(candidate.meaning, made)
          and falls_on(made.value, candidate.weekday)
      }
    }
  }

  // An amount that a reading gives is that reading's own, unless the steward asked for rounding,
  // and the result says that it's rounded.
  claim if self is :read(instruction)
      and result is some(made)
      and made.value is some(:amount(amount)) {
    (instruction.round and made.is_rounded) or any candidate in candidates {
      candidate.reading == instruction.reading
        and (candidate.meaning == :exact(:amount(amount))
          or candidate.meaning == :unconfirmed(:amount(amount)))
    }
  }

  match self {
    :blank => Result { value: none }
    :blank_unreadable => if candidates.is_empty() { Result { value: none } } else { none }
    :set(value) => Result { value }
    :read(instruction) => {
      candidate = try candidates.first_where(candidate => candidate.reading == instruction.reading)
      made = try instruction.complete(candidate.meaning)
      if candidate.allows(made.value) { made } else { none }
    }
  }
}

fn Instruction.complete(self, meaning: Meaning) -> Result? {
  claim if meaning is :exact(value) | :unconfirmed(value) { result == Result { value } }
  claim if result is some(made) { @gives(meaning, made) }

  match meaning {
    :exact(value) | :unconfirmed(value) => Result { value }
    :short_year(short, day) => {
      first = try @years_from
      year = first + (short - first).floor_mod(100)
      Result { value: :date(try time.Date.of(year, day.month, day.day)) }
    }
    :no_year(day) => Result { value: :date(try time.Date.of(try @year, day.month, day.day)) }
    :no_day(month) => match try @day {
      :first => Result { value: :date(month.first_day()) }
      :last => Result { value: :date(month.last_day()) }
    }
    :too_precise(amount, places) => {
      if not @round { return none }
      Result { value: :amount(amount.rounded(places)), is_rounded: true }
    }
  }
}

pub fn Answer.reading(self) -> Reading? {
  if self is :read(instruction) { instruction.reading } else { none }
}

pub fn Decision.reading(self) -> Reading? { @answer.reading() }

// True if it reads a text that has these candidates as an amount, given this many places.
fn Decision.fits_in(self, places: Places, candidates: [Candidate]) -> Bool {
  :read(instruction) = @answer else return false
  candidates.any(candidate => {
    candidate.reading == instruction.reading
      and candidate.meaning is :exact(:amount(amount))
        | :unconfirmed(:amount(amount))
        | :too_precise(amount, _)
      and (@may_round_to(places) or amount.places_needed() <= places)
  })
}

// Returns those of a group's decisions that a text may follow once the places have changed.
//
// With two places, 1,255 doesn't fit decimal_comma, and may be settled as 1255 by a later answer.
// With three, the first that fits would make it 1.255. So this goes through the decisions with the
// places that each was given for, and keeps the last that settled the text, and any after it that
// read the text the same way.
pub fn in_force(decisions: [Decision], candidates: [Candidate]) -> List<Decision> {
  claim every decision in result { decisions.has(decision) }

  // So however many places there are now, the text has the same decimal mark.
  claim if not candidates.is_empty() {
    every one in result, other in result { one.reading() == other.reading() }
  }

  if candidates.is_empty() { return copy decisions }

  var kept = List<Decision>()
  for decision in decisions {
    if not candidates.any(candidate => candidate.reading == decision.reading()) { continue }
    places = decision.places else panic("a decision about amounts has its places")
    was_open = not kept.any(earlier => earlier.fits_in(places, candidates))
    if was_open and decision.fits_in(places, candidates) { kept.clear() }
    if kept.all(earlier => earlier.reading() == decision.reading()) { kept.push(decision) }
  }

  kept
}
