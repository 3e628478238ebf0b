// What a conversion makes of one record's text. Only this module can make or change a Draft.
import unicode
import server/store
import ./answer { Decision, Instruction, Result }
import ./candidate { Candidate, all_mean, sole_value }
import ./earlier
import ./readers/amounts
import ./readers/choices
import ./readers/dates
import ./value { Target, Value, has_places_of }

pub type Scope = group | record

pub type Outcome =
  | open   // a question for a steward
  | blank  // The text is only spaces.
  | certain(Value)
  | chosen(Result, Decision, Scope)

pub type Draft {
  pub readonly original: Text,
  pub readonly group: Text,
  pub readonly candidates: List<Candidate>,
  pub readonly outcome: Outcome,
  pub readonly waiting: Decision? = none,  // only for src/earlier.stet
}
  // A text is only converted without a person if all of its readings give the same value.
  claim if @outcome is :certain(value) { sole_value(@candidates) == value }

pub Draft is store.Row { removed = ["edition"] }
pub Draft is Equal

pub fn readings(text: Str, target: Target) -> List<Candidate> {
  match target {
    :date => dates.candidates(text)
    :amount(amount_type) => amounts.candidates(text, amount_type)
    :choice(choice_type) => choices.candidates(text, choice_type)
  }
}

// The rules' proofs can't suppose that a call returns, so these two are about the calls that do.
spec fn is_spaces(text: Str) -> Bool {
  opaque
  if unicode.trim(text) returns trimmed { trimmed.is_empty() }
}

spec fn are_readings(candidates: List<Candidate>, text: Str, target: Target) -> Bool {
  opaque
  if is_spaces(text) { return candidates.is_empty() }
  if readings(text, target) returns found { identical(candidates, found) }
}

// True if the candidates are all of the original's readings for this target, and the original only
// counts as blank if it's spaces.
pub spec fn Draft.is_read_as(self, target: Target) -> Bool {
  are_readings(@candidates, @original, target) and (@outcome is not :blank or is_spaces(@original))
}

// True if its amount, and any that an answer could take from its readings, has the target's places.
pub spec fn Draft.has_places_of(self, target: Target) -> Bool {
  (every candidate in @candidates { candidate.meaning.has_places_of(target) }) and match @outcome {
    :open | :blank => true
    :certain(value) => has_places_of(value, target)
    :chosen(made, _, _) => has_places_of(made.value, target)
  }
}

pub spec fn Draft.is_made_for(self, target: Target) -> Bool {
  @is_read_as(target) and @has_places_of(target)
}

// Reads a text that nobody has answered for yet.
pub fn Draft.new(text: Str, target: Target, group: Str) -> Draft {
  claim result.original == text and result.group == group
  claim result.outcome is not :chosen(_, _, _)
  claim result.is_made_for(target)
  claim if unicode.trim(text).is_empty() {
    result.outcome is :blank
  } else {
    result.candidates == readings(text, target)
      and result.outcome is not :blank
      and (result.outcome is :open) == (sole_value(result.candidates) is none)
  }

  if unicode.trim(text).is_empty() {
    return Draft { original: text, group, candidates: [], outcome: :blank }
  }

  candidates = readings(text, target)
  outcome: Outcome = if sole_value(candidates) is some(value) { :certain(value) } else { :open }
  Draft { original: text, group, candidates, outcome }
}

// True if the outcome is what the first decision that fits makes of the text, or is a question if
// none fits.
pub spec fn Draft.follows(self, decisions: [Decision], target: Target) -> Bool {
  match decisions.first_where(decision => decision.applied_to(@candidates, target) is not none) {
    some(first) => @outcome is :chosen(made, decision, :group)
      and decision == first
      and first.applied_to(@candidates, target) == made
    none => @outcome is :open
  }
}

// Applies the first of its group's decisions that fits, in place of any that it followed before. A
// text with just one reading, or an answer of its own, stays as it is.
pub fn Draft.follow(edit self, decisions: [Decision], target: Target) {
  claim @original == old @original and @group == old @group
  claim identical(@candidates, old @candidates)
  claim if (old self).has_places_of(target) { @has_places_of(target) }
  claim match old @outcome {
    :blank | :certain(_) | :chosen(_, _, :record) => @outcome == old @outcome
    :open | :chosen(_, _, :group) => @follows(decisions, target)
  }

  if @outcome is not (:open | :chosen(_, _, :group)) { return }
  @outcome = :open
  for decision in decisions {
    made = decision.applied_to(@candidates, target) else continue
    @outcome = :chosen(made, decision, :group)
    return
  }
}

// Applies a decision about this record alone. Returns false if it doesn't fit.
pub fn Draft.settle(edit self, decision: Decision, target: Target) -> Bool {
  claim @original == old @original and @group == old @group
  claim identical(@candidates, old @candidates)
  claim if (old self).has_places_of(target) { @has_places_of(target) }
  claim match decision.applied_to(@candidates, target) {
    some(made) => result and @outcome == :chosen(made, decision, :record)
    none => not result and @outcome == old @outcome
  }

  // What a steward types for a record is what it gets, in the target's places.
  claim if decision.answer is :set(value) and value.fitted_to(target) is some(fitted) {
    result and @value() == fitted
  }

  claim if decision.answer is :blank { result and @value() is none and @status() == :answered }

  made = decision.applied_to(@candidates, target) else return false
  @outcome = :chosen(made, decision, :record)
  @waiting = none
  true
}

// Keeps an answer of its own without applying it. Only src/earlier.stet needs that.
pub fn Draft.put_aside(edit self, decision: Decision) {
  claim identical(self, Draft { ..old self, waiting: decision })

  @waiting = decision
}

// Returns none for an open question, as well as for a field that's left empty.
pub fn Draft.value(self) -> Value? {
  claim if @outcome is :chosen(made, _, _) {
    result == made.value
  } else if result is some(value) {
    all_mean(@candidates, value)
  } else {
    @outcome is :open | :blank
  }

  claim if @outcome is :open | :blank { result is none }

  match @outcome {
    :open | :blank => none
    :certain(value) => value
    :chosen(made, _, _) => made.value
  }
}

pub fn Draft.own_decision(self) -> Decision? {
  if @outcome is :chosen(_, decision, :record) { decision } else { @waiting }
}

// The fewest places in which the record's own answer would still fit.
pub fn Draft.places_needed(self) -> Int {
  :chosen(made, decision, :record) = @outcome else return 0
  some(:amount(amount)) = made.value else return 0
  if decision.answer is not :read(Instruction { round: true, .. }) { return amount.places_needed() }

  // An index can't see the conversion. Its first places count once the draft has been read again.
  agreed = earlier.own_places(decision, amount, starting_places: none)
  if made.is_rounded { agreed } else { min(agreed, amount.places_needed()) }
}

pub fn Draft.is_unreadable_question(self) -> Bool { @outcome is :open and @candidates.is_empty() }

pub type Status = open | automatic | answered

pub fn Draft.status(self) -> Status {
  claim (result == :open) == (@outcome is :open)

  match @outcome {
    :open => :open
    :blank | :certain(_) => :automatic
    :chosen(_, _, _) => :answered
  }
}
