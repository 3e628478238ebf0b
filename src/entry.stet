// A value as clients send and see it, such as {"text":"March 4"} or {"amount":"12.50"}.
//
// It always names its type, so text from a client that hasn't heard of a switch is refused, and
// isn't taken for a date or an amount. An amount is in quotes, so that no JSON reader rounds it.
import error
import json { Json }
import time
import ./amount { Amount }
import ./answer { Answer, Instruction }
import ./value { Target, Value, has_places_of }

pub type Entry = text(Text) | date(time.Date) | amount(Text) | choice(Text)
pub Entry is Json

pub fn Entry.of(value: Value) -> Entry {
  claim match value {
    :date(date) => result == :date(date)
    :amount(amount) => result is :amount(text) and text == amount.text()
    :choice(option) => result == :choice(option)
  }

  match value {
    :date(date) => :date(date)
    :amount(amount) => :amount(amount.text())
    :choice(option) => :choice(option)
  }
}

pub fn Entry.as_text(self) -> Text {
  match self {
    :text(text) | :amount(text) | :choice(text) => text
    :date(date) => "{date}"
  }
}

const max_size = 10_000

fn check_size(text: Str) {
  if text.size > max_size {
    fail error.bad_request("A value has at most {max_size} bytes.", code: "too_long")
  }
}

fn wrong_type() -> error.Error {
  error.conflict("The field has another type.", code: "wrong_type")
}

// Fails unless this suits a text field.
pub fn Entry.to_text(self) -> Text {
  :text(text) = self else fail wrong_type()
  check_size(text)
  text
}

// Fails unless this suits a field of the target's type.
pub fn Entry.to_value(self, target: Target) -> Value {
  claim if succeeds and self is :amount(text) {
    result is :amount(saved)
      and Amount.read(text) is some(sent)
      and saved.has_digits_of(sent)
      and saved.has_sign_of(sent)
  }

  claim if succeeds { has_places_of(result, target) }
  claim if succeeds and self is :date(date) { result == :date(date) }
  claim if succeeds and self is :choice(option) { result == :choice(option) }

  match (self, target) {
    (:date(date), :date) => :date(date)
    (:amount(text), :amount(amount_type)) => {
      check_size(text)
      written = Amount.read(text)
        else fail error.bad_request("Write an amount like -1234.50.", code: "bad_amount")
      fitted = written.with_places(amount_type.places) else fail error.bad_request(
        "The field has {amount_type.places} decimal places.",
        code: "too_precise",
      )
      :amount(fitted)
    }
    (:choice(option), :choice(choice_type)) => {
      if not choice_type.options.any(label => label.shown == option) {
        fail error.bad_request("That isn't one of the options.", code: "bad_choice")
      }

      :choice(option)
    }
    else => fail wrong_type()
  }
}

// An answer as clients send and see it.
pub type AnswerEntry = read(Instruction) | set(Entry) | blank
pub AnswerEntry is Json

pub fn AnswerEntry.of(answer: Answer) -> AnswerEntry {
  match answer {
    :read(instruction) => :read(instruction)
    :set(value) => :set(Entry.of(value))
    :blank | :blank_unreadable => :blank
  }
}

// Fails unless this suits a conversion to the target.
pub fn AnswerEntry.to_answer(self, target: Target) -> Answer {
  claim if succeeds {
    match self {
      :read(instruction) => result == :read(instruction)
      :set(entry) => entry.to_value(target) returns value and result == :set(value)
      :blank => result is :blank
    }
  }

  match self {
    // A text may resemble several options, so a reading wouldn't say which is meant.
    :read(_) if target is :choice(_) =>
      fail error.bad_request("Set one of the options.", code: "bad_answer")
    :read(instruction) => :read(instruction)
    :set(entry) => :set(entry.to_value(target))
    :blank => :blank
  }
}
