// The types that a text field can be converted to, and their values.
import json { Json }
import time
import ./amount { Amount, Places }
import ./words

pub type Value = date(time.Date) | amount(Amount) | choice(Text)

// In JSON, as in {"type":"amount","places":2}.
pub type Target = date | amount(AmountType) | choice(ChoiceType)
pub Target is Json { tag = :member("type") }

pub fn Target.type_name(self) -> Str {
  match self {
    :date => "date"
    :amount(_) => "amount"
    :choice(_) => "choice"
  }
}

pub fn Target.places(self) -> Places? {
  if self is :amount(amount_type) { amount_type.places } else { none }
}

// True unless it's an amount whose number of places isn't the target's.
pub spec fn has_places_of(value: Value?, target: Target) -> Bool {
  if value is some(:amount(amount)) and target is :amount(amount_type) {
    amount.fraction.size == amount_type.places
  }
}

// Gives an amount the target's places. Returns none if that would drop a digit other than 0.
pub fn Value.fitted_to(self, target: Target) -> Value? {
  claim has_places_of(result, target)
  claim if has_places_of(self, target) { result == self }
  claim if self is :amount(amount) and target is :amount(amount_type) {
    match result {
      some(:amount(fitted)) =>
        fitted.has_digits_of(amount) and (fitted == amount or fitted.has_sign_of(amount))
      some(_) => false
      none => any at in amount_type.places..amount.fraction.size { amount.fraction[at] != '0' }
    }
  }

  (:amount(amount), :amount(amount_type)) = (self, target) else return self
  if amount.fraction.size == amount_type.places { return self }
  :amount(try amount.with_places(amount_type.places))
}

const number_characters = ascii_set("0123456789.,+-() ")

// Such as $ or USD. It can't be mistaken for part of a number.
pub type CurrencySign = Text
  where 1 <= it.size <= 16 and it.bytes.all(byte => not number_characters.has(byte)),
    "must have 1 to 16 bytes, with no digit, space or any of .,+-()"

pub type CurrencySigns = List<CurrencySign> where it.size <= 10

// `currency` is the ways in which people write the field's own currency.
pub data AmountType { places: Places, currency: CurrencySigns = [] }

// An option's name. `key` is its normalized text, which every record is compared with.
pub type Label { pub readonly shown: Text, pub readonly key: Text }

pub Label is Shown {
  fn text(self) -> Text { @shown }
}

pub Label is FromText {
  misfit = "must have 1 to 100 bytes, and not be blank"

  fn read(text: Str) -> Label? {
    key = words.normalized(text)
    if text.size > 100 or key.is_empty() { none } else { Label { shown: text, key } }
  }
}

pub Label is Equal

pub type Labels = List<Label> where 1 <= it.size <= 200

pub data ChoiceType { options: Labels }

// Options that differ only in case or spacing would give a text two exact readings.
pub fn ChoiceType.has_distinct_options(self) -> Bool {
  Set.of(@options.map(option => option.key)).size == @options.size
}
