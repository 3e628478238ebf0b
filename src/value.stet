// The types that a text field can be converted to, and their values.
import json { Json }
import time
import ./amount { Amount, Places }
import ./words

pub type Value = date(time.Date) | amount(Amount) | choice(Text)

// In JSON, as in {"type":"amount","places":2}.
pub type Target = date | amount(AmountType) | choice(ChoiceType)
pub Target is Json { tag = :member("type") }

pub fn Target.type_name(self) -> Str {
  match self {
    :date => "date"
    :amount(_) => "amount"
    :choice(_) => "choice"
  }
}

const number_characters = ascii_set("0123456789.,+-() ")

// Such as $ or USD. It can't be mistaken for part of a number.
pub type CurrencySign = Text
  where 1 <= it.size <= 16 and it.bytes.all(byte => not number_characters.has(byte)),
    "must have 1 to 16 bytes, with no digit, space or any of .,+-()"

pub type CurrencySigns = List<CurrencySign> where it.size <= 10

// `currency` is the ways in which people write the field's own currency.
pub data AmountType { places: Places, currency: CurrencySigns = [] }

// An option's name. `key` is its normalized text, which every record is compared with.
pub type Label { pub readonly shown: Text, pub readonly key: Text }

pub Label is Shown {
  fn text(self) -> Text { @shown }
}

pub Label is FromText {
  misfit = "must have 1 to 100 bytes, and not be blank"

  fn read(text: Str) -> Label? {
    key = words.normalized(text)
    if text.size > 100 or key.is_empty() { none } else { Label { shown: text, key } }
  }
}

pub Label is Equal

pub type Labels = List<Label> where 1 <= it.size <= 200

pub data ChoiceType { options: Labels }

// Options that differ only in case or spacing would give a text two exact readings.
pub fn ChoiceType.has_distinct_options(self) -> Bool {
  Set.of(@options.map(option => option.key)).size == @options.size
}
