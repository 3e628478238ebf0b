// The types that a text field can be converted to, and their values.
import time
import ./amount { Amount, Places }

pub type Value = date(time.Date) | amount(Amount)

const number_characters = ascii_set("0123456789.,+-() ")

// Such as $ or USD. It can't be mistaken for part of a number.
pub type CurrencySign = Text
  where 1 <= it.size <= 16 and it.bytes.all(byte => not number_characters.has(byte)),
    "must have 1 to 16 bytes, with no digit, space or any of .,+-()"

pub type CurrencySigns = List<CurrencySign> where it.size <= 10

// `currency` is the ways in which people write the field's own currency.
pub data AmountType { places: Places, currency: CurrencySigns = [] }
