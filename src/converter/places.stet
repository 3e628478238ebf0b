// Changes the decimal places of an open conversion to amounts.
import error
import /src/amount { Places }
import /src/converter { open_conversion }
import /src/state { Conversion, Pass, State, whole_field }
import /src/validity { is_valid }
import /src/value { AmountType }
import ./passes { BatchSize, advance, batch_size }

// Gives an open conversion's amounts this many places, and does the first batch of reading its
// texts again.
pub fn change_places(
  edit state: State,
  id: Str,
  places: Places,
  now: Moment,
  batch: BatchSize = batch_size,
) {
  claim if fails { identical(state, old state) }
  claim identical(state.cells, old state.cells)
  claim if succeeds {
    (old state).conversions.row(id) is some(was)
      and was.stage == :open
      and was.target is :amount(had)
      and if had.places == places { identical(state, old state) }
  }

  claim if succeeds and is_valid(old state) {
    is_valid(state)
      and state.conversions.row(id)?.target is some(:amount(has))
      and has.places == places
  }

  conversion = open_conversion(state, id)
  :amount(amount_type) = conversion.target
    else fail error.conflict("The conversion isn't to amounts.", code: "wrong_type")
  if places == amount_type.places { return }
  check_room_for_answers(state, id, places)
  state.conversions.put(id, Conversion {
    ..conversion,
    target: :amount(AmountType { ..amount_type, places }),
    first_places: conversion.starting_places(),
  })

  state.passes.put((id, whole_field), Pass { due: now })
  prove if is_valid(old state) { is_valid(state) }
  advance(edit state, id, whole_field, now, batch)
}

// Fails if an answer could only be kept by dropping a digit that its steward didn't agree to lose.
fn check_room_for_answers(state: State, id: Str, places: Places) {
  records = state.drafts.all_by(it => it.places_needed).under(id).after((id, places))
  if records.reversed().limit(1).keys() is [(_, record)] {
    fail no_room("records/{record}", places)
  }

  groups = state.groups.all_by(it => it.places_needed).under(id).after((id, places))
  if groups.reversed().limit(1).keys() is [(_, group)] { fail no_room("groups/{group}", places) }
}

// `path` says whose answer it is, and is under the conversion's own.
fn no_room(path: Str, places: Places) -> error.Error {
  refusal = error.conflict(
    "A steward's answer would lose digits in {places} decimal places. It has to be changed first.",
    code: "too_precise",
  )

  error.with_field(refusal, path)
}
