// A conversion's stages: how it starts, switches, and is canceled or undone.
//
// An open conversion keeps a draft for each cell of its field. A pass drafts the cells that were
// there at the start, and an edit drafts its own cell in the same change. So the switch has nothing
// to copy or catch up on, and only changes the conversion's stage.
//
// What happens while it's open is in converter/. An ordinary conversion needs cells, drafts, passes
// and answers. A change of places or an upgrade starts the first pass again, and the switch waits.
import error
import ./state { Conversion, Field, Pass, State, whole_field }
import ./validity { is_valid, switched_by, walks_skip_nothing }

// Opens a conversion. Its pass is then due.
pub fn start(edit state: State, id: Str, conversion: Conversion) {
  key = (conversion.table, conversion.field)
  if error.found(state.fields.get(key)).conversion is not none {
    fail error.conflict("The field is converted, or is being converted.", code: "not_text")
  }

  state.conversions.insert(id, conversion)
  state.fields.put(key, Field { conversion: id })
  state.passes.insert((id, whole_field), Pass { due: conversion.started_at })
}

// Fails unless the conversion can still be changed.
pub fn open_conversion(state: State, id: Str) -> Conversion {
  conversion = error.found(state.conversions.get(id))
  if conversion.stage != :open {
    fail error.conflict("The conversion is {conversion.stage}.", code: "not_open")
  }

  conversion
}

// Call this after anything that may have removed the last question.
pub fn switch_if_ready(edit state: State, id: Str, now: Moment) {
  if state.is_working(id) or state.count_drafts(id, :open) > 0 { return }
  state.conversions.put(id, Conversion {
    ..state.conversion(id),
    stage: :switched,
    switched_at: now,
  })
}

// Gives up an open conversion. Its drafts and answers are discarded in the background.
pub fn cancel(edit state: State, id: Str, now: Moment) {
  return_to_text(edit state, id, Conversion { ..open_conversion(state, id), stage: :canceled })
  _ = state.passes.remove_range(:under(id))
  state.passes.insert((id, whole_field), Pass { due: now })
}

// Makes a switched field text again. Each cell still has its original, or else the standard form of
// a value that was entered since.
pub fn undo(edit state: State, id: Str) {
  claim succeeds == ((old state).conversions.row(id)?.stage == :switched)
  claim identical(state.cells, old state.cells) and identical(state.drafts, old state.drafts)
  claim if succeeds and is_valid(old state) and walks_skip_nothing() {
    state.conversions.row(id) is some(conversion)
      and switched_by(state, conversion.table, conversion.field) is none
      and every record: Text {
        if state.cells.row((conversion.table, conversion.field, record)) is some(cell) {
          cell.typed?.conversion == id or state.drafts.row((id, record))?.original == cell.text
        }
      }
  }

  conversion = error.found(state.conversions.get(id))
  if conversion.stage != :switched {
    fail error.conflict("The conversion is {conversion.stage}.", code: "not_switched")
  }

  return_to_text(edit state, id, Conversion { ..conversion, stage: :undone })
}

fn return_to_text(edit state: State, id: Str, ended: Conversion) {
  state.conversions.put(id, ended)
  state.fields.put((ended.table, ended.field), Field {})
}
