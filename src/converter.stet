// How a conversion runs, as changes to the State.
//
// An open conversion keeps a draft for each cell of its field. A pass drafts the cells that were
// there at the start, and an edit drafts its own cell in the same change. So the switch has nothing
// to copy or catch up on, and only changes the conversion's stage.
import error
import ./draft { Draft }
import ./entry { Entry }
import ./shape { group_id, shape_of }
import ./state { Cell, Conversion, Field, Group, Pass, State, Typed }
import ./value { Target }

pub type BatchSize = Int where it >= 1

// Other writers wait while a batch is done.
pub const batch_size = 200

// Returns what people see in a record's field.
pub fn entry(state: State, table: Str, field: Str, record: Str) -> Entry? {
  cell = try state.cells.get((table, field, record))
  (id, _) = state.conversion_of(table, field, :switched) else return :text(cell.text)
  if cell.typed is some(typed) and typed.conversion == id { return Entry.of(typed.value) }
  draft = state.drafts.get((id, record)) else panic("every cell had a draft at the switch")
  Entry.of(try draft.value())
}

// Edits a record's field, or with none empties it. Fails if the entry doesn't suit the field.
pub fn set_entry(edit state: State, table: Str, field: Str, record: Str, new: Entry?, now: Moment) {
  key = (table, field, record)
  if new is some(sent) {
    cell = cell_for(state, table, field, sent)

    // Saving what's already there mustn't cost the record its original text, or a steward's answer.
    if entry(state, table, field, record)?.as_text() == cell.text { return }
    state.cells.put(key, cell)
  } else {
    state.cells.remove(key)
  }

  (id, conversion) = state.conversion_of(table, field, :open) else return
  match state.cells.get(key) {
    some(cell) => put_draft(edit state, id, conversion.target, record, cell.text)
    none => state.drafts.remove((id, record))
  }

  switch_if_ready(edit state, id, now)
}

fn cell_for(state: State, table: Str, field: Str, sent: Entry) -> Cell {
  (id, conversion) = state.conversion_of(table, field, :switched)
    else return Cell { text: sent.to_text() }
  value = sent.to_value(conversion.target)
  Cell { text: Entry.of(value).as_text(), typed: Typed { conversion: id, value } }
}

fn put_draft(edit state: State, id: Str, target: Target, record: Str, text: Str) {
  shape = shape_of(text, target)
  group = group_id(shape)
  if not state.groups.has((id, group)) { state.groups.insert((id, group), Group { shape }) }
  state.drafts.put((id, record), Draft(text, target, group))
}

// Opens a conversion. Its pass is then due.
pub fn start(edit state: State, id: Str, conversion: Conversion) {
  key = (conversion.table, conversion.field)
  if error.found(state.fields.get(key)).conversion is not none {
    fail error.conflict("The field is converted, or is being converted.", code: "not_text")
  }

  state.conversions.insert(id, conversion)
  state.fields.put(key, Field { conversion: id })
  state.passes.insert(id, Pass { due: conversion.started_at })
}

// Does the next batch of a pass.
pub fn advance(edit state: State, id: Str, now: Moment, batch: BatchSize = batch_size) {
  pass = state.passes.get(id) else panic("only a pass that's there is advanced")
  done = scan(edit state, id, pass.after, batch)
  if done.size == batch {
    state.passes.put(id, Pass { after: done[batch - 1], due: max(pass.due, now) + 1ms })
  } else {
    state.passes.remove(id)
    switch_if_ready(edit state, id, now)
  }
}

// Drafts the next cells, and returns their records.
fn scan(edit state: State, id: Str, after: Str, batch: BatchSize) -> List<Text> {
  Conversion { table, field, target, .. } = state.conversion(id)
  cells =
    state.cells.all().under((table, field)).after((table, field, after)).limit(batch).to_list()
  for ((_, _, record), cell) in cells {
    // An edit may have drafted it already.
    if not state.drafts.has((id, record)) { put_draft(edit state, id, target, record, cell.text) }
  }

  cells.map((((_, _, record), _)) => record)
}

// Call this after anything that may have removed the last question.
fn switch_if_ready(edit state: State, id: Str, now: Moment) {
  if state.passes.has(id) or state.count_drafts(id, :open) > 0 { return }
  state.conversions.put(id, Conversion {
    ..state.conversion(id),
    stage: :switched,
    switched_at: now,
  })
}
