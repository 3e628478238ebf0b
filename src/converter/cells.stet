// Shows and edits what a record holds in a field, at every stage of a conversion.
import /src/candidate { all_mean }
import /src/converter { switch_if_ready }
import /src/draft { Draft }
import /src/entry { Entry }
import /src/state { Cell, State, Typed }
import /src/validity { carries_on, has_switched, is_valid, switched_by, walks_skip_nothing }
import ./drafts { put_draft }

// What's shown is what a person chose, or what all of the text's readings mean, or is empty for a
// text of spaces.
spec fn is_fairly_shown(draft: Draft, shown: Entry?) -> Bool {
  match draft.outcome {
    :chosen(made, _, _) => shown == made.value.map(Entry.of)
    :certain(value) => shown == Entry.of(value) and all_mean(draft.candidates, value)
    :blank => shown is none
    :open => false
  }
}

// Returns what people see in a record's field.
pub fn entry(state: State, table: Str, field: Str, record: Str) -> Entry? {
  claim match (state.cells.row((table, field, record)), switched_by(state, table, field)) {
    (none, _) => result is none
    (some(cell), none) => result == :text(cell.text)
    (some(cell), some(id)) => if cell.typed is some(typed) and typed.conversion == id {
      result == Entry.of(typed.value)
    } else if is_valid(state) and walks_skip_nothing() {
      state.conversions.row(id) is some(conversion)
        and state.drafts.row((id, record)) is some(draft)
        and draft.original == cell.text
        and draft.is_made_for(conversion.target)
        and is_fairly_shown(draft, result)
    }
  }

  cell = try state.cells.get((table, field, record))
  (id, _) = state.conversion_of(table, field, :switched) else return :text(cell.text)
  if cell.typed is some(typed) and typed.conversion == id { return Entry.of(typed.value) }
  draft = state.drafts.get((id, record)) else panic("every cell had a draft at the switch")
  Entry.of(try draft.value())
}

// Edits a record's field, or with none empties it. Fails if the entry doesn't suit the field.
pub fn set_entry(edit state: State, table: Str, field: Str, record: Str, new: Entry?, now: Moment) {
  claim if succeeds { carries_on(old state, state, now) }
  claim state.cells.differs_only_at(old state.cells, (table, field, record))

  // A text field takes any text within the limit, or the one that it has, and keeps it exactly.
  claim if switched_by(old state, table, field) is none and new is some(:text(text)) {
    succeeds == (text.size <= 10_000 or (old state).cells.row((table, field, record))?.text == text)
      and if succeeds { state.cells.row((table, field, record))?.text == text }
  }

  // Sending back what's shown is never refused, and changes nothing.
  claim if new == entry(old state, table, field, record) {
    succeeds and identical(state, old state)
  }

  // After a switch, the cell gets the value that was sent, unless it was showing that already.
  claim if succeeds
      and switched_by(old state, table, field) is some(id)
      and new is some(sent)
      and new != entry(old state, table, field, record) {
    key = (table, field, record)
    state.conversions.row(id) is some(conversion)
      and sent.to_value(conversion.target) returns value
      and if entry(old state, table, field, record)?.as_text() == Entry.of(value).as_text() {
        identical(state.cells.row(key), (old state).cells.row(key))
      } else {
        state.cells.row(key)
          == Cell { text: Entry.of(value).as_text(), typed: Typed { conversion: id, value } }
      }
  }

  // While a conversion is open, an edit leaves the record with a draft of just the text that was
  // sent.
  claim if succeeds and (old state).conversion_of(table, field, :open) is some((id, _)) {
    had = (old state).cells.row((table, field, record))?.text
    if new is some(:text(text)) and had != text {
      state.cells.row((table, field, record))?.text == text
        and state.drafts.row((id, record))?.original == text
    } else if new is none and had is not none {
      state.drafts.row((id, record)) is none
    }
  }

  // What's shown can always be sent back, though its decimal places may take it past the limit.
  shown = entry(state, table, field, record)
  if new == shown { return }

  cell: Cell? = if new is some(sent) { cell_for(state, table, field, sent) } else { none }

  // Saving what's already there mustn't cost the record its original text, or a steward's answer.
  if shown?.as_text() == cell?.text { return }
  set_cell(edit state, table, field, record, cell, now)
}

// A cell holds a value just when its field has switched.
spec fn suits_the_field(state: State, table: Str, field: Str, new: Cell?) -> Bool {
  cell = new else return true
  id = state.fields.row((table, field))?.conversion else return cell.typed is none
  if has_switched(state, id) { cell.typed?.conversion == id } else { cell.typed is none }
}

// Every change to a cell goes through here, so that an open conversion sees it.
pub fn set_cell(edit state: State, table: Str, field: Str, record: Str, new: Cell?, now: Moment) {
  require record != ""
  claim if suits_the_field(old state, table, field, new) { carries_on(old state, state, now) }
  claim identical(state.cells.row((table, field, record)), new)
  claim state.cells.differs_only_at(old state.cells, (table, field, record))

  match new {
    some(cell) => state.cells.put((table, field, record), cell)
    none => state.cells.remove((table, field, record))
  }

  (id, conversion) = state.conversion_of(table, field, :open) else return
  match new {
    some(cell) => put_draft(edit state, id, conversion, record, cell.text)
    none => state.drafts.remove((id, record))
  }

  switch_if_ready(edit state, id, now)
}

fn cell_for(state: State, table: Str, field: Str, sent: Entry) -> Cell {
  (id, conversion) = state.conversion_of(table, field, :switched)
    else return Cell { text: sent.to_text() }
  value = sent.to_value(conversion.target)
  Cell { text: Entry.of(value).as_text(), typed: Typed { conversion: id, value } }
}
