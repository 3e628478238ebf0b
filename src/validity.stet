// What's true of the stored rows after every change. None of this runs. `State.rules` has each
// route and job prove that it stays true, and the proofs of the other rules rest on it.
import ./state { Conversion, State }

// A field names its conversion from the start until it's canceled or undone.
spec fn fields_are_linked(state: State) -> Bool {
  (every table: Text, field: Text {
    if state.fields.row((table, field))?.conversion is some(id) {
      state.conversions.row(id) is some(conversion)
        and conversion.table == table
        and conversion.field == field
        and conversion.stage is :open | :switched
    }
  })
    and every id: Text {
      if state.conversions.row(id) is some(conversion) and conversion.stage is :open | :switched {
        state.fields.row((conversion.table, conversion.field))?.conversion == id
      }
    }
}

spec fn switches_are_dated(state: State) -> Bool {
  every id: Text {
    if state.conversions.row(id) is some(conversion) {
      (conversion.switched_at is not none) == (conversion.stage is :switched | :undone)
    }
  }
}

// No work is left over after a switch.
spec fn passes_are_needed(state: State) -> Bool {
  every id: Text, group: Text {
    if state.passes.row((id, group)) is not none {
      state.conversions.row(id)?.stage is some(:open | :canceled)
    }
  }
}

pub spec fn is_valid(state: State) -> Bool {
  fields_are_linked(state) and switches_are_dated(state) and passes_are_needed(state)
}

pub proof fn new_state_is_valid() { claim is_valid(State {}) }

pub spec fn has_switched(state: State, id: Str) -> Bool {
  state.conversions.row(id)?.stage is some(:switched | :undone)
}

// All that has happened to any conversion is that an open one may have switched at `now`.
spec fn at_most_switches(before: State, after: State, now: Moment) -> Bool {
  every id: Text {
    identical(after.conversions.row(id), before.conversions.row(id))
      or (before.conversions.row(id) is some(was)
        and was.stage == :open
        and after.conversions.row(id) is some(conversion)
        and identical(conversion, Conversion { ..was, stage: :switched, switched_at: now }))
  }
}

spec fn keeps_originals(before: State, after: State) -> Bool {
  every id: Text, record: Text {
    if has_switched(before, id) {
      identical(after.drafts.row((id, record)), before.drafts.row((id, record)))
    }
  }
}

// What an edit, an answer or a batch of work may do. It's also true of several in a row.
pub spec fn carries_on(before: State, after: State, now: Moment) -> Bool {
  if is_valid(before) {
    is_valid(after)
      and identical(after.fields, before.fields)
      and at_most_switches(before, after, now)
      and keeps_originals(before, after)
  }
}

// Nothing has changed but this conversion's drafts, and any groups.
pub spec fn changes_only_drafts(before: State, after: State, id: Str) -> Bool {
  identical(after, State { ..before, drafts: after.drafts, groups: after.groups })
    and every other: Text, record: Text {
      other == id
        or identical(after.drafts.row((other, record)), before.drafts.row((other, record)))
    }
}
