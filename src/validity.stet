// What's true of the stored rows after every change. None of this runs. `State.rules` has each
// route and job prove that it stays true, and the proofs of the other rules rest on it.
import server/store
import ./state { Conversion, State, whole_field }

// A field names its conversion from the start until it's canceled or undone.
spec fn fields_are_linked(state: State) -> Bool {
  (every table: Text, field: Text {
    if state.fields.row((table, field))?.conversion is some(id) {
      state.conversions.row(id) is some(conversion)
        and conversion.table == table
        and conversion.field == field
        and conversion.stage is :open | :switched
    }
  })
    and every id: Text {
      if state.conversions.row(id) is some(conversion) and conversion.stage is :open | :switched {
        state.fields.row((conversion.table, conversion.field))?.conversion == id
      }
    }
}

spec fn switches_are_dated(state: State) -> Bool {
  every id: Text {
    if state.conversions.row(id) is some(conversion) {
      (conversion.switched_at is not none) == (conversion.stage is :switched | :undone)
    }
  }
}

// No work is left over after a switch.
spec fn passes_are_needed(state: State) -> Bool {
  every id: Text, group: Text {
    if state.passes.row((id, group)) is not none {
      state.conversions.row(id)?.stage is some(:open | :canceled)
    }
  }
}

// Until the switch, a draft is of its record's present text. After it, none is a question.
spec fn drafts_are_current(state: State) -> Bool {
  every id: Text, record: Text {
    if state.drafts.row((id, record)) is some(draft) {
      state.conversions.row(id) is some(conversion) and match conversion.stage {
        :open =>
          state.cells.row((conversion.table, conversion.field, record))?.text == draft.original
        :switched | :undone => draft.outcome is not :open
        :canceled => true
      }
    }
  }
}

// A draft has this build's readings, for its conversion's latest places, unless the pass that an
// upgrade or a change of places began has still to reach it. No pass outlasts the switch.
spec fn drafts_suit_their_targets(state: State) -> Bool {
  every id: Text, record: Text {
    if state.drafts.row((id, record)) is some(draft) {
      state.conversions.row(id) is some(conversion)
        and (draft.is_made_for(conversion.target)
          or if walks_skip_nothing() {
            conversion.stage == :canceled or is_ahead(state, id, whole_field, record)
          })
    }
  }
}

// True if this pass hasn't reached the record yet.
pub spec fn is_ahead(state: State, id: Str, group: Str, record: Str) -> Bool {
  state.passes.row((id, group)) is some(pass) and pass.after < record
}

// A walk that starts after one record's cell includes the other record's.
spec fn walk_reaches(table: Str, field: Str, after: Str, record: Str) -> Bool {
  cursor: store.Prefix<(Text, Text, Text)> = (table, field, after)
  not cursor.follows((table, field, record))
}

// The store promises this, but the prover can only see it for keys of two parts. So it's tested,
// and the proofs that need it say so.
pub spec fn walks_skip_nothing() -> Bool {
  every table: Text, field: Text, after: Text, record: Text {
    if after < record { walk_reaches(table, field, after, record) }
  }
}

// No cell is left out. Until the switch it has a draft or is waiting for one, and after that it has
// a draft of its present text or was entered in the new type.
spec fn cells_are_covered(state: State) -> Bool {
  every id: Text, record: Text {
    if state.conversions.row(id) is some(conversion)
        and state.cells.row((conversion.table, conversion.field, record)) is some(cell) {
      match conversion.stage {
        :open =>
          state.drafts.row((id, record)) is not none or is_ahead(state, id, whole_field, record)
        :switched =>
          cell.typed?.conversion == id or state.drafts.row((id, record))?.original == cell.text
        :canceled | :undone => true
      }
    }
  }
}

spec fn cells_are_sound(state: State) -> Bool {
  every table: Text, field: Text, record: Text {
    if state.cells.row((table, field, record)) is some(cell) {
      record != "" and if cell.typed is some(typed) { has_switched(state, typed.conversion) }
    }
  }
}

// A pass's key would confuse it with the whole field.
spec fn no_group_is_unnamed(state: State) -> Bool {
  every id: Text { state.groups.row((id, whole_field)) is none }
}

pub spec fn is_valid(state: State) -> Bool {
  fields_are_linked(state)
    and switches_are_dated(state)
    and passes_are_needed(state)
    and drafts_are_current(state)
    and drafts_suit_their_targets(state)
    and (if walks_skip_nothing() { cells_are_covered(state) })
    and cells_are_sound(state)
    and no_group_is_unnamed(state)
}

pub proof fn new_state_is_valid() { claim is_valid(State {}) }

pub spec fn has_switched(state: State, id: Str) -> Bool {
  state.conversions.row(id)?.stage is some(:switched | :undone)
}

// The id of the conversion that gave the field its type, or none for a text field.
pub spec fn switched_by(state: State, table: Str, field: Str) -> Text? {
  id = try state.fields.row((table, field))?.conversion
  if state.conversions.row(id)?.stage == :switched { id } else { none }
}

// All that has happened to any conversion is that an open one may have switched at `now`.
spec fn at_most_switches(before: State, after: State, now: Moment) -> Bool {
  every id: Text {
    identical(after.conversions.row(id), before.conversions.row(id))
      or (before.conversions.row(id) is some(was)
        and was.stage == :open
        and after.conversions.row(id) is some(conversion)
        and identical(conversion, Conversion { ..was, stage: :switched, switched_at: now }))
  }
}

spec fn keeps_originals(before: State, after: State) -> Bool {
  every id: Text, record: Text {
    if has_switched(before, id) {
      identical(after.drafts.row((id, record)), before.drafts.row((id, record)))
    }
  }
}

// What an edit, an answer or a batch of work may do. It's also true of several in a row.
pub spec fn carries_on(before: State, after: State, now: Moment) -> Bool {
  if is_valid(before) {
    is_valid(after)
      and identical(after.fields, before.fields)
      and at_most_switches(before, after, now)
      and keeps_originals(before, after)
  }
}

// Nothing has changed but this conversion's drafts, and any groups that they needed.
pub spec fn changes_only_drafts(before: State, after: State, id: Str) -> Bool {
  identical(after, State { ..before, drafts: after.drafts, groups: after.groups })
    and (every other: Text {
      identical(after.groups.row((other, whole_field)), before.groups.row((other, whole_field)))
    })
    and every other: Text, record: Text {
      other == id
        or identical(after.drafts.row((other, record)), before.drafts.row((other, record)))
    }
}
