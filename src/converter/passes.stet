// The work that's too long for one change, which goes through its records a batch at a time. The
// whole field's pass reads every text, and a group's pass applies that group's answers.
import /src/converter { switch_if_ready }
import /src/earlier
import /src/state { Conversion, Pass, State, whole_field }
import /src/validity { carries_on, changes_only_drafts, walks_skip_nothing }
import ./drafts { follow_group, put_draft }

pub type BatchSize = Int where 1 <= it <= 10_000

// Other writers wait while a batch is done.
pub const batch_size = 200

// Does the next batch of a pass.
pub fn advance(edit state: State, id: Str, group: Str, now: Moment, batch: BatchSize = batch_size) {
  claim carries_on(old state, state, now)
  claim identical(state.cells, old state.cells)

  pass = state.passes.get((id, group)) else panic("only a pass that's there is advanced")
  next_due = max(pass.due, now) + 1ms
  if state.conversion(id).stage == :canceled {
    if discard(edit state, id, batch) {
      state.passes.remove((id, group))
    } else {
      state.passes.put((id, group), Pass { due: next_due })
    }

    return
  }

  done = if group == whole_field {
    read_field_batch(edit state, id, pass.after, batch)
  } else {
    follow_group_batch(edit state, id, group, pass.after, batch)
  }

  if done.size == batch {
    state.passes.put((id, group), Pass { after: done[batch - 1], due: next_due })
  } else {
    state.passes.remove((id, group))
    switch_if_ready(edit state, id, now)
  }
}

// True if a pass that has just done this batch has the record still to do.
spec fn is_left(record: Str, done: [Text], batch: BatchSize) -> Bool {
  done.size == batch and done[batch - 1] < record
}

// Each of the conversion's drafts is as it was, or is of its record's present text.
spec fn drafts_only_cells(before: State, after: State, id: Str, conversion: Conversion) -> Bool {
  every record: Text {
    identical(after.drafts.row((id, record)), before.drafts.row((id, record)))
      or (after.cells.row((conversion.table, conversion.field, record)) is some(cell)
        and after.drafts.row((id, record)) is some(draft)
        and draft.original == cell.text
        and draft.is_made_for(conversion.target))
  }
}

spec fn is_drafted(state: State, id: Str, record: Str, conversion: Conversion) -> Bool {
  state.drafts.row((id, record)) is some(draft) and draft.is_made_for(conversion.target)
}

// Drafts the next cells afresh, and returns their records.
fn read_field_batch(edit state: State, id: Str, after: Str, batch: BatchSize) -> List<Text> {
  claim changes_only_drafts(old state, state, id)
  claim state.conversions.row(id) is some(conversion)
    and drafts_only_cells(old state, state, id, conversion)
    and every record: Text {
      if walks_skip_nothing()
          and after < record
          and state.cells.row((conversion.table, conversion.field, record)) is not none {
        is_drafted(state, id, record, conversion) or is_left(record, result, batch)
      }
    }

  conversion = state.conversion(id)
  records = next_in_field(state, conversion.table, conversion.field, after, batch)
  for done, record in records {
    invariant drafts_only_cells(old state, state, id, conversion)
    invariant every at in 0..done { is_drafted(state, id, records[at], conversion) }

    cell = state.cells.get((conversion.table, conversion.field, record))
      else panic("the walk has just listed it")
    own = if state.drafts.get((id, record)) is some(last) {
      earlier.own_decision(last, conversion)
    } else {
      none
    }

    put_draft(edit state, id, conversion, record, cell.text, own)
  }

  records
}

fn next_in_field(state: State, table: Str, field: Str, after: Str, batch: BatchSize) -> List<Text> {
  claim every record: Text {
    if walks_skip_nothing()
        and after < record
        and state.cells.row((table, field, record)) is not none {
      result.has(record) or is_left(record, result, batch)
    }
  }

  keys = state.cells.all().under((table, field)).after((table, field, after)).limit(batch).keys()
  prove every record: Text {
    if walks_skip_nothing()
        and after < record
        and state.cells.row((table, field, record)) is not none {
      keys.has((table, field, record)) or (keys.size == batch and keys[batch - 1].2 < record)
    }
  }

  keys.map(((_, _, record)) => record)
}

spec fn changes_only_outcomes(before: State, after: State, id: Str) -> Bool {
  every record: Text {
    match (before.drafts.row((id, record)), after.drafts.row((id, record))) {
      (none, none) => true
      (some(was), some(draft)) => draft.original == was.original
        and identical(draft.candidates, was.candidates)
        and (draft.outcome is :blank) == (was.outcome is :blank)
        and if before.conversions.row(id)?.target is some(target) and was.has_places_of(target) {
          draft.has_places_of(target)
        }
      else => false
    }
  }
}

// Brings a group's next drafts into line with its decisions, and returns their records.
fn follow_group_batch(
  edit state: State,
  id: Str,
  group: Str,
  after: Str,
  batch: BatchSize,
) -> List<Text> {
  claim changes_only_drafts(old state, state, id)
  claim changes_only_outcomes(old state, state, id)

  conversion = state.conversion(id)
  decisions = earlier.group_decisions(state.group(id, group), conversion)
  keys =
    state.drafts.all_with_key(it => it.group, (id, group)).after((id, after)).limit(batch).keys()
  prove every key in keys { key.0 == id }
  for key in keys {
    draft = state.drafts.get(key) else panic("the index has just listed it")
    if earlier.has_gained_reading(state, id, draft) { continue }
    var followed = copy draft
    follow_group(edit followed, decisions, conversion)
    if followed != draft { state.drafts.put(key, followed) }
  }

  keys.map(((_, record)) => record)
}

// Removes some of a canceled conversion's rows, and returns true if none are left.
fn discard(edit state: State, id: Str, batch: BatchSize) -> Bool {
  state.drafts.remove_range(:under(id), batch).size < batch
    and state.groups.remove_range(:under(id), batch).size < batch
}
