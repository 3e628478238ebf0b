// How a conversion runs, as changes to the State.
//
// An open conversion keeps a draft for each cell of its field. A pass drafts the cells that were
// there at the start, and an edit drafts its own cell in the same change. So the switch has nothing
// to copy or catch up on, and only changes the conversion's stage. A change of places or an
// upgrade starts that pass again, and the switch waits for it.
import error
import ./amount { Places }
import ./answer { Answer, Decision, Need }
import ./converter/drafts { grouped_as }
import ./converter/passes { BatchSize, advance, batch_size }
import ./draft { Draft, Status }
import ./shape { group_id, is_one_text }
import ./state { Conversion, Field, Group, Pass, State, whole_field }
import ./validity { carries_on, is_valid, switched_by, walks_skip_nothing }
import ./value { AmountType, Target }

// Opens a conversion. Its pass is then due.
pub fn start(edit state: State, id: Str, conversion: Conversion) {
  key = (conversion.table, conversion.field)
  if error.found(state.fields.get(key)).conversion is not none {
    fail error.conflict("The field is converted, or is being converted.", code: "not_text")
  }

  state.conversions.insert(id, conversion)
  state.fields.put(key, Field { conversion: id })
  state.passes.insert((id, whole_field), Pass { due: conversion.started_at })
}

// Gives an open conversion's amounts this many places, and does the first batch of reading its
// texts again.
pub fn change_places(
  edit state: State,
  id: Str,
  places: Places,
  now: Moment,
  batch: BatchSize = batch_size,
) {
  claim if fails { identical(state, old state) }
  claim identical(state.cells, old state.cells)
  claim if succeeds {
    (old state).conversions.row(id) is some(was)
      and was.stage == :open
      and was.target is :amount(had)
      and if had.places == places { identical(state, old state) }
  }

  claim if succeeds and is_valid(old state) {
    is_valid(state)
      and state.conversions.row(id)?.target is some(:amount(has))
      and has.places == places
  }

  conversion = open_conversion(state, id)
  :amount(wanted) = conversion.target
    else fail error.conflict("The conversion isn't to amounts.", code: "wrong_type")
  if places == wanted.places { return }
  check_room_for_answers(state, id, places)
  state.conversions.put(id, Conversion {
    ..conversion,
    target: :amount(AmountType { ..wanted, places }),
    first_places: conversion.starting_places(),
  })

  state.passes.put((id, whole_field), Pass { due: now })
  prove if is_valid(old state) { is_valid(state) }
  advance(edit state, id, whole_field, now, batch)
}

// Fails if an answer could only be kept by dropping a digit that its steward didn't agree to lose.
fn check_room_for_answers(state: State, id: Str, places: Places) {
  records = state.drafts.all_by(it => it.places_needed).under(id).after((id, places))
  if records.reversed().limit(1).keys() is [(_, record)] {
    fail no_room("records/{record}", places)
  }

  groups = state.groups.all_by(it => it.places_needed).under(id).after((id, places))
  if groups.reversed().limit(1).keys() is [(_, group)] { fail no_room("groups/{group}", places) }
}

// `path` says whose answer it is, and is under the conversion's own.
fn no_room(path: Str, places: Places) -> error.Error {
  refusal = error.conflict(
    "A steward's answer would lose digits in {places} decimal places. It has to be changed first.",
    code: "too_precise",
  )

  error.with_field(refusal, path)
}

// Has every open conversion read its texts again, since this build may read them differently.
pub fn upgrade(edit state: State, build: Int, now: Moment) {
  claim carries_on(old state, state, now)
  claim identical(state, State { ..old state, passes: state.passes, build })
  claim every id: Text {
    if state.conversions.row(id)?.stage == :open {
      state.passes.row((id, whole_field))?.after == ""
    }
  }

  state.build = build
  for id in state.conversions.all().keys() {
    if state.conversion(id).stage == :open {
      state.passes.put((id, whole_field), Pass { due: now })
    }
  }
}

// Fails unless the conversion can still be changed.
pub fn open_conversion(state: State, id: Str) -> Conversion {
  conversion = error.found(state.conversions.get(id))
  if conversion.stage != :open {
    fail error.conflict("The conversion is {conversion.stage}.", code: "not_open")
  }

  conversion
}

// Adds an answer for the group's open questions, and those that later edits bring. The group's pass
// is then due.
pub fn answer_group(edit state: State, id: Str, group: Str, sent: Answer, by: Str, now: Moment) {
  conversion = open_conversion(state, id)
  found = error.found(state.groups.get((id, group)))
  answer = for_shape(sent, found.shape) else fail error.conflict(
    "This group's texts differ. Give it a reading, or answer for its records.",
    code: "mixed_group",
  )

  // Until a pass has reached them, questions that an earlier answer settles would still look open.
  // New places may let it settle more.
  is_changing_places = conversion.has_changed_places() and state.is_reading(id)
  may_be_settled = answer is :read(_) and not found.decisions.is_empty() and is_changing_places
  if state.passes.has((id, group)) or may_be_settled {
    fail error.conflict("The group's last answer is still being applied.", code: "busy")
  }

  if is_breaking_up(state, id, group, conversion.target) {
    fail error.conflict("The group's texts are moving to another, after an upgrade.", code: "busy")
  }

  if not settles_something(state, id, group, answer) {
    fail error.conflict("That settles none of the group's open questions.", code: "settles_nothing")
  }

  decision = Decision(answer, by, now, conversion.target)
  set_decisions(edit state, id, group, found.decisions + [decision], now)
}

// An answer wouldn't go with the texts that have left such a group.
fn is_breaking_up(state: State, id: Str, group: Str, target: Target) -> Bool {
  first = state.drafts.all_with_key(it => it.group, (id, group)).limit(1).values()
  first.any(draft => group_id(grouped_as(state, id, draft.original, target)) != group)
}

// Returns what an answer means for a group of this shape, or none if the group can't take it.
fn for_shape(answer: Answer, shape: Str) -> Answer? {
  if is_one_text(shape) { return answer }
  match answer {
    :read(_) => answer
    :set(_) => none
    :blank | :blank_unreadable => :blank_unreadable
  }
}

// Takes back a group's answers. The group's pass is then due.
pub fn reopen_group(edit state: State, id: Str, group: Str, now: Moment) {
  _ = open_conversion(state, id)
  set_decisions(edit state, id, group, [], now)
}

fn set_decisions(edit state: State, id: Str, group: Str, decisions: [Decision], now: Moment) {
  found = error.found(state.groups.get((id, group)))
  state.groups.put((id, group), Group { ..found, decisions, had_decisions: found.was_answered() })
  state.passes.put((id, group), Pass { due: now })
}

fn settles_something(state: State, id: Str, group: Str, answer: Answer) -> Bool {
  if answer is :blank_unreadable {
    first = state.drafts.all_with_key(it => it.unreadable, (id, group)).limit(1).values()
    return first.any(draft => not draft.has_gained_reading(state.conversion(id).target))
  }

  :read(instruction) = answer else return state.count_in_group(id, group, :open) > 0

  // The first row of each walk fits, unless it's a leap day or has a weekday.
  Need.all.filter(need => instruction.meets(need)).any(need => {
    key = (id, instruction.reading.name, group, Status.open.name, need.name)
    state.drafts
      .all_with_key(it => it.reading, key)
      .any(
        row => row.value().admits(answer) and answer.applied_to(row.value().candidates) is not none
      )
  })
}

// `text` is what the steward saw in the record.
pub data RecordAnswer { record: Text, text: Text, answer: Answer }

// Each answer stands until its record's text changes, whatever is decided for its group.
pub fn answer_records(edit state: State, id: Str, answers: [RecordAnswer], by: Str, now: Moment) {
  claim if succeeds { carries_on(old state, state, now) }
  claim identical(state.cells, old state.cells)

  conversion = open_conversion(state, id)
  for at, given in answers {
    key = (id, given.record)
    var draft = state.drafts.get(key) else fail edited_since(at)
    if draft.original != given.text { fail edited_since(at) }
    if state.is_reading(id) {
      draft = Draft(draft.original, conversion.target, draft.group)
    }

    if not draft.settle(Decision(given.answer, by, now, conversion.target), conversion.target) {
      fail error.conflict("answers[{at}] doesn't fit its record's text.", code: "settles_nothing")
    }

    state.drafts.put(key, draft)
  }

  switch_if_ready(edit state, id, now)
}

fn edited_since(at: Int) -> error.Error {
  error.conflict("The record of answers[{at}] doesn't hold that text.", code: "stale")
}

// Call this after anything that may have removed the last question.
pub fn switch_if_ready(edit state: State, id: Str, now: Moment) {
  if state.is_working(id) or state.count_drafts(id, :open) > 0 { return }
  state.conversions.put(id, Conversion {
    ..state.conversion(id),
    stage: :switched,
    switched_at: now,
  })
}

// Gives up an open conversion. Its drafts and answers are discarded in the background.
pub fn cancel(edit state: State, id: Str, now: Moment) {
  return_to_text(edit state, id, Conversion { ..open_conversion(state, id), stage: :canceled })
  _ = state.passes.remove_range(:under(id))
  state.passes.insert((id, whole_field), Pass { due: now })
}

// Makes a switched field text again. Each cell still has its original, or else the standard form of
// a value that was entered since.
pub fn undo(edit state: State, id: Str) {
  claim succeeds == ((old state).conversions.row(id)?.stage == :switched)
  claim identical(state.cells, old state.cells) and identical(state.drafts, old state.drafts)
  claim if succeeds and is_valid(old state) and walks_skip_nothing() {
    state.conversions.row(id) is some(conversion)
      and switched_by(state, conversion.table, conversion.field) is none
      and every record: Text {
        if state.cells.row((conversion.table, conversion.field, record)) is some(cell) {
          cell.typed?.conversion == id or state.drafts.row((id, record))?.original == cell.text
        }
      }
  }

  conversion = error.found(state.conversions.get(id))
  if conversion.stage != :switched {
    fail error.conflict("The conversion is {conversion.stage}.", code: "not_switched")
  }

  return_to_text(edit state, id, Conversion { ..conversion, stage: :undone })
}

fn return_to_text(edit state: State, id: Str, ended: Conversion) {
  state.conversions.put(id, ended)
  state.fields.put((ended.table, ended.field), Field {})
}
