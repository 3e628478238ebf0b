// How a conversion runs, as changes to the State.
//
// An open conversion keeps a draft for each cell of its field. A pass drafts the cells that were
// there at the start, and an edit drafts its own cell in the same change. So the switch has nothing
// to copy or catch up on, and only changes the conversion's stage. A change of places or an
// upgrade starts that pass again, and the switch waits for it.
import error
import ./amount { Places }
import ./answer { Answer, Decision, Need, in_force }
import ./candidate { all_mean }
import ./draft { Draft, Status }
import ./earlier
import ./entry { Entry }
import ./shape { earlier_shape, group_id, is_one_text, shape_of }
import ./state { Cell, Conversion, Field, Group, Pass, State, Typed, whole_field }
import ./validity { carries_on, changes_only_drafts, has_switched, is_valid, walks_skip_nothing }
import ./value { AmountType, Target }

pub type BatchSize = Int where 1 <= it <= 10_000

// Other writers wait while a batch is done.
pub const batch_size = 200

// The id of the conversion that gave the field its type, or none for a text field.
spec fn switched_by(state: State, table: Str, field: Str) -> Text? {
  id = try state.fields.row((table, field))?.conversion
  if state.conversions.row(id)?.stage == :switched { id } else { none }
}

// What's shown is what a person chose, or what all of the text's readings mean, or is empty for a
// text of spaces.
spec fn is_fairly_shown(draft: Draft, shown: Entry?) -> Bool {
  match draft.outcome {
    :chosen(made, _, _) => shown == made.value.map(Entry.of)
    :certain(value) => shown == Entry.of(value) and all_mean(draft.candidates, value)
    :blank => shown is none
    :open => false
  }
}

// Returns what people see in a record's field.
pub fn entry(state: State, table: Str, field: Str, record: Str) -> Entry? {
  claim match (state.cells.row((table, field, record)), switched_by(state, table, field)) {
    (none, _) => result is none
    (some(cell), none) => result == :text(cell.text)
    (some(cell), some(id)) => if cell.typed is some(typed) and typed.conversion == id {
      result == Entry.of(typed.value)
    } else if is_valid(state) and walks_skip_nothing() {
      state.conversions.row(id) is some(conversion)
        and state.drafts.row((id, record)) is some(draft)
        and draft.original == cell.text
        and draft.is_made_for(conversion.target)
        and is_fairly_shown(draft, result)
    }
  }

  cell = try state.cells.get((table, field, record))
  (id, _) = state.conversion_of(table, field, :switched) else return :text(cell.text)
  if cell.typed is some(typed) and typed.conversion == id { return Entry.of(typed.value) }
  draft = state.drafts.get((id, record)) else panic("every cell had a draft at the switch")
  Entry.of(try draft.value())
}

// Edits a record's field, or with none empties it. Fails if the entry doesn't suit the field.
pub fn set_entry(edit state: State, table: Str, field: Str, record: Str, new: Entry?, now: Moment) {
  claim if succeeds { carries_on(old state, state, now) }
  claim state.cells.differs_only_at(old state.cells, (table, field, record))

  // A text field takes any text within the limit, or the one that it has, and keeps it exactly.
  claim if switched_by(old state, table, field) is none and new is some(:text(text)) {
    succeeds == (text.size <= 10_000 or (old state).cells.row((table, field, record))?.text == text)
      and if succeeds { state.cells.row((table, field, record))?.text == text }
  }

  // Sending back what's shown is never refused, and changes nothing.
  claim if new == entry(old state, table, field, record) {
    succeeds and identical(state, old state)
  }

  // After a switch, the cell gets the value that was sent, unless it was showing that already.
  claim if succeeds
      and switched_by(old state, table, field) is some(id)
      and new is some(sent)
      and new != entry(old state, table, field, record) {
    key = (table, field, record)
    state.conversions.row(id) is some(conversion)
      and sent.to_value(conversion.target) returns value
      and if entry(old state, table, field, record)?.as_text() == Entry.of(value).as_text() {
        identical(state.cells.row(key), (old state).cells.row(key))
      } else {
        state.cells.row(key)
          == Cell { text: Entry.of(value).as_text(), typed: Typed { conversion: id, value } }
      }
  }

  // While a conversion is open, an edit leaves the record with a draft of just the text that was
  // sent.
  claim if succeeds and (old state).conversion_of(table, field, :open) is some((id, _)) {
    had = (old state).cells.row((table, field, record))?.text
    if new is some(:text(text)) and had != text {
      state.cells.row((table, field, record))?.text == text
        and state.drafts.row((id, record))?.original == text
    } else if new is none and had is not none {
      state.drafts.row((id, record)) is none
    }
  }

  // What's shown can always be sent back, though its decimal places may take it past the limit.
  shown = entry(state, table, field, record)
  if new == shown { return }

  cell: Cell? = if new is some(sent) { cell_for(state, table, field, sent) } else { none }

  // Saving what's already there mustn't cost the record its original text, or a steward's answer.
  if shown?.as_text() == cell?.text { return }
  set_cell(edit state, table, field, record, cell, now)
}

// A cell holds a value just when its field has switched.
spec fn suits_the_field(state: State, table: Str, field: Str, new: Cell?) -> Bool {
  cell = new else return true
  id = state.fields.row((table, field))?.conversion else return cell.typed is none
  if has_switched(state, id) { cell.typed?.conversion == id } else { cell.typed is none }
}

// Every change to a cell goes through here, so that an open conversion sees it.
pub fn set_cell(edit state: State, table: Str, field: Str, record: Str, new: Cell?, now: Moment) {
  require record != ""
  claim if suits_the_field(old state, table, field, new) { carries_on(old state, state, now) }
  claim identical(state.cells.row((table, field, record)), new)
  claim state.cells.differs_only_at(old state.cells, (table, field, record))

  match new {
    some(cell) => state.cells.put((table, field, record), cell)
    none => state.cells.remove((table, field, record))
  }

  (id, conversion) = state.conversion_of(table, field, :open) else return
  match new {
    some(cell) => put_draft(edit state, id, conversion, record, cell.text)
    none => state.drafts.remove((id, record))
  }

  switch_if_ready(edit state, id, now)
}

fn cell_for(state: State, table: Str, field: Str, sent: Entry) -> Cell {
  (id, conversion) = state.conversion_of(table, field, :switched)
    else return Cell { text: sent.to_text() }
  value = sent.to_value(conversion.target)
  Cell { text: Entry.of(value).as_text(), typed: Typed { conversion: id, value } }
}

// `own` is an answer that a steward has given for this record's text.
fn put_draft(
  edit state: State,
  id: Str,
  conversion: Conversion,
  record: Str,
  text: Str,
  own: Decision? = none,
) {
  claim state.drafts.row((id, record)) is some(draft)
    and draft.original == text
    and draft.is_made_for(conversion.target)
  claim state.drafts.differs_only_at(old state.drafts, (id, record))
  claim changes_only_drafts(old state, state, id)

  target = conversion.target
  shape = grouped_as(state, id, text, target)
  group = group_id(shape)
  if not state.groups.has((id, group)) { state.groups.insert((id, group), Group { shape }) }
  var draft = Draft(text, target, group)
  if own is some(decision) and not draft.settle(decision, target) { draft.put_aside(decision) }
  follow_group(edit draft, earlier.group_decisions(state.group(id, group), conversion), conversion)
  state.drafts.put((id, record), draft)
}

// Returns the shape of the text's group. One that was answered under an earlier shape keeps its
// texts, even those typed later, so that the answer covers no more and no less than it did.
fn grouped_as(state: State, id: Str, text: Str, target: Target) -> Text {
  shape = shape_of(text, target)
  had = earlier_shape(text, shape) else return shape
  if state.groups.get((id, group_id(had)))?.was_answered() == true { had } else { shape }
}

fn follow_group(edit draft: Draft, decisions: [Decision], conversion: Conversion) {
  if not conversion.has_changed_places() { return draft.follow(decisions, conversion.target) }
  admitted = decisions.filter(decision => draft.admits(decision.answer))
  draft.follow(in_force(admitted, draft.candidates), conversion.target)
}

// Opens a conversion. Its pass is then due.
pub fn start(edit state: State, id: Str, conversion: Conversion) {
  key = (conversion.table, conversion.field)
  if error.found(state.fields.get(key)).conversion is not none {
    fail error.conflict("The field is converted, or is being converted.", code: "not_text")
  }

  state.conversions.insert(id, conversion)
  state.fields.put(key, Field { conversion: id })
  state.passes.insert((id, whole_field), Pass { due: conversion.started_at })
}

// Gives an open conversion's amounts this many places, and does the first batch of reading its
// texts again.
pub fn change_places(
  edit state: State,
  id: Str,
  places: Places,
  now: Moment,
  batch: BatchSize = batch_size,
) {
  claim if fails { identical(state, old state) }
  claim identical(state.cells, old state.cells)
  claim if succeeds {
    (old state).conversions.row(id) is some(was)
      and was.stage == :open
      and was.target is :amount(had)
      and if had.places == places { identical(state, old state) }
  }

  claim if succeeds and is_valid(old state) {
    is_valid(state)
      and state.conversions.row(id)?.target is some(:amount(has))
      and has.places == places
  }

  conversion = open_conversion(state, id)
  :amount(wanted) = conversion.target
    else fail error.conflict("The conversion isn't to amounts.", code: "wrong_type")
  if places == wanted.places { return }
  check_room_for_answers(state, id, places)
  state.conversions.put(id, Conversion {
    ..conversion,
    target: :amount(AmountType { ..wanted, places }),
    first_places: conversion.starting_places(),
  })

  state.passes.put((id, whole_field), Pass { due: now })
  prove if is_valid(old state) { is_valid(state) }
  advance(edit state, id, whole_field, now, batch)
}

// Fails if an answer could only be kept by dropping a digit that its steward didn't agree to lose.
fn check_room_for_answers(state: State, id: Str, places: Places) {
  records = state.drafts.all_by(it => it.places_needed).under(id).after((id, places))
  if records.reversed().limit(1).keys() is [(_, record)] {
    fail no_room("records/{record}", places)
  }

  groups = state.groups.all_by(it => it.places_needed).under(id).after((id, places))
  if groups.reversed().limit(1).keys() is [(_, group)] { fail no_room("groups/{group}", places) }
}

// `path` says whose answer it is, and is under the conversion's own.
fn no_room(path: Str, places: Places) -> error.Error {
  refusal = error.conflict(
    "A steward's answer would lose digits in {places} decimal places. It has to be changed first.",
    code: "too_precise",
  )

  error.with_field(refusal, path)
}

// Has every open conversion read its texts again, since this build may read them differently.
pub fn upgrade(edit state: State, build: Int, now: Moment) {
  claim carries_on(old state, state, now)
  claim identical(state, State { ..old state, passes: state.passes, build })
  claim every id: Text {
    if state.conversions.row(id)?.stage == :open {
      state.passes.row((id, whole_field))?.after == ""
    }
  }

  state.build = build
  for id in state.conversions.all().keys() {
    if state.conversion(id).stage == :open {
      state.passes.put((id, whole_field), Pass { due: now })
    }
  }
}

// Does the next batch of a pass.
pub fn advance(edit state: State, id: Str, group: Str, now: Moment, batch: BatchSize = batch_size) {
  claim carries_on(old state, state, now)
  claim identical(state.cells, old state.cells)

  pass = state.passes.get((id, group)) else panic("only a pass that's there is advanced")
  next_due = max(pass.due, now) + 1ms
  if state.conversion(id).stage == :canceled {
    if discard(edit state, id, batch) {
      state.passes.remove((id, group))
    } else {
      state.passes.put((id, group), Pass { due: next_due })
    }

    return
  }

  done = if group == whole_field {
    scan(edit state, id, pass.after, batch)
  } else {
    review(edit state, id, group, pass.after, batch)
  }

  if done.size == batch {
    state.passes.put((id, group), Pass { after: done[batch - 1], due: next_due })
  } else {
    state.passes.remove((id, group))
    switch_if_ready(edit state, id, now)
  }
}

// True if a pass that has just done this batch has the record still to do.
spec fn is_left(record: Str, done: [Text], batch: BatchSize) -> Bool {
  done.size == batch and done[batch - 1] < record
}

// Each of the conversion's drafts is as it was, or is of its record's present text.
spec fn drafts_only_cells(before: State, after: State, id: Str, conversion: Conversion) -> Bool {
  every record: Text {
    identical(after.drafts.row((id, record)), before.drafts.row((id, record)))
      or (after.cells.row((conversion.table, conversion.field, record)) is some(cell)
        and after.drafts.row((id, record)) is some(draft)
        and draft.original == cell.text
        and draft.is_made_for(conversion.target))
  }
}

spec fn is_drafted(state: State, id: Str, record: Str, conversion: Conversion) -> Bool {
  state.drafts.row((id, record)) is some(draft) and draft.is_made_for(conversion.target)
}

// Drafts the next cells afresh, and returns their records.
fn scan(edit state: State, id: Str, after: Str, batch: BatchSize) -> List<Text> {
  claim changes_only_drafts(old state, state, id)
  claim state.conversions.row(id) is some(conversion)
    and drafts_only_cells(old state, state, id, conversion)
    and every record: Text {
      if walks_skip_nothing()
          and after < record
          and state.cells.row((conversion.table, conversion.field, record)) is not none {
        is_drafted(state, id, record, conversion) or is_left(record, result, batch)
      }
    }

  conversion = state.conversion(id)
  records = next_in_field(state, conversion.table, conversion.field, after, batch)
  for done, record in records {
    invariant drafts_only_cells(old state, state, id, conversion)
    invariant every at in 0..done { is_drafted(state, id, records[at], conversion) }

    cell = state.cells.get((conversion.table, conversion.field, record))
      else panic("the walk has just listed it")
    own = if state.drafts.get((id, record)) is some(last) {
      earlier.own_decision(last, conversion)
    } else {
      none
    }

    put_draft(edit state, id, conversion, record, cell.text, own)
  }

  records
}

fn next_in_field(state: State, table: Str, field: Str, after: Str, batch: BatchSize) -> List<Text> {
  claim every record: Text {
    if walks_skip_nothing()
        and after < record
        and state.cells.row((table, field, record)) is not none {
      result.has(record) or is_left(record, result, batch)
    }
  }

  keys = state.cells.all().under((table, field)).after((table, field, after)).limit(batch).keys()
  prove every record: Text {
    if walks_skip_nothing()
        and after < record
        and state.cells.row((table, field, record)) is not none {
      keys.has((table, field, record)) or (keys.size == batch and keys[batch - 1].2 < record)
    }
  }

  keys.map(((_, _, record)) => record)
}

spec fn changes_only_outcomes(before: State, after: State, id: Str) -> Bool {
  every record: Text {
    match (before.drafts.row((id, record)), after.drafts.row((id, record))) {
      (none, none) => true
      (some(was), some(draft)) => draft.original == was.original
        and identical(draft.candidates, was.candidates)
        and (draft.outcome is :blank) == (was.outcome is :blank)
        and if before.conversions.row(id)?.target is some(target) and was.has_places_of(target) {
          draft.has_places_of(target)
        }
      else => false
    }
  }
}

// Brings a group's next drafts into line with its decisions, and returns their records.
fn review(edit state: State, id: Str, group: Str, after: Str, batch: BatchSize) -> List<Text> {
  claim changes_only_drafts(old state, state, id)
  claim changes_only_outcomes(old state, state, id)

  conversion = state.conversion(id)
  decisions = earlier.group_decisions(state.group(id, group), conversion)
  keys =
    state.drafts.all_with_key(it => it.group, (id, group)).after((id, after)).limit(batch).keys()
  prove every key in keys { key.0 == id }
  for key in keys {
    draft = state.drafts.get(key) else panic("the index has just listed it")

    // It may have a reading by now, and will follow the decisions once it has been read again.
    if state.is_reading(id) and draft.has_gained_reading(conversion.target) { continue }
    var reviewed = copy draft
    follow_group(edit reviewed, decisions, conversion)
    if reviewed != draft { state.drafts.put(key, reviewed) }
  }

  keys.map(((_, record)) => record)
}

// Removes some of a canceled conversion's rows, and returns true if none are left.
fn discard(edit state: State, id: Str, batch: BatchSize) -> Bool {
  state.drafts.remove_range(:under(id), batch).size < batch
    and state.groups.remove_range(:under(id), batch).size < batch
}

// Fails unless the conversion can still be changed.
pub fn open_conversion(state: State, id: Str) -> Conversion {
  conversion = error.found(state.conversions.get(id))
  if conversion.stage != :open {
    fail error.conflict("The conversion is {conversion.stage}.", code: "not_open")
  }

  conversion
}

// Adds an answer for the group's open questions, and those that later edits bring. The group's pass
// is then due.
pub fn answer_group(edit state: State, id: Str, group: Str, sent: Answer, by: Str, now: Moment) {
  conversion = open_conversion(state, id)
  found = error.found(state.groups.get((id, group)))
  answer = for_shape(sent, found.shape) else fail error.conflict(
    "This group's texts differ. Give it a reading, or answer for its records.",
    code: "mixed_group",
  )

  // Until a pass has reached them, questions that an earlier answer settles would still look open.
  // New places may let it settle more.
  is_changing_places = conversion.has_changed_places() and state.is_reading(id)
  may_be_settled = answer is :read(_) and not found.decisions.is_empty() and is_changing_places
  if state.passes.has((id, group)) or may_be_settled {
    fail error.conflict("The group's last answer is still being applied.", code: "busy")
  }

  if is_breaking_up(state, id, group, conversion.target) {
    fail error.conflict("The group's texts are moving to another, after an upgrade.", code: "busy")
  }

  if not settles_something(state, id, group, answer) {
    fail error.conflict("That settles none of the group's open questions.", code: "settles_nothing")
  }

  decision = Decision(answer, by, now, conversion.target)
  set_decisions(edit state, id, group, found.decisions + [decision], now)
}

// An answer wouldn't go with the texts that have left such a group.
fn is_breaking_up(state: State, id: Str, group: Str, target: Target) -> Bool {
  first = state.drafts.all_with_key(it => it.group, (id, group)).limit(1).values()
  first.any(draft => group_id(grouped_as(state, id, draft.original, target)) != group)
}

// Returns what an answer means for a group of this shape, or none if the group can't take it.
fn for_shape(answer: Answer, shape: Str) -> Answer? {
  if is_one_text(shape) { return answer }
  match answer {
    :read(_) => answer
    :set(_) => none
    :blank | :blank_unreadable => :blank_unreadable
  }
}

// Takes back a group's answers. The group's pass is then due.
pub fn reopen_group(edit state: State, id: Str, group: Str, now: Moment) {
  _ = open_conversion(state, id)
  set_decisions(edit state, id, group, [], now)
}

fn set_decisions(edit state: State, id: Str, group: Str, decisions: [Decision], now: Moment) {
  found = error.found(state.groups.get((id, group)))
  state.groups.put((id, group), Group { ..found, decisions, had_decisions: found.was_answered() })
  state.passes.put((id, group), Pass { due: now })
}

fn settles_something(state: State, id: Str, group: Str, answer: Answer) -> Bool {
  if answer is :blank_unreadable {
    first = state.drafts.all_with_key(it => it.unreadable, (id, group)).limit(1).values()
    return first.any(draft => not draft.has_gained_reading(state.conversion(id).target))
  }

  :read(instruction) = answer else return state.count_in_group(id, group, :open) > 0

  // The first row of each walk fits, unless it's a leap day or has a weekday.
  Need.all.filter(need => instruction.meets(need)).any(need => {
    key = (id, instruction.reading.name, group, Status.open.name, need.name)
    state.drafts
      .all_with_key(it => it.reading, key)
      .any(
        row => row.value().admits(answer) and answer.applied_to(row.value().candidates) is not none
      )
  })
}

// `text` is what the steward saw in the record.
pub data RecordAnswer { record: Text, text: Text, answer: Answer }

// Each answer stands until its record's text changes, whatever is decided for its group.
pub fn answer_records(edit state: State, id: Str, answers: [RecordAnswer], by: Str, now: Moment) {
  claim if succeeds { carries_on(old state, state, now) }
  claim identical(state.cells, old state.cells)

  conversion = open_conversion(state, id)
  for at, given in answers {
    key = (id, given.record)
    var draft = state.drafts.get(key) else fail edited_since(at)
    if draft.original != given.text { fail edited_since(at) }
    if state.is_reading(id) {
      draft = Draft(draft.original, conversion.target, draft.group)
    }

    if not draft.settle(Decision(given.answer, by, now, conversion.target), conversion.target) {
      fail error.conflict("answers[{at}] doesn't fit its record's text.", code: "settles_nothing")
    }

    state.drafts.put(key, draft)
  }

  switch_if_ready(edit state, id, now)
}

fn edited_since(at: Int) -> error.Error {
  error.conflict("The record of answers[{at}] doesn't hold that text.", code: "stale")
}

// Call this after anything that may have removed the last question.
fn switch_if_ready(edit state: State, id: Str, now: Moment) {
  if state.is_working(id) or state.count_drafts(id, :open) > 0 { return }
  state.conversions.put(id, Conversion {
    ..state.conversion(id),
    stage: :switched,
    switched_at: now,
  })
}

// Gives up an open conversion. Its drafts and answers are discarded in the background.
pub fn cancel(edit state: State, id: Str, now: Moment) {
  return_to_text(edit state, id, Conversion { ..open_conversion(state, id), stage: :canceled })
  _ = state.passes.remove_range(:under(id))
  state.passes.insert((id, whole_field), Pass { due: now })
}

// Makes a switched field text again. Each cell still has its original, or else the standard form of
// a value that was entered since.
pub fn undo(edit state: State, id: Str) {
  claim succeeds == ((old state).conversions.row(id)?.stage == :switched)
  claim identical(state.cells, old state.cells) and identical(state.drafts, old state.drafts)
  claim if succeeds and is_valid(old state) and walks_skip_nothing() {
    state.conversions.row(id) is some(conversion)
      and switched_by(state, conversion.table, conversion.field) is none
      and every record: Text {
        if state.cells.row((conversion.table, conversion.field, record)) is some(cell) {
          cell.typed?.conversion == id or state.drafts.row((id, record))?.original == cell.text
        }
      }
  }

  conversion = error.found(state.conversions.get(id))
  if conversion.stage != :switched {
    fail error.conflict("The conversion is {conversion.stage}.", code: "not_switched")
  }

  return_to_text(edit state, id, Conversion { ..conversion, stage: :undone })
}

fn return_to_text(edit state: State, id: Str, ended: Conversion) {
  state.conversions.put(id, ended)
  state.fields.put((ended.table, ended.field), Field {})
}
