// Takes a steward's answers, for a group or for single records.
import error
import /src/answer { Answer, Decision, Need }
import /src/converter { open_conversion, switch_if_ready }
import /src/draft { Draft, Status }
import /src/earlier
import /src/shape { group_id, is_one_text }
import /src/state { Group, Pass, State }
import /src/validity { carries_on }

// Adds an answer for the group's open questions, and those that later edits bring. The group's pass
// is then due.
pub fn answer_group(edit state: State, id: Str, group: Str, sent: Answer, by: Str, now: Moment) {
  conversion = open_conversion(state, id)
  found = error.found(state.groups.get((id, group)))
  answer = for_shape(sent, found.shape) else fail error.conflict(
    "This group's texts differ. Give it a reading, or answer for its records.",
    code: "mixed_group",
  )

  // Until a pass has reached them, questions that an earlier answer settles would still look open.
  // New places may let it settle more.
  is_changing_places = conversion.has_changed_places() and state.is_reading(id)
  may_be_settled = answer is :read(_) and not found.decisions.is_empty() and is_changing_places
  if state.passes.has((id, group)) or may_be_settled {
    fail error.conflict("The group's last answer is still being applied.", code: "busy")
  }

  if earlier.is_breaking_up(state, id, group, conversion.target) {
    fail error.conflict("The group's texts are moving to another, after an upgrade.", code: "busy")
  }

  if not settles_something(state, id, group, answer) {
    fail error.conflict("That settles none of the group's open questions.", code: "settles_nothing")
  }

  decision = Decision(answer, by, now, conversion.target)
  set_decisions(edit state, id, group, found.decisions + [decision], now)
}

// Returns what an answer means for a group of this shape, or none if the group can't take it.
fn for_shape(answer: Answer, shape: Str) -> Answer? {
  if is_one_text(shape) { return answer }
  match answer {
    :read(_) => answer
    :set(_) => none
    :blank | :blank_unreadable => :blank_unreadable
  }
}

// Takes back a group's answers. The group's pass is then due.
pub fn reopen_group(edit state: State, id: Str, group: Str, now: Moment) {
  _ = open_conversion(state, id)
  set_decisions(edit state, id, group, [], now)
}

fn set_decisions(edit state: State, id: Str, group: Str, decisions: [Decision], now: Moment) {
  found = error.found(state.groups.get((id, group)))
  state.groups.put((id, group), Group {
    ..found,
    decisions,
    had_decisions: earlier.was_answered(found),
  })

  state.passes.put((id, group), Pass { due: now })
}

fn settles_something(state: State, id: Str, group: Str, answer: Answer) -> Bool {
  if answer is :blank_unreadable {
    first = state.drafts.all_with_key(it => it.unreadable, (id, group)).limit(1).values()
    return first.any(draft => not earlier.has_gained_reading(state, id, draft))
  }

  :read(instruction) = answer else return state.count_in_group(id, group, :open) > 0

  // The first row of each walk fits, unless it's a leap day or has a weekday.
  Need.all.filter(need => instruction.meets(need)).any(need => {
    key = (id, instruction.reading.name, group, Status.open.name, need.name)
    state.drafts.all_with_key(it => it.reading, key).any(row => {
      answer.applied_to(row.value().candidates) is not none and earlier.admits(row.value(), answer)
    })
  })
}

// `text` is what the steward saw in the record.
pub data RecordAnswer { record: Text, text: Text, answer: Answer }

// Each answer stands until its record's text changes, whatever is decided for its group.
pub fn answer_records(edit state: State, id: Str, answers: [RecordAnswer], by: Str, now: Moment) {
  claim if succeeds { carries_on(old state, state, now) }
  claim identical(state.cells, old state.cells)

  conversion = open_conversion(state, id)
  for at, given in answers {
    key = (id, given.record)
    var draft = state.drafts.get(key) else fail edited_since(at)
    if draft.original != given.text { fail edited_since(at) }

    // The answer is judged by the text's present readings. Until the pass has reached this draft,
    // it may have those for other places, or another build's.
    if state.is_reading(id) {
      draft = Draft(draft.original, conversion.target, draft.group)
    }

    if not draft.settle(Decision(given.answer, by, now, conversion.target), conversion.target) {
      fail error.conflict("answers[{at}] doesn't fit its record's text.", code: "settles_nothing")
    }

    state.drafts.put(key, draft)
  }

  switch_if_ready(edit state, id, now)
}

fn edited_since(at: Int) -> error.Error {
  error.conflict("The record of answers[{at}] doesn't hold that text.", code: "stale")
}
