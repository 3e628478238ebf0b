// The special cases for data that an earlier version saved. None of them changes anything for a
// conversion that this build began, so skip each call of `earlier` to follow an ordinary one.
import ./amount { Amount, Places }
import ./answer { Answer, Decision }
import ./draft { Draft, readings }
import ./shape { group_id, shape_of }
import ./state { Conversion, Group, State }
import ./value { Target }
import ./words

// ---- Answers without their places
// Versions up to 544f113 left those out of some answers. They're worked out here, so that the rest
// of the program only goes by `Decision.places`.

// Returns a group's answers. One only lacks its places if it was given before they were changed.
pub fn group_decisions(take group: Group, conversion: Conversion) -> List<Decision> {
  claim result.size == (old group).decisions.size
  claim every at, given in (old group).decisions {
    result[at] == Decision { ..given, places: given.places else conversion.starting_places() }
  }

  var decisions = take group.decisions
  for edit decision in decisions {
    decision.places = decision.places else conversion.starting_places()
  }

  decisions
}

// Returns a record's own answer, for its next draft.
pub fn own_decision(draft: Draft, conversion: Conversion) -> Decision? {
  decision = try draft.own_decision()
  some(:amount(amount)) = draft.value() else return decision
  Decision { ..decision, places: own_places(decision, amount, conversion.starting_places()) }
}

// Returns the places of the record's own answer that gave this amount. One that lacks them may have
// been given at any time, so it's held to the larger of the amount's and the conversion's first.
pub fn own_places(decision: Decision, amount: Amount, starting_places: Places?) -> Int {
  decision.places else max(amount.fraction.size, starting_places else 0)
}

// ---- Answers that were rounded too far
// Those versions also let the places go below what a record's own leave to round was given for.
// Such a record is a question again, and `Draft.waiting` keeps its answer until there's room for
// it.

// Keeps a record's own answer that no longer fits, if more places would let it.
pub fn keep_for_more_places(edit draft: Draft, own: Decision) {
  claim draft.original == old draft.original and draft.group == old draft.group
  claim identical(draft.candidates, old draft.candidates)
  claim identical(draft.outcome, old draft.outcome)

  if draft.candidates.any(candidate => candidate.reading == own.reading()) { draft.put_aside(own) }
}

// False if a group's answer would read the text with another decimal mark than its own does.
pub fn admits(draft: Draft, answer: Answer) -> Bool {
  draft.waiting is not some(own) or own.reading() == answer.reading()
}

// ---- Texts that have gained a reading

// True of a question that an earlier version couldn't read, and that this one can, until the
// upgrade's pass reaches it. A blank for unreadable texts isn't meant for it.
pub fn has_gained_reading(state: State, id: Str, draft: Draft) -> Bool {
  draft.is_unreadable_question()
    and state.is_reading(id)
    and not readings(draft.original, state.conversion(id).target).is_empty()
}

// ---- Texts that have changed their shape
// Weekdays were once words like any other, so next Friday had a group by itself. If that was ever
// answered, it keeps its texts, even those typed later, so that its answer covers no more and no
// less than it did. `Group.had_decisions` is only saved for this.

// Returns the shape that the text once had, given the one that it has now.
fn former_shape(text: Str, shape: Str) -> Text? {
  if not shape.contains("WEEKDAY") { return none }
  words.normalized(text)
}

// True even if its answers have been taken back since.
pub fn was_answered(group: Group) -> Bool { group.had_decisions or not group.decisions.is_empty() }

// Returns the text's former shape if that group keeps it, and otherwise the shape that it has now.
pub fn shape_to_keep(state: State, id: Str, text: Str, take shape: Text) -> Text {
  former = former_shape(text, shape) else return shape
  group = state.groups.get((id, group_id(former))) else return shape
  if was_answered(group) { former } else { shape }
}

// True while the upgrade's pass is moving a group's texts to another. An answer wouldn't go with
// those that have left.
pub fn is_breaking_up(state: State, id: Str, group: Str, target: Target) -> Bool {
  first = state.drafts.all_with_key(it => it.group, (id, group)).limit(1).values()
  first.any(draft => {
    group_id(shape_to_keep(state, id, draft.original, shape_of(draft.original, target))) != group
  })
}
