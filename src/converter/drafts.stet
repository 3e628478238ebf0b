// Makes a record's draft: reads its text, finds its group, and applies the answers for it.
import /src/answer { Decision, in_force }
import /src/draft { Draft }
import /src/earlier
import /src/shape { group_id, shape_of }
import /src/state { Conversion, Group, State }
import /src/validity { changes_only_drafts }

// `own` is an answer that a steward has given for this record's text.
pub fn put_draft(
  edit state: State,
  id: Str,
  conversion: Conversion,
  record: Str,
  text: Str,
  own: Decision? = none,
) {
  claim state.drafts.row((id, record)) is some(draft)
    and draft.original == text
    and draft.is_made_for(conversion.target)
  claim state.drafts.differs_only_at(old state.drafts, (id, record))
  claim changes_only_drafts(old state, state, id)

  target = conversion.target
  shape = earlier.shape_to_keep(state, id, text, shape_of(text, target))
  group = group_id(shape)
  if not state.groups.has((id, group)) { state.groups.insert((id, group), Group { shape }) }
  var draft = Draft(text, target, group)
  if own is some(decision) and not draft.settle(decision, target) {
    earlier.keep_for_more_places(edit draft, decision)
  }

  follow_group(edit draft, earlier.group_decisions(state.group(id, group), conversion), conversion)
  state.drafts.put((id, record), draft)
}

// Applies the first of the group's decisions that fits. Once the places have changed, only some
// count.
pub fn follow_group(edit draft: Draft, decisions: [Decision], conversion: Conversion) {
  if not conversion.has_changed_places() { return draft.follow(decisions, conversion.target) }
  admitted = decisions.filter(decision => earlier.admits(draft, decision.answer))
  draft.follow(in_force(admitted, draft.candidates), conversion.target)
}
