// What each rule in `State.rules` tests. They check the code, so they work things out for
// themselves.
import server/saved_state { Tx }
import ./access { Role }
import ./answer { Decision }
import ./draft { Draft }
import ./shape { is_one_text }
import ./state { Conversion, Stage, State }
import ./value { AmountType }

fn is_admin(tx: Tx) -> Bool { tx.role >= Role.admin.rank }

pub fn admins_add_tables(before: State, after: State, tx: Tx) -> Bool {
  after.tables.all_changes(before.tables, (_, _, _) => is_admin(tx))
}

pub fn admins_change_fields(before: State, after: State, tx: Tx) -> Bool {
  after.fields.all_changes(before.fields, (_, _, _) => is_admin(tx))
}

// Background work has no user, so it can't touch what people typed.
pub fn people_change_cells(before: State, after: State, tx: Tx) -> Bool {
  after.cells.all_changes(before.cells, (_, _, _) => tx.user_id != "")
}

// A small field may switch in the change that starts its conversion, which has no stage before it.
table may_follow(earlier: Stage?, later: Stage?) -> Bool {
  none            | some(:open) or some(:switched)   => true
  some(:open)     | some(:open) or some(:switched) or some(:canceled) => true
  some(:switched) | some(:switched) or some(:undone) => true
  some(:canceled) | some(:canceled)                  => true
  some(:undone)   | some(:undone)                    => true
  _               | _                                => false
}

pub fn stages_are_in_order(before: State, after: State) -> Bool {
  after.conversions.all_changes(before.conversions, (_, earlier, later) => {
    may_follow(earlier?.stage, later?.stage)
  })
}

// Only the stage, the switch's date and the places may change, and the first places are remembered.
pub fn terms_are_kept(before: State, after: State) -> Bool {
  after.conversions.all_changes(before.conversions, (_, earlier, later) => {
    (some(was), some(now)) = (earlier, later) else return true
    kept = Conversion { ..was, stage: now.stage, switched_at: now.switched_at }
    (:amount(had), :amount(has)) = (was.target, now.target) else return now == kept
    if had.places == has.places { return now == kept }
    now == Conversion {
      ..kept,
      target: :amount(AmountType { ..had, places: has.places }),
      first_places: was.first_places else had.places,
    }
  })
}

pub fn places_change_while_open(before: State, after: State) -> Bool {
  after.conversions.all_changes(before.conversions, (_, earlier, later) => {
    was = earlier else return true
    later?.target == was.target or was.stage == :open
  })
}

pub fn admins_change_places(before: State, after: State, tx: Tx) -> Bool {
  after.conversions.all_changes(before.conversions, (_, earlier, later) => {
    is_admin(tx) or earlier is none or later?.target == earlier?.target
  })
}

pub fn switch_dates_are_set_once(before: State, after: State, now: Moment) -> Bool {
  after.conversions.all_changes(before.conversions, (_, earlier, later) => {
    conversion = later else return true
    expected: Moment? = match conversion.stage {
      :open | :canceled => none
      :switched | :undone => earlier?.switched_at else now
    }

    conversion.switched_at == expected
  })
}

pub fn edits_are_drafted(before: State, after: State) -> Bool {
  after.cells.all_changes(before.cells, ((table, field, record), _, cell) => {
    (id, _) = before.conversion_of(table, field, :open) else return true
    after.drafts.get((id, record))?.original == cell?.text
  })
}

pub fn drafts_match_cells(before: State, after: State) -> Bool {
  after.drafts.all_changes(before.drafts, ((id, record), _, draft) => {
    conversion = after.conversions.get(id) else return false
    if conversion.stage == :canceled { return draft is none }
    draft?.original == after.cells.get((conversion.table, conversion.field, record))?.text
  })
}

pub fn originals_are_kept(before: State, after: State) -> Bool {
  after.drafts.all_changes(before.drafts, ((id, _), _, _) => {
    before.conversions.get(id)?.switched_at is none
  })
}

// With the rules above, equal counts mean that every cell has a draft of its present text.
pub fn switches_when_ready(before: State, after: State) -> Bool {
  after.conversions.all_changes(before.conversions, (id, earlier, later) => {
    conversion = later else return false
    if conversion.stage != :switched or earlier?.stage == :switched { return true }
    after.count_drafts(id, :open) == 0
      and not after.is_working(id)
      and after.drafts.count_under(id)
        == after.cells.count_under((conversion.table, conversion.field))
  })
}

fn is_steward(tx: Tx) -> Bool { tx.role >= Role.steward.rank }

pub fn stewards_answer_groups(before: State, after: State, tx: Tx) -> Bool {
  after.groups.all_changes(before.groups, ((id, _), earlier, later) => {
    if later is none { return after.conversions.get(id)?.stage == :canceled }
    (old_decisions, new_decisions) = (earlier?.decisions else [], later?.decisions else [])
    new_decisions == old_decisions
      or (is_steward(tx) and new_decisions.all(it => it.by == tx.user_id or old_decisions.has(it)))
  })
}

// The rest are about one draft of the conversion `id`, which has been added or edited.

// True if it's the one that was given, with at most the places that an earlier version left out.
fn is_same_decision(decision: Decision, given: Decision) -> Bool {
  decision == Decision { ..given, places: given.places else decision.places }
}

pub fn followed_answer_exists(after: State, id: Str, draft: Draft) -> Bool {
  :chosen(_, decision, :group) = draft.outcome else return true
  after.groups.get((id, draft.group)) is some(group)
    and group.decisions.any(given => is_same_decision(decision, given))
}

// Anyone's change may carry an answer over to a new draft of the same text.
pub fn steward_answers_record(earlier: Draft?, draft: Draft, tx: Tx) -> Bool {
  own = draft.own_decision() else return true
  is_kept = earlier is some(was)
    and was.original == draft.original
    and was.own_decision() is some(given)
    and is_same_decision(own, given)
  is_kept or (is_steward(tx) and own.by == tx.user_id)
}

pub fn reading_is_spared(after: State, id: Str, draft: Draft) -> Bool {
  :chosen(made, _, :group) = draft.outcome else return true
  made.value is not none
    or draft.candidates.is_empty()
    or (after.groups.get((id, draft.group)) is some(group) and is_one_text(group.shape))
}

// An answer that an earlier version saved without its places is held to the conversion's first.
pub fn rounding_is_agreed(after: State, id: Str, draft: Draft) -> Bool {
  :chosen(made, decision, _) = draft.outcome else return true
  some(:amount(amount)) = made.value else return true
  agreed = (decision.places else after.conversions.get(id)?.first_places) else return true
  not made.is_rounded or amount.fraction.size >= agreed
}
