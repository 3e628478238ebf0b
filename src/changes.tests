// Helpers for the tests that change a State directly, with no server. As in scenes.tests, they
// convert the field "due" of the table "jobs".
import sim
import server/saved_state
import ./answer { Answer, Decision }
import ./converter/passes
import ./draft { Draft }
import ./state { Conversion, Field, State }
import ./value { Target }

pub const now = Moment.epoch()
pub const small_batch = 2

// Has the field, as text, and no records.
pub fn new_state() -> State {
  var state = State {}
  state.fields.put(("jobs", "due"), Field {})
  state
}

pub fn conversion_to(target: Target) -> Conversion {
  Conversion { table: "jobs", field: "due", target, started_by: "root", started_at: now }
}

// Returns the name of the rule that refuses this change, or "". Background work has no user.
pub fn broken_rule(before: State, after: State, user: Str = "", role: Int = 0) -> Text {
  var tx = saved_state.fake_tx(user, now, role)
  saved_state.run_rules(before, after, edit tx)
  if tx.broken_rule is some(rule) { "{rule.text()}" } else { "" }
}

// Does a batch of this pass as the background job does, under the rules.
pub fn advance(edit state: State, id: Str, group: Str, batch: passes.BatchSize) {
  before = copy state
  passes.advance(edit state, id, group, now, batch)
  expect broken_rule(before, state) == ""
}

// Does a small batch of any one pass, if there is one.
pub fn work(edit state: State) {
  due = state.passes.all().keys()
  if due.is_empty() { return }
  (id, group) = due[Sim.below(due.size)]
  advance(edit state, id, group, small_batch)
}

pub fn finish_work(edit state: State) {
  while state.passes.size() > 0 { work(edit state) }
}

pub fn decided(answer: Answer, target: Target = :date) -> Decision {
  Decision(answer, "sue", now, target)
}

// Returns its value in the standard form, or "open" or "empty".
pub fn shown(draft: Draft) -> Text {
  match draft.value() {
    some(:date(date)) => "{date}"
    some(:amount(amount)) => amount.text()
    some(:choice(option)) => option
    none => if draft.status() == :open { "open" } else { "empty" }
  }
}
