// Carries open conversions over to a new build. src/earlier.stet has the cases that old data adds.
import runtime
import server/rules
import /src/state { database, Pass, State, whole_field }
import /src/validity { carries_on }

// Call this before serving, so that no request can switch a field with another build's readings.
// Any new build counts as an upgrade, so nobody has to say that they've changed a reader.
pub fn notice_upgrade() {
  build = runtime.read(:build_id) else panic("a built program has an id")
  if database.state().build == build { return }
  database.change(rules.no_caller(), (state, tx) => {
    tx.allow_when_full()
    begin_upgrade(edit state, build, tx.now)
  })
}

// Has every open conversion read its texts again, since this build may read them differently.
pub fn begin_upgrade(edit state: State, build: Int, now: Moment) {
  claim carries_on(old state, state, now)
  claim identical(state, State { ..old state, passes: state.passes, build })
  claim every id: Text {
    if state.conversions.row(id)?.stage == :open {
      state.passes.row((id, whole_field))?.after == ""
    }
  }

  state.build = build
  for id in state.conversions.all().keys() {
    if state.conversion(id).stage == :open {
      state.passes.put((id, whole_field), Pass { due: now })
    }
  }
}
