// These break each rule in `State.rules` on purpose. The routes never do, so nothing else would
// notice if a rule were weakened or removed.
import ./converter
import ./shape { group_id }

const now = Moment.epoch()

// The record "r" holds `text`, and the conversion "c" of its field to a date has read it.
fn converting(text: Str) -> State {
  var state = State {}
  state.fields.put(("jobs", "due"), Field {})
  state.cells.put(("jobs", "due", "r"), Cell { text })
  conversion = Conversion {
    table: "jobs",
    field: "due",
    target: :date,
    started_by: "root",
    started_at: now,
  }

  converter.start(edit state, "c", conversion)
  converter.advance(edit state, "c", whole_field, now)
  state
}

// Returns the name of the rule that refuses this edit, or "". With no role, it's background work.
fn refusal(before: State, role: Role?, make_edit: fn(edit State)) -> Text {
  var after = copy before
  var tx = saved_state.fake_tx(role?.name else "", now, role?.rank else 0)
  make_edit(edit after)
  saved_state.run_rules(before, after, edit tx)
  if tx.broken_rule is some(rule) { "{rule.text()}" } else { "" }
}

fn force_switch(edit state: State) {
  _ = state.conversions.update("c", it => { it.stage = :switched })
}

test "tables and fields are for administrators, and cells for people" {
  expect refusal(State {}, :steward, state => state.tables.put("t", Table { created: now }))
    == "only an administrator adds a table"
  expect refusal(State {}, :steward, state => state.fields.put(("t", "f"), Field {}))
    == "only an administrator changes a field"
  expect refusal(State {}, none, state => state.cells.put(("t", "f", "r"), Cell { text: "" }))
    == "only a person changes what a record holds"
}

test "a cell and its draft change together" {
  open = converting("TBD")
  expect refusal(
    open,
    :editor,
    state => converter.set_entry(edit state, "jobs", "due", "r", :text("soon"), now),
  ) == ""
  expect refusal(open, :editor, state => state.cells.put(("jobs", "due", "r"), Cell {
    text: "tbd",
  })) == "an edit during a conversion is converted again"

  expect refusal(open, :admin, state => state.drafts.put(("c", "r"), Draft("tbd", :date, "")))
    == "a draft is of its record's present text"
  expect refusal(open, :admin, state => state.drafts.remove(("c", "r")))
    == "a draft is of its record's present text"
}

test "an original outlasts its record" {
  expect refusal(converting("2021-03-04"), :admin, state => {
    state.cells.remove(("jobs", "due", "r"))
    state.drafts.remove(("c", "r"))
  }) == "the originals never change after the switch"
}

test "a switch can't leave a question or a record behind" {
  rule = "a field switches with every record, and no question"
  expect refusal(converting("TBD"), :admin, force_switch) == rule

  var unread = converting("TBD")
  unread.drafts.remove(("c", "r"))
  expect refusal(unread, :admin, force_switch) == rule
}

test "a choice has to be a steward's own" {
  (open, group) = (converting("TBD"), group_id("tbd"))
  decision = Decision { answer: :blank, by: "steward", at: now }
  for role in Role.all {
    expect refusal(open, role, state => converter.answer_group(edit state, "c", group, decision))
      == if role == :steward { "" } else { "only a steward answers for a group, in their own name" }
  }

  var followed = Draft("TBD", :date, group), settled = Draft("TBD", :date, group)
  followed.follow([decision])
  expect settled.settle(decision)
  rule = "a doubtful value is only converted by a steward's choice"
  expect refusal(open, :steward, state => state.drafts.put(("c", "r"), followed)) == rule
  expect refusal(open, each(none, :editor, :admin), state => state.drafts.put(("c", "r"), settled))
    == rule
}
