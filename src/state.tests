// These break each rule in `State.rules` on purpose. The routes never do, so nothing else would
// notice if a rule were weakened or removed.
import ./access { Role }
import ./answer { Instruction }
import ./changes { broken_rule, conversion_to, new_state, now }
import ./converter
import ./converter/answers { answer_group }
import ./converter/cells
import ./converter/passes
import ./converter/places { change_places }
import ./shape { group_id }
import ./value { AmountType }

// The record "r" holds `text`, and the conversion "c" of its field has read it.
fn converting(text: Str, target: Target = :date) -> State {
  var state = new_state()
  state.cells.put(("jobs", "due", "r"), Cell { text })
  converter.start(edit state, "c", conversion_to(target))
  passes.advance(edit state, "c", whole_field, now)
  state
}

// Returns the name of the rule that refuses this edit, or "". With no role, it's background work.
fn refusal(before: State, role: Role?, make_edit: fn(edit State)) -> Text {
  var after = copy before
  make_edit(edit after)
  broken_rule(before, after, role?.name else "", role?.rank else 0)
}

// Puts the conversion at this stage, and dates it to suit.
fn force_stage(edit state: State, stage: Stage) {
  _ = state.conversions.update("c", it => {
    it.stage = stage
    it.switched_at = if stage is :switched | :undone { now } else { none }
  })
}

fn force_switch(edit state: State) { force_stage(edit state, :switched) }

test "tables and fields are for administrators, and cells for people" {
  expect refusal(State {}, :steward, state => state.tables.put("t", Table { created: now }))
    == "only an administrator adds a table"
  expect refusal(State {}, :steward, state => state.fields.put(("t", "f"), Field {}))
    == "only an administrator changes a field"
  expect refusal(State {}, none, state => state.cells.put(("t", "f", "r"), Cell { text: "" }))
    == "only a person changes what a record holds"
}

test "a conversion only moves forward, and is never removed" {
  rule = "a conversion goes through its stages in order"
  (earlier, later) = (each(Stage.all), each(Stage.all))
  var before = converting("2021-03-04")
  force_stage(edit before, earlier)
  is_forward = (earlier, later) is (:open, :switched | :canceled) | (:switched, :undone)
  expect (refusal(before, :admin, state => force_stage(edit state, later)) == rule)
    == (earlier != later and not is_forward)
  expect refusal(before, :admin, state => state.conversions.remove("c")) == rule
}

test "a conversion can't be pointed at another field or type" {
  open = converting("TBD")
  was = open.conversion("c")
  changed = each(
    Conversion { ..was, table: "tasks" },
    Conversion { ..was, field: "done" },
    Conversion { ..was, target: :amount(AmountType { places: 2 }) },
    Conversion { ..was, started_by: "sue" },
  )
  expect refusal(open, :admin, state => state.conversions.put("c", changed)) == target_rule
}

const target_rule = "a conversion keeps its field, its start and its target, apart from the places"
const to_cents: Target = :amount(AmountType { places: 2 })

fn force_target(edit state: State, amount_type: AmountType, first_places: Places?) {
  state.conversions.put("c", Conversion {
    ..state.conversion("c"),
    target: :amount(amount_type),
    first_places,
  })
}

test "only the places change, by an administrator, and while the conversion is open" {
  (open, finer) = (converting("TBD", to_cents), AmountType { places: 4 })
  expect refusal(open, :admin, state => change_places(edit state, "c", 4, now)) == ""
  expect refusal(open, each(none, :editor, :steward), state => force_target(edit state, finer, 2))
    == "only an administrator changes the places"

  in_euros = AmountType { places: each(2, 4), currency: ["€"] }
  expect refusal(open, :admin, state => force_target(edit state, in_euros, 2)) == target_rule
  expect refusal(open, :admin, state => force_target(edit state, finer, 3)) == target_rule

  var ended = converting("5", to_cents)
  force_stage(edit ended, each(:switched, :canceled, :undone))
  expect refusal(ended, :admin, state => force_target(edit state, finer, 2))
    == "the places only change while the conversion is open"
}

test "a switch has its date for good, and nothing else has one" {
  (open, switched) = ("TBD", "2021-03-04")
  bad: List<(Str, Stage, Moment?)> = [
    (open, :switched, none),
    (open, :switched, now + 1s),
    (open, :open, now),
    (switched, :switched, none),
    (switched, :undone, none),
    (switched, :undone, now + 1s),
  ]
  for (text, stage, switched_at) in bad {
    before = converting(text)
    changed = Conversion { ..before.conversion("c"), stage, switched_at }
    expect refusal(before, :admin, state => state.conversions.put("c", changed))
      == "a switch is dated, and keeps its date"
  }
}

test "a cell and its draft change together" {
  open = converting("TBD")
  expect refusal(
    open,
    :editor,
    state => cells.set_entry(edit state, "jobs", "due", "r", :text("soon"), now),
  ) == ""
  expect refusal(open, :editor, state => state.cells.put(("jobs", "due", "r"), Cell {
    text: "tbd",
  })) == "an edit during a conversion is converted again"

  expect refusal(open, :admin, state => state.drafts.put(("c", "r"), Draft("tbd", :date, "")))
    == "a draft is of its record's present text"
  expect refusal(open, :admin, state => state.drafts.remove(("c", "r")))
    == "a draft is of its record's present text"
}

test "an original outlasts its record" {
  expect refusal(converting("2021-03-04"), :admin, state => {
    state.cells.remove(("jobs", "due", "r"))
    state.drafts.remove(("c", "r"))
  }) == "the originals never change after the switch"
}

test "a switch can't leave a question or a record behind" {
  rule = "a field switches with every record, and no question"
  expect refusal(converting("TBD"), :admin, force_switch) == rule

  var unread = converting("TBD")
  unread.drafts.remove(("c", "r"))
  expect refusal(unread, :admin, force_switch) == rule
}

const own_answer_rule = "only a steward answers for a record, in their own name"

test "an answer has to be a steward's own" {
  (open, group) = (converting("TBD"), group_id("tbd"))
  for role in Role.all {
    broken =
      refusal(open, role, state => answer_group(edit state, "c", group, :blank, "steward", now))
    expect broken
      == if role == :steward { "" } else { "only a steward answers for a group, in their own name" }
  }

  decision = Decision { answer: :blank, by: "steward", at: now }
  var followed = Draft("TBD", :date, group), settled = Draft("TBD", :date, group)
  followed.follow([decision], :date)
  expect settled.settle(decision, :date)
  expect refusal(open, :steward, state => state.drafts.put(("c", "r"), followed))
    == "a draft only follows an answer that its group has"
  expect refusal(open, each(none, :editor, :admin), state => state.drafts.put(("c", "r"), settled))
    == own_answer_rule
}

test "nor can an answer be put aside in a steward's name" {
  rounding = Instruction { reading: :decimal_point, round: true }
  var forged = Draft("0.0375", to_cents, group_id("N.N"))
  forged.put_aside(Decision { answer: :read(rounding), by: "steward", at: now, places: 3 })
  expect refusal(
    converting("0.0375", to_cents),
    each(none, :admin),
    state => state.drafts.put(("c", "r"), forged),
  ) == own_answer_rule
}

test "a record's own answer is carried over only as it was, and for the same text" {
  decision = Decision { answer: :blank, by: "steward", at: now }
  var before = converting("TBD")
  var answered = Draft("TBD", :date, group_id("tbd"))
  expect answered.settle(decision, :date)
  before.drafts.put(("c", "r"), answered)

  (text, by) = each(("TBD", "sue"), ("tbd", "steward"))
  var forged = Draft(text, :date, group_id("tbd"))
  expect forged.settle(Decision { ..decision, by }, :date)
  expect refusal(before, :admin, state => {
    state.cells.put(("jobs", "due", "r"), Cell { text })
    state.drafts.put(("c", "r"), forged)
  }) == own_answer_rule
}

test "a mixed group's blank can't empty a text that has a reading" {
  (shape, decisions) = ("N/N/NNNN", [Decision { answer: :blank, by: "steward", at: now }])
  var emptied = Draft("3/4/2021", :date, group_id(shape))
  emptied.follow(decisions, :date)
  expect refusal(converting("3/4/2021"), :steward, state => {
    state.groups.put(("c", group_id(shape)), Group { shape, decisions })
    state.drafts.put(("c", "r"), emptied)
  }) == "blanking a mixed group spares each text that has a reading"
}

test "leave to round can't be used for fewer places than it was given for" {
  (places, group) = (each(1, 2, 3), group_id("N.N"))
  rounding = Instruction { reading: :decimal_point, round: true }

  // The conversion began with two places, which is what an answer that names none was given for.
  target: Target = :amount(AmountType { places })
  var before = converting("19.9875", target)
  force_target(edit before, AmountType { places }, 2)
  var rounded = Draft("19.9875", target, group)
  expect rounded.settle(Decision(:read(rounding), "steward", now, target), target)
  saved = draft.without_places(rounded)
  expect refusal(before, :steward, state => state.drafts.put(("c", "r"), saved))
    == if places < 2 { "no amount is rounded to fewer places than were agreed to" } else { "" }
}
