// Runs generated edits, answers and batches in any order, beside a plain model of the spec. The
// model's readings are written out by hand, and it works each value out afresh.
import sim
import server/saved_state
import ./answer { Instruction }

type Shape = slashes | standard | placeholder

table Typing | text: Str     | shape: Shape | by_month: Str | by_day: Str {
  swappable  | "3/4/2021"    | :slashes     | "2021-03-04"  | "2021-04-03"
  padded     | " 05/06/2021" | :slashes     | "2021-05-06"  | "2021-06-05"
  day_only   | "25/12/2021"  | :slashes     | "2021-12-25"  | "2021-12-25"
  standard   | "2020-01-02"  | :standard    | "2020-01-02"  | "2020-01-02"
  unreadable | "TBD"         | :placeholder | ""            | ""
}

type Choice = month_first | day_first | blank
type Row = a | b | c | d | e

type Step =
  | write(Row, Typing)
  | erase(Row)
  | work
  | finish_work
  | answer_slashes(is_month_first: Bool)
  | answer_placeholder
  | reopen_slashes
  | blank_row(Row)
  | restart

type Model {
  typed: Map<Row, Typing> = Map(),
  for_shape: Map<Shape, Choice> = Map(),
  blanked: Set<Row> = Set(),
}

fn Model.write(edit self, row: Row, typing: Typing?) {
  if @typed.get(row) != typing { _ = @blanked.swap_remove(row) }
  if typing is some(new) { @typed[row] = new } else { _ = @typed.swap_remove(row) }
}

// Returns "" for an empty field, and none for a question.
fn Model.value(self, row: Row) -> Str? {
  typing = @typed.get(row) else return ""
  if @blanked.has(row) { return "" }
  if typing.by_month == typing.by_day and typing != :unreadable { return typing.by_month }
  match try @for_shape.get(typing.shape) {
    :month_first => typing.by_month
    :day_first => typing.by_day
    :blank => ""
  }
}

fn Model.questions(self) -> Int { Row.all.count(row => @value(row) is none) }

const now = Moment.epoch()
const small_batch = 2

fn decided(answer: Answer) -> Decision { Decision { answer, by: "root", at: now } }

fn begin(edit state: State, id: Str) {
  start(edit state, id, Conversion {
    table: "jobs",
    field: "due",
    target: :date,
    started_by: "root",
    started_at: now,
  })
}

// Does a batch of any one pass. Returns false if there's none.
fn work(edit state: State) -> Bool {
  due = state.passes.all().keys()
  if due.is_empty() { return false }
  (id, group) = due[Sim.below(due.size)]
  advance(edit state, id, group, now, small_batch)
  true
}

fn answer_both(edit state: State, edit model: Model, id: Str, shape: Shape, choice: Choice) {
  group = group_id(if shape == :slashes { "N/N/NNNN" } else { "tbd" })
  answer: Answer = match choice {
    :month_first => :read(Instruction { reading: :month_first })
    :day_first => :read(Instruction { reading: :day_first })
    :blank => :blank
  }

  is_asked = model.typed.any((row, typing) => typing.shape == shape and model.value(row) is none)
  answer_group(edit state, id, group, decided(answer)) catch _ {
    // A question may not have been found yet, or an earlier answer may still be on its way.
    expect not is_asked or state.is_working(id)
    return
  }

  expect is_asked
  model.for_shape[shape] = choice
}

fn take_step(edit state: State, edit model: Model, edit id: Text, step: Step) {
  match step {
    :write(row, typing) => {
      set_entry(edit state, "jobs", "due", row.name, :text(typing.text), now)
      model.write(row, typing)
    }
    :erase(row) => {
      set_entry(edit state, "jobs", "due", row.name, none, now)
      model.write(row, none)
    }
    :work => _ = work(edit state)
    :finish_work => while work(edit state) {}
    :answer_slashes(is_month_first) => {
      answer_both(
        edit state,
        edit model,
        id,
        :slashes,
        if is_month_first { :month_first } else { :day_first },
      )
    }
    :answer_placeholder => answer_both(edit state, edit model, id, :placeholder, :blank)
    :reopen_slashes => if state.groups.has((id, group_id("N/N/NNNN"))) {
      reopen_group(edit state, id, group_id("N/N/NNNN"), now)
      _ = model.for_shape.swap_remove(:slashes)
    }
    :blank_row(row) => if model.typed.get(row) is some(typing)
        and state.drafts.has((id, row.name)) {
      answer_records(
        edit state,
        id,
        [RecordDecision { record: row.name, text: typing.text, decision: decided(:blank) }],
        now,
      )
      model.blanked.add(row)
    }
    :restart => {
      cancel(edit state, id, now)
      id += "+"
      begin(edit state, id)
      model = Model { typed: model.typed }
    }
  }
}

fn expect_agreement(state: State, model: Model, id: Str) {
  is_switched = state.conversion(id).stage == :switched
  if is_switched or not state.is_working(id) {
    expect state.count_drafts(id, :open) == model.questions()
    expect is_switched == (model.questions() == 0)
  }

  for row in Row.all {
    shown = entry(state, "jobs", "due", row.name)?.as_text()
    if is_switched {
      expect model.value(row) == (shown else "")
      expect state.drafts.get((id, row.name))?.original == model.typed.get(row)?.text
    } else {
      expect shown == model.typed.get(row)?.text
    }
  }
}

test "a conversion agrees with a plain model" (first: [Typing; 5], steps: List<Step>) {
  var state = State {}, model = Model {}, id: Text = "c"
  state.fields.put(("jobs", "due"), Field {})
  for at, row in Row.all {
    take_step(edit state, edit model, edit id, :write(row, first[at]))
  }

  begin(edit state, id)

  // These end every run with a switch.
  ending: List<Step> = [:finish_work, :answer_slashes(false), :answer_placeholder, :finish_work]
  for step in steps + ending {
    if state.conversion(id).stage == :switched { break }
    before = copy state
    take_step(edit state, edit model, edit id, step)
    var tx = saved_state.fake_tx("root", now, role: 2)
    saved_state.run_rules(before, state, edit tx)
    expect tx.broken_rule is none
    expect_agreement(state, model, id)
  }

  while work(edit state) {}
  expect state.conversion(id).stage == :switched
  expect state.drafts.size() == model.typed.size
}

// This is `walks_skip_nothing`, which the proof that no cell is left out assumes of the store.
test "a walk skips no later record" (table: Text, field: Text, after: Text, drawn: List<Text>) {
  var records = (drawn + drawn.map(more => after + more)).sorted()
  records.dedup()
  var state = State {}
  for record in records {
    state.cells.put((table, field, record), Cell { text: "" })
    state.cells.put((table, field + "+", record), Cell { text: "" })
  }

  expect next_in_field(state, table, field, after, batch_size)
    == records.filter(record => after < record).first_items(batch_size)
}
