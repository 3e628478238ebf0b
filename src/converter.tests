// Runs generated edits, answers and batches in any order, beside a plain model of the spec. The
// model's readings are written out by hand, and it works each value out afresh.
import json
import sim
import ./answer { Answer }
import ./changes { broken_rule, conversion_to, finish_work, new_state, now, work }
import ./converter/answers { RecordAnswer, answer_group, answer_records, reopen_group }
import ./converter/cells { set_entry }
import ./converter/upgrade { begin_upgrade }
import ./entry { AnswerEntry, Entry }
import ./shape { group_id }
import ./value { Target }

table Kind | target: Str {
  date     | `{"type":"date"}`
  amount   | `{"type":"amount","places":2}`
  choice   | `{"type":"choice","options":["Open","Closed"]}`
}

// `sole` is the value that needs nobody, or "". A text is a question in a field of another kind.
table Typing     | text: Str     | kind: Kind? | shape: Str      | sole: Str {
  swappable      | "3/4/2021"    | :date       | "N/N/NNNN"      | ""
  padded         | " 05/06/2021" | :date       | "N/N/NNNN"      | ""
  day_only       | "25/12/2021"  | :date       | "N/N/NNNN"      | "2021-12-25"
  short          | "3/4/21"      | :date       | "N/N/N"         | ""
  short_day_only | "25/12/21"    | :date       | "N/N/N"         | ""
  yearless       | "March 4"     | :date       | "MONTH N"       | ""
  leap_day       | "Feb 29"      | :date       | "MONTH N"       | ""
  plain_date     | "2020-01-02"  | :date       | "NNNN-N-N"      | "2020-01-02"
  impossible     | "0/0/0000"    | :date       | "N/N/NNNN"      | ""
  thursday       | "Thu 3/4/21"  | :date       | "WEEKDAY N/N/N" | ""
  friday         | "Fri 3/4/21"  | :date       | "WEEKDAY N/N/N" | ""
  no_such_day    | "Mon 2/30/99" | :date       | "WEEKDAY N/N/N" | ""
  dayless        | "Feb 2024"    | :date       | "MONTH NNNN"    | ""
  doubtful       | "1,250"       | :amount     | "N,N"           | ""
  long_doubtful  | "1500,000"    | :amount     | "N,N"           | ""
  too_fine       | "1,255"       | :amount     | "N,N"           | ""
  comma_only     | "1,25"        | :amount     | "N,N"           | "1.25"
  bracketed      | "(5)"         | :amount     | "(N)"           | ""
  thousands      | "~1.5k"       | :amount     | "~N.Nk"         | ""
  plain_amount   | "-12.50"      | :amount     | "-N.N"          | "-12.50"
  untidy         | " OPEN "      | :choice     | "open"          | "Open"
  misspelled     | "clsoed"      | :choice     | "clsoed"        | ""
  plain_choice   | "Open"        | :choice     | "open"          | "Open"
  placeholder    | "TBD"         | none        | "tbd"           | ""
  spaces         | "  "          | none        | ""              | ""
}

// A steward's answer for a group.
table Ruling     | kind: Kind? | shape: Str      | answer: Str {
  by_month       | :date       | "N/N/NNNN"      | `{"read":{"reading":"month_first"}}`
  by_day         | :date       | "N/N/NNNN"      | `{"read":{"reading":"day_first"}}`
  no_century     | :date       | "N/N/N"         | `{"read":{"reading":"day_first"}}`
  month_from_50  | :date       | "N/N/N"         | `{"read":{"reading":"month_first","years_from":1950}}`
  day_from_1900  | :date       | "N/N/N"         | `{"read":{"reading":"day_first","years_from":1900}}`
  common_year    | :date       | "MONTH N"       | `{"read":{"reading":"month_first","year":2021}}`
  leap_year      | :date       | "MONTH N"       | `{"read":{"reading":"month_first","year":2020}}`
  no_date        | :date       | "N/N/NNNN"      | `"blank"`
  this_century   | :date       | "WEEKDAY N/N/N" | `{"read":{"reading":"month_first","years_from":2000}}`
  last_century   | :date       | "WEEKDAY N/N/N" | `{"read":{"reading":"month_first","years_from":1900}}`
  no_weekday     | :date       | "WEEKDAY N/N/N" | `"blank"`
  month_end      | :date       | "MONTH NNNN"    | `{"read":{"reading":"month_first","day":"last"}}`
  by_point       | :amount     | "N,N"           | `{"read":{"reading":"decimal_point"}}`
  by_comma       | :amount     | "N,N"           | `{"read":{"reading":"decimal_comma"}}`
  rounding       | :amount     | "N,N"           | `{"read":{"reading":"decimal_comma","round":true}}`
  negative       | :amount     | "(N)"           | `{"read":{"reading":"decimal_point"}}`
  multiplied     | :amount     | "~N.Nk"         | `{"read":{"reading":"decimal_point"}}`
  means_closed   | :choice     | "clsoed"        | `{"set":{"choice":"Closed"}}`
  means_nothing  | :choice     | "clsoed"        | `"blank"`
  no_placeholder | none        | "tbd"           | `"blank"`
}

// What a ruling makes of a question: "" for an empty field, and none if it doesn't fit.
fn ruled(typing: Typing, ruling: Ruling) -> Str? {
  match (typing, ruling) {
    (:swappable, :by_month) => "2021-03-04"
    (:swappable, :by_day) => "2021-04-03"
    (:padded, :by_month) => "2021-05-06"
    (:padded, :by_day) => "2021-06-05"
    (:short, :month_from_50) => "2021-03-04"
    (:short, :day_from_1900) => "1921-04-03"
    (:short_day_only, :day_from_1900) => "1921-12-25"
    (:yearless, :common_year) => "2021-03-04"
    (:yearless, :leap_year) => "2020-03-04"
    (:leap_day, :leap_year) => "2020-02-29"
    (:impossible, :no_date) | (:no_such_day, :no_weekday) => ""
    (:thursday, :this_century) => "2021-03-04"
    (:friday, :last_century) => "1921-03-04"
    (:dayless, :month_end) => "2024-02-29"
    (:doubtful, :by_point) => "1250.00"
    (:doubtful, :by_comma | :rounding) => "1.25"
    (:long_doubtful, :by_point) => "1500000.00"
    (:long_doubtful, :by_comma | :rounding) => "1500.00"
    (:too_fine, :by_point) => "1255.00"
    (:too_fine, :rounding) => "1.26"
    (:bracketed, :negative) => "-5.00"
    (:thousands, :multiplied) => "1500.00"
    (:misspelled, :means_closed) => "Closed"
    (:misspelled, :means_nothing) | (:placeholder, :no_placeholder) => ""
    else => none
  }
}

// A value of this kind as a person sends it, and the text of its standard form.
fn sample(kind: Kind) -> (Entry, Typing) {
  match kind {
    :date => (json.decode<Entry>(`{"date":"2020-01-02"}`), :plain_date)
    :amount => (:amount("-12.5"), :plain_amount)
    :choice => (:choice("Open"), :plain_choice)
  }
}

type Row = a | b | c | d | e

// Before the switch. Which text or ruling it is gets drawn later, to suit the field.
type Step =
  | write(Row)
  | erase(Row)
  | work
  | finish_work
  | rule_for(Row)
  | rule_for_any
  | reopen(Row)
  | answer_row(Row, is_blank: Bool)
  | restart
  | upgrade

// After the switch.
type Edit = enter(Row) | save_again(Row) | empty(Row) | send_text(Row)

// One conversion, from the rows that are retyped before it until it's undone.
data Round { kind: Kind, is_kept: [Bool; 5], steps: List<Step>, edits: List<Edit> }

type Model {
  id: Text = "c",
  kind: Kind = :date,
  typed: Map<Row, Typing> = Map(),
  rulings: List<Ruling> = [],
  own: Map<Row, Text> = Map(),  // a record's own answer, or a value entered after the switch
  originals: Map<Text, Map<Row, Typing>> = Map(),  // of each conversion that has switched
}

fn Model.write(edit self, row: Row, typing: Typing?) {
  if @typed.get(row) != typing { _ = @own.swap_remove(row) }
  if typing is some(new) { @typed[row] = new } else { _ = @typed.swap_remove(row) }
}

// Returns "" for an empty field, and none for a question.
fn Model.value(self, row: Row) -> Text? {
  typing = @typed.get(row) else return ""
  if @own.get(row) is some(own) { return own }
  if typing == :spaces { return "" }
  if typing.kind == @kind and typing.sole != "" { return typing.sole }
  for ruling in @rulings { return ruled(typing, ruling) else continue }
  none
}

fn Model.questions(self) -> Int { Row.all.count(row => @value(row) is none) }

fn Model.suits(self, kind: Kind?) -> Bool { kind is none or kind == @kind }

fn begin(edit state: State, edit model: Model) {
  model = Model { ..model, id: model.id + "+", rulings: [], own: Map() }
  start(edit state, model.id, conversion_to(json.decode<Target>(model.kind.target)))
}

fn give_ruling(edit state: State, edit model: Model, ruling: Ruling) {
  answer = json.decode<AnswerEntry>(ruling.answer).to_answer(state.conversion(model.id).target)
  is_asked =
    model.typed.any((row, typing) => model.value(row) is none and ruled(typing, ruling) is not none)
  answer_group(edit state, model.id, group_id(ruling.shape), answer, "root", now) catch _ {
    // A question may not have been found yet, or an earlier answer may still be on its way.
    expect not is_asked or state.is_working(model.id)
    return
  }

  expect is_asked
  model.rulings.push(ruling)
}

// Half of the texts join the first row's group, so that a group often needs a second answer.
fn draw_typing(model: Model) -> Typing {
  suitable = Typing.all.filter(typing => model.suits(typing.kind))
  alike = suitable.filter(typing => typing.shape == model.typed.get(:a)?.shape)
  sim.one_of(if alike.is_empty() or Sim.below(2) == 0 { suitable } else { alike })
}

fn take_step(edit state: State, edit model: Model, step: Step) {
  id = model.id
  rulings = Ruling.all.filter(ruling => model.suits(ruling.kind))
  match step {
    :write(row) => {
      typing = draw_typing(model)
      set_entry(edit state, "jobs", "due", row.name, :text(typing.text), now)
      model.write(row, typing)
    }
    :erase(row) => {
      set_entry(edit state, "jobs", "due", row.name, none, now)
      model.write(row, none)
    }
    :work => work(edit state)
    :finish_work => finish_work(edit state)
    :rule_for(row) => {
      for_row = rulings.filter(ruling => ruling.shape == model.typed.get(row)?.shape)
      if not for_row.is_empty() { give_ruling(edit state, edit model, sim.one_of(for_row)) }
    }
    :rule_for_any => give_ruling(edit state, edit model, sim.one_of(rulings))
    :reopen(row) => if model.typed.get(row) is some(typing)
        and model.suits(typing.kind)
        and state.groups.has((id, group_id(typing.shape))) {
      reopen_group(edit state, id, group_id(typing.shape), now)
      model.rulings.retain(ruling => ruling.shape != typing.shape)
    }
    :answer_row(row, is_blank) => if model.typed.get(row) is some(typing)
        and state.drafts.has((id, row.name)) {
      (sent, standard) = sample(model.kind)
      answer: Answer = if is_blank {
        :blank
      } else {
        :set(sent.to_value(state.conversion(id).target))
      }

      own = RecordAnswer { record: row.name, text: typing.text, answer }
      answer_records(edit state, id, [own], "root", now)
      model.own[row] = if is_blank { "" } else { standard.text }
    }
    :restart => {
      cancel(edit state, id, now)
      begin(edit state, edit model)
    }
    :upgrade => begin_upgrade(edit state, 1, now)
  }
}

fn make_edit(edit state: State, edit model: Model, change: Edit) {
  match change {
    :enter(row) => {
      (sent, standard) = sample(model.kind)
      set_entry(edit state, "jobs", "due", row.name, sent, now)
      if model.value(row) != standard.text {
        model.write(row, standard)
        model.own[row] = standard.text
      }
    }
    :save_again(row) => {
      shown = cells.entry(state, "jobs", "due", row.name)
      set_entry(edit state, "jobs", "due", row.name, shown, now)
    }
    :empty(row) => {
      set_entry(edit state, "jobs", "due", row.name, none, now)
      if model.value(row) != "" { model.write(row, none) }
    }
    :send_text(row) =>
      expect set_entry(edit state, "jobs", "due", row.name, :text("3/4/21"), now) fails
  }
}

fn is_switched(state: State, model: Model) -> Bool {
  state.conversions.get(model.id)?.stage == :switched
}

// Call this after each change, with the state from before it.
fn expect_agreement(before: State, state: State, model: Model) {
  expect broken_rule(before, state, "root", role: 2) == ""

  stage = state.conversion(model.id).stage
  if stage == :switched or (stage == :open and not state.is_working(model.id)) {
    expect state.count_drafts(model.id, :open) == model.questions()
    expect (stage == :switched) == (model.questions() == 0)
  }

  for row in Row.all {
    shown = cells.entry(state, "jobs", "due", row.name)
    if stage == :switched {
      expect shown is not some(:text(_)) and model.value(row) == (shown?.as_text() else "")
    } else {
      expect shown == model.typed.get(row).map(typing => Entry.text(typing.text))
    }

    for id, originals in model.originals {
      expect state.drafts.get((id, row.name))?.original == originals.get(row)?.text
    }
  }
}

fn take_steps_until_switch(edit state: State, edit model: Model, steps: [Step]) {
  for step in steps {
    if is_switched(state, model) { return }
    before = copy state
    take_step(edit state, edit model, step)
    if is_switched(state, model) { model.originals[model.id] = copy model.typed }
    expect_agreement(before, state, model)
  }
}

fn play(edit state: State, edit model: Model, round: Round) {
  model.kind = round.kind
  for at, row in Row.all {
    if not (round.is_kept[at] and model.typed.has(row)) {
      take_step(edit state, edit model, :write(row))
    }
  }

  begin(edit state, edit model)
  take_steps_until_switch(edit state, edit model, round.steps + [:finish_work])

  // These end every round with a switch.
  for row in Row.all.repeat(3) {
    take_steps_until_switch(edit state, edit model, [:rule_for(row), :finish_work])
  }

  for row in Row.all {
    if model.value(row) is none {
      take_steps_until_switch(edit state, edit model, [:answer_row(row, is_blank: true)])
    }
  }

  expect is_switched(state, model)
  for change in round.edits {
    before = copy state
    make_edit(edit state, edit model, change)
    expect_agreement(before, state, model)
  }

  before = copy state
  undo(edit state, model.id)
  expect_agreement(before, state, model)
}

test "conversions, one after another, agree with a plain model" (rounds: [Round; 3]) {
  var state = new_state(), model = Model {}
  for round in rounds { play(edit state, edit model, round) }

  // Nothing is left of those that were canceled.
  finish_work(edit state)
  expect state.drafts.size() == model.originals.values().sum(originals => originals.size)
}

fn expect_resending_changes_nothing(edit state: State) {
  cell = state.cells.get(("jobs", "due", "a"))
  shown = cells.entry(state, "jobs", "due", "a")
  set_entry(edit state, "jobs", "due", "a", shown, now)
  expect state.cells.get(("jobs", "due", "a")) == cell
}

test "whatever a record shows can be sent back, at every stage" {
  longest = List.filled_by(4, spare => "9".repeat(10_000 - spare))
  text = each(Typing.all.map(typing => "{typing.text}") + longest)
  var state = new_state(), model = Model { kind: each(Kind.all) }
  set_entry(edit state, "jobs", "due", "a", :text(text), now)
  begin(edit state, edit model)
  expect_resending_changes_nothing(edit state)
  finish_work(edit state)
  expect_resending_changes_nothing(edit state)
  if is_switched(state, model) {
    undo(edit state, model.id)
  } else {
    cancel(edit state, model.id, now)
  }

  expect_resending_changes_nothing(edit state)
}
