// Runs generated changes of places among edits, answers and batches, beside a plain model. The
// model counts in hundred-thousandths, and its readings are written out by hand.
import error
import sim
import /src/answer { Answer, Instruction }
import /src/changes { broken_rule, conversion_to, finish_work, new_state, now, small_batch, work }
import /src/converter
import /src/entry { AnswerEntry }
import /src/shape { group_id }
import /src/state { State }
import /src/value { AmountType }
import ./answers { RecordAnswer, answer_group, answer_records, reopen_group }
import ./cells
import ./places { change_places }
import ./upgrade { begin_upgrade }

type Places = Int where 0 <= it <= 5

// `point` and `comma` are what the text is worth with that decimal mark.
table Price  | text: Str | shape: Str | point: Int? | comma: Int? {
  whole      | "7"       | "N"        | 700_000     | 700_000
  tenths     | "1.5"     | "N.N"      | 150_000     | none
  unit_price | "0.0449"  | "N.N"      | 4_490       | none
  finest     | "0.12345" | "N.N"      | 12_345      | none
  doubtful   | "9.995"   | "N.N"      | 999_500     | 999_500_000
  needs_one  | "1,200"   | "N,N"      | 120_000_000 | 120_000
  needs_two  | "1,250"   | "N,N"      | 125_000_000 | 125_000
  needs_all  | "1,255"   | "N,N"      | 125_500_000 | 125_500
  comma_only | "1,25"    | "N,N"      | none        | 125_000
  rough      | "~0.125"  | "~N.N"     | 12_500      | none
  free       | "free"    | "free"     | none        | none
}

type Mark = point | comma
type Saying = read(Mark, may_round: Bool) | set_to_quarter | blank

const quarter = 25_000

// An answer, who gave it, and the places that the conversion had then.
data Said { saying: Saying, by: Text, places: Places }

// `amount` is "" for an empty field, and `by` is "" for an automatic value.
data Made { amount: Text, is_rounded: Bool = false, by: Text = "" }

// Returns none if the amount would have to be rounded, and mayn't be.
fn written(worth: Int, places: Places, may_round: Bool) -> Made? {
  (step, one) = (10.pow(5 - places), 10.pow(places))
  is_rounded = worth % step != 0
  if is_rounded and not may_round { return none }
  steps = (worth + step / 2) / step
  fraction = if places == 0 { "" } else { ".{(steps % one).zero_pad(places)}" }
  Made { amount: "{steps / one}{fraction}", is_rounded }
}

fn Said.makes(self, price: Price, places: Places) -> Made? {
  made = match @saying {
    :read(mark, may_round) => {
      worth = try if mark == :point { price.point } else { price.comma }
      try written(worth, places, may_round and places >= @places)
    }
    :set_to_quarter => try written(quarter, places, false)
    :blank => Made { amount: "" }
  }

  Made { ..made, by: @by }
}

fn Said.mark(self) -> Mark? {
  if @saying is :read(mark, _) { mark } else { none }
}

type Row = a | b | c | d | e

type Model {
  places: Places,
  typed: Map<Row, Price> = Map(),
  own: Map<Row, Said> = Map(),
  for_groups: List<(Text, Said)> = [],   // by shape
  settled_by: Map<Price, Said> = Map(),  // whether or not a record holds that text
  answers_given: Int = 0,
}

fn Model.by_group(self, price: Price) -> Made? {
  settled = @settled_by.get(price)
  if settled?.makes(price, @places) is some(made) { return made }
  for (shape, said) in @for_groups {
    if shape != price.shape or (settled is some(first) and first.mark() != said.mark()) { continue }
    return said.makes(price, @places) else continue
  }

  none
}

// Returns none for a question.
fn Model.made(self, row: Row) -> Made? {
  price = @typed.get(row) else return Made { amount: "" }
  if @own.get(row) is some(said) { return said.makes(price, @places) }
  is_doubtful = price.point is some(point) and price.comma is some(comma) and point != comma
  if not is_doubtful and price != :rough and (price.point else price.comma) is some(worth) {
    if written(worth, @places, false) is some(made) { return made }
  }

  @by_group(price)
}

fn Model.has_room(self, places: Places) -> Bool {
  @typed.all(
    (row, price) => @own.get(row) is not some(said) or said.makes(price, places) is not none
  ) and (places >= 2 or @for_groups.all(((_, said)) => said.saying != :set_to_quarter))
}

fn Model.change_places(edit self, places: Places) {
  @places = places
  for price in Price.all {
    for (shape, said) in @for_groups {
      if shape == price.shape
          and not @settled_by.has(price)
          and said.makes(price, places) is not none {
        @settled_by[price] = said
      }
    }
  }
}

fn Model.answer_group(edit self, shape: Str, said: Said) {
  for price in Price.all {
    if price.shape == shape
        and @by_group(price) is none
        and said.makes(price, @places) is not none {
      @settled_by[price] = said
    }
  }

  @for_groups.push((shape, said))
}

// Fails if an amount that's set has no room in the conversion's places.
fn Said.answer(self, state: State) -> Answer {
  sent: AnswerEntry = match @saying {
    :read(:point, round) => :read(Instruction { reading: :decimal_point, round })
    :read(:comma, round) => :read(Instruction { reading: :decimal_comma, round })
    :set_to_quarter => :set(:amount("0.25"))
    :blank => :blank
  }

  sent.to_answer(state.conversion("c").target)
}

// Makes a change as the store does, under the rules. Returns false if it's refused.
fn attempt(
  edit state: State,
  user: Str,
  role: Int,
  change: fn(edit State) fails error.Error,
) -> Bool {
  before = copy state
  change(edit state) catch e {
    expect e.status is 400 | 409
    state = before
    return false
  }

  expect broken_rule(before, state, user, role) == ""
  true
}

fn write(edit state: State, record: Str, text: Str) {
  expect attempt(
    edit state,
    "ed",
    0,
    it => cells.set_entry(edit it, "jobs", "due", record, :text(text), now),
  )
}

type Step =
  | change_places(Places)
  | write(Row, Price)
  | work
  | finish_work
  | answer_group(Row, Mark, may_round: Bool)
  | reopen(Row)
  | answer_row(Row, Saying)
  | upgrade

fn Model.next_said(edit self, saying: Saying) -> Said {
  @answers_given += 1
  Said { saying, by: "steward {@answers_given}", places: @places }
}

fn take_step(edit state: State, edit model: Model, step: Step) {
  match step {
    :change_places(places) => {
      is_done =
        attempt(edit state, "root", 2, it => change_places(edit it, "c", places, now, small_batch))
      expect is_done == model.has_room(places)
      if is_done { model.change_places(places) }
    }
    :write(row, price) => {
      write(edit state, row.name, price.text)
      if model.typed.get(row) != price { _ = model.own.swap_remove(row) }
      model.typed[row] = price
    }
    :work => work(edit state)
    :finish_work => finish_work(edit state)
    :answer_group(row, mark, may_round) => {
      shape = model.typed[row].shape
      said = model.next_said(if shape == "free" { :set_to_quarter } else { :read(mark, may_round) })
      was_working = state.is_working("c")
      is_asked = model.typed.any((other, price) => {
        price.shape == shape
          and model.made(other) is none
          and said.makes(price, model.places) is not none
      })

      is_done = attempt(
        edit state,
        said.by,
        1,
        it => answer_group(edit it, "c", group_id(shape), said.answer(it), said.by, now),
      )
      expect was_working or is_done == is_asked
      if is_done { model.answer_group(shape, said) }
    }
    :reopen(row) => {
      shape = model.typed[row].shape
      expect attempt(edit state, "sue", 1, it => reopen_group(edit it, "c", group_id(shape), now))
      model.for_groups.retain(((other, _)) => other != shape)
      model.settled_by.retain((price, _) => price.shape != shape)
    }
    :answer_row(row, saying) => {
      (price, said) = (model.typed[row], model.next_said(saying))
      is_done = attempt(edit state, said.by, 1, it => {
        own = RecordAnswer { record: row.name, text: price.text, answer: said.answer(it) }
        answer_records(edit it, "c", [own], said.by, now)
      })

      expect is_done == (said.makes(price, model.places) is not none)
      if is_done { model.own[row] = said }
    }
    :upgrade => expect attempt(edit state, "", 0, it => begin_upgrade(edit it, 1, now))
  }

  expect_agreement(state, model)
}

fn expect_agreement(state: State, model: Model) {
  expect state.conversion("c").target == :amount(AmountType { places: model.places })
  if state.is_working("c") { return }
  for row in Row.all {
    draft = state.drafts.get(("c", row.name)) else panic("every row has a text")
    amount = if draft.value() is some(:amount(value)) { value.text() } else { "" }
    expect model.made(row) == match draft.outcome {
      :open => none
      :blank | :certain(_) => Made { amount }
      :chosen(made, decision, _) => Made { amount, is_rounded: made.is_rounded, by: decision.by }
    }
  }
}

// The record "z" keeps the conversion open until the steps are over.
fn play(places: Places, prices: [Price; 5], steps: [Step]) {
  var state = new_state(), model = Model { places }
  write(edit state, "z", "TBD")
  for at, row in Row.all {
    write(edit state, row.name, prices[at].text)
    model.typed[row] = prices[at]
  }

  converter.start(edit state, "c", conversion_to(:amount(AmountType { places })))
  finish_work(edit state)
  for step in steps { take_step(edit state, edit model, step) }

  for row in Row.all {
    if model.made(row) is none { take_step(edit state, edit model, :answer_row(row, :blank)) }
  }

  write(edit state, "z", "0")
  take_step(edit state, edit model, :finish_work)
  expect state.conversion("c").stage == :switched
  for row in Row.all {
    shown = cells.entry(state, "jobs", "due", row.name)
    expect shown is not some(:text(_)) and model.made(row)?.amount == (shown?.as_text() else "")
  }
}

test "changes of places agree with a plain model" (
  places: Places,
  prices: [Price; 5],
  steps: List<Step>,
) {
  play(places, prices, steps)
}

// Steps that are drawn freely seldom give one group answers for both marks.
test "so do a group's answers between changes of places" (turns: List<(Places, Mark, Bool, Bool)>) {
  var steps = List<Step>()
  for (places, mark, may_round, waits) in turns {
    steps.push(:change_places(places))
    if waits { steps.push(:finish_work) }
    steps.push(:answer_group(:a, mark, may_round))
    if waits { steps.push(:finish_work) }
  }

  play(2, [:needs_one, :comma_only, :needs_two, :needs_all, :needs_two], steps)
}
