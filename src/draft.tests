import time
import ./amount { Amount, Places }
import ./answer { Answer, CenturyStart, DayOfMonth, Instruction, Year }
import ./candidate { Reading }
import ./changes { conversion_to, finish_work, now, work }
import ./converter
import ./converter/answers { RecordAnswer, answer_group, answer_records, reopen_group }
import ./converter/cells
import ./converter/passes
import ./converter/upgrade { begin_upgrade }
import ./shape { group_id }
import ./state { Cell, Field, Group, Pass, State, whole_field }
import ./value { AmountType }

const money: Target = :amount(AmountType { places: 2 })

fn decided(answer: Answer, target: Target = :date) -> Decision {
  Decision(answer, "sue", now, target)
}

// A draft as versions up to 544f113 saved it, whose own answer doesn't name its places.
pub fn without_places(draft: Draft) -> Draft {
  :chosen(made, decision, scope) = draft.outcome else panic("it has been answered")
  Draft { ..draft, outcome: :chosen(made, Decision { ..decision, places: none }, scope) }
}

fn Draft.shown(self) -> Text {
  match @value() {
    some(:date(date)) => "{date}"
    some(:amount(amount)) => amount.text()
    some(:choice(option)) => option
    none => if @status() == :open { "open" } else { "empty" }
  }
}

fn after(text: Str, target: Target, instructions: [Instruction]) -> Text {
  var draft = Draft(text, target, "")
  draft.follow(instructions.map(instruction => decided(:read(instruction), target)), target)
  draft.shown()
}

test "only a text with one reading, or only spaces, needs nobody" {
  expect after("25/12/2021", :date, []) == "2021-12-25"
  expect after(each("", " \t\u{a0}"), :date, []) == "empty"
  expect after(each("3/4/2021", "4/4/21", "March 4", "TBD"), :date, []) == "open"
}

test "the first answer that fits decides" {
  month_first = Instruction { reading: :month_first, years_from: 1950 }
  day_first = Instruction { reading: :day_first, years_from: 1950 }
  expect after("3/4/21", :date, [month_first, day_first]) == "2021-03-04"
  expect after("25/12/21", :date, [month_first]) == "open"
  expect after("25/12/21", :date, [month_first, day_first]) == "2021-12-25"
  expect after("25/12/2021", :date, [month_first]) == "2021-12-25"
}

test "an answer has to give the century or the year" {
  plain = Instruction { reading: :month_first }
  expect after(each("3/4/21", "March 4"), :date, [plain]) == "open"
  expect after("3/4/49", :date, [Instruction { ..plain, years_from: 1950 }]) == "2049-03-04"
  expect after("3/4/50", :date, [Instruction { ..plain, years_from: 1950 }]) == "1950-03-04"
  expect after("2/29/00", :date, [Instruction { ..plain, years_from: 1900 }]) == "open"
  expect after("Feb 29", :date, [Instruction { ..plain, year: 2020 }]) == "2020-02-29"
  expect after("Feb 29", :date, [Instruction { ..plain, year: 2021 }]) == "open"
}

test "a century or a year only fits if it puts the date on its weekday" {
  plain = Instruction { reading: :month_first }
  expect after("Thu 3/4/21", :date, [Instruction { ..plain, years_from: 1950 }]) == "2021-03-04"
  expect after("Thu 3/4/21", :date, [Instruction { ..plain, years_from: 1900 }]) == "open"
  expect after("Fri 3/4/21", :date, [Instruction { ..plain, years_from: 1900 }]) == "1921-03-04"

  years = [Instruction { ..plain, year: 2020 }, Instruction { ..plain, year: 2021 }]
  expect after("Wed March 4", :date, years) == "2020-03-04"
  expect after("Thu March 4", :date, years) == "2021-03-04"
  expect after("Fri March 4", :date, years) == "open"
}

test "a day is only for a text that has none, and has to suit its weekday" {
  first = Instruction { reading: :month_first, day: :first }
  last = Instruction { ..first, day: :last }
  expect after("March 4, 2021 9:30", :date, [each(first, last)]) == "2021-03-04"
  expect after("12/9999", :date, [last]) == "9999-12-31"
  expect after("Mon March 2021", :date, [first, last]) == "2021-03-01"
  expect after("Wed March 2021", :date, [first, last]) == "2021-03-31"
  expect after("Thu March 2021", :date, [first, last]) == "open"
}

// This is Zeller's congruence, which starts the year in March and the week on Saturday.
fn weekday_of(year: Int, month: Int, day: Int) -> Str {
  (y, m) = if month < 3 { (year - 1, month + 12) } else { (year, month) }
  at = (day + 13 * (m + 1) / 5 + y + y / 4 - y / 100 + y / 400) % 7
  ["Sat", "Sun", "Mon", "Tue", "Wed", "Thu", "Fri"][at]
}

test "whatever is answered, a text with a weekday gets a date that falls on it" (
  year: Year,
  years_from: CenturyStart,
  day: DayOfMonth,
) {
  for written in [
    "3/4/{year}",
    "1/2/03",
    "Feb 28",
    "2/{year}",
    "{year}-12",
    "{10_000 + year * 8}",
  ] {
    var fits = 0
    for weekday in ["Mon", "Tue", "Wed", "Thu", "Fri", "Sat", "Sun"] {
      var draft = Draft("{weekday} {written} 9:30 (est)", :date, "")
      expect draft.status() == :open
      for reading in Reading.all {
        draft.follow([decided(:read(Instruction { reading, years_from, year, day }))], :date)
        some(:date(date)) = draft.value() else continue
        expect weekday_of(date.year, date.month, date.day) == weekday
        fits += 1
      }
    }

    // Each reading of the date alone fits just one weekday.
    expect fits > 0 and fits == Draft(written, :date, "").candidates.size
  }
}

test "an amount is only rounded on request" {
  point = Instruction { reading: :decimal_point }
  expect after("1.250", money, [point]) == "1.25"
  expect after("1.255", money, [point]) == "open"
  expect after("1.255", money, [Instruction { ..point, round: true }]) == "1.26"
}

test "a group's answer can be taken back, and doesn't replace a record's own" {
  var draft = Draft("3/4/2021", :date, "")
  draft.follow([decided(:blank)], :date)
  expect draft.shown() == "empty"
  draft.follow([], :date)
  expect draft.shown() == "open"

  expect not draft.settle(decided(:read(Instruction { reading: :year_first })), :date)
  expect draft.settle(decided(:read(Instruction { reading: :day_first })), :date)
  draft.follow([decided(:blank)], :date)
  expect draft.shown() == "2021-04-03"
}

fn with_places(places: Places) -> Target { :amount(AmountType { places }) }

test "an amount that was set takes the target's places, unless it would lose a digit" {
  set = decided(:set(:amount(Amount.read("-99.50") else panic("it's in the standard form"))))
  cases: List<(Places, Str)> = [(0, "open"), (1, "-99.5"), (2, "-99.50"), (4, "-99.5000")]
  for (places, shown) in cases {
    target = with_places(places)
    var followed = Draft("call us", target, ""), settled = Draft("call us", target, "")
    followed.follow([set], target)
    expect settled.settle(set, target) == (shown != "open")
    expect followed.shown() == shown and settled.shown() == shown
  }
}

// The open conversion "c" straight after an upgrade from a version that had no reading for these
// texts of this shape. Its records' ids count from 0.
fn upgraded(shape: Str, texts: [Str]) -> State {
  var state = State {}
  state.fields.put(("jobs", "due"), Field { conversion: "c" })
  state.conversions.put("c", conversion_to(:date))
  group = group_id(shape)
  state.groups.put(("c", group), Group { shape })
  for at, text in texts {
    state.cells.put(("jobs", "due", "{at}"), Cell { text })
    state.drafts.put(("c", "{at}"), Draft { original: text, group, candidates: [], outcome: :open })
  }

  begin_upgrade(edit state, 1, now)
  state
}

// Does what the background job does, for this many records and under the rules.
fn catch_up(edit state: State, records: passes.BatchSize) {
  expect state.is_working("c")
  changes.advance(edit state, "c", whole_field, records)
}

fn give(edit state: State, shape: Str, answer: Answer) {
  answer_group(edit state, "c", group_id(shape), answer, "sue", now)
  passes.advance(edit state, "c", group_id(shape), now)
}

test "after an upgrade, a blank spares a text that has gained a reading" {
  shape = "N/N/NNNN N:N"
  var state = upgraded(shape, ["3/4/2021 0:00", "3/4/2021 25:00", "5/6/2021 0:00", "0/0/0000 0:00"])
  expect give(edit state, shape, :blank) fails

  catch_up(edit state, 1)
  give(edit state, shape, :blank)
  expect state.count_drafts("c", :open) == 2

  give(edit state, shape, :read(Instruction { reading: :month_first }))
  catch_up(edit state, 2)
  expect state.count_drafts("c", :open) == 0 and state.conversion("c").stage == :open

  catch_up(edit state, 2)
  expect state.conversion("c").stage == :switched
  expect state.drafts.all().values().map(draft => draft.shown())
    == ["2021-03-04", "empty", "2021-05-06", "empty"]
}

test "until a conversion has been read again, it takes edits and answers, and doesn't switch" {
  var state = upgraded("NNNNN", ["44259", "44260"])
  cells.set_entry(edit state, "jobs", "due", "0", :text("2021-01-01"), now)
  answer: Answer = :read(Instruction { reading: :days_1900 })
  own = RecordAnswer { record: "1", text: "44260", answer }
  answer_records(edit state, "c", [own], "sue", now)
  expect state.count_drafts("c", :open) == 0 and state.conversion("c").stage == :open

  catch_up(edit state, 3)
  expect state.conversion("c").stage == :switched
  expect state.drafts.all().values().map(draft => draft.shown()) == ["2021-01-01", "2021-03-05"]
}

test "a text that's read again joins the group of its new shape" {
  var state = upgraded("thu N/N/NNNN", ["Thu 3/4/2021"])
  catch_up(edit state, 1)
  expect state.count_in_group("c", group_id("WEEKDAY N/N/NNNN"), :open) == 1
}

test "a canceled conversion's outdated draft is discarded" {
  var state = upgraded("NNNNN", ["44259"])
  converter.cancel(edit state, "c", now)
  catch_up(edit state, 2)
  expect state.drafts.size() == 0
}

// `shape` is what the text had before weekdays were told apart from other words.
table Phrase | text: Str       | shape: Str {
  friday     | "next Friday"   | "next friday"
  shouted    | " NEXT  FRIDAY" | "next friday"
  shortened  | "next Fri"      | "next fri"
  monday     | "Monday"        | "monday"
  weekend    | "Sat/Sun (tbc)" | "sat/sun (tbc)"
  unknown    | "TBD"           | "tbd"
  impossible | "Mon 3/4/2021"  | "mon N/N/NNNN"
}

type Step = write(Phrase) | work | finish_work | answer(Phrase) | take_back(Phrase) | upgrade

// An answer for the phrase's group, and what it shows. Each number gives another date.
fn numbered_answer(phrase: Phrase, number: Int) -> (Answer, Text) {
  if phrase == :impossible { return (:blank, "empty") }
  date = time.Date { year: 2027, month: 1, day: 1 }.plus_days(number) else panic("it's small")
  (:set(:date(date)), "{date}")
}

test "an answer covers just the texts of the shape that it was given for, across upgrades" (
  saved: List<(Phrase, Bool)>,
  steps: List<Step>,
) {
  var state = upgraded("??", ["??"])  // This question keeps the conversion open.
  var typed = List<Phrase>(), answers = Map<Text, Text>(), ever_answered = Set<Text>()

  // The earlier version was stopped before its answers had reached any record.
  for (phrase, is_answered) in saved {
    (record, shape, group) = ("r{typed.size}", phrase.shape, group_id(phrase.shape))
    typed.push(phrase)
    state.cells.put(("jobs", "due", record), Cell { text: phrase.text })
    state.drafts.put(("c", record), Draft {
      original: phrase.text,
      group,
      candidates: [],
      outcome: :open,
    })

    if not state.groups.has(("c", group)) { state.groups.put(("c", group), Group { shape }) }
    if is_answered and phrase != :impossible and not answers.has(shape) {
      (answer, shown) = numbered_answer(phrase, -typed.size)
      state.groups.put(("c", group), Group { shape, decisions: [decided(answer)] })
      state.passes.put(("c", group), Pass { due: now })
      answers[shape] = shown
      _ = ever_answered.add(shape)
    }
  }

  for number, step in steps + [:finish_work] {
    match step {
      :write(phrase) => {
        cells.set_entry(edit state, "jobs", "due", "r{typed.size}", :text(phrase.text), now)
        typed.push(phrase)
      }
      :work => work(edit state)
      :finish_work => finish_work(edit state)
      :answer(phrase) => {
        (answer, shown) = numbered_answer(phrase, number)
        answer_group(edit state, "c", group_id(phrase.shape), answer, "sue", now) catch _ {
          // A steward who took an answer back can give another.
          expect state.is_working("c")
            or answers.has(phrase.shape)
            or not ever_answered.has(phrase.shape)
          continue
        }

        expect not answers.has(phrase.shape)
        answers[phrase.shape] = shown
        _ = ever_answered.add(phrase.shape)
      }
      :take_back(phrase) => if state.groups.has(("c", group_id(phrase.shape))) {
        reopen_group(edit state, "c", group_id(phrase.shape), now)
        _ = answers.swap_remove(phrase.shape)
      }
      :upgrade => begin_upgrade(edit state, number, now)
    }

    if state.is_working("c") { continue }
    for at, phrase in typed {
      expect state.drafts.get(("c", "r{at}"))?.shown() == (answers.get(phrase.shape) else "open")
    }
  }
}
