// The first of these tests start the server on data that earlier versions saved, which
// slow/save_earlier_data.py made. The rest make such a State by hand, to act in mid-upgrade.
import json { Json }
import time
import server/scenarios { becomes_true, kill, set_disk_fault, start, start_build, wait }
import /src/answer { Answer, Instruction }
import /src/changes { conversion_to, decided, finish_work, now, shown, work }
import /src/converter
import /src/draft { unreadable }
import /src/main
import /src/scenes {
  Team, blank, by_comma, by_point_rounded, day_first, new_team, to_date, with_server,
}
import /src/shape { group_id }
import /src/state { Cell, Field, Group }
import ./answers { RecordAnswer, answer_group, answer_records, reopen_group }
import ./cells
import ./passes { batch_size }

const misread_amounts: [u8] = embed "../../test/earlier_data/misread_amounts"
const far_dates: [u8] = embed "../../test/earlier_data/far_dates"
const weekdays: [u8] = embed "../../test/earlier_data/weekdays"
const rounded: [u8] = embed "../../test/earlier_data/rounded"
const named_places: [u8] = embed "../../test/earlier_data/named_places"
const rounded_on_the_way: [u8] = embed "../../test/earlier_data/rounded_on_the_way"
const both_marks: [u8] = embed "../../test/earlier_data/both_marks"
const first_readings: [u8] = embed "../../test/earlier_data/first_readings"
const later_readings: [u8] = embed "../../test/earlier_data/later_readings"

const with_root = ["ADMIN_NAME=root", "ADMIN_PASSWORD=root password"]

fn upgrade_from(journal: [u8], scene: fn(Team)) {
  scenarios.run(main.main, settings: with_root, files: [("data/state.1", journal)], () => {
    scene(new_team())
  })
}

data Listed is Json { id: Text, field: Text }
data Conversions is Json { items: List<Listed> }

// Returns the path of the field's latest conversion, once that has finished working.
fn Team.conversion_of(self, field: Str) -> Text {
  all = json.decode<Conversions>(@editor.get("/conversions").body).items
  path = "/conversions/{all.first_where(it => it.field == field)?.id else panic("it has one")}"
  expect becomes_true(10s, () => @editor.get(path).json_at("is_working") == "false")
  path
}

test "amounts that an earlier version misread are questions" with scenarios {
  upgrade_from(misread_amounts, team => {
    conversion = team.conversion_of("due")
    expect team.answer(conversion, "tbd", blank).status() == 200
    expect team.stage(conversion) == "open"
    expect team.drafts(conversion) == [
      "$1500,000: open",
      "001,250: open",
      "S/.500: open",
      "$10,0000: open",
      "7: 7.00",
      "TBD: empty by sue",
    ]
  })
}

test "so is a date in a far century, unless its field has switched" with scenarios {
  upgrade_from(far_dates, team => {
    expect team.drafts(team.conversion_of("due")) == ["20111131: open", "TBD: open"]
    expect team.drafts(team.conversion_of("done")) == ["20111131: 1131-11-20"]
    expect team.editor.get("/tables/jobs/records").text_at("items.2.values.done.date")
      == "1131-11-20"
  })
}

test "an answer for a text that names a weekday still covers that text, and no other"
    with scenarios {
  upgrade_from(weekdays, team => {
    _ = team.add(["next Friday", "Monday", "next Tuesday", "next Fri", "Mon"])
    expect team.drafts(team.conversion_of("due")) == [
      "next Friday: 2027-01-15 by first",
      "NEXT  friday: 2027-01-15 by first",
      "Monday: empty by first",
      "last Monday: open",
      "TBD: open",
      "next Friday: 2027-01-15 by first",
      "Monday: empty by first",
      "next Tuesday: open",
      "next Fri: open",
      "Mon: open",
    ]
  })
}

test "a record's earlier leave to round holds for its places and more, and no fewer"
    with scenarios {
  upgrade_from(rounded, team => {
    (field, text, agreed, amount) =
      each(("unchanged", "19.9875", 2, "19.99"), ("raised", "0.123456", 4, "0.1235"))
    conversion = team.conversion_of(field)
    expect team.drafts(conversion)[0] == "{text}: {amount} rounded by first"
    expect team.change_places(conversion, agreed - 1).text_at("error") == "too_precise"
    expect team.change_places(conversion, agreed + 1).status() == 200
    expect team.change_places(conversion, agreed).status() == 200
    expect team.drafts(conversion)[0] == "{text}: {amount} rounded by first"
  })
}

test "a group's earlier leave to round holds for the first places and more, and no fewer"
    with scenarios {
  upgrade_from(both_marks, team => {
    conversion = team.conversion_of("due")
    later = team.add(["0.1255"])
    expect team.outcomes(conversion, later) == ["0.13 rounded by ann"]
    for (places, outcome) in [
      (1, "open"),
      (3, "0.126 rounded by ann"),
      (2, "0.13 rounded by ann"),
    ] {
      expect team.change_places(conversion, places).status() == 200
      expect team.outcomes(conversion, later) == [outcome]
    }
  })
}

test "amounts that an earlier version rounded too far are questions, and keep their answers"
    with scenarios {
  upgrade_from(rounded, team => {
    conversion = team.conversion_of("lowered")
    expect team.drafts(conversion)
      == ["1.255: open", "2.255: 2255 by first", "$19.99: open", "$0.0375: open", "TBD: open"]

    // The record's own answer was for a point, and its group's mustn't make it 1255.
    expect team.answer(conversion, "N.N", by_comma).text_at("error") == "settles_nothing"
    if each(true, false) {
      expect team.answer(conversion, "N.N", by_point_rounded).status() == 200
      expect team.drafts(conversion)[..2] == ["1.255: 1 rounded by sue", "2.255: 2255 by first"]
    }

    expect team.change_places(conversion, 2).status() == 200
    expect team.drafts(conversion) == [
      "1.255: 1.26 rounded by first",
      "2.255: 2255.00 by first",
      "$19.99: 19.99",
      "$0.0375: 0.04 rounded by first",
      "TBD: open",
    ]
  })
}

test "answers that name their places keep them, and each text keeps its mark" with scenarios {
  upgrade_from(named_places, team => {
    conversion = team.conversion_of("due")
    expect team.drafts(conversion) == [
      "1,250: 1.2500 by ann",
      "1,255: 1255.0000 by bob",
      "$0.123456: 0.1235 rounded by ann",
      "TBD: open",
    ]

    third = team.editor.get("{conversion}/records").text_at("items.2.record")
    refused = team.change_places(conversion, 3)
    expect refused.status() == 409 and refused.text_at("error") == "too_precise"
    expect refused.text_at("field") == "records/{third}"

    expect team.change_places(conversion, 5).status() == 200
    _ = team.add(["2,505"])
    expect team.drafts(conversion) == [
      "1,250: 1.25000 by ann",
      "1,255: 1255.00000 by bob",
      "$0.123456: 0.12346 rounded by ann",
      "TBD: open",
      "2,505: 2505.00000 by bob",
    ]
  })
}

// This and the next are the two limits that README.md gives.
test "a record's leave to round at 6 places, on the way from 2 to 4, is held to 4" with scenarios {
  upgrade_from(rounded_on_the_way, team => {
    conversion = team.conversion_of("due")
    expect team.drafts(conversion) == ["0.1234567: 0.1235 rounded by first", "TBD: open"]
    refused = team.change_places(conversion, 3)
    expect refused.status() == 409 and refused.text_at("error") == "too_precise"
  })
}

test "a text that gains a reading follows the first answer that now fits" with scenarios {
  upgrade_from(both_marks, team => {
    expect team.drafts(team.conversion_of("due"))
      == ["1.250: 1250.00 by ann", "1234.567: 1234567.00 by ann", "TBD: open"]
  })
}

test "every form of text is read, grouped and proposed as in a new conversion" with scenarios {
  upgrade_from(if each(true, false) { first_readings } else { later_readings }, team => {
    for field in ["due", "cost", "status"] {
      upgraded = team.conversion_of(field)
      found = ["records", "groups"].map(list => team.editor.get("{upgraded}/{list}").body)
      target = team.admin.post("{upgraded}/cancel", "").json_at("to")
      _ = Team { ..team, field }.convert(target)
      new = team.conversion_of(field)
      expect new != upgraded
      expect found == ["records", "groups"].map(list => team.editor.get("{new}/{list}").body)
    }
  })
}

test "any later build reads an open conversion again, and a restart doesn't" with scenarios {
  with_server(() => {
    team = new_team()
    _ = team.fill(List.filled<Str>(4 * batch_size, "3/4/21") + ["TBD"])
    _ = team.convert(to_date)
    expect team.answer(team.conversion_of("due"), "N/N/N", day_first).status() == 200
    conversion = team.conversion_of("due")
    before = team.editor.get(conversion).body

    set_disk_fault(:slow(200ms))  // so that the work outlasts the start
    for (build, is_working) in [(0, "false"), (1, "true"), (1, "false"), (0, "true")] {
      kill()
      start_build(build, [])
      expect team.editor.get(conversion).json_at("is_working") == is_working
      expect team.editor.get(team.conversion_of("due")).body == before
    }
  })
}

test "whatever fails, an upgrade is noticed before an answer can switch the field" with scenarios {
  set_time_limit(5m)
  scenarios.run(
    main.main,
    autostart: false,
    settings: with_root,
    files: [("data/state.1", far_dates)],
    () => {
      simulate(() => {
        start([])
        wait(1s)
      })

      // Without autostart, nothing brings back a server that a fault has stopped.
      start([])
      wait(1s)
      team = new_team()
      conversion = team.conversion_of("due")
      expect team.answer(conversion, "tbd", blank).status() == 200
      expect team.drafts(conversion) == ["20111131: open", "TBD: empty by sue"]
    },
  )
}

// The open conversion "c" straight after an upgrade from a version that had no reading for these
// texts of this shape. Its records' ids count from 0.
fn upgraded(shape: Str, texts: [Str]) -> State {
  var state = State {}
  state.fields.put(("jobs", "due"), Field { conversion: "c" })
  state.conversions.put("c", conversion_to(:date))
  group = group_id(shape)
  state.groups.put(("c", group), Group { shape })
  for at, text in texts {
    state.cells.put(("jobs", "due", "{at}"), Cell { text })
    state.drafts.put(("c", "{at}"), unreadable(text, group))
  }

  begin_upgrade(edit state, 1, now)
  state
}

// Does what the background job does, for this many records and under the rules.
fn catch_up(edit state: State, records: passes.BatchSize) {
  expect state.is_working("c")
  changes.advance(edit state, "c", whole_field, records)
}

fn give(edit state: State, shape: Str, answer: Answer) {
  answer_group(edit state, "c", group_id(shape), answer, "sue", now)
  passes.advance(edit state, "c", group_id(shape), now)
}

test "after an upgrade, a blank spares a text that has gained a reading" {
  shape = "N/N/NNNN N:N"
  var state = upgraded(shape, ["3/4/2021 0:00", "3/4/2021 25:00", "5/6/2021 0:00", "0/0/0000 0:00"])
  expect give(edit state, shape, :blank) fails

  catch_up(edit state, 1)
  give(edit state, shape, :blank)
  expect state.count_drafts("c", :open) == 2

  give(edit state, shape, :read(Instruction { reading: :month_first }))
  catch_up(edit state, 2)
  expect state.count_drafts("c", :open) == 0 and state.conversion("c").stage == :open

  catch_up(edit state, 2)
  expect state.conversion("c").stage == :switched
  expect state.drafts.all().values().map(shown) == ["2021-03-04", "empty", "2021-05-06", "empty"]
}

test "until a conversion has been read again, it takes edits and answers, and doesn't switch" {
  var state = upgraded("NNNNN", ["44259", "44260"])
  cells.set_entry(edit state, "jobs", "due", "0", :text("2021-01-01"), now)
  answer: Answer = :read(Instruction { reading: :days_1900 })
  own = RecordAnswer { record: "1", text: "44260", answer }
  answer_records(edit state, "c", [own], "sue", now)
  expect state.count_drafts("c", :open) == 0 and state.conversion("c").stage == :open

  catch_up(edit state, 3)
  expect state.conversion("c").stage == :switched
  expect state.drafts.all().values().map(shown) == ["2021-01-01", "2021-03-05"]
}

test "a text that's read again joins the group of its new shape" {
  var state = upgraded("thu N/N/NNNN", ["Thu 3/4/2021"])
  catch_up(edit state, 1)
  expect state.count_in_group("c", group_id("WEEKDAY N/N/NNNN"), :open) == 1
}

test "a canceled conversion's outdated draft is discarded" {
  var state = upgraded("NNNNN", ["44259"])
  converter.cancel(edit state, "c", now)
  catch_up(edit state, 2)
  expect state.drafts.size() == 0
}

// `shape` is what the text had before weekdays were told apart from other words.
table Phrase | text: Str       | shape: Str {
  friday     | "next Friday"   | "next friday"
  shouted    | " NEXT  FRIDAY" | "next friday"
  shortened  | "next Fri"      | "next fri"
  monday     | "Monday"        | "monday"
  weekend    | "Sat/Sun (tbc)" | "sat/sun (tbc)"
  unknown    | "TBD"           | "tbd"
  impossible | "Mon 3/4/2021"  | "mon N/N/NNNN"
}

type Step = write(Phrase) | work | finish_work | answer(Phrase) | take_back(Phrase) | upgrade

// An answer for the phrase's group, and what it shows. Each number gives another date.
fn numbered_answer(phrase: Phrase, number: Int) -> (Answer, Text) {
  if phrase == :impossible { return (:blank, "empty") }
  date = time.Date { year: 2027, month: 1, day: 1 }.plus_days(number) else panic("it's small")
  (:set(:date(date)), "{date}")
}

test "an answer covers just the texts of the shape that it was given for, across upgrades" (
  saved: List<(Phrase, Bool)>,
  steps: List<Step>,
) {
  var state = upgraded("??", ["??"])  // This question keeps the conversion open.
  var typed = List<Phrase>(), answers = Map<Text, Text>(), ever_answered = Set<Text>()

  // The earlier version was stopped before its answers had reached any record.
  for (phrase, is_answered) in saved {
    (record, shape, group) = ("r{typed.size}", phrase.shape, group_id(phrase.shape))
    typed.push(phrase)
    state.cells.put(("jobs", "due", record), Cell { text: phrase.text })
    state.drafts.put(("c", record), unreadable(phrase.text, group))

    if not state.groups.has(("c", group)) { state.groups.put(("c", group), Group { shape }) }
    if is_answered and phrase != :impossible and not answers.has(shape) {
      (answer, outcome) = numbered_answer(phrase, -typed.size)
      state.groups.put(("c", group), Group { shape, decisions: [decided(answer)] })
      state.passes.put(("c", group), Pass { due: now })
      answers[shape] = outcome
      _ = ever_answered.add(shape)
    }
  }

  for number, step in steps + [:finish_work] {
    match step {
      :write(phrase) => {
        cells.set_entry(edit state, "jobs", "due", "r{typed.size}", :text(phrase.text), now)
        typed.push(phrase)
      }
      :work => work(edit state)
      :finish_work => finish_work(edit state)
      :answer(phrase) => {
        (answer, outcome) = numbered_answer(phrase, number)
        answer_group(edit state, "c", group_id(phrase.shape), answer, "sue", now) catch _ {
          // A steward who took an answer back can give another.
          expect state.is_working("c")
            or answers.has(phrase.shape)
            or not ever_answered.has(phrase.shape)
          continue
        }

        expect not answers.has(phrase.shape)
        answers[phrase.shape] = outcome
        _ = ever_answered.add(phrase.shape)
      }
      :take_back(phrase) => if state.groups.has(("c", group_id(phrase.shape))) {
        reopen_group(edit state, "c", group_id(phrase.shape), now)
        _ = answers.swap_remove(phrase.shape)
      }
      :upgrade => begin_upgrade(edit state, number, now)
    }

    if state.is_working("c") { continue }
    for at, phrase in typed {
      expect state.drafts.get(("c", "r{at}")).map(shown) == (answers.get(phrase.shape) else "open")
    }
  }
}
