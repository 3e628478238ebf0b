import ./amount { Amount, Places }
import ./answer { CenturyStart, DayOfMonth, Instruction, Year }
import ./candidate { Reading }
import ./changes { decided, shown }
import ./value { AmountType }

const money: Target = :amount(AmountType { places: 2 })

fn after(text: Str, target: Target, instructions: [Instruction]) -> Text {
  var draft = Draft(text, target, "")
  draft.follow(instructions.map(instruction => decided(:read(instruction), target)), target)
  shown(draft)
}

test "only a text with one reading, or only spaces, needs nobody" {
  expect after("25/12/2021", :date, []) == "2021-12-25"
  expect after(each("", " \t\u{a0}"), :date, []) == "empty"
  expect after(each("3/4/2021", "4/4/21", "March 4", "TBD"), :date, []) == "open"
}

test "the first answer that fits decides" {
  month_first = Instruction { reading: :month_first, years_from: 1950 }
  day_first = Instruction { reading: :day_first, years_from: 1950 }
  expect after("3/4/21", :date, [month_first, day_first]) == "2021-03-04"
  expect after("25/12/21", :date, [month_first]) == "open"
  expect after("25/12/21", :date, [month_first, day_first]) == "2021-12-25"
  expect after("25/12/2021", :date, [month_first]) == "2021-12-25"
}

test "an answer has to give the century or the year" {
  plain = Instruction { reading: :month_first }
  expect after(each("3/4/21", "March 4"), :date, [plain]) == "open"
  expect after("3/4/49", :date, [Instruction { ..plain, years_from: 1950 }]) == "2049-03-04"
  expect after("3/4/50", :date, [Instruction { ..plain, years_from: 1950 }]) == "1950-03-04"
  expect after("2/29/00", :date, [Instruction { ..plain, years_from: 1900 }]) == "open"
  expect after("Feb 29", :date, [Instruction { ..plain, year: 2020 }]) == "2020-02-29"
  expect after("Feb 29", :date, [Instruction { ..plain, year: 2021 }]) == "open"
}

test "a century or a year only fits if it puts the date on its weekday" {
  plain = Instruction { reading: :month_first }
  expect after("Thu 3/4/21", :date, [Instruction { ..plain, years_from: 1950 }]) == "2021-03-04"
  expect after("Thu 3/4/21", :date, [Instruction { ..plain, years_from: 1900 }]) == "open"
  expect after("Fri 3/4/21", :date, [Instruction { ..plain, years_from: 1900 }]) == "1921-03-04"

  years = [Instruction { ..plain, year: 2020 }, Instruction { ..plain, year: 2021 }]
  expect after("Wed March 4", :date, years) == "2020-03-04"
  expect after("Thu March 4", :date, years) == "2021-03-04"
  expect after("Fri March 4", :date, years) == "open"
}

test "a day is only for a text that has none, and has to suit its weekday" {
  first = Instruction { reading: :month_first, day: :first }
  last = Instruction { ..first, day: :last }
  expect after("March 4, 2021 9:30", :date, [each(first, last)]) == "2021-03-04"
  expect after("12/9999", :date, [last]) == "9999-12-31"
  expect after("Mon March 2021", :date, [first, last]) == "2021-03-01"
  expect after("Wed March 2021", :date, [first, last]) == "2021-03-31"
  expect after("Thu March 2021", :date, [first, last]) == "open"
}

// This is Zeller's congruence, which starts the year in March and the week on Saturday.
fn weekday_of(year: Int, month: Int, day: Int) -> Str {
  (y, m) = if month < 3 { (year - 1, month + 12) } else { (year, month) }
  at = (day + 13 * (m + 1) / 5 + y + y / 4 - y / 100 + y / 400) % 7
  ["Sat", "Sun", "Mon", "Tue", "Wed", "Thu", "Fri"][at]
}

test "whatever is answered, a text with a weekday gets a date that falls on it" (
  year: Year,
  years_from: CenturyStart,
  day: DayOfMonth,
) {
  for written in [
    "3/4/{year}",
    "1/2/03",
    "Feb 28",
    "2/{year}",
    "{year}-12",
    "{10_000 + year * 8}",
  ] {
    var fits = 0
    for weekday in ["Mon", "Tue", "Wed", "Thu", "Fri", "Sat", "Sun"] {
      var draft = Draft("{weekday} {written} 9:30 (est)", :date, "")
      expect draft.status() == :open
      for reading in Reading.all {
        draft.follow([decided(:read(Instruction { reading, years_from, year, day }))], :date)
        some(:date(date)) = draft.value() else continue
        expect weekday_of(date.year, date.month, date.day) == weekday
        fits += 1
      }
    }

    // Each reading of the date alone fits just one weekday.
    expect fits > 0 and fits == Draft(written, :date, "").candidates.size
  }
}

test "an amount is only rounded on request" {
  point = Instruction { reading: :decimal_point }
  expect after("1.250", money, [point]) == "1.25"
  expect after("1.255", money, [point]) == "open"
  expect after("1.255", money, [Instruction { ..point, round: true }]) == "1.26"
}

test "a group's answer can be taken back, and doesn't replace a record's own" {
  var draft = Draft("3/4/2021", :date, "")
  draft.follow([decided(:blank)], :date)
  expect shown(draft) == "empty"
  draft.follow([], :date)
  expect shown(draft) == "open"

  expect not draft.settle(decided(:read(Instruction { reading: :year_first })), :date)
  expect draft.settle(decided(:read(Instruction { reading: :day_first })), :date)
  draft.follow([decided(:blank)], :date)
  expect shown(draft) == "2021-04-03"
}

fn with_places(places: Places) -> Target { :amount(AmountType { places }) }

test "an amount that was set takes the target's places, unless it would lose a digit" {
  set = decided(:set(:amount(Amount.read("-99.50") else panic("it's in the standard form"))))
  cases: List<(Places, Str)> = [(0, "open"), (1, "-99.5"), (2, "-99.50"), (4, "-99.5000")]
  for (places, expected) in cases {
    target = with_places(places)
    var followed = Draft("call us", target, ""), settled = Draft("call us", target, "")
    followed.follow([set], target)
    expect settled.settle(set, target) == (expected != "open")
    expect shown(followed) == expected and shown(settled) == expected
  }
}

// Only this module can make a Draft, so these two stand in for earlier versions in other tests.

// A question for which that version had no reading.
pub fn unreadable(original: Str, group: Str) -> Draft {
  Draft { original, group, candidates: [], outcome: :open }
}

// The same draft, with an answer that doesn't name its places.
pub fn without_places(draft: Draft) -> Draft {
  :chosen(made, decision, scope) = draft.outcome else panic("it has been answered")
  Draft { ..draft, outcome: :chosen(made, Decision { ..decision, places: none }, scope) }
}
