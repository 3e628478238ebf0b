import ./answer { Answer, Instruction }
import ./value { AmountType }

const money: Target = :amount(AmountType { places: 2 })

fn decided(answer: Answer) -> Decision { Decision { answer, by: "sue", at: Moment.epoch() } }

fn Draft.shown(self) -> Text {
  match @value() {
    some(:date(date)) => "{date}"
    some(:amount(amount)) => amount.text()
    some(:choice(option)) => option
    none => if @status() == :open { "open" } else { "empty" }
  }
}

fn after(text: Str, target: Target, instructions: [Instruction]) -> Text {
  var draft = Draft(text, target, "")
  draft.follow(instructions.map(instruction => decided(:read(instruction))))
  draft.shown()
}

test "only a text with one reading, or only spaces, needs nobody" {
  expect after("25/12/2021", :date, []) == "2021-12-25"
  expect after(each("", " \t\u{a0}"), :date, []) == "empty"
  expect after(each("3/4/2021", "4/4/21", "March 4", "TBD"), :date, []) == "open"
}

test "the first answer that fits decides" {
  month_first = Instruction { reading: :month_first, years_from: 1950 }
  day_first = Instruction { reading: :day_first, years_from: 1950 }
  expect after("3/4/21", :date, [month_first, day_first]) == "2021-03-04"
  expect after("25/12/21", :date, [month_first]) == "open"
  expect after("25/12/21", :date, [month_first, day_first]) == "2021-12-25"
  expect after("25/12/2021", :date, [month_first]) == "2021-12-25"
}

test "an answer has to give the century or the year" {
  plain = Instruction { reading: :month_first }
  expect after(each("3/4/21", "March 4"), :date, [plain]) == "open"
  expect after("3/4/49", :date, [Instruction { ..plain, years_from: 1950 }]) == "2049-03-04"
  expect after("3/4/50", :date, [Instruction { ..plain, years_from: 1950 }]) == "1950-03-04"
  expect after("2/29/00", :date, [Instruction { ..plain, years_from: 1900 }]) == "open"
  expect after("Feb 29", :date, [Instruction { ..plain, year: 2020 }]) == "2020-02-29"
  expect after("Feb 29", :date, [Instruction { ..plain, year: 2021 }]) == "open"
}

test "a century or a year only fits if it puts the date on its weekday" {
  plain = Instruction { reading: :month_first }
  expect after("Thu 3/4/21", :date, [Instruction { ..plain, years_from: 1950 }]) == "2021-03-04"
  expect after("Thu 3/4/21", :date, [Instruction { ..plain, years_from: 1900 }]) == "open"
  expect after("Fri 3/4/21", :date, [Instruction { ..plain, years_from: 1900 }]) == "1921-03-04"

  years = [Instruction { ..plain, year: 2020 }, Instruction { ..plain, year: 2021 }]
  expect after("Wed March 4", :date, years) == "2020-03-04"
  expect after("Thu March 4", :date, years) == "2021-03-04"
  expect after("Fri March 4", :date, years) == "open"
}

test "a day is only for a text that has none, and has to suit its weekday" {
  first = Instruction { reading: :month_first, day: :first }
  last = Instruction { ..first, day: :last }
  expect after("March 4, 2021 9:30", :date, [each(first, last)]) == "2021-03-04"
  expect after("12/9999", :date, [last]) == "9999-12-31"
  expect after("Mon March 2021", :date, [first, last]) == "2021-03-01"
  expect after("Wed March 2021", :date, [first, last]) == "2021-03-31"
  expect after("Thu March 2021", :date, [first, last]) == "open"
}

test "an amount is only rounded on request" {
  point = Instruction { reading: :decimal_point }
  expect after("1.250", money, [point]) == "1.25"
  expect after("1.255", money, [point]) == "open"
  expect after("1.255", money, [Instruction { ..point, round: true }]) == "1.26"
}

test "a group's answer can be taken back, and doesn't replace a record's own" {
  var draft = Draft("3/4/2021", :date, "")
  draft.follow([decided(:blank)])
  expect draft.shown() == "empty"
  draft.follow([])
  expect draft.shown() == "open"

  expect not draft.settle(decided(:read(Instruction { reading: :year_first })))
  expect draft.settle(decided(:read(Instruction { reading: :day_first })))
  draft.follow([decided(:blank)])
  expect draft.shown() == "2021-04-03"
}
