// Returns the text's sole date, or else its readings, with ? for the digits that it doesn't give.
// One that needs confirming ends with ?.
fn read(text: Str) -> Text {
  found = candidates(text)
  if sole_value(found) is some(:date(date)) { return "{date}" }
  found
    .map(candidate => match candidate.meaning {
      :exact(:date(date)) => "{date}"
      :unconfirmed(:date(date)) => "{date}?"
      :short_year(year, day) => "??{year.zero_pad(2)}-{day.month.zero_pad(2)}-{day.day.zero_pad(2)}"
      :no_year(day) => "????-{day.month.zero_pad(2)}-{day.day.zero_pad(2)}"
      :no_day(month) => "{month}-??"
      else => panic("that isn't a date")
    })
    .join(" or ")
}

test "a date with one reading" {
  expect read(
    each(
      "2021-03-04",
      "2021/3/4",
      "20210304",
      "March 4, 2021",
      " 4 MAR. 2021.",
      "4th of March 2021",
      "04Mar2021",
    )
  ) == "2021-03-04"
  expect read(each("25/12/2021", "12-25-2021", "25.12.2021", "12252021")) == "2021-12-25"
  expect read("4/4/2021") == "2021-04-04"
}

test "a date with several readings" {
  expect read(each("3/4/2021", "03042021")) == "2021-03-04 or 2021-04-03"
  expect read("3/4/21") == "??21-03-04 or ??21-04-03"
  expect read("01/02/03") == "??03-01-02 or ??03-02-01 or ??01-02-03"
  expect read("25/12/21") == "??21-12-25 or ??25-12-21"
}

test "a century or a year is never made up" {
  expect read("March 4") == "????-03-04"
  expect read("Sept 4 '21") == "??21-09-04"
  expect read("2/29") == "????-02-29"
  expect read("2/29/00") == "??00-02-29"
}

test "nothing is made of what may not be one plain date" {
  expect read(
    each(
      "",
      "TBD",
      "March",
      "2021",
      "2/30/2021",
      "2/29/1900",
      "13/13/2021",
      "3/4/0021",
      "3/4/5",
      "3/4/20211",
      "2021-03-04?",
      "2021-03-04-",
      "before 2021-03-04",
      "3-4 March 2021",
      "marc 4 2021",
      "99999999999999999999",
    )
  ) == ""
}

test "a date with a time needs confirming, and stays as it's written" {
  expect read("3/4/2021 0:00") == "2021-03-04? or 2021-04-03?"
  expect read("4 March 21:30") == "????-03-04"
  expect read(
    each(
      "2021-03-04 10:00",
      "2021-03-04T23:30:00.5-05:00",
      "March 4, 2021, 9:30 PM",
      "20210304t09:30z",
    )
  ) == "2021-03-04?"
}

test "a time's parts can be combined" {
  for before in [" ", ", ", "T", "\u{a0} "] {
    for clock in ["0:00", "09:05", "23:59:59", "1:02:03.0456789"] {
      for after in ["", "am", " PM", "\u{202f}pm", "Z", " z", "+05:30", " -11:00"] {
        expect read("2021-03-04{before}{clock}{after}") == "2021-03-04?"
      }
    }
  }
}

test "nothing is made of what's only like a time" {
  clock = each(
    "24:00",
    "25:00",
    "009:30",
    ":30",
    "9:",
    "9:5",
    "9:60",
    "9:300",
    "9:30:60",
    "9:30:5",
    "9:30.5",
    "9:30:00.",
    "9:30:00,5",
    "9:30:00:00",
    "9pm",
    "9:30 p.m.",
    "9:30 est",
    "9:30 pm Z",
    "9:30Z-05:00",
    "9:30-5:00",
    "9:30-0500",
    "9:30+24:00",
    "9:30+05:60",
    "9:30 10:30",
    "9:30.",
    "9:3é",
    "9:30 ééé",
  )
  expect read("3/4/2021 {clock}") == ""
}

test "a time has to come after a date, and be set apart from it" {
  expect read(
    each(
      "9:30",
      "T9:30",
      "9:30 3/4/2021",
      "3/4/20219:30",
      "3/4/2021,9:30",
      "3/4/2021-9:30",
      "3/4/2021 T9:30",
      "2/30/2021 9:30",
    )
  ) == ""
}

test "a weekday rules out the full dates that fall on another" {
  expect read(
    each(
      "Thu 3/4/2021",
      "THURSDAY, March 4, 2021",
      "thu., 4.3.2021",
      "Thu.20210304",
      "Thu,3/4/2021 9:30",
    )
  ) == "2021-03-04?"
  expect read("Saturday 3/4/2021") == "2021-04-03?"
  expect read("Mon 3/4/2021") == ""
  expect read("Mon 3/4/21") == "??21-03-04 or ??21-04-03"
}

test "each weekday goes with its own days" {
  for at, name in ["Monday", "Tuesday", "Wednesday", "Thursday", "Friday", "Saturday", "Sunday"] {
    for day in 1..=31 {
      expected = if (day - 1) % 7 == at { "2021-03-{day.zero_pad(2)}?" } else { "" }
      for written in [name, name[..3]] { expect read("{written} March {day} 2021") == expected }
    }
  }
}

test "a weekday has to come first, once, and be set apart from a date" {
  expect read(
    each(
      "Thu",
      "Thu.",
      "Thurs 3/4/2021",
      "Th 3/4/2021",
      "Thu3/4/2021",
      "Thu - 3/4/2021",
      "3/4/2021 Thu",
      "Thu Thu 3/4/2021",
      "Thu 9:30",
    )
  ) == ""
}

test "a month and a full year have one reading, and no day is made up" {
  for text in ["March 2021", "mar. 2021", "March, 2021", "3/2021", "03.2021", "Mon 3/2021 9:30"] {
    expect read(text) == "2021-03-??" and candidates(text)[0].reading == :month_first
  }

  for text in ["2021-03", "2021/3", "2021 March"] {
    expect read(text) == "2021-03-??" and candidates(text)[0].reading == :year_first
  }

  expect read(each("13/2021", "0/2021", "2021-13", "3rd 2021", "2020-2021", "3/0999", "202103"))
    == ""
  expect read("March 21") == "????-03-21"
}

test "five digits are a spreadsheet's day number, from either of its first days" {
  expect read(each("44259", " 44259 0:00")) == "2021-03-04? or 2025-03-05?"
  expect read("10000") == "1927-05-18? or 1931-05-19?"
  expect read("99999") == "2173-10-13? or 2177-10-14?"
  expect read("Wed 44259") == "2025-03-05?"
  expect read(each("04425", "9999", "044259", "100000", "44259.5", "44259.", "+44259", "44,259"))
    == ""
}

test "a remark needs confirming, and changes nothing" {
  expect read(each("2021-03-04 (est)", "March 4, 2021 (or Friday)", "Thu 44259 9:30 pm (EST)"))
    == "2021-03-04?"
  expect read("March 2021 (late)") == "2021-03-??"
  expect read(
    each(
      "3/4/2021 (or 5th)",
      "3/4/2021(est)",
      "3/4/2021 (a) (b)",
      "3/4/2021 (est) 9:30",
      "Thu (est)",
    )
  ) == ""
}

fn has_day(year: Int, month: Int, day: Int) -> Bool {
  is_leap = year % 4 == 0 and (year % 100 != 0 or year % 400 == 0)
  lengths = [31, if is_leap { 29 } else { 28 }, 31, 30, 31, 30, 31, 31, 30, 31, 30, 31]
  1 <= month <= 12 and 1 <= day <= lengths[month - 1]
}

test "two numbers and a year convert by themselves just when they make one date" {
  year = each(1900, 2000, 2021, 2024)
  for first in 0..=32 {
    for second in 0..=32 {
      var dates = List<Text>()
      for (month, day) in [(first, second), (second, first)] {
        if has_day(year, month, day) {
          dates.push_unique("{year}-{month.zero_pad(2)}-{day.zero_pad(2)}")
        }
      }

      expect read("{first}/{second}/{year}") == dates.join(" or ")
    }
  }
}

test "every year is read, and needs confirming just if it's outside 1900 to 2099" {
  for year in 1000..=9999 {
    expected = "{year}-12-25" + if 1900 <= year <= 2099 { "" } else { "?" }
    for text in ["{year}-12-25", "12/25/{year}", "25.12.{year}", "Dec 25 {year}"] {
      expect read(text) == expected
    }

    for text in ["{year}1225", "2512{year}"] { expect read(text).split_text(" or ").has(expected) }
  }
}

test "any text is read without a panic" (text: Text) { _ = read(text) }
