import server/scenarios
import ./draft { Draft }
import ./shape { group_id }
import ./scenes { date_values, group_path, new_team, to_cents, to_date, with_server }

fn expect_proposal(target: Str, texts: [Str], shape: Str, reading: Reading) {
  with_server(() => {
    team = new_team()
    _ = team.fill(texts)
    group = team.editor.get(group_path(team.convert(target), shape))
    expect group.text_at("proposal.read.reading") == reading.name
  })
}

test "a stray decimal comma doesn't shrink the field's thousands" with scenarios {
  with_server(() => {
    team = new_team()
    ids = team.fill(["44,730", "12,50", "$1,200.50", "$9.99"])
    conversion = team.convert(to_cents)
    group = team.editor.get(group_path(conversion, "N,N"))
    expect group.text_at("proposal.read.reading") == "decimal_point"
    expect team.answer(conversion, "N,N", group.json_at("proposal")).status() == 200
    for at, amount in ["44730.00", "12.50", "1200.50", "9.99"] {
      expect team.values(ids[at]) == `{"due":{"amount":"` + amount + `"}}`
    }
  })
}

test "the whole field picks the decimal mark, if the group could take either" with scenarios {
  (texts, shape, reading) = each(
    ("44,730 12,50", "N,N", Reading.decimal_comma),
    ("44,730 $12,50", "N,N", Reading.decimal_comma),
    ("44,730 12,50 $9.99", "N,N", Reading.decimal_point),
    ("€12,50 $1.25 $9.99", "€N,N", Reading.decimal_comma),
  )
  expect_proposal(to_cents, texts.words().list(), shape, reading)
}

test "eight digits aren't proposed a reading that puts them in a far century" with scenarios {
  with_server(() => {
    team = new_team()
    ids = team.fill(["20111031", "20111130", "20121215"])
    conversion = team.convert(to_date)
    group = team.editor.get(group_path(conversion, "NNNNNNNN"))
    expect group.json_at("readings")
      == `[{"reading":"day_first","fits":3,"open":3,"needs":["confirmation"]},`
        + `{"reading":"year_first","fits":3,"open":3,"needs":[]}]`
    expect group.text_at("proposal.read.reading") == "year_first"
    expect team.answer(conversion, "NNNNNNNN", group.json_at("proposal")).status() == 200
    expect ids.map(id => team.values(id))
      == ["2011-10-31", "2011-11-30", "2012-12-15"].map(date => date_values(date))
  })
}

test "a far century only counts for a text that has no other" with scenarios {
  (texts, shape, reading) = each(
    ("25/3/1850 4/3/1850", "N/N/NNNN", Reading.day_first),
    ("3/4/2021 20111031", "N/N/NNNN", Reading.month_first),
    ("20111031 25122021 26122021", "NNNNNNNN", Reading.year_first),
  )
  expect_proposal(to_date, texts.words().list(), shape, reading)
}

test "dates go by their group, and the whole field breaks a tie" with scenarios {
  mixed = "2.3.2019 25/4/2021 26/4/2021 4-27-2021 4-5-2021"
  (texts, shape, reading) = each(
    (mixed, "N.N.NNNN", Reading.day_first),
    (mixed, "N-N-NNNN", Reading.month_first),
    ("2.3.2019 25/4/2021 4-27-2021", "N.N.NNNN", Reading.month_first),
    ("01/02/03 25/4/2021 2021-03-04 2021-03-05", "N/N/N", Reading.day_first),
    ("01/02/03 99/02/03 25/4/2021 26/4/2021", "N/N/N", Reading.year_first),
    ("44259 Wed,44259", "NNNNN", Reading.days_1900),
  )
  expect_proposal(to_date, texts.words().list(), shape, reading)
}

type RecentYear = Int where 1900 <= it <= 2099
type Month = Int where 1 <= it <= 12
type Day = Int where 1 <= it <= 28

// Eight digits are most often a date from both ends if they're from 1901 to 1912 or 2001 to 2012.
test "a proposal for recent dates gives a recent date to at least one question" (
  drawn: List<(RecentYear, Month, Month, Day, Bool)>,
) {
  var state = State {}
  group = group_id("NNNNNNNN")
  for at, (any_year, early, month, day, is_year_first) in drawn {
    year = if at % 3 == 2 { any_year } else { any_year / 100 * 100 + early }
    (mm, dd) = (month.zero_pad(2), day.zero_pad(2))
    text = if is_year_first { "{year}{mm}{dd}" } else { "{dd}{mm}{year}" }
    state.drafts.put(("c", "{at}"), Draft(text, :date, group))
  }

  if state.count_in_group("c", group, :open) == 0 { return }
  answer = propose(state, "c", group, "NNNNNNNN") else panic("a question has a reading")
  expect state.drafts.all_with_key(it => it.status, ("c", "open")).values().any(draft => {
    answer.applied_to(draft.candidates)?.value is some(:date(date)) and 1900 <= date.year <= 2099
  })
}
