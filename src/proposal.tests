import server/scenarios
import ./scenes { group_path, new_team, to_cents, to_date, with_server }

fn expect_proposal(target: Str, texts: [Str], shape: Str, reading: Reading) {
  with_server(() => {
    team = new_team()
    _ = team.fill(texts)
    group = team.editor.get(group_path(team.convert(target), shape))
    expect group.text_at("proposal.read.reading") == reading.name
  })
}

test "a stray decimal comma doesn't shrink the field's thousands" with scenarios {
  with_server(() => {
    team = new_team()
    ids = team.fill(["44,730", "12,50", "$1,200.50", "$9.99"])
    conversion = team.convert(to_cents)
    group = team.editor.get(group_path(conversion, "N,N"))
    expect group.text_at("proposal.read.reading") == "decimal_point"
    expect team.answer(conversion, "N,N", group.json_at("proposal")).status() == 200
    for at, amount in ["44730.00", "12.50", "1200.50", "9.99"] {
      expect team.values(ids[at]) == `{"due":{"amount":"` + amount + `"}}`
    }
  })
}

test "the whole field picks the decimal mark, if the group could take either" with scenarios {
  (texts, shape, reading) = each(
    ("44,730 12,50", "N,N", Reading.decimal_comma),
    ("44,730 $12,50", "N,N", Reading.decimal_comma),
    ("44,730 12,50 $9.99", "N,N", Reading.decimal_point),
    ("€12,50 $1.25 $9.99", "€N,N", Reading.decimal_comma),
  )
  expect_proposal(to_cents, texts.words().list(), shape, reading)
}

test "dates go by their group, and the whole field breaks a tie" with scenarios {
  mixed = "2.3.2019 25/4/2021 26/4/2021 4-27-2021 4-5-2021"
  (texts, shape, reading) = each(
    (mixed, "N.N.NNNN", Reading.day_first),
    (mixed, "N-N-NNNN", Reading.month_first),
    ("2.3.2019 25/4/2021 4-27-2021", "N.N.NNNN", Reading.month_first),
    ("01/02/03 25/4/2021 2021-03-04 2021-03-05", "N/N/N", Reading.day_first),
    ("01/02/03 99/02/03 25/4/2021 26/4/2021", "N/N/N", Reading.year_first),
    ("44259 Wed,44259", "NNNNN", Reading.days_1900),
  )
  expect_proposal(to_date, texts.words().list(), shape, reading)
}
