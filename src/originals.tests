import server/scenarios { power_loss, start }
import ./scenes { blank, day_first, month_first, new_team, to_cents, to_date, with_server }

test "each record shows its readings, and can be found by status and group" with scenarios {
  with_server(() => {
    team = new_team()
    ids = team.fill(["3/4/2021", "25/12/2021", "March 4"])
    records = "{team.convert(to_date)}/records"
    swappable = team.editor.get("{records}/{ids[0]}")
    expect swappable.text_at("status") == "open" and not swappable.contains("answered_by")
    expect swappable.json_at("readings.1")
      == `{"reading":"day_first","value":{"date":"2021-04-03"}}`
    expect team.editor.get("{records}/{ids[2]}").text_at("readings.0.needs") == "year"

    group = swappable.text_at("group")
    for (query, count) in [
      ("", 3),
      ("status=open", 2),
      ("group={group}", 2),
      ("group={group}&status=automatic", 1),
    ] {
      expect team.editor.get("{records}?{query}").int_at("items.size") == count
    }

    expect team.editor.get("/conversions/none/records").status() == 404
  })
}

test "originals outlast the switch, later edits, their records and a power loss" with scenarios {
  with_server(() => {
    team = new_team()
    texts = ["\u{a0}MARCH\t4,  2021\r\n", "", " 2021-03-04\u{2028}"]
    ids = team.fill(texts)
    conversion = team.convert(to_date)
    expect team.enter(ids[0], `{"date":"2030-01-01"}`).status() == 200
    expect team.editor.delete("/tables/jobs/records/{ids[2]}").status() == 204

    power_loss()
    start([])
    for at, id in ids {
      expect team.editor.get("{conversion}/records/{id}").text_at("original") == texts[at]
    }
  })
}

test "a record's own answer comes before its group's, and ends when its text changes"
    with scenarios {
  with_server(() => {
    team = new_team()
    ids = team.fill(["3/4/21", "3/4/21", "Q3 2021"])
    conversion = team.convert(to_date)
    own = [(ids[0][..], "3/4/21", day_first), (ids[1][..], "3/4/21", day_first)]
    expect team.answer_records(conversion, own).status() == 204
    _ = team.retype(ids[0], "3/4/21")
    _ = team.retype(ids[1], "5/6/21")
    expect team.answer(conversion, "N/N/N", month_first).status() == 200
    expect team.answer_records(conversion, [(ids[2], "Q3 2021", `{"set":{"date":"2021-07-01"}}`)])
        .status()
      == 204
    expect ids.map(id => team.values(id)) == [
      `{"due":{"date":"2021-04-03"}}`,
      `{"due":{"date":"2021-05-06"}}`,
      `{"due":{"date":"2021-07-01"}}`,
    ]
  })
}

test "one stale or unfit answer refuses them all" with scenarios {
  with_server(() => {
    team = new_team()
    ids = team.fill(["5k", "about 9"])
    conversion = team.convert(to_cents)
    _ = team.retype(ids[1], "about 10")
    for (text, answer, refusal) in [
      ("about 9", blank, "stale"),
      ("about 10", `{"read":{"reading":"decimal_point"}}`, "settles_nothing"),
      ("about 10", `{"set":{"amount":"10.001"}}`, "too_precise"),
    ] {
      reply = team.answer_records(conversion, [(ids[0], "5k", blank), (ids[1], text, answer)])
      expect reply.text_at("error") == refusal
    }

    expect team.editor.post("{conversion}/answers", `{"answers":[]}`).status() == 403
    expect team.editor.get(conversion).int_at("open") == 2
  })
}

test "a rough amount is a question until it's confirmed" with scenarios {
  with_server(() => {
    team = new_team()
    prices = [
      ("12k", "confirmation", "12000.00"),
      ("-$1.5M", "confirmation", "-1500000.00"),
      ("1.2345k", "confirmation", "1234.50"),
      ("500 (est)", "confirmation", "500.00"),
      ("~(2k) (write-off)", "confirmation", "-2000.00"),
      ("~$1,250k", "confirmation", "1250000.00"),
      ("1.234567k", "round", "1234.57"),
    ]
    ids = team.fill(prices.map(((text, _, _)) => text))
    conversion = team.convert(to_cents)
    answer = `{"read":{"reading":"decimal_point","round":true}}`
    for at, (text, need, amount) in prices {
      asked = team.editor.get("{conversion}/records/{ids[at]}")
      expect asked.text_at("status") == "open" and asked.text_at("readings.0.needs") == need
      expect team.answer_records(conversion, [(ids[at], text, answer)]).status() == 204
      answered = team.editor.get("{conversion}/records/{ids[at]}")
      expect answered.text_at("value.amount") == amount
      expect answered.json_at("is_rounded") == "{need == "round"}"
    }
  })
}
