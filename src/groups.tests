import json
import tasks
import server/scenarios { wait }
import ./converter/passes
import ./scenes {
  amount_values, blank, by_comma, by_point, date_values, day_first, group_path, month_first,
  new_team, to_cents, to_date, to_status, with_server,
}

const set_date = `{"set":{"date":"2021-07-01"}}`

test "values are grouped by shape, and the clear ones guide the proposal" with scenarios {
  with_server(() => {
    team = new_team()
    ids = team.fill([
      "25/12/2021", "3/4/2021", "3/4/21", "March 4", "TBD", "tbd ", "ask Bo", "2021-03-04",
    ])
    conversion = team.convert(to_date)
    expect team.editor.get("{conversion}/groups").int_at("items.size") == 6
    expect team.editor.get("{conversion}/groups?status=open").int_at("items.size") == 5

    slashes = team.editor.get(group_path(conversion, "N/N/NNNN"))
    expect slashes.int_at("open") == 1 and slashes.int_at("automatic") == 1
    expect slashes.json_at("examples") == `["3/4/2021","25/12/2021"]`
    expect slashes.json_at("readings.1") == `{"reading":"day_first","fits":2,"open":1,"needs":[]}`
    expect slashes.text_at("proposal.read.reading") == "day_first"

    expect team.editor.get(group_path(conversion, "N/N/N")).int_at("proposal.read.years_from")
      == 1950
    expect team.editor.get(group_path(conversion, "MONTH N")).json_at("readings.0.needs")
      == `["year"]`
    expect team.editor.get(group_path(conversion, "tbd")).text_at("proposal") == "blank"
    expect not team.editor.get(group_path(conversion, "ask bo")).contains("proposal")

    _ = team.retype(ids[6], "TBD")
    expect team.editor.get("{conversion}/groups").int_at("items.size") == 5
  })
}

test "a price that lacks its first comma is a question, and follows its group's answer"
    with scenarios {
  with_server(() => {
    team = new_team()
    ids = team.fill(["$1500,000", "$250,000", "$1,200,000"])
    conversion = team.convert(to_cents)
    drafts = ids.map(id => team.editor.get("{conversion}/records/{id}"))
    expect drafts.map(draft => draft.text_at("status")) == ["open", "open", "automatic"]
    expect drafts[0].json_at("readings")
      == `[{"reading":"decimal_point","value":{"amount":"1500000.00"}},`
        + `{"reading":"decimal_comma","value":{"amount":"1500.00"}}]`

    group = team.editor.get(group_path(conversion, "$N,N"))
    expect group.text_at("proposal.read.reading") == "decimal_point"
    expect team.answer(conversion, "$N,N", group.json_at("proposal")).status() == 200
    expect team.stage(conversion) == "switched"
    expect ids.map(id => team.values(id)) == [
      `{"due":{"amount":"1500000.00"}}`,
      `{"due":{"amount":"250000.00"}}`,
      `{"due":{"amount":"1200000.00"}}`,
    ]
  })
}

test "a price with a misplaced comma is a question" with scenarios {
  with_server(() => {
    team = new_team()
    ids = team.fill(["$1,250.00", "$10,0000", "$12,5000"])
    conversion = team.convert(to_cents)
    expect team.statuses(conversion, ids) == ["automatic", "open", "open"]
    for (at, amount) in [(1, "10.00"), (2, "12.50")] {
      expect team.editor.get("{conversion}/records/{ids[at]}").json_at("readings")
        == `[{"reading":"decimal_comma","value":{"amount":"`
          + amount
          + `"},"needs":"confirmation"}]`
    }

    refused = team.answer(conversion, "$N,N", by_point)
    expect refused.status() == 409 and refused.text_at("error") == "settles_nothing"
    meant = `{"set":{"amount":"100000"}}`
    expect team.answer_records(conversion, [(ids[1], "$10,0000", meant)]).status() == 204
    expect team.answer(conversion, "$N,N", by_comma).status() == 200
    expect ids.map(id => team.values(id))
      == ["1250.00", "100000.00", "12.50"].map(amount => amount_values(amount))
  })
}

test "rounding is never proposed" with scenarios {
  with_server(() => {
    team = new_team()
    _ = team.fill(["1.255", "1.5"])
    group = team.editor.get(group_path(team.convert(to_cents), "N.N"))
    expect group.json_at("proposal") == `{"read":{"reading":"decimal_point","round":false}}`
    expect group.json_at("readings.0.needs") == `["round"]`
  })
}

test "a misspelled option gets the likeliest one proposed" with scenarios {
  with_server(() => {
    team = new_team()
    _ = team.fill(["clsoed"])
    group = team.editor.get(group_path(team.convert(to_status), "clsoed"))
    expect group.int_at("open") == 1 and group.json_at("proposal") == `{"set":{"choice":"Closed"}}`
  })
}

test "a placeholder is proposed a blank, and another word has no proposal" with scenarios {
  with_server(() => {
    team = new_team()
    _ = team.fill(["N/A", "??", "Unknown", "-", "ASAP"])
    conversion = team.convert(to_date)
    expect team.editor.get("{conversion}/groups?status=open").int_at("items.size") == 5
    for shape in ["n/a", "??", "unknown", "-"] {
      expect team.editor.get(group_path(conversion, shape)).json_at("proposal") == blank
    }

    asap = team.editor.get(group_path(conversion, "asap"))
    expect asap.int_at("open") == 1 and not asap.contains("proposal")
  })
}

test "a text that resembles many options is offered five, and may be set to any" with scenarios {
  with_server(() => {
    team = new_team()
    id = team.fill(["Tier"])[0]
    options = ["A", "B", "C", "D", "E", "F"].map(letter => "Tier {letter}")
    conversion = team.convert(json.object().put("type", "choice").put("options", options).finish())
    draft = team.editor.get("{conversion}/records/{id}")
    expect draft.int_at("readings.size") == 5
    for at, option in options[..5] {
      expect draft.text_at("readings.{at}.value.choice") == option
      expect draft.text_at("readings.{at}.needs") == "confirmation"
    }

    expect team.editor.get(group_path(conversion, "tier")).json_at("proposal")
      == `{"set":{"choice":"Tier A"}}`
    refused = team.answer(conversion, "tier", `{"read":{"reading":"option_name"}}`)
    expect refused.status() == 400 and refused.text_at("error") == "bad_answer"
    expect team.answer(conversion, "tier", `{"set":{"choice":"Tier F"}}`).status() == 200
    expect team.values(id) == `{"due":{"choice":"Tier F"}}`
  })
}

test "answers settle what they fit, later edits too, and the last one switches the field"
    with scenarios {
  with_server(() => {
    team = new_team()
    ids = team.fill(["3/4/21", "25/12/98", "TBD"])
    conversion = team.convert(to_date)
    answered = team.answer(conversion, "N/N/N", month_first)
    expect answered.int_at("open") == 1 and answered.text_at("proposal.read.reading") == "day_first"
    expect team.answer(conversion, "N/N/N", month_first).text_at("error") == "settles_nothing"
    settled = team.answer(conversion, "N/N/N", day_first)
    expect settled.int_at("open") == 0 and not settled.contains("proposal")

    added = team.add(["5/6/22"])
    expect team.stage(conversion) == "open"
    expect team.answer(conversion, "tbd", blank).status() == 200
    expect team.stage(conversion) == "switched"
    expect (ids + added).map(id => team.values(id)) == [
      `{"due":{"date":"2021-03-04"}}`,
      `{"due":{"date":"1998-12-25"}}`,
      `{}`,
      `{"due":{"date":"2022-05-06"}}`,
    ]
    expect team.steward.delete("{group_path(conversion, "tbd")}/answers").text_at("error")
      == "not_open"
  })
}

test "an answer has to come from a steward, and suit the group" with scenarios {
  with_server(() => {
    team = new_team()
    _ = team.fill(["Feb 29", "TBD"])
    conversion = team.convert(to_date)
    expect team.editor.post("{group_path(conversion, "tbd")}/answers", `{"answer":"blank"}`)
        .status()
      == 403
    expect team.answer(conversion, "soon", blank).status() == 404
    expect team.answer(conversion, "tbd", `{"set":{"amount":"1"}}`).text_at("error") == "wrong_type"
    expect team.answer(conversion, "MONTH N", set_date).text_at("error") == "mixed_group"
    for answer in [blank, month_first, `{"read":{"reading":"month_first","year":2021}}`] {
      expect team.answer(conversion, "MONTH N", answer).text_at("error") == "settles_nothing"
    }

    expect team.answer(conversion, "MONTH N", `{"read":{"reading":"month_first","year":2020}}`)
        .int_at("open")
      == 0
  })
}

test "a rounded amount is marked, and names who asked for that" with scenarios {
  with_server(() => {
    team = new_team()
    ids = team.fill(["1.255", "1.250"])
    conversion = team.convert(to_cents)
    expect team.answer(conversion, "N.N", `{"read":{"reading":"decimal_point","round":true}}`)
        .status()
      == 200
    rounded = team.editor.get("{conversion}/records/{ids[0]}")
    expect rounded.text_at("value.amount") == "1.26" and rounded.json_at("is_rounded") == "true"
    expect rounded.text_at("answered_by") == team.editor.get("/members").text_at("members.1.id")
    expect team.editor.get("{conversion}/records/{ids[1]}").json_at("is_rounded") == "false"
  })
}

test "a large group's answer is applied in the background, and can be taken back" with scenarios {
  with_server(() => {
    team = new_team()
    ids = team.fill(List.filled(2 * passes.batch_size + 1, "3/4/21") + ["TBD"])
    conversion = team.convert(to_date)
    wait(1s)
    expect team.answer(conversion, "N/N/N", month_first).int_at("answered") == passes.batch_size
    expect team.steward.delete("{group_path(conversion, "N/N/N")}/answers").status() == 200
    wait(1s)
    expect team.editor.get(conversion).int_at("open") == ids.size

    _ = team.answer(conversion, "tbd", blank)
    _ = team.answer(conversion, "N/N/N", day_first)
    wait(1s)
    expect team.values(ids[ids.size - 2]) == `{"due":{"date":"2021-04-03"}}`
  })
}

test "when two stewards disagree at once, one is told" with scenarios {
  with_server(() => {
    team = new_team()
    ids = team.fill(["3/4/21", "TBD"])
    conversion = team.convert(to_date)
    statuses = simulate(
      only: [],
      () => tasks.map(
        [month_first, day_first],
        answer => team.answer(conversion, "N/N/N", answer).status(),
      ),
    )
    expect statuses.sorted() == [200, 409]
    expect team.editor.get("{conversion}/records/{ids[0]}").text_at("value.date")
      == if statuses[0] == 200 { "2021-03-04" } else { "2021-04-03" }
  })
}

test "another currency needs confirming, for each way that it's written" with scenarios {
  with_server(() => {
    team = new_team()
    _ = team.fill(["€5", "£6", "$7"])
    conversion = team.convert(to_cents)
    euros = team.editor.get(group_path(conversion, "€N"))
    expect euros.json_at("readings.0.needs") == `["confirmation"]`
    expect team.answer(conversion, "€N", euros.json_at("proposal")).int_at("answered") == 1
    expect team.editor.get(conversion).int_at("open") == 1
  })
}

test "one answer settles dates that have times" with scenarios {
  with_server(() => {
    team = new_team()
    ids = team.fill(["3/4/2021 0:00", "12/25/2021 17:30"])
    conversion = team.convert(to_date)
    expect team.editor.get(conversion).int_at("open") == 2
    expect team.editor.get("{conversion}/records/{ids[0]}").json_at("readings")
      == `[{"reading":"month_first","value":{"date":"2021-03-04"},"needs":"confirmation"},`
        + `{"reading":"day_first","value":{"date":"2021-04-03"},"needs":"confirmation"}]`

    expect team.answer(conversion, "N/N/NNNN N:N", month_first).status() == 200
    expect ids.map(id => team.values(id)) == [date_values("2021-03-04"), date_values("2021-12-25")]
  })
}

test "a date in a far century is a question, which its group's answer settles" with scenarios {
  with_server(() => {
    team = new_team()
    far = team.fill(["20111131", "Dec 25 1800", "3/14/2201", "1899-12-31", "2100-01-01"])
    near = team.add(["1900-01-01", "2099-12-31", "20210304"])
    conversion = team.convert(to_date)
    expect team.statuses(conversion, near) == ["automatic", "automatic", "automatic"]
    for id in far {
      draft = team.editor.get("{conversion}/records/{id}")
      expect draft.text_at("status") == "open" and draft.int_at("readings.size") == 1
      expect draft.text_at("readings.0.needs") == "confirmation"
    }

    expect team.answer(conversion, "MONTH N NNNN", month_first).status() == 200
    expect team.editor.get("{conversion}/records/{far[1]}").text_at("value.date") == "1800-12-25"
  })
}

test "months are settled by an answer that gives a day, which is never proposed" with scenarios {
  with_server(() => {
    team = new_team()
    ids = team.fill(["February 2024", "Feb 2023", "2021-03"])
    conversion = team.convert(to_date)
    group = team.editor.get(group_path(conversion, "MONTH NNNN"))
    expect group.json_at("readings.0.needs") == `["day"]`
    proposed = group.json_at("proposal")
    expect proposed == `{"read":{"reading":"month_first","round":false}}`
    expect team.answer(conversion, "MONTH NNNN", proposed).text_at("error") == "settles_nothing"

    for (day, status) in [(`15`, 400), (`"15"`, 400), (`"Last"`, 400), (`"last"`, 200)] {
      answer = `{"read":{"reading":"month_first","day":` + day + `}}`
      expect team.answer(conversion, "MONTH NNNN", answer).status() == status
    }

    own = `{"read":{"reading":"year_first","day":"first"}}`
    expect team.answer_records(conversion, [(ids[2], "2021-03", own)]).status() == 204
    expect ids.map(id => team.values(id))
      == ["2024-02-29", "2023-02-28", "2021-03-01"].map(date => date_values(date))
  })
}

test "two digits after a month are its day, so the answer has to give a year" with scenarios {
  with_server(() => {
    team = new_team()
    ids = team.fill(["Mar-21", "March '21"])
    conversion = team.convert(to_date)
    for id in ids {
      draft = team.editor.get("{conversion}/records/{id}")
      expect draft.text_at("status") == "open"
      expect draft.json_at("readings") == `[{"reading":"month_first","needs":"year"}]`
    }

    refused = team.answer(conversion, "MONTH-N", `{"read":{"reading":"month_first","day":"first"}}`)
    expect refused.status() == 409 and refused.text_at("error") == "settles_nothing"
    with_year = `{"read":{"reading":"month_first","day":"first","year":2021}}`
    expect team.answer(conversion, "MONTH-N", with_year).status() == 200
    expect team.editor.get("{conversion}/records/{ids[0]}").text_at("value.date") == "2021-03-21"
  })
}

test "day numbers are proposed to count from 1900, and later ones follow that answer"
    with scenarios {
  with_server(() => {
    team = new_team()
    ids = team.fill(["44259", "TBD"])
    conversion = team.convert(to_date)
    draft = team.editor.get("{conversion}/records/{ids[0]}")
    expect draft.text_at("status") == "open"
    expect draft.json_at("readings")
      == `[{"reading":"days_1900","value":{"date":"2021-03-04"},"needs":"confirmation"},`
        + `{"reading":"days_1904","value":{"date":"2025-03-05"},"needs":"confirmation"}]`

    group = team.editor.get(group_path(conversion, "NNNNN"))
    expect group.text_at("proposal.read.reading") == "days_1900"
    expect team.answer(conversion, "NNNNN", group.json_at("proposal")).status() == 200
    later = team.editor.get("{conversion}/records/{team.add(["45000"])[0]}")
    expect later.text_at("status") == "answered" and later.text_at("value.date") == "2023-03-15"
  })
}

test "a century that misses the weekday settles nothing" with scenarios {
  with_server(() => {
    team = new_team()
    ids = team.fill(["Thu, 3/4/21 9:30 (est)"])
    (conversion, shape) = (team.convert(to_date), "WEEKDAY, N/N/N N:N (est)")
    expect team.editor.get("{conversion}/groups").text_at("items.0.shape") == shape
    expect team.editor.get("{conversion}/records/{ids[0]}").json_at("readings")
      == `[{"reading":"month_first","needs":"years_from"},`
        + `{"reading":"day_first","needs":"years_from"}]`

    from_1900 = `{"read":{"reading":"month_first","years_from":1900}}`
    refused = team.answer(conversion, shape, from_1900)
    expect refused.status() == 409 and refused.text_at("error") == "settles_nothing"
    expect team.answer(conversion, shape, month_first).status() == 200
    expect team.values(ids[0]) == date_values("2021-03-04")
  })
}

test "each answer for a group with weekdays settles the dates that fall on theirs" with scenarios {
  with_server(() => {
    team = new_team()
    texts = ["Thu 3/4/2021", "Saturday 3/4/2021", "Mon 3/4/2021"]
    ids = team.fill(texts)
    (conversion, shape) = (team.convert(to_date), "WEEKDAY N/N/NNNN")
    expect team.editor.get(group_path(conversion, shape)).int_at("open") == 3
    expect team.answer(conversion, shape, blank).json_at("answers.0.answer") == blank
    expect team.statuses(conversion, ids) == ["open", "open", "answered"]
    _ = team.answer(conversion, shape, month_first)
    expect team.statuses(conversion, ids) == ["answered", "open", "answered"]
    _ = team.answer(conversion, shape, day_first)
    expect ids.map(id => team.values(id))
      == [date_values("2021-03-04"), date_values("2021-04-03"), `{}`]

    expect team.admin.post("{conversion}/undo", "").status() == 200
    for at, id in ids {
      expect team.values(id) == `{"due":{"text":"` + texts[at] + `"}}`
    }
  })
}

test "blanking a group whose texts differ settles only those with no reading" with scenarios {
  with_server(() => {
    team = new_team()
    slashed = team.fill(["Q3", "Q4", "0/0/0000", "3/4/2021", "12/25/2021"])[2..]
    conversion = team.convert(to_date)
    mixed = team.answer(conversion, "qN", set_date)
    expect mixed.status() == 409 and mixed.text_at("error") == "mixed_group"
    expect team.answer(conversion, "qN", blank).int_at("answered") == 2

    expect team.answer(conversion, "N/N/NNNN", blank).status() == 200
    again = team.answer(conversion, "N/N/NNNN", blank)
    expect again.status() == 409 and again.text_at("error") == "settles_nothing"
    ids = slashed + team.add(["99/99/9999", "5/6/2021"])
    expect team.statuses(conversion, ids) == ["answered", "open", "automatic", "answered", "open"]

    expect team.steward.delete("{group_path(conversion, "N/N/NNNN")}/answers").status() == 200
    expect team.statuses(conversion, ids) == ["open", "open", "automatic", "open", "open"]
  })
}
