import server/scenarios { becomes_true }
import ./converter/passes
import ./shape { group_id }
import ./scenes {
  Team, amount_values, blank, by_comma, by_point, by_point_rounded, group_path, new_team, to_cents,
  to_date, to_status, with_server,
}

test "a field with no questions switches at once, and then takes only its new type" with scenarios {
  with_server(() => {
    team = new_team()
    ids = team.fill(["$1,234.5", " "])
    expect team.enter(ids[0], `{"amount":"1"}`).text_at("error") == "wrong_type"
    expect team.stage(team.convert(to_cents)) == "switched"
    expect team.editor.get("/tables/jobs").text_at("fields.0.type") == "amount"
    expect ids.map(id => team.values(id)) == [`{"due":{"amount":"1234.50"}}`, `{}`]

    late = team.retype(ids[0], "1.25")
    expect late.text_at("error") == "wrong_type" and late.text_at("field") == "due"
    expect team.enter(ids[0], `{"amount":"1,25"}`).text_at("error") == "bad_amount"
    expect team.enter(ids[0], `{"amount":"1.255"}`).text_at("error") == "too_precise"
    expect team.enter(ids[1], `{"amount":"-7"}`).json_at("values") == `{"due":{"amount":"-7.00"}}`
    expect team.ask_to_convert(to_date).text_at("error") == "not_text"
  })
}

test "the longest amount can be sent back as it's shown" with scenarios {
  with_server(() => {
    team = new_team()
    id = team.fill(["9".repeat(10_000)])[0]
    expect team.stage(team.convert(to_cents)) == "switched"
    shown = team.editor.get("/tables/jobs/records/{id}").json_at("values.due")
    expect team.enter(id, shown).status() == 200
  })
}

test "edits are converted again, and the last question's going switches the field" with scenarios {
  with_server(() => {
    team = new_team()
    ids = team.fill(["3/4/21", "2021-01-01", "TBD"])
    conversion = team.convert(to_date)
    expect team.editor.get(conversion).int_at("open") == 2
    expect team.values(ids[1]) == `{"due":{"text":"2021-01-01"}}`

    added = team.add(["soon"])[0]
    _ = team.retype(ids[0], "March 4, 2021")
    _ = team.retype(ids[1], "2022-02-02")
    _ = team.editor.delete("/tables/jobs/records/{ids[2]}")
    expect team.stage(conversion) == "open"
    expect team.enter(added, "null").status() == 200
    expect team.stage(conversion) == "switched"
    expect team.values(ids[0]) == `{"due":{"date":"2021-03-04"}}`
    expect team.values(ids[1]) == `{"due":{"date":"2022-02-02"}}`
  })
}

test "a large field is read in the background" with scenarios {
  with_server(() => {
    team = new_team()
    ids = team.fill(List.filled(2 * passes.batch_size + 1, "open"))
    started = team.ask_to_convert(to_status)
    expect started.text_at("stage") == "open" and started.json_at("is_working") == "true"
    expect becomes_true(10s, () => team.stage("/conversions/{started.text_at("id")}") == "switched")
    expect team.values(ids[ids.size - 1]) == `{"due":{"choice":"Open"}}`
    expect team.enter(ids[0], `{"choice":"open"}`).text_at("error") == "bad_choice"
  })
}

test "a conversion needs an administrator, a field and a sound target" with scenarios {
  with_server(() => {
    team = new_team()
    expect team.ask_to_convert(to_date).status() == 404
    _ = team.fill(["TBD"])
    expect team.steward.post("/tables/jobs/fields/due/conversions", `{"to":{"type":"date"}}`)
        .status()
      == 403
    for target in [
      `{"type":"choice","options":["a","A"]}`,
      `{"type":"choice","options":[" "]}`,
      `{"type":"amount","places":-1}`,
    ] {
      expect team.ask_to_convert(target).status() == 400
    }

    expect team.ask_to_convert(to_date).status() == 201
    expect team.ask_to_convert(to_date).status() == 409
  })
}

test "a canceled conversion leaves the text alone, and another can start at once" with scenarios {
  with_server(() => {
    team = new_team()
    ids = team.fill(List.filled(2 * passes.batch_size + 1, "1.5"))
    canceled = team.convert(to_date)
    expect team.steward.post("{canceled}/cancel", "").status() == 403
    expect team.admin.post("{canceled}/undo", "").text_at("error") == "not_switched"
    expect team.admin.post("{canceled}/cancel", "").text_at("stage") == "canceled"
    expect team.values(ids[0]) == `{"due":{"text":"1.5"}}`

    second = team.convert(to_cents)
    expect becomes_true(10s, () => team.stage(second) == "switched")
    expect becomes_true(10s, () => team.editor.get(canceled).json_at("is_working") == "false")
    expect team.editor.get("{canceled}/records").int_at("items.size") == 0
    expect team.admin.post("{second}/cancel", "").text_at("error") == "not_open"
    expect team.editor.get("/conversions").text_at("items.1.stage") == "canceled"
  })
}

test "undoing a switch brings back the originals, and keeps the edits made since" with scenarios {
  with_server(() => {
    team = new_team()
    ids = team.fill([" $1,234.5", "2", "\t"])
    conversion = team.convert(to_cents)
    _ = team.enter(ids[1], `{"amount":"3"}`)

    // These save what the records show already.
    _ = team.enter(ids[0], `{"amount":"1234.5"}`)
    _ = team.enter(ids[2], "null")

    expect team.steward.post("{conversion}/undo", "").status() == 403
    expect team.admin.post("{conversion}/undo", "").text_at("stage") == "undone"
    expect ids.map(id => team.values(id))
      == [`{"due":{"text":" $1,234.5"}}`, `{"due":{"text":"3.00"}}`, `{"due":{"text":"\t"}}`]

    _ = team.convert(`{"type":"amount","places":1,"currency":["$"]}`)
    expect team.values(ids[1]) == `{"due":{"amount":"3.0"}}`
    expect team.editor.get("{conversion}/records/{ids[1]}").text_at("original") == "2"
  })
}

test "conversions are listed in pages, with the newest first" with scenarios {
  with_server(() => {
    team = new_team()
    _ = team.fill(["TBD"])
    var ids = List<Text>()
    for _ in 0..4 {
      id = team.ask_to_convert(to_date).text_at("id")
      expect team.admin.post("/conversions/{id}/cancel", "").status() == 200
      ids.push(id)
    }

    newest = team.editor.get("/conversions?limit=3")
    expect newest.int_at("items.size") == 3
    for at in 0..3 { expect newest.text_at("items.{at}.id") == ids[3 - at] }

    rest = team.editor.get("/conversions?limit=3&from={newest.text_at("next")}")
    expect rest.int_at("items.size") == 1 and rest.text_at("items.0.id") == ids[0]
    expect rest.json_at("next") == "null"
    for limit in [0, 501] {
      expect team.editor.get("/conversions?limit={limit}").status() == 400
    }
  })
}

const to_four_places = `{"type":"amount","places":4,"currency":["$"]}`

fn set_to(amount: Str) -> Text { `{"set":{"amount":"` + amount + `"}}` }

test "more places settle an amount that needed rounding" with scenarios {
  with_server(() => {
    team = new_team()
    ids = team.fill(["$12.50", "0.0375", "7", "TBD"])
    conversion = team.convert(to_cents)
    expect team.outcomes(conversion, ids) == ["12.50", "open", "7.00", "open"]
    expect team.editor.get("{conversion}/records/{ids[1]}").text_at("readings.0.needs") == "round"

    changed = team.change_places(conversion, 4)
    expect changed.status() == 200 and "/conversions/{changed.text_at("id")}" == conversion
    expect changed.json_at("to") == to_four_places and changed.text_at("stage") == "open"
    expect team.outcomes(conversion, ids) == ["12.5000", "0.0375", "7.0000", "open"]
    expect team.values(ids[0]) == `{"due":{"text":"$12.50"}}`

    expect team.answer(conversion, "tbd", blank).status() == 200
    expect ids.map(id => team.values(id))
      == [amount_values("12.5000"), amount_values("0.0375"), amount_values("7.0000"), `{}`]
  })
}

test "a change of places that leaves no question switches the field" with scenarios {
  with_server(() => {
    team = new_team()
    ids = team.fill(["0.0375", "5"])
    conversion = team.convert(to_cents)
    expect team.change_places(conversion, 4).text_at("stage") == "switched"
    expect ids.map(id => team.values(id)) == [amount_values("0.0375"), amount_values("5.0000")]

    add = `{"records":[` + amount_values("1.2345") + `]}`
    expect team.editor.post("/tables/jobs/records", add).status() == 201
    refused = team.editor.post("/tables/jobs/records", add.replace("45", "456"))
    expect refused.status() == 400 and refused.text_at("error") == "too_precise"

    expect team.admin.post("{conversion}/undo", "").status() == 200
    expect ids.map(id => team.values(id)) == [`{"due":{"text":"0.0375"}}`, `{"due":{"text":"5"}}`]
  })
}

test "answers outlast a change of places, and still cover later values" with scenarios {
  with_server(() => {
    team = new_team()
    ids = team.fill(["1,250", "free", "call us", "TBD"])
    conversion = team.convert(to_cents)
    expect team.answer(conversion, "N,N", by_point).status() == 200
    expect team.answer(conversion, "free", set_to("0")).status() == 200
    expect team.answer_records(conversion, [(ids[2], "call us", set_to("99.50"))]).status() == 204

    expect team.change_places(conversion, 3).status() == 200
    expect team.outcomes(conversion, ids)
      == ["1250.000 by sue", "0.000 by sue", "99.500 by sue", "open"]
    expect team.outcomes(conversion, team.add(["2,500", "FREE"]))
      == ["2500.000 by sue", "0.000 by sue"]
    expect team.editor.get(group_path(conversion, "free")).json_at("answers.0.answer")
      == set_to("0.000")
  })
}

test "a rounded amount is worked out again from its text" with scenarios {
  with_server(() => {
    team = new_team()
    ids = team.fill(["0.0375", "0.12345", "$0.0449", "TBD"])
    conversion = team.convert(to_cents)
    expect team.answer(conversion, "N.N", by_point_rounded).status() == 200
    expect team.answer_records(conversion, [(ids[2], "$0.0449", by_point_rounded)]).status() == 204
    in_cents: List<Text> = [
      "0.04 rounded by sue",
      "0.12 rounded by sue",
      "0.04 rounded by sue",
      "open",
    ]
    expect team.outcomes(conversion, ids) == in_cents

    expect team.change_places(conversion, 4).status() == 200
    expect team.outcomes(conversion, ids)
      == ["0.0375", "0.1235 rounded by sue", "0.0449 by sue", "open"]

    // Rounding this 0.045 again would give 0.05.
    expect team.change_places(conversion, 3).status() == 200
    expect team.outcomes(conversion, [ids[2]]) == ["0.045 rounded by sue"]
    expect team.change_places(conversion, 2).status() == 200
    expect team.outcomes(conversion, ids) == in_cents
  })
}

test "a group's leave to round doesn't hold for fewer places" with scenarios {
  with_server(() => {
    team = new_team()
    ids = team.fill(["19.99", "12.50", "7.00", "0.0375", "TBD"])[..4]
    conversion = team.convert(to_cents)
    expect team.answer(conversion, "N.N", by_point_rounded).status() == 200
    expect team.outcomes(conversion, ids) == ["19.99", "12.50", "7.00", "0.04 rounded by sue"]

    expect team.change_places(conversion, 0).status() == 200
    expect team.outcomes(conversion, ids) == ["open", "open", "7", "open"]
    for at in [0, 1, 3] {
      expect team.editor.get("{conversion}/records/{ids[at]}").text_at("readings.0.needs")
        == "round"
    }

    expect team.change_places(conversion, 3).status() == 200
    expect team.outcomes(conversion, ids) == ["19.990", "12.500", "7.000", "0.038 rounded by sue"]

    expect team.change_places(conversion, 0).status() == 200
    expect team.answer(conversion, "N.N", by_point_rounded).status() == 200
    expect team.outcomes(conversion, ids)
      == ["20 rounded by sue", "13 rounded by sue", "7", "0 rounded by sue"]
  })
}

test "a record's own leave to round refuses fewer places" with scenarios {
  with_server(() => {
    team = new_team()
    ids = team.fill(["19.9875", "TBD"])
    conversion = team.convert(to_cents)
    expect team.answer_records(conversion, [(ids[0], "19.9875", by_point_rounded)]).status() == 204
    before = team.editor.get(conversion).body

    refused = team.change_places(conversion, 0)
    expect refused.status() == 409 and refused.text_at("error") == "too_precise"
    expect team.editor.get(conversion).body == before
    expect team.outcomes(conversion, ids) == ["19.99 rounded by sue", "open"]

    for (places, amount) in [(3, "19.988"), (2, "19.99")] {
      expect team.change_places(conversion, places).status() == 200
      expect team.outcomes(conversion, ids) == ["{amount} rounded by sue", "open"]
    }
  })
}

test "a record's own leave to round that isn't needed allows the places that lose no digit"
    with scenarios {
  with_server(() => {
    team = new_team()
    ids = team.fill(["12.50", "TBD"])
    conversion = team.convert(to_cents)
    expect team.answer_records(conversion, [(ids[0], "12.50", by_point_rounded)]).status() == 204
    expect team.change_places(conversion, 1).status() == 200
    expect team.outcomes(conversion, ids) == ["12.5 by sue", "open"]

    refused = team.change_places(conversion, 0)
    expect refused.status() == 409 and refused.text_at("error") == "too_precise"
  })
}

test "fewer places drop only zeros, and the same number changes nothing" with scenarios {
  with_server(() => {
    team = new_team()
    ids = team.fill(["12.5", "$3", "TBD"])
    conversion = team.convert(to_four_places)
    changed = team.change_places(conversion, 2)
    expect team.outcomes(conversion, ids) == ["12.50", "3.00", "open"]

    again = team.change_places(conversion, 2)
    expect again.status() == 200 and again.body == changed.body
    expect team.outcomes(conversion, ids) == ["12.50", "3.00", "open"]

    expect team.change_places(conversion, 0).status() == 200
    expect team.outcomes(conversion, ids) == ["open", "3", "open"]
  })
}

test "fewer places are refused while an answer needs more" with scenarios {
  with_server(() => {
    team = new_team()
    ids = team.fill(["call us", "1.255", "free", "TBD"])
    conversion = team.convert(to_four_places)
    culprit = each(0..3)
    answer = if culprit == 1 { by_point } else { set_to("99.125") }
    text = ["call us", "1.255", "free"][culprit]
    if text == "free" {
      // It would still cover a later value.
      expect team.answer(conversion, text, answer).status() == 200
      _ = team.retype(ids[culprit], "0")
    } else {
      expect team.answer_records(conversion, [(ids[culprit], text, answer)]).status() == 204
    }

    before = (team.editor.get(conversion).body, team.outcomes(conversion, ids))
    refused = team.change_places(conversion, 2)
    expect refused.status() == 409 and refused.text_at("error") == "too_precise"
    expect refused.text_at("field")
      == if text == "free" { "groups/{group_id(text)}" } else { "records/{ids[culprit]}" }
    expect (team.editor.get(conversion).body, team.outcomes(conversion, ids)) == before
    expect team.change_places(conversion, 3).status() == 200

    _ = team.steward.delete("{group_path(conversion, "free")}/answers")
    _ = team.retype(ids[culprit], "7")
    expect team.change_places(conversion, 0).status() == 200
  })
}

test "a change of places never changes which decimal mark a text is read with" with scenarios {
  with_server(() => {
    team = new_team()
    ids = team.fill(["1,250", "1,255", "TBD"])
    conversion = team.convert(to_cents)
    expect team.answer(conversion, "N,N", by_comma).int_at("open") == 1
    expect team.answer(conversion, "N,N", by_point).int_at("open") == 0

    // The first answer has room for 1.255 now.
    expect team.change_places(conversion, 3).status() == 200
    later = team.add(["2,500", "2,505"])
    expect team.outcomes(conversion, ids[..2] + later)
      == ["1.250 by sue", "1255.000 by sue", "2.500 by sue", "2505.000 by sue"]

    // Only the second has room for 1,250 now.
    expect team.change_places(conversion, 1).status() == 200
    expect team.outcomes(conversion, ids[..2]) == ["open", "1255.0 by sue"]
    expect team.answer(conversion, "N,N", by_point_rounded.replace("point", "comma")).status()
      == 200
    expect team.outcomes(conversion, ids[..2]) == ["1.3 rounded by sue", "1255.0 by sue"]

    // A steward may still choose the other mark for a text that has become a question.
    _ = team.steward.delete("{group_path(conversion, "N,N")}/answers")
    expect team.answer(conversion, "N,N", by_comma).int_at("answered") == 1
    expect team.change_places(conversion, 0).int_at("answered") == 0
    expect team.answer(conversion, "N,N", by_point).int_at("open") == 0
    expect team.change_places(conversion, 1).status() == 200
    expect team.outcomes(conversion, [later[0]]) == ["2500.0 by sue"]
  })
}

test "a change of places needs an administrator, a sound number and open amounts" with scenarios {
  with_server(() => {
    team = new_team()
    ids = team.fill(["TBD"])
    dates = team.convert(to_date)
    refused = team.change_places(dates, 2)
    expect refused.status() == 409 and refused.text_at("error") == "wrong_type"
    _ = team.admin.post("{dates}/cancel", "")
    choices = team.convert(to_status)
    expect team.change_places(choices, 2).text_at("error") == "wrong_type"
    _ = team.admin.post("{choices}/cancel", "")
    expect team.change_places("/conversions/unknown", 2).status() == 404

    conversion = team.convert(to_cents)
    for member in [team.steward, team.editor] {
      expect member.post("{conversion}/places", `{"places":4}`).status() == 403
    }

    for number in ["31", "-1", "2.5", `"4"`, "null"] {
      expect team.admin.post("{conversion}/places", `{"places":` + number + `}`).status() == 400
    }

    expect team.admin.post("{conversion}/places", `{}`).status() == 400
    expect team.editor.get(conversion).json_at("to") == to_cents

    _ = team.retype(ids[0], "5")
    expect team.stage(conversion) == "switched"
    team.expect_not_open(conversion)
    _ = team.admin.post("{conversion}/undo", "")
    team.expect_not_open(conversion)
    team.expect_not_open(dates)
  })
}

fn Team.expect_not_open(self, conversion: Str) {
  for places in [2, 4] {
    refused = @change_places(conversion, places)
    expect refused.status() == 409 and refused.text_at("error") == "not_open"
  }
}
