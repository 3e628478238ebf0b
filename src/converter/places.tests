// Examples of changing the places. places_model.tests has generated ones.
import server/scenarios
import /src/answer { Answer, Instruction }
import /src/changes { conversion_to, finish_work, new_state, now, small_batch }
import /src/scenes {
  Team, amount_values, blank, by_comma, by_point, by_point_rounded, group_path, new_team, to_cents,
  to_date, to_status, with_server,
}
import /src/shape { group_id }
import ./answers { RecordAnswer, answer_group, answer_records }
import ./cells { set_entry }

const to_four_places = `{"type":"amount","places":4,"currency":["$"]}`

fn set_to(amount: Str) -> Text { `{"set":{"amount":"` + amount + `"}}` }

test "more places settle an amount that needed rounding" with scenarios {
  with_server(() => {
    team = new_team()
    ids = team.fill(["$12.50", "0.0375", "7", "TBD"])
    conversion = team.convert(to_cents)
    expect team.outcomes(conversion, ids) == ["12.50", "open", "7.00", "open"]
    expect team.editor.get("{conversion}/records/{ids[1]}").text_at("readings.0.needs") == "round"

    changed = team.change_places(conversion, 4)
    expect changed.status() == 200 and "/conversions/{changed.text_at("id")}" == conversion
    expect changed.json_at("to") == to_four_places and changed.text_at("stage") == "open"
    expect team.outcomes(conversion, ids) == ["12.5000", "0.0375", "7.0000", "open"]
    expect team.values(ids[0]) == `{"due":{"text":"$12.50"}}`

    expect team.answer(conversion, "tbd", blank).status() == 200
    expect ids.map(id => team.values(id))
      == [amount_values("12.5000"), amount_values("0.0375"), amount_values("7.0000"), `{}`]
  })
}

test "a change of places that leaves no question switches the field" with scenarios {
  with_server(() => {
    team = new_team()
    ids = team.fill(["0.0375", "5"])
    conversion = team.convert(to_cents)
    expect team.change_places(conversion, 4).text_at("stage") == "switched"
    expect ids.map(id => team.values(id)) == [amount_values("0.0375"), amount_values("5.0000")]

    add = `{"records":[` + amount_values("1.2345") + `]}`
    expect team.editor.post("/tables/jobs/records", add).status() == 201
    refused = team.editor.post("/tables/jobs/records", add.replace("45", "456"))
    expect refused.status() == 400 and refused.text_at("error") == "too_precise"

    expect team.admin.post("{conversion}/undo", "").status() == 200
    expect ids.map(id => team.values(id)) == [`{"due":{"text":"0.0375"}}`, `{"due":{"text":"5"}}`]
  })
}

test "answers outlast a change of places, and still cover later values" with scenarios {
  with_server(() => {
    team = new_team()
    ids = team.fill(["1,250", "free", "call us", "TBD"])
    conversion = team.convert(to_cents)
    expect team.answer(conversion, "N,N", by_point).status() == 200
    expect team.answer(conversion, "free", set_to("0")).status() == 200
    expect team.answer_records(conversion, [(ids[2], "call us", set_to("99.50"))]).status() == 204

    expect team.change_places(conversion, 3).status() == 200
    expect team.outcomes(conversion, ids)
      == ["1250.000 by sue", "0.000 by sue", "99.500 by sue", "open"]
    expect team.outcomes(conversion, team.add(["2,500", "FREE"]))
      == ["2500.000 by sue", "0.000 by sue"]
    expect team.editor.get(group_path(conversion, "free")).json_at("answers.0.answer")
      == set_to("0.000")
  })
}

test "a rounded amount is worked out again from its text" with scenarios {
  with_server(() => {
    team = new_team()
    ids = team.fill(["0.0375", "0.12345", "$0.0449", "TBD"])
    conversion = team.convert(to_cents)
    expect team.answer(conversion, "N.N", by_point_rounded).status() == 200
    expect team.answer_records(conversion, [(ids[2], "$0.0449", by_point_rounded)]).status() == 204
    in_cents: List<Text> = [
      "0.04 rounded by sue",
      "0.12 rounded by sue",
      "0.04 rounded by sue",
      "open",
    ]
    expect team.outcomes(conversion, ids) == in_cents

    expect team.change_places(conversion, 4).status() == 200
    expect team.outcomes(conversion, ids)
      == ["0.0375", "0.1235 rounded by sue", "0.0449 by sue", "open"]

    // Rounding this 0.045 again would give 0.05.
    expect team.change_places(conversion, 3).status() == 200
    expect team.outcomes(conversion, [ids[2]]) == ["0.045 rounded by sue"]
    expect team.change_places(conversion, 2).status() == 200
    expect team.outcomes(conversion, ids) == in_cents
  })
}

test "a group's leave to round doesn't hold for fewer places" with scenarios {
  with_server(() => {
    team = new_team()
    ids = team.fill(["19.99", "12.50", "7.00", "0.0375", "TBD"])[..4]
    conversion = team.convert(to_cents)
    expect team.answer(conversion, "N.N", by_point_rounded).status() == 200
    expect team.outcomes(conversion, ids) == ["19.99", "12.50", "7.00", "0.04 rounded by sue"]

    expect team.change_places(conversion, 0).status() == 200
    expect team.outcomes(conversion, ids) == ["open", "open", "7", "open"]
    for at in [0, 1, 3] {
      expect team.editor.get("{conversion}/records/{ids[at]}").text_at("readings.0.needs")
        == "round"
    }

    expect team.change_places(conversion, 3).status() == 200
    expect team.outcomes(conversion, ids) == ["19.990", "12.500", "7.000", "0.038 rounded by sue"]

    expect team.change_places(conversion, 0).status() == 200
    expect team.answer(conversion, "N.N", by_point_rounded).status() == 200
    expect team.outcomes(conversion, ids)
      == ["20 rounded by sue", "13 rounded by sue", "7", "0 rounded by sue"]
  })
}

test "a record's own leave to round refuses fewer places" with scenarios {
  with_server(() => {
    team = new_team()
    ids = team.fill(["19.9875", "TBD"])
    conversion = team.convert(to_cents)
    expect team.answer_records(conversion, [(ids[0], "19.9875", by_point_rounded)]).status() == 204
    before = team.editor.get(conversion).body

    refused = team.change_places(conversion, 0)
    expect refused.status() == 409 and refused.text_at("error") == "too_precise"
    expect team.editor.get(conversion).body == before
    expect team.outcomes(conversion, ids) == ["19.99 rounded by sue", "open"]

    for (places, amount) in [(3, "19.988"), (2, "19.99")] {
      expect team.change_places(conversion, places).status() == 200
      expect team.outcomes(conversion, ids) == ["{amount} rounded by sue", "open"]
    }
  })
}

test "a record's own leave to round that isn't needed allows the places that lose no digit"
    with scenarios {
  with_server(() => {
    team = new_team()
    ids = team.fill(["12.50", "TBD"])
    conversion = team.convert(to_cents)
    expect team.answer_records(conversion, [(ids[0], "12.50", by_point_rounded)]).status() == 204
    expect team.change_places(conversion, 1).status() == 200
    expect team.outcomes(conversion, ids) == ["12.5 by sue", "open"]

    refused = team.change_places(conversion, 0)
    expect refused.status() == 409 and refused.text_at("error") == "too_precise"
  })
}

test "fewer places drop only zeros, and the same number changes nothing" with scenarios {
  with_server(() => {
    team = new_team()
    ids = team.fill(["12.5", "$3", "TBD"])
    conversion = team.convert(to_four_places)
    changed = team.change_places(conversion, 2)
    expect team.outcomes(conversion, ids) == ["12.50", "3.00", "open"]

    again = team.change_places(conversion, 2)
    expect again.status() == 200 and again.body == changed.body
    expect team.outcomes(conversion, ids) == ["12.50", "3.00", "open"]

    expect team.change_places(conversion, 0).status() == 200
    expect team.outcomes(conversion, ids) == ["open", "3", "open"]
  })
}

test "fewer places are refused while an answer needs more" with scenarios {
  with_server(() => {
    team = new_team()
    ids = team.fill(["call us", "1.255", "free", "TBD"])
    conversion = team.convert(to_four_places)
    culprit = each(0..3)
    answer = if culprit == 1 { by_point } else { set_to("99.125") }
    text = ["call us", "1.255", "free"][culprit]
    if text == "free" {
      // It would still cover a later value.
      expect team.answer(conversion, text, answer).status() == 200
      _ = team.retype(ids[culprit], "0")
    } else {
      expect team.answer_records(conversion, [(ids[culprit], text, answer)]).status() == 204
    }

    before = (team.editor.get(conversion).body, team.outcomes(conversion, ids))
    refused = team.change_places(conversion, 2)
    expect refused.status() == 409 and refused.text_at("error") == "too_precise"
    expect refused.text_at("field")
      == if text == "free" { "groups/{group_id(text)}" } else { "records/{ids[culprit]}" }
    expect (team.editor.get(conversion).body, team.outcomes(conversion, ids)) == before
    expect team.change_places(conversion, 3).status() == 200

    _ = team.steward.delete("{group_path(conversion, "free")}/answers")
    _ = team.retype(ids[culprit], "7")
    expect team.change_places(conversion, 0).status() == 200
  })
}

test "a change of places never changes which decimal mark a text is read with" with scenarios {
  with_server(() => {
    team = new_team()
    ids = team.fill(["1,250", "1,255", "TBD"])
    conversion = team.convert(to_cents)
    expect team.answer(conversion, "N,N", by_comma).int_at("open") == 1
    expect team.answer(conversion, "N,N", by_point).int_at("open") == 0

    // The first answer has room for 1.255 now.
    expect team.change_places(conversion, 3).status() == 200
    later = team.add(["2,500", "2,505"])
    expect team.outcomes(conversion, ids[..2] + later)
      == ["1.250 by sue", "1255.000 by sue", "2.500 by sue", "2505.000 by sue"]

    // Only the second has room for 1,250 now.
    expect team.change_places(conversion, 1).status() == 200
    expect team.outcomes(conversion, ids[..2]) == ["open", "1255.0 by sue"]
    expect team.answer(conversion, "N,N", by_point_rounded.replace("point", "comma")).status()
      == 200
    expect team.outcomes(conversion, ids[..2]) == ["1.3 rounded by sue", "1255.0 by sue"]

    // A steward may still choose the other mark for a text that has become a question.
    _ = team.steward.delete("{group_path(conversion, "N,N")}/answers")
    expect team.answer(conversion, "N,N", by_comma).int_at("answered") == 1
    expect team.change_places(conversion, 0).int_at("answered") == 0
    expect team.answer(conversion, "N,N", by_point).int_at("open") == 0
    expect team.change_places(conversion, 1).status() == 200
    expect team.outcomes(conversion, [later[0]]) == ["2500.0 by sue"]
  })
}

test "a change of places needs an administrator, a sound number and open amounts" with scenarios {
  with_server(() => {
    team = new_team()
    ids = team.fill(["TBD"])
    dates = team.convert(to_date)
    refused = team.change_places(dates, 2)
    expect refused.status() == 409 and refused.text_at("error") == "wrong_type"
    _ = team.admin.post("{dates}/cancel", "")
    choices = team.convert(to_status)
    expect team.change_places(choices, 2).text_at("error") == "wrong_type"
    _ = team.admin.post("{choices}/cancel", "")
    expect team.change_places("/conversions/unknown", 2).status() == 404

    conversion = team.convert(to_cents)
    for member in [team.steward, team.editor] {
      expect member.post("{conversion}/places", `{"places":4}`).status() == 403
    }

    for number in ["31", "-1", "2.5", `"4"`, "null"] {
      expect team.admin.post("{conversion}/places", `{"places":` + number + `}`).status() == 400
    }

    expect team.admin.post("{conversion}/places", `{}`).status() == 400
    expect team.editor.get(conversion).json_at("to") == to_cents

    _ = team.retype(ids[0], "5")
    expect team.stage(conversion) == "switched"
    team.expect_not_open(conversion)
    _ = team.admin.post("{conversion}/undo", "")
    team.expect_not_open(conversion)
    team.expect_not_open(dates)
  })
}

fn Team.expect_not_open(self, conversion: Str) {
  for places in [2, 4] {
    refused = @change_places(conversion, places)
    expect refused.status() == 409 and refused.text_at("error") == "not_open"
  }
}

test "an answer isn't judged by a draft that's still for the earlier places" {
  var state = new_state()
  for at, text in ["TBD", "1,250", "1,255", "1.255"] {
    set_entry(edit state, "jobs", "due", "{at}", :text(text), now)
  }

  (id, group) = ("c", group_id("N,N"))
  converter.start(edit state, id, conversion_to(:amount(AmountType { places: 2 })))
  finish_work(edit state)
  point: Answer = :read(Instruction { reading: :decimal_point })
  comma: Answer = :read(Instruction { reading: :decimal_comma })
  answer_group(edit state, id, group, comma, "root", now)
  finish_work(edit state)

  // 1,255 still looks open, though the group's first answer fits it now.
  change_places(edit state, id, 3, now, small_batch)
  expect state.count_in_group(id, group, :open) == 1
  expect answer_group(edit state, id, group, point, "root", now) fails error.Error {
    status: 409,
    ..,
  }

  finish_work(edit state)
  expect state.count_in_group(id, group, :open) == 0

  // 1.255 still looks as if it fits, and then as if it doesn't.
  own = [RecordAnswer { record: "3", text: "1.255", answer: point }]
  change_places(edit state, id, 2, now, small_batch)
  expect answer_records(edit state, id, own, "root", now) fails error.Error { status: 409, .. }
  finish_work(edit state)
  change_places(edit state, id, 3, now, small_batch)
  answer_records(edit state, id, own, "root", now)
}
