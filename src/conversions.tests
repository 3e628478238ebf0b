import server/scenarios { becomes_true }
import ./converter/passes
import ./scenes { new_team, to_cents, to_date, to_status, with_server }

test "a field with no questions switches at once, and then takes only its new type" with scenarios {
  with_server(() => {
    team = new_team()
    ids = team.fill(["$1,234.5", " "])
    expect team.enter(ids[0], `{"amount":"1"}`).text_at("error") == "wrong_type"
    expect team.stage(team.convert(to_cents)) == "switched"
    expect team.editor.get("/tables/jobs").text_at("fields.0.type") == "amount"
    expect ids.map(id => team.values(id)) == [`{"due":{"amount":"1234.50"}}`, `{}`]

    late = team.retype(ids[0], "1.25")
    expect late.text_at("error") == "wrong_type" and late.text_at("field") == "due"
    expect team.enter(ids[0], `{"amount":"1,25"}`).text_at("error") == "bad_amount"
    expect team.enter(ids[0], `{"amount":"1.255"}`).text_at("error") == "too_precise"
    expect team.enter(ids[1], `{"amount":"-7"}`).json_at("values") == `{"due":{"amount":"-7.00"}}`
    expect team.ask_to_convert(to_date).text_at("error") == "not_text"
  })
}

test "the longest amount can be sent back as it's shown" with scenarios {
  with_server(() => {
    team = new_team()
    id = team.fill(["9".repeat(10_000)])[0]
    expect team.stage(team.convert(to_cents)) == "switched"
    shown = team.editor.get("/tables/jobs/records/{id}").json_at("values.due")
    expect team.enter(id, shown).status() == 200
  })
}

test "edits are converted again, and the last question's going switches the field" with scenarios {
  with_server(() => {
    team = new_team()
    ids = team.fill(["3/4/21", "2021-01-01", "TBD"])
    conversion = team.convert(to_date)
    expect team.editor.get(conversion).int_at("open") == 2
    expect team.values(ids[1]) == `{"due":{"text":"2021-01-01"}}`

    added = team.add(["soon"])[0]
    _ = team.retype(ids[0], "March 4, 2021")
    _ = team.retype(ids[1], "2022-02-02")
    _ = team.editor.delete("/tables/jobs/records/{ids[2]}")
    expect team.stage(conversion) == "open"
    expect team.enter(added, "null").status() == 200
    expect team.stage(conversion) == "switched"
    expect team.values(ids[0]) == `{"due":{"date":"2021-03-04"}}`
    expect team.values(ids[1]) == `{"due":{"date":"2022-02-02"}}`
  })
}

test "a large field is read in the background" with scenarios {
  with_server(() => {
    team = new_team()
    ids = team.fill(List.filled(2 * passes.batch_size + 1, "open"))
    started = team.ask_to_convert(to_status)
    expect started.text_at("stage") == "open" and started.json_at("is_working") == "true"
    expect becomes_true(10s, () => team.stage("/conversions/{started.text_at("id")}") == "switched")
    expect team.values(ids[ids.size - 1]) == `{"due":{"choice":"Open"}}`
    expect team.enter(ids[0], `{"choice":"open"}`).text_at("error") == "bad_choice"
  })
}

test "a conversion needs an administrator, a field and a sound target" with scenarios {
  with_server(() => {
    team = new_team()
    expect team.ask_to_convert(to_date).status() == 404
    _ = team.fill(["TBD"])
    expect team.steward.post("/tables/jobs/fields/due/conversions", `{"to":{"type":"date"}}`)
        .status()
      == 403
    for target in [
      `{"type":"choice","options":["a","A"]}`,
      `{"type":"choice","options":[" "]}`,
      `{"type":"amount","places":-1}`,
    ] {
      expect team.ask_to_convert(target).status() == 400
    }

    expect team.ask_to_convert(to_date).status() == 201
    expect team.ask_to_convert(to_date).status() == 409
  })
}

test "a canceled conversion leaves the text alone, and another can start at once" with scenarios {
  with_server(() => {
    team = new_team()
    ids = team.fill(List.filled(2 * passes.batch_size + 1, "1.5"))
    canceled = team.convert(to_date)
    expect team.steward.post("{canceled}/cancel", "").status() == 403
    expect team.admin.post("{canceled}/undo", "").text_at("error") == "not_switched"
    expect team.admin.post("{canceled}/cancel", "").text_at("stage") == "canceled"
    expect team.values(ids[0]) == `{"due":{"text":"1.5"}}`

    second = team.convert(to_cents)
    expect becomes_true(10s, () => team.stage(second) == "switched")
    expect becomes_true(10s, () => team.editor.get(canceled).json_at("is_working") == "false")
    expect team.editor.get("{canceled}/records").int_at("items.size") == 0
    expect team.admin.post("{second}/cancel", "").text_at("error") == "not_open"
    expect team.editor.get("/conversions").text_at("items.1.stage") == "canceled"
  })
}

test "undoing a switch brings back the originals, and keeps the edits made since" with scenarios {
  with_server(() => {
    team = new_team()
    ids = team.fill([" $1,234.5", "2", "\t"])
    conversion = team.convert(to_cents)
    _ = team.enter(ids[1], `{"amount":"3"}`)

    // These save what the records show already.
    _ = team.enter(ids[0], `{"amount":"1234.5"}`)
    _ = team.enter(ids[2], "null")

    expect team.steward.post("{conversion}/undo", "").status() == 403
    expect team.admin.post("{conversion}/undo", "").text_at("stage") == "undone"
    expect ids.map(id => team.values(id))
      == [`{"due":{"text":" $1,234.5"}}`, `{"due":{"text":"3.00"}}`, `{"due":{"text":"\t"}}`]

    _ = team.convert(`{"type":"amount","places":1,"currency":["$"]}`)
    expect team.values(ids[1]) == `{"due":{"amount":"3.0"}}`
    expect team.editor.get("{conversion}/records/{ids[1]}").text_at("original") == "2"
  })
}

test "conversions are listed in pages, with the newest first" with scenarios {
  with_server(() => {
    team = new_team()
    _ = team.fill(["TBD"])
    var ids = List<Text>()
    for _ in 0..4 {
      id = team.ask_to_convert(to_date).text_at("id")
      expect team.admin.post("/conversions/{id}/cancel", "").status() == 200
      ids.push(id)
    }

    newest = team.editor.get("/conversions?limit=3")
    expect newest.int_at("items.size") == 3
    for at in 0..3 { expect newest.text_at("items.{at}.id") == ids[3 - at] }

    rest = team.editor.get("/conversions?limit=3&from={newest.text_at("next")}")
    expect rest.int_at("items.size") == 1 and rest.text_at("items.0.id") == ids[0]
    expect rest.json_at("next") == "null"
    for limit in [0, 501] {
      expect team.editor.get("/conversions?limit={limit}").status() == 400
    }
  })
}
