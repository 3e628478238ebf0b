import server/scenarios { power_loss, start }
import ./scenes { new_team, to_date, with_server }

test "each record shows its readings, and can be found by status and group" with scenarios {
  with_server(() => {
    team = new_team()
    ids = team.fill(["3/4/2021", "25/12/2021", "March 4"])
    records = "{team.convert(to_date)}/records"
    swappable = team.editor.get("{records}/{ids[0]}")
    expect swappable.text_at("status") == "open" and not swappable.contains("answered_by")
    expect swappable.json_at("readings.1")
      == `{"reading":"day_first","value":{"date":"2021-04-03"}}`
    expect team.editor.get("{records}/{ids[2]}").text_at("readings.0.needs") == "year"

    group = swappable.text_at("group")
    for (query, count) in [
      ("", 3),
      ("status=open", 2),
      ("group={group}", 2),
      ("group={group}&status=automatic", 1),
    ] {
      expect team.editor.get("{records}?{query}").int_at("items.size") == count
    }

    expect team.editor.get("/conversions/none/records").status() == 404
  })
}

test "originals outlast the switch, later edits, their records and a power loss" with scenarios {
  with_server(() => {
    team = new_team()
    texts = ["\u{a0}MARCH\t4,  2021\r\n", "", " 2021-03-04\u{2028}"]
    ids = team.fill(texts)
    conversion = team.convert(to_date)
    expect team.enter(ids[0], `{"date":"2030-01-01"}`).status() == 200
    expect team.editor.delete("/tables/jobs/records/{ids[2]}").status() == 204

    power_loss()
    start([])
    for at, id in ids {
      expect team.editor.get("{conversion}/records/{id}").text_at("original") == texts[at]
    }
  })
}
