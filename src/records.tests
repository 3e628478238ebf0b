import server/scenarios
import ./scenes { new_team, with_server }

test "a record is added, edited, emptied and deleted" with scenarios {
  with_server(() => {
    team = new_team()
    id = team.fill([" 3/4/21\r\n"])[0]
    path = "/tables/jobs/records/{id}"
    expect team.values(id) == `{"due":{"text":" 3/4/21\r\n"}}`
    expect team.retype(id, "TBD").json_at("values") == `{"due":{"text":"TBD"}}`
    expect team.editor.patch(path, `{"values":{"due":null}}`).json_at("values") == `{}`
    expect team.editor.delete(path).status() == 204
    expect team.editor.get(path).status() == 404
    expect team.retype(id, "again").status() == 404
  })
}

test "records are listed in pages" with scenarios {
  with_server(() => {
    team = new_team()
    ids = team.fill(["a", "b", "c"])
    first = team.editor.get("/tables/jobs/records?limit=2")
    second = team.editor.get("/tables/jobs/records?limit=2&from={first.text_at("next")}")
    expect [first.text_at("items.0.id"), first.text_at("items.1.id"), second.text_at("items.0.id")]
      == ids
    expect second.json_at("next") == "null"
  })
}

test "an import with a bad record, or too many, adds nothing" with scenarios {
  with_server(() => {
    team = new_team()
    id = team.fill(["a"])[0]
    bad = `{"records":[{"due":{"text":"b"}},{"cost":{"text":"c"}}]}`
    expect team.editor.post("/tables/jobs/records", bad).text_at("field") == "cost"
    many = `{"records":[{}` + `,{}`.repeat(1_000) + `]}`
    expect team.editor.post("/tables/jobs/records", many).status() == 413
    expect team.retype(id, "x".repeat(10_001)).status() == 400
    expect team.editor.get("/tables/jobs").int_at("records") == 1
  })
}
