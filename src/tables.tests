import server/scenarios { anonymous, kill, start }
import ./scenes { log_in, new_team, with_server }

test "a table's name is checked, and can be used once" with scenarios {
  with_server(() => {
    admin = log_in("root")
    expect anonymous().post("/tables", `{"name":"jobs"}`).status() == 401
    expect admin.post("/tables", `{"name":"Odd jobs"}`).status() == 400
    expect admin.post("/tables", `{"name":"jobs"}`).status() == 201

    kill()
    start([])
    expect admin.post("/tables", `{"name":"jobs"}`).text_at("error") == "taken"
  })
}

test "an administrator adds up to 100 fields" with scenarios {
  with_server(() => {
    team = new_team()
    _ = team.fill(["a"])
    expect team.steward.post("/tables/jobs/fields", `{"name":"cost"}`).status() == 403
    expect team.admin.post("/tables/jobs/fields", `{"name":"due"}`).text_at("error") == "taken"
    expect team.admin.post("/tables/none/fields", `{"name":"due"}`).status() == 404
    for number in 2..=101 {
      reply =
        team.admin.post("/tables/jobs/fields", json.object().put("name", "f{number}").finish())
      expect reply.status() == if number <= 100 { 201 } else { 409 }
    }

    expect team.editor.get("/tables/jobs").int_at("fields.size") == 100
    expect team.editor.get("/tables").int_at("items.0.records") == 1
  })
}
