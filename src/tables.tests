import server/scenarios { anonymous, kill, start }
import ./scenes { log_in, with_server }

test "a table's name is checked, and can be used once" with scenarios {
  with_server(() => {
    admin = log_in("root")
    expect anonymous().post("/tables", `{"name":"jobs"}`).status() == 401
    expect admin.post("/tables", `{"name":"Odd jobs"}`).status() == 400
    expect admin.post("/tables", `{"name":"jobs"}`).status() == 201

    kill()
    start([])
    expect admin.post("/tables", `{"name":"jobs"}`).text_at("error") == "taken"
  })
}
