import server/scenarios { anonymous }
import ./scenes { new_team, with_server }

test "only an administrator adds members" with scenarios {
  with_server(() => {
    team = new_team()
    expect scenes.add_member(team.steward, "eve", "editor").status() == 403
    expect scenes.add_member(team.admin, "sue", "editor").status() == 409
    expect scenes.add_member(team.admin, "eve", "queen").status() == 400
    expect team.editor.get("/members").text_at("members.1.role") == "steward"
  })
}

test "a disabled member is shut out" with scenarios {
  with_server(() => {
    team = new_team()
    sue = team.admin.get("/members").text_at("members.1.id")
    expect team.editor.delete("/members/{sue}").status() == 403
    expect team.admin.delete("/members/{sue}").status() == 204
    expect team.steward.get("/members").status() == 401
    expect anonymous().post("/login", "name=sue&password=sue+password", :form).status() == 403
  })
}

test "a member replaces the password that they were given" with scenarios {
  with_server(() => {
    team = new_team()
    change = `{"old_password":"ed password","new_password":"known only to me"}`
    expect team.editor.post("/password", change).status() == 200
    expect anonymous().post("/login", "name=ed&password=ed+password", :form).status() == 401
    expect anonymous().post("/login", "name=ed&password=known+only+to+me", :form).status() == 200
  })
}
