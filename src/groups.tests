import server/scenarios
import ./scenes { group_path, new_team, to_cents, to_date, to_status, with_server }

test "values are grouped by shape, and the clear ones guide the proposal" with scenarios {
  with_server(() => {
    team = new_team()
    ids = team.fill([
      "25/12/2021", "3/4/2021", "3/4/21", "March 4", "TBD", "tbd ", "ask Bo", "2021-03-04",
    ])
    conversion = team.convert(to_date)
    expect team.editor.get("{conversion}/groups").int_at("items.size") == 6
    expect team.editor.get("{conversion}/groups?status=open").int_at("items.size") == 5

    slashes = team.editor.get(group_path(conversion, "N/N/NNNN"))
    expect slashes.int_at("open") == 1 and slashes.int_at("automatic") == 1
    expect slashes.json_at("examples") == `["3/4/2021","25/12/2021"]`
    expect slashes.json_at("readings.1") == `{"reading":"day_first","fits":2,"open":1,"needs":[]}`
    expect slashes.text_at("proposal.read.reading") == "day_first"

    expect team.editor.get(group_path(conversion, "N/N/N")).int_at("proposal.read.years_from")
      == 1950
    expect team.editor.get(group_path(conversion, "MONTH N")).json_at("readings.0.needs")
      == `["year"]`
    expect team.editor.get(group_path(conversion, "tbd")).text_at("proposal") == "blank"
    expect not team.editor.get(group_path(conversion, "ask bo")).contains("proposal")

    _ = team.retype(ids[6], "TBD")
    expect team.editor.get("{conversion}/groups").int_at("items.size") == 5
  })
}

test "rounding is never proposed" with scenarios {
  with_server(() => {
    team = new_team()
    _ = team.fill(["1.255", "1.5"])
    group = team.editor.get(group_path(team.convert(to_cents), "N.N"))
    expect group.json_at("proposal") == `{"read":{"reading":"decimal_point","round":false}}`
    expect group.json_at("readings.0.needs") == `["round"]`
  })
}

test "a misspelled option gets the likeliest one proposed" with scenarios {
  with_server(() => {
    team = new_team()
    _ = team.fill(["clsoed"])
    group = team.editor.get(group_path(team.convert(to_status), "clsoed"))
    expect group.int_at("open") == 1 and group.json_at("proposal") == `{"set":{"choice":"Closed"}}`
  })
}
