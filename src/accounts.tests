import tasks
import server/scenarios { TestClient, anonymous, kill, start, wait }
import ./scenes { Team, blank, day_first, new_team, to_date, with_server }

// A member who has logged in.
data Person { name: Text, id: Text, client: TestClient }

fn try_login(name: Str) -> scenarios.Reply {
  anonymous().post("/login", "name={name}&password={name}+password", :form)
}

fn Person.new(name: Str) -> Person {
  login = try_login(name)
  Person { name, id: login.text_at("id"), client: scenarios.as_user(name).with_login(login) }
}

fn Person.add(self, name: Str, role: Role) -> Person {
  expect scenes.add_member(@client, name, role.name).status() == 201
  Person(name)
}

fn Person.disable(self, other: Person) -> scenarios.Reply { @client.delete("/members/{other.id}") }

fn Person.expect_shut_out(self) {
  expect @client.get("/members").status() == 401
  login = try_login(@name)
  expect login.status() == 403 and login.text_at("error") == "shut_out"
}

test "only an administrator adds members" with scenarios {
  with_server(() => {
    team = new_team()
    expect scenes.add_member(team.steward, "eve", "editor").status() == 403
    expect scenes.add_member(team.admin, "sue", "editor").status() == 409
    expect scenes.add_member(team.admin, "eve", "queen").status() == 400
    expect team.editor.get("/members").text_at("members.1.role") == "steward"
  })
}

test "a disabled member is shut out" with scenarios {
  with_server(() => {
    team = new_team()
    sue = team.admin.get("/members").text_at("members.1.id")
    expect team.editor.delete("/members/{sue}").status() == 403
    expect team.admin.delete("/members/{sue}").status() == 204
    expect team.steward.get("/members").status() == 401
    expect anonymous().post("/login", "name=sue&password=sue+password", :form).status() == 403
  })
}

test "an administrator shuts out another for good, but not themselves" with scenarios {
  with_server(() => {
    root = Person("root")
    second = root.add("second", :admin)
    expect root.disable(second).status() == 204
    second.expect_shut_out()

    kill()
    start([])
    second.expect_shut_out()
    expect root.client.get("/members").json_at("members.1.is_disabled") == "true"

    refused = root.disable(root)
    expect refused.status() == 403 and refused.text_at("error") == "outranked"
    expect root.client.delete("/members/{root.id.upper_ascii()}").status() == 404
  })
}

test "a disabled administrator's conversion carries on, and their answers stand" with scenarios {
  with_server(() => {
    team = new_team()
    ids = team.fill(["3/4/2021", "TBD"])
    root = Person("root")
    second = root.add("second", :admin)
    leaving = Team { ..team, admin: second.client, steward: second.client }
    conversion = leaving.convert(to_date)
    expect leaving.answer(conversion, "N/N/NNNN", day_first).status() == 200
    expect root.disable(second).status() == 204

    added = team.add(["5/6/2021"])
    draft = team.editor.get("{conversion}/records/{added[0]}")
    expect draft.text_at("value.date") == "2021-06-05" and draft.text_at("answered_by") == second.id
    expect team.answer(conversion, "tbd", blank).status() == 200
    expect team.stage(conversion) == "switched"
    expect (ids + added).map(id => team.values(id))
      == [`{"due":{"date":"2021-04-03"}}`, `{}`, `{"due":{"date":"2021-06-05"}}`]
  })
}

test "when the only two administrators disable each other at once, one is left" with scenarios {
  with_server(() => {
    team = new_team()
    _ = team.fill(["TBD"])
    root = Person("root")
    admins = [root, root.add("second", :admin)]
    statuses = simulate(
      only: [],
      () => tasks.map_index(2, at => admins[at].disable(admins[1 - at]).status()),
    )
    expect statuses.sorted() == [204, 401]

    winner = if statuses[0] == 204 { 0 } else { 1 }
    admins[1 - winner].expect_shut_out()
    left = Team { ..team, admin: scenes.log_in(admins[winner].name) }
    expect left.ask_to_convert(to_date).status() == 201
  })
}

table Seat | role: Role {
  root     | :admin
  second   | :admin
  third    | :admin
  sue      | :steward
  ed       | :editor
}

// In the order of the seats.
fn seat_everyone() -> List<Person> {
  root = Person("root")
  [root] + Seat.all[1..].map(seat => root.add(seat.name, seat.role))
}

// Just these are shut out and listed as disabled, and an administrator is left.
fn expect_disabled(people: [Person], disabled: [Seat]) {
  expect Seat.all.any(seat => seat.role == :admin and not disabled.has(seat))
  for seat in Seat.all {
    person = people[Int(seat)]
    if disabled.has(seat) {
      person.expect_shut_out()
    } else {
      listed = json.decode<MemberList>(person.client.get("/members").body).members
      expect listed.map(member => member.is_disabled) == Seat.all.map(other => disabled.has(other))
    }
  }
}

data Attempt { by: Seat, on: Seat }
type Attempts = List<Attempt> where it.size <= 8

fn Attempt.status(self, people: [Person]) -> Int {
  people[Int(@by)].disable(people[Int(@on)]).status()
}

test "an administrator may disable any other member, and nobody else may" (attempts: Attempts)
    with scenarios {
  with_server(() => {
    people = seat_everyone()
    var disabled = List<Seat>()
    for attempt in attempts {
      status = attempt.status(people)
      if disabled.has(attempt.by) {
        expect status == 401
      } else if attempt.by.role != :admin or attempt.by == attempt.on {
        expect status == 403
      } else {
        expect status == 204
        disabled.push(attempt.on)
      }
    }

    expect_disabled(people, disabled)
  })
}

test "when three administrators all disable each other at once, one is left" with scenarios {
  with_server(() => {
    people = seat_everyone()
    admins = Seat.all.filter(seat => seat.role == :admin)
    attempts = admins.flat_map(by => admins.map(on => Attempt { by, on }))
    statuses = simulate(only: [], () => tasks.map(attempts, attempt => attempt.status(people)))
    var disabled = List<Seat>()
    for at, attempt in attempts {
      if statuses[at] == 204 { disabled.push_unique(attempt.on) }
    }

    expect disabled.size == 2
    expect_disabled(people, disabled)
  })
}

test "whoever runs the server gets back in under a new name, and not an old one" with scenarios {
  with_server(() => {
    root = Person("root")
    second = root.add("second", :admin)
    expect second.disable(root).status() == 204

    start(["ADMIN_NAME=root"])
    root.expect_shut_out()

    start(["ADMIN_NAME=rescue", "ADMIN_PASSWORD=rescue password"])
    expect Person("rescue").disable(second).status() == 204
    second.expect_shut_out()
  })
}

test "a read that's held open doesn't outlast its member" with scenarios {
  with_server(() => {
    team = new_team()
    _ = team.fill([])
    root = Person("root")
    second = root.add("second", :admin)
    (held, _) = tasks.all(
      () => second.client.with_slow_body(2s).call("GET", "/tables/jobs/records", `{}`),
      () => {
        wait(1s)
        expect root.disable(second).status() == 204
        team.add(["written after they left"])
      },
    )

    expect not held.contains("written after they left")
    expect held.status() == 401
  })
}

// A body that the route can read, so that it gets as far as the data.
fn body_for(pattern: Str) -> Str {
  match pattern {
    "/members" => `{"name":"eve","password":"eve password","role":"admin"}`
    "/password" => `{"old_password":"second password","new_password":"known only to me"}`
    "/tables" | "/tables/:table/fields" => `{"name":"x"}`
    "/tables/:table/records" => `{"records":[]}`
    "/tables/:table/records/:id" => `{"values":{}}`
    "/tables/:table/fields/:field/conversions" => `{"to":{"type":"date"}}`
    "/conversions/:id/groups/:group/answers" => `{"answer":"blank"}`
    "/conversions/:id/places" => `{"places":4}`
    "/conversions/:id/answers" => `{"answers":[]}`
    else => `{}`
  }
}

test "every route refuses a disabled member, even if their request began earlier" with scenarios {
  with_server(() => {
    root = Person("root")
    second = root.add("second", :admin)
    routes =
      scenarios.served_routes().filter(((_, pattern)) => pattern is not "/login" | "/healthz")
    expect not routes.is_empty()
    (held, _) = tasks.all(
      () => routes_that_admit(second.client.with_slow_body(2s), routes),
      () => {
        wait(1s)
        expect root.disable(second).status() == 204
      },
    )

    expect held == []
    expect routes_that_admit(second.client, routes) == []
  })
}

// Calls them all at once, and returns those that don't answer 401.
fn routes_that_admit(client: TestClient, routes: [(Text, Text)]) -> List<Text> {
  tasks
    .map(routes, ((method, pattern)) => {
      path = scenarios.fill_in_path(pattern, ["x"])[0]
      "{method} {pattern} {client.call(method, path, body_for(pattern)).status()}"
    })
    .filter(outcome => not outcome.ends_with(" 401"))
}

test "a member replaces the password that they were given" with scenarios {
  with_server(() => {
    team = new_team()
    change = `{"old_password":"ed password","new_password":"known only to me"}`
    expect team.editor.post("/password", change).status() == 200
    expect anonymous().post("/login", "name=ed&password=ed+password", :form).status() == 401
    expect anonymous().post("/login", "name=ed&password=known+only+to+me", :form).status() == 200
  })
}

test "logging out ends that session, and no other" with scenarios {
  with_server(() => {
    _ = new_team()
    (first, second) = (scenes.log_in("ed"), scenes.log_in("ed"))
    expect first.post("/logout", "").status() == 204
    expect first.get("/conversions").status() == 401
    expect second.get("/conversions").status() == 200
  })
}
