// Tests of the whole server under races, faults and requests that nobody planned.
import json
import tasks
import server/access_test { Customer }
import server/request_search
import server/scenarios { becomes_true, wait }
import ./converter/passes { batch_size }
import ./scenes {
  Team, amount_values, blank, date_values, day_first, group_path, log_in, month_first, new_team,
  to_cents, to_date, with_server,
}

test "edits that race with the last answer are in the switch, or are refused" with scenarios {
  with_server(() => {
    team = new_team()
    ids = team.fill(["2020-01-01", "2020-01-02", "3/4/21"])
    conversion = team.convert(to_date)
    replies = simulate(only: [], () => tasks.map_index(3, at => match at {
      0 => team.retype(ids[0], "5/6/22")
      1 => team.retype(ids[1], "July 8, 2023")
      else => team.answer(conversion, "N/N/N", month_first)
    }))

    expect replies[2].status() == 200 and team.stage(conversion) == "switched"
    for at, (edited, unedited) in [("2022-05-06", "2020-01-01"), ("2023-07-08", "2020-01-02")] {
      is_saved = replies[at].status() == 200
      expect is_saved or replies[at].text_at("error") == "wrong_type"
      expect team.values(ids[at]) == date_values(if is_saved { edited } else { unedited })
    }
  })
}

// A client that repeats a request sends it under the same key.
fn Team.keyed(self, key: Str) -> Team {
  Team {
    ..self,
    admin: @admin.with_header("idempotency-key", key),
    steward: @steward.with_header("idempotency-key", key),
    editor: @editor.with_header("idempotency-key", key),
  }
}

test "whatever fails, a conversion carries on, and keeps an acknowledged edit" with scenarios {
  set_time_limit(5m)
  with_server(() => {
    team = new_team()
    ids = team.fill(List.filled(batch_size + 1, "3/4/21"))
    edited = simulate(() => {
      _ = team.keyed("start").ask_to_convert(to_date)
      reply = team.retype(ids[0], "5/6/22")
      wait(1s)
      reply
    })

    conversion = team.keyed("start").convert(to_date)
    is_edited = team.values(ids[0]) == `{"due":{"text":"5/6/22"}}`
    expect is_edited or edited.end is not :status(200)
    expect team.answer(conversion, "N/N/N", day_first).status() == 200
    expect becomes_true(2m, () => team.stage(conversion) == "switched")
    expect team.values(ids[0]) == date_values(if is_edited { "2022-06-05" } else { "2021-04-03" })
    expect team.editor.get(conversion).int_at("answered") == ids.size
  })
}

test "whatever fails, an answer reaches its whole group" with scenarios {
  set_time_limit(5m)
  with_server(() => {
    team = new_team()
    ids = team.fill(List.filled(batch_size + 1, "3/4/21"))
    conversion = team.convert(to_date)
    wait(1s)
    simulate(() => {
      _ = team.keyed("answer").answer(conversion, "N/N/N", day_first)
      wait(1s)
    })

    expect team.keyed("answer").answer(conversion, "N/N/N", day_first).status() == 200
    expect becomes_true(2m, () => team.stage(conversion) == "switched")
    expect team.values(ids[batch_size]) == date_values("2021-04-03")
  })
}

test "whatever fails, a change of places reaches every amount, among edits and answers"
    with scenarios {
  set_time_limit(5m)
  with_server(() => {
    team = new_team()
    ids = team.fill(List.filled<Str>(batch_size + 1, "1.5") + ["TBD"])
    conversion = team.convert(to_cents)
    wait(1s)
    edited = simulate(() => {
      _ = team.change_places(conversion, 3)
      reply = team.retype(ids[batch_size], "2.25")
      wait(1s)
      reply
    })

    is_edited = team.values(ids[batch_size]) == `{"due":{"text":"2.25"}}`
    expect is_edited or edited.end is not :status(200)
    expect team.change_places(conversion, 3).status() == 200
    expect team.answer(conversion, "tbd", blank).status() == 200
    expect becomes_true(2m, () => team.stage(conversion) == "switched")
    expect team.values(ids[0]) == amount_values("1.500")
    expect team.values(ids[batch_size]) == amount_values(if is_edited { "2.250" } else { "1.500" })
  })
}

test "changes of places that race with the last answer are in the switch, or are refused"
    with scenarios {
  with_server(() => {
    team = new_team()
    ids = team.fill(["1.5", "TBD"])
    conversion = team.convert(to_cents)
    replies = simulate(only: [], () => tasks.map_index(4, at => match at {
      0 => team.change_places(conversion, 1)
      1 => team.change_places(conversion, 4)
      2 => team.retype(ids[0], "2.5")
      else => team.answer_records(conversion, [(ids[1], "TBD", `{"set":{"amount":"7"}}`)])
    }))

    expect replies[3].status() == 204 and team.stage(conversion) == "switched"
    var saved = List<Int>()
    for reply in replies[..2] {
      if reply.status() == 200 {
        saved.push(reply.int_at("to.places"))
      } else {
        expect reply.text_at("error") == "not_open"
      }
    }

    places = team.editor.get(conversion).int_at("to.places")
    expect if saved.is_empty() { places == 2 } else { saved.has(places) }
    first = if replies[2].status() == 200 { "2.5" } else { "1.5" }
    expect ids.map(id => team.values(id))
      == [first, "7.0"].map(tenths => amount_values(tenths + "0".repeat(places - 1)))
  })
}

// Each customer has a table, a steward and an editor of their own, though all are in the one team.
fn team_for(name: Str) -> Team {
  Team { ..new_team("{name}-steward", "{name}-editor"), table: name }
}

const two_questions: List<Str> = ["3/4/21", "TBD"]

// Converts the field to dates, and answers one of `two_questions` for its group and one by itself.
fn Team.convert_and_answer(self, ids: [Text]) -> Text {
  conversion = @convert(to_date)
  _ = @answer(conversion, "N/N/N", month_first)
  _ = @answer_records(conversion, [(ids[1], "TBD", blank)])
  conversion
}

// Takes a table through every route, and leaves a conversion open.
fn set_up(name: Str) -> Customer {
  team = team_for(name)
  (admin, steward, editor) = (team.admin, team.steward, team.editor)
  _ = scenes.add_member(admin, "{name}-spare", "editor")
  _ = log_in("{name}-spare").post(
    "/password",
    json.object()
      .put("old_password", "{name}-spare password")
      .put("new_password", "{name} has another")
      .finish(),
  )

  _ = team.fill([])
  _ = admin.post("{team.convert(to_cents)}/undo", "")
  ids = team.add(two_questions)
  refitted = team.convert(to_cents)
  _ = team.change_places(refitted, 4)
  _ = admin.post("{refitted}/cancel", "")
  _ = admin.post("{team.convert(`{"type":"choice","options":["TBD"]}`)}/cancel", "")

  // A third question keeps the answers from switching the field.
  _ = team.add(["soon"])
  conversion = team.convert_and_answer(ids)
  _ = steward.delete("{group_path(conversion, "N/N/N")}/answers")
  _ = team.retype(ids[1], "soon")

  for_admins = "POST DELETE /members/* /tables /tables/:table/fields/* /conversions/:id/places /conversions/:id/cancel /conversions/:id/undo"
  Customer {
    people: [admin, steward, editor],
    refused: [(steward, for_admins), (editor, for_admins), (editor, "POST DELETE /conversions/*")],
  }
}

test "each route keeps out strangers, and the roles that it isn't for" with scenarios {
  set_time_limit(5m)
  access_test.run(with_server, set_up, [:shared("/*")])
}

// An administrator may use every route, and a short set-up keeps the search quick.
fn set_up_alone(name: Str) -> Customer {
  admin = log_in("root")
  dates = Team { admin, steward: admin, editor: admin, table: name }
  _ = dates.convert_and_answer(dates.fill(two_questions))

  amounts = Team { ..dates, field: "cost" }
  amounts.add_field()
  _ = amounts.add(["0.0375", "TBD"])
  _ = amounts.change_places(amounts.convert(to_cents), 4)
  Customer { people: [admin] }
}

test "no sequence of requests breaks a rule" (seed: request_search.Seed) with scenarios {
  set_time_limit(5m)
  request_search.run(with_server, seed, set_up_alone, except: ["POST /password"])
}

// The administrator only starts the conversion, since searching as all three takes three times as
// long. One question is left open, so a single answer, edit or deletion can switch the field.
fn set_up_team(name: Str) -> Customer {
  team = team_for(name)
  ids = team.fill(two_questions + ["soon"])
  _ = team.convert_and_answer(ids)
  _ = team.retype(ids[2], "later")
  Customer { people: [team.steward, team.editor] }
}

// A steward and an editor can't use these, or seldom do.
const seldom_saved = [
  "POST /password",
  "POST /login",
  "POST /members",
  "DELETE /members/:id",
  "POST /conversions/:id/places",
  "POST /conversions/:id/undo",
  "POST /conversions/:id/cancel",
  "POST /tables",
  "POST /tables/:table/fields",
  "POST /tables/:table/fields/:field/conversions",
]

test "nor does a sequence from a steward and an editor" (seed: request_search.Seed) with scenarios {
  set_time_limit(5m)
  request_search.run(with_server, seed, set_up_team, except: seldom_saved, requests: 200)
}
