// Runs the built server at full size: a large field that's converted across a kill while it's
// edited, and then the largest texts, imports and lists of answers that the limits allow.
import exec
import json { Json }
import settings
import tasks
import web

const imports = 100
const per_import = 1_000

// Starts the server, and waits until it says that it's ready.
fn start() -> exec.Child {
  program = settings.program("PROGRAM") else panic("PROGRAM isn't set")
  options = exec.Start {
    output: :pipe,
    error: :inherit,
    env: [
      exec.Variable { name: "ADMIN_NAME", value: "root" },
      exec.Variable { name: "ADMIN_PASSWORD", value: "root password" },
    ],
    overrides: exec.any_environment(),
  }

  :started(server) = exec.start(program, options) else panic("the server didn't start")
  if Exec.stream(server, :output)?.next() is none { panic("the server didn't start") }
  server
}

fn restart(edit server: exec.Child) {
  _ = exec.stop(server, :kill, 0s)
  server = start()
}

data Login is Json { token: Text }
data Ids is Json { ids: List<Text> }
data Conversion is Json { id: Text, stage: Text, is_working: Bool, open: Int }
data Group is Json { id: Text, proposal: json.RawJson? }
data Groups is Json { items: List<Group> }
data Draft is Json { original: Text }
data Record is Json { id: Text, values: json.RawJson }
data Records is Json { items: List<Record>, next: Text? }

fn check(holds: Bool, what: Literal) {
  if not holds { panic(what) }
}

fn send(api: web.Client, method: Str, path: Url, body: Str) {
  _ = api.request(path, web.Request { method, body: :bytes("application/json", body) })
}

fn post<T: Json + Owned>(api: web.Client, path: Url, body: Str) -> T {
  json.decode<T>(api.post(path, :bytes("application/json", body)).body)
}

fn add_table(api: web.Client, table: Str) {
  send(api, "POST", "/tables", json.object().put("name", table).finish())
  send(api, "POST", "/tables/{table}/fields", `{"name":"f"}`)
}

fn values(text: Str) -> Text { `{"f":{"text":` + json.quote(text) + `}}` }

fn add_records(api: web.Client, table: Str, texts: [Text]) -> List<Text> {
  post<Ids>(
    api,
    "/tables/{table}/records",
    `{"records":[` + texts.map(text => values(text)).join(",") + `]}`,
  ).ids
}

fn convert(api: web.Client, table: Str, target: Str) -> Text {
  post<Conversion>(api, "/tables/{table}/fields/f/conversions", `{"to":` + target + `}`).id
}

fn when_idle(api: web.Client, id: Str) -> Conversion {
  for _ in 0..1_200 {
    conversion = api.get_json<Conversion>("/conversions/{id}")
    if not conversion.is_working { return conversion }
    _ = tasks.sleep(100ms)
  }

  panic("the conversion is still working")
}

fn convert_large_field(api: web.Client, edit server: exec.Child) {
  add_table(api, "large")
  var ids = List<Text>()
  for _ in 0..imports {
    ids.append(
      add_records(api, "large", List.filled_by(per_import, n => "{n % 28 + 1}/{n % 12 + 1}/21"))
    )
  }

  id = convert(api, "large", `{"type":"date"}`)

  // These land on both sides of the pass that's reading the field.
  edited = List.filled_by(imports, n => ids[n * per_import])
  for record in edited {
    send(api, "PATCH", "/tables/large/records/{record}", `{"values":` + values(" 5/6/98") + `}`)
  }

  restart(edit server)
  check(when_idle(api, id).open == ids.size, "every record is a question")

  [group] = api.get_json<Groups>("/conversions/{id}/groups").items else panic("there's one shape")
  proposal = group.proposal else panic("there's a proposal")
  send(
    api,
    "POST",
    "/conversions/{id}/groups/{group.id}/answers",
    `{"answer":` + proposal.text() + `}`,
  )
  restart(edit server)
  check(when_idle(api, id).stage == "switched", "the field switches")
  for record in edited {
    shown = api.get_json<Record>("/tables/large/records/{record}").values.text()
    check(shown == `{"f":{"date":"1998-06-05"}}`, "the switch has each edit")
    check(
      api.get_json<Draft>("/conversions/{id}/records/{record}").original == " 5/6/98",
      "the original is kept",
    )
  }
}

// An answer that misses the weekday is tried on each of the group's texts before it's refused.
fn answer_large_group_of_weekdays(api: web.Client) {
  add_table(api, "weekdays")
  for _ in 0..imports {
    _ = add_records(api, "weekdays", List.filled<Text>(per_import, "Thu 3/4/21"))
  }

  id = convert(api, "weekdays", `{"type":"date"}`)
  _ = when_idle(api, id)
  [group] = api.get_json<Groups>("/conversions/{id}/groups").items else panic("there's one shape")
  path: Url = "/conversions/{id}/groups/{group.id}/answers"
  body = `{"answer":{"read":{"reading":"month_first","years_from":1900}}}`
  refused = api.send(path, web.Request { method: "POST", body: :bytes("application/json", body) })
  check(refused.status() == 409, "1921-03-04 was a Friday")
  send(api, "POST", path, body.replace("1900", "1950"))
  check(when_idle(api, id).stage == "switched", "2021-03-04 was a Thursday")
}

fn change_places(api: web.Client, id: Str, places: Int) {
  send(api, "POST", "/conversions/{id}/places", json.object().put("places", places).finish())
}

fn change_places_of_large_field(api: web.Client, edit server: exec.Child) {
  add_table(api, "prices")
  var ids = add_records(api, "prices", ["TBD"])
  for _ in 0..imports {
    ids.append(add_records(api, "prices", List.filled<Text>(per_import, "1.5")))
  }

  id = convert(api, "prices", `{"type":"amount","places":2,"currency":["$"]}`)
  check(when_idle(api, id).open == 1, "TBD is the only question")
  [group] =
    api.get_json<Groups>("/conversions/{id}/groups?status=open").items else panic("one is open")

  change_places(api, id, 3)
  edited = ids[ids.size - 1]
  send(api, "PATCH", "/tables/prices/records/{edited}", `{"values":` + values("2.25") + `}`)
  added = add_records(api, "prices", ["0.125"])[0]
  send(api, "POST", "/conversions/{id}/groups/{group.id}/answers", `{"answer":"blank"}`)
  restart(edit server)
  check(when_idle(api, id).stage == "switched", "the field switches")

  var from = "", seen = 0
  loop {
    page = api.get_json<Records>("/tables/prices/records?limit=500&from={from}")
    for record in page.items {
      amount = if record.id == edited {
        "2.250"
      } else if record.id == added {
        "0.125"
      } else {
        "1.500"
      }

      expected: Text = if record.id == ids[0] { `{}` } else { `{"f":{"amount":"` + amount + `"}}` }
      check(record.values.text() == expected, "every amount has three places")
    }

    seen += page.items.size
    from = page.next else break
  }

  check(seen == ids.size + 1, "no record is missing")
}

// Every text has to be a question. A request has room for `count` of them.
fn try_limits(api: web.Client, table: Str, target: Str, text: Str, count: Int) {
  add_table(api, table)
  texts = List.filled<Text>(count, text)
  ids = add_records(api, table, texts)
  id = convert(api, table, target)
  _ = add_records(api, table, texts)
  check(when_idle(api, id).open == 2 * count, "every record is a question")

  answers = ids.map(
    record => json.object().put("record", record).put("text", text).put("answer", "blank").finish()
  )
  send(api, "POST", "/conversions/{id}/answers", `{"answers":[` + answers.join(",") + `]}`)
  check(when_idle(api, id).open == count, "the answers are saved")
  if target.contains("places") {
    for places in [0, 30] {
      change_places(api, id, places)
      check(when_idle(api, id).open == count, "the answers are kept")
    }
  }

  check(
    api.get_json<Draft>("/conversions/{id}/records/{ids[0]}").original == text,
    "the original is kept",
  )
  _ = api.get("/conversions/{id}/groups?limit=500")
  _ = api.get("/conversions/{id}/records?limit=500")
  _ = api.get("/tables/{table}/records?limit=500")
  send(api, "POST", "/conversions/{id}/cancel", "")
  check(when_idle(api, id).open == 0, "the drafts are discarded")
}

fn main() {
  url = settings.url("URL") else panic("URL isn't set")
  var api = web.Client { site: web.site(url), retry: web.Retry { max_attempts: 3 } }
  var server = start()
  token = post<Login>(api, "/login", `{"name":"root","password":"root password"}`).token
  api.auth = web.bearer_from_secret(copy token, url)

  convert_large_field(api, edit server)
  answer_large_group_of_weekdays(api)
  change_places_of_large_field(api, edit server)

  options = List.filled_by(200, n => "É".repeat(48) + n.zero_pad(4))
  to_choice = json.object().put("type", "choice").put("options", options).finish()
  try_limits(api, "dates", `{"type":"date"}`, "É 1\0".repeat(2_000), 95)
  try_limits(
    api,
    "amounts",
    `{"type":"amount","places":30}`,
    "(10" + ",234".repeat(2_499) + ")",
    195,
  )
  try_limits(api, "doubtful", `{"type":"amount","places":30}`, "1".repeat(9_996) + ",000", 195)
  try_limits(api, "slipped", `{"type":"amount","places":30}`, "1".repeat(9_995) + ",0000", 195)
  try_limits(
    api,
    "rough",
    `{"type":"amount","places":30}`,
    "~" + "1".repeat(9_988) + ",000m (est)",
    195,
  )
  try_limits(
    api,
    "wordy",
    `{"type":"date"}`,
    "Thu"
      + ",".repeat(3_000)
      + "3/4/2021 9:30:00."
      + "1".repeat(2_977)
      + " ("
      + "É".repeat(2_000)
      + ")",
    195,
  )
  try_limits(api, "choices", to_choice, "É".repeat(48) + "x".repeat(1_700), 1_000)
  check(exec.stop(server, :term, 10s) is :exited(0), "the server stops cleanly")
}
