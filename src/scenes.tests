// Helpers for the tests that run the real server on a simulated network, disk and clock.
import json
import server/scenarios { Reply, TestClient, anonymous, as_user }
import ./entry { Entry }
import ./main
import ./shape { group_id }

pub fn with_server(scene: fn()) {
  scenarios.run(main.main, settings: ["ADMIN_NAME=root", "ADMIN_PASSWORD=root password"], scene)
}

pub fn log_in(name: Str) -> TestClient {
  as_user(name)
    .with_login(anonymous().post("/login", "name={name}&password={name}+password", :form))
}

pub fn add_member(admin: TestClient, name: Str, role: Str) -> Reply {
  body = json.object().put("name", name).put("password", "{name} password").put("role", role)
  admin.post("/members", body.finish())
}

// Three people, and the field that they work on.
pub data Team {
  admin: TestClient,
  steward: TestClient,
  editor: TestClient,
  table: Text = "jobs",
  field: Text = "due",
}

pub fn new_team(steward: Str = "sue", editor: Str = "ed") -> Team {
  admin = log_in("root")
  expect add_member(admin, steward, "steward").status() == 201
  expect add_member(admin, editor, "editor").status() == 201
  Team { admin, steward: log_in(steward), editor: log_in(editor) }
}

// Makes the table and its field, with these texts, and returns the records' ids.
pub fn Team.fill(self, texts: [Str]) -> List<Text> {
  expect @admin.post("/tables", json.object().put("name", @table).finish()).status() == 201
  @add_field()
  @add(texts)
}

pub fn Team.add_field(self) {
  body = json.object().put("name", @field).finish()
  expect @admin.post("/tables/{@table}/fields", body).status() == 201
}

data Ids is json.Json { ids: List<Text> }

fn Team.in_field(self, entry: Str) -> Text { `{` + json.quote(@field) + `:` + entry + `}` }

fn text_entry(text: Str) -> Text { json.object().put("text", text).finish() }

pub fn Team.add(self, texts: [Str]) -> List<Text> {
  body = `{"records":[` + texts.map(text => @in_field(text_entry(text))).join(",") + `]}`
  reply = @editor.post("/tables/{@table}/records", body)
  json.try_decode<Ids>(reply.body)?.ids else panic("the records were refused")
}

pub fn Team.enter(self, id: Str, entry: Str) -> Reply {
  @editor.patch("/tables/{@table}/records/{id}", `{"values":` + @in_field(entry) + `}`)
}

pub fn Team.retype(self, id: Str, text: Str) -> Reply { @enter(id, text_entry(text)) }

// Returns a record's values as JSON.
pub fn Team.values(self, id: Str) -> Text {
  @editor.get("/tables/{@table}/records/{id}").json_at("values")
}

pub fn date_values(date: Str) -> Text { `{"due":{"date":"` + date + `"}}` }

pub fn amount_values(amount: Str) -> Text { `{"due":{"amount":"` + amount + `"}}` }

pub const to_date = `{"type":"date"}`
pub const to_cents = `{"type":"amount","places":2,"currency":["$"]}`
pub const to_status = `{"type":"choice","options":["Open","Closed"]}`

pub fn Team.ask_to_convert(self, target: Str) -> Reply {
  @admin.post("/tables/{@table}/fields/{@field}/conversions", `{"to":` + target + `}`)
}

// Starts a conversion of the field, and returns its path.
pub fn Team.convert(self, target: Str) -> Text {
  "/conversions/{@ask_to_convert(target).text_at("id")}"
}

pub fn Team.change_places(self, conversion: Str, places: Int) -> Reply {
  @admin.post("{conversion}/places", json.object().put("places", places).finish())
}

pub fn Team.stage(self, conversion: Str) -> Text { @editor.get(conversion).text_at("stage") }

pub fn Team.statuses(self, conversion: Str, ids: [Text]) -> List<Text> {
  ids.map(id => @editor.get("{conversion}/records/{id}").text_at("status"))
}

data Named is json.Json { id: Text, name: Text }
data Members is json.Json { members: List<Named> }

data Shown is json.Json {
  original: Text,
  status: Text,
  value: Entry?,
  is_rounded: Bool,
  answered_by: Text?,
}

data Drafts is json.Json { items: List<Shown> }

fn Team.members(self) -> List<Named> { json.decode<Members>(@editor.get("/members").body).members }

fn Shown.outcome(self, members: [Named]) -> Text {
  expect (@answered_by is not none) == (@status == "answered")
  if @status == "open" {
    expect @value is none
    return "open"
  }

  made = "{@value?.as_text() else "empty"}{if @is_rounded { " rounded" } else { "" }}"
  id = @answered_by else return made
  "{made} by {members.first_where(it => it.id == id)?.name else panic("a member is never removed")}"
}

// Says what has become of these records, as in "open", "7.00" or "0.04 rounded by sue". A value
// with no name is automatic.
pub fn Team.outcomes(self, conversion: Str, ids: [Text]) -> List<Text> {
  members = @members()
  ids.map(id => json.decode<Shown>(@editor.get("{conversion}/records/{id}").body).outcome(members))
}

// Lists each record's original and its outcome, as in "TBD: empty by sue".
pub fn Team.drafts(self, conversion: Str) -> List<Text> {
  members = @members()
  drafts = json.decode<Drafts>(@editor.get("{conversion}/records").body).items
  drafts.map(draft => "{draft.original}: {draft.outcome(members)}")
}

pub fn group_path(conversion: Str, shape: Str) -> Text { "{conversion}/groups/{group_id(shape)}" }

pub const month_first = `{"read":{"reading":"month_first","years_from":1950}}`
pub const day_first = `{"read":{"reading":"day_first","years_from":1950}}`
pub const by_comma = `{"read":{"reading":"decimal_comma"}}`
pub const by_point = `{"read":{"reading":"decimal_point"}}`
pub const by_point_rounded = `{"read":{"reading":"decimal_point","round":true}}`
pub const blank = `"blank"`

pub fn Team.answer(self, conversion: Str, shape: Str, answer: Str) -> Reply {
  @steward.post("{group_path(conversion, shape)}/answers", `{"answer":` + answer + `}`)
}

// Each answer is a record's id, the text that was seen in it, and the answer's JSON.
pub fn Team.answer_records(self, conversion: Str, answers: [(Str, Str, Str)]) -> Reply {
  items = answers.map(((record, text, answer)) => {
    `{"record":` + json.quote(record) + `,"text":` + json.quote(text) + `,"answer":` + answer + `}`
  })

  @steward.post("{conversion}/answers", `{"answers":[` + items.join(",") + `]}`)
}
