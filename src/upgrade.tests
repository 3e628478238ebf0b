// Starts the server on data that earlier versions saved. slow/save_earlier_data.py made it.
import json { Json }
import server/scenarios { becomes_true }
import ./entry { Entry }
import ./main
import ./scenes { Team, blank, new_team }

const misread_amounts: [u8] = embed "../test/earlier_data/misread_amounts"
const far_dates: [u8] = embed "../test/earlier_data/far_dates"
const first_readings: [u8] = embed "../test/earlier_data/first_readings"
const later_readings: [u8] = embed "../test/earlier_data/later_readings"

fn upgrade_from(journal: [u8], scene: fn(Team)) {
  settings = ["ADMIN_NAME=root", "ADMIN_PASSWORD=root password"]
  scenarios.run(main.main, settings: settings, files: [("data/state.1", journal)], () => {
    scene(new_team())
  })
}

data Listed is Json { id: Text, field: Text }
data Conversions is Json { items: List<Listed> }

// Returns the path of the field's latest conversion, once that has finished working.
fn Team.conversion_of(self, field: Str) -> Text {
  all = json.decode<Conversions>(@editor.get("/conversions").body).items
  path = "/conversions/{all.first_where(it => it.field == field)?.id else panic("it has one")}"
  expect becomes_true(10s, () => @editor.get(path).json_at("is_working") == "false")
  path
}

data Shown is Json { original: Text, status: Text, value: Entry? }
data Drafts is Json { items: List<Shown> }

// Describes each record's draft, as in "7: automatic 7.00".
fn Team.drafts(self, conversion: Str) -> List<Text> {
  json.decode<Drafts>(@editor.get("{conversion}/records").body).items.map(draft => {
    "{draft.original}: {draft.status} {draft.value?.as_text() else ""}".trim()
  })
}

test "amounts that an earlier version misread are questions" with scenarios {
  upgrade_from(misread_amounts, team => {
    conversion = team.conversion_of("due")
    expect team.answer(conversion, "tbd", blank).status() == 200
    expect team.stage(conversion) == "open"
    expect team.drafts(conversion) == [
      "$1500,000: open",
      "001,250: open",
      "S/.500: open",
      "$10,0000: open",
      "7: automatic 7.00",
      "TBD: answered",
    ]
  })
}

test "so is a date in a far century, unless its field has switched" with scenarios {
  upgrade_from(far_dates, team => {
    expect team.drafts(team.conversion_of("due")) == ["20111131: open", "TBD: open"]
    expect team.drafts(team.conversion_of("done")) == ["20111131: automatic 1131-11-20"]
    expect team.editor.get("/tables/jobs/records").text_at("items.2.values.done.date")
      == "1131-11-20"
  })
}

test "every form of text is read, grouped and proposed as in a new conversion" with scenarios {
  upgrade_from(if each(true, false) { first_readings } else { later_readings }, team => {
    for field in ["due", "cost", "status"] {
      upgraded = team.conversion_of(field)
      found = ["records", "groups"].map(list => team.editor.get("{upgraded}/{list}").body)
      target = team.admin.post("{upgraded}/cancel", "").json_at("to")
      _ = team.admin.post("/tables/jobs/fields/{field}/conversions", `{"to":` + target + `}`)
      new = team.conversion_of(field)
      expect new != upgraded
      expect found == ["records", "groups"].map(list => team.editor.get("{new}/{list}").body)
    }
  })
}
