// Starts the server on data that earlier versions saved. slow/save_earlier_data.py made it.
import json { Json }
import server/scenarios { becomes_true, kill, set_disk_fault, start, start_build, wait }
import ./converter/passes { batch_size }
import ./main
import ./scenes {
  Team, blank, by_comma, by_point_rounded, day_first, new_team, to_date, with_server,
}

const misread_amounts: [u8] = embed "../test/earlier_data/misread_amounts"
const far_dates: [u8] = embed "../test/earlier_data/far_dates"
const weekdays: [u8] = embed "../test/earlier_data/weekdays"
const rounded: [u8] = embed "../test/earlier_data/rounded"
const named_places: [u8] = embed "../test/earlier_data/named_places"
const rounded_on_the_way: [u8] = embed "../test/earlier_data/rounded_on_the_way"
const both_marks: [u8] = embed "../test/earlier_data/both_marks"
const first_readings: [u8] = embed "../test/earlier_data/first_readings"
const later_readings: [u8] = embed "../test/earlier_data/later_readings"

const with_root = ["ADMIN_NAME=root", "ADMIN_PASSWORD=root password"]

fn upgrade_from(journal: [u8], scene: fn(Team)) {
  scenarios.run(main.main, settings: with_root, files: [("data/state.1", journal)], () => {
    scene(new_team())
  })
}

data Listed is Json { id: Text, field: Text }
data Conversions is Json { items: List<Listed> }

// Returns the path of the field's latest conversion, once that has finished working.
fn Team.conversion_of(self, field: Str) -> Text {
  all = json.decode<Conversions>(@editor.get("/conversions").body).items
  path = "/conversions/{all.first_where(it => it.field == field)?.id else panic("it has one")}"
  expect becomes_true(10s, () => @editor.get(path).json_at("is_working") == "false")
  path
}

test "amounts that an earlier version misread are questions" with scenarios {
  upgrade_from(misread_amounts, team => {
    conversion = team.conversion_of("due")
    expect team.answer(conversion, "tbd", blank).status() == 200
    expect team.stage(conversion) == "open"
    expect team.drafts(conversion) == [
      "$1500,000: open",
      "001,250: open",
      "S/.500: open",
      "$10,0000: open",
      "7: 7.00",
      "TBD: empty by sue",
    ]
  })
}

test "so is a date in a far century, unless its field has switched" with scenarios {
  upgrade_from(far_dates, team => {
    expect team.drafts(team.conversion_of("due")) == ["20111131: open", "TBD: open"]
    expect team.drafts(team.conversion_of("done")) == ["20111131: 1131-11-20"]
    expect team.editor.get("/tables/jobs/records").text_at("items.2.values.done.date")
      == "1131-11-20"
  })
}

test "an answer for a text that names a weekday still covers that text, and no other"
    with scenarios {
  upgrade_from(weekdays, team => {
    _ = team.add(["next Friday", "Monday", "next Tuesday", "next Fri", "Mon"])
    expect team.drafts(team.conversion_of("due")) == [
      "next Friday: 2027-01-15 by first",
      "NEXT  friday: 2027-01-15 by first",
      "Monday: empty by first",
      "last Monday: open",
      "TBD: open",
      "next Friday: 2027-01-15 by first",
      "Monday: empty by first",
      "next Tuesday: open",
      "next Fri: open",
      "Mon: open",
    ]
  })
}

test "a record's earlier leave to round holds for its places and more, and no fewer"
    with scenarios {
  upgrade_from(rounded, team => {
    (field, text, agreed, amount) =
      each(("unchanged", "19.9875", 2, "19.99"), ("raised", "0.123456", 4, "0.1235"))
    conversion = team.conversion_of(field)
    expect team.drafts(conversion)[0] == "{text}: {amount} rounded by first"
    expect team.change_places(conversion, agreed - 1).text_at("error") == "too_precise"
    expect team.change_places(conversion, agreed + 1).status() == 200
    expect team.change_places(conversion, agreed).status() == 200
    expect team.drafts(conversion)[0] == "{text}: {amount} rounded by first"
  })
}

test "a group's earlier leave to round holds for the first places and more, and no fewer"
    with scenarios {
  upgrade_from(both_marks, team => {
    conversion = team.conversion_of("due")
    later = team.add(["0.1255"])
    expect team.outcomes(conversion, later) == ["0.13 rounded by ann"]
    for (places, outcome) in [
      (1, "open"),
      (3, "0.126 rounded by ann"),
      (2, "0.13 rounded by ann"),
    ] {
      expect team.change_places(conversion, places).status() == 200
      expect team.outcomes(conversion, later) == [outcome]
    }
  })
}

test "amounts that an earlier version rounded too far are questions, and keep their answers"
    with scenarios {
  upgrade_from(rounded, team => {
    conversion = team.conversion_of("lowered")
    expect team.drafts(conversion)
      == ["1.255: open", "2.255: 2255 by first", "$19.99: open", "$0.0375: open", "TBD: open"]

    // The record's own answer was for a point, and its group's mustn't make it 1255.
    expect team.answer(conversion, "N.N", by_comma).text_at("error") == "settles_nothing"
    if each(true, false) {
      expect team.answer(conversion, "N.N", by_point_rounded).status() == 200
      expect team.drafts(conversion)[..2] == ["1.255: 1 rounded by sue", "2.255: 2255 by first"]
    }

    expect team.change_places(conversion, 2).status() == 200
    expect team.drafts(conversion) == [
      "1.255: 1.26 rounded by first",
      "2.255: 2255.00 by first",
      "$19.99: 19.99",
      "$0.0375: 0.04 rounded by first",
      "TBD: open",
    ]
  })
}

test "answers that name their places keep them, and each text keeps its mark" with scenarios {
  upgrade_from(named_places, team => {
    conversion = team.conversion_of("due")
    expect team.drafts(conversion) == [
      "1,250: 1.2500 by ann",
      "1,255: 1255.0000 by bob",
      "$0.123456: 0.1235 rounded by ann",
      "TBD: open",
    ]

    third = team.editor.get("{conversion}/records").text_at("items.2.record")
    refused = team.change_places(conversion, 3)
    expect refused.status() == 409 and refused.text_at("error") == "too_precise"
    expect refused.text_at("field") == "records/{third}"

    expect team.change_places(conversion, 5).status() == 200
    _ = team.add(["2,505"])
    expect team.drafts(conversion) == [
      "1,250: 1.25000 by ann",
      "1,255: 1255.00000 by bob",
      "$0.123456: 0.12346 rounded by ann",
      "TBD: open",
      "2,505: 2505.00000 by bob",
    ]
  })
}

// This and the next are the two limits that README.md gives.
test "a record's leave to round at 6 places, on the way from 2 to 4, is held to 4" with scenarios {
  upgrade_from(rounded_on_the_way, team => {
    conversion = team.conversion_of("due")
    expect team.drafts(conversion) == ["0.1234567: 0.1235 rounded by first", "TBD: open"]
    refused = team.change_places(conversion, 3)
    expect refused.status() == 409 and refused.text_at("error") == "too_precise"
  })
}

test "a text that gains a reading follows the first answer that now fits" with scenarios {
  upgrade_from(both_marks, team => {
    expect team.drafts(team.conversion_of("due"))
      == ["1.250: 1250.00 by ann", "1234.567: 1234567.00 by ann", "TBD: open"]
  })
}

test "every form of text is read, grouped and proposed as in a new conversion" with scenarios {
  upgrade_from(if each(true, false) { first_readings } else { later_readings }, team => {
    for field in ["due", "cost", "status"] {
      upgraded = team.conversion_of(field)
      found = ["records", "groups"].map(list => team.editor.get("{upgraded}/{list}").body)
      target = team.admin.post("{upgraded}/cancel", "").json_at("to")
      _ = Team { ..team, field }.convert(target)
      new = team.conversion_of(field)
      expect new != upgraded
      expect found == ["records", "groups"].map(list => team.editor.get("{new}/{list}").body)
    }
  })
}

test "any later build reads an open conversion again, and a restart doesn't" with scenarios {
  with_server(() => {
    team = new_team()
    _ = team.fill(List.filled<Str>(4 * batch_size, "3/4/21") + ["TBD"])
    _ = team.convert(to_date)
    expect team.answer(team.conversion_of("due"), "N/N/N", day_first).status() == 200
    conversion = team.conversion_of("due")
    before = team.editor.get(conversion).body

    set_disk_fault(:slow(200ms))  // so that the work outlasts the start
    for (build, is_working) in [(0, "false"), (1, "true"), (1, "false"), (0, "true")] {
      kill()
      start_build(build, [])
      expect team.editor.get(conversion).json_at("is_working") == is_working
      expect team.editor.get(team.conversion_of("due")).body == before
    }
  })
}

test "whatever fails, an upgrade is noticed before an answer can switch the field" with scenarios {
  set_time_limit(5m)
  scenarios.run(
    main.main,
    autostart: false,
    settings: with_root,
    files: [("data/state.1", far_dates)],
    () => {
      simulate(() => {
        start([])
        wait(1s)
      })

      // Without autostart, nothing brings back a server that a fault has stopped.
      start([])
      wait(1s)
      team = new_team()
      conversion = team.conversion_of("due")
      expect team.answer(conversion, "tbd", blank).status() == 200
      expect team.drafts(conversion) == ["20111131: open", "TBD: empty by sue"]
    },
  )
}
