import /src/value { Label }

fn choice_of(names: [Str]) -> ChoiceType {
  ChoiceType { options: names.map(name => Label.read(name) else panic("that isn't a label")) }
}

// Lists the readings of a text. An unconfirmed one ends with ?.
fn read(text: Str) -> Text {
  choice_type = choice_of(["Open", "On hold", "Closed", "Closed early", "Écarté"])
  candidates(text, choice_type)
    .map(candidate => match candidate.meaning {
      :exact(:choice(option)) => option
      :unconfirmed(:choice(option)) => "{option}?"
      else => panic("that isn't a choice")
    })
    .join(" or ")
}

test "case, spacing and how an accent was typed don't matter" {
  expect read(" ON\t hold ") == "On hold"
  expect read("closed") == "Closed"
  expect read("e\u{301}carté") == "Écarté"
}

test "a near miss needs confirming" {
  expect read(each("opne", "opn", "opeen", "oben", "open!", "open again")) == "Open?"
  expect read("clos") == "Closed? or Closed early?"
  expect read(each("TBD", "not open", "oxxn")) == ""
}

test "options have to differ in more than case and spacing" {
  expect not choice_of(["On hold", "on  HOLD"]).has_distinct_options()
  expect choice_of(["On hold", "Onhold"]).has_distinct_options()
}
