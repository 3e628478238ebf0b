// The special cases for data that an earlier version saved. None of them changes anything for a
// conversion that this build began, so skip each call of `earlier` to follow an ordinary one.
import ./amount { Amount, Places }
import ./answer { Decision }
import ./draft { Draft }
import ./state { Conversion, Group }

// Versions up to 544f113 saved some answers without their places. These three functions work those
// out, so that the rest of the program only goes by `Decision.places`.

// Returns a group's answers. One only lacks its places if it was given before they were changed.
pub fn group_decisions(take group: Group, conversion: Conversion) -> List<Decision> {
  claim result.size == (old group).decisions.size
  claim every at, given in (old group).decisions {
    result[at] == Decision { ..given, places: given.places else conversion.starting_places() }
  }

  var decisions = take group.decisions
  for edit decision in decisions {
    decision.places = decision.places else conversion.starting_places()
  }

  decisions
}

// Returns a record's own answer, for its next draft.
pub fn own_decision(draft: Draft, conversion: Conversion) -> Decision? {
  decision = try draft.own_decision()
  some(:amount(amount)) = draft.value() else return decision
  Decision { ..decision, places: own_places(decision, amount, conversion.starting_places()) }
}

// Returns the places of the record's own answer that gave this amount. One that lacks them may have
// been given at any time, so it's held to the larger of the amount's and the conversion's first.
pub fn own_places(decision: Decision, amount: Amount, starting_places: Places?) -> Int {
  decision.places else max(amount.fraction.size, starting_places else 0)
}
