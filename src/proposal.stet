// What the service proposes for a group. A proposal does nothing until a steward sends it back.
import server/store
import ./answer { Answer, CenturyStart, Instruction, Need }
import ./candidate { Reading }
import ./state { ReadingKey, State }

const placeholders: List<Text> = [
  "", "-", "--", "?", "??", "???", "n/a", "na", "none", "null", "tba", "tbc", "tbd", "unknown",
]

const usual_years_from = 1950

// How many of a group's texts are valid under a reading, how many of those are open questions, and
// what an answer has to add to settle all of those.
pub data Tally { reading: Reading, fits: Int, open: Int, needs: List<Need> }

pub fn tallies(state: State, id: Str, group: Str) -> List<Tally> {
  Reading.all.filter_map(reading => {
    fits = state.drafts.all_by(it => it.reading).under((id, reading.name, group)).count()
    if fits == 0 or reading == :option_name { return none }
    open = state.drafts.all_by(it => it.reading).under((id, reading.name, group, "open")).count()
    needs = Need.all.filter(need => {
      need != :nothing
        and state.drafts.count_by(it => it.reading, (id, reading.name, group, "open", need.name))
          > 0
    })

    Tally { reading, fits, open, needs }
  })
}

// Counts the texts that speak for a reading. `among` is a conversion and the reading, and may go on
// to a group and a status.
fn votes(state: State, among: store.Prefix<ReadingKey>) -> Int {
  state.drafts.all_by(it => it.reading).under(among).count()
    - state.drafts.all_by(it => it.uncounted).under(among).count()
}

// Texts that can only be read one way show how their neighbors were probably meant. This returns
// the votes that decide, and then those that break a tie.
fn support(state: State, id: Str, group: Str, reading: Reading) -> (Int, Int) {
  in_group = votes(state, (id, reading.name, group))
  in_field = votes(state, (id, reading.name))
  match reading {
    // Within the group, one stray 12,50 would outweigh any number of amounts like 44,730.
    :decimal_point | :decimal_comma => (in_field, 0)
    :month_first | :day_first => (in_group, in_field)
    :year_first | :days_1900 | :days_1904 | :option_name => (in_group, 0)
  }
}

fn suits_a_question(state: State, id: Str, group: Str, reading: Reading) -> Bool {
  votes(state, (id, reading.name, group, "open")) > 0
}

// Picks the reading with the most support, among those that an open question has. A tie goes to the
// one that Reading lists first. It leaves a missing year or day, and any rounding, for the steward.
pub fn propose(state: State, id: Str, group: Str, shape: Str) -> Answer? {
  has_questions = state.count_in_group(id, group, :open) > 0
  if not has_questions and state.count_in_group(id, group, :answered) > 0 { return none }

  useful = tallies(state, id, group)
    .filter(tally => not has_questions or suits_a_question(state, id, group, tally.reading))
  if useful.max_by(tally => support(state, id, group, tally.reading)) is some(best) {
    years_from: CenturyStart? = if best.needs.has(:years_from) { usual_years_from } else { none }
    return :read(Instruction { reading: best.reading, years_from })
  }

  for draft in state.drafts.all_with_key(it => it.group, (id, group)).limit(1).values() {
    if draft.candidates.first()?.meaning
        is some(:exact(:choice(option)) | :unconfirmed(:choice(option))) {
      return :set(:choice(option))
    }
  }

  if placeholders.has(shape) { :blank } else { none }
}
