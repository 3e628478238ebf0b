// What the service proposes for a group. A proposal does nothing until a steward sends it back.
import ./answer { Answer, CenturyStart, Instruction, Need }
import ./candidate { Reading }
import ./state { State }

const placeholders: List<Text> = [
  "", "-", "--", "?", "??", "???", "n/a", "na", "none", "null", "tba", "tbc", "tbd", "unknown",
]

const usual_years_from = 1950

// How many of a group's texts are valid under a reading, how many of those are open questions, and
// what an answer has to add to settle all of those.
pub data Tally { reading: Reading, fits: Int, open: Int, needs: List<Need> }

pub fn tallies(state: State, id: Str, group: Str) -> List<Tally> {
  Reading.all.filter_map(reading => {
    fits = state.drafts.all_by(it => it.reading).under((id, group, reading.name)).count()
    if fits == 0 or reading == :option_name { return none }
    open = state.drafts.all_by(it => it.reading).under((id, group, reading.name, "open")).count()
    needs = Need.all.filter(need => {
      need != :nothing
        and state.drafts.count_by(it => it.reading, (id, group, reading.name, "open", need.name))
          > 0
    })

    Tally { reading, fits, open, needs }
  })
}

// Texts that can only be read one way show how their neighbors were probably meant, so this picks
// the reading that fits most of the group, among those that would settle something. It leaves a
// missing year, and any rounding, for the steward to add.
pub fn propose(state: State, id: Str, group: Str, shape: Str) -> Answer? {
  has_questions = state.count_in_group(id, group, :open) > 0
  if not has_questions and state.count_in_group(id, group, :answered) > 0 { return none }

  useful = tallies(state, id, group).filter(tally => tally.open > 0 or not has_questions)
  if useful.min_by(tally => -tally.fits) is some(best) {
    years_from: CenturyStart? = if best.needs.has(:years_from) { usual_years_from } else { none }
    return :read(Instruction { reading: best.reading, years_from })
  }

  for draft in state.drafts.all_with_key(it => it.group, (id, group)).limit(1).values() {
    if draft.candidates.first()?.meaning
        is some(:exact(:choice(option)) | :guess(:choice(option))) {
      return :set(:choice(option))
    }
  }

  if placeholders.has(shape) { :blank } else { none }
}
