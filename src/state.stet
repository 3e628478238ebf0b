// The stored data, and the rules that every change to it has to follow.
import server/saved_state { Tx }
import server/store
import ./access { Role }
import ./amount { Places }
import ./answer { Decision, need_of }
import ./draft { Draft, Status }
import ./shape { is_one_text }
import ./validity { is_valid }
import ./value { AmountType, Target, Value }

const name_characters = ascii_set("abcdefghijklmnopqrstuvwxyz0123456789_-")

// The name of a table or a field, which is also its id in a path.
pub type Name = Text
  where 1 <= it.size <= 64 and it.bytes.all(byte => name_characters.has(byte)),
    "must have 1 to 64 of a-z, 0-9, _ and -"

pub data Table { created: Moment }

// A field is text, unless its conversion has switched. It forgets one that's canceled or undone.
pub data Field { conversion: Text? = none }

pub data Record { created: Moment }

// What one record holds in one field. A record with nothing there has no cell. A conversion never
// edits a cell: once it has switched, the cell's value is looked up in its draft.
pub data Cell { text: Text, typed: Typed? = none }

// A value that was entered after this conversion switched. The cell's text is its standard form.
pub data Typed { conversion: Text, value: Value }

// An open conversion is switched or canceled, and a switched one may be undone.
pub type Stage = open | switched | canceled | undone

// A small field may switch in the change that starts its conversion, which has no stage before it.
pub table may_follow(earlier: Stage?, later: Stage?) -> Bool {
  none            | some(:open) or some(:switched)   => true
  some(:open)     | some(:open) or some(:switched) or some(:canceled) => true
  some(:switched) | some(:switched) or some(:undone) => true
  some(:canceled) | some(:canceled)                  => true
  some(:undone)   | some(:undone)                    => true
  _               | _                                => false
}

pub data Conversion {
  table: Text,
  field: Text,
  target: Target,
  stage: Stage = :open,
  started_by: Text,
  started_at: Moment,
  switched_at: Moment? = none,
  first_places: Places? = none,  // saved at the first change of places, for the two methods below
}

// True even if they've been changed back since.
pub fn Conversion.has_changed_places(self) -> Bool { @first_places is not none }

pub fn Conversion.starting_places(self) -> Places? { @first_places else @target.places() }

// Each key begins with the conversion's id. Statuses, readings and needs go by their names.
pub data DraftIndexes {
  status: store.Index<(Text, Text)>,
  group: store.Index<(Text, Text)>,
  group_status: store.Index<(Text, Text, Text)>,
  reading: store.Index<(Text, Text, Text, Text, Text)>,  // then reading, group, status and need
  far_fetched: store.Index<(Text, Text, Text, Text)>,  // then reading, group and status
  unreadable: store.Index<(Text, Text)>,  // then group, for the questions that have no reading
  places_needed: store.Index<(Text, Int)>,  // by a record's own answer
}

pub DraftIndexes is store.Indexes<(Text, Text), Draft> {
  fn add_keys(edit self, key: (Text, Text), draft: Draft) {
    claim every found: (Text, Text) {
      @group.has(found) == ((old @group).has(found) or found == (key.0, draft.group))
    }

    claim every found: (Text, Text) {
      @status.has(found) == ((old @status).has(found) or found == (key.0, draft.status().name))
    }

    (id, status) = (key.0, draft.status().name)
    @status.add((id, status))
    @group.add((id, draft.group))
    @group_status.add((id, draft.group, status))
    if draft.is_unreadable_question() { @unreadable.add((id, draft.group)) }
    if draft.places_needed() > 0 { @places_needed.add((id, draft.places_needed())) }
    for candidate in draft.candidates {
      @reading.add(
        (id, candidate.reading.name, draft.group, status, need_of(candidate.meaning).name)
      )

      if candidate.is_far_fetched(draft.candidates) {
        @far_fetched.add((id, candidate.reading.name, draft.group, status))
      }
    }
  }
}

// A conversion's texts that have one shape. Each follows the first decision that fits it, of those
// that are in force for it.
pub data Group {
  shape: Text,
  decisions: List<Decision> = [],
  had_decisions: Bool = false,  // only for src/earlier.stet
}

// By conversion, and then the places that an amount which was set for the group needs.
pub data GroupIndexes { places_needed: store.Index<(Text, Int)> }

pub GroupIndexes is store.Indexes<(Text, Text), Group> {
  fn add_keys(edit self, key: (Text, Text), group: Group) {
    for decision in group.decisions {
      :set(:amount(amount)) = decision.answer else continue
      @places_needed.add((key.0, amount.places_needed()))
    }
  }
}

// Work that goes through a group's records, or the whole field's, a batch at a time. `after` is the
// last one done.
pub data Pass { after: Text = "", due: Moment }

// Stands in a pass's key where a group's id would.
pub const whole_field = ""

pub data PassIndexes { due: store.Due }

pub PassIndexes is store.Indexes<(Text, Text), Pass> {
  fn add_keys(edit self, _key: (Text, Text), pass: Pass) { @due.add(pass.due) }
}

pub data State {
  tables: store.Table<Text, Table> = store.Table(),
  fields: store.Table<(Text, Text), Field> = store.Table(),      // by table and name
  records: store.Table<(Text, Text), Record> = store.Table(),    // by table and id
  cells: store.Table<(Text, Text, Text), Cell> = store.Table(),  // by table, field and record
  conversions: store.Table<Text, Conversion> = store.Table(),

  // By conversion and record.
  drafts: store.Table<(Text, Text), Draft, store.InMemory, DraftIndexes> = store.Table(),

  // By conversion and group.
  groups: store.Table<(Text, Text), Group, store.InMemory, GroupIndexes> = store.Table(),
  passes: store.Table<(Text, Text), Pass, store.InMemory, PassIndexes> = store.Table(),

  build: Int? = none,  // the id of the last build to be started on this data
}

pub State is store.Tables

pub const database = saved_state.Database<State>.new()

// Returns the field's conversion and its id, if it has one that's at this stage.
pub fn State.conversion_of(self, table: Str, field: Str, stage: Stage) -> (Text, Conversion)? {
  id = try @fields.get((table, field))?.conversion
  conversion = @conversion(id)
  if conversion.stage == stage { (id, conversion) } else { none }
}

// For an id that was read from another row.
pub fn State.conversion(self, id: Str) -> Conversion {
  @conversions.get(id) else panic("a conversion is never removed")
}

// For a group that a draft or a pass names.
pub fn State.group(self, id: Str, group: Str) -> Group {
  @groups.get((id, group)) else panic("a group is kept as long as its drafts are")
}

pub fn State.is_working(self, id: Str) -> Bool {
  claim every group: Text { result or @passes.row((id, group)) is none }

  @passes.count_under(id) > 0
}

// True while some of the conversion's drafts may be missing, or be for an earlier number of places,
// or have an earlier build's readings.
pub fn State.is_reading(self, id: Str) -> Bool { @passes.has((id, whole_field)) }

pub fn State.count_drafts(self, id: Str, status: Status) -> Int {
  claim every record: Text {
    if @drafts.row((id, record))?.status() == status { result > 0 }
  }

  @drafts.count_by(it => it.status, (id, status.name))
}

pub fn State.count_in_group(self, id: Str, group: Str, status: Status) -> Int {
  @drafts.count_by(it => it.group_status, (id, group, status.name))
}

// True if it's the one that was given, with at most the places that an earlier version left out.
fn is_same_decision(decision: Decision, given: Decision) -> Bool {
  decision == Decision { ..given, places: given.places else decision.places }
}

pub State is saved_state.Stored {
  keeps_members = true

  fn rules(before: State, after: State, edit tx: Tx) {
    State { tables, fields, records: _, cells, conversions, drafts, groups, passes: _, build: _ } =
      after
    is_admin = tx.role >= Role.admin.rank

    tx.guard_rule(
      "only an administrator adds a table",
      tables.all_changes(before.tables, (_, _, _) => is_admin),
    )

    tx.guard_rule(
      "only an administrator changes a field",
      fields.all_changes(before.fields, (_, _, _) => is_admin),
    )

    // Background work has no user, so it can't touch what people typed.
    tx.guard_rule(
      "only a person changes what a record holds",
      cells.all_changes(before.cells, (_, _, _) => tx.user_id != ""),
    )

    stages_are_in_order = conversions.all_changes(before.conversions, (_, earlier, later) => {
      may_follow(earlier?.stage, later?.stage)
    })

    tx.guard_rule("a conversion goes through its stages in order", stages_are_in_order)

    targets_are_fixed = conversions.all_changes(before.conversions, (_, earlier, later) => {
      (some(was), some(now)) = (earlier, later) else return true
      kept = Conversion { ..was, stage: now.stage, switched_at: now.switched_at }
      (:amount(had), :amount(has)) = (was.target, now.target) else return now == kept
      if had.places == has.places { return now == kept }
      now == Conversion {
        ..kept,
        target: :amount(AmountType { ..had, places: has.places }),
        first_places: was.first_places else had.places,
      }
    })

    tx.guard_rule(
      "a conversion keeps its field, its start and its target, apart from the places",
      targets_are_fixed,
    )

    places_change_while_open = conversions.all_changes(before.conversions, (_, earlier, later) => {
      was = earlier else return true
      later?.target == was.target or was.stage == :open
    })

    tx.guard_rule("the places only change while the conversion is open", places_change_while_open)

    tx.guard_rule(
      "only an administrator changes the places",
      conversions.all_changes(before.conversions, (_, earlier, later) => {
        is_admin or earlier is none or later?.target == earlier?.target
      }),
    )

    switches_are_dated = conversions.all_changes(before.conversions, (_, earlier, later) => {
      conversion = later else return true
      expected: Moment? = match conversion.stage {
        :open | :canceled => none
        :switched | :undone => earlier?.switched_at else tx.now
      }

      conversion.switched_at == expected
    })

    tx.guard_rule("a switch is dated, and keeps its date", switches_are_dated)

    edits_are_drafted = cells.all_changes(before.cells, ((table, field, record), _, cell) => {
      (id, _) = before.conversion_of(table, field, :open) else return true
      drafts.get((id, record))?.original == cell?.text
    })

    tx.guard_rule("an edit during a conversion is converted again", edits_are_drafted)

    drafts_match = drafts.all_changes(before.drafts, ((id, record), _, draft) => {
      conversion = conversions.get(id) else return false
      if conversion.stage == :canceled { return draft is none }
      draft?.original == cells.get((conversion.table, conversion.field, record))?.text
    })

    tx.guard_rule("a draft is of its record's present text", drafts_match)

    originals_are_kept = drafts.all_changes(before.drafts, ((id, _), _, _) => {
      before.conversions.get(id)?.switched_at is none
    })

    tx.guard_rule("the originals never change after the switch", originals_are_kept)

    // With the rules above, equal counts mean that every cell has a draft of its present text.
    switches_when_ready = conversions.all_changes(before.conversions, (id, earlier, later) => {
      conversion = later else return false
      if conversion.stage != :switched or earlier?.stage == :switched { return true }
      after.count_drafts(id, :open) == 0
        and not after.is_working(id)
        and drafts.count_under(id) == cells.count_under((conversion.table, conversion.field))
    })

    tx.guard_rule("a field switches with every record, and no question", switches_when_ready)

    is_steward = tx.role >= Role.steward.rank
    stewards_decide = groups.all_changes(before.groups, ((id, _), earlier, later) => {
      if later is none { return conversions.get(id)?.stage == :canceled }
      (old_decisions, new_decisions) = (earlier?.decisions else [], later?.decisions else [])
      new_decisions == old_decisions
        or (is_steward and new_decisions.all(it => it.by == tx.user_id or old_decisions.has(it)))
    })

    tx.guard_rule("only a steward answers for a group, in their own name", stewards_decide)

    choices_are_real = drafts.all_changes(before.drafts, ((id, _), earlier, later) => {
      draft = later else return true
      follows_its_group = draft.outcome is not :chosen(_, decision, :group)
        or (groups.get((id, draft.group)) is some(group)
          and group.decisions.any(given => is_same_decision(decision, given)))
      own = draft.own_decision() else return follows_its_group
      is_kept = earlier is some(was)
        and was.original == draft.original
        and was.own_decision() is some(given)
        and is_same_decision(own, given)
      follows_its_group and (is_kept or (is_steward and own.by == tx.user_id))
    })

    tx.guard_rule("a doubtful value is only converted by a steward's choice", choices_are_real)

    readings_are_spared = drafts.all_changes(before.drafts, ((id, _), _, later) => {
      draft = later else return true
      :chosen(made, _, :group) = draft.outcome else return true
      made.value is not none
        or draft.candidates.is_empty()
        or (groups.get((id, draft.group)) is some(group) and is_one_text(group.shape))
    })

    tx.guard_rule("blanking a mixed group spares each text that has a reading", readings_are_spared)

    rounding_is_agreed = drafts.all_changes(before.drafts, ((id, _), _, later) => {
      some(:chosen(made, decision, _)) = later?.outcome else return true
      some(:amount(amount)) = made.value else return true
      agreed = (decision.places else conversions.get(id)?.first_places) else return true
      not made.is_rounded or amount.fraction.size >= agreed
    })

    tx.guard_rule("no amount is rounded to fewer places than were agreed to", rounding_is_agreed)

    // These are proved for every route and job. Only tests skip the proofs, to break a rule.
    if not tx.skips_proof {
      proved require if is_valid(before) { is_valid(after) }
      proved require if is_valid(before) { stages_are_in_order }
      proved require if is_valid(before) { targets_are_fixed }
      proved require if is_valid(before) { places_change_while_open }
      proved require if is_valid(before) { switches_are_dated }
      proved require if is_valid(before) { originals_are_kept }
    }
  }
}
