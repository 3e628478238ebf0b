// The stored data, and the list of rules that every change to it has to follow.
import server/saved_state { Tx }
import server/store
import ./amount { Places }
import ./answer { Decision, need_of }
import ./draft { Draft, Status }
import ./rules
import ./validity { is_valid }
import ./value { Target, Value }

const name_characters = ascii_set("abcdefghijklmnopqrstuvwxyz0123456789_-")

// The name of a table or a field, which is also its id in a path.
pub type Name = Text
  where 1 <= it.size <= 64 and it.bytes.all(byte => name_characters.has(byte)),
    "must have 1 to 64 of a-z, 0-9, _ and -"

pub data Table { created: Moment }

// A field is text, unless its conversion has switched. It forgets one that's canceled or undone.
pub data Field { conversion: Text? = none }

pub data Record { created: Moment }

// What one record holds in one field. A record with nothing there has no cell. A conversion never
// edits a cell: once it has switched, the cell's value is looked up in its draft.
pub data Cell { text: Text, typed: Typed? = none }

// A value that was entered after this conversion switched. The cell's text is its standard form.
pub data Typed { conversion: Text, value: Value }

// An open conversion is switched or canceled, and a switched one may be undone.
pub type Stage = open | switched | canceled | undone

pub data Conversion {
  table: Text,
  field: Text,
  target: Target,
  stage: Stage = :open,
  started_by: Text,
  started_at: Moment,
  switched_at: Moment? = none,
  first_places: Places? = none,  // saved at the first change of places, for the two methods below
}

// True even if they've been changed back since.
pub fn Conversion.has_changed_places(self) -> Bool { @first_places is not none }

pub fn Conversion.starting_places(self) -> Places? { @first_places else @target.places() }

// A conversion, and then a reading, a group, a status and a need.
pub type ReadingKey = (Text, Text, Text, Text, Text)

// Each key begins with the conversion's id. Statuses, readings and needs go by their names.
pub data DraftIndexes {
  status: store.Index<(Text, Text)>,
  group: store.Index<(Text, Text)>,
  group_status: store.Index<(Text, Text, Text)>,
  reading: store.Index<ReadingKey>,
  uncounted: store.Index<ReadingKey>,       // the few of those that don't count for proposals
  unreadable: store.Index<(Text, Text)>,    // then group, for the questions that have no reading
  places_needed: store.Index<(Text, Int)>,  // by a record's own answer
}

pub DraftIndexes is store.Indexes<(Text, Text), Draft> {
  fn add_keys(edit self, key: (Text, Text), draft: Draft) {
    claim every found: (Text, Text) {
      @group.has(found) == ((old @group).has(found) or found == (key.0, draft.group))
    }

    claim every found: (Text, Text) {
      @status.has(found) == ((old @status).has(found) or found == (key.0, draft.status().name))
    }

    (id, status) = (key.0, draft.status().name)
    @status.add((id, status))
    @group.add((id, draft.group))
    @group_status.add((id, draft.group, status))
    if draft.is_unreadable_question() { @unreadable.add((id, draft.group)) }
    if draft.places_needed() > 0 { @places_needed.add((id, draft.places_needed())) }
    for candidate in draft.candidates {
      reading: ReadingKey =
        (id, candidate.reading.name, draft.group, status, need_of(candidate.meaning).name)
      if not candidate.counts_for_proposals(draft.candidates) { @uncounted.add(reading) }
      @reading.add(reading)
    }
  }
}

// A conversion's texts that have one shape. Each follows the first decision that fits it, of those
// that are in force for it.
pub data Group {
  shape: Text,
  decisions: List<Decision> = [],
  had_decisions: Bool = false,  // only for src/earlier.stet
}

// By conversion, and then the places that an amount which was set for the group needs.
pub data GroupIndexes { places_needed: store.Index<(Text, Int)> }

pub GroupIndexes is store.Indexes<(Text, Text), Group> {
  fn add_keys(edit self, key: (Text, Text), group: Group) {
    for decision in group.decisions {
      :set(:amount(amount)) = decision.answer else continue
      @places_needed.add((key.0, amount.places_needed()))
    }
  }
}

// Work that goes through a group's records, or the whole field's, a batch at a time. `after` is the
// last one done.
pub data Pass { after: Text = "", due: Moment }

// Stands in a pass's key where a group's id would.
pub const whole_field = ""

pub data PassIndexes { due: store.Due }

pub PassIndexes is store.Indexes<(Text, Text), Pass> {
  fn add_keys(edit self, _key: (Text, Text), pass: Pass) { @due.add(pass.due) }
}

pub data State {
  tables: store.Table<Text, Table> = store.Table(),
  fields: store.Table<(Text, Text), Field> = store.Table(),      // by table and name
  records: store.Table<(Text, Text), Record> = store.Table(),    // by table and id
  cells: store.Table<(Text, Text, Text), Cell> = store.Table(),  // by table, field and record
  conversions: store.Table<Text, Conversion> = store.Table(),

  // By conversion and record.
  drafts: store.Table<(Text, Text), Draft, store.InMemory, DraftIndexes> = store.Table(),

  // By conversion and group.
  groups: store.Table<(Text, Text), Group, store.InMemory, GroupIndexes> = store.Table(),
  passes: store.Table<(Text, Text), Pass, store.InMemory, PassIndexes> = store.Table(),

  build: Int? = none,  // the id of the last build to be started on this data
}

pub State is store.Tables

pub const database = saved_state.Database<State>.new()

// Returns the field's conversion and its id, if it has one that's at this stage.
pub fn State.conversion_of(self, table: Str, field: Str, stage: Stage) -> (Text, Conversion)? {
  id = try @fields.get((table, field))?.conversion
  conversion = @conversion(id)
  if conversion.stage == stage { (id, conversion) } else { none }
}

// For an id that was read from another row.
pub fn State.conversion(self, id: Str) -> Conversion {
  @conversions.get(id) else panic("a conversion is never removed")
}

// For a group that a draft or a pass names.
pub fn State.group(self, id: Str, group: Str) -> Group {
  @groups.get((id, group)) else panic("a group is kept as long as its drafts are")
}

pub fn State.is_working(self, id: Str) -> Bool {
  claim every group: Text { result or @passes.row((id, group)) is none }

  @passes.count_under(id) > 0
}

// True while some of the conversion's drafts may be missing, or be for an earlier number of places,
// or have an earlier build's readings.
pub fn State.is_reading(self, id: Str) -> Bool { @passes.has((id, whole_field)) }

pub fn State.count_drafts(self, id: Str, status: Status) -> Int {
  claim every record: Text {
    if @drafts.row((id, record))?.status() == status { result > 0 }
  }

  @drafts.count_by(it => it.status, (id, status.name))
}

pub fn State.count_in_group(self, id: Str, group: Str, status: Status) -> Int {
  @drafts.count_by(it => it.group_status, (id, group, status.name))
}

pub State is saved_state.Stored {
  keeps_members = true

  fn rules(before: State, after: State, edit tx: Tx) {
    // A new table has to be named here, as a reminder to give it rules.
    State {
      tables: _,
      fields: _,
      records: _,
      cells: _,
      conversions: _,
      drafts: _,
      groups: _,
      passes: _,
      build: _,
    } = after

    // These five are also proved, which takes a name for each result.
    stages_are_in_order = rules.stages_are_in_order(before, after)
    terms_are_kept = rules.terms_are_kept(before, after)
    places_change_while_open = rules.places_change_while_open(before, after)
    switch_dates_are_set_once = rules.switch_dates_are_set_once(before, after, tx.now)
    originals_are_kept = rules.originals_are_kept(before, after)

    // Who may change what.
    tx.guard_rule("only an administrator adds a table", rules.admins_add_tables(before, after, tx))
    tx.guard_rule(
      "only an administrator changes a field",
      rules.admins_change_fields(before, after, tx),
    )
    tx.guard_rule(
      "only a person changes what a record holds",
      rules.people_change_cells(before, after, tx),
    )

    // A conversion's course.
    tx.guard_rule("a conversion goes through its stages in order", stages_are_in_order)
    tx.guard_rule(
      "a conversion keeps its field, its start and its target, apart from the places",
      terms_are_kept,
    )
    tx.guard_rule("the places only change while the conversion is open", places_change_while_open)
    tx.guard_rule(
      "only an administrator changes the places",
      rules.admins_change_places(before, after, tx),
    )
    tx.guard_rule("a switch is dated, and keeps its date", switch_dates_are_set_once)

    // No edit and no original is lost.
    tx.guard_rule(
      "an edit during a conversion is converted again",
      rules.edits_are_drafted(before, after),
    )
    tx.guard_rule(
      "a draft is of its record's present text",
      rules.drafts_match_cells(before, after),
    )
    tx.guard_rule("the originals never change after the switch", originals_are_kept)
    tx.guard_rule(
      "a field switches with every record, and no question",
      rules.switches_when_ready(before, after),
    )

    // A doubtful value is only converted as a steward chose.
    tx.guard_rule(
      "only a steward answers for a group, in their own name",
      rules.stewards_answer_groups(before, after, tx),
    )

    // Each walk through the changed drafts takes time, so these four share one.
    _ = after.drafts.all_changes(before.drafts, ((id, _), earlier, later) => {
      draft = later else return true
      tx.guard_rule(
        "a draft only follows an answer that its group has",
        rules.followed_answer_exists(after, id, draft),
      )
      tx.guard_rule(
        "only a steward answers for a record, in their own name",
        rules.steward_answers_record(earlier, draft, tx),
      )
      tx.guard_rule(
        "blanking a mixed group spares each text that has a reading",
        rules.reading_is_spared(after, id, draft),
      )
      tx.guard_rule(
        "no amount is rounded to fewer places than were agreed to",
        rules.rounding_is_agreed(after, id, draft),
      )
      true
    })

    // These are proved for every route and job. Only tests skip the proofs, to break a rule.
    if not tx.skips_proof {
      proved require if is_valid(before) { is_valid(after) }
      proved require if is_valid(before) { stages_are_in_order }
      proved require if is_valid(before) { terms_are_kept }
      proved require if is_valid(before) { places_change_while_open }
      proved require if is_valid(before) { switch_dates_are_set_once }
      proved require if is_valid(before) { originals_are_kept }
    }
  }
}
