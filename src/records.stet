// The routes for records.
import error
import json { Json }
import server/http { Created, Reply, Request, Response }
import server/verbs { Verbs }
import ./access { Member }
import ./converter/cells
import ./entry { Entry }
import ./paging { Listing, PageQuery, listing }
import ./state { database, Record, State }
import ./tables
import ./validity { carries_on }

// Other writers wait for a change, so one request adds at most this many records, and values.
const max_import = 1_000

pub fn add_routes(edit router: http.Router<Text>) {
  router.read("GET /tables/:table/records", list_records)
  router.write("POST /tables/:table/records", add_records)
  router.read("GET /tables/:table/records/:id", show_record)
  router.write("PATCH /tables/:table/records/:id", edit_record)
  router.write("DELETE /tables/:table/records/:id", delete_record)
}

// By field. A null empties the field.
type Edits = Map<Text, Entry?>

data RecordView is Json { id: Text, values: Map<Text, Entry> }

fn view(state: State, table: Str, id: Str) -> RecordView {
  var values = Map<Text, Entry>()
  for (_, field) in state.fields.all().under(table).keys() {
    values[field] = cells.entry(state, table, field, id) else continue
  }

  RecordView { id, values }
}

fn check_exists(state: State, table: Str, id: Str) {
  if not state.records.has((table, id)) { fail error.not_found() }
}

fn apply(edit state: State, table: Str, id: Str, edits: Edits, now: Moment) {
  claim if succeeds { carries_on(old state, state, now) }

  for field, entry in edits {
    _ = error.check_field(field, state.fields.get((table, field)), "isn't a field of this table")
    cells.set_entry(edit state, table, field, id, entry, now) catch e {
      fail error.with_field(e, field)
    }
  }
}

fn list_records(_: Member, request: Request, table: Str, query: PageQuery) -> Listing<RecordView> {
  database.read(request, state => {
    tables.check_exists(state, table)
    rows = state.records.all().under(table)
    listing(rows.page(query.from, query.limit, ((_, id), _) => view(state, table, id)))
  })
}

fn show_record(_: Member, request: Request, table: Str, id: Str) -> RecordView {
  database.read(request, state => {
    check_exists(state, table, id)
    view(state, table, id)
  })
}

data NewRecords is Json { records: List<Edits> }
data NewIds is Json { ids: List<Text> }

fn add_records(member: Member, request: Request, table: Str, new: NewRecords) -> Response {
  if new.records.size > max_import or new.records.sum(edits => edits.size) > max_import {
    fail error.new(413, "Send at most {max_import} records, and as many values, at a time.")
  }

  database.write(request, member.caller, (state, tx) => {
    tables.check_exists(state, table)
    var ids = List<Text>()
    spec before = state
    spec now = tx.now
    for edits in new.records {
      invariant carries_on(before, state, now) and tx.now == now

      id = tx.new_id()
      state.records.insert((table, id), Record { created: tx.now })
      apply(edit state, table, id, edits, tx.now)
      ids.push(id)
    }

    Created(NewIds { ids }).respond()
  })
}

data RecordChange is Json { values: Edits }

fn edit_record(
  member: Member,
  request: Request,
  table: Str,
  id: Str,
  change: RecordChange,
) -> Response {
  database.write(request, member.caller, (state, tx) => {
    check_exists(state, table, id)
    apply(edit state, table, id, change.values, tx.now)
    http.json_of(200, view(state, table, id))
  })
}

fn delete_record(member: Member, request: Request, table: Str, id: Str) -> Response {
  database.write(request, member.caller, (state, tx) => {
    check_exists(state, table, id)
    remove(edit state, table, id, tx.now)
    http.empty(204)
  })
}

fn remove(edit state: State, table: Str, id: Str, now: Moment) {
  claim carries_on(old state, state, now)

  for (_, field) in state.fields.all().under(table).keys() {
    cells.set_cell(edit state, table, field, id, none, now)
  }

  state.records.remove((table, id))
}
