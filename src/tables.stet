// The routes for tables and their fields.
import error
import json { Json }
import server/http { Created, Reply, Request, Response }
import server/verbs { Verbs }
import ./access { Admin, Member }
import ./paging { Listing, PageQuery, listing }
import ./state { database, Field, Name, State, Table }

const max_fields = 100

pub fn add_routes(edit router: http.Router<Text>) {
  router.read("GET /tables", list_tables)
  router.write("POST /tables", add_table)
  router.read("GET /tables/:table", show_table)
  router.write("POST /tables/:table/fields", add_field)
}

data FieldView { name: Text, type_name: Text, conversion: Text? }
FieldView is Json { type_name as "type" }

data TableView is Json { name: Text, fields: List<FieldView>, records: Int }

fn view(state: State, table: Str) -> TableView {
  fields = state.fields.all().under(table).to_list().map((((_, name), field)) => {
    switched = state.conversion_of(table, name, :switched)
    type_name: Str = if switched is some((_, conversion)) {
      conversion.target.type_name()
    } else {
      "text"
    }

    FieldView { name, type_name, conversion: field.conversion }
  })

  TableView { name: table, fields, records: state.records.count_under(table) }
}

pub fn check_exists(state: State, table: Str) {
  if not state.tables.has(table) { fail error.not_found() }
}

fn list_tables(_: Member, request: Request, query: PageQuery) -> Listing<TableView> {
  database.read(request, state => {
    listing(state.tables.all().page(query.from, query.limit, (name, _) => view(state, name)))
  })
}

fn show_table(_: Member, request: Request, table: Str) -> TableView {
  database.read(request, state => {
    check_exists(state, table)
    view(state, table)
  })
}

data Named is Json { name: Name }

fn name_in_use() -> error.Error { error.conflict("That name is in use.", code: "taken") }

fn add_table(caller: Admin, request: Request, new: Named) -> Response {
  database.write(request, caller, (state, tx) => {
    if state.tables.has(new.name) { fail name_in_use() }
    state.tables.insert(new.name, Table { created: tx.now })
    Created(view(state, new.name)).respond()
  })
}

// Every field starts as text.
fn add_field(caller: Admin, request: Request, table: Str, new: Named) -> Response {
  database.write(request, caller, (state, _) => {
    check_exists(state, table)
    if state.fields.has((table, new.name)) { fail name_in_use() }
    if state.fields.count_under(table) >= max_fields {
      fail error.conflict("A table has at most {max_fields} fields.", code: "too_many_fields")
    }

    state.fields.insert((table, new.name), Field {})
    Created(view(state, table)).respond()
  })
}
