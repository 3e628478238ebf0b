// The routes for tables and their fields.
import error
import json { Json }
import server/http { Created, Reply, Request, Response }
import server/verbs { Verbs }
import ./access { Admin }
import ./state { database, Name, Table }

pub fn add_routes(edit router: http.Router<Text>) { router.write("POST /tables", add_table) }

data Named is Json { name: Name }

fn add_table(caller: Admin, request: Request, new: Named) -> Response {
  database.write(request, caller, (state, tx) => {
    if state.tables.has(new.name) { fail error.conflict("That name is in use.", code: "taken") }
    state.tables.insert(new.name, Table { created: tx.now })
    Created(new).respond()
  })
}
