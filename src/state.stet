// The stored data, and the rules that every change to it has to follow.
import server/saved_state { Tx }
import server/store
import ./access { Role }

const name_characters = ascii_set("abcdefghijklmnopqrstuvwxyz0123456789_-")

// The name of a table or a field, which is also its id in a path.
pub type Name = Text
  where 1 <= it.size <= 64 and it.bytes.all(byte => name_characters.has(byte)),
    "must have 1 to 64 of a-z, 0-9, _ and -"

pub data Table { created: Moment }

pub data Field {}
pub data Record { created: Moment }

// What one record holds in one field. A record with nothing there has no cell.
pub data Cell { text: Text }

pub data State {
  tables: store.Table<Text, Table> = store.Table(),
  fields: store.Table<(Text, Text), Field> = store.Table(),      // by table and name
  records: store.Table<(Text, Text), Record> = store.Table(),    // by table and id
  cells: store.Table<(Text, Text, Text), Cell> = store.Table(),  // by table, field and record
}

pub State is store.Tables

pub const database = saved_state.Database<State>.new()

pub State is saved_state.Stored {
  keeps_members = true

  fn rules(before: State, after: State, edit tx: Tx) {
    State { tables, fields, records: _, cells } = after
    is_admin = tx.role >= Role.admin.rank

    tx.guard_rule(
      "only an administrator adds a table",
      tables.all_changes(before.tables, (_, _, _) => is_admin),
    )

    tx.guard_rule(
      "only an administrator changes a field",
      fields.all_changes(before.fields, (_, _, _) => is_admin),
    )

    // Background work has no user, so it can't touch what people typed.
    tx.guard_rule(
      "only a person changes what a record holds",
      cells.all_changes(before.cells, (_, _, _) => tx.user_id != ""),
    )
  }
}
