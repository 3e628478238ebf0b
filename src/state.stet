// The stored data, and the rules that every change to it has to follow.
import server/saved_state { Tx }
import server/store
import ./access { Role }

const name_characters = ascii_set("abcdefghijklmnopqrstuvwxyz0123456789_-")

// The name of a table or a field, which is also its id in a path.
pub type Name = Text
  where 1 <= it.size <= 64 and it.bytes.all(byte => name_characters.has(byte)),
    "must have 1 to 64 of a-z, 0-9, _ and -"

pub data Table { created: Moment }

pub data State { tables: store.Table<Text, Table> = store.Table() }
pub State is store.Tables

pub const database = saved_state.Database<State>.new()

pub State is saved_state.Stored {
  keeps_members = true

  fn rules(before: State, after: State, edit tx: Tx) {
    State { tables } = after
    is_admin = tx.role >= Role.admin.rank

    tx.guard_rule(
      "only an administrator adds a table",
      tables.all_changes(before.tables, (_, _, _) => is_admin),
    )
  }
}
