// Who may do what. One server holds one team's data, and every member may read all of it.
import error
import json { Json }
import server/http
import server/verbs
import ./state { database }

// Each role includes those above it. Accounts store the rank, so don't renumber these.
pub table Role | rank: Int {
  editor       | 0
  steward      | 1
  admin        | 2
}

pub Role is Json

// A caller is signed in as their headers arrive, and may be disabled before their body ends. The
// store would refuse their change, but not their read, so every route that reads takes this.
pub check Member { pub caller: http.SignedIn<Text> }

pub Member is verbs.Caller<Text> {
  checks = ["not disabled"]

  fn admit(take by: http.SignedIn<Text>, _given: (), edit _tx: verbs.NoDatabase) -> Member {
    if database.members().get(by.id)?.disabled != false {
      fail error.new(401, "the session has ended", code: "bad_key")
    }

    Member { caller: by }
  }
}

pub type Steward = verbs.HasRole<Text, 1>
pub type Admin = http.Staff<Text>
