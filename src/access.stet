// Who may do what. One server holds one team's data, and every member may read all of it.
import json { Json }
import server/http
import server/verbs

// Each role includes those above it. Accounts store the rank, so don't renumber these.
pub table Role | rank: Int {
  editor       | 0
  steward      | 1
  admin        | 2
}

pub Role is Json

pub type Member = http.SignedIn<Text>
pub type Steward = verbs.HasRole<Text, 1>
pub type Admin = http.Staff<Text>
