// The team's accounts. The first administrator comes from the server's settings, and adds the rest.
import error
import json { Json }
import server/account { Password }
import server/http { Anyone, Created, NoLimit, Reply, Request, Response }
import server/members
import server/verbs { Verbs }
import ./access { Admin, Member, Role }
import ./state { database }

pub fn add_routes(edit router: http.Router<Text>) {
  router.write("POST /logout", log_out)
  router.read("GET /members", list_members)
  router.write("DELETE /members/:id", disable_member)

  // These hash a password, so they get a longer time limit.
  router.with(members.slow, group => {
    group.write("POST /login", log_in)
    group.write("POST /members", add_member)
    group.write("POST /password", change_password)
  })
}

// server/members limits the rate of this itself.
fn log_in(_: Anyone<NoLimit>, request: Request) -> Response {
  members.log_in_by_name(request, database)
}

fn log_out(member: Member, request: Request) -> Response {
  members.log_out(request, member.caller, database)
}

data MemberView is Json { id: Text, name: Text, role: Role, is_disabled: Bool = false }
data MemberList is Json { members: List<MemberView> }

fn list_members(_: Member) -> MemberList {
  MemberList {
    members: database.members().list().items.map(member => {
      role = Role.all.first_where(role => role.rank == member.role)
        else panic("every account was given one of the roles")
      MemberView { id: member.id, name: member.name, role, is_disabled: member.disabled }
    }),
  }
}

data NewMember is Json { name: Text, password: Text, role: Role }

fn add_member(caller: Admin, request: Request, new: NewMember) -> Response {
  hash = members.hash_password(new.password, database)
  database.write(request, caller, (_, tx) => {
    member = members.add_account(edit tx, new.name, hash, database)
    members.set_role(edit tx, member.id, new.role.rank, members.as_staff(caller), database)
    Created(MemberView { id: member.id, name: member.name, role: new.role }).respond()
  })
}

// The account is kept, so that the answers that they gave still have a name.
fn disable_member(caller: Admin, request: Request, id: Str) -> Response {
  database.write(request, caller, (_, tx) => {
    // The store refuses a caller who was disabled meanwhile, so this leaves one who isn't.
    if id == tx.user_id { fail error.forbidden(code: "outranked") }

    // `as_staff` wouldn't cover another administrator.
    members.disable(edit tx, id, members.allowed_by_app(), database)
    tx.guard_rule(
      "there is always an administrator who isn't disabled",
      tx.members.list().items.any(member => member.role == Role.admin.rank and not member.disabled),
    )

    http.empty(204)
  })
}

data PasswordChange is Json { old_password: Password, new_password: Password }

fn change_password(member: Member, request: Request, change: PasswordChange) -> Response {
  members.new_password(
    request,
    member.caller,
    change.old_password,
    change.new_password,
    database,
    (_, changed) => changed.to_response(),
  )
}
