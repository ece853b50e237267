// The consultancy's people. Nobody signs up: the first engineer comes from the server's settings,
// and engineers add everyone else.
import error
import json { Json }
import server/account
import server/http { Anyone, Created, NoLimit, Reply, Request, Response, SignedIn, Staff }
import server/members { Member }
import server/verbs { Verbs }
import ./state { database, engineer_role }

pub fn add_routes(edit router: http.Router<Text>) {
  router.write("POST /logout", log_out)
  router.read("GET /members", list)
  router.write("DELETE /members/:id", disable)

  // Hashing a password needs a longer time limit.
  router.with(members.slow, group => {
    group.write("POST /login", log_in)
    group.write("POST /password", change_password)
    group.write("POST /members", add)
  })
}

// server/members limits guesses itself.
fn log_in(_: Anyone<NoLimit>, request: Request) -> Response {
  members.log_in_by_name(request, database)
}

fn log_out(caller: SignedIn<Text>, request: Request) -> Response {
  members.log_out(request, caller, database)
}

data NewPassword is Json { password: account.Password, new_password: account.Password }

fn change_password(caller: SignedIn<Text>, request: Request, sent: NewPassword) -> Response {
  members.new_password(request, caller, sent.password, sent.new_password, database, (_, member) => {
    member.to_response()
  })
}

type Role = lead | engineer
data MemberView is Json { id: Text, name: Text, role: Role, disabled: Bool }

fn view(member: Member) -> MemberView {
  role: Role = if member.role >= engineer_role { :engineer } else { :lead }
  MemberView { id: member.id, name: member.name, role, disabled: member.disabled }
}

data Members is Json { members: List<MemberView> }

fn list(_: Staff<Text>) -> Members {
  Members { members: database.members().list().items.map(view) }
}

data NewMember is Json { name: Text, password: Text, role: Role }

fn add(caller: Staff<Text>, request: Request, new: NewMember) -> Response {
  password = members.hash_password(new.password, database)
  database.write(request, caller, (_, tx) => {
    id = members.add_account(edit tx, new.name, password, database).id
    if new.role is :engineer {
      members.set_role(edit tx, id, engineer_role, members.as_staff(caller), database)
    }

    Created(MemberView { id, name: new.name, role: new.role, disabled: false }).respond()
  })
}

// A member is disabled and not removed, since the history names them.
fn disable(caller: Staff<Text>, request: Request, id: Str) -> Response {
  database.write(request, caller, (state, tx) => {
    _ = error.found(tx.members.get(id))

    // Engineers may disable each other, and this leaves at least one.
    if id == tx.user_id {
      fail error.conflict("You can't disable yourself.", code: "self")
    }

    members.disable(edit tx, id, members.allowed_by_app(), database)
    state.remove_approvals_by(id)
    http.empty(204)
  })
}
