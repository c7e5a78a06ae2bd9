// Signing up, logging in, and giving staff their roles.
import json { Json }
import server/db { Tx }
import server/http { Anyone, NoLimit, Request, Response, SignedIn, Staff }
import server/members
import server/verbs { Verbs }
import ./access { Role }
import ./database

pub fn add_routes(edit router: http.Router<Text>) {
  router.with(members.slow, group => {  // These hash a password.
    group.write("POST /accounts", sign_up)
    group.write("POST /login", log_in)
  })

  router.write("POST /logout", log_out)
  router.change("PUT /accounts/:id/role", set_role)
}

// server/members limits the rate of sign-ups and logins itself.
fn sign_up(_: Anyone<NoLimit>, request: Request) -> Response {
  login = members.login_in(request, "email")
  members.sign_up_and_log_in(request, login, database.accounts, (_, member) => {
    http.json(201, json.object().put("id", member.id).finish())
  })
}

fn log_in(_: Anyone<NoLimit>, request: Request) -> Response {
  members.log_in(request, members.login_in(request, "email"), database.accounts, (_, member) => {
    http.json(200, json.object().put("id", member.id).finish())
  })
}

fn log_out(caller: SignedIn<Text>, request: Request) -> Response {
  members.log_out(request, caller, database.accounts)
}

data NewRole is Json { role: Role }

fn set_role(staff: Staff<Text>, edit tx: Tx, id: Str, new: NewRole) {
  permission = access.permission_to_set_roles(staff)
  members.set_role(edit tx, id, new.role.rank, permission, database.accounts)
}
