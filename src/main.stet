// A public consultation service on Postgres. Any number of copies can share the database.
// NOTES.md has the rules that must always hold.

import cores
import settings
import system
import server/config
import server/db { Db }
import server/http
import server/members
import server/members_sql
import server/session
import server/session_sql
import ./access { Role }
import ./accounts
import ./consultations
import ./database
import ./points
import ./topics
import ./tagging
import ./regrouping
import ./reading
import ./rereading
import ./withdrawals
import ./submissions

// A write asks for no response but its caller's, and has taken their lock first.
claim before access.editable_response(_, sender) inside db.transaction {
  any access.lock_sender(_, me) returned _ { me.id == sender.id }
}

// Nobody deletes another's account.
claim before members.remove_account(_, id, _, _) inside db.transaction {
  any access.lock_sender(_, me) returned _ { me.id == id }
}

fn add_routes(edit router: http.Router<Text>) {
  accounts.add_routes(edit router)
  consultations.add_routes(edit router)
  submissions.add_routes(edit router)
  withdrawals.add_routes(edit router)
  reading.add_routes(edit router)
  regrouping.add_routes(edit router)
  tagging.add_routes(edit router)
  points.add_routes(edit router)
  topics.add_routes(edit router)
  router.health("/healthz", () => true)
}

pub fn main() {
  system.private_file_modes()
  host = settings.host("HOST") else "127.0.0.1"
  port = settings.port("PORT") else 8080
  http_config = http.Config { max_body: 65_536, staff_role: Role.analyst.rank }
  http_config.validate(host)  // This comes first, since a migration can't be undone.

  var opened = db.open_from_settings(db.all_read_committed())
  opened.migrate<database.Migrations>()
  with Db = opened {
    members.add_admin_from_env("ADMIN_EMAIL", "ADMIN_PASSWORD", database.accounts, Role.admin.rank)
    rereading.catch_up()
  }

  cores.each(config.core_count(port), _ => {
    with Db = opened, session.Sessions = session_sql.in_db() {
      http.serve(
        host,
        port,
        http_config,
        request => members_sql.identify_caller(request, database.accounts),
        http.json_errors,
        add_routes,
      )
    }
  })
}
