// The tables, and the rules that the database keeps about them.
import server/db
import server/idempotency_sql
import server/members
import server/members_sql
import server/session_sql

pub const accounts: members_sql.Accounts = members_sql.Accounts {
  options: members.Options { names: :emails },
}

pub type Migrations {}

// The server runs any new steps at startup. Add to the end, and never edit one that has run.
pub Migrations is db.Schema {
  steps = [
    db.app_id("6d3041ebc3905cd8"),
    db.step(
      "create_consultation",
      "create table consultation (id bigserial primary key, title text not null)",
    ),
    members_sql.create_table,
    session_sql.create_table,
    idempotency_sql.create_table,
  ]
}
