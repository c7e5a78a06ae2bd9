// The tables, and the rules that the database keeps about them.
import server/db

pub type Migrations {}

// The server runs any new steps at startup. Add to the end, and never edit one that has run.
pub Migrations is db.Schema {
  steps = [
    db.app_id("6d3041ebc3905cd8"),
    db.step(
      "create_consultation",
      "create table consultation (id bigserial primary key, title text not null)",
    ),
  ]
}
