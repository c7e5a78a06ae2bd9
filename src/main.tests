import keys { FakeKeys }
import sql
import server/db { Schema }
import server/scenarios { anonymous }
import server/test_db

with scenarios
with Keys, KeyChecks = FakeKeys.with_keys([("DATABASE_URL", "".bytes)])

test "anyone can list the consultations" {
  inserts: [Sql] = ["insert into consultation (title) values ('Libraries')"]
  test_db.run(main, database.Migrations.steps, inserts: inserts, () => {
    expect anonymous().get("/consultations").text_at("items.0.title") == "Libraries"
  })
}
