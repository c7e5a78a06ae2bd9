// Helpers for the tests that run the real server beside an empty database.
import json
import server/db { Schema }
import server/scenarios { Reply, TestClient, anonymous, as_user }
import server/test_db
import ./database
import ./main

pub fn with_server(scene: fn()) {
  settings: [Str] = ["ADMIN_EMAIL=admin@example.com", "ADMIN_PASSWORD=a long password"]
  test_db.run(main.main, database.Migrations.steps, settings: settings, scene)
}

pub fn login_of(name: Str) -> Text {
  json.object().put("email", "{name}@example.com").put("password", "a long password").finish()
}

pub fn signed_up(name: Str) -> TestClient {
  as_user(name).with_login(anonymous().post("/accounts", login_of(name)))
}

pub fn logged_in(name: Str) -> TestClient {
  as_user(name).with_login(anonymous().post("/login", login_of(name)))
}

pub fn give_role(by: TestClient, id: Str, role: Str) -> Reply {
  by.put("/accounts/{id}/role", json.object().put("role", role).finish())
}

pub fn add_staff(name: Str, role: Str) -> TestClient {
  account = anonymous().post("/accounts", login_of(name))
  expect give_role(logged_in("admin"), account.text_at("id"), role).status() == 204
  as_user(name).with_login(account)
}
