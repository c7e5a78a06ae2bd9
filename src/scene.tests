// Helpers for the tests that run the real server beside a database. samples.tests has texts.
import json
import sql
import server/db { Schema }
import server/scenarios { Reply, TestClient, anonymous, as_user }
import server/test_db
import ./database
import ./main

// ## Starting a scene

pub fn with_server(scene: fn()) { with_database(database.Migrations.steps, [], scene) }

// The server starts on a database that has had these migrations, and then these inserts.
pub fn with_database(migrations: [db.Step], inserts: [Sql], scene: fn()) {
  settings: [Str] = ["ADMIN_EMAIL=admin@example.com", "ADMIN_PASSWORD=a long password"]
  test_db.run(main.main, migrations, settings: settings, inserts: inserts, scene)
}

// Runs a scene on a server that has consultation 1.
pub fn with_consultation(scene: fn()) {
  with_server(() => {
    expect logged_in("admin").post("/consultations", `{"title":"Libraries"}`).int_at("id") == 1
    scene()
  })
}

pub fn with_two_consultations(scene: fn()) {
  with_consultation(() => {
    expect logged_in("admin").post("/consultations", `{"title":"Buses"}`).int_at("id") == 2
    scene()
  })
}

// Runs a scene that has consultation 1 and its topic 1, and gives it an analyst.
pub fn with_topic(scene: fn(TestClient)) {
  with_consultation(() => {
    al = add_staff("al", "analyst")
    make_topic(al, [])
    scene(al)
  })
}

// ## People and their responses

pub fn login_of(name: Str) -> Text {
  json.object().put("email", "{name}@example.com").put("password", "a long password").finish()
}

pub fn signed_up(name: Str) -> TestClient {
  as_user(name).with_login(anonymous().post("/accounts", login_of(name)))
}

pub fn logged_in(name: Str) -> TestClient {
  as_user(name).with_login(anonymous().post("/login", login_of(name)))
}

pub fn give_role(by: TestClient, id: Str, role: Str) -> Reply {
  by.put("/accounts/{id}/role", json.object().put("role", role).finish())
}

pub fn add_staff(name: Str, role: Str) -> TestClient {
  account = anonymous().post("/accounts", login_of(name))
  expect give_role(logged_in("admin"), account.text_at("id"), role).status() == 204
  as_user(name).with_login(account)
}

pub const own_response: Str = "/consultations/1/response"
pub const other_response: Str = "/consultations/2/response"

pub fn submission(name: Str, text: Str, publication: Str = "named") -> Text {
  json.object().put("name", name).put("publication", publication).put("text", text).finish()
}

// Signs someone up, and sends their response to consultation 1.
pub fn respondent(name: Str, text: Str, publication: Str = "named") -> TestClient {
  client = signed_up(name)
  expect client.put(own_response, submission(name, text, publication)).status() == 201
  client
}

// ## What the database has

pub fn count_of(query: Sql) -> Int {
  cell = test_db.rows(query)[0][0] else panic("a count is never null")
  cell.to_int() else panic("a count is a number")
}

// Every row of every table, including the library's.
pub fn all_rows() -> List<Text> {
  test_db.rows("""
    select tablename || ' ' || stored::text from pg_tables, unnest(xpath(
      '/table/row', query_to_xml(format('select * from %I', tablename), true, false, ''))) stored
    where schemaname = 'public'
    """)
    .map(cells => cells[0] else panic("a row is never null"))
}

// st_rule_turns only has counters, by which writes take turns to check a rule.
pub fn kept_rows() -> List<Text> {
  all_rows().filter(row => not row.starts_with("st_rule_turns "))
}

pub fn is_stored(text: Str) -> Bool { all_rows().any(row => row.contains(text)) }

// The ids of the responses in each group of consultation 1, as in "1 2 | 3".
pub fn grouped() -> Text {
  groups = test_db.rows("""
    select string_agg(id::text, ' ' order by id) from response
    where consultation_id = 1 group by group_id order by min(id)
    """)
  groups.map(cells => cells[0] else panic("a group has a response")).join(" | ")
}

// ## Topics and points, in consultation 1

// The view of topic 1.
pub const view: Str = "/consultations/1/topics/1"

pub fn add_topic(analyst: TestClient, name: Str) -> Reply {
  analyst.post("/consultations/1/topics", json.object().put("name", name).finish())
}

pub fn tag_path(topic: Int, paragraph: Int) -> Text {
  "/consultations/1/topics/{topic}/arguments/{paragraph}"
}

// Makes topic 1, and tags these paragraphs with it.
pub fn make_topic(analyst: TestClient, paragraphs: [Int]) {
  expect add_topic(analyst, "Hours").int_at("id") == 1
  for paragraph in paragraphs {
    expect analyst.put(tag_path(1, paragraph), "").status() == 204
  }
}

// The same for every paragraph that has been sent. Returns the new analyst who did it.
pub fn tag_everything() -> TestClient {
  al = add_staff("al", "analyst")
  make_topic(al, listed(al, ""))
  al
}

pub fn new_point(summary: Str, paragraphs: [Int]) -> Text {
  json.object().put("summary", summary).put("paragraphs", paragraphs).finish()
}

pub fn add_point(analyst: TestClient, summary: Str, paragraphs: [Int], topic: Int = 1) -> Reply {
  analyst.post("/consultations/1/topics/{topic}/points", new_point(summary, paragraphs))
}

// The ids of the paragraphs that a query such as "untagged=true" lists in consultation 1.
pub fn listed(analyst: TestClient, query: Str) -> List<Int> {
  reply = analyst.get("/consultations/1/paragraphs?{query}")
  List.filled_by(reply.int_at("items.size"), at => reply.int_at("items.{at}.id"))
}
