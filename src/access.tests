import server/access_test { Customer }
import server/scenarios
import server/test_db
import ./samples { letter_of }
import ./scene {
  add_staff, add_topic, listed, logged_in, new_point, own_response, respondent, tag_path,
  with_consultation,
}

with scenarios

// Each respondent has a confidential response, which is tagged with a topic.
fn set_up_respondent(name: Str) -> Customer {
  (admin, analyst) = (logged_in("admin"), add_staff("analyst-{name}", "analyst"))
  person = respondent(name, "These are the words of {name}.\n\n{letter_of("a")}", "confidential")
  id = person.get(own_response).int_at("id")
  paragraph = analyst.get("/consultations/1/responses/{id}").int_at("additions.0.paragraph")
  topic = add_topic(analyst, "Topic {id}").int_at("id")
  expect analyst.put(tag_path(topic, paragraph), "").status() == 204
  expect analyst.delete(tag_path(topic, paragraph)).status() == 204
  expect analyst.put(tag_path(topic, paragraph), "").status() == 204
  expect analyst.get("{tag_path(topic, paragraph)}/supporters").status() == 200

  // Their paragraph is a point in a second topic.
  points = "/consultations/1/topics/{add_topic(analyst, "Points {id}").int_at("id")}/points"
  point = analyst.post(points, new_point("Point {id}", [paragraph])).int_at("id")
  expect analyst.post("{points}/{point}/paragraphs", "\{\"paragraphs\":[{paragraph}]}").status()
    == 204
  expect analyst.get("{points}/{point}/supporters").status() == 200
  expect listed(analyst, "point={point}") == [paragraph]

  // This is the form letter. A search from their own words would bring the other respondent's into
  // this set-up, since staff see both.
  expect listed(analyst, "like=2") == []

  // The test can't make up a working division or join, so show it one of each.
  _ = respondent("neighbor{id}", letter_of("a"))
  group = "/consultations/1/groups/{analyst.get("/consultations/1/responses/{id}").int_at("group")}"
  apart = admin.post("{group}/divide", "\{\"move\":\{\"responses\":[{id}]}}").int_at("id")
  expect admin.post("{group}/join", "\{\"groups\":[{apart}]}").status() == 200

  Customer {
    people: [person],
    staff: [admin, analyst],
    staff_only: [
      "/accounts/:id/role",
      "POST /consultations",
      "/consultations/:consultation/groups/*",
      "/consultations/:consultation/responses/*",
      "/consultations/:consultation/paragraphs",
      "POST PUT DELETE /consultations/:consultation/topics/*",
    ],
    refused: [(analyst, "POST /consultations/:consultation/groups/*")],
    never_changes: [
      ([admin, analyst], "select name, publication, digest::text from response where id = {id}"),
    ],
  }
}

// This finds the routes by itself, so it covers any that are added.
test "no route shows or changes another's response" {
  set_time_limit(5m)
  access_test.run(with_consultation, set_up_respondent, read_rows: test_db.rows, [
    :shared("GET /consultations/:consultation/topics/*"),  // These are public: see topics.tests.
  ])
}
