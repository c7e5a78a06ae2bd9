import json
import server/scenarios { TestClient, anonymous }
import ./scene {
  add_point, add_staff, add_topic, count_of, evenings, is_stored, journey, listed, logged_in,
  no_car, own_response, respondent, submission, tag_path, unit_38, ward_40, with_consultation,
}

with scenarios

const view: Str = "/consultations/1/topics/1"

// Runs a scene that has topic 1, and gives it an analyst.
fn with_topic(scene: fn(TestClient)) {
  with_consultation(() => {
    al = add_staff("al", "analyst")
    expect add_topic(al, "Travel").int_at("id") == 1
    scene(al)
  })
}

fn send_gather(analyst: TestClient, point: Int, paragraphs: [Int], topic: Str = view) -> Int {
  body = json.object().put("paragraphs", paragraphs).finish()
  analyst.post("{topic}/points/{point}/paragraphs", body).status()
}

fn send_reword(analyst: TestClient, point: Int, summary: Str, topic: Str = view) -> Int {
  analyst.put("{topic}/points/{point}", json.object().put("summary", summary).finish()).status()
}

test "a point needs an analyst, words of their own and paragraphs of its consultation" {
  with_topic(al => {
    _ = respondent("Ann", unit_38, "confidential")
    bo = respondent("Bo", no_car)
    expect logged_in("admin").post("/consultations", `{"title":"Buses"}`).status() == 201
    expect bo.put("/consultations/2/response", submission("Bo", journey)).status() == 201

    expect add_point(al, unit_38.upper_ascii(), [2]).status() == 409
    expect add_point(al, "\u{200b}", [2]).status() == 400
    expect add_point(al, journey, []).status() == 400
    expect add_point(al, journey, [2, 3]).status() == 404
    expect add_point(al, journey, [2], topic: 2).status() == 404
    expect al.post("/consultations/2/topics/1/points", scene.new_point("Far.", [3])).status() == 404
    expect add_point(bo, journey, [2]).status() == 403
    expect listed(al, "untagged=true") == [2, 1]

    made = add_point(al, journey, [2, 2])
    expect made.status() == 201 and made.body == `{"id":1,"summary":"The journey is too long."}`
    expect listed(al, "point=1") == [2]
    expect al.get("/consultations/2/paragraphs?point=1").status() == 404
    expect send_reword(al, 1, journey) == 204
    for same in [journey, "the journey\nis too  long ."] {
      expect add_point(al, same, [1]).status() == 409
    }

    expect add_point(al, journey, [1], topic: add_topic(al, "Cost").int_at("id")).status() == 201
    _ = respondent("Cy", journey)
  })
}

test "a summary has up to 500 characters, and a request up to 1,000 paragraphs" {
  with_topic(al => {
    _ = respondent("Ann", unit_38)
    summaries: List<Text> = ["", " \n\u{3000}", "\u{7}", "Far\u{0}", "𐐀".repeat(501)]
    for summary in summaries { expect add_point(al, summary, [1]).status() == 400 }
    expect add_point(al, journey, List.filled(1_001, 1)).status() == 400
    expect add_point(al, "𐐀".repeat(500), List.filled(1_000, 1)).status() == 201
  })
}

test "a paragraph is in one point of each topic, and tagging it again leaves it there" {
  with_topic(al => {
    _ = respondent("Ann", "{unit_38}\n\n{no_car}\n\n{ward_40}")
    expect add_point(al, journey, [1, 3]).int_at("id") == 1
    expect add_point(al, journey, [3], topic: add_topic(al, "Cost").int_at("id")).int_at("id") == 2
    expect add_point(al, "Too far.", [2, 3]).int_at("id") == 3
    expect al.put(tag_path(1, 3), "").status() == 204
    expect [1, 2, 3].map(point => listed(al, "point={point}")) == [[1], [3], [3, 2]]
    expect al.get("/consultations/1/paragraphs").json_at("items.0.points") == "[2,3]"
    expect listed(al, "point=3&untagged=true") == []
  })
}

type Leaving = untagged | moved | deleted | replaced | withdrawn | account_deleted | topic_deleted

test "a point goes with its summary, however its last paragraph leaves" {
  with_topic(al => {
    ann = respondent("Ann", unit_38)
    expect add_point(al.with_header("idempotency-key", "k"), journey, [1]).status() == 201
    expect ann.put(own_response, submission("Ann", unit_38.upper_ascii())).status() == 200
    expect is_stored(journey)
    match each(Leaving.all) {
      :untagged => expect al.delete(tag_path(1, 1)).status() == 204
      :moved => expect add_point(al, "Too far.", [1]).status() == 201
      :deleted => expect al.delete("{view}/points/1").status() == 204
      :replaced => expect ann.put(own_response, submission("Ann", evenings)).status() == 200
      :withdrawn => expect ann.delete(own_response).status() == 204
      :account_deleted => expect ann.delete("/account").status() == 204
      :topic_deleted => expect al.delete(view).status() == 204
    }

    expect not is_stored("journey") and count_of("select count(*) from point where id = 1") == 0
    expect al.get("/consultations/1/paragraphs?point=1").status() == 404
  })
}

test "gathering tags a paragraph, and deleting its point untags it from just that topic" {
  with_topic(al => {
    _ = respondent("Ann", "{unit_38}\n\n{no_car}\n\n{evenings}")
    expect al.put(tag_path(1, 3), "").status() == 204
    expect add_point(al, journey, [1]).int_at("id") == 1
    expect add_point(al, journey, [1], topic: add_topic(al, "Cost").int_at("id")).int_at("id") == 2
    expect send_gather(al, 1, [2, 1, 2]) == 204
    expect listed(al, "point=1") == [2, 1] and listed(al, "untagged=true") == []
    expect al.delete("{view}/points/1").status() == 204
    expect listed(al, "point=2") == [1] and listed(al, "untagged=true") == [2]
  })
}

test "rewording a point frees its old summary, and takes the new one" {
  with_topic(al => {
    _ = respondent("Ann", "{unit_38}\n\n{no_car}")
    expect add_point(al, journey, [1]).status() == 201
    expect send_reword(al, 1, "Too far.") == 204 and not is_stored(journey)
    expect add_point(al, "TOO FAR.", [2]).status() == 409
    expect add_point(al, journey, [2]).status() == 201
    _ = respondent("Bo", "Too far.")
    expect send_reword(al, 1, "Too far.") == 409
  })
}

test "a refused request leaves every point and tag as it was" {
  with_topic(al => {
    ann = respondent("Ann", "{unit_38}\n\n{no_car}\n\n{ward_40}")
    expect logged_in("admin").post("/consultations", `{"title":"Buses"}`).status() == 201
    expect ann.put("/consultations/2/response", submission("Ann", unit_38)).status() == 201
    expect add_topic(al, "Cost").status() == 201
    expect add_point(al, journey, [1]).status() == 201
    expect add_point(al, "No car.", [2]).status() == 201
    before = scene.all_rows()

    expect send_gather(al, 1, []) == 400 and send_gather(al, 1, List.filled(1_001, 2)) == 400
    expect send_gather(al, 1, [2, 3, 4]) == 404
    expect send_reword(al, 1, "\u{200b}") == 400
    expect send_reword(al, 1, "NO CAR.") == 409 and send_reword(al, 1, ward_40.upper_ascii()) == 409
    expect add_point(al, journey, [1]).status() == 409
    for (client, topic, point, status) in [
      (al, view, 3, 404),
      (al, "/consultations/1/topics/2", 1, 404),
      (al, "/consultations/2/topics/1", 1, 404),
      (ann, view, 1, 403),
      (anonymous(), view, 1, 401),
    ] {
      for paragraph in [3, 4] {
        expect send_gather(client, point, [paragraph], topic) == status
      }

      expect send_reword(client, point, unit_38, topic) == status
      expect client.delete("{topic}/points/{point}").status() == status
    }

    expect scene.all_rows() == before
  })
}
