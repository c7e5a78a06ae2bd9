import json
import server/scenarios { anonymous }
import ./scene {
  add_topic, grouped, is_stored, letter_of, logged_in, own_response, respondent, submission,
  tag_path, with_consultation,
}

with scenarios

test "whatever fails, a replacement or a withdrawal is done whole or not at all" {
  set_time_limit(5m)
  with_consultation(() => {
    (first, second) = (letter_of("a b"), letter_of("a b c"))
    (ann, bo) = (respondent("ann", first), respondent("bo", letter_of("a b unique")))
    admin = logged_in("admin")
    expect admin.put(tag_path(add_topic(admin, "Hours").int_at("id"), 1), "").status() == 204

    (replaced, withdrawn) = simulate(() => {
      (ann.put(own_response, submission("Ann", second)), bo.delete(own_response))
    })

    text = ann.get(own_response).text_at("text")
    expect text == second or (text == first and replaced.end is not :status(200))
    is_gone = bo.get(own_response).status() == 401
    expect is_gone or withdrawn.end is not :status(204)
    expect is_stored("bo@example.com") != is_gone and is_stored("unique") != is_gone
    expect grouped() == if is_gone { "1" } else { "1 2" }
    expect anonymous().get("/consultations/1/topics/1").int_at("respondents")
      == if is_gone { 1 } else { 2 }
  })
}

const invisible: List<Text> = [
  " ",
  "\r\n",
  "\u{7}",
  "\u{a0}",
  "\u{ad}",
  "\u{200b}",
  "\u{2028}",
  "\u{202e}",
  "\u{3164}",
  "\u{fe0f}",
  "\u{feff}",
  "\u{e0041}",
]

test "a name, a title or a summary is accepted exactly if it has something visible" {
  set_time_limit(2m)
  with_consultation(() => {
    (ann, admin) = (respondent("ann", "Yes."), logged_in("admin"))
    expect add_topic(admin, "Hours").status() == 201
    for at, one in invisible {
      for label in invisible.map(other => one + other) + ["{one}{at}{one}"] {
        statuses = [
          ann.put(own_response, submission(label, "Yes.")).status(),
          add_topic(admin, label).status(),
          scene.add_point(admin, label, [1]).status(),
          admin.post("/consultations", json.object().put("title", label).finish()).status(),
        ]
        expect statuses == if label.contains("{at}") { [200, 201, 201, 201] } else { [400; 4] }
      }
    }
  })
}

test "a name has up to 200 characters, and a title up to 500" {
  with_consultation(() => {
    admin = logged_in("admin")
    for (extra, status) in [(0, 201), (1, 400)] {
      (name, title) = ("é".repeat(200 + extra), "é".repeat(500 + extra))
      replies = [
        scene.signed_up("person{extra}").put(own_response, submission(name, "Yes.")),
        add_topic(admin, name),
        admin.post("/consultations", json.object().put("title", title).finish()),
      ]
      for reply in replies { expect reply.status() == status }
    }
  })
}

test "a refused name, title or summary is told its own limit" {
  with_consultation(() => {
    admin = logged_in("admin")
    for (reply, limit) in [
      (admin.put(own_response, submission("", "Yes.")), 200),
      (add_topic(admin, ""), 200),
      (admin.post("/consultations", `{"title":""}`), 500),
      (scene.add_point(admin, "", [1]), 500),
    ] {
      expect reply.contains("must be 1 to {limit} characters, with something visible")
    }
  })
}
