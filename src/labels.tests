import json
import sql
import server/scenarios
import ./old_builds { Letter, stored_topic, with_upgrade }
import ./scene {
  add_point, add_staff, add_topic, logged_in, own_response, respondent, signed_up, submission,
  with_consultation,
}

with scenarios

const invisible: List<Text> = [
  " ",
  "\r\n",
  "\u{7}",
  "\u{a0}",
  "\u{ad}",
  "\u{200b}",
  "\u{2028}",
  "\u{202e}",
  "\u{3164}",
  "\u{fe0f}",
  "\u{feff}",
  "\u{e0041}",
]

test "a name, a title or a summary is accepted exactly if it has something visible" {
  set_time_limit(2m)
  with_consultation(() => {
    (ann, admin) = (respondent("ann", "Yes."), logged_in("admin"))
    expect add_topic(admin, "Hours").status() == 201
    for at, one in invisible {
      for label in invisible.map(other => one + other) + ["{one}{at}{one}"] {
        statuses = [
          ann.put(own_response, submission(label, "Yes.")).status(),
          add_topic(admin, label).status(),
          add_point(admin, label, [1]).status(),
          admin.post("/consultations", json.object().put("title", label).finish()).status(),
        ]
        expect statuses == if label.contains("{at}") { [200, 201, 201, 201] } else { [400; 4] }
      }
    }
  })
}

test "a name has up to 200 characters, and a title up to 500" {
  with_consultation(() => {
    admin = logged_in("admin")
    for (extra, status) in [(0, 201), (1, 400)] {
      (name, title) = ("é".repeat(200 + extra), "é".repeat(500 + extra))
      replies = [
        signed_up("person{extra}").put(own_response, submission(name, "Yes.")),
        add_topic(admin, name),
        admin.post("/consultations", json.object().put("title", title).finish()),
      ]
      for reply in replies { expect reply.status() == status }
    }
  })
}

test "a refused name, title or summary is told its own limit" {
  with_consultation(() => {
    admin = logged_in("admin")
    for (reply, limit) in [
      (admin.put(own_response, submission("", "Yes.")), 200),
      (add_topic(admin, ""), 200),
      (admin.post("/consultations", `{"title":""}`), 500),
      (add_point(admin, "", [1]), 500),
    ] {
      expect reply.contains("must be 1 to {limit} characters, with something visible")
    }
  })
}

test "an invisible name is refused, and leaves the earlier response" {
  with_consultation(() => {
    ann = respondent("Ann", "First.")
    earlier = ann.get(own_response).body
    expect ann.put(own_response, submission("\u{200b}", "Second.")).status() == 400
    expect ann.get(own_response).body == earlier
    expect ann.put(own_response, submission("Ann\u{200b}", "Second.")).status() == 200
  })
}

test "a topic's name can't be invisible" {
  with_consultation(() => {
    al = add_staff("al", "analyst")
    expect add_topic(al, "\u{200b}").status() == 400
    expect add_topic(al, "Ann\u{200b}").status() == 201
  })
}

test "stored invisible names can still be read" {
  letter = Letter { name: "\u{200b}", parts: ["Far."] }
  more: List<Sql> = ["update consultation set title = chr(8203)", stored_topic("\u{200b}")]
  with_upgrade(:before_reread_for_endings_and_footnotes, [letter], more, () => {
    admin = logged_in("admin")
    for (path, field) in [
      ("", "items.0.title"),
      ("/1/responses/1", "name"),
      ("/1/topics", "items.0.name"),
      ("/1/topics/1", "arguments.items.0.named.items.0"),
    ] {
      expect admin.get("/consultations{path}").text_at(field) == "\u{200b}"
    }
  })
}
