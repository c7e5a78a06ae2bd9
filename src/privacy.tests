// Each scene is played in two worlds that differ only in a secret. The outsiders then try every
// route, and have to be sent the same bytes in both, so a count, an order or a refusal can't leak
// it. They try each word and id of the scene in each input, so keep the scenes small.
import server/scenarios { Reply, TestClient, anonymous }
import server/two_worlds
import ./scene {
  add_point, logged_in, make_topic, own_response, signed_up, submission, view, with_consultation,
}

with scenarios

fn send(client: TestClient, name: Str, text: Str, publication: Str) -> Reply {
  reply = client.put(own_response, submission(name, text, publication))
  expect reply.status() == 201
  reply
}

// A page's cursor could give away a row that isn't shown.
const short_pages: List<Text> = ["{view}?limit=1", "{view}/arguments/1/supporters?limit=1"]

test "no reply depends on a hidden name, even for an admin" {
  set_time_limit(5m)
  two_worlds.run(with_consultation, worlds => {
    (ann, con, admin) = (signed_up("ann"), signed_up("con"), logged_in("admin"))

    // The hidden names sort before the admin's in one world, and after it in the other.
    _ = worlds.secretly_either(
      owner: ann,
      outsiders: [anonymous(), admin],
      () => {
        _ = send(con, "Abe", "Yes.", "confidential")
        send(ann, "Ada", "Yes.", "anonymous")
      },
      () => {
        _ = send(con, "Zoë", "Yes.", "confidential")
        send(ann, "Yvonne", "Yes.", "anonymous")
      },
    )
    _ = send(admin, "Max", "Yes.", "named")
    make_topic(admin, [1])
    expect anonymous().get(view).int_at("respondents") == 3
    worlds.also_get(short_pages + ["/consultations/1/groups/1/responses?limit=1"])
  })
}

// Both letters have Bo's tagged paragraph, and as many others. README.md says why those two facts
// aren't secret. Only one has Bo's untagged paragraph, which he can't use to test a guess.
test "no public reply depends on confidential words" {
  set_time_limit(5m)
  two_worlds.run(with_consultation, worlds => {
    (con, bo) = (signed_up("con"), signed_up("bo"))
    _ = worlds.secretly_either(
      owner: con,
      outsiders: [anonymous(), bo],
      () => send(con, "Con", "yes.\n\nAah.\n\nGuess.", "confidential"),
      () => send(con, "Con", "YES.\n\nZigzags.\n\nOther.", "confidential"),
    )
    _ = send(bo, "Bo", "Yes.\n\nGuess.\n\nMine.", "named")
    make_topic(logged_in("admin"), [1, 2, 6])
    expect anonymous().get(view).int_at("arguments.items.size") == 2
    worlds.also_get(
      short_pages + ["{view}/arguments/2/supporters", "{view}/arguments/3/supporters"]
    )
  })
}

test "no public reply depends on an anonymous sender's signed paragraph" {
  set_time_limit(5m)
  two_worlds.run(with_consultation, worlds => {
    (ann, bo) = (signed_up("ann"), signed_up("bo"))
    _ = worlds.secretly_either(
      owner: ann,
      outsiders: [anonymous(), bo],
      () => send(ann, "Ash", "Yes.\n\nYours,\nASH", "anonymous"),
      () => send(ann, "王伟", "Yes.\n\n我是王伟。", "anonymous"),
    )
    make_topic(logged_in("admin"), [1, 2])
    expect anonymous().get(view).int_at("arguments.items.size") == 1
    worlds.also_get(short_pages + ["{view}/arguments/2/supporters"])
  })
}

test "no public reply depends on the summary of a point that's only supported in confidence" {
  set_time_limit(5m)
  two_worlds.run(with_consultation, worlds => {
    (con, admin) = (signed_up("con"), logged_in("admin"))
    _ = send(admin, "Max", "Yes.", "named")
    _ = send(con, "Con", "No.", "confidential")
    make_topic(admin, [1])
    _ = worlds.secretly_either(
      owner: admin,
      outsiders: [anonymous()],
      () => add_point(admin, "Aah.", [2]),
      () => add_point(admin, "Zigzags.", [2]),
    )
    expect admin.get(view).int_at("arguments.items.0.point") == 1
    worlds.also_get(short_pages + ["{view}/points/1/supporters"])
  })
}

// The hidden letter comes first, and has both of the point's paragraphs. Bo has only the second.
test "no public reply depends on the hidden copy that staff get as a point's example" {
  set_time_limit(5m)
  two_worlds.run(with_consultation, worlds => {
    (con, admin) = (signed_up("con"), logged_in("admin"))
    _ = worlds.secretly_either(
      owner: con,
      outsiders: [anonymous()],
      () => send(con, "Abe", "Aah.\n\nyes.", "confidential"),
      () => send(con, "Zoë", "Zigzags.\n\nYES.", "confidential"),
    )
    _ = send(admin, "Bo", "Yes.", "named")
    make_topic(admin, [])
    expect add_point(admin, "Agreed.", [1, 2]).status() == 201
    expect anonymous().get(view).json_at("arguments.items.0.example")
      == `{"paragraph":2,"text":"Yes.","name":"Bo"}`
    worlds.also_get(short_pages)
  })
}
