// Submissions that arrive again, with their Idempotency-Key.
import server/scenarios { TestClient, anonymous }
import ./scene {
  add_topic, form, last_bus, logged_in, other_response, own_response, signed_up, snow, submission,
  tag_path, with_consultation, with_two_consultations,
}

with scenarios

fn send(client: TestClient, key: Str, body: Str, path: Str = own_response) -> Int {
  client.with_header("idempotency-key", key).put(path, body).status()
}

test "a late retry doesn't undo a request for anonymity" {
  with_consultation(() => {
    (ann, admin) = (signed_up("ann"), logged_in("admin"))
    expect send(ann, "k1", submission("Ann", form)) == 201
    expect send(ann, "k2", submission("Ann", form, "anonymous")) == 200
    expect admin.put(tag_path(add_topic(admin, "Closure").int_at("id"), 1), "").status() == 204

    expect send(ann, "k1", submission("Ann", form)) == 409
    expect send(ann, "k2", submission("Ann", last_bus)) == 409
    now = ann.get(own_response)
    expect now.text_at("text") == form and now.text_at("publication") == "anonymous"
    topic = anonymous().get("/consultations/1/topics/1")
    expect topic.int_at("arguments.items.0.supporters") == 1
    expect topic.json_at("arguments.items.0.named.items") == "[]"

    expect send(signed_up("bo"), "k1", submission("Bo", form)) == 201
    expect send(ann, "k3", submission("Ann", "")) == 400
    expect send(ann, "k3", submission("Ann", last_bus)) == 200
  })
}

test "a late retry doesn't bring back a withdrawn response, and keys go with their account" {
  with_two_consultations(() => {
    id = anonymous().post("/accounts", scene.login_of("ann")).text_at("id")
    ann = logged_in("ann")
    expect ann.put(other_response, submission("Ann", form)).status() == 201
    expect send(ann, "k1", submission("Ann", snow)) == 201
    expect ann.delete(own_response).status() == 204

    expect send(ann, "k1", submission("Ann", snow)) == 409
    expect ann.get(own_response).status() == 404
    expect ann.put(own_response, submission("Ann", snow)).status() == 201
    expect ann.delete("/account").status() == 204
    expect not scene.is_stored(id)
  })
}
