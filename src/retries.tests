import tasks
import server/scenarios { TestClient, anonymous, kill, move_clock, start }
import server/test_db
import ./samples { form, last_bus, snow }
import ./scene {
  add_staff, count_of, is_stored, kept_rows, logged_in, login_of, make_topic, other_response,
  own_response, signed_up, submission, view, with_consultation, with_two_consultations,
}

with scenarios

fn send(client: TestClient, key: Str, body: Str, path: Str = own_response) -> Int {
  client.with_header("idempotency-key", key).put(path, body).status()
}

test "a late retry doesn't undo a request for anonymity" {
  with_consultation(() => {
    (ann, admin) = (signed_up("ann"), logged_in("admin"))
    expect send(ann, "k1", submission("Ann", form)) == 201
    expect send(ann, "k2", submission("Ann", form, "anonymous")) == 200
    make_topic(admin, [1])

    expect send(ann, "k1", submission("Ann", form)) == 409
    expect send(ann, "k2", submission("Ann", last_bus)) == 409
    now = ann.get(own_response)
    expect now.text_at("text") == form and now.text_at("publication") == "anonymous"
    topic = anonymous().get(view)
    expect topic.int_at("arguments.items.0.supporters") == 1
    expect topic.json_at("arguments.items.0.named.items") == "[]"

    expect send(signed_up("bo"), "k1", submission("Bo", form)) == 201
    expect send(ann, "k3", submission("Ann", "")) == 400
    expect send(ann, "k3", submission("Ann", last_bus)) == 200
  })
}

test "a late retry doesn't bring back a withdrawn response, and keys go with their account" {
  with_two_consultations(() => {
    id = anonymous().post("/accounts", login_of("ann")).text_at("id")
    ann = logged_in("ann")
    expect ann.put(other_response, submission("Ann", form)).status() == 201
    expect send(ann, "k1", submission("Ann", snow)) == 201
    expect ann.delete(own_response).status() == 204

    expect send(ann, "k1", submission("Ann", snow)) == 409
    expect ann.get(own_response).status() == 404
    expect ann.put(own_response, submission("Ann", snow)).status() == 201
    expect ann.delete("/account").status() == 204
    expect not is_stored(id)
  })
}

test "a withdrawal ignores its key, and doesn't use it up" {
  with_two_consultations(() => {
    ann = signed_up("ann")
    expect ann.put(other_response, submission("Ann", form)).status() == 201
    for text in [form, snow] {
      expect ann.put(own_response, submission("Ann", text)).status() == 201
      expect ann.with_header("idempotency-key", "w1").delete(own_response).status() == 204
    }

    expect ann.get(own_response).status() == 404
    expect send(ann, "w1", submission("Ann", last_bus)) == 201
  })
}

test "a key lasts a day from its success, however long it is and however often it's refused" {
  with_consultation(() => {
    (ann, body) = (signed_up("ann"), submission("Ann", form))
    key: Text = each("k1", List.filled_by(4_000, n => "{n}").join("-"))
    expect send(ann, key, body) == 201
    move_clock(24h - 1m)
    expect send(ann, key, body) == 409
    move_clock(2m)
    expect send(ann, key, body) == 200 and send(ann, key, body) == 409
  })
}

test "an empty key is no key" {
  with_consultation(() => {
    (ann, body) = (signed_up("ann"), submission("Ann", form))
    expect send(ann, "", body) == 201 and send(ann, "", body) == 200
  })
}

test "all that a key leaves after a withdrawal is its account, its own hash and the time" {
  with_two_consultations(() => {
    id = anonymous().post("/accounts", login_of("ann")).text_at("id")
    ann = logged_in("ann")
    expect ann.put(other_response, submission("Ann", form)).status() == 201
    before = kept_rows()
    expect send(ann, "k1", submission("Ann", snow)) == 201
    expect ann.delete(own_response).status() == 204

    expect kept_rows().count(row => not before.has(row)) == 1
    expect test_db.rows(
      "select (to_jsonb(used_key) - 'used_at' - 'digest')::text from used_key"
    )[0][0] == "\{\"member_id\": \"{id}\"}"
    expect count_of(
      "select count(*) from used_key where digest = sha256(convert_to(member_id || ' k1', 'UTF8'))"
    ) == 1
  })
}

type Person = ann | bo
type Key = k1 | k2

// There's no third consultation.
table Target | path: Str {
  libraries  | "/consultations/1/response"
  buses      | "/consultations/2/response"
  missing    | "/consultations/3/response"
}

table Draft | text: Str | publication: Str {
  named     | "Yes."    | "named"
  anonymous | "Yes."    | "anonymous"
  changed   | "No."     | "confidential"
  empty     | ""        | "named"
}

type Step = submit(Person, Target, Draft, Key?) | withdraw(Person, Target) | wait_13h | restart
type Steps = List<Step> where it.size <= 12

type Model {
  responses: Map<(Person, Target), Draft> = Map(),
  used_at: Map<(Person, Key), Int> = Map(),
  hour: Int = 0,
}

fn Model.is_used(self, person: Person, key: Key) -> Bool {
  @used_at.get((person, key)) is some(hour) and @hour < hour + 24
}

fn Model.submit(edit self, person: Person, target: Target, draft: Draft, key: Key?) -> Int {
  if key is some(sent) and @is_used(person, sent) { return 409 }
  if draft is :empty { return 400 }
  if target is :missing { return 404 }
  if key is some(sent) { @used_at[(person, sent)] = @hour }
  status = if @responses.has((person, target)) { 200 } else { 201 }
  @responses[(person, target)] = draft
  status
}

fn take_step(clients: [TestClient], edit model: Model, step: Step) {
  match step {
    :submit(person, target, draft, key) => {
      (client, body) = (clients[Int(person)], submission("Someone", draft.text, draft.publication))
      status = if key is some(sent) {
        send(client, sent.name, body, target.path)
      } else {
        client.put(target.path, body).status()
      }

      expect status == model.submit(person, target, draft, key)
    }
    :withdraw(person, target) => {
      withdrawn = model.responses.swap_remove((person, target))
      expect clients[Int(person)].delete(target.path).status()
        == if withdrawn is none { 404 } else { 204 }
    }
    :wait_13h => {
      move_clock(13h)
      model.hour += 13
    }
    :restart => {
      kill()
      start([])
    }
  }
}

test "for a day, no retry changes any response" (drawn: Steps) {
  set_time_limit(5m)
  with_two_consultations(() => {
    // Staff keep their accounts when they withdraw.
    clients = Person.all.map(person => add_staff(person.name, "analyst"))
    var model = Model {}

    // Start with some used keys, since most drawn submissions are refused or have none.
    opening: List<Step> = [
      :submit(:ann, :libraries, :named, :k1),
      :wait_13h,
      :submit(:ann, :buses, :named, :k2),
      :submit(:bo, :libraries, :named, :k1),
    ]
    steps = opening + drawn
    for done, step in steps {
      take_step(clients, edit model, step)

      // Every request so far arrives again, if its key has succeeded within the day.
      for earlier in steps[..done + 1] {
        if earlier is :submit(person, _, _, some(key)) and model.is_used(person, key) {
          take_step(clients, edit model, earlier)
        }
      }

      for person in Person.all {
        for target in [Target.libraries, Target.buses] {
          now = clients[Int(person)].get(target.path)
          if model.responses.get((person, target)) is some(draft) {
            expect now.text_at("text") == draft.text
              and now.text_at("publication") == draft.publication
          } else {
            expect now.status() == 404
          }
        }
      }
    }
  })
}

test "of submissions that share a key and arrive at once, one is saved" {
  with_two_consultations(() => {
    (ann, paths) = (signed_up("ann"), [own_response, own_response, other_response])
    statuses = simulate(only: [], () => {
      tasks.map_index(3, i => send(ann, "k1", submission("Ann", "Letter {i}."), paths[i]))
    })

    expect statuses.sorted() == [201, 409, 409]
    for i, status in statuses { expect is_stored("Letter {i}.") == (status == 201) }
  })
}

test "whatever fails, a key is used up exactly if its submission was saved" {
  set_time_limit(5m)
  with_consultation(() => {
    ann = signed_up("ann")
    _ = simulate(() => {
      ann.with_header("idempotency-key", "k1").put(own_response, submission("Ann", form))
    })

    is_saved = ann.get(own_response).status() == 200
    expect send(ann, "k1", submission("Ann", form)) == if is_saved { 409 } else { 201 }
  })
}
