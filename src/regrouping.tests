import tasks
import server/scenarios { Reply, TestClient }
import ./samples { evenings, form, last_bus, letter_of, snow }
import ./scene {
  add_staff, grouped, other_response, own_response, respondent, signed_up, submission,
  with_consultation, with_two_consultations,
}

with scenarios

fn ask(client: TestClient, action: Str, body: Str) -> Reply {
  client.post("/consultations/1/groups/{action}", body)
}

test "joining and dividing change what's shared, and no response" {
  with_consultation(() => {
    sue = add_staff("sue", "supervisor")
    letters = [letter_of("a x own1"), letter_of("b x own2 own3 own4"), letter_of("a x")]
    for i, text in letters { _ = respondent("person{i}", text) }
    expect grouped() == "1 2 3"

    expect ask(sue, "1/divide", `{"move":{"responses":[1]}}`).status() == 201
    expect grouped() == "1 | 2 3"
    expect sue.get("/consultations/1/responses/1").int_at("additions.size") == 3
    expect sue.get("/consultations/1/groups/1/text").int_at("items.size") == 1

    expect ask(sue, "1/join", `{"groups":[3,3]}`).body == `{"id":1,"responses":3}`
    expect sue.get("/consultations/1/groups/3/text").status() == 404
    expect sue.get("/consultations/1/groups/1/text").int_at("items.size") == 2
    for i, text in letters {
      expect sue.get("/consultations/1/responses/{i + 1}").text_at("text") == text
    }
  })
}

test "later letters follow a division by paragraph, and don't undo it" {
  with_consultation(() => {
    sue = add_staff("sue", "supervisor")
    for i, words in ["a b", "a b c", "a b c"] { _ = respondent("early{i}", letter_of(words)) }
    expect ask(sue, "1/divide", `{"move":{"paragraph":5}}`).int_at("responses") == 2
    for i, words in ["a b c own", "a b"] { _ = respondent("late{i}", letter_of(words)) }
    expect grouped() == "1 5 | 2 3 4"
  })
}

test "a form letter follows its earlier copies, before and after a supervisor regroups" {
  with_consultation(() => {
    sue = add_staff("sue", "supervisor")
    (first, second) = ("{form}\n\n{snow}", "{form}\n\n{last_bus}")
    for i, text in [first, first, second, second] { _ = respondent("early{i}", text) }
    expect grouped() == "1 2 | 3 4"
    _ = respondent("fifth", form)
    expect grouped() == "1 2 5 | 3 4"
    for name in ["sixth", "seventh"] { _ = respondent(name, "{first}\n\nThank you.") }
    _ = respondent("eighth", form)
    expect grouped() == "1 2 5 6 7 8 | 3 4"

    expect ask(sue, "1/join", `{"groups":[2]}`).status() == 200
    story = sue.get("/consultations/1/responses/3").int_at("shared.1")
    expect ask(sue, "1/divide", "\{\"move\":\{\"paragraph\":{story}}}").status() == 201
    _ = respondent("flo", "{second}\n\nYours, Flo")
    _ = respondent("gus", "{form}\n\nYours, Gus")
    expect grouped() == "1 2 5 6 7 8 10 | 3 4 9"
  })
}

test "a supervisor's choice outlasts edits, but not a different letter" {
  with_consultation(() => {
    sue = add_staff("sue", "supervisor")
    (_, bo) = (respondent("ann", letter_of("a")), respondent("bo", letter_of("b")))
    expect ask(sue, "1/join", `{"groups":[2]}`).status() == 200
    for edited in ["b own", "b own more"] {
      expect bo.put(own_response, submission("Bo", letter_of(edited))).status() == 200
      expect grouped() == "1 2"
    }

    expect bo.put(own_response, submission("Bo", letter_of("c"))).status() == 200
    expect grouped() == "1 | 2"
  })
}

const villages: Str = "The mobile library is the only service that reaches the hill villages."

test "a copy follows a lone letter that was joined to a campaign, unless that's withdrawn" {
  with_consultation(() => {
    sue = add_staff("sue", "supervisor")
    for name in ["ann", "bo", "cy"] { _ = respondent(name, evenings) }
    di = respondent("di", "{villages}\n\nYours, Di")
    expect ask(sue, "1/join", `{"groups":[2]}`).status() == 200
    is_withdrawn = each(false, true)
    if is_withdrawn { expect di.delete(own_response).status() == 204 }

    _ = respondent("ed", "{villages}\n\nYours, Ed")
    if is_withdrawn {
      expect grouped() == "1 2 3 | 5"
    } else {
      expect grouped() == "1 2 3 4 5"
      shared = sue.get("/consultations/1/groups/1/text")
      expect shared.int_at("items.size") == 2
      expect shared.text_at("items.0.text") == evenings
      expect shared.text_at("items.1.text") == villages
    }
  })
}

test "copies follow a join of two lone letters, and then a division" {
  with_consultation(() => {
    sue = add_staff("sue", "supervisor")
    for i, text in [evenings, villages] { _ = respondent("early{i}", text) }
    expect ask(sue, "1/join", `{"groups":[2]}`).status() == 200
    for i, text in [evenings, villages] { _ = respondent("late{i}", text) }
    expect grouped() == "1 2 3 4"

    expect ask(sue, "1/divide", `{"move":{"paragraph":2}}`).status() == 201
    _ = respondent("last", villages)
    expect grouped() == "1 3 | 2 4 5"
  })
}

fn group_of(staff: TestClient, response: Int) -> Int {
  staff.get("/consultations/1/responses/{response}").int_at("group")
}

// Sends a letter, and places it in a new group beside an unrelated one, so that the group has no
// shared text. A third letter stays behind. Returns the new group.
fn place_with_stranger(sue: TestClient, name: Str, text: Str) -> Int {
  texts = [copy text, "Hello from {name}.", "Goodbye from {name}."]
  ids = List.filled_by(3, i => respondent("{name}{i}", texts[i]).get(own_response).int_at("id"))
  groups = ids.map(id => group_of(sue, id))
  expect ask(sue, "{groups[0]}/join", "\{\"groups\":{groups[1..]}}").status() == 200
  ask(sue, "{groups[0]}/divide", "\{\"move\":\{\"responses\":{ids[..2]}}}").int_at("id")
}

test "among placed responses, a letter chooses as it does between groups" {
  with_consultation(() => {
    sue = add_staff("sue", "supervisor")
    a = letter_of("a")
    (older, newer, joins_newer) = each(
      ("{a}\n\nYes.\n\nPlease.", letter_of("a b c d"), true),  // most long text shared
      (copy a, "{a}\n\nYes.\n\nNo.", true),  // most paragraphs shared
      ("{a}\n\nNo.", letter_of("a a a"), true),  // fewest distinct paragraphs
      (copy a, letter_of("b b"), false),  // oldest group
      (copy a, letter_of("longer c d e"), false),  // The newer shares more, but isn't alike.
    )
    first = place_with_stranger(sue, "ann", older)
    second = place_with_stranger(sue, "bo", newer)
    _ = respondent("cy", letter_of("a b longer") + "\n\nYes.\n\nPlease.")
    expect group_of(sue, 7) == if joins_newer { second } else { first }
  })
}

test "a tie goes to the oldest group, and not to the oldest response" {
  with_consultation(() => {
    sue = add_staff("sue", "supervisor")
    for i, words in ["a", "b", "a", "c"] { _ = respondent("early{i}", letter_of(words)) }
    expect ask(sue, "1/join", `{"groups":[2,3]}`).status() == 200
    expect ask(sue, "1/divide", `{"move":{"responses":[1,2]}}`).status() == 201
    _ = respondent("late", letter_of("a"))
    expect grouped() == "1 2 | 3 4 5"
  })
}

test "a placed response that's closer comes before a group that's alike" {
  with_consultation(() => {
    sue = add_staff("sue", "supervisor")
    for name in ["ann", "bo"] { _ = respondent(name, letter_of("a")) }
    placed = place_with_stranger(sue, "cy", letter_of("a b"))
    _ = respondent("di", letter_of(each("a b", "a b own")))
    expect group_of(sue, 6) == placed
  })
}

test "a letter that follows a placed response isn't placed itself" {
  with_consultation(() => {
    _ = place_with_stranger(add_staff("sue", "supervisor"), "ann", letter_of("a"))
    bo = respondent("bo", letter_of("a b"))
    expect grouped() == "1 2 4 | 3"

    // A placed letter would keep its group through this edit.
    expect bo.put(own_response, submission("Bo", letter_of("b"))).status() == 200
    expect grouped() == "1 2 | 3 | 4"
  })
}

test "a response with the same paragraphs comes before an older group that has them as shared text" {
  with_consultation(() => {
    sue = add_staff("sue", "supervisor")
    for i, words in ["a x", "a y", "a"] { _ = respondent("early{i}", letter_of(words)) }
    expect ask(sue, "1/divide", `{"move":{"responses":[3]}}`).status() == 201
    for i, words in ["a", "a z"] { _ = respondent("late{i}", letter_of(words)) }
    expect grouped() == "1 2 5 | 3 4"
  })
}

test "copies end up in the joined group, whether they come before the join or after" {
  with_consultation(() => {
    sue = add_staff("sue", "supervisor")
    for i, text in ["Yes.", villages] { _ = respondent("early{i}", text) }
    (cy, di) = (signed_up("cy"), signed_up("di"))
    statuses = simulate(
      only: [],
      () => tasks.all(
        () => ask(sue, "1/join", `{"groups":[2]}`).status(),
        () => cy.put(own_response, submission("Cy", "Yes.")).status(),
        () => di.put(own_response, submission("Di", villages)).status(),
      ),
    )

    expect statuses == (200, 201, 201) and grouped() == "1 2 3 4"
  })
}

test "a refused regrouping changes nothing" {
  with_two_consultations(() => {
    (sue, al) = (add_staff("sue", "supervisor"), add_staff("al", "analyst"))
    for i, words in ["a", "a", "b"] { _ = respondent("person{i}", letter_of(words)) }
    expect sue.put(other_response, submission("Sue", letter_of("a"))).status() == 201

    expect ask(al, "1/join", `{"groups":[2]}`).status() == 403
    expect ask(al, "1/divide", `{"move":{"responses":[1]}}`).status() == 403
    expect ask(sue, "1/join", `{"groups":[]}`).status() == 400
    expect ask(sue, "1/join", `{"groups":[1,2]}`).status() == 400

    // 3 is in the other consultation.
    expect ask(sue, "1/join", `{"groups":[2,3]}`).status() == 404
    for move in [
      `{"responses":[]}`,
      `{"responses":[1,2]}`,
      `{"responses":[1,3]}`,
      `{"paragraph":1}`,
    ] {
      expect ask(sue, "1/divide", `{"move":` + move + "}").status() == 409
    }

    expect grouped() == "1 2 | 3"
  })
}

test "when two groups are joined into each other at once, one join wins" {
  with_consultation(() => {
    sue = add_staff("sue", "supervisor")
    for words in ["a", "b"] { _ = respondent("person-{words}", letter_of(words)) }
    statuses = simulate(only: [], () => tasks.map_index(2, i => {
      ask(sue, "{1 + i}/join", "\{\"groups\":[{2 - i}]}").status()
    }))

    expect statuses.sorted() == [200, 404] and grouped() == "1 2"
  })
}
