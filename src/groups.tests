import tasks
import server/scenarios { TestClient }
import ./samples { form, last_bus, letter_of, snow }
import ./scene {
  count_of, grouped, logged_in, own_response, respondent, signed_up, submission, with_consultation,
}

with scenarios

test "form letters are grouped, despite wrapping and personal additions" {
  with_consultation(() => {
    _ = respondent("ann", letter_of("a b"))
    _ = respondent("bo", letter_of("x y"))
    _ = respondent("cy", letter_of("own1 a own2 b own3").replace("think ", "THINK\r\n"))
    _ = respondent("di", letter_of("a own4"))
    expect grouped() == "1 3 4 | 2"
    groups = logged_in("admin").get("/consultations/1/groups")
    expect groups.json_at("items") == `[{"id":1,"responses":3},{"id":2,"responses":1}]`
  })
}

test "greetings don't make a campaign, but the same slogan does" {
  with_consultation(() => {
    for i, body in [letter_of("a"), letter_of("b"), "Yes.", "No.", "no."] {
      _ = respondent("person{i}", "Dear Minister,\n\n{body}\n\nYours sincerely,")
    }

    expect grouped() == "1 | 2 | 3 | 4 5"
  })
}

test "a paragraph is long by its bytes, and not by its characters" {
  with_consultation(() => {
    (characters, groups) = each((14, "1 2"), (13, "1 | 2"))
    _ = respondent("ann", "图".repeat(characters) + "\n\nYes.")
    _ = respondent("bo", "图".repeat(characters) + "\n\nNo.")
    expect grouped() == groups
  })
}

test "the plain form letter brings together copies that were mostly personal" {
  with_consultation(() => {
    _ = respondent("ann", letter_of("a own1 own2"))
    _ = respondent("bo", letter_of("a own3 own4"))
    expect grouped() == "1 | 2"
    _ = respondent("cy", letter_of("a"))
    expect grouped() == "1 2 3"
  })
}

test "a campaign stays whole when couples add their stories" {
  with_consultation(() => {
    (admin, is_signed) = (logged_in("admin"), each(false, true))
    (first, second) = ("{form}\n\n{snow}\n\nThank you.", "{form}\n\n{last_bus}")
    letters: List<Text> = [form, first, first, second, second, form, form, form]
    for i, text in letters {
      _ = respondent("person{i}", if is_signed { "{text}\n\nYours, {i + 1}" } else { copy text })
      if i == 3 and not is_signed {
        fourth = admin.get("/consultations/1/responses/4")
        expect fourth.int_at("additions.size") == 1
          and fourth.text_at("additions.0.text") == last_bus
      }
    }

    expect admin.get("/consultations/1/groups").json_at("items") == `[{"id":1,"responses":8}]`
  })
}

test "a copy joins its letter's group, after whoever united that group withdraws" {
  with_consultation(() => {
    _ = respondent("ann", snow)
    _ = respondent("bo", last_bus)
    cy = respondent("cy", "{snow}\n\n{last_bus}")
    expect grouped() == "1 2 3"
    expect cy.delete(own_response).status() == 204
    for name in ["di", "ed"] { _ = respondent(name, snow) }
    expect grouped() == "1 2 4 5"

    admin = logged_in("admin")
    shared = admin.get("/consultations/1/groups/1/text")
    expect shared.int_at("items.size") == 1 and shared.text_at("items.0.text") == snow
    expect admin.get("/consultations/1/responses/1").json_at("additions") == "[]"
  })
}

test "a letter that joins its own copy still brings a lone response along" {
  with_consultation(() => {
    for name in ["ann", "bo"] { _ = respondent(name, letter_of("a x y")) }
    (_, di) = (respondent("cy", letter_of("a v w")), respondent("di", letter_of("a v w")))
    _ = respondent("ed", letter_of("a"))
    expect di.delete(own_response).status() == 204
    expect grouped() == "1 2 5 | 3"
    _ = respondent("flo", letter_of("a"))
    expect grouped() == "1 2 3 5 6"
  })
}

test "a replacement is grouped by its new text, and an empty group goes" {
  with_consultation(() => {
    (ann, bo) = (respondent("ann", letter_of("a")), respondent("bo", letter_of("b")))
    expect bo.put(own_response, submission("Bo", letter_of("a b"))).status() == 200
    expect grouped() == "1 2"
    expect ann.put(own_response, submission("Ann", letter_of("c"))).status() == 200
    expect grouped() == "1 | 2"
    expect bo.delete(own_response).status() == 204
    expect count_of("select count(*) from letter_group") == 1
  })
}

test "the first copies of a letter form one group, even if they arrive at once" {
  with_consultation(() => {
    people = [signed_up("ann"), signed_up("bo"), signed_up("cy")]
    statuses = simulate(only: [], () => tasks.map_index(3, i => {
      people[i].put(own_response, submission("Someone", letter_of("a b own{i}"))).status()
    }))

    expect statuses == [201, 201, 201] and grouped() == "1 2 3"
  })
}

// Each row's paragraphs differ from every other's.
table Version | paragraphs: List<Text> {
  plain       | [form]
  thanks      | [form, "Thank you."]
  first       | [form, snow]
  second      | [form, last_bus]
  both        | [form, snow, last_bus]
  snow        | [snow]
  bus         | [last_bus]
  stories     | [snow, last_bus]
  short       | ["Thank you."]
}

type Person = Int where 0 <= it < 5
type Step = send(Person, Version) | withdraw(Person)
type Steps = List<Step> where it.size <= 6

fn expect_copies_together(admin: TestClient, sent: [(Version, Int)]) {
  groups = sent.map(((_, id)) => admin.get("/consultations/1/responses/{id}").int_at("group"))
  for i, (one, _) in sent {
    for j, (other, _) in sent { expect one != other or groups[i] == groups[j] }
  }
}

// This knows nothing of how a group is chosen.
test "letters with the same paragraphs are in one group" (opening: [Version; 5], later: Steps) {
  set_time_limit(5m)
  with_consultation(() => {
    admin = logged_in("admin")
    var clients = Map<Person, TestClient>(), sent = Map<Person, (Version, Int)>()
    for step in List.filled_by(5, person => Step.send(person, opening[person])) + later {
      match step {
        :send(person, version) => {
          if not clients.has(person) { clients[person] = signed_up("person{person}") }
          body = submission("Someone", version.paragraphs.join("\n\n"))
          sent[person] = (version, clients[person].put(own_response, body).int_at("id"))
        }
        :withdraw(person) => if clients.swap_remove(person) is some(client) {
          expect client.delete(own_response).status() == 204
          _ = sent.swap_remove(person)
        }
      }

      expect_copies_together(admin, sent.values())
    }

    // Then each letter is copied, in another order.
    var all = sent.values()
    for person, (version, _) in sent {
      copier = respondent("copier{person}", version.paragraphs.reversed().join("\n\n"))
      all.push((version, copier.get(own_response).int_at("id")))
    }

    expect_copies_together(admin, all)
  })
}
