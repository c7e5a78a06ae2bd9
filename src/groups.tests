import tasks
import server/scenarios
import ./scene {
  grouped, letter_of, logged_in, own_response, respondent, signed_up, submission, with_consultation,
}

with scenarios

test "form letters are grouped, despite wrapping and personal additions" {
  with_consultation(() => {
    _ = respondent("ann", letter_of("a b"))
    _ = respondent("bo", letter_of("x y"))
    _ = respondent("cy", letter_of("own1 a own2 b own3").replace("think ", "THINK\r\n"))
    _ = respondent("di", letter_of("a own4"))
    expect grouped() == "1 3 4 | 2"
    groups = logged_in("admin").get("/consultations/1/groups")
    expect groups.json_at("items") == `[{"id":1,"responses":3},{"id":2,"responses":1}]`
  })
}

test "a line that has only an invisible character separates paragraphs" {
  with_consultation(() => {
    _ = respondent("ann", letter_of("a b"))
    _ = respondent("bo", letter_of("a b").replace("\n\n", "\n\u{200b}\n"))
    expect grouped() == "1 2"
  })
}

test "greetings don't make a campaign, but the same slogan does" {
  with_consultation(() => {
    for i, body in [letter_of("a"), letter_of("b"), "Yes.", "No.", "no."] {
      _ = respondent("person{i}", "Dear Minister,\n\n{body}\n\nYours sincerely,")
    }

    expect grouped() == "1 | 2 | 3 | 4 5"
  })
}

test "the plain form letter brings together copies that were mostly personal" {
  with_consultation(() => {
    _ = respondent("ann", letter_of("a own1 own2"))
    _ = respondent("bo", letter_of("a own3 own4"))
    expect grouped() == "1 | 2"
    _ = respondent("cy", letter_of("a"))
    expect grouped() == "1 2 3"
  })
}

test "a replacement is grouped by its new text, and an empty group goes" {
  with_consultation(() => {
    (ann, bo) = (respondent("ann", letter_of("a")), respondent("bo", letter_of("b")))
    expect bo.put(own_response, submission("Bo", letter_of("a b"))).status() == 200
    expect grouped() == "1 2"
    expect ann.put(own_response, submission("Ann", letter_of("c"))).status() == 200
    expect grouped() == "1 | 2"
    expect bo.delete(own_response).status() == 204
    expect scene.count_of("select count(*) from letter_group") == 1
  })
}

test "the first copies of a letter form one group, even if they arrive at once" {
  with_consultation(() => {
    people = [signed_up("ann"), signed_up("bo"), signed_up("cy")]
    statuses = simulate(only: [], () => tasks.map_index(3, i => {
      people[i].put(own_response, submission("Someone", letter_of("a b own{i}"))).status()
    }))

    expect statuses == [201, 201, 201] and grouped() == "1 2 3"
  })
}
