import server/scenarios { TestClient, anonymous }
import ./samples { form, last_bus, letter_of, paragraph_on, snow }
import ./scene { add_staff, own_response, respondent, with_consultation, with_two_consultations }

with scenarios

test "a campaign has a shared text, and each sender's additions are set apart" {
  with_consultation(() => {
    al = add_staff("al", "analyst")
    _ = respondent("ann", "{letter_of("a b")}\n\nI'm a librarian.\n\nI'm a librarian.\n")
    text = "My children read there.\r\n\r\n{letter_of("a b").upper_ascii()}"
    _ = respondent("bo", text)

    shared = al.get("/consultations/1/groups/1/text?limit=1")
    expect shared.json_at("items")
      == `[{"paragraph":1,"text":"` + paragraph_on("a") + `","senders":2}]`
    rest = al.get("/consultations/1/groups/1/text?after={shared.text_at("next")}")
    expect rest.int_at("items.size") == 1 and rest.text_at("items.0.text") == paragraph_on("b")

    responses = al.get("/consultations/1/groups/1/responses")
    expect responses.json_at("items.0.shared") == "[1,2]"
    expect responses.text_at("items.0.additions.1.text") == "I'm a librarian."
    expect responses.int_at("items.1.additions.size") == 1
    expect responses.text_at("items.1.additions.0.text") == "My children read there."
    expect al.get("/consultations/1/responses/2").text_at("text") == text
  })
}

test "the largest group is listed first, and then the newest" {
  with_consultation(() => {
    al = add_staff("al", "analyst")
    for i, text in [form, snow, last_bus, last_bus] { _ = respondent("person{i}", text) }
    groups = al.get("/consultations/1/groups")
    expect groups.int_at("items.size") == 3
    for at, response in [3, 2, 1] {
      expect groups.int_at("items.{at}.id")
        == al.get("/consultations/1/responses/{response}").int_at("group")
    }
  })
}

fn shared_text(analyst: TestClient) -> List<Text> {
  reply = analyst.get("/consultations/1/groups/1/text")
  List.filled_by(reply.int_at("items.size"), at => reply.text_at("items.{at}.text"))
}

test "a shared text is in its senders' usual order, and a tie goes to the older paragraph" {
  with_consultation(() => {
    al = add_staff("al", "analyst")
    _ = respondent("ann", "{snow}\n\n{last_bus}")
    expect shared_text(al) == []
    _ = respondent("bo", "{last_bus}\n\n{snow}")
    expect shared_text(al) == [snow, last_bus]
    _ = respondent("cy", "{last_bus}\n\n{snow}")
    expect shared_text(al) == [last_bus, snow]
  })
}

test "the shared text loses a withdrawn sender's spelling" {
  with_consultation(() => {
    al = add_staff("al", "analyst")
    ann = respondent("ann", letter_of("a").upper_ascii())
    for name in ["bo", "cy"] { _ = respondent(name, letter_of("a")) }
    expect al.get("/consultations/1/groups/1/text").contains("MINISTER")
    expect ann.delete(own_response).status() == 204
    expect al.get("/consultations/1/groups/1/text").text_at("items.0.text") == paragraph_on("a")
  })
}

test "staff only see the names of those who chose to be named" {
  with_consultation(() => {
    sue = add_staff("sue", "supervisor")
    _ = respondent("nadia", letter_of("a"), "named")
    _ = respondent("anouk", letter_of("a"), "anonymous")
    _ = respondent("conrad", letter_of("a"), "confidential")
    responses = sue.get("/consultations/1/groups/1/responses")
    expect responses.int_at("items.size") == 3 and responses.text_at("items.0.name") == "nadia"
    expect not responses.contains("anouk") and not responses.contains("conrad")
    expect not sue.get("/consultations/1/responses/2").contains("anouk")
  })
}

test "only staff read groups and responses, and only in their own consultation" {
  with_two_consultations(() => {
    (sue, ann) = (add_staff("sue", "supervisor"), respondent("ann", letter_of("a")))
    for path in ["groups/1/text", "groups/1/responses", "responses/1"] {
      expect sue.get("/consultations/1/{path}").status() == 200
      expect sue.get("/consultations/2/{path}").status() == 404
      expect ann.get("/consultations/1/{path}").status() == 403
      expect anonymous().get("/consultations/1/{path}").status() == 401
    }
  })
}
