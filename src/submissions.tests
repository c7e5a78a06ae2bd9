import tasks
import server/scenarios { anonymous, kill, start }
import ./samples { wide_line }
import ./scene { count_of, own_response, respondent, signed_up, submission, with_consultation }

with scenarios

test "each sender's copy of a shared paragraph reads back exactly, even after a crash" {
  with_consultation(() => {
    letters = ["\r\n Keep it\r\nopen.\r\n\r\n\r\nCafé 😀\t\n", "KEEP  it open.\n\nKeep it open."]
    people = [respondent("ann", letters[0]), respondent("bo", letters[1])]
    kill()
    start([])
    for i, person in people {
      expect person.get(own_response).text_at("text") == letters[i]
    }

    expect count_of("select count(*) from paragraph") == 2
    expect signed_up("cy").get(own_response).status() == 404
    expect anonymous().get(own_response).status() == 401
  })
}

test "a second submission replaces the first, and leaves nothing of it" {
  with_consultation(() => {
    ann = respondent("ann", "Kept.\n\nDropped.")
    expect ann.put(own_response, submission("Ann B", "Added.\n\nKept.", "anonymous")).status()
      == 200
    now = ann.get(own_response)
    expect now.text_at("text") == "Added.\n\nKept."
    expect now.text_at("name") == "Ann B" and now.text_at("publication") == "anonymous"
    expect count_of("select count(*) from response") == 1
    expect count_of("select count(*) from paragraph") == 2
  })
}

test "submissions sent at once leave one whole response" {
  with_consultation(() => {
    ann = signed_up("ann")
    letters = ["One.\n\nTwo.", "Two.\n\nThree.\n\nFour.", "Five."]
    statuses = simulate(only: [], () => {
      tasks.map_index(3, i => ann.put(own_response, submission("Ann", letters[i])).status())
    })

    expect statuses.sorted() == [200, 200, 201]
    expect letters.has(ann.get(own_response).text_at("text"))
  })
}

test "a refused submission leaves the earlier one" {
  with_consultation(() => {
    ann = respondent("ann", "First.")
    for body in [
      submission("Ann", " \n\u{a0}\n"),
      submission("Ann", "\u{200b}"),
      submission(" ", "Second."),
      submission("Ann", "Second.", "secret"),
      submission("Ann", "Sec\0ond."),
      submission("Ann", "a".repeat(100_001)),
      submission("Ann", "a\n\n".repeat(1_001)),
      `{"name":"Ann","text":"Second."}`,
    ] {
      expect ann.put(own_response, body).status() == 400
    }

    expect ann.put("/consultations/2/response", submission("Ann", "Second.")).status() == 404
    expect ann.get(own_response).text_at("text") == "First."
  })
}

test "lines that are paragraphs count toward the limit" {
  with_consultation(() => {
    most = wide_line + "\nNo.".repeat(999)
    ann = respondent("ann", most)
    expect ann.put(own_response, submission("Ann", most + "\nNo.")).status() == 400
    expect ann.get(own_response).text_at("text") == most
  })
}
