import tasks
import server/scenarios { anonymous, kill, start }
import server/test_db
import ./samples { wide_line }
import ./scene { count_of, own_response, respondent, signed_up, submission, with_consultation }

with scenarios

test "each sender's copy of a shared paragraph reads back exactly, even after a crash" {
  with_consultation(() => {
    letters = ["\r\n Keep it\r\nopen.\r\n\r\n\r\nCafé 😀\t\n", "KEEP  it open.\n\nKeep it open."]
    people = [respondent("ann", letters[0]), respondent("bo", letters[1])]
    kill()
    start([])
    for i, person in people {
      expect person.get(own_response).text_at("text") == letters[i]
    }

    expect count_of("select count(*) from paragraph") == 2
    expect signed_up("cy").get(own_response).status() == 404
    expect anonymous().get(own_response).status() == 401
  })
}

test "a second submission replaces the first, and leaves nothing of it" {
  with_consultation(() => {
    ann = respondent("ann", "Kept.\n\nDropped.")
    expect ann.put(own_response, submission("Ann B", "Added.\n\nKept.", "anonymous")).status()
      == 200
    now = ann.get(own_response)
    expect now.text_at("text") == "Added.\n\nKept."
    expect now.text_at("name") == "Ann B" and now.text_at("publication") == "anonymous"
    expect count_of("select count(*) from response") == 1
    expect count_of("select count(*) from paragraph") == 2
  })
}

test "submissions sent at once leave one whole response" {
  with_consultation(() => {
    ann = signed_up("ann")
    letters = ["One.\n\nTwo.", "Two.\n\nThree.\n\nFour.", "Five."]
    statuses = simulate(only: [], () => {
      tasks.map_index(3, i => ann.put(own_response, submission("Ann", letters[i])).status())
    })

    expect statuses.sorted() == [200, 200, 201]
    expect letters.has(ann.get(own_response).text_at("text"))
  })
}

test "a refused submission leaves the earlier one" {
  with_consultation(() => {
    ann = respondent("ann", "First.")
    for body in [
      submission("Ann", " \n\u{a0}\n"),
      submission("Ann", "\u{200b}"),
      submission(" ", "Second."),
      submission("Ann", "Second.", "secret"),
      submission("Ann", "Sec\0ond."),
      submission("Ann", "a".repeat(100_001)),
      submission("Ann", "a\n\n".repeat(1_001)),
      `{"name":"Ann","text":"Second."}`,
    ] {
      expect ann.put(own_response, body).status() == 400
    }

    expect ann.put("/consultations/2/response", submission("Ann", "Second.")).status() == 404
    expect ann.get(own_response).text_at("text") == "First."
  })
}

test "lines that are paragraphs count toward the limit" {
  with_consultation(() => {
    most = wide_line + "\nNo.".repeat(999)
    ann = respondent("ann", most)
    expect ann.put(own_response, submission("Ann", most + "\nNo.")).status() == 400
    expect ann.get(own_response).text_at("text") == most
  })
}

// Each row is a piece of a paragraph, in the forms that NOTES.md calls the same.
table Piece | forms: List<Text> {
  words     | ["late hours", "LATE\r\nHOURS", "late\u{a0} hours"]
  joined    | ["latehours", "late\u{ad}hours"]
  turkish   | ["açık iş", "AÇIK İŞ", "ac\u{327}ık I\u{307}ş"]
  hyphen    | ["well-used", "well-\nused"]
  question  | ["why?", "why\u{202f}?"]
  double    | [`"no"`, "“no”", "„no“", "„no”", "« no »", "»no«", "「no」", "\u{ff02}no\u{ff02}"]
  single    | ["'no'", "‘no’", "‚no‘", "‹no›", "ʼnoʼ"]
  chinese   | ["图书馆，开放", "图\n书馆，\r\n开放"]
  japanese  | ["コーヒー2杯", "コー\nヒー 2 杯"]
  thai      | ["ห้องสมุด", "ห้อง\nสมุด"]
  fifteen   | ["15"]
  one_five  | ["1 5", "1\n5"]
}

test "two parts are one paragraph exactly if they differ only in how they were typed" {
  with_consultation(() => {
    letter = Piece.all.flat_map(piece => piece.forms.map(form => "Say {form} again.")).join("\n\n")
    _ = respondent("ann", letter)
    expect count_of("select count(*) from paragraph") == Piece.all.size
    ids = test_db.rows("select paragraph_id from part order by position")
    pieces = Piece.all.flat_map(piece => piece.forms.map(_ => piece))
    for i, one in pieces {
      for j, other in pieces { expect (ids[i] == ids[j]) == (one == other) }
    }
  })
}
