import tasks
import server/scenarios { anonymous }
import ./scene {
  logged_in, login_of, own_response, respondent, submission, tag_everything, view,
  with_consultation,
}

with scenarios

test "a person counts once in a topic, however many paragraphs and submissions they have" {
  with_consultation(() => {
    ann = respondent("Ann", "Open late.\n\nOpen early.\n\nOpen late.")
    _ = tag_everything()
    _ = respondent("Bo", "OPEN LATE.")
    for _ in 0..2 {
      _ = ann.put(own_response, submission("Ann", "Open early.\n\nOpen late.\n\nOpen late."))
    }

    expect anonymous().get("/consultations/1/topics").int_at("items.0.respondents") == 2
    topic = anonymous().get(view)
    expect topic.int_at("respondents") == 2 and topic.int_at("arguments.items.size") == 2
    expect topic.text_at("arguments.items.0.text") == "Open late."
    expect topic.int_at("arguments.items.0.supporters") == 2
    expect topic.json_at("arguments.items.0.named.items") == `["Ann","Bo"]`

    expect ann.put(own_response, submission("Ann", "I've changed my mind.")).status() == 200
    expect anonymous().get(view).int_at("respondents") == 1
  })
}

test "a person counts once, from another session or with their address in capitals" {
  with_consultation(() => {
    _ = respondent("ann", "Open late.")
    _ = tag_everything()
    expect anonymous().post("/accounts", login_of("ANN")).status() == 409
    expect logged_in("ANN").put(own_response, submission("Annie", "Open late.")).status() == 200
    expect anonymous().get(view).int_at("respondents") == 1
  })
}

test "a person counts once even while their response is being replaced" {
  with_consultation(() => {
    ann = respondent("ann", "Open late.\n\nOpen early.")
    _ = respondent("bo", "Open late.\n\nOpen early.")
    _ = tag_everything()
    (first, second, seen) = simulate(
      only: [],
      () => tasks.all(
        () => ann.put(own_response, submission("Ann", "Open early.\n\nOpen early.")).status(),
        () => ann.put(own_response, submission("Ann", "Open late.", "anonymous")).status(),
        () => List.filled_by(4, _ => anonymous().get(view)),
      ),
    )

    expect first == 200 and second == 200
    for topic in seen {
      expect topic.int_at("respondents") == 2 and topic.int_at("arguments.items.0.supporters") == 2
    }
  })
}

test "anonymous and confidential supporters are counted, and never named" {
  with_consultation(() => {
    _ = respondent("conrad", "OPEN LATE.", "confidential")
    _ = respondent("anouk", "Open late.", "anonymous")
    nadia = respondent("nadia", "open late.")
    al = tag_everything()
    for reader in [anonymous(), nadia, al] {
      expect reader.get(view).int_at("arguments.items.0.supporters") == 3
      expect reader.get(view).json_at("arguments.items.0.named.items") == `["nadia"]`
      expect reader.get("{view}/arguments/1/supporters").json_at("items") == `["nadia"]`
    }

    // The confidential sender's spelling isn't quoted.
    expect anonymous().get(view).text_at("arguments.items.0.text") == "Open late."

    expect nadia.put(own_response, submission("nadia", "open late.", "anonymous")).status() == 200
    expect not anonymous().get(view).contains("nadia")
  })
}

test "a long list of supporters goes on in another page" {
  with_consultation(() => {
    for i in 0..21 { _ = respondent("person{i}", "Open late.") }
    _ = tag_everything()
    next = anonymous().get(view).text_at("arguments.items.0.named.next")
    rest = anonymous().get("{view}/arguments/1/supporters?after={next}")
    expect rest.json_at("items") == `["person20"]`
  })
}

test "the earliest respondent can't turn around the words that others support" {
  with_consultation(() => {
    early = respondent("early", "No comment.")
    _ = respondent("bo", "Open 12 more.")
    _ = tag_everything()

    // On a screen, this says 21.
    expect early.put(own_response, submission("Early", "Open \u{202e}12\u{202c} more.")).status()
      == 200
    expect anonymous().get(view).text_at("arguments.items.0.text") == "Open 12 more."
  })
}

// These are all of Unicode's Bidi_Control characters.
const direction_controls: Str =
  "\u{61c}\u{200e}\u{200f}\u{202a}\u{202b}\u{202c}\u{202d}\u{202e}\u{2066}\u{2067}\u{2068}\u{2069}"

test "no view of a shared paragraph has a sender's direction controls, and their letter does" {
  with_consultation(() => {
    words = "Open 12 more libraries."
    text = words.char_list().map(c => "{direction_controls}{c}").join("")
    early = respondent("early", text)
    _ = respondent("bo", words)
    al = tag_everything()
    for (reader, path, field) in [
      (anonymous(), view, "arguments.items.0.text"),
      (al, view, "arguments.items.0.text"),
      (al, "/consultations/1/paragraphs", "items.0.text"),
      (al, "/consultations/1/groups/1/text", "items.0.text"),
    ] {
      expect reader.get(path).text_at(field) == words
    }

    expect early.get(own_response).text_at("text") == text
    expect al.get("/consultations/1/responses/1").text_at("text") == text
  })
}
