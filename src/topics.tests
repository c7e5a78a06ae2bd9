import tasks
import server/scenarios { TestClient, anonymous }
import ./samples { evenings, wide_line }
import ./scene {
  expect_all_kept_back, grouped, logged_in, login_of, own_response, respondent, signed_up,
  submission, tag_everything, view, with_consultation,
}

with scenarios

test "a person counts once in a topic, however many paragraphs and submissions they have" {
  with_consultation(() => {
    ann = respondent("Ann", "Open late.\n\nOpen early.\n\nOpen late.")
    _ = tag_everything()
    _ = respondent("Bo", "OPEN LATE.")
    for _ in 0..2 {
      _ = ann.put(own_response, submission("Ann", "Open early.\n\nOpen late.\n\nOpen late."))
    }

    expect anonymous().get("/consultations/1/topics").int_at("items.0.respondents") == 2
    topic = anonymous().get(view)
    expect topic.int_at("respondents") == 2 and topic.int_at("arguments.items.size") == 2
    expect topic.text_at("arguments.items.0.text") == "Open late."
    expect topic.int_at("arguments.items.0.supporters") == 2
    expect topic.json_at("arguments.items.0.named.items") == `["Ann","Bo"]`

    expect ann.put(own_response, submission("Ann", "I've changed my mind.")).status() == 200
    expect anonymous().get(view).int_at("respondents") == 1
  })
}

test "a person counts once, from another session or with their address in capitals" {
  with_consultation(() => {
    _ = respondent("ann", "Open late.")
    _ = tag_everything()
    expect anonymous().post("/accounts", login_of("ANN")).status() == 409
    expect logged_in("ANN").put(own_response, submission("Annie", "Open late.")).status() == 200
    expect anonymous().get(view).int_at("respondents") == 1
  })
}

test "a person counts once even while their response is being replaced" {
  with_consultation(() => {
    ann = respondent("ann", "Open late.\n\nOpen early.")
    _ = respondent("bo", "Open late.\n\nOpen early.")
    _ = tag_everything()
    (first, second, seen) = simulate(
      only: [],
      () => tasks.all(
        () => ann.put(own_response, submission("Ann", "Open early.\n\nOpen early.")).status(),
        () => ann.put(own_response, submission("Ann", "Open late.", "anonymous")).status(),
        () => List.filled_by(4, _ => anonymous().get(view)),
      ),
    )

    expect first == 200 and second == 200
    for topic in seen {
      expect topic.int_at("respondents") == 2 and topic.int_at("arguments.items.0.supporters") == 2
    }
  })
}

test "anonymous and confidential supporters are counted, and never named" {
  with_consultation(() => {
    _ = respondent("conrad", "OPEN LATE.", "confidential")
    _ = respondent("anouk", "Open late.", "anonymous")
    nadia = respondent("nadia", "open late.")
    al = tag_everything()
    for reader in [anonymous(), nadia, al] {
      expect reader.get(view).int_at("arguments.items.0.supporters") == 3
      expect reader.get(view).json_at("arguments.items.0.named.items") == `["nadia"]`
      expect reader.get("{view}/arguments/1/supporters").json_at("items") == `["nadia"]`
    }

    // The confidential sender's spelling isn't quoted.
    expect anonymous().get(view).text_at("arguments.items.0.text") == "Open late."

    expect nadia.put(own_response, submission("nadia", "open late.", "anonymous")).status() == 200
    expect not anonymous().get(view).contains("nadia")
  })
}

test "the public isn't shown confidential words, or an anonymous sender's signature" {
  with_consultation(() => {
    _ = respondent("conrad", "I sleep there.", "confidential")
    anouk = respondent("anouk", "Open late.\n\nOpen early.\nYours, Anouk", "anonymous")
    al = tag_everything()
    expect al.get(view).int_at("arguments.items.size") == 3
    for reader in [anonymous(), anouk] {
      topic = reader.get(view)
      expect topic.int_at("respondents") == 2 and topic.int_at("arguments.items.size") == 1
      expect topic.text_at("arguments.items.0.text") == "Open late."
      expect reader.get("{view}/arguments/1/supporters").status() == 404
    }
  })
}

test "the public isn't shown a paragraph that has a word of its anonymous sender's name" {
  with_consultation(() => {
    text = "Yours, Ann\n\nSMITH, Ann\n\nA. Smith\n\nKeep ward M open.\n\nThe annual plan is wrong."
    sent = submission("Dr Ann M. Smith", text, "anonymous")
    expect signed_up("ann").put(own_response, sent).status() == 201
    expect tag_everything().get(view).int_at("arguments.items.size") == 5
    topic = anonymous().get(view)
    expect topic.int_at("respondents") == 1
    expect topic.int_at("arguments.items.size") == 2
    expect topic.text_at("arguments.items.0.text") == "The annual plan is wrong."
    expect topic.text_at("arguments.items.1.text") == "Keep ward M open."
  })
}

test "a name is kept back though it has other accents, and an ending or a footnote" {
  with_consultation(() => {
    for i, (name, text) in [
      ("Пётр Семёнов", "Заявление от Петра Семенова"),
      ("Jan Novák", "Za Jana Novaka"),
      ("Eva Müller", "Mullers Hof"),
      ("Ali Yılmaz", "YILMAZLAR"),
      ("Jose Garcia", "Submitted by J. García¹, University of Leeds"),
    ] {
      sent = submission(name, text, "anonymous")
      expect signed_up("person{i}").put(own_response, sent).status() == 201
    }

    expect_all_kept_back(tag_everything(), 5)
  })
}

test "a short or ASCII word of a name doesn't keep back the longer words that have its letters" {
  with_consultation(() => {
    for i, (name, text) in [
      ("Lê Thị Mai", "People need this unit."),
      ("Dr Ann M. Smith", "The annual cost of ward M is low."),
    ] {
      sent = submission(name, text, "anonymous")
      expect signed_up("person{i}").put(own_response, sent).status() == 201
    }

    _ = tag_everything()
    expect anonymous().get(view).int_at("arguments.items.size") == 2
  })
}

test "a short name with ß is found as ss, but not inside a longer word" {
  with_consultation(() => {
    sent = submission("Eva Roß", "Yours, Ross\n\nThe crossing is unsafe.", "anonymous")
    expect signed_up("eva").put(own_response, sent).status() == 201
    expect tag_everything().get(view).int_at("arguments.items.size") == 2
    topic = anonymous().get(view)
    expect topic.int_at("arguments.items.size") == 1
    expect topic.text_at("arguments.items.0.text") == "The crossing is unsafe."
  })
}

test "a word of a name hides only its owner's copy, and they're still counted" {
  with_consultation(() => {
    sent = submission("May Green", "The unit may close.", "anonymous")
    expect signed_up("may").put(own_response, sent).status() == 201
    _ = tag_everything()
    alone = anonymous().get(view)
    expect alone.int_at("respondents") == 1 and alone.int_at("arguments.items.size") == 0

    _ = respondent("Bo", "THE UNIT MAY CLOSE.")
    topic = anonymous().get(view)
    expect topic.int_at("respondents") == 2 and topic.int_at("arguments.items.size") == 1
    expect topic.text_at("arguments.items.0.text") == "THE UNIT MAY CLOSE."
    expect topic.int_at("arguments.items.0.supporters") == 2
    expect topic.json_at("arguments.items.0.named.items") == `["Bo"]`
  })
}

test "a long list of supporters goes on in another page" {
  with_consultation(() => {
    for i in 0..21 { _ = respondent("person{i}", "Open late.") }
    _ = tag_everything()
    next = anonymous().get(view).text_at("arguments.items.0.named.next")
    rest = anonymous().get("{view}/arguments/1/supporters?after={next}")
    expect rest.json_at("items") == `["person20"]`
  })
}

test "the earliest respondent can't turn around the words that others support" {
  with_consultation(() => {
    early = respondent("early", "No comment.")
    _ = respondent("bo", "Open 12 more.")
    _ = tag_everything()

    // On a screen, this says 21.
    expect early.put(own_response, submission("Early", "Open \u{202e}12\u{202c} more.")).status()
      == 200
    expect anonymous().get(view).text_at("arguments.items.0.text") == "Open 12 more."
  })
}

// These are all of Unicode's Bidi_Control characters.
const direction_controls: Str =
  "\u{61c}\u{200e}\u{200f}\u{202a}\u{202b}\u{202c}\u{202d}\u{202e}\u{2066}\u{2067}\u{2068}\u{2069}"

test "no view of a shared paragraph has a sender's direction controls, and their letter does" {
  with_consultation(() => {
    words = "Open 12 more libraries."
    text = words.char_list().map(c => "{direction_controls}{c}").join("")
    early = respondent("early", text)
    _ = respondent("bo", words)
    al = tag_everything()
    for (reader, path, field) in [
      (anonymous(), view, "arguments.items.0.text"),
      (al, view, "arguments.items.0.text"),
      (al, "/consultations/1/paragraphs", "items.0.text"),
      (al, "/consultations/1/groups/1/text", "items.0.text"),
    ] {
      expect reader.get(path).text_at(field) == words
    }

    expect early.get(own_response).text_at("text") == text
    expect al.get("/consultations/1/responses/1").text_at("text") == text
  })
}

test "a tag covers a copy that has other quotation marks, or is wrapped in another place" {
  with_consultation(() => {
    (first, second) = each(
      (`Das "Lesecafé" muss bleiben.`, "Das „Lesecafé“ muss bleiben."),
      (`Gardez le "café"!`, "Gardez le «\u{a0}café\u{a0}»\u{a0}!"),
      ("It's well-used.", "It's well-\r\nused."),
      ("我们要求图书馆在晚上继续开放。", "我们要求图书馆\n在晚上继续开放。"),
      ("Kütüphane açık kalsın.", "KÜTÜPHANE AÇIK KALSIN."),
    )
    _ = respondent("ann", first)
    _ = tag_everything()
    _ = respondent("bo", second)
    expect anonymous().get(view).int_at("respondents") == 2
  })
}

test "a form letter that has lost its blank lines is grouped and counted with its campaign" {
  with_consultation(() => {
    for name in ["ann", "bo"] { _ = respondent(name, "{wide_line}\n\n{evenings}") }
    al = tag_everything()
    text = "Dear Minister,\n{wide_line}\n{evenings}\n\nYours,\nCy"
    cy = respondent("cy", text)
    expect grouped() == "1 2 3"

    topic = anonymous().get(view)
    expect topic.int_at("respondents") == 3 and topic.int_at("arguments.items.size") == 2
    for i in 0..2 { expect topic.int_at("arguments.items.{i}.supporters") == 3 }

    response = al.get("/consultations/1/responses/3")
    expect response.json_at("shared") == "[1,2]" and response.int_at("additions.size") == 2
    expect response.text_at("additions.1.text") == "Yours,\nCy"
    expect cy.get(own_response).text_at("text") == text
  })
}
