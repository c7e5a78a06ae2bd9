// What the public is shown of a signed letter. signatures.tests tries the searches by themselves.
import server/scenarios { TestClient, anonymous }
import ./old_builds { Letter, stored_topic, with_upgrade }
import ./scene {
  add_point, listed, logged_in, own_response, respondent, signed_up, submission, tag_everything,
  view, with_consultation,
}

with scenarios

test "the public isn't shown confidential words, or an anonymous sender's signature" {
  with_consultation(() => {
    _ = respondent("conrad", "I sleep there.", "confidential")
    anouk = respondent("anouk", "Open late.\n\nOpen early.\nYours, Anouk", "anonymous")
    al = tag_everything()
    expect al.get(view).int_at("arguments.items.size") == 3
    for reader in [anonymous(), anouk] {
      topic = reader.get(view)
      expect topic.int_at("respondents") == 2 and topic.int_at("arguments.items.size") == 1
      expect topic.text_at("arguments.items.0.text") == "Open late."
      expect reader.get("{view}/arguments/1/supporters").status() == 404
    }
  })
}

test "a word of a name hides only its owner's copy, and they're still counted" {
  with_consultation(() => {
    sent = submission("May Green", "The unit may close.", "anonymous")
    expect signed_up("may").put(own_response, sent).status() == 201
    _ = tag_everything()
    alone = anonymous().get(view)
    expect alone.int_at("respondents") == 1 and alone.int_at("arguments.items.size") == 0

    _ = respondent("Bo", "THE UNIT MAY CLOSE.")
    topic = anonymous().get(view)
    expect topic.int_at("respondents") == 2 and topic.int_at("arguments.items.size") == 1
    expect topic.text_at("arguments.items.0.text") == "THE UNIT MAY CLOSE."
    expect topic.int_at("arguments.items.0.supporters") == 2
    expect topic.json_at("arguments.items.0.named.items") == `["Bo"]`
  })
}

test "a short or ASCII word of a name doesn't keep back the longer words that have its letters" {
  with_consultation(() => {
    for i, (name, text) in [
      ("Lê Thị Mai", "People need this unit."),
      ("Dr Ann M. Smith", "The annual cost of ward M is low."),
    ] {
      sent = submission(name, text, "anonymous")
      expect signed_up("person{i}").put(own_response, sent).status() == 201
    }

    _ = tag_everything()
    expect anonymous().get(view).int_at("arguments.items.size") == 2
  })
}

test "a short name with ß is found as ss, but not inside a longer word" {
  with_consultation(() => {
    sent = submission("Eva Roß", "Yours, Ross\n\nThe crossing is unsafe.", "anonymous")
    expect signed_up("eva").put(own_response, sent).status() == 201
    expect tag_everything().get(view).int_at("arguments.items.size") == 2
    topic = anonymous().get(view)
    expect topic.int_at("arguments.items.size") == 1
    expect topic.text_at("arguments.items.0.text") == "The crossing is unsafe."
  })
}

// Dr Ann M. Smith's paragraphs. The first three have a word of her name.
const partly_signed: List<Text> = [
  "Yours, Ann",
  "SMITH, Ann",
  "A. Smith",
  "Keep ward M open.",
  "The annual plan is wrong.",
]

// Topic 1 has all five of those.
fn expect_unsigned_ones_shown(analyst: TestClient) {
  expect analyst.get(view).int_at("arguments.items.size") == 5
  topic = anonymous().get(view)
  expect topic.int_at("respondents") == 1
  expect topic.int_at("arguments.items.size") == 2
  expect topic.text_at("arguments.items.0.text") == "The annual plan is wrong."
  expect topic.text_at("arguments.items.1.text") == "Keep ward M open."
}

test "the public isn't shown a paragraph that has a word of its anonymous sender's name" {
  with_consultation(() => {
    sent = submission("Dr Ann M. Smith", partly_signed.join("\n\n"), "anonymous")
    expect signed_up("ann").put(own_response, sent).status() == 201
    expect_unsigned_ones_shown(tag_everything())
  })
}

test "a stored paragraph is kept back if it has a word of its anonymous sender's name" {
  parts = partly_signed.map(line => "{line}\n\n")
  letter = Letter { name: "Dr Ann M. Smith", publication: "anonymous", parts }
  with_upgrade(:before_reread_for_words_of_names, [letter], [stored_topic("Wards")], () => {
    expect_unsigned_ones_shown(logged_in("admin"))
  })
}

// Each is a name, and a paragraph that has it with other accents, and an ending or a footnote.
const inflected: List<(Text, Text)> = [
  ("Пётр Семёнов", "Заявление от Петра Семенова"),
  ("Jan Novák", "Za Jana Novaka"),
  ("Eva Müller", "Mullers Hof"),
  ("Ali Yılmaz", "YILMAZLAR"),
  ("Jose Garcia", "Submitted by J. García¹, University of Leeds"),
]

// Topic 1 has a paragraph from each of these people. Expects that only staff are shown those, both
// as arguments and once they're gathered into a point.
fn expect_all_kept_back(analyst: TestClient, people: Size) {
  topic = anonymous().get(view)
  expect topic.int_at("respondents") == people
  expect topic.json_at("arguments.items") == "[]"
  expect analyst.get(view).int_at("arguments.items.size") == people

  expect add_point(analyst, "Signed.", listed(analyst, "")).status() == 201
  gathered = anonymous().get(view)
  expect gathered.int_at("arguments.items.0.supporters") == people
  expect not gathered.contains("example") and analyst.get(view).contains("example")
}

test "a name is kept back though it has other accents, and an ending or a footnote" {
  with_consultation(() => {
    for i, (name, text) in inflected {
      sent = submission(name, text, "anonymous")
      expect signed_up("person{i}").put(own_response, sent).status() == 201
    }

    expect_all_kept_back(tag_everything(), 5)
  })
}

test "a stored paragraph is kept back if its sender's name has an ending or a footnote" {
  letters =
    inflected.map(((name, text)) => Letter { name, publication: "anonymous", parts: [text] })
  with_upgrade(:before_reread_for_endings_and_footnotes, letters, [stored_topic("Wards")], () => {
    expect_all_kept_back(logged_in("admin"), 5)
  })
}
