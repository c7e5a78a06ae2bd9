import server/scenarios
import ./samples { closest_ward, journey, no_car, unit_38, ward_40 }
import ./scene {
  add_point, add_staff, is_stored, listed, logged_in, make_topic, other_response, own_response,
  respondent, submission, tag_path, view, with_consultation, with_two_consultations,
}

with scenarios

const all_paragraphs: Str = "/consultations/1/paragraphs"

test "a paragraph is listed and tagged once, for all who sent it" {
  with_consultation(() => {
    al = add_staff("al", "analyst")
    _ = respondent("ann", "Keep it open.\n\nKeep it open.\n\nMine.")
    _ = respondent("bo", "KEEP IT OPEN.")
    expect scene.add_topic(al, "Hours").status() == 201
    expect scene.add_topic(al, " hours").status() == 409
    for _ in 0..2 { expect al.put(tag_path(1, 1), "").status() == 204 }

    first = al.get("{all_paragraphs}?limit=1")
    expect first.json_at("items")
      == `[{"id":1,"text":"Keep it open.","senders":2,"topics":[1],"points":[]}]`
    expect al.get("{all_paragraphs}?after={first.text_at("next")}").text_at("items.0.text")
      == "Mine."
    expect al.get("{all_paragraphs}?untagged=true").int_at("items.size") == 1

    expect al.delete(tag_path(1, 1)).status() == 204
    expect al.delete(tag_path(1, 1)).status() == 404
    expect al.get("{all_paragraphs}?untagged=true").int_at("items.size") == 2
  })
}

test "a tag lasts as long as its topic, and as anyone sends its paragraph" {
  with_consultation(() => {
    al = add_staff("al", "analyst")
    (ann, bo) = (respondent("ann", "Shared.\n\nMine."), respondent("bo", "Shared."))
    make_topic(al, [1, 2])

    expect ann.delete(own_response).status() == 204
    expect bo.put(own_response, submission("Bo", "Mine.\n\nShared.")).status() == 200
    paragraphs = al.get(all_paragraphs)
    expect paragraphs.json_at("items.0.topics") == "[]"
      and paragraphs.json_at("items.1.topics") == "[1]"

    expect al.delete(view).status() == 204
    expect al.get(all_paragraphs).json_at("items.1.topics") == "[]"
  })
}

test "only staff tag, and only within one consultation" {
  with_two_consultations(() => {
    (sue, ann) = (add_staff("sue", "supervisor"), respondent("ann", "Libraries."))
    expect ann.put(other_response, submission("Ann", "Libraries.")).status() == 201
    expect scene.add_topic(ann, "Hours").status() == 403
    expect scene.add_topic(sue, "Hours").status() == 201
    expect ann.get(all_paragraphs).status() == 403
    expect ann.put(tag_path(1, 1), "").status() == 403
    expect sue.put(tag_path(1, 2), "").status() == 404
    expect sue.put("/consultations/2/topics/1/arguments/2", "").status() == 404
    expect sue.delete("/consultations/2/topics/1").status() == 404
  })
}

test "a rewording has at least three quarters of a paragraph's words" {
  with_consultation(() => {
    al = add_staff("al", "analyst")
    shouted = "THE NEAREST UNIT IS 38 MILES - FROM HERE!"
    texts: [Str] = [unit_38, no_car, ward_40, closest_ward, shouted, "* * *"]
    for i, text in texts { _ = respondent("person{i}", text) }
    expect listed(al, "like=1") == [5, 3, 2]
    expect listed(al, "like=2") == [] and listed(al, "like=6") == []
    next = al.get("{all_paragraphs}?like=1&limit=2").text_at("next")
    expect listed(al, "like=1&after={next}") == [2]

    make_topic(al, [3])
    expect listed(al, "like=1&untagged=true") == [5, 2]
    expect add_point(al, journey, [1, 2, 4]).status() == 201
    expect listed(al, "like=1&point=1") == [2]

    _ = respondent("bo", no_car)
    expect listed(al, "like=1") == [2, 5, 3]
  })
}

test "rewordings are only sought among one consultation's current paragraphs" {
  with_two_consultations(() => {
    (sue, ann) = (add_staff("sue", "supervisor"), respondent("ann", unit_38))
    bo = respondent("bo", "{unit_38} Zigzags.", "confidential")
    expect ann.put(other_response, submission("Ann", no_car)).status() == 201
    expect listed(sue, "like=1") == [2]
    expect bo.delete(own_response).status() == 204
    expect listed(sue, "like=1") == [] and not is_stored("zigzags")
    for id in [2, 3] { expect sue.get("{all_paragraphs}?like={id}").status() == 404 }
  })
}

// Postgres gives "null" a meaning in an array, unless it's quoted.
type Word = bus | car | far | null | ward | unit
type Gap = space | line_break | comma | symbol
type Sentence = List<(Word, Gap)> where it.size <= 8

table Gap.text(self) -> Str {
  :space      => " "
  :line_break => "\r\n"
  :comma      => ", "
  :symbol     => "+"
}

test "rewordings are those that a plain count of words finds" (sentences: [Sentence; 6]) {
  set_time_limit(2m)
  with_consultation(() => {
    // The stars make each a paragraph of its own.
    texts = List.filled_by(sentences.size, at => {
      text = sentences[at].map(((word, gap)) => "{word.name}{gap.text()}").join("")
      (if at % 2 == 0 { text } else { text.upper_ascii() }) + "*".repeat(at + 1)
    })

    _ = respondent("ann", texts.join("\n\n"))
    admin = logged_in("admin")
    for at, sentence in sentences {
      words = Word.all.filter(word => sentence.any(pair => pair.0 == word))
      var expected = List<Int>()
      for other in reverse 0..sentences.size {
        shared = words.count(word => sentences[other].any(pair => pair.0 == word))
        if other != at and shared > 0 and F64(shared) >= 0.75 * F64(words.size) {
          expected.push(other + 1)
        }
      }

      expect listed(admin, "like={at + 1}") == expected
    }
  })
}
