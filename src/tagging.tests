import server/scenarios
import ./scene { add_staff, own_response, respondent, submission, tag_path, with_consultation }

with scenarios

const all_paragraphs: Str = "/consultations/1/paragraphs"

test "a paragraph is listed and tagged once, for all who sent it" {
  with_consultation(() => {
    al = add_staff("al", "analyst")
    _ = respondent("ann", "Keep it open.\n\nKeep it open.\n\nMine.")
    _ = respondent("bo", "KEEP IT OPEN.")
    expect scene.add_topic(al, "Hours").status() == 201
    expect scene.add_topic(al, " hours").status() == 409
    for _ in 0..2 { expect al.put(tag_path(1, 1), "").status() == 204 }

    first = al.get("{all_paragraphs}?limit=1")
    expect first.json_at("items")
      == `[{"id":1,"text":"Keep it open.","senders":2,"topics":[1],"points":[]}]`
    expect al.get("{all_paragraphs}?after={first.text_at("next")}").text_at("items.0.text")
      == "Mine."
    expect al.get("{all_paragraphs}?untagged=true").int_at("items.size") == 1

    expect al.delete(tag_path(1, 1)).status() == 204
    expect al.delete(tag_path(1, 1)).status() == 404
    expect al.get("{all_paragraphs}?untagged=true").int_at("items.size") == 2
  })
}

test "a tag lasts as long as its topic, and as anyone sends its paragraph" {
  with_consultation(() => {
    al = add_staff("al", "analyst")
    (ann, bo) = (respondent("ann", "Shared.\n\nMine."), respondent("bo", "Shared."))
    _ = scene.add_topic(al, "Hours")
    for paragraph in [1, 2] { expect al.put(tag_path(1, paragraph), "").status() == 204 }

    expect ann.delete(own_response).status() == 204
    expect bo.put(own_response, submission("Bo", "Mine.\n\nShared.")).status() == 200
    paragraphs = al.get(all_paragraphs)
    expect paragraphs.json_at("items.0.topics") == "[]"
      and paragraphs.json_at("items.1.topics") == "[1]"

    expect al.delete("/consultations/1/topics/1").status() == 204
    expect al.get(all_paragraphs).json_at("items.1.topics") == "[]"
  })
}

test "only staff tag, and only within one consultation" {
  with_consultation(() => {
    (sue, ann) = (add_staff("sue", "supervisor"), respondent("ann", "Libraries."))
    expect sue.post("/consultations", `{"title":"Buses"}`).status() == 201
    expect ann.put("/consultations/2/response", submission("Ann", "Libraries.")).status() == 201
    expect scene.add_topic(ann, "Hours").status() == 403
    expect scene.add_topic(sue, "Hours").status() == 201
    expect ann.get(all_paragraphs).status() == 403
    expect ann.put(tag_path(1, 1), "").status() == 403
    expect sue.put(tag_path(1, 2), "").status() == 404
    expect sue.put("/consultations/2/topics/1/arguments/2", "").status() == 404
    expect sue.delete("/consultations/2/topics/1").status() == 404
  })
}
