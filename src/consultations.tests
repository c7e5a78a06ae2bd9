import server/scenarios { anonymous }
import ./scene { add_staff, with_server }

with scenarios

test "a supervisor opens a consultation, and anyone can list them" {
  with_server(() => {
    (sue, al) = (add_staff("sue", "supervisor"), add_staff("al", "analyst"))
    expect al.post("/consultations", `{"title":"Buses"}`).status() == 403
    expect sue.post("/consultations", `{"title":" "}`).status() == 400
    expect sue.post("/consultations", `{"title":"Libraries"}`).status() == 201
    expect anonymous().get("/consultations").json_at("items") == `[{"id":1,"title":"Libraries"}]`
  })
}
