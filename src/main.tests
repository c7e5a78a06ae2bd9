import server/scenarios { anonymous }
import ./samples { letter_of }
import ./scene {
  grouped, is_stored, logged_in, make_topic, own_response, respondent, submission, view,
  with_consultation,
}

with scenarios

test "whatever fails, a replacement or a withdrawal is done whole or not at all" {
  set_time_limit(5m)
  with_consultation(() => {
    (first, second) = (letter_of("a b"), letter_of("a b c"))
    (ann, bo) = (respondent("ann", first), respondent("bo", letter_of("a b unique")))
    admin = logged_in("admin")
    make_topic(admin, [1])

    (replaced, withdrawn) = simulate(() => {
      (ann.put(own_response, submission("Ann", second)), bo.delete(own_response))
    })

    text = ann.get(own_response).text_at("text")
    expect text == second or (text == first and replaced.end is not :status(200))
    is_gone = bo.get(own_response).status() == 401
    expect is_gone or withdrawn.end is not :status(204)
    expect is_stored("bo@example.com") != is_gone and is_stored("unique") != is_gone
    expect grouped() == if is_gone { "1" } else { "1 2" }
    expect anonymous().get(view).int_at("respondents") == if is_gone { 1 } else { 2 }
  })
}
