import tasks
import server/scenarios { Reply, TestClient, anonymous, checkpoint }
import ./samples { letter_of }
import ./scene {
  add_staff, add_topic, count_of, give_role, is_stored, kept_rows, logged_in, login_of, make_topic,
  other_response, own_response, respondent, signed_up, submission, tag_path, with_consultation,
  with_two_consultations,
}

with scenarios

test "a withdrawal erases the sender and their own words, and leaves another's copy" {
  with_consultation(() => {
    since = checkpoint()
    zelda = signed_up("zelda").with_header("idempotency-key", "k")
    letter = "Keep it OPEN.\n\nI met my wife there."
    expect zelda.put(own_response, submission("Zelda Quill", letter)).status() == 201
    bo = respondent("bo", "Keep it open.\n")
    traces: [Str] = ["zelda@example.com", "Zelda Quill", "OPEN", "my wife"]
    for trace in traces { expect is_stored(trace) }

    expect zelda.delete(own_response).status() == 204
    for trace in traces { expect not is_stored(trace) and not since.was_logged(trace) }
    expect count_of("select count(*) from paragraph") == 1
    expect bo.get(own_response).text_at("text") == "Keep it open.\n"
    expect zelda.get(own_response).status() == 401
    expect anonymous().post("/login", login_of("zelda")).status() == 401
  })
}

// This also finds what a search for the sender's words can't, such as a hash or an id.
test "a withdrawal leaves every table as it was before its sender signed up" {
  with_two_consultations(() => {
    (admin, publication) = (logged_in("admin"), each("named", "anonymous", "confidential"))
    _ = respondent("bo", letter_of("a b"))
    make_topic(admin, [1])
    before = kept_rows()

    zelda = respondent("zelda", letter_of("first draft"), publication)
    letter = submission("Zelda Quill", letter_of("a own b").upper_ascii(), publication)
    expect zelda.with_header("idempotency-key", "k").put(own_response, letter).status() == 200
    expect zelda.put(other_response, letter).status() == 201
    _ = logged_in("zelda")
    expect anonymous().post("/login", login_of("zelda").replace("long", "wrong")).status() == 401
    id = zelda.get(own_response).int_at("id")
    own = admin.get("/consultations/1/responses/{id}").int_at("additions.0.paragraph")
    expect admin.put(tag_path(1, own), "").status() == 204

    paths: List<Str> = each([own_response, other_response], ["/account"])
    for path in paths { expect zelda.delete(path).status() == 204 }
    after = kept_rows()
    expect after.filter(row => not before.has(row)) == []
    expect before.filter(row => not after.has(row)) == []
  })
}

test "an account lasts while it has a response, or belongs to staff" {
  with_two_consultations(() => {
    (ann, al) = (respondent("ann", "Libraries."), add_staff("al", "analyst"))
    expect ann.put(other_response, submission("Ann", "Buses.")).status() == 201
    expect ann.delete(own_response).status() == 204
    expect ann.delete(own_response).status() == 404
    expect ann.get(other_response).text_at("text") == "Buses."

    expect al.put(own_response, submission("Al", "Libraries.")).status() == 201
    expect al.delete(own_response).status() == 204
    expect al.get(own_response).status() == 404
  })
}

test "deleting an account withdraws all of its responses" {
  with_two_consultations(() => {
    ann = respondent("ann", "Libraries.")
    expect ann.put(other_response, submission("Ann", "Buses.")).status() == 201
    for person in [ann, signed_up("bo")] { expect person.delete("/account").status() == 204 }
    expect logged_in("admin").delete("/account").status() == 403
    expect count_of("select count(*) from paragraph") == 0
    expect count_of("select count(*) from st_member") == 1
  })
}

test "withdrawing two responses at once still erases the account" {
  with_two_consultations(() => {
    ann = respondent("ann", "Libraries.")
    expect ann.put(other_response, submission("Ann", "Buses.")).status() == 201
    paths = [own_response, other_response]
    statuses = simulate(only: [], () => tasks.map_index(2, i => ann.delete(paths[i]).status()))
    expect statuses == [204, 204] and not is_stored("ann@example.com")
  })
}

test "a paragraph is kept for someone who sends it as its last sender withdraws" {
  with_consultation(() => {
    (ann, bo) = (respondent("ann", "Keep it open."), signed_up("bo"))
    statuses = simulate(only: [], () => {
      tasks.all(
        () => ann.delete(own_response).status(),
        () => bo.put(own_response, submission("Bo", "Keep it open.")).status(),
      )
    })

    expect statuses == (204, 201) and bo.get(own_response).text_at("text") == "Keep it open."
  })
}

test "a submission that races the end of its account is either kept with it, or refused" {
  with_two_consultations(() => {
    ann = respondent("ann", "Libraries.")
    (withdrawn, sent) = simulate(only: [], () => {
      tasks.all(
        () => ann.delete(own_response).status(),
        () => ann.put(other_response, submission("Ann", "Trams.")).status(),
      )
    })

    expect withdrawn == 204 and (sent == 201 or sent == 401)
    expect is_stored("ann@example.com") == (sent == 201) and is_stored("Trams.") == (sent == 201)
  })
}

test "a withdrawal that races the loss of a staff role is done whole, or can be sent again" {
  with_consultation(() => {
    (admin, account) = (logged_in("admin"), anonymous().post("/accounts", login_of("al")))
    expect give_role(admin, account.text_at("id"), "analyst").status() == 204
    al = logged_in("al")
    expect al.put(own_response, submission("Al", "Libraries.")).status() == 201
    (withdrawn, demoted) = simulate(only: [], () => {
      tasks.all(
        () => al.delete(own_response).status(),
        () => give_role(admin, account.text_at("id"), "respondent").status(),
      )
    })

    // The library refuses a write whose caller's role was lowered as it began.
    expect demoted == 204 and (withdrawn == 204 or withdrawn == 403)
    expect is_stored("Libraries.") == (withdrawn == 403)
    if withdrawn == 403 {
      expect al.delete(own_response).status() == 204 and not is_stored("al@example.com")
    }
  })
}

test "a withdrawal that's sent twice at once doesn't deadlock" {
  with_consultation(() => {
    (ann, since) = (respondent("ann", "Libraries."), checkpoint())
    statuses = simulate(only: [], () => tasks.map_index(2, _ => ann.delete(own_response).status()))
    expect statuses.sorted() == [204, 401] and not since.was_logged("deadlock")
  })
}

type Write = submit | submit_elsewhere | withdraw | leave | log_out | add_topic

fn Write.send(self, client: TestClient) -> Reply {
  match self {
    :submit => client.put(own_response, submission("Ann", "Trams."))
    :submit_elsewhere => client.put(other_response, submission("Ann", "Trams."))
    :withdraw => client.delete(own_response)
    :leave => client.delete("/account")
    :log_out => client.post("/logout", "")
    :add_topic => add_topic(client, "Hours")
  }
}

// A deadlock would hold a consultation's turn for a second, so everyone in it would wait.
test "no write deadlocks with its caller's withdrawal" {
  set_time_limit(5m)
  with_two_consultations(() => {
    ann = if each(false, true) { add_staff("ann", "analyst") } else { signed_up("ann") }
    expect ann.put(own_response, submission("Ann", "Libraries.")).status() == 201
    writes = [each(Write.withdraw, Write.leave), each(Write.all)]
    since = checkpoint()
    statuses = simulate(only: [], () => tasks.map_index(2, i => writes[i].send(ann).status()))
    expect statuses.all(status => status < 500) and not since.was_logged("deadlock")
  })
}
