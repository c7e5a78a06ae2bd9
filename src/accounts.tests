import server/scenarios { anonymous, as_user }
import ./scene { add_staff, give_role, logged_in, login_of, signed_up, with_server }

with scenarios

test "an address has one account, however it's capitalized" {
  with_server(() => {
    _ = signed_up("ann")
    expect anonymous().post("/accounts", login_of("ANN")).status() == 409
    expect anonymous().post("/login", login_of("Ann")).status() == 200
  })
}

test "logging in takes the password, and logging out ends the session" {
  with_server(() => {
    ann = signed_up("ann")
    guess = `{"email":"ann@example.com","password":"another password"}`
    expect anonymous().post("/login", guess).status() == 401
    expect ann.post("/logout", "").status() == 204
    expect ann.post("/logout", "").status() == 401
  })
}

test "only an admin gives and takes roles, and can't lose their own" {
  with_server(() => {
    account = anonymous().post("/accounts", login_of("ann"))
    (ann, id, admin) =
      (as_user("ann").with_login(account), account.text_at("id"), logged_in("admin"))
    for other in [ann, add_staff("sue", "supervisor")] {
      expect give_role(other, id, "analyst").status() == 403
    }

    expect give_role(admin, id, "supervisor").status() == 204
    expect ann.post("/consultations", `{"title":"Buses"}`).status() == 201
    expect give_role(admin, id, "respondent").status() == 204
    expect ann.post("/consultations", `{"title":"Trains"}`).status() == 403

    admin_id = anonymous().post("/login", login_of("admin")).text_at("id")
    expect give_role(admin, admin_id, "respondent").status() == 403
  })
}
