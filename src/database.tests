// No route should be able to break the database's rules, so these tests send it plain SQL.
import sql
import server/db { Db }
import server/scenarios
import server/test_db
import ./scene {
  add_point, add_topic, logged_in, own_response, respondent, submission, with_consultation,
}

with scenarios

// Runs the statements in one transaction, and returns why it was refused, or none if it wasn't.
fn refusal_of(statements: [Sql]) -> Text? {
  with db.Pool = db.new_pool(), Db = test_db.of_scene() {
    db.transaction(tx => {
      for statement in statements { tx.execute(db.unchecked(statement)) }
    }) catch e {
      return "{e.detail()}"
    }
  }

  none
}

fn break_together(rule: Str, statements: [Sql]) -> Bool {
  refusal_of(statements) is some(reason) and reason.contains(rule)
}

fn breaks(rule: Str, statement: Sql) -> Bool { break_together(rule, [statement]) }

test "the database refuses to change a letter's words, or to keep a paragraph that nobody sent" {
  with_consultation(() => {
    _ = respondent("ann", "One.\n\nTwo.")
    expect refusal_of(["update part set position = position + 10"]) is none
    expect breaks("parts_rebuild_response", "update part set position = -position")
    expect breaks("parts_rebuild_response", "update part set text = 'Three.' where text = 'Two.'")
    expect breaks(
      "paragraph_has_sender",
      "insert into paragraph (consultation_id, fingerprint, weight) values (1, '', 0)",
    )
  })
}

test "the database refuses a person's second response, or one that's nobody's" {
  with_consultation(() => {
    for name in ["ann", "bo"] { _ = respondent(name, "Keep it open.") }
    expect breaks(
      "one_response_each",
      "update response set member_id = (select member_id from response where id = 1)",
    )
    expect breaks("response_member_id_fkey", "update response set member_id = 'x' where id = 2")
  })
}

test "the database refuses a withdrawal that leaves something out, or takes another's copy" {
  with_consultation(() => {
    _ = respondent("ann", "Shared.\n\nMine.")
    _ = respondent("bo", "Shared.")
    response: Sql = "delete from response where id = 1"
    words: Sql = "delete from paragraph where id = 2"
    group: Sql = "delete from letter_group where id = 1"
    account: Sql = "delete from st_member where name = 'ann@example.com'"
    expect break_together("account_goes_with_last_response", [response, words, group])
    expect break_together("paragraph_has_sender", [response, group, account])
    expect break_together("group_has_response", [response, words, account])
    expect breaks("response_member_id_fkey", account)

    whole = [response, words, group, account]
    expect break_together("part_paragraph_id_fkey", [response, "delete from paragraph"])
    expect break_together("parts_rebuild_response", whole + ["delete from part"])
    expect refusal_of(whole) is none
  })
}

test "the database refuses marks that disagree with the sender's choice" {
  with_consultation(() => {
    _ = respondent("Nadia", "Open late.\r\n\r\nYours,\r\nNadia\r\n")
    _ = respondent("Conrad", "I sleep there.", "confidential")
    _ = respondent("Anouk", "Open early.\n\nAnouk", "anonymous")

    rule = "marks_follow_publication"
    expect breaks(rule, "update part set is_public = false where response_id = 1 and position = 1")
    expect breaks(rule, "update part set is_public = true where response_id = 2")
    expect breaks(rule, "update response set publication = 'confidential' where id = 1")
    expect breaks(rule, "update response set publication = 'confidential' where id = 3")
    expect breaks(rule, "update response set publication = 'named' where id = 3")

    signed = "signature_is_not_public"
    expect breaks(signed, "update part set is_public = true where response_id = 3")
    expect breaks(signed, "update response set publication = 'anonymous' where id = 1")
    expect breaks(signed, "update response set name = 'Open' where id = 3")
  })
}

test "the database refuses an empty point, or one with another topic's tag" {
  with_consultation(() => {
    _ = respondent("ann", "One.")
    admin = logged_in("admin")
    for name in ["Hours", "Books"] { expect add_topic(admin, name).status() == 201 }
    expect add_point(admin, "A number.", [1]).status() == 201
    expect breaks("point_has_paragraph", "delete from tag")
    expect breaks("point_has_paragraph", "update tag set point_id = null")
    expect breaks("point_is_in_topic", "update tag set topic_id = 2")
  })
}

type Piece = word | accented | space | line_break | comma | invisible | accent | percent

table Piece.text(self) -> Str {
  :word       => "Ann"
  :accented   => "Zoë"
  :space      => " "
  :line_break => "\r\n"
  :comma      => ","
  :invisible  => "\u{200b}"
  :accent     => "\u{301}"
  :percent    => "%"
}

// If the database found a name that the server hadn't, it would refuse an honest letter.
test "an anonymous letter is accepted, however odd its visible name" {
  set_time_limit(2m)
  with_consultation(() => {
    ann = respondent("ann", "First.")
    pairs = Piece.all.flat_map(one => Piece.all.map(other => "{one.text()}{other.text()}"))
    names = pairs + pairs.map(pair => "{pair}Ann")
    letter = names.join("\n\n")
    for name in names.filter(name => not name.trim().is_empty()) {
      is_invisible = name.replace(Piece.invisible.text(), "").is_blank()
      expect ann.put(own_response, submission(name, letter, "anonymous")).status()
        == if is_invisible { 400 } else { 200 }
    }
  })
}
