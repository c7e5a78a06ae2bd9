import sql
import server/scenarios { anonymous, kill, start }
import ./old_builds { Letter, stored_topic, with_upgrade }
import ./scene { count_of, grouped, is_stored, listed, logged_in, respondent, view }

with scenarios

test "letters from an older build get today's marks and paragraphs, and keep their tags" {
  // Zoë signed 120 paragraphs, which take several pages.
  signed = List.filled_by(120, n => "Point {n} of Zoë Smith Jones.")
  letters = [
    Letter { name: "Ann", parts: [`Keep the "café", please.`] },
    Letter { name: "Bo", parts: ["Keep the «café», please."] },
    Letter {
      name: "Zoë Smith-Jones",
      publication: "anonymous",
      parts: signed + ["Open late, please."],
    },
  ]

  // That build set case aside, so the signed paragraphs already have today's fingerprints.
  more: List<Sql> = [
    """
      update paragraph set fingerprint = sha256(convert_to(lower(text), 'UTF8'))
      from part where paragraph_id = paragraph.id
      """,
    stored_topic("Café", tagging: "id = 2"),
    stored_topic("Hours", tagging: "id > 2"),
  ]

  with_upgrade(:before_mark_stale_consultations, letters, more, () => {
    _ = respondent("Cy", "Keep the „café“, please.\n\nOpen late, please.")
    for _ in 0..2 {
      cafe = anonymous().get(view)
      expect cafe.int_at("arguments.items.size") == 1
      expect cafe.json_at("arguments.items.0.named.items") == `["Ann","Bo","Cy"]`

      hours = anonymous().get("/consultations/1/topics/2")
      expect hours.int_at("arguments.items.size") == 1 and not hours.contains("Smith")
      expect hours.int_at("arguments.items.0.supporters") == 2
      kill()
      start([])
    }

    admin = logged_in("admin")
    expect admin.get("/consultations/1/responses/2").text_at("text") == "Keep the «café», please."
    expect admin.post("/consultations", `{"title":"Buses"}`).status() == 201
    expect count_of("select count(*) from tag") == 122
    expect count_of("select count(*) from consultation where is_stale") == 0
  })
}

test "a stored letter keeps its cuts, group and tags, though a new copy is cut differently" {
  text = "x".repeat(101) + "\nNo."  // Today this would be two parts.
  letter = Letter { name: "Ann", parts: [text] }
  with_upgrade(:before_reread_for_words_of_names, [letter], [stored_topic("Wards")], () => {
    _ = respondent("Bo", text)
    expect grouped() == "1 | 2"
    expect count_of("select count(*) from part") == 3
    topic = anonymous().get(view)
    expect topic.text_at("arguments.items.0.text") == text
    expect topic.json_at("arguments.items.0.named.items") == `["Ann"]`
  })
}

test "rewordings are found among stored letters" {
  letters = [
    "The nearest unit is 38 miles from here.",
    "The nearest unit is 38 miles from here. I have no car.",
    "The nearest ward is 40 miles from here.",
    "The closest ward is 40 miles from here.",
    "THE NEAREST UNIT IS 38 MILES - FROM HERE!",
    "* * *",
  ].map(text => Letter { parts: [text] })
  with_upgrade(:before_create_point, letters, [stored_topic("Travel", tagging: "id = 3")], () => {
    queries = ["like=1", "like=2", "like=6", "like=1&untagged=true"]
    admin = logged_in("admin")
    expect queries.map(query => listed(admin, query)) == [[5, 3, 2], [], [], [5, 2]]
  })
}

test "stored groups stay as they are, and a new copy joins the oldest that has its letter" {
  // That build could leave one letter in two groups. The older group has the later responses.
  letters = [2, 2, 1, 1].map(group => Letter { parts: ["No."], group })
  with_upgrade(:before_reread_for_endings_and_footnotes, letters, [], () => {
    _ = respondent("Cy", "No.")
    expect grouped() == "1 2 | 3 4 5"
  })
}

test "paragraphs that become one keep a point in each topic, and leave none empty" {
  // Paragraph 2 is to be merged into paragraph 1. In topics 1 and 2 only it is in a point, in
  // topic 3 only the other is, and in topic 4 both are.
  letter = Letter { parts: ["Far.", "FAR."] }
  points: Sql = """
    do $$ begin
    insert into topic (consultation_id, name, name_key) select 1, n, n from generate_series(1, 4) n;
    insert into point (consultation_id, topic_id, summary, fingerprint)
    select 1, least(n, 4), 'Summary ' || n, int4send(n) from generate_series(1, 5) n;
    insert into tag (consultation_id, topic_id, paragraph_id, point_id) values (1, 1, 2, 1),
      (1, 2, 1, null), (1, 2, 2, 2), (1, 3, 1, 3), (1, 3, 2, null), (1, 4, 1, 4), (1, 4, 2, 5);
    end $$
    """

  with_upgrade(:before_reread_for_endings_and_footnotes, [letter], [points], () => {
    expect logged_in("admin").get("/consultations/1/paragraphs").json_at("items")
      == `[{"id":1,"text":"Far.","senders":1,"topics":[1,2,3,4],"points":[1,2,3,4]}]`
    expect not is_stored("Summary 5")
  })
}
