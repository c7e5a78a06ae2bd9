import sql
import server/db { Schema }
import server/scenarios { anonymous, kill, start }
import server/test_db
import ./database
import ./main
import ./scene { count_of, grouped, logged_in, respondent }

with scenarios

// Runs a scene on the rows of a build that had only the first of today's migrations.
fn with_upgrade(migrations: Size, rows: Sql, scene: fn()) {
  settings: [Str] = ["ADMIN_EMAIL=admin@example.com", "ADMIN_PASSWORD=a long password"]
  old_steps = database.Migrations.steps[..migrations]
  test_db.run(main.main, old_steps, settings: settings, inserts: [rows], scene)
}

// What a build from before `mark_stale_consultations` stored. Ann and Bo sent the same paragraph
// with other quotation marks, and Zoë signed each of her 120, which take several pages.
const old_rows: Sql = """
  do $$ begin
  create table sent (person bigint, position int, text text);
  insert into sent values (1, 0, 'Keep the "café", please.'), (2, 0, 'Keep the «café», please.');
  insert into sent select 3, n, 'Point ' || n || ' of Zoë Smith Jones.' from generate_series(0, 119) n;
  insert into sent values (3, 120, 'Open late, please.');
  insert into consultation (title) values ('Libraries');
  insert into st_member (id, name, stamp) select 'm' || n, n, '' from generate_series(1, 3) n;
  insert into letter_group (consultation_id) values (1), (1), (1);
  insert into response (consultation_id, member_id, name, publication, digest, group_id, is_pinned)
  select 1, 'm' || person, (array['Ann', 'Bo', 'Zoë Smith-Jones'])[person],
    case when person = 3 then 'anonymous' else 'named' end,
    sha256(convert_to(string_agg(text, '' order by position), 'UTF8')), person, false
  from sent group by person order by person;
  insert into paragraph (consultation_id, fingerprint, weight)
  select 1, sha256(convert_to(lower(text), 'UTF8')), 0 from sent order by person, position;
  insert into part select person, position, id, text, true
  from sent join paragraph on fingerprint = sha256(convert_to(lower(text), 'UTF8'));
  insert into topic (consultation_id, name, name_key) values (1, 'Café', 'café'), (1, 'Hours', 'hours');
  insert into tag select 1, 2, id from paragraph where id > 2;
  insert into tag values (1, 1, 2);
  drop table sent;
  end $$
  """

test "letters from an older build get today's marks and paragraphs, and keep their tags" {
  with_upgrade(13, old_rows, () => {
    _ = respondent("Cy", "Keep the „café“, please.\n\nOpen late, please.")
    for _ in 0..2 {
      cafe = anonymous().get("/consultations/1/topics/1")
      expect cafe.int_at("arguments.items.size") == 1
      expect cafe.json_at("arguments.items.0.named.items") == `["Ann","Bo","Cy"]`

      hours = anonymous().get("/consultations/1/topics/2")
      expect hours.int_at("arguments.items.size") == 1 and not hours.contains("Smith")
      expect hours.int_at("arguments.items.0.supporters") == 2
      kill()
      start([])
    }

    admin = logged_in("admin")
    expect admin.get("/consultations/1/responses/2").text_at("text") == "Keep the «café», please."
    expect admin.post("/consultations", `{"title":"Buses"}`).status() == 201
    expect count_of("select count(*) from tag") == 122
    expect count_of("select count(*) from consultation where is_stale") == 0
  })
}

// What a build from before `reread_for_words_of_names` stored. All five paragraphs are tagged.
const partly_signed_rows: Sql = """
  do $$ begin
  create table sent as select place - 1 as position, line || repeat(chr(10), 2) as text
  from unnest(array['Yours, Ann', 'SMITH, Ann', 'A. Smith', 'Keep ward M open.',
    'The annual plan is wrong.']) with ordinality as lines (line, place);
  insert into consultation (title) values ('Hospitals');
  insert into st_member (id, name, stamp) values ('m1', 'ann', '');
  insert into letter_group (consultation_id) values (1);
  insert into response (consultation_id, member_id, name, publication, digest, group_id, is_pinned)
  select 1, 'm1', 'Dr Ann M. Smith', 'anonymous',
    sha256(convert_to(string_agg(text, '' order by position), 'UTF8')), 1, false from sent;
  insert into paragraph (consultation_id, fingerprint, weight)
  select 1, sha256(convert_to(text, 'UTF8')), 0 from sent order by position;
  insert into part select 1, position, position + 1, text, true from sent;
  insert into topic (consultation_id, name, name_key) values (1, 'Wards', 'wards');
  insert into tag select 1, 1, id from paragraph;
  drop table sent;
  end $$
  """

test "a stored paragraph is kept back if it has a word of its anonymous sender's name" {
  with_upgrade(14, partly_signed_rows, () => {
    view = "/consultations/1/topics/1"
    topic = anonymous().get(view)
    expect topic.int_at("respondents") == 1
    expect topic.int_at("arguments.items.size") == 2
    expect topic.text_at("arguments.items.0.text") == "The annual plan is wrong."
    expect topic.text_at("arguments.items.1.text") == "Keep ward M open."
    expect logged_in("admin").get(view).int_at("arguments.items.size") == 5
  })
}

// The same build stored this letter as one paragraph, which is tagged. Today it would be two.
const uncut_rows: Sql = """
  do $$ declare sent text := repeat('x', 101) || chr(10) || 'No.'; begin
  insert into consultation (title) values ('Hospitals');
  insert into st_member (id, name, stamp) values ('m1', 'ann', '');
  insert into letter_group (consultation_id) values (1);
  insert into response (consultation_id, member_id, name, publication, digest, group_id, is_pinned)
  values (1, 'm1', 'Ann', 'named', sha256(convert_to(sent, 'UTF8')), 1, false);
  insert into paragraph (consultation_id, fingerprint, weight) values (1, sha256(''), 0);
  insert into part values (1, 0, 1, sent, true);
  insert into topic (consultation_id, name, name_key) values (1, 'Wards', 'wards');
  insert into tag values (1, 1, 1);
  end $$
  """

test "a stored letter keeps its cuts, group and tags, though a new copy is cut differently" {
  with_upgrade(14, uncut_rows, () => {
    text = "x".repeat(101) + "\nNo."
    _ = respondent("Bo", text)
    expect grouped() == "1 | 2"
    expect count_of("select count(*) from part") == 3
    topic = anonymous().get("/consultations/1/topics/1")
    expect topic.text_at("arguments.items.0.text") == text
    expect topic.json_at("arguments.items.0.named.items") == `["Ann"]`
  })
}

// What a build from before `create_point` stored. Six people sent a paragraph each, and the third
// is tagged.
const wordless_rows: Sql = """
  do $$ begin
  create table sent as select person, text from unnest(array[
    'The nearest unit is 38 miles from here.',
    'The nearest unit is 38 miles from here. I have no car.',
    'The nearest ward is 40 miles from here.',
    'The closest ward is 40 miles from here.',
    'THE NEAREST UNIT IS 38 MILES - FROM HERE!',
    '* * *']) with ordinality as letters (text, person);
  insert into consultation (title) values ('Hospitals');
  insert into st_member (id, name, stamp) select 'm' || person, person, '' from sent;
  insert into letter_group (consultation_id) select 1 from sent;
  insert into response (consultation_id, member_id, name, publication, digest, group_id, is_pinned)
  select 1, 'm' || person, 'Ann', 'named', sha256(convert_to(text, 'UTF8')), person, false
  from sent order by person;
  insert into paragraph (consultation_id, fingerprint, weight)
  select 1, sha256(convert_to(text, 'UTF8')), 0 from sent order by person;
  insert into part select person, 0, person, text, true from sent;
  insert into topic (consultation_id, name, name_key) values (1, 'Travel', 'travel');
  insert into tag values (1, 1, 3);
  drop table sent;
  end $$
  """

test "rewordings are found among stored letters" {
  with_upgrade(15, wordless_rows, () => {
    queries = ["like=1", "like=2", "like=6", "like=1&untagged=true"]
    admin = logged_in("admin")
    expect queries.map(query => scene.listed(admin, query)) == [[5, 3, 2], [], [], [5, 2]]
  })
}

// What a build from before `reread_for_endings_and_footnotes` stored. Five anonymous people signed
// a paragraph each, and all are public and tagged.
const inflected_rows: Sql = """
  do $$ begin
  create table sent (person, name, text) as values
    (1, 'Пётр Семёнов', 'Заявление от Петра Семенова'),
    (2, 'Jan Novák', 'Za Jana Novaka'),
    (3, 'Eva Müller', 'Mullers Hof'),
    (4, 'Ali Yılmaz', 'YILMAZLAR'),
    (5, 'Jose Garcia', 'Submitted by J. García¹, University of Leeds');
  insert into consultation (title) values ('Hospitals');
  insert into st_member (id, name, stamp) select 'm' || person, person, '' from sent;
  insert into letter_group (consultation_id) select 1 from sent;
  insert into response (consultation_id, member_id, name, publication, digest, group_id, is_pinned)
  select 1, 'm' || person, name, 'anonymous', sha256(convert_to(text, 'UTF8')), person, false
  from sent order by person;
  insert into paragraph (consultation_id, fingerprint, weight)
  select 1, sha256(convert_to(text, 'UTF8')), 0 from sent order by person;
  insert into part select person, 0, person, text, true from sent;
  insert into topic (consultation_id, name, name_key) values (1, 'Wards', 'wards');
  insert into tag select 1, 1, id from paragraph;
  drop table sent;
  end $$
  """

test "a stored paragraph is kept back if its sender's name has an ending or a footnote" {
  with_upgrade(18, inflected_rows, () => scene.expect_all_kept_back(logged_in("admin"), 5))
}

// The same build accepted a zero-width space as a title, a sender's name and a topic's.
const invisible_rows: Sql = """
  do $$ begin
  insert into consultation (title) values (chr(8203));
  insert into st_member (id, name, stamp) values ('m1', 'ann', '');
  insert into letter_group (consultation_id) values (1);
  insert into response (consultation_id, member_id, name, publication, digest, group_id, is_pinned)
  values (1, 'm1', chr(8203), 'named', sha256('Far.'), 1, false);
  insert into paragraph (consultation_id, fingerprint, weight) values (1, 'a', 0);
  insert into part values (1, 0, 1, 'Far.', true);
  insert into topic (consultation_id, name, name_key) values (1, chr(8203), '');
  insert into tag values (1, 1, 1);
  end $$
  """

test "stored invisible names can still be read" {
  with_upgrade(18, invisible_rows, () => {
    admin = logged_in("admin")
    for (path, field) in [
      ("", "items.0.title"),
      ("/1/responses/1", "name"),
      ("/1/topics", "items.0.name"),
      ("/1/topics/1", "arguments.items.0.named.items.0"),
    ] {
      expect admin.get("/consultations{path}").text_at(field) == "\u{200b}"
    }
  })
}

// The same build could leave one letter in two groups. The older group has the later responses.
const broken_rows: Sql = """
  do $$ begin
  insert into consultation (title) values ('Hospitals');
  insert into st_member (id, name, stamp) select 'm' || n, n, '' from generate_series(1, 4) n;
  insert into letter_group (consultation_id) values (1), (1);
  insert into response (consultation_id, member_id, name, publication, digest, group_id, is_pinned)
  select 1, 'm' || n, 'Ann', 'named', sha256('No.'), case when n <= 2 then 2 else 1 end, false
  from generate_series(1, 4) n;
  insert into paragraph (consultation_id, fingerprint, weight) values (1, 'a', 0);
  insert into part select id, 0, 1, 'No.', true from response;
  end $$
  """

test "stored groups stay as they are, and a new copy joins the oldest that has its letter" {
  with_upgrade(18, broken_rows, () => {
    _ = respondent("Cy", "No.")
    expect grouped() == "1 2 | 3 4 5"
  })
}

// What a later upgrade may find. Paragraph 2 is to be merged into paragraph 1. In topics 1 and 2
// only it is in a point, in topic 3 only the other is, and in topic 4 both are.
const gathered_rows: Sql = """
  do $$ begin
  insert into consultation (title, is_stale) values ('Hospitals', true);
  insert into st_member (id, name, stamp) values ('m1', 'ann', '');
  insert into letter_group (consultation_id) values (1);
  insert into response (consultation_id, member_id, name, publication, digest, group_id, is_pinned)
  values (1, 'm1', 'Ann', 'named', sha256('Far.FAR.'), 1, false);
  insert into paragraph (consultation_id, fingerprint, weight) values (1, 'a', 0), (1, 'b', 0);
  insert into part values (1, 0, 1, 'Far.', true), (1, 1, 2, 'FAR.', true);
  insert into topic (consultation_id, name, name_key) select 1, n, n from generate_series(1, 4) n;
  insert into point (consultation_id, topic_id, summary, fingerprint)
  select 1, least(n, 4), 'Summary ' || n, int4send(n) from generate_series(1, 5) n;
  insert into tag (consultation_id, topic_id, paragraph_id, point_id) values (1, 1, 2, 1),
    (1, 2, 1, null), (1, 2, 2, 2), (1, 3, 1, 3), (1, 3, 2, null), (1, 4, 1, 4), (1, 4, 2, 5);
  end $$
  """

test "paragraphs that become one keep a point in each topic, and leave none empty" {
  with_upgrade(18, gathered_rows, () => {
    expect logged_in("admin").get("/consultations/1/paragraphs").json_at("items")
      == `[{"id":1,"text":"Far.","senders":1,"topics":[1,2,3,4],"points":[1,2,3,4]}]`
    expect not scene.is_stored("Summary 5")
  })
}
