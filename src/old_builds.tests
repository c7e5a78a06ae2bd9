// Helpers for the tests that start today's server on what an older build stored.
import sql
import server/db { Schema }
import ./database
import ./scene { with_database }

// Each is named for the first migration that it lacked, and had this many. New ones only go at the
// end of the list, so these counts don't change.
pub table OldBuild                        | migrations: Size {
  before_mark_stale_consultations         | 13
  before_reread_for_words_of_names        | 14
  before_create_point                     | 15
  before_reread_for_endings_and_footnotes | 18
}

// A response to consultation 1, whose parts are all marked as public. With no `group`, it has its
// own.
pub data Letter {
  parts: List<Text>,
  name: Text = "Ann",
  publication: Text = "named",
  group: Int? = none,
}

// Runs a scene on consultation 1, which has these letters, and then whatever `more` does. Responses
// and paragraphs are numbered from 1, in order. Each distinct text is a paragraph, and its
// fingerprint is a hash of that text as it was typed, which today's isn't.
pub fn with_upgrade(from: OldBuild, letters: [Letter], more: [Sql], scene: fn()) {
  var inserts: List<Sql> = [
    "create table letter (id bigint, name text, publication text, group_id bigint, parts text[])",
  ]

  for at, letter in letters {
    inserts.push("""
      insert into letter values ({at + 1}, {letter.name}, {letter.publication},
        {letter.group else (at + 1)}, {letter.parts}::text[])
      """)
  }

  inserts.push(store_letters)
  with_database(database.Migrations.steps[..from.migrations], inserts + more, scene)
}

// This is one statement, since the database checks its rules after each.
const store_letters: Sql = """
  do $$ begin
  create table sent as
  select id as response_id, place - 1 as position, text, sha256(convert_to(text, 'UTF8')) as hash
  from letter, unnest(parts) with ordinality as part (text, place);

  insert into consultation (title) values ('Hospitals');
  insert into st_member (id, name, stamp) select 'm' || id, id, '' from letter;
  insert into letter_group (consultation_id) select 1 from letter group by group_id;
  insert into response (consultation_id, member_id, name, publication, digest, group_id, is_pinned)
  select 1, 'm' || id, name, publication, sha256(convert_to(array_to_string(parts, ''), 'UTF8')),
    group_id, false
  from letter order by id;
  insert into paragraph (consultation_id, fingerprint, weight)
  select 1, hash, 0 from sent group by hash order by min(array[response_id, position]);
  insert into part
  select response_id, position, id, text, true from sent join paragraph on fingerprint = hash;
  drop table letter, sent;
  end $$
  """

// Adds the next topic, and tags the paragraphs that meet a condition, or else all of them.
pub fn stored_topic(name: Str, tagging: Sql = "true") -> Sql {
  """
    with added as (
      insert into topic (consultation_id, name, name_key) values (1, {name}, lower({name}))
      returning id as topic_id)
    insert into tag select 1, topic_id, id from added, paragraph where {tagging}
    """
}
