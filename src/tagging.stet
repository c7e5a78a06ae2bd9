// Analysts name topics, and tag paragraphs with them. A tag is on the paragraph and not on anyone's
// copy, so it covers everyone who sends that, in any group.
import error
import json { Json }
import sql { Row }
import server/db { Page, Tx }
import server/http { Created }
import server/owned
import server/row_ids { Id }
import server/verbs { Verbs }
import ./access { Analyst, Topics }
import ./clearing
import ./labels { Name }
import ./letter
import ./must_exist
import ./text_forms

pub fn add_routes(edit router: http.Router<Text>) {
  router.query("GET /consultations/:consultation/paragraphs", list_paragraphs)
  router.change("POST /consultations/:consultation/topics", add_topic)
  router.change("DELETE /consultations/:consultation/topics/:topic", remove_topic)
  router.change("PUT /consultations/:consultation/topics/:topic/arguments/:paragraph", tag)
  router.change("DELETE /consultations/:consultation/topics/:topic/arguments/:paragraph", untag)
}

data Paragraph is Json, Row {
  id: Int,
  text: Text,
  senders: Int,
  topics: List<Int>,
  points: List<Int>,
}

data Filter is http.Query { untagged: Bool = false, point: Int? = none, like: Int? = none }

// The most widely sent come first, since tagging those covers the most people.
fn list_paragraphs(
  analyst: Analyst,
  edit tx: Tx,
  consultation: Int,
  filter: Filter,
  paging: owned.Wanted<50>,
) -> Page<Paragraph> {
  must_exist.consultation(edit tx, consultation)
  tags = access.tags(consultation)
  var rows: sql.Rows<Paragraph> = """
    select id, senders,
      array(select topic_id from {tags} where paragraph_id = sent.id order by topic_id) as topics,
      array(select point_id from {tags} where paragraph_id = sent.id and point_id is not null
        order by point_id) as points,
      (select text from {access.wordings(analyst, consultation)} where paragraph_id = sent.id
        order by response_id, position limit 1) as text
    from (
      select paragraph_id as id, count(distinct response_id) as senders
      from {access.sendings(consultation)} group by paragraph_id) sent
    where not ({filter.untagged} and exists (select 1 from {tags} where paragraph_id = sent.id))
    """

  // `is true` has Postgres hash each set. As joins, two sets of 20,000 could take seconds.
  if filter.point is some(point) {
    must_exist.point(analyst, edit tx, consultation, point)
    rows = rows.where("(id in (select paragraph_id from {tags} where point_id = {point})) is true")
  }

  if filter.like is some(paragraph) {
    found = rewordings(analyst, edit tx, consultation, paragraph)
    rows = rows.where("(id in (select unnest({found}::bigint[]))) is true")
  }

  var page = tx.page<Paragraph>(rows, "senders desc, id desc", paging.page())
  for edit item in page.items { item.text = letter.quoted(item.text) }
  page
}

// The other paragraphs that have at least three quarters of this one's words. Fails with 404 if it
// isn't in the consultation.
fn rewordings(analyst: Analyst, edit tx: Tx, consultation: Int, paragraph: Int) -> List<Int> {
  paragraphs = access.paragraphs(analyst, consultation)
  words = error.found(tx.one<List<Text>>("select words from {paragraphs} where id = {paragraph}"))
  if words.is_empty() { return [] }

  // In a `filter`, Postgres hashes the words once. In a `where`, it may compare every pair.
  tx.all<Int>("""
    select id from {paragraphs} where id <> {paragraph} and 4 * (
      select count(*) filter (where word in (select unnest({words}::text[])))
      from unnest(paragraph.words) word) >= {3 * words.size}
    """)
}

data NewTopic is Json { name: Name }
data Topic is Json, Row { id: Id<Topics>, name: Text }

fn add_topic(analyst: Analyst, edit tx: Tx, consultation: Int, new: NewTopic) -> Created<Topic> {
  topics = access.editable_topics(analyst, access.take_turn(edit tx, consultation))
  added = tx.execute_one<Topic>("""
    insert into {topics} (consultation_id, name, name_key)
    values ({consultation}, {new.name}, {text_forms.normalized(new.name)})
    on conflict (consultation_id, name_key) do nothing returning *
    """)
  Created(added else fail error.conflict("there's already a topic of that name", code: "taken"))
}

fn remove_topic(analyst: Analyst, edit tx: Tx, consultation: Int, topic: Int) {
  topics = access.editable_topics(analyst, access.take_turn(edit tx, consultation))
  tx.must_change("delete from {topics} where id = {topic}")
}

fn tag(analyst: Analyst, edit tx: Tx, consultation: Int, topic: Int, paragraph: Int) {
  turn = access.take_turn(edit tx, consultation)
  must_exist.topic(edit tx, consultation, topic)
  must_exist.paragraphs(analyst, edit tx, consultation, [paragraph])
  tx.execute("""
    insert into {access.editable_tags(analyst, turn)} (consultation_id, topic_id, paragraph_id)
    values ({consultation}, {topic}, {paragraph}) on conflict do nothing
    """)
}

fn untag(analyst: Analyst, edit tx: Tx, consultation: Int, topic: Int, paragraph: Int) {
  turn = access.take_turn(edit tx, consultation)
  tags = access.editable_tags(analyst, turn)
  tx.must_change("delete from {tags} where topic_id = {topic} and paragraph_id = {paragraph}")
  clearing.remove_empty_points(edit tx, turn)
}
