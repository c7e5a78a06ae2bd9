// Analysts gather paragraphs that say the same thing into a point, which a topic's view reports
// once, by their own summary.
import error
import json { Json }
import sql { Row }
import server/db { Tx }
import server/http { Created }
import server/row
import server/row_ids { Id }
import server/verbs { Verbs }
import ./access { Analyst, Points, Turn }
import ./clearing
import ./labels { Heading }
import ./must_exist
import ./paragraphs { profile_of }

pub fn add_routes(edit router: http.Router<Text>) {
  router.change("POST /consultations/:consultation/topics/:topic/points", add)
  router.change("POST /consultations/:consultation/topics/:topic/points/:point/paragraphs", gather)
  router.change("PUT /consultations/:consultation/topics/:topic/points/:point", reword)
  router.change("DELETE /consultations/:consultation/topics/:topic/points/:point", remove)
}

type ParagraphIds = List<Int> where 1 <= it.size <= 1_000, "must list 1 to 1,000 paragraphs"

data NewPoint is Json { summary: Heading, paragraphs: ParagraphIds }
data Point is Json, Row { id: Id<Points>, summary: Text }

fn add(
  analyst: Analyst,
  edit tx: Tx,
  consultation: Int,
  topic: Int,
  new: NewPoint,
) -> Created<Point> {
  turn = access.take_turn(edit tx, consultation)
  must_exist.topic(edit tx, consultation, topic)
  must_exist.paragraphs(analyst, edit tx, consultation, new.paragraphs)
  fingerprint = unused_fingerprint(analyst, edit tx, turn, topic, new.summary)
  point = row.required(tx.execute_one<Point>("""
    insert into {access.editable_points(analyst, turn)}
      (consultation_id, topic_id, summary, fingerprint)
    values ({consultation}, {topic}, {new.summary}, {fingerprint}) returning *
    """))
  move_into(analyst, edit tx, turn, topic, point.id.value, new.paragraphs)
  Created(point)
}

data Gathering is Json { paragraphs: ParagraphIds }

fn gather(
  analyst: Analyst,
  edit tx: Tx,
  consultation: Int,
  topic: Int,
  point: Int,
  more: Gathering,
) {
  turn = access.take_turn(edit tx, consultation)
  must_exist.point(analyst, edit tx, consultation, point, in_topic: topic)
  must_exist.paragraphs(analyst, edit tx, consultation, more.paragraphs)
  move_into(analyst, edit tx, turn, topic, point, more.paragraphs)
}

data NewSummary is Json { summary: Heading }

fn reword(
  analyst: Analyst,
  edit tx: Tx,
  consultation: Int,
  topic: Int,
  point: Int,
  new: NewSummary,
) {
  turn = access.take_turn(edit tx, consultation)
  must_exist.point(analyst, edit tx, consultation, point, in_topic: topic)
  fingerprint = unused_fingerprint(analyst, edit tx, turn, topic, new.summary, rewording: point)
  tx.execute("""
    update {access.editable_points(analyst, turn)}
    set summary = {new.summary}, fingerprint = {fingerprint} where id = {point}
    """)
}

// Its tags go with it, by their foreign key.
fn remove(analyst: Analyst, edit tx: Tx, consultation: Int, topic: Int, point: Int) {
  points = access.editable_points(analyst, access.take_turn(edit tx, consultation))
  tx.must_change("delete from {points} where topic_id = {topic} and id = {point}")
}

// Fails with 409 if the summary is another point's, or is somebody's paragraph, which would outlast
// their withdrawal.
fn unused_fingerprint(
  analyst: Analyst,
  edit tx: Tx,
  turn: Turn,
  topic: Int,
  summary: Str,
  rewording: Int? = none,
) -> [u8; 32] {
  fingerprint = profile_of(summary).fingerprint
  paragraphs = access.paragraphs(analyst, turn.consultation)
  if tx.one<Int>("select id from {paragraphs} where fingerprint = {fingerprint}") is not none {
    fail error.conflict("a summary can't be a paragraph that somebody sent", code: "quotation")
  }

  twin = tx.one<Int>("""
    select id from {access.points(analyst, turn.consultation)}
    where topic_id = {topic} and fingerprint = {fingerprint}
    """)
  if twin is not none and twin != rewording {
    fail error.conflict("another point in the topic has that summary", code: "taken")
  }

  fingerprint
}

data NewTag is Row { consultation_id: Int, topic_id: Int, paragraph_id: Int }

// Tags the paragraphs, and takes them from any other point in the topic.
fn move_into(analyst: Analyst, edit tx: Tx, turn: Turn, topic: Int, point: Int, paragraphs: [Int]) {
  tags = access.editable_tags(analyst, turn)
  new = paragraphs.map(id => NewTag {
    consultation_id: turn.consultation,
    topic_id: topic,
    paragraph_id: id,
  })

  _ = tx.insert_all(tags, new, on_conflict: "(topic_id, paragraph_id) do nothing")
  tx.execute("""
    update {tags} set point_id = {point}
    where topic_id = {topic} and paragraph_id = any({paragraphs})
    """)
  clearing.remove_empty_points(edit tx, turn)
}
