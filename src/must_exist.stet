// Checks on what a request names. Each fails with 404 if it's missing, or is in another
// consultation.
import error
import server/db { Tx }
import ./access { Analyst }

pub fn consultation(edit tx: Tx, id: Int) {
  _ = error.found(tx.one<Int>("select id from {access.consultations()} where id = {id}"))
}

pub fn group(edit tx: Tx, in_consultation: Int, id: Int) {
  memberships = access.memberships(in_consultation)
  _ = error.found(tx.one<Int>("select group_id from {memberships} where group_id = {id} limit 1"))
}

pub fn topic(edit tx: Tx, in_consultation: Int, id: Int) {
  _ = error.found(tx.one<Int>("select id from {access.topics(in_consultation)} where id = {id}"))
}

// With no `in_topic`, it may be in any.
pub fn point(analyst: Analyst, edit tx: Tx, in_consultation: Int, id: Int, in_topic: Int? = none) {
  var points = access.points(analyst, in_consultation)
  if in_topic is some(topic_id) { points = points.where("topic_id = {topic_id}") }
  _ = error.found(tx.one<Int>("select id from {points} where id = {id}"))
}

pub fn paragraphs(analyst: Analyst, edit tx: Tx, in_consultation: Int, ids: [Int]) {
  rows = access.paragraphs(analyst, in_consultation)
  found = tx.all<Int>("select id from {rows} where id = any({ids})")
  if Set.of(found) != Set.of(ids) { fail error.not_found() }
}
