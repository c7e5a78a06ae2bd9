// Who is calling, and which rows they may reach. A statement can only name a table through one of
// these functions. Each gives rows, or else a single statement where rows would allow too much. The
// only statements that are sent from here are the two locks.
import error
import json { Json }
import sql { Row }
import server/db { Tx }
import server/http { IfSignedIn, SignedIn, Staff }
import server/members
import server/row_ids
import server/tables
import server/verbs
import ./publication { Publication }

// ## Callers

// Each role includes those above it in this table. Ranks are saved, so one can't be given a new
// meaning.
pub table Role | rank: Int {
  respondent   | 0
  analyst      | 1
  supervisor   | 2
  admin        | 3
}

pub Role is Json

pub type Reader = IfSignedIn<Text>
pub type Analyst = Staff<Text>
pub type Supervisor = verbs.HasRole<Text, 2>

// The library also refuses a change to an admin's role, so there's always one left.
pub fn permission_to_set_roles(staff: Staff<Text>) -> members.Permission {
  if staff.role < Role.admin.rank { fail error.forbidden() }
  members.as_staff(staff)
}

pub fn is_staff(role: Int) -> Bool { role >= Role.analyst.rank }

pub fn permission_to_leave(me: SignedIn<Text>) -> members.Permission {
  if me.role >= Role.admin.rank { fail error.forbidden("an admin can't delete their account") }
  members.as_self()
}

// ## Tables

pub type Consultations {}
Consultations is tables.Shared { name = "consultation" }

pub Consultations is row_ids.Table {
  Key = Int
  fn column() -> row_ids.Column { Consultations.whole().ids_in("id") }
}

pub type Responses {}

Responses is tables.Shared {
  name = "response"
  fixed = ["consultation_id", "member_id"]
}

pub type Parts {}
Parts is tables.Shared { name = "part" }

pub type Paragraphs {}
Paragraphs is tables.Shared { name = "paragraph" }

pub type Groups {}
Groups is tables.Shared { name = "letter_group" }

pub type Topics {}
Topics is tables.Shared { name = "topic" }

pub Topics is row_ids.Table {
  Key = Int
  fn column() -> row_ids.Column { Topics.whole().ids_in("id") }
}

pub type Tags {}
Tags is tables.Shared { name = "tag" }

pub type Points {}
Points is tables.Shared { name = "point" }

pub Points is row_ids.Table {
  Key = Int
  fn column() -> row_ids.Column { Points.whole().ids_in("id") }
}

pub type UsedKeys {}
UsedKeys is tables.Shared { name = "used_key" }

// ## Reading

pub fn consultations() -> sql.Rows<Consultations> { Consultations.rows().read_only() }

pub fn topics(consultation: Int) -> sql.Rows<Topics> {
  Topics.rows().where("consultation_id = {consultation}").read_only()
}

pub fn tags(consultation: Int) -> sql.Rows<Tags> {
  Tags.rows().where("consultation_id = {consultation}").read_only()
}

pub fn points(_: Analyst, consultation: Int) -> sql.Rows<Points> {
  Points.rows().where("consultation_id = {consultation}").read_only()
}

pub fn paragraphs(_: Analyst, consultation: Int) -> sql.Rows<Paragraphs> {
  Paragraphs.rows().where("consultation_id = {consultation}").read_only()
}

// All that grouping has to know about a paragraph.
pub data Weighed is Row { id: Int, weight: Size }

pub fn weights(turn: Turn) -> sql.Rows<Weighed> {
  "select id, weight from {Paragraphs.rows()} where consultation_id = {turn.consultation}"
}

pub fn own_responses(me: SignedIn<Text>) -> sql.Rows<Responses> {
  Responses.rows().where("member_id = {me.id}").read_only()
}

pub fn own_parts(me: SignedIn<Text>) -> sql.Rows<Parts> {
  Parts.rows().where("response_id in (select id from {own_responses(me)})").read_only()
}

// Which group each response is in. It says nothing of the sender.
pub data Membership is Row { response_id: Int, group_id: Int, is_placed: Bool }

pub fn memberships(consultation: Int) -> sql.Rows<Membership> {
  """
    select id as response_id, group_id, is_pinned as is_placed from {Responses.rows()}
    where consultation_id = {consultation}
    """
}

// Every part, beside its response. This has hidden names and words, so each use of it below keeps
// just the rows and columns that its reader may have.
data SentPart is Row {
  consultation_id: Int,
  wording: Wording,
  is_public: Bool,
  publication: Publication,
  name: Text,
}

fn sent_parts() -> sql.Rows<SentPart> {
  """
    select consultation_id, response_id, group_id, position, paragraph_id, text, is_public,
      publication, name
    from {Parts.rows()} join {Responses.rows()} on response.id = part.response_id
    """
}

// Where each paragraph was sent. A response may have the same one twice.
pub data Sending is Row { response_id: Int, group_id: Int, position: Int, paragraph_id: Int }

pub fn sendings(consultation: Int) -> sql.Rows<Sending> {
  """
    select response_id, group_id, position, paragraph_id
    from {sent_parts()} sent where consultation_id = {consultation}
    """
}

// Who sent each point's paragraphs. A response is here once for each of its parts that's in a
// point.
pub data Support is Row { point_id: Int?, paragraph_id: Int, response_id: Int }

pub fn support(consultation: Int) -> sql.Rows<Support> {
  """
    select point_id, tag.paragraph_id, response_id
    from {Tags.rows()} join {Parts.rows()} on part.paragraph_id = tag.paragraph_id
    where consultation_id = {consultation} and point_id is not null
    """
}

// A response as staff see it. Not even they have the name of someone who didn't choose to be named.
pub data Received is Row {
  id: Int,
  group_id: Int,
  name: Text?,
  publication: Publication,
  submitted_at: Moment,
}

pub fn received(_: Analyst, consultation: Int) -> sql.Rows<Received> {
  """
    select id, group_id, case when publication = 'named' then name end as name, publication,
      submitted_at
    from {Responses.rows()} where consultation_id = {consultation}
    """
}

// One sender's copy of a paragraph, exactly as they sent it.
pub data Wording is Row { sending: Sending, text: Text }

pub fn wordings(_: Analyst, consultation: Int) -> sql.Rows<Wording> {
  """
    select response_id, group_id, position, paragraph_id, text
    from {sent_parts()} sent where consultation_id = {consultation}
    """
}

// A copy, and the name of its own sender if they chose to be named.
pub data Quotable is Row { wording: Wording, name: Text? }

// The copies that a topic's view may quote. Staff may read them all.
pub fn quotable_wordings(reader: Reader, consultation: Int) -> sql.Rows<Quotable> {
  """
    select response_id, group_id, position, paragraph_id, text,
      case when publication = 'named' then name end as name
    from {sent_parts()} sent
    where consultation_id = {consultation} and (is_public or {reads_all(reader)})
    """
}

// The points that a topic's view may show. A summary is an analyst's words, so this goes by each
// supporter's choice, and not by whether their copy is public. Staff may read them all.
pub fn visible_points(reader: Reader, consultation: Int) -> sql.Rows<Points> {
  Points.rows()
    .where("""
      consultation_id = {consultation} and ({reads_all(reader)} or exists (
        select 1 from {Tags.rows()} join {sent_parts()} sent on sent.paragraph_id = tag.paragraph_id
        where tag.point_id = point.id and sent.publication in ('named', 'anonymous')))
      """)
    .read_only()
}

fn reads_all(reader: Reader) -> Bool { reader.caller is some(caller) and is_staff(caller.role) }

pub data Supporter is Row { response_id: Int, name: Text }

// Those who sent any of the paragraphs and chose to be named.
pub fn named_supporters(paragraphs: [Int]) -> sql.Rows<Supporter> {
  """
    select id as response_id, name from {Responses.rows()} where publication = 'named'
      and id in (select response_id from {Parts.rows()} where paragraph_id = any({paragraphs}))
    """
}

// ## Writing

// A write to a consultation decides by what others have sent, so its writers take turns. Its rows
// can only be written with a Turn, which lasts until the transaction ends.
pub check Turn { pub readonly consultation: Int }

// Fails with 404 if there's no such consultation.
pub fn take_turn(edit tx: Tx, consultation: Int) -> Turn {
  locked =
    tx.one<Int>("select id from {Consultations.rows()} where id = {consultation} for no key update")
  Turn { consultation: error.found(locked) }
}

// One person's writes take turns too, so that a withdrawal can tell whether it's their last.
pub check Sender { pub readonly id: Text }

pub const sender_busy = "sender_busy"

// Call this first in a `senders.transaction`. It can't wait for the lock, because the library holds
// the caller's account throughout each of their transactions, and whoever has the lock may be about
// to remove that account.
pub fn lock_sender(edit tx: Tx, me: SignedIn<Text>) -> Sender {
  is_locked = tx.one<Bool>("select pg_try_advisory_xact_lock(hashtextextended({me.id}, 0))")
  if is_locked != some(true) { fail error.new(503, code: sender_busy) }
  Sender { id: me.id }
}

pub fn used_keys(me: Sender) -> sql.Writable<UsedKeys, sql.Everyone> {
  UsedKeys.rows().restrict_to("member_id = {me.id}")
}

pub fn editable_response(turn: Turn, me: Sender) -> sql.Writable<Responses, sql.Everyone> {
  Responses.rows().restrict_to("consultation_id = {turn.consultation} and member_id = {me.id}")
}

pub fn editable_parts(turn: Turn, me: Sender) -> sql.Writable<Parts, sql.Everyone> {
  Parts.rows().restrict_to("response_id = (select id from {editable_response(turn, me)})")
}

pub fn editable_paragraphs(turn: Turn) -> sql.Writable<Paragraphs, sql.Everyone> {
  Paragraphs.rows().restrict_to("consultation_id = {turn.consultation}")
}

pub fn unsent_paragraphs(turn: Turn) -> sql.Writable<Paragraphs, sql.Everyone> {
  editable_paragraphs(turn)
    .where("not exists (select 1 from {Parts.rows()} where part.paragraph_id = paragraph.id)")
}

// Anyone's write can empty a point, but only an analyst may change one in any other way.
pub fn delete_empty_points(turn: Turn) -> sql.Statement {
  """
    delete from {Points.rows()} where consultation_id = {turn.consultation}
      and not exists (select 1 from {Tags.rows()} where tag.point_id = point.id)
    """
}

pub fn editable_groups(turn: Turn) -> sql.Writable<Groups, sql.Everyone> {
  Groups.rows().restrict_to("consultation_id = {turn.consultation}")
}

// Moves every response that's in one of the groups. This can't change what anyone sent.
pub fn merge_groups(turn: Turn, from: [Int], into: Int) -> sql.Statement {
  """
    update {Responses.rows()} set group_id = {into}
    where consultation_id = {turn.consultation} and group_id = any({from})
    """
}

// Puts responses in a group by a supervisor's choice. This can't change what anyone sent either.
pub fn place_responses(_: Supervisor, turn: Turn, responses: [Int], group: Int) -> sql.Statement {
  """
    update {Responses.rows()} set group_id = {group}, is_pinned = true
    where consultation_id = {turn.consultation} and id = any({responses})
    """
}

pub fn editable_topics(_: Analyst, turn: Turn) -> sql.Writable<Topics, sql.Everyone> {
  Topics.rows().restrict_to("consultation_id = {turn.consultation}")
}

pub fn editable_tags(_: Analyst, turn: Turn) -> sql.Writable<Tags, sql.Everyone> {
  Tags.rows().restrict_to("consultation_id = {turn.consultation}")
}

pub fn editable_points(_: Analyst, turn: Turn) -> sql.Writable<Points, sql.Everyone> {
  Points.rows().restrict_to("consultation_id = {turn.consultation}")
}

pub fn editable_consultations(_: Supervisor) -> sql.Writable<Consultations, sql.Everyone> {
  Consultations.rows()
}

// ## Rereading stored letters, which no route may do (see package.stet)

pub fn clear_staleness(turn: Turn) -> sql.Statement {
  "update {Consultations.rows()} set is_stale = false where id = {turn.consultation} and is_stale"
}

pub data PublicPart is Row { response_id: Int, position: Int, name: Text, text: Text }

pub fn public_anonymous_parts(turn: Turn) -> sql.Rows<PublicPart> {
  """
    select response_id, position, name, text
    from {sent_parts()} sent
    where consultation_id = {turn.consultation} and publication = 'anonymous' and is_public
    """
}

pub fn keep_back(_: Turn, part: PublicPart) -> sql.Statement {
  """
    update {Parts.rows()} set is_public = false
    where response_id = {part.response_id} and position = {part.position}
    """
}

// A paragraph's id, and somebody's copy of it.
pub data Sample is Row { id: Int, text: Text }

pub fn samples(turn: Turn) -> sql.Rows<Sample> {
  """
    select id, (
      select text from {Parts.rows()} where paragraph_id = paragraph.id
      order by response_id, position limit 1) as text
    from {Paragraphs.rows()} where consultation_id = {turn.consultation}
    """
}

// Makes every copy of one paragraph a copy of another.
pub fn move_parts(_: Turn, from: Int, into: Int) -> sql.Statement {
  "update {Parts.rows()} set paragraph_id = {into} where paragraph_id = {from}"
}

// Gives one paragraph's tags and points to another. In a topic where both are in points, the other
// stays in its own.
pub fn copy_tags(_: Turn, from: Int, into: Int) -> sql.Statement {
  """
    insert into {Tags.rows()} (consultation_id, topic_id, paragraph_id, point_id)
    select consultation_id, topic_id, {into}, point_id from {Tags.rows()} copied
    where paragraph_id = {from}
    on conflict (topic_id, paragraph_id) do update
      set point_id = coalesce(tag.point_id, excluded.point_id)
    """
}
