// What analysts read: the groups, and the responses in them.
import error
import json { Json }
import sql { Row }
import server/db { Page, Tx }
import server/http
import server/owned
import server/verbs { Verbs }
import ./access { Analyst, Received }
import ./letter
import ./must_exist
import ./publication { Publication }

pub fn add_routes(edit router: http.Router<Text>) {
  router.query("GET /consultations/:consultation/groups", list_groups)
  router.query("GET /consultations/:consultation/groups/:group/text", show_shared_text)
  router.query("GET /consultations/:consultation/groups/:group/responses", list_responses)
  router.query("GET /consultations/:consultation/responses/:response", show_response)
}

type Paging = owned.Wanted<50>

data Group is Json, Row { id: Int, responses: Int }

fn list_groups(_: Analyst, edit tx: Tx, consultation: Int, paging: Paging) -> Page<Group> {
  must_exist.consultation(edit tx, consultation)
  rows: sql.Rows<Group> = """
    select group_id as id, count(*) as responses from {access.memberships(consultation)}
    group by group_id
    """
  tx.page<Group>(rows, "responses desc, id desc", paging.page())
}

data SharedParagraph is Row { paragraph: Int, text: Text, senders: Int, mean_position: F64 = 0 }
SharedParagraph is Json { skip mean_position }

// A group's shared text is the paragraphs that several of its responses have, in their usual order.
fn show_shared_text(
  analyst: Analyst,
  edit tx: Tx,
  consultation: Int,
  group: Int,
  paging: Paging,
) -> Page<SharedParagraph> {
  must_exist.group(edit tx, consultation, group)
  rows: sql.Rows<SharedParagraph> = """
    select paragraph_id as paragraph, senders, mean_position, (
      select text from {access.wordings(analyst, consultation)} wording
      where wording.paragraph_id = tally.paragraph_id and wording.group_id = {group}
      order by response_id, position limit 1) as text
    from (
      select paragraph_id, count(distinct response_id) as senders,
        avg(position)::float8 as mean_position
      from {access.sendings(consultation)} where group_id = {group} group by paragraph_id) tally
    where senders > 1
    """
  var page = tx.page<SharedParagraph>(rows, "mean_position, paragraph", paging.page())
  for edit item in page.items { item.text = letter.quoted(item.text) }
  page
}

data Addition is Json { paragraph: Int, text: Text }

// A response, separated into its group's paragraphs and the sender's own. A list leaves out `text`.
data Separated is Json {
  id: Int,
  group: Int,
  name: Text?,
  publication: Publication,
  submitted_at: Moment,
  shared: List<Int>,
  additions: List<Addition>,
  text: Text? = none,
}

data Part is Row { paragraph_id: Int, text: Text, is_shared: Bool }

fn parts_of(analyst: Analyst, edit tx: Tx, consultation: Int, response: Int) -> List<Part> {
  tx.all<Part>("""
    select paragraph_id, text, exists (
      select 1 from {access.sendings(consultation)} other
      where other.paragraph_id = own.paragraph_id and other.group_id = own.group_id
        and other.response_id <> own.response_id) as is_shared
    from {access.wordings(analyst, consultation)} own where response_id = {response}
    order by position
    """)
}

fn separate(response: Received, parts: [Part]) -> Separated {
  var shared = List<Int>(), additions = List<Addition>()
  for part in parts {
    if part.is_shared {
      shared.push(part.paragraph_id)
    } else {
      additions.push(Addition { paragraph: part.paragraph_id, text: letter.quoted(part.text) })
    }
  }

  Received { id, group_id, name, publication, submitted_at } = response
  Separated { id, group: group_id, name, publication, submitted_at, shared, additions }
}

fn list_responses(
  analyst: Analyst,
  edit tx: Tx,
  consultation: Int,
  group: Int,
  paging: Paging,
) -> Page<Separated> {
  must_exist.group(edit tx, consultation, group)
  rows = access.received(analyst, consultation).where("group_id = {group}")
  page = tx.page<Received>(rows, "id", paging.page())
  items = page.items.map(each => separate(each, parts_of(analyst, edit tx, consultation, each.id)))
  Page { items, next: page.next }
}

fn show_response(analyst: Analyst, edit tx: Tx, consultation: Int, response: Int) -> Separated {
  found = error.found(tx.find<Received>(access.received(analyst, consultation), response))
  parts = parts_of(analyst, edit tx, consultation, response)
  Separated { ..separate(found, parts), text: letter.rebuild(parts.map(part => part.text)) }
}
