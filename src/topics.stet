// Each topic's view, which is public. An argument is one of its points, or a tagged paragraph
// that's in none of them. Its supporters are those whose current response has any of its
// paragraphs. Nothing is counted ahead of time, and a person has one response, so counting distinct
// responses counts each person once.
import error
import format
import json { Json }
import sql { Row }
import server/db { Page, Tx }
import server/http
import server/owned
import server/verbs { Verbs }
import ./access { Reader, Supporter }
import ./letter
import ./must_exist

pub fn add_routes(edit router: http.Router<Text>) {
  router.query("GET /consultations/:consultation/topics", list)
  router.query("GET /consultations/:consultation/topics/:topic", show)
  router.query(
    "GET /consultations/:consultation/topics/:topic/arguments/:paragraph/supporters",
    list_supporters,
  )
  router.query(
    "GET /consultations/:consultation/topics/:topic/points/:point/supporters",
    list_point_supporters,
  )
}

type Paging = owned.Wanted<50>

// No proof can see what a query counts, so this type and TopicView check each count before it's
// published. `people` is how many have a response in the consultation.
data Topic is Row { id: Int, name: Text, respondents: Int, people: Int = 0 }
  where 0 <= respondents <= people

Topic is Json { skip people }

fn counted_topics(consultation: Int) -> sql.Rows<Topic> {
  """
    select id, name, (
      select count(distinct response_id) from {access.sendings(consultation)}
      where paragraph_id in (
        select paragraph_id from {access.tags(consultation)} where topic_id = topic.id)
    ) as respondents, (select count(*) from {access.memberships(consultation)}) as people
    from {access.topics(consultation)}
    """
}

fn list(_: Reader, edit tx: Tx, consultation: Int, paging: Paging) -> Page<Topic> {
  must_exist.consultation(edit tx, consultation)
  tx.page<Topic>(counted_topics(consultation), "id", paging.page())
}

// A point's id and summary, or a paragraph's id and wording.
data Counted is Row { is_point: Bool, id: Int, text: Text, paragraphs: List<Int>, supporters: Int }

// A paragraph is left out if the reader may see nobody's copy of it.
fn counted_paragraphs(reader: Reader, consultation: Int, topic: Int) -> sql.Rows<Counted> {
  quotable = access.quotable_wordings(reader, consultation)
  """
    select false as is_point, paragraph_id as id,
      (select text from {quotable} copy where copy.paragraph_id = tag.paragraph_id
        order by response_id, position limit 1) as text,
      array[paragraph_id] as paragraphs,
      (select count(distinct response_id) from {access.sendings(consultation)} sending
        where sending.paragraph_id = tag.paragraph_id) as supporters
    from {access.tags(consultation)} where topic_id = {topic} and point_id is null
      and exists (select 1 from {quotable} copy where copy.paragraph_id = tag.paragraph_id)
    """
}

fn counted_points(reader: Reader, consultation: Int, topic: Int) -> sql.Rows<Counted> {
  tags = access.tags(consultation)
  """
    select true as is_point, id, summary as text,
      array(select paragraph_id from {tags} where point_id = point.id) as paragraphs,
      (select count(distinct response_id) from {access.support(consultation)} support
        where support.point_id = point.id) as supporters
    from {access.visible_points(reader, consultation)} where topic_id = {topic}
    """
}

// One sender's copy of one of a point's paragraphs.
data Example is Json, Row { paragraph: Int, text: Text, name: Text? }

// Every sender counts toward a paragraph's rank, but only a copy that the reader may see is quoted.
// It's none if the point has no such copy.
fn example_of(reader: Reader, edit tx: Tx, consultation: Int, point: Int) -> Example? {
  example = try tx.one<Example>("""
    select paragraph_id as paragraph, text, name
    from (
      select paragraph_id, count(distinct response_id) as senders
      from {access.support(consultation)} where point_id = {point}
      group by paragraph_id order by senders desc, paragraph_id) ranked
    cross join lateral (
      select text, name from {access.quotable_wordings(reader, consultation)} copy
      where copy.paragraph_id = ranked.paragraph_id order by response_id, position limit 1) earliest
    order by senders desc, paragraph_id limit 1
    """)
  Example { ..example, text: letter.quoted(example.text) }
}

// An argument has a point's fields or a paragraph's, and JSON leaves out the others.
data Subject is Json {
  point: Int? = none,
  summary: Text? = none,
  example: Example? = none,
  paragraph: Int? = none,
  text: Text? = none,
}

fn Counted.subject(self, reader: Reader, edit tx: Tx, consultation: Int) -> Subject {
  if not @is_point {
    return Subject { paragraph: @id, text: letter.quoted(@text) }
  }

  Subject { point: @id, summary: @text, example: example_of(reader, edit tx, consultation, @id) }
}

// `supporters` counts everyone. `named` is the first page of those who chose to be named.
data Argument is Json { subject: format.Flat<Subject>, supporters: Int, named: Page<Text> }
  where 1 <= supporters and named.items.size <= supporters

data TopicView is Json { id: Int, name: Text, respondents: Int, arguments: Page<Argument> }
  where arguments.items.all(argument => argument.supporters <= respondents)

fn show(reader: Reader, edit tx: Tx, consultation: Int, topic: Int, paging: Paging) -> TopicView {
  Topic { id, name, respondents, .. } =
    error.found(tx.find<Topic>(counted_topics(consultation), topic))
  rows: sql.Rows<Counted> = """
    select * from {counted_points(reader, consultation, topic)} gathered
    union all select * from {counted_paragraphs(reader, consultation, topic)} quoted
    """
  page = tx.page<Counted>(rows, "supporters desc, is_point desc, id desc", paging.page())
  items = page.items.map(counted => Argument {
    subject: format.Flat(counted.subject(reader, edit tx, consultation)),
    supporters: counted.supporters,
    named: names(edit tx, counted.paragraphs, db.PageRequest { limit: 20 }),
  })

  TopicView { id, name, respondents, arguments: Page { items, next: page.next } }
}

fn list_supporters(
  reader: Reader,
  edit tx: Tx,
  consultation: Int,
  topic: Int,
  paragraph: Int,
  paging: owned.Wanted<1_000>,
) -> Page<Text> {
  paragraphs = paragraphs_of(edit tx, counted_paragraphs(reader, consultation, topic), paragraph)
  names(edit tx, paragraphs, paging.page())
}

fn list_point_supporters(
  reader: Reader,
  edit tx: Tx,
  consultation: Int,
  topic: Int,
  point: Int,
  paging: owned.Wanted<1_000>,
) -> Page<Text> {
  paragraphs = paragraphs_of(edit tx, counted_points(reader, consultation, topic), point)
  names(edit tx, paragraphs, paging.page())
}

// Fails with 404 unless it's one of these arguments.
fn paragraphs_of(edit tx: Tx, arguments: sql.Rows<Counted>, id: Int) -> List<Int> {
  error.found(tx.one<List<Int>>("select paragraphs from {arguments} argument where id = {id}"))
}

fn names(edit tx: Tx, paragraphs: [Int], wanted: db.PageRequest) -> Page<Text> {
  page = tx.page<Supporter>(access.named_supporters(paragraphs), "response_id", wanted)
  Page { items: page.items.map(supporter => copy supporter.name), next: page.next }
}
