// Each topic's view, which is public. An argument is a paragraph that's tagged with the topic, and
// its supporters are those whose current response has it. Nothing is counted ahead of time, and a
// person has one response, so counting distinct responses counts each person once.
import error
import json { Json }
import sql { Row }
import server/db { Page, Tx }
import server/http
import server/owned
import server/verbs { Verbs }
import ./access { Reader, Supporter }
import ./consultations
import ./letter

pub fn add_routes(edit router: http.Router<Text>) {
  router.query("GET /consultations/:consultation/topics", list)
  router.query("GET /consultations/:consultation/topics/:topic", show)
  router.query(
    "GET /consultations/:consultation/topics/:topic/arguments/:paragraph/supporters",
    list_supporters,
  )
}

type Paging = owned.Wanted<50>

// No proof can see what a query counts, so this type and TopicView check each count before it's
// published. `people` is how many have a response in the consultation.
data Topic is Row { id: Int, name: Text, respondents: Int, people: Int = 0 }
  where 0 <= respondents <= people

Topic is Json { skip people }

fn counted_topics(consultation: Int) -> sql.Rows<Topic> {
  """
    select id, name, (
      select count(distinct response_id) from {access.sendings(consultation)}
      where paragraph_id in (
        select paragraph_id from {access.tags(consultation)} where topic_id = topic.id)
    ) as respondents, (select count(*) from {access.memberships(consultation)}) as people
    from {access.topics(consultation)}
    """
}

fn list(_: Reader, edit tx: Tx, consultation: Int, paging: Paging) -> Page<Topic> {
  consultations.check_exists(edit tx, consultation)
  tx.page<Topic>(counted_topics(consultation), "id", paging.page())
}

data Quoted is Row { paragraph: Int, text: Text, supporters: Int }

// An argument is left out if the reader may see nobody's copy of it.
fn arguments(reader: Reader, consultation: Int, topic: Int) -> sql.Rows<Quoted> {
  quotable = access.quotable_wordings(reader, consultation)
  """
    select paragraph_id as paragraph,
      (select text from {quotable} copy where copy.paragraph_id = tag.paragraph_id
        order by response_id, position limit 1) as text,
      (select count(distinct response_id) from {access.sendings(consultation)} sending
        where sending.paragraph_id = tag.paragraph_id) as supporters
    from {access.tags(consultation)} where topic_id = {topic}
      and exists (select 1 from {quotable} copy where copy.paragraph_id = tag.paragraph_id)
    """
}

// `supporters` counts everyone. `named` is the first page of those who chose to be named.
data Argument is Json { paragraph: Int, text: Text, supporters: Int, named: Page<Text> }
  where 1 <= supporters and named.items.size <= supporters

data TopicView is Json { id: Int, name: Text, respondents: Int, arguments: Page<Argument> }
  where arguments.items.all(argument => argument.supporters <= respondents)

fn show(reader: Reader, edit tx: Tx, consultation: Int, topic: Int, paging: Paging) -> TopicView {
  Topic { id, name, respondents, .. } =
    error.found(tx.find<Topic>(counted_topics(consultation), topic))
  rows = arguments(reader, consultation, topic)
  page = tx.page<Quoted>(rows, "supporters desc, paragraph desc", paging.page())
  items = page.items.map(quoted => Argument {
    paragraph: quoted.paragraph,
    text: letter.quoted(quoted.text),
    supporters: quoted.supporters,
    named: names(edit tx, quoted.paragraph, db.PageRequest { limit: 20 }),
  })

  TopicView { id, name, respondents, arguments: Page { items, next: page.next } }
}

fn list_supporters(
  reader: Reader,
  edit tx: Tx,
  consultation: Int,
  topic: Int,
  paragraph: Int,
  paging: owned.Wanted<1_000>,
) -> Page<Text> {
  rows = arguments(reader, consultation, topic)
  _ = error.found(
    tx.one<Int>("select paragraph from {rows} argument where paragraph = {paragraph}")
  )
  names(edit tx, paragraph, paging.page())
}

fn names(edit tx: Tx, paragraph: Int, wanted: db.PageRequest) -> Page<Text> {
  page = tx.page<Supporter>(access.named_supporters(paragraph), "response_id", wanted)
  Page { items: page.items.map(supporter => copy supporter.name), next: page.next }
}
