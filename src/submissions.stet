// A respondent's own response: sending it, replacing it and reading it back.
import error
import json { Json }
import sha256
import sql { Row }
import server/db { Tx }
import server/http { SignedIn }
import server/row
import server/verbs { Verbs }
import ./access { Membership, Parts, Sender, Turn }
import ./clearing
import ./groups
import ./labels { Name }
import ./letter
import ./paragraphs { Profile }
import ./publication { Publication }
import ./retries
import ./senders
import ./text_forms

const max_letter_bytes = 100_000
const max_paragraphs = 1_000

pub fn add_routes(edit router: http.Router<Text>) {
  router.query("GET /consultations/:consultation/response", show)

  // JSON may spell a byte with six.
  router.with(http.Options { max_body: 7 * max_letter_bytes }, group => {
    group.write("PUT /consultations/:consultation/response", receive)
  })
}

data Stored is Row { id: Int, name: Text, publication: Publication, submitted_at: Moment }

data OwnResponse is Json {
  id: Int,
  name: Text,
  publication: Publication,
  submitted_at: Moment,
  text: Text,
}

fn show(me: SignedIn<Text>, edit tx: Tx, consultation: Int) -> OwnResponse {
  Stored { id, name, publication, submitted_at } = error.found(
    tx.one<Stored>(
      "select * from {access.own_responses(me)} where consultation_id = {consultation}"
    )
  )
  parts = tx.all<Text>(
    "select text from {access.own_parts(me)} where response_id = {id} order by position"
  )
  OwnResponse { id, name, publication, submitted_at, text: letter.rebuild(parts) }
}

type Letter = Text
  where not letter.is_blank(it) and it.size <= max_letter_bytes, "must be 1 to 100,000 bytes"

// `publication` has no default, so that nobody is named without choosing it.
data Submission is Json { name: Name, publication: Publication, text: Letter }

// A used key is refused whatever the body has, so that's read afterward.
fn receive(
  me: SignedIn<Text>,
  consultation: Int,
  header: retries.KeyHeader,
  body: http.Later<Submission>,
) -> http.Response {
  senders.transaction(tx => {
    sender = access.lock_sender(edit tx, me)
    if header.idempotency_key is some(key) { retries.use_key(edit tx, sender, key) }
    submit(edit tx, sender, consultation, body.read())
  })
}

// A part of a letter that hasn't been saved yet.
data Draft { text: Text, profile: Profile, is_public: Bool }

fn drafts_of(sent: Submission) -> List<Draft> {
  spec texts = letter.cut(sent.text)
  claim fails == (texts.size > 1_000)
  claim if succeeds {
    result.size == texts.size and every at, draft in result {
      draft.text == texts[at]
        and draft.profile.fingerprint == sha256.sha256(text_forms.key_of(texts[at]))
        and draft.is_public == publication.is_public(sent.publication, sent.name, texts[at])
    }
  }

  parts = letter.cut(sent.text)
  if parts.size > max_paragraphs {
    fail error.bad_request("a response can have 1,000 paragraphs")
  }

  marks = publication.marks(sent.publication, sent.name, parts)
  List.filled_by(parts.size, at => Draft {
    text: parts[at],
    profile: paragraphs.profile_of(parts[at]),
    is_public: marks[at],
  })
}

data NewPart is Row {
  response_id: Int,
  position: Int,
  paragraph_id: Int,
  text: Text,
  is_public: Bool,
}

fn submit(edit tx: Tx, sender: Sender, consultation: Int, sent: Submission) -> http.Response {
  // What's saved is the letter's parts, in order, each marked by this submission's name and choice.
  claim before Tx.insert_all<Parts, sql.Everyone, NewPart>(_, _, items, _) {
    items.size == letter.cut(sent.text).size and every at, saved in items {
      saved.position == at
        and saved.text == letter.cut(sent.text)[at]
        and saved.is_public == publication.is_public(sent.publication, sent.name, saved.text)
    }
  }

  claim if succeeds { Tx.insert_all<Parts, sql.Everyone, NewPart> returned _ }

  drafts = drafts_of(sent)
  digest = sha256.sha256(sent.text)

  turn = access.take_turn(edit tx, consultation)
  (response, parts) = (access.editable_response(turn, sender), access.editable_parts(turn, sender))
  earlier =
    tx.one<Membership>("select id as response_id, group_id, is_pinned as is_placed from {response}")
  replaced = tx.execute_all<Int>("delete from {parts} where true returning paragraph_id")
  paragraph_ids = paragraphs.add(edit tx, turn, drafts.map(draft => draft.profile))
  assigned = groups.assign(edit tx, turn, paragraph_ids, earlier, replaced)

  id = row.required(tx.execute_one<Int>("""
    insert into {response}
      (consultation_id, member_id, name, publication, digest, group_id, is_pinned)
    values ({consultation}, {sender.id}, {sent.name}, {sent.publication}, {digest},
      {assigned.group}, {assigned.is_placed})
    on conflict (member_id, consultation_id) do update set name = excluded.name,
      publication = excluded.publication, digest = excluded.digest, submitted_at = now(),
      group_id = excluded.group_id, is_pinned = excluded.is_pinned
    returning id
    """))
  _ = tx.insert_all(parts, List.filled_by(drafts.size, position => NewPart {
    response_id: id,
    position,
    paragraph_id: paragraph_ids[position],
    text: drafts[position].text,
    is_public: drafts[position].is_public,
  }))

  // This comes after the new parts, so that a paragraph that's in both letters stays the same one.
  clearing.remove_unsent_paragraphs(edit tx, turn, replaced)
  clearing.remove_empty_groups(edit tx, turn, assigned.vacated)
  http.json(if earlier is none { 201 } else { 200 }, json.object().put("id", id).finish())
}
