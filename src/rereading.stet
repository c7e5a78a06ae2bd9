// A paragraph's fingerprint and words and a part's public mark are stored, so they go stale when
// the rules for reading a letter change. A migration then marks each consultation as stale, and
// this brings it up to date before the server starts. It doesn't cut any letter again, or regroup
// it.
import server/db { Tx }
import ./access { PublicPart, Sample, Turn }
import ./clearing
import ./paragraphs { Profile }
import ./publication

// Each consultation is done in one transaction, and only once, however many copies start together.
pub fn catch_up() {
  for consultation in db.all<Int>("select id from {access.consultations()} where is_stale") {
    db.transaction(tx => {
      turn = access.take_turn(edit tx, consultation)
      if tx.execute_and_count(access.clear_staleness(turn)) == 1 {
        keep_back_signatures(edit tx, turn)
        renew_paragraphs(edit tx, turn)
      }
    })
  }
}

// A transaction mustn't be idle for long, and each row may be a whole letter.
const page_size = 50

// This never makes a part public.
fn keep_back_signatures(edit tx: Tx, turn: Turn) {
  var wanted = db.PageRequest { limit: page_size }
  loop {
    page = tx.page<PublicPart>(access.public_anonymous_parts(turn), "response_id, position", wanted)
    for part in page.items {
      if not publication.is_public(:anonymous, part.name, part.text) {
        tx.execute(access.keep_back(turn, part))
      }
    }

    wanted.after = page.next else return
  }
}

// This relies on the new rules' never telling apart two parts that were the same paragraph.
fn renew_paragraphs(edit tx: Tx, turn: Turn) {
  var wanted = db.PageRequest { limit: page_size }
  loop {
    page = tx.page<Sample>(access.samples(turn), "id", wanted)
    for sample in page.items { renew(edit tx, turn, sample) }
    wanted.after = page.next else return
  }
}

fn renew(edit tx: Tx, turn: Turn, sample: Sample) {
  Profile { fingerprint, weight, words } = paragraphs.profile_of(sample.text)
  rows = access.editable_paragraphs(turn)
  twin =
    tx.one<Int>("select id from {rows} where fingerprint = {fingerprint} and id <> {sample.id}")

  if twin is some(into) {
    merge_paragraphs(edit tx, turn, sample.id, into)
  } else {
    tx.execute("""
      update {rows} set fingerprint = {fingerprint}, weight = {weight}, words = {words}::text[]
      where id = {sample.id}
      """)
  }
}

// Removes a paragraph, and gives its senders, tags and points to another.
fn merge_paragraphs(edit tx: Tx, turn: Turn, from: Int, into: Int) {
  tx.execute(access.move_parts(turn, from, into))
  tx.execute(access.copy_tags(turn, from, into))
  clearing.remove_unsent_paragraphs(edit tx, turn, [from])
}
