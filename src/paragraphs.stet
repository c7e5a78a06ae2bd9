// What's stored about a paragraph. It has no text of its own, since each sender keeps their copy.
import sha256
import sql { Row }
import server/db { Tx }
import ./access { Turn }
import ./grouping
import ./text_forms

// Two texts are the same paragraph if they have the same fingerprint. Its weight is for grouping,
// and its words are for finding rewordings.
pub data Profile is Row { fingerprint: [u8; 32], weight: Int, words: List<Text> }

// New letters, stored ones and summaries all go through this, so that they match each other.
pub fn profile_of(text: Str) -> Profile {
  key = text_forms.key_of(text)
  Profile {
    fingerprint: sha256.sha256(key),
    weight: grouping.weight_of(key),
    words: text_forms.distinct_words(text),
  }
}

data NewParagraph is Row { consultation_id: Int, profile: Profile }
data Known is Row { id: Int, fingerprint: [u8; 32] }

// Adds those that nobody has sent before, and returns the id of each.
pub fn add(edit tx: Tx, turn: Turn, take profiles: List<Profile>) -> List<Int> {
  fingerprints = profiles.map(profile => profile.fingerprint)
  var new = List<NewParagraph>()
  for profile in take profiles {
    new.push(NewParagraph { consultation_id: turn.consultation, profile })
  }

  rows = access.editable_paragraphs(turn)
  _ = tx.insert_all(rows, new, on_conflict: "(consultation_id, fingerprint) do nothing")
  known =
    tx.all<Known>("select id, fingerprint from {rows} where fingerprint = any({fingerprints})")
  ids = Map.of(known, paragraph => (paragraph.fingerprint, paragraph.id))
  fingerprints.map(fingerprint => ids.get(fingerprint) else panic("each paragraph was just added"))
}
