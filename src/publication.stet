// What a respondent allows to be published.
import json { Json }
import sql { Row }
import ./signatures { Sought, is_signed, is_signed_at, words_of }
import ./text_forms { normalized }

pub type Publication = named | anonymous | confidential
pub Publication is Json
pub Publication is Row

// Whether the public may be shown this part of someone's letter, once it's tagged.
pub fn is_public(publication: Publication, name: Str, part: Str) -> Bool {
  spec text = normalized(part)
  claim if publication is :confidential { not result }
  claim if publication is :named { result }
  claim if publication is :anonymous { result == not is_signed(name, part) }

  // Nobody who asked for anonymity is published with their name or a word of it, wherever it is.
  claim every at: Int {
    if publication is :anonymous and is_signed_at(text, normalized(name), at) { not result }
  }

  claim every word in words_of(name) {
    every at: Int {
      if publication is :anonymous and is_signed_at(text, normalized(word), at) { not result }
    }
  }

  proof signatures.name_and_words_are_found(name, part)
  allows(publication, Sought.of(name), part)
}

// The same for each of a letter's parts. It reads the name only once, since doing so for a long
// name and 1,000 parts would take much of a request's CPU time.
pub fn marks(publication: Publication, name: Str, parts: [Text]) -> List<Bool> {
  claim result.size == parts.size
  claim every at, part in parts { result[at] == is_public(publication, name, part) }

  sought = Sought.of(name)
  parts.map(part => allows(publication, sought, part))
}

fn allows(publication: Publication, sought: Sought, part: Str) -> Bool {
  match publication {
    :named => true

    // People sign a form letter even so.
    :anonymous => not sought.is_in(part)
    :confidential => false
  }
}
