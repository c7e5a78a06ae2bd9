// What a respondent allows to be published.
import json { Json }
import sql { Row }
import unicode
import ./letter

pub type Publication = named | anonymous | confidential
pub Publication is Json
pub Publication is Row

// Whether the public may be shown this part of someone's letter, once it's tagged.
pub fn is_public(publication: Publication, name: Str, part: Str) -> Bool {
  claim if publication is :confidential { not result }
  claim if publication is :named { result }

  match publication {
    :named => true
    :anonymous => not mentions(part, name)  // People sign a form letter even so.
    :confidential => false
  }
}

// An ASCII name has to be whole words, so that "Al" isn't found in "also". Any other may be in a
// script that has no spaces.
fn mentions(part: Str, name: Str) -> Bool {
  (text, wanted) = (letter.normalized(part), letter.normalized(name))
  if not wanted.is_ascii() { return text.contains(wanted) }
  words = ascii_words(wanted)
  not words.is_blank() and ascii_words(text).contains(words)
}

// Returns the words with a space on each side of each.
fn ascii_words(text: Str) -> Text {
  words = unicode.split_where(text, c => c is not 'a'..='z' | '0'..='9')
  " {words.filter(word => not word.is_empty()).join(" ")} "
}
