// What a respondent allows to be published.
part proofs/publication

import json { Json }
import sql { Row }
import ./letter

pub type Publication = named | anonymous | confidential
pub Publication is Json
pub Publication is Row

// Whether the public may be shown this part of someone's letter, once it's tagged.
pub fn is_public(publication: Publication, name: Str, part: Str) -> Bool {
  spec text = letter.normalized(part)
  spec sender = letter.normalized(name)
  claim if publication is :confidential { not result }
  claim if publication is :named { result }
  claim if publication is :anonymous { result == not has_name(text, sender) }

  // Nobody who asked for anonymity is published with their signature, wherever it is.
  claim every at: Int {
    if publication is :anonymous and is_signed_at(text, sender, at) { not result }
  }

  match publication {
    :named => true

    // People sign a form letter even so.
    :anonymous => not mentions(letter.normalized(part), letter.normalized(name))
    :confidential => false
  }
}

// An ASCII name has to be whole words, so that "Al" isn't found in "also". Any other may be in a
// script that has no spaces.
fn mentions(text: Str, name: Str) -> Bool {
  claim result == has_name(text, name)
  claim every at: Int {
    if is_signed_at(text, name, at) { result }
  } by {
    signatures_are_found(text, name)
  }

  if not name.is_ascii() { return text.contains(name) }
  words = ascii_words(name)
  words.size > 1 and ascii_words(text).contains(words)
}

// Returns the words with a space on each side of each.
fn ascii_words(text: [u8]) -> List<u8> {
  claim result == ended(spaced(text))

  var words: List<u8> = [' ']
  for byte in text {
    if byte is 'a'..='z' | '0'..='9' {
      words.push(byte)
    } else if not words.ends_with(" ") {
      words.push(' ')
    }
  }

  if not words.ends_with(" ") { words.push(' ') }
  words
}

// ## Terms for the claims, which are about normalized text

// The name is at this place in the text, and doesn't run on into an ASCII letter or a digit. It's
// more than ASCII punctuation.
spec fn is_signed_at(text: [u8], name: [u8], at: Int) -> Bool {
  end = at + name.size
  0 <= at
    and end <= text.size
    and text[at..end] == name
    and (any byte in name { byte >= 128 or is_in_word(byte) })
    and (at == 0 or not is_in_word(text[at - 1]))
    and (end == text.size or not is_in_word(text[end]))
}

spec fn has_name(text: [u8], name: [u8]) -> Bool {
  if any byte in name { byte >= 128 } { return text.contains(name) }
  spaced(name) != [' '] and ended(spaced(text)).contains(ended(spaced(name)))
}

spec fn is_in_word(byte: u8) -> Bool { 'a' <= byte <= 'z' or '0' <= byte <= '9' }

// The text's words, with one space in front, and one in place of whatever follows each.
spec fn spaced(text: [u8]) -> [u8] {
  claim result.size > 0 and result[0] == ' '

  last = text.last() else return [' ']
  before = spaced(text[..text.size - 1])
  if is_in_word(last) { before + [last] } else { ended(before) }
}

spec fn ended(words: [u8]) -> [u8] {
  if words.last() == some(' ') { words } else { words + [' '] }
}
