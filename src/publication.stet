// What a respondent allows to be published.
part proofs/publication

import json { Json }
import sql { Row }
import unicode
import ./text_forms { as_counted, bare_words, kind_of, normalized }

pub type Publication = named | anonymous | confidential
pub Publication is Json
pub Publication is Row

// Whether the public may be shown this part of someone's letter, once it's tagged.
pub fn is_public(publication: Publication, name: Str, part: Str) -> Bool {
  spec text = normalized(part)
  claim if publication is :confidential { not result }
  claim if publication is :named { result }
  spec has_signature = any sought in name_and_words(name) {
    has_name(text, normalized(sought))
      or has_letters_of(bare_words(text), bare_words(normalized(sought)))
  }

  spec has_stem = any word in words_of(name) {
    not word.is_ascii() and letters_in(word) >= 4 and bare_text(part).contains(bare_text(word))
  }

  claim if publication is :anonymous { result == not (has_signature or has_stem) }

  // Nobody who asked for anonymity is published with their name or a word of it, wherever it is.
  claim every at: Int {
    if publication is :anonymous and is_signed_at(text, normalized(name), at) { not result }
  }

  claim every word in words_of(name) {
    every at: Int {
      if publication is :anonymous and is_signed_at(text, normalized(word), at) { not result }
    }
  }

  allows(publication, traces_of(name), part)
}

// The same for each of a letter's parts. It reads the name only once, since doing so for a long
// name and 1,000 parts would take much of a request's CPU time.
pub fn marks(publication: Publication, name: Str, parts: [Text]) -> List<Bool> {
  claim result.size == parts.size
  claim every at, part in parts { result[at] == is_public(publication, name, part) }

  traces = traces_of(name)
  parts.map(part => allows(publication, traces, part))
}

fn allows(publication: Publication, traces: Traces, part: Str) -> Bool {
  match publication {
    :named => true

    // People sign a form letter even so.
    :anonymous => not is_signed(normalized(part), traces)
    :confidential => false
  }
}

// What's looked for to find a name.
data Traces { signatures: List<Signature>, stems: List<Text> }

fn traces_of(name: Str) -> Traces {
  Traces { signatures: signatures_of(name), stems: stems_of(name) }
}

// A name or a word of it, in the two forms that are looked for.
data Signature { normalized: Text, letters: Text }

fn signatures_of(name: Str) -> List<Signature> {
  name_and_words(name).map(sought => {
    text = normalized(sought)
    Signature { letters: bare_words(text).join(""), normalized: text }
  })
}

// The words of a name that are found inside a longer one, whatever their accents. A shorter word
// would be in too many, as "Lê" is in "people".
fn stems_of(name: Str) -> List<Text> {
  words_of(name)
    .filter(word => not word.is_ascii() and letters_in(word) >= 4)
    .map(word => bare_text(word))
}

fn bare_text(typed: Str) -> Text { bare_words(normalized(typed)).join(" ") }

// The whole name still counts, since it may be all initials, or be signed with no gaps. It may have
// been pasted with a footnote number.
fn name_and_words(name: Str) -> List<Text> {
  [copy name, unicode.split_where(name, is_raised_digit).join("")] + words_of(name)
}

fn is_raised_digit(c: Char) -> Bool { c is '⁰' | '¹' | '²' | '³' | '⁴'..='⁹' }

// This leaves out initials. Letters are counted before normalizing, which turns "ß" into two.
fn words_of(name: Str) -> List<Text> {
  unicode
    .split_where(as_counted(name), c => kind_of(c) is :other)
    .filter(word => letters_in(word) >= 2)
    .map(word => copy word)
}

fn letters_in(word: Str) -> Int { word.char_list().count(c => unicode.is_letter(c)) }

// The first way also finds a name that has an ending, as in "Zoës". The second finds one that was
// typed differently. A stem finds a word that has both, as "Müller" does in "Mullers".
inline fn is_signed(text: Str, traces: Traces) -> Bool {
  words = bare_words(text)
  bare = words.join(" ")
  traces.signatures.any(each => mentions(text, each.normalized) or spells_out(words, each.letters))
    or traces.stems.any(stem => bare.contains(stem))
}

// Whether some words in a row have just these letters, wherever the gaps fall.
fn spells_out(words: [Text], letters: Str) -> Bool {
  claim result
    == (letters != "" and any from in 0..words.size { begins_with(words[from..], letters) })

  if letters.is_empty() { return false }
  for from in 0..words.size {
    if first_words_are(words[from..], letters) { return true }
  }

  false
}

fn first_words_are(words: [Text], letters: Str) -> Bool {
  claim result == begins_with(words, letters)

  var rest = letters
  for done, word in words {
    invariant words[..done].join("") + rest == letters
    invariant every count in 0..done { words[..count].join("") != letters }

    if rest.is_empty() { return true }
    if not rest.starts_with(word) {
      prove every count in done + 1..=words.size { words[..count].join("") != letters } by {
        prove words[..count] == words[..done] + [word] + words[done + 1..count]
      }

      return false
    }

    rest = rest[word.size..]
  }

  rest.is_empty()
}

// An ASCII name has to be whole words, so that "Al" isn't found in "also". Any other may be in a
// script that has no spaces.
fn mentions(text: Str, name: Str) -> Bool {
  claim result == has_name(text, name)
  claim every at: Int {
    if is_signed_at(text, name, at) { result }
  } by {
    signatures_are_found(text, name)
  }

  if not name.is_ascii() { return text.contains(name) }
  words = ascii_words(name)
  words.size > 1 and ascii_words(text).contains(words)
}

// Returns the words with a space on each side of each.
fn ascii_words(text: [u8]) -> List<u8> {
  claim result == ended(spaced(text))

  var words: List<u8> = [' ']
  for byte in text {
    if byte is 'a'..='z' | '0'..='9' {
      words.push(byte)
    } else if not words.ends_with(" ") {
      words.push(' ')
    }
  }

  if not words.ends_with(" ") { words.push(' ') }
  words
}

// ## Terms for the claims, which are about normalized text

// The name is at this place in the text, and doesn't run on into an ASCII letter or a digit. It's
// more than ASCII punctuation.
spec fn is_signed_at(text: [u8], name: [u8], at: Int) -> Bool {
  end = at + name.size
  0 <= at
    and end <= text.size
    and text[at..end] == name
    and (any byte in name { byte >= 128 or is_in_word(byte) })
    and (at == 0 or not is_in_word(text[at - 1]))
    and (end == text.size or not is_in_word(text[end]))
}

spec fn has_name(text: [u8], name: [u8]) -> Bool {
  if any byte in name { byte >= 128 } { return text.contains(name) }
  spaced(name) != [' '] and ended(spaced(text)).contains(ended(spaced(name)))
}

spec fn has_letters_of(words: [Text], name: [Text]) -> Bool {
  name.join("") != "" and any from in 0..words.size { begins_with(words[from..], name.join("")) }
}

spec fn begins_with(words: [Text], letters: Str) -> Bool {
  any count in 0..=words.size { words[..count].join("") == letters }
}

spec fn is_in_word(byte: u8) -> Bool { 'a' <= byte <= 'z' or '0' <= byte <= '9' }

// The text's words, with one space in front, and one in place of whatever follows each.
spec fn spaced(text: [u8]) -> [u8] {
  claim result.size > 0 and result[0] == ' '

  last = text.last() else return [' ']
  before = spaced(text[..text.size - 1])
  if is_in_word(last) { before + [last] } else { ended(before) }
}

spec fn ended(words: [u8]) -> [u8] {
  if words.last() == some(' ') { words } else { words + [' '] }
}
