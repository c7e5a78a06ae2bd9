// Finding a sender's name in a part of their letter. There are three searches, and each finds
// something that the others miss:
//
// - By spelling, for the name just as it was given, even with an ending: "Zoë" in "Zoës".
// - By letters, for whole words that were typed in another way: "Jose Garcia" in "JOSÉ-GARCÍA".
// - By stem, for a long word that has both an ending and other accents: "Müller" in "Mullers".
part proofs/signatures

import unicode
import ./text_forms { as_counted, bare_words, kind_of, normalized }

// What the searches look for, to find one name.
pub type Sought { pieces: List<Piece>, stems: List<Text> }

// The whole name or one of its words, for the search by spelling and the search by letters.
data Piece { spelling: Text, letters: Text }

pub fn Sought.of(name: Str) -> Sought {
  claim every part: Str {
    result.pieces.any(piece => has_name(normalized(part), piece.spelling))
      == is_found_by_spelling(name, part)
  }

  claim every part: Str {
    result.pieces.any(piece => has_letters(bare_words(normalized(part)), piece.letters))
      == is_found_by_letters(name, part)
  }

  claim every part: Str {
    result.stems.any(stem => bare_text(part).contains(stem)) == is_found_by_stem(name, part)
  }

  pieces = name_and_words(name).map(sought => {
    spelling = normalized(sought)
    Piece { letters: bare_words(spelling).join(""), spelling }
  })

  Sought {
    pieces,
    stems: words_of(name).filter(word => is_stem(word)).map(word => bare_text(word)),
  }
}

pub inline fn Sought.is_in(self, part: Str) -> Bool {
  text = normalized(part)
  words = bare_words(text)
  bare = words.join(" ")
  @pieces.any(piece => has_spelling(text, piece.spelling) or has_letters(words, piece.letters))
    or @stems.any(stem => bare.contains(stem))
}

// ## Reading a name

// The whole name counts as well as its words, since it may be all initials, or be signed with no
// gaps. It may also have been pasted with a footnote number, which its signature won't have.
fn name_and_words(name: Str) -> List<Text> {
  [copy name, unicode.split_where(name, is_raised_digit).join("")] + words_of(name)
}

fn is_raised_digit(c: Char) -> Bool { c is '⁰' | '¹' | '²' | '³' | '⁴'..='⁹' }

// This leaves out initials. Letters are counted before normalizing, which turns "ß" into two.
pub fn words_of(name: Str) -> List<Text> {
  unicode
    .split_where(as_counted(name), c => kind_of(c) is :other)
    .filter(word => letters_in(word) >= 2)
    .map(word => copy word)
}

fn letters_in(word: Str) -> Int { word.char_list().count(c => unicode.is_letter(c)) }

// ## By spelling, in normalized text

// An ASCII name has to be whole words, so that "Al" isn't found in "also". Any other may be in a
// script that has no spaces.
fn has_spelling(text: Str, name: Str) -> Bool {
  claim result == has_name(text, name)
  claim every at: Int {
    if is_signed_at(text, name, at) { result }
  } by {
    signatures_are_found(text, name)
  }

  if not name.is_ascii() { return text.contains(name) }
  words = ascii_words(name)
  words.size > 1 and ascii_words(text).contains(words)
}

// Returns the words with a space on each side of each.
fn ascii_words(text: [u8]) -> List<u8> {
  claim result == ended(spaced(text))

  var words: List<u8> = [' ']
  for byte in text {
    if byte is 'a'..='z' | '0'..='9' {
      words.push(byte)
    } else if not words.ends_with(" ") {
      words.push(' ')
    }
  }

  if not words.ends_with(" ") { words.push(' ') }
  words
}

// ## By letters, in bare words

// Whether some words in a row have just these letters, wherever the gaps fall.
fn has_letters(words: [Text], letters: Str) -> Bool {
  claim result
    == (letters != "" and any from in 0..words.size { begins_with(words[from..], letters) })

  if letters.is_empty() { return false }
  for from in 0..words.size {
    if first_words_are(words[from..], letters) { return true }
  }

  false
}

fn first_words_are(words: [Text], letters: Str) -> Bool {
  claim result == begins_with(words, letters)

  var rest = letters
  for done, word in words {
    invariant words[..done].join("") + rest == letters
    invariant every count in 0..done { words[..count].join("") != letters }

    if rest.is_empty() { return true }
    if not rest.starts_with(word) {
      prove every count in done + 1..=words.size { words[..count].join("") != letters } by {
        prove words[..count] == words[..done] + [word] + words[done + 1..count]
      }

      return false
    }

    rest = rest[word.size..]
  }

  rest.is_empty()
}

// ## By stem, in bare text

// A shorter word would be inside too many others, as "Lê" is in "people".
fn is_stem(word: Str) -> Bool { not word.is_ascii() and letters_in(word) >= 4 }

fn bare_text(typed: Str) -> Text { bare_words(normalized(typed)).join(" ") }

// ## Terms for the claims

// What `Sought.is_in` has to find, and nothing else.
pub spec fn is_signed(name: Str, part: Str) -> Bool {
  is_found_by_spelling(name, part)
    or is_found_by_letters(name, part)
    or is_found_by_stem(name, part)
}

spec fn is_found_by_spelling(name: Str, part: Str) -> Bool {
  any sought in name_and_words(name) { has_name(normalized(part), normalized(sought)) }
}

spec fn is_found_by_letters(name: Str, part: Str) -> Bool {
  any sought in name_and_words(name) {
    has_letters_of(bare_words(normalized(part)), bare_words(normalized(sought)))
  }
}

spec fn is_found_by_stem(name: Str, part: Str) -> Bool {
  any word in words_of(name) {
    not word.is_ascii() and letters_in(word) >= 4 and bare_text(part).contains(bare_text(word))
  }
}

// The name is at this place in the text, and doesn't run on into an ASCII letter or a digit. It's
// more than ASCII punctuation. Both are normalized.
pub spec fn is_signed_at(text: [u8], name: [u8], at: Int) -> Bool {
  end = at + name.size
  0 <= at
    and end <= text.size
    and text[at..end] == name
    and (any byte in name { byte >= 128 or is_in_word(byte) })
    and (at == 0 or not is_in_word(text[at - 1]))
    and (end == text.size or not is_in_word(text[end]))
}

spec fn has_name(text: [u8], name: [u8]) -> Bool {
  if any byte in name { byte >= 128 } { return text.contains(name) }
  spaced(name) != [' '] and ended(spaced(text)).contains(ended(spaced(name)))
}

spec fn has_letters_of(words: [Text], name: [Text]) -> Bool {
  name.join("") != "" and any from in 0..words.size { begins_with(words[from..], name.join("")) }
}

spec fn begins_with(words: [Text], letters: Str) -> Bool {
  any count in 0..=words.size { words[..count].join("") == letters }
}

spec fn is_in_word(byte: u8) -> Bool { 'a' <= byte <= 'z' or '0' <= byte <= '9' }

// The text's words, with one space in front, and one in place of whatever follows each.
spec fn spaced(text: [u8]) -> [u8] {
  claim result.size > 0 and result[0] == ' '

  last = text.last() else return [' ']
  before = spaced(text[..text.size - 1])
  if is_in_word(last) { before + [last] } else { ended(before) }
}

spec fn ended(words: [u8]) -> [u8] {
  if words.last() == some(' ') { words } else { words + [' '] }
}
