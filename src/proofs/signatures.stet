// Why comparing words finds every signature.
part of signatures

pub proof fn name_and_words_are_found(name: Str, part: Str) {
  spec text = normalized(part)
  claim every at: Int {
    if is_signed_at(text, normalized(name), at) { is_found_by_spelling(name, part) }
  }

  claim every word in words_of(name) {
    every at: Int {
      if is_signed_at(text, normalized(word), at) { is_found_by_spelling(name, part) }
    }
  } by {
    signatures_are_found(text, normalized(word))
  }
}

proof fn signatures_are_found(text: [u8], name: [u8]) {
  claim every at: Int {
    if is_signed_at(text, name, at) { has_name(text, name) }
  }

  prove every at: Int {
    if is_signed_at(text, name, at) { has_name(text, name) }
  } by {
    if is_signed_at(text, name, at) { found_at(text, name, at) }
  }
}

proof fn found_at(text: [u8], name: [u8], at: Int) {
  require is_signed_at(text, name, at)
  claim has_name(text, name)

  end = at + name.size
  if every byte in name { byte < 128 } {
    word_is_kept(name)
    spaced_after_gap(text[..at], name)
    words_stay(text, end)

    // The name's words begin at the space that ends what's in front of it.
    front = spaced(text[..at])
    prove appears_at(ended(spaced(text)), ended(spaced(name)), front.size - 1)
  }
}

proof fn word_is_kept(text: [u8]) {
  claim if any byte in text { is_in_word(byte) } { spaced(text).size > 1 }

  if text.size > 0 { word_is_kept(text[..text.size - 1]) }
}

// What follows a gap is spaced as if it stood alone.
proof fn spaced_after_gap(front: [u8], rest: [u8]) {
  require front.size == 0 or not is_in_word(front[front.size - 1])
  claim spaced(front + rest) == spaced(front)[..spaced(front).size - 1] + spaced(rest)

  if rest.size > 0 { spaced_after_gap(front, rest[..rest.size - 1]) }
}

// The words before a gap stay as they are, whatever follows it.
proof fn words_stay(text: [u8], end: Int) {
  require 0 <= end <= text.size, end == text.size or not is_in_word(text[end])
  claim ended(spaced(text[..end])).is_prefix_of(ended(spaced(text)))
  claim if end < text.size { ended(spaced(text[..end])).is_prefix_of(spaced(text)) }

  if end + 1 < text.size { words_stay(text[..text.size - 1], end) }
}
