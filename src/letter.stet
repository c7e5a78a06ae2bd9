// Cutting a letter into paragraphs, and telling when two people sent the same one.
import unicode

// Cuts a letter before each paragraph but the first. Blank lines separate paragraphs, and stay in
// the part before them, so that nothing of the letter is lost.
pub fn cut(letter: Str) -> List<Text> {
  claim rebuild(result) == letter

  var parts = List<Text>(), part = "", rest = letter
  var has_words = false, is_finished = false
  while not rest.is_empty() {
    invariant parts.join("") + part + rest == letter

    end = if rest.find('\n') is some(at) { at + 1 } else { rest.size }
    line = rest[..end]
    rest = rest[end..]
    if is_blank(line) {
      is_finished = has_words
    } else {
      if is_finished { parts.push(replace(edit part, "")) }
      has_words = true
      is_finished = false
    }

    part.add(line)
  }

  parts.push(part)
  parts
}

pub fn rebuild(parts: [Text]) -> Text { parts.join("") }

pub fn is_blank(text: Str) -> Bool { unicode.trim(text).is_empty() }

// Two parts are the same paragraph if this is equal. It leaves out what mail programs and word
// processors change as a text is pasted: wrapping, spacing, case, the style of quotation marks and
// invisible characters.
pub fn normalized(part: Str) -> Text {
  var plain = ""
  for c in part.chars {
    match c {
      '‘' | '’' => plain.push('\'')
      '“' | '”' => plain.push('"')
      else => if not unicode.is_default_ignorable(c) { plain.push_char(c) }
    }
  }

  unicode.name_key(unicode.words(plain).join(" "))
}
