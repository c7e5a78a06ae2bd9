// The ways of evening out a text, so that it can be counted or compared however it was typed.
//
//     as typed
//       as_counted            keeps case, spacing and accents, for counting letters
//       normalized            sets aside case and extra spaces, for comparing names
//         key_of              also quotation marks and most spaces, for comparing paragraphs
//           distinct_words    also punctuation and order, for finding rewordings
//         bare_words          also accents and punctuation, for finding a signature
//
// Each is made from the one that it's under. None has invisible characters, or depends on whether
// an accent was typed apart from its letter. Stored data depends on them, so see AGENTS.md before
// you change one.
import text_search
import unicode

// The text as a reader would count its letters. It has nothing invisible, no apostrophe that
// Unicode calls a letter, and one character for a letter that was typed in pieces.
pub fn as_counted(text: Str) -> Text {
  visible = unicode.split_where(text, unicode.is_default_ignorable).join("")
  unicode.nfc(visible.replace("ʼ", "'"))
}

// The text in lower case, with single spaces, no curly quotation marks and nothing invisible.
pub fn normalized(text: Str) -> Text {
  var plain = ""
  for c in text.chars {
    match c {
      '‘' | '’' => plain.push('\'')
      '“' | '”' => plain.push('"')
      else => if not unicode.is_default_ignorable(c) { plain.push_char(c) }
    }
  }

  unicode.name_key(unicode.words(plain).join(" "))
}

// Two parts are the same paragraph if this is equal. It leaves out what mail programs and word
// processors change as a text is pasted: wrapping, spacing, case, the style of quotation marks and
// invisible characters. A space only counts where two words would run together without it.
pub fn key_of(part: Str) -> Text {
  var key = "", ends_in_word = false
  for word in normalized(part).words() {
    var is_after_word = ends_in_word
    for typed in word.chars {
      c = plain_form(typed)
      if c == '\u{307}' and key.ends_with("i") { continue }  // This dot is left from a Turkish İ.
      ends_in_word = kind_of(c) is :spaced
      if is_after_word and ends_in_word { key.push(' ') }
      is_after_word = false
      key.push_char(c)
    }
  }

  key
}

fn plain_form(c: Char) -> Char {
  match c {
    '‚' | '‛' | '‹' | '›' | 'ʼ' | '\u{ff07}' => '\''
    '„' | '\u{201f}' | '«' | '»' | '「' | '」' | '『' | '』' | '\u{301d}' | '\u{301e}' | '\u{301f}'
      | '\u{ff02}' => '"'
    'ı' => 'i'  // In Turkish, its capital is I.
    else => c
  }
}

// A part's distinct words, as its key spells them. Spaces, punctuation and symbols separate them.
pub fn distinct_words(part: Str) -> List<Text> {
  // A key drops the gaps in some scripts, so a comma stands for each that separates words. Of those
  // scripts, only Korean is wrapped at its spaces.
  is_korean = part.chars.any(c => unicode.script(c) is :hangul)
  lines = part.lines().map(line => unicode.words(line).join(","))
  key = key_of(lines.join(if is_korean { "," } else { "\n" }))
  words = unicode.split_where(key, c => kind_of(c) is :other).filter(word => word != "")
  Set.of(words.map(word => copy word)).keys()
}

// The words of a normalized text, without accents or punctuation. Where a script has no spaces, a
// name can begin anywhere, so each of its characters is a word.
pub fn bare_words(normalized_text: Str) -> List<Text> {
  var apart = ""
  for c in text_search.fold(unicode.nfkc(with_symbols_apart(normalized_text))).chars {
    match kind_of(c) {
      :spaced => apart.push_char(c)
      :unspaced => apart.add(" {c} ")
      :other => apart.push(' ')
    }
  }

  apart.words().map(word => copy word)
}

// NFKC spells out symbols such as "¹" and "™", which mustn't then become part of the word beside
// them. Nor must any mark that's on one.
fn with_symbols_apart(text: Str) -> Text {
  var apart = ""
  for grapheme in unicode.graphemes(text) {
    is_symbol = not grapheme.is_ascii() and grapheme.chars.any(c => kind_of(c) is :other)
    if is_symbol { apart.add(" {grapheme} ") } else { apart.add(grapheme) }
  }

  apart
}

// Whether a character is part of a word, and if so, whether its script puts spaces between words.
pub type Kind = spaced | unspaced | other

pub fn kind_of(c: Char) -> Kind {
  is_in_word =
    unicode.is_letter(c) or unicode.is_digit(c) or unicode.category(c).label.starts_with("M")
  if not is_in_word { return :other }
  if c == 'ー' { return :unspaced }  // Both kana have this, so Unicode gives it no script.
  match unicode.script(c) {
    :han | :hiragana | :katakana | :bopomofo | :hangul => :unspaced
    :thai | :lao | :khmer | :myanmar | :tibetan => :unspaced
    else => :spaced
  }
}
