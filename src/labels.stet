// The short texts that people type to name things.
import unicode
import ./letter

// A sender's name, or a topic's.
pub type Name = Text where is_label(it, 200), "must be 1 to 200 characters, with something visible"

// A consultation's title, or a point's summary.
pub type Heading = Text
  where is_label(it, 500), "must be 1 to 500 characters, with something visible"

fn is_label(text: Str, max_characters: Size) -> Bool {
  text.char_count() <= max_characters and has_something_visible(text)
}

// Whether it has more than spaces, invisible characters and control characters.
fn has_something_visible(text: Str) -> Bool {
  unicode.split_where(text, c => c.is_unsafe_to_print()).any(piece => not letter.is_blank(piece))
}
