// Cutting a letter into paragraphs, and showing one of them by itself.
import unicode
import ./text_forms { as_counted }

// A line that has more letters and digits than this wasn't wrapped.
const max_wrapped_letters = 100

// Cuts a letter before each paragraph but the first. A run of lines that aren't blank is one
// paragraph, unless it has a line that wasn't wrapped, and then each of its lines is one. Blank
// lines stay in the part before them, so that nothing of the letter is lost.
pub fn cut(letter: Str) -> List<Text> {
  claim rebuild(result) == letter

  // It's cut at each break, and nowhere else.
  spec all_lines = lines_of(letter)
  claim result.size == 1 + breaks_in(all_lines, all_lines.size)
  claim every at in 0..all_lines.size {
    if is_break(all_lines, at) {
      result[..breaks_in(all_lines, at) + 1].join("") == all_lines[..at].join("")
    }
  }

  lines = lines_of(letter)
  var parts = List<Text>(), part = ""
  var has_words = false, is_finished = false, is_unwrapped = false
  for done, line in lines {
    invariant parts.join("") + part == lines[..done].join("")
    invariant has_words == any earlier in 0..done { not is_blank(lines[earlier]) }
    invariant is_finished == (has_words and is_blank(lines[done - 1]))
    invariant is_unwrapped == is_in_unwrapped_run(lines, done - 1)
    invariant parts.size == breaks_in(lines, done)
    invariant every at in 0..done {
      if is_break(lines, at) {
        breaks_in(lines, at) < parts.size
          and parts[..breaks_in(lines, at) + 1].join("") == lines[..at].join("")
      }
    }

    if is_blank(line) {
      is_finished = has_words
      is_unwrapped = false
    } else {
      if is_finished or is_unwrapped { parts.push(replace(edit part, "")) }
      if is_finished or not has_words { is_unwrapped = run_has_wide_line(lines, done) }
      has_words = true
      is_finished = false
    }

    part.add(line)
  }

  parts.push(part)
  parts
}

// Looks through the run that begins with line `first`.
fn run_has_wide_line(lines: [Str], first: Size) -> Bool {
  claim if first == 0 or (first <= lines.size and is_blank(lines[first - 1])) {
    result == is_in_unwrapped_run(lines, first)
  }

  for at in first..lines.size {
    if is_blank(lines[at]) { return false }
    if is_wide(lines[at]) { return true }
  }

  false
}

fn is_wide(line: Str) -> Bool {
  letters = as_counted(line).char_list().count(c => unicode.is_letter(c) or unicode.is_digit(c))
  letters > max_wrapped_letters
}

// Whether there's a wide line, with no blank one from there to here.
spec fn is_in_unwrapped_run(lines: [Str], at: Int) -> Bool {
  0 <= at < lines.size and any wide in 0..lines.size {
    is_wide(lines[wide])
      and every between in min(at, wide)..=max(at, wide) { not is_blank(lines[between]) }
  }
}

// Whether a paragraph, other than the first, begins with this line.
spec fn is_break(lines: [Str], at: Int) -> Bool {
  0 < at < lines.size
    and (is_blank(lines[at - 1]) or is_in_unwrapped_run(lines, at - 1))
    and not is_blank(lines[at])
    and any earlier in 0..at { not is_blank(lines[earlier]) }
}

spec fn breaks_in(lines: [Str], count: Int) -> Int {
  range_list(0, count).count(at => is_break(lines, at))
}

// Each line keeps its ending.
fn lines_of(text: Str) -> List<Str> {
  claim result.join("") == text
  claim every at, line in result {
    line.size > 0
      and not line.bytes[..line.size - 1].has('\n')
      and (line[line.size - 1] == '\n' or at == result.size - 1)
  }

  var lines = List<Str>(), rest = text
  while not rest.is_empty() {
    invariant every at, line in lines {
      line.size > 0
        and not line.bytes[..line.size - 1].has('\n')
        and (line[line.size - 1] == '\n' or (at == lines.size - 1 and rest.is_empty()))
    }

    end = if rest.find('\n') is some(at) { at + 1 } else { rest.size }
    lines.push(rest[..end])
    rest = rest[end..]
  }

  lines
}

pub fn rebuild(parts: [Text]) -> Text { parts.join("") }

pub fn is_blank(text: Str) -> Bool {
  claim result == every c in text.chars { c.is_space() or unicode.is_default_ignorable(c) }

  text.chars.all(c => c.is_space() or unicode.is_default_ignorable(c))
}

// A part as it's shown on its own, without the blank lines around it. One sender's copy stands for
// everyone's, so it loses any controls that would put its characters in another order on a screen.
pub fn quoted(part: Str) -> Text {
  lines = lines_of(part).filter(line => not is_blank(line)).join("")
  copy unicode.trim(unicode.split_where(lines, is_direction_control).join(""))
}

fn is_direction_control(c: Char) -> Bool {
  c is '\u{61c}' | '\u{200e}' | '\u{200f}' | '\u{202a}'..='\u{202e}' | '\u{2066}'..='\u{2069}'
}
