import server/scenarios { anonymous }
import ./samples { evenings, letter_of, wide_line }
import ./scene { grouped, own_response, respondent, tag_everything, view, with_consultation }
import ./text_forms { normalized }

expect cut("One.") == ["One."]
expect cut("One,\nwrapped.\n\nTwo.\n") == ["One,\nwrapped.\n\n", "Two.\n"]
expect cut("\n\n One.\r\n \t\r\n\r\n  Two.\n\n") == ["\n\n One.\r\n \t\r\n\r\n", "  Two.\n\n"]
expect cut("Één.\n\u{a0}\n二。") == ["Één.\n\u{a0}\n", "二。"]

expect quoted("\u{feff}\n  Keep it\r\nopen ❤\u{fe0f}\n\u{200b}\n") == "Keep it\r\nopen ❤\u{fe0f}"

test "a line of over 100 letters wasn't wrapped" {
  letter = each("x", "é", "e\u{301}")
  expect cut("{letter.repeat(100)}.\nNo.").size == 1
  expect cut("{letter.repeat(101)}.\nNo.").size == 2
}

type Line = words | indented | empty | spaces

table Line.text(self) -> Str {
  :words    => "Some words.\n"
  :indented => "  é\r\n"
  :empty    => "\n"
  :spaces   => " \t\r\n"
}

test "each run of short lines with words is one part" (lines: List<Line>) {
  var runs = 0, was_in_run = false
  for line in lines {
    is_in_run = line is :words | :indented
    if is_in_run and not was_in_run { runs += 1 }
    was_in_run = is_in_run
  }

  parts = cut(lines.map(line => line.text()).join(""))
  expect parts.size == max(runs, 1)
  expect runs == 0 or parts.all(part => not is_blank(part))
}

const invisible: List<Char> = [
  '\u{ad}', '\u{200b}', '\u{200c}', '\u{200f}', '\u{2060}', '\u{3164}', '\u{fe0f}', '\u{feff}',
]

type Pick = Int where 0 <= it < 1_000

test "invisible characters don't change a letter's paragraphs, wherever they are" (
  lines: List<Line>,
  added: List<(Pick, Pick)>,
) {
  letter = lines.map(line => line.text()).join("")
  var chars = letter.char_list()
  for (at, which) in added {
    chars.insert(at % (chars.size + 1), invisible[which % invisible.size])
  }

  pasted = chars.map(c => "{c}").join("")
  expect cut(pasted).map(part => normalized(part)) == cut(letter).map(part => normalized(part))
  expect is_blank(pasted) == is_blank(letter)
}

// Each of these is one letter or digit.
const counted: List<Text> = [
  "x",
  "7",
  "é",
  "e\u{301}",
  "q\u{323}\u{307}",
  "ß",
  "İ",
  "я",
  "مُ",
  "٣",
  "की",
  "王",
  "ー",
  "김",
  "\u{1100}\u{1175}\u{11b7}",
  "𐐀",
]

const uncounted: List<Text> = [
  "",
  " ",
  "\t",
  "\u{3000}",
  "\r",
  "\u{2028}",
  ", ",
  "—",
  "。",
  "’",
  "ʼ",
  "£",
  "😀",
  "\u{301}",
  "\u{ad}",
  "\u{200b}",
  "\u{3164}",
]

table Width | letters: Size {
  short     | 1
  wrapped   | 60
  widest    | 100
  too_wide  | 101
}

data Written { width: Width, first_letter: Pick, first_gap: Pick }

fn Written.text(self) -> Text {
  List
    .filled_by(@width.letters, at => {
      counted[(@first_letter + at) % counted.size] + uncounted[(@first_gap + at) % uncounted.size]
    })
    .join("")
}

data Run { first: Written, rest: List<Written> } where rest.size <= 4

test "a run is cut at every line if any of them is too wide, and otherwise at none" (
  runs: List<Run>,
) {
  (ending, blank_lines) = each(("\n", "\n"), ("\r\n", " \u{200b}\r\n\r\n"))
  var parts = List<Text>()
  for run in runs {
    written = [run.first] + run.rest
    lines = written.map(line => line.text() + ending)
    if written.any(line => line.width is :too_wide) {
      parts.append(lines)
    } else {
      parts.push(lines.join(""))
    }

    parts[parts.size - 1].add(blank_lines)
  }

  parts.push("Yours,{ending}Cy")
  expect cut(parts.join("")) == parts
}

// ## On the server

test "a line that has only an invisible character separates paragraphs" with scenarios {
  with_consultation(() => {
    _ = respondent("ann", letter_of("a b"))
    _ = respondent("bo", letter_of("a b").replace("\n\n", "\n\u{200b}\n"))
    expect grouped() == "1 2"
  })
}

test "a form letter that has lost its blank lines is grouped and counted with its campaign"
    with scenarios {
  with_consultation(() => {
    for name in ["ann", "bo"] { _ = respondent(name, "{wide_line}\n\n{evenings}") }
    al = tag_everything()
    text = "Dear Minister,\n{wide_line}\n{evenings}\n\nYours,\nCy"
    cy = respondent("cy", text)
    expect grouped() == "1 2 3"

    topic = anonymous().get(view)
    expect topic.int_at("respondents") == 3 and topic.int_at("arguments.items.size") == 2
    for i in 0..2 { expect topic.int_at("arguments.items.{i}.supporters") == 3 }

    response = al.get("/consultations/1/responses/3")
    expect response.json_at("shared") == "[1,2]" and response.int_at("additions.size") == 2
    expect response.text_at("additions.1.text") == "Yours,\nCy"
    expect cy.get(own_response).text_at("text") == text
  })
}
