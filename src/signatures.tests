import ./publication { is_public }

test "an anonymous sender's paragraph is kept back if it has their name" {
  for (name, part) in [
    ("Ann Smith", "Keep it open.\nYours,\n—ANN\r\nSMITH."),
    ("Ann Smith", "It's Ann Smith’s view."),
    ("Ann Smith", "我是Ann Smith。"),
    ("Ann O'Neil-Jones", "Ann O’Neil Jones"),
    ("Zoë", "ZOE\u{308}"),
    ("王伟", "我是王伟。"),
  ] {
    expect not is_public(:anonymous, name, part)
  }
}

test "a signature is kept back, though it isn't typed just as the name was" {
  (name, signature) = each(
    ("Zoë Smith-Jones", "Zoë Smith Jones"),
    ("Ayşe Işık", "AYŞE IŞIK"),
    ("Γιώργος Παπάς", "ΓΙΩΡΓΟΣ ΠΑΠΑΣ"),
    ("Jose Garcia", "José García"),
    ("山田太郎", "山田\u{3000}太郎"),
    ("王伟", "我是王\n伟。"),
    ("Ann Smith", "annsmith@example.com"),
  )
  expect not is_public(:anonymous, name, "Keep it open.\n{signature}")
}

expect is_public(:anonymous, "Al", "I also object.")
expect not is_public(:anonymous, "Ann Smith", "Smith Street needs a bus.")
expect is_public(:anonymous, "Ann Smith", "Joann Smithson wrote about it.")
expect is_public(:anonymous, "राम", "पानी गरम है")
expect not is_public(:anonymous, "Hans Müller", "Das ist Hans Müllers Meinung.")
expect is_public(:anonymous, "-", "Keep it open - please.")
expect is_public(:anonymous, "-", "Не закрывайте её.")

test "a word of a name is looked for as the whole name is" {
  expect not is_public(:anonymous, "Hans Müller", "Das ist Müllers Meinung.")
  expect not is_public(:anonymous, "Ece Yıldız", "Yıldızlar böyle düşünüyor.")
  expect not is_public(:anonymous, "Jose Garcia", "Saludos, JOSÉ")
  expect not is_public(:anonymous, "Asa Lee", "I write as a reader.")
  expect not is_public(:anonymous, "山田 太郎", "山田です。")
  expect is_public(:anonymous, "山田太郎", "山田です。")
}

test "only letters make a word of a name long enough, and a whole name needn't be" {
  expect is_public(:anonymous, "Resident 42 B2", "Take the 42 or the B2.")
  expect not is_public(:anonymous, "Ann42 Smith", "From ann42")
  expect not is_public(:anonymous, "J. K.", "Yours, JK")
  expect not is_public(:anonymous, "M", "Keep ward M open.")
}

// The claims begin from normalized text, so this checks that normalizing doesn't hide a name.
test "a signature is found in text as it was typed" (
  before: Text,
  rest_of_name: Text,
  after: Text,
) {
  name = each("Ann {rest_of_name}", "{rest_of_name} Ann")
  signature = each(copy name, name.upper_ascii(), name.replace(" ", "\r\n\t"))
  expect not is_public(:anonymous, name, "{before}\n{signature}{each(" ", ".", ",")}{after}")
}

// Each row is one letter, in the ways that a name's owner might type it.
table Letter | forms: List<Text> {
  e          | ["e", "E", "é", "É", "e\u{301}", "ễ", "ｅ"]
  i          | ["i", "I", "ı", "İ", "í"]
  o          | ["o", "ø", "Ø", "ö"]
  sharp_s    | ["ß", "ss", "SS"]
  omega      | ["ω", "ώ", "Ω"]
  sigma      | ["σ", "ς", "Σ"]
  yo         | ["ё", "е", "Ё"]
  meem       | ["م", "مُ"]
  wang       | ["王"]
  kim        | ["김", "\u{1100}\u{1175}\u{11b7}"]
  ka         | ["カ", "ｶ"]
  ko_kai     | ["ก"]
}

const gaps: List<Text> = [
  "",
  " ",
  "\u{3000}",
  "\r\n",
  "\n> ",
  "-",
  "‑",
  "-\n",
  ". ",
  "'",
  "ʼ",
  "・",
  "\u{200b}",
]

type Pick = Int where 0 <= it < 100
data Typing { form: Pick, gap: Pick }

fn Typing.of(self, letter: Letter) -> Text {
  letter.forms[@form % letter.forms.size] + gaps[@gap % gaps.size]
}

// A letter of a name, as it was given and as it was signed.
data Typed { letter: Letter, given: Typing, signed: Typing }

test "a signature is kept back if it has the name's letters" (first: Typed, rest: List<Typed>) {
  letters = [first] + rest
  name = letters.map(typed => typed.given.of(typed.letter)).join("")
  signature = letters.map(typed => typed.signed.of(typed.letter)).join("")
  (before, after) = each(("", ""), ("Yours,\n", " (a reader)"), ("我是", "。"), ("私は", "です"))
  expect not is_public(:anonymous, name, "{before}{signature}{after}")
}

// A word of a name. If it has just its first letter, it's an initial.
data Word { first: Typed, rest: List<Typed>, separator: Pick } where rest.size <= 3

const separators: List<Text> = [" ", "\u{a0}", "\u{3000}", ", ", ".", "-", "‑", "'", "’", "ʼ", "・"]

// None of these is a letter, or ends a word.
const padding: List<Text> = ["", "\u{ad}", "\u{200d}", "\u{3164}"]

// The letter with no gap after it.
fn Typing.in_word(self, letter: Letter) -> Text {
  forms = letter.forms.filter(form => form.lower_ascii() != "ss")  // That's two letters.
  forms[@form % forms.size] + padding[@gap % padding.size]
}

fn Word.given(self) -> Text {
  letters = ([@first] + @rest).map(typed => typed.given.in_word(typed.letter))
  letters.join("") + separators[@separator % separators.size]
}

fn Word.signed(self) -> Text {
  ([@first] + @rest).map(typed => typed.signed.of(typed.letter)).join("")
}

test "any one word of a name keeps a paragraph back, and an initial doesn't" (words: List<Word>) {
  name = words.map(word => word.given()).join("") + "Jr"
  (before, after) = each(("", ""), ("Thank u,\n", " (a fan)"), ("我是", "。"))
  for word in words {
    part = "{before}{word.signed()}{after}"
    expect is_public(:anonymous, name, part) == word.rest.is_empty()
  }
}

type LongWord = List<Typed> where 4 <= it.size <= 8

test "a long word of a name is found inside a longer one, unless it's all ASCII" (word: LongWord) {
  given = word.map(typed => typed.given.in_word(typed.letter)).join("")
  signed = word.map(typed => typed.signed.in_word(typed.letter)).join("")
  is_ascii = given.chars.all(c => Int(c) < 128 or padding.has("{c}"))
  (prefix, ending) = each(("", "a"), ("Mc", ""), ("z", "ův"))
  expect is_public(:anonymous, "Jan {given}", "From {prefix}{signed}{ending}.") == is_ascii
}

test "a word's letters are counted, and judged to be ASCII, as they were given" {
  expect not is_public(:anonymous, "Eva Weiß", "Weissens Hof")
  expect is_public(:anonymous, "Eva Süß", "I live in Sussex.")
  expect is_public(:anonymous, "Zoe\u{308}", "The Zoetrope is closing.")
  expect not is_public(:anonymous, "Zoë", "Zoës Meinung")
  expect is_public(:anonymous, "Zoë Smi\u{ad}th", "From the Smiths")
}

// Its letters are there, but not inside any one word.
expect is_public(:anonymous, "René", "More buses are needed.")

const footnotes: List<Text> = ["¹", "²", "³", "⁴", "⁵⁶", "⁷,⁸", "⁹⁰", "⁽¹⁾", "\u{200b}¹"]

test "a footnote number hides no name" (first: Typed, rest: List<Typed>) {
  letters = [first] + rest
  name = letters.map(typed => typed.given.of(typed.letter)).join("")
  signature = letters.map(typed => typed.signed.in_word(typed.letter)).join("")
  note = each(footnotes)
  expect not is_public(:anonymous, name, "From {signature}{note}, Leeds")
  expect not is_public(:anonymous, name, "{note}{signature}{note}Leeds")
  expect not is_public(:anonymous, name + note, "From {signature}, Leeds")
}

test "no symbol hides the name that it's joined to" {
  for code in 0..0x20000 {
    c = Char.of(u32(code)) else continue
    if unicode.is_punctuation_or_symbol(c) or unicode.category(c).label is "No" | "Nl" {
      expect not is_public(:anonymous, "Jose Garcia", "From {c}García{c}")
    }
  }
}

// Symbols can also spell a name.
expect not is_public(:anonymous, "Ann42", "From Ann⁴²")
expect not is_public(:anonymous, "Ann", "From Ⓐⓝⓝ")
