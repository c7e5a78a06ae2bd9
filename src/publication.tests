test "an anonymous sender's paragraph is kept back if it has their name" {
  for (name, part) in [
    ("Ann Smith", "Keep it open.\nYours,\n—ANN\r\nSMITH."),
    ("Ann Smith", "It's Ann Smith’s view."),
    ("Ann Smith", "我是Ann Smith。"),
    ("Ann O'Neil-Jones", "Ann O’Neil Jones"),
    ("Zoë", "ZOE\u{308}"),
    ("王伟", "我是王伟。"),
  ] {
    expect not is_public(:anonymous, name, part)
  }
}

test "a signature is kept back, though it isn't typed just as the name was" {
  (name, signature) = each(
    ("Zoë Smith-Jones", "Zoë Smith Jones"),
    ("Ayşe Işık", "AYŞE IŞIK"),
    ("Γιώργος Παπάς", "ΓΙΩΡΓΟΣ ΠΑΠΑΣ"),
    ("Jose Garcia", "José García"),
    ("山田太郎", "山田\u{3000}太郎"),
    ("王伟", "我是王\n伟。"),
    ("Ann Smith", "annsmith@example.com"),
  )
  expect not is_public(:anonymous, name, "Keep it open.\n{signature}")
}

expect is_public(:anonymous, "Al", "I also object.")
expect is_public(:anonymous, "Ann Smith", "Smith Street needs a bus.")
expect is_public(:anonymous, "-", "Keep it open - please.")
expect is_public(:anonymous, "-", "Не закрывайте её.")

// The claims begin from normalized text, so this checks that normalizing doesn't hide a name.
test "a signature is found in text as it was typed" (
  before: Text,
  rest_of_name: Text,
  after: Text,
) {
  name = each("Ann {rest_of_name}", "{rest_of_name} Ann")
  signature = each(copy name, name.upper_ascii(), name.replace(" ", "\r\n\t"))
  expect not is_public(:anonymous, name, "{before}\n{signature}{each(" ", ".", ",")}{after}")
}
