import server/scenarios { anonymous }
import server/test_db
import ./scene { count_of, respondent, tag_everything, view, with_consultation }

with scenarios

// Each row is a piece of a paragraph, in the forms that README.md calls the same.
table Piece | forms: List<Text> {
  words     | ["late hours", "LATE\r\nHOURS", "late\u{a0} hours"]
  joined    | ["latehours", "late\u{ad}hours"]
  turkish   | ["açık iş", "AÇIK İŞ", "ac\u{327}ık I\u{307}ş"]
  hyphen    | ["well-used", "well-\nused"]
  question  | ["why?", "why\u{202f}?"]
  double    | [`"no"`, "“no”", "„no“", "„no”", "« no »", "»no«", "「no」", "\u{ff02}no\u{ff02}"]
  single    | ["'no'", "‘no’", "‚no‘", "‹no›", "ʼnoʼ"]
  chinese   | ["图书馆，开放", "图\n书馆，\r\n开放"]
  japanese  | ["コーヒー2杯", "コー\nヒー 2 杯"]
  thai      | ["ห้องสมุด", "ห้อง\nสมุด"]
  fifteen   | ["15"]
  one_five  | ["1 5", "1\n5"]
}

test "two parts are one paragraph exactly if they differ only in how they were typed" {
  with_consultation(() => {
    letter = Piece.all.flat_map(piece => piece.forms.map(form => "Say {form} again.")).join("\n\n")
    _ = respondent("ann", letter)
    expect count_of("select count(*) from paragraph") == Piece.all.size
    ids = test_db.rows("select paragraph_id from part order by position")
    pieces = Piece.all.flat_map(piece => piece.forms.map(_ => piece))
    for i, one in pieces {
      for j, other in pieces { expect (ids[i] == ids[j]) == (one == other) }
    }
  })
}

test "a tag covers a copy that has other quotation marks, or is wrapped in another place" {
  with_consultation(() => {
    (first, second) = each(
      (`Das "Lesecafé" muss bleiben.`, "Das „Lesecafé“ muss bleiben."),
      (`Gardez le "café"!`, "Gardez le «\u{a0}café\u{a0}»\u{a0}!"),
      ("It's well-used.", "It's well-\r\nused."),
      ("我们要求图书馆在晚上继续开放。", "我们要求图书馆\n在晚上继续开放。"),
      ("Kütüphane açık kalsın.", "KÜTÜPHANE AÇIK KALSIN."),
    )
    _ = respondent("ann", first)
    _ = tag_everything()
    _ = respondent("bo", second)
    expect anonymous().get(view).int_at("respondents") == 2
  })
}
