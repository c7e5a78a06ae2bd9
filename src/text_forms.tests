expect normalized(" Don’t  close\r\nthe “CAFÉ”.\n\n") == `don't close the "café".`
expect normalized("\u{feff}cafe\u{301}") == normalized("café")
expect normalized("Close it.") != normalized("Close it?")
expect normalized("10² homes") != normalized("102 homes")

expect key_of("Now  here,\nat 5 o’clock.") == "now here,at 5 o'clock."
expect key_of("resume") != key_of("résumé")

expect distinct_words("No car, NO bus: 2+2 isn’t £40!")
  == ["no", "car", "bus", "2", "isn", "t", "40"]

expect distinct_words("isnʼt well-\r\nused\nhere\u{a0}now")
  == ["isn", "t", "well", "used", "here", "now"]

expect distinct_words("Café cafe\u{301} ca\u{ad}f\u{200b}é cafe") == ["café", "cafe"]
expect distinct_words("açık AÇIK İpek ipek Straße STRASSE").size == 3
expect distinct_words("* * * — 😀 ≠ \u{200b}") == []
expect distinct_words("अस्पताल दूर है।") == ["अस्पताल", "दूर", "है"]
expect distinct_words("병원이 너무\n멀다.") == ["병원이", "너무", "멀다"]
expect distinct_words("医院\r\n太远，没有 车。") == ["医院太远", "没有", "车"]
