import json
import tasks
import server/scenarios { TestClient, anonymous }
import ./samples { evenings, form, journey, letter_of, no_car, snow, unit_38, ward_40 }
import ./scene {
  add_point, add_staff, add_topic, all_rows, count_of, is_stored, listed, logged_in, make_topic,
  new_point, other_response, own_response, respondent, signed_up, submission, tag_path, view,
  with_consultation, with_topic, with_two_consultations,
}

with scenarios

fn send_gather(analyst: TestClient, point: Int, paragraphs: [Int], topic: Str = view) -> Int {
  body = json.object().put("paragraphs", paragraphs).finish()
  analyst.post("{topic}/points/{point}/paragraphs", body).status()
}

fn send_reword(analyst: TestClient, point: Int, summary: Str, topic: Str = view) -> Int {
  analyst.put("{topic}/points/{point}", json.object().put("summary", summary).finish()).status()
}

data Names is json.Json { items: List<Text> }
data Example is json.Json { paragraph: Int, text: Text, name: Text? }

data Shown is json.Json {
  point: Int?,
  example: Example?,
  paragraph: Int?,
  supporters: Int,
  named: Names,
}

// A topic's view in short, as in "3 | point 1: 2 Ann Bo | paragraph 4: 1". The first number is its
// respondents.
fn outline(reader: TestClient, path: Str = view) -> Text {
  topic = reader.get(path)
  var text = "{topic.int_at("respondents")}"
  for argument in json.decode<List<Shown>>(topic.json_at("arguments.items")) {
    if argument.point is some(id) { text.add(" | point {id}") }
    if argument.paragraph is some(id) { text.add(" | paragraph {id}") }
    text.add(": {argument.supporters}")
    for name in argument.named.items { text.add(" {name}") }
  }

  text
}

test "a point needs an analyst, words of their own and paragraphs of its consultation" {
  with_two_consultations(() => {
    al = add_staff("al", "analyst")
    make_topic(al, [])
    _ = respondent("Ann", unit_38, "confidential")
    bo = respondent("Bo", no_car)
    expect bo.put(other_response, submission("Bo", journey)).status() == 201

    expect add_point(al, unit_38.upper_ascii(), [2]).status() == 409
    expect add_point(al, "\u{200b}", [2]).status() == 400
    expect add_point(al, journey, []).status() == 400
    expect add_point(al, journey, [2, 3]).status() == 404
    expect add_point(al, journey, [2], topic: 2).status() == 404
    expect al.post("/consultations/2/topics/1/points", new_point("Far.", [3])).status() == 404
    expect add_point(bo, journey, [2]).status() == 403
    expect listed(al, "untagged=true") == [2, 1]

    made = add_point(al, journey, [2, 2])
    expect made.status() == 201 and made.body == `{"id":1,"summary":"The journey is too long."}`
    expect listed(al, "point=1") == [2] and outline(anonymous()) == "1 | point 1: 1 Bo"
    expect al.get("/consultations/2/paragraphs?point=1").status() == 404
    expect send_reword(al, 1, journey) == 204
    for same in [journey, "the journey\nis too  long ."] {
      expect add_point(al, same, [1]).status() == 409
    }

    expect add_point(al, journey, [1], topic: add_topic(al, "Cost").int_at("id")).status() == 201
    _ = respondent("Cy", journey)
  })
}

test "a summary has up to 500 characters, and a request up to 1,000 paragraphs" {
  with_topic(al => {
    _ = respondent("Ann", unit_38)
    summaries: List<Text> = ["", " \n\u{3000}", "\u{7}", "Far\u{0}", "𐐀".repeat(501)]
    for summary in summaries { expect add_point(al, summary, [1]).status() == 400 }
    expect add_point(al, journey, List.filled(1_001, 1)).status() == 400
    expect add_point(al, "𐐀".repeat(500), List.filled(1_000, 1)).status() == 201
  })
}

test "a space beside a comma tells two topics apart, but not two summaries" {
  with_consultation(() => {
    al = add_staff("al", "analyst")
    names = ["Bus, rail", "BUS,  RAIL", "Bus,rail"]
    expect names.map(name => add_topic(al, name).status()) == [201, 409, 201]
    _ = (respondent("Ann", form), respondent("Bo", snow))
    expect add_point(al, "Bus, rail", [1]).status() == 201
    expect add_point(al, "Bus,rail", [2]).status() == 409
  })
}

test "a paragraph is in one point of each topic, and tagging it again leaves it there" {
  with_topic(al => {
    _ = respondent("Ann", "{unit_38}\n\n{no_car}\n\n{ward_40}")
    expect add_point(al, journey, [1, 3]).int_at("id") == 1
    expect add_point(al, journey, [3], topic: add_topic(al, "Cost").int_at("id")).int_at("id") == 2
    expect add_point(al, "Too far.", [2, 3]).int_at("id") == 3
    expect al.put(tag_path(1, 3), "").status() == 204
    expect [1, 2, 3].map(point => listed(al, "point={point}")) == [[1], [3], [3, 2]]
    expect al.get("/consultations/1/paragraphs").json_at("items.0.points") == "[2,3]"
    expect listed(al, "point=3&untagged=true") == []
  })
}

type Leaving = untagged | moved | deleted | replaced | withdrawn | account_deleted | topic_deleted

test "a point goes with its summary, however its last paragraph leaves" {
  with_topic(al => {
    ann = respondent("Ann", unit_38)
    expect add_point(al.with_header("idempotency-key", "k"), journey, [1]).status() == 201
    expect ann.put(own_response, submission("Ann", unit_38.upper_ascii())).status() == 200
    expect is_stored(journey)
    match each(Leaving.all) {
      :untagged => expect al.delete(tag_path(1, 1)).status() == 204
      :moved => expect add_point(al, "Too far.", [1]).status() == 201
      :deleted => expect al.delete("{view}/points/1").status() == 204
      :replaced => expect ann.put(own_response, submission("Ann", evenings)).status() == 200
      :withdrawn => expect ann.delete(own_response).status() == 204
      :account_deleted => expect ann.delete("/account").status() == 204
      :topic_deleted => expect al.delete(view).status() == 204
    }

    expect not is_stored("journey") and count_of("select count(*) from point where id = 1") == 0
    expect al.get("/consultations/1/paragraphs?point=1").status() == 404
  })
}

test "gathering tags a paragraph, and deleting its point untags it from just that topic" {
  with_topic(al => {
    _ = respondent("Ann", "{unit_38}\n\n{no_car}\n\n{evenings}")
    expect al.put(tag_path(1, 3), "").status() == 204
    expect add_point(al, journey, [1]).int_at("id") == 1
    expect add_point(al, journey, [1], topic: add_topic(al, "Cost").int_at("id")).int_at("id") == 2
    expect send_gather(al, 1, [2, 1, 2]) == 204
    expect listed(al, "point=1") == [2, 1] and listed(al, "untagged=true") == []
    expect al.delete("{view}/points/1").status() == 204
    expect listed(al, "point=2") == [1] and listed(al, "untagged=true") == [2]
  })
}

test "rewording a point frees its old summary, and takes the new one" {
  with_topic(al => {
    _ = respondent("Ann", "{unit_38}\n\n{no_car}")
    expect add_point(al, journey, [1]).status() == 201
    expect send_reword(al, 1, "Too far.") == 204 and not is_stored(journey)
    expect add_point(al, "TOO FAR.", [2]).status() == 409
    expect add_point(al, journey, [2]).status() == 201
    _ = respondent("Bo", "Too far.")
    expect send_reword(al, 1, "Too far.") == 409
  })
}

test "a refused request leaves every point and tag as it was" {
  with_two_consultations(() => {
    al = add_staff("al", "analyst")
    make_topic(al, [])
    ann = respondent("Ann", "{unit_38}\n\n{no_car}\n\n{ward_40}")
    expect ann.put(other_response, submission("Ann", unit_38)).status() == 201
    expect add_topic(al, "Cost").status() == 201
    expect add_point(al, journey, [1]).status() == 201
    expect add_point(al, "No car.", [2]).status() == 201
    before = all_rows()

    expect send_gather(al, 1, []) == 400 and send_gather(al, 1, List.filled(1_001, 2)) == 400
    expect send_gather(al, 1, [2, 3, 4]) == 404
    expect send_reword(al, 1, "\u{200b}") == 400
    expect send_reword(al, 1, "NO CAR.") == 409 and send_reword(al, 1, ward_40.upper_ascii()) == 409
    expect add_point(al, journey, [1]).status() == 409
    for (client, topic, point, status) in [
      (al, view, 3, 404),
      (al, "/consultations/1/topics/2", 1, 404),
      (al, "/consultations/2/topics/1", 1, 404),
      (ann, view, 1, 403),
      (anonymous(), view, 1, 401),
    ] {
      for paragraph in [3, 4] {
        expect send_gather(client, point, [paragraph], topic) == status
      }

      expect send_reword(client, point, unit_38, topic) == status
      expect client.delete("{topic}/points/{point}").status() == status
    }

    expect all_rows() == before
  })
}

// ## In a topic's view

test "a point is one argument, and counts each person who now sends any of its paragraphs" {
  with_topic(al => {
    ann = respondent("Ann", unit_38)
    _ = respondent("Bo", "{unit_38}\n\n{no_car}")
    _ = respondent("Cy", ward_40, "anonymous")

    // Bo's copy of paragraph 1 used up id 2.
    expect add_point(al, journey, [1, 3, 4]).status() == 201
    expect anonymous().get(view).int_at("respondents") == 3
    expect anonymous().get(view).json_at("arguments.items")
      == `[{"point":1,"summary":"`
        + journey
        + `","example":{"paragraph":1,"text":"`
        + unit_38
        + `","name":"Ann"},"supporters":3,"named":{"items":["Ann","Bo"]}}]`
    expect listed(al, "point=1") == [1, 4, 3] and listed(al, "untagged=true") == []

    _ = respondent("Di", no_car)
    expect outline(anonymous()) == "4 | point 1: 4 Ann Bo Di"
    first = anonymous().get("{view}/points/1/supporters?limit=2")
    rest = anonymous().get("{view}/points/1/supporters?after={first.text_at("next")}")
    expect first.json_at("items") == `["Ann","Bo"]` and rest.body == `{"items":["Di"]}`
    for elsewhere in ["/consultations/1/topics/2", "/consultations/2/topics/1"] {
      expect al.get("{elsewhere}/points/1/supporters").status() == 404
    }

    expect ann.put(own_response, submission("Ann", evenings)).status() == 200
    expect outline(anonymous()) == "3 | point 1: 3 Bo Di"
  })
}

// The topic's outline, read one argument at a time.
fn pages() -> List<Text> {
  var outlines = List<Text>(), path = "{view}?limit=1"
  loop {
    outlines.push(outline(anonymous(), path))
    next = json.parse(anonymous().get(path).body).at("arguments").at("next").opt_text()
    path = "{view}?limit=1&after={next else return outlines}"
  }
}

test "a point stands in for its paragraphs, in just its own topic" {
  with_topic(al => {
    _ = respondent("Ann", "{unit_38}\n\n{evenings}")
    _ = respondent("Bo", "{no_car}\n\n{evenings}")
    for paragraph in 1..=3 { expect al.put(tag_path(1, paragraph), "").status() == 204 }
    expect al.put(tag_path(add_topic(al, "Cost").int_at("id"), 1), "").status() == 204
    expect add_point(al, journey, [1, 3]).status() == 201
    for _ in 0..2 {
      expect outline(anonymous()) == "2 | point 1: 2 Ann Bo | paragraph 2: 2 Ann Bo"
      expect pages() == ["2 | point 1: 2 Ann Bo", "2 | paragraph 2: 2 Ann Bo"]
      expect al.get("{tag_path(1, 1)}/supporters").status() == 404
      expect al.put(tag_path(1, 1), "").status() == 204
    }

    expect anonymous().get("/consultations/1/topics/2").text_at("arguments.items.0.text") == unit_38
    expect anonymous().get("{tag_path(2, 1)}/supporters").json_at("items") == `["Ann"]`
    _ = respondent("Cy", evenings)
    expect outline(anonymous()) == "3 | paragraph 2: 3 Ann Bo Cy | point 1: 2 Ann Bo"
  })
}

test "tied arguments are paged with points first, even if they share ids with paragraphs" {
  with_topic(al => {
    _ = respondent("Ann", letter_of("a b c d"), "anonymous")
    for paragraph in [1, 2] {
      expect al.put(tag_path(1, paragraph), "").status() == 204
      expect add_point(al, "Point {paragraph}", [paragraph + 2]).int_at("id") == paragraph
    }

    expect pages()
      == ["1 | point 2: 1", "1 | point 1: 1", "1 | paragraph 2: 1", "1 | paragraph 1: 1"]
  })
}

test "supporters follow their paragraphs from one point to another" {
  with_topic(al => {
    _ = (respondent("Ann", unit_38), respondent("Bo", no_car), respondent("Cy", ward_40))
    expect add_point(al, "P", [1]).status() == 201 and add_point(al, "Q", [2, 3]).status() == 201
    expect outline(al) == "3 | point 2: 2 Bo Cy | point 1: 1 Ann"
    expect send_gather(al, 1, [2]) == 204
    expect outline(al) == "3 | point 1: 2 Ann Bo | point 2: 1 Cy"
    expect send_gather(al, 1, [3]) == 204
    expect outline(al) == "3 | point 1: 3 Ann Bo Cy" and send_reword(al, 2, "R") == 404
    expect al.delete(tag_path(1, 1)).status() == 204
    expect outline(al) == "2 | point 1: 2 Bo Cy"
    expect al.delete("{view}/points/1").status() == 204
    expect outline(al) == "0" and listed(al, "untagged=true") == [3, 2, 1]
  })
}

test "the public sees a point only while it has a supporter who isn't confidential" {
  with_topic(al => {
    ann = respondent("Ann", unit_38, "confidential")
    expect add_point(al, journey, [1]).status() == 201
    supporters = "{view}/points/1/supporters"
    expect outline(al) == "1 | point 1: 1" and al.get(supporters).json_at("items") == "[]"
    for reader in [anonymous(), ann] {
      expect outline(reader) == "1" and reader.get(supporters).status() == 404
    }

    (bo, signed) = (signed_up("bo"), "Bo Chan cannot drive that far.")
    expect bo.put(own_response, submission("Bo Chan", signed, "anonymous")).status() == 201
    expect send_gather(al, 1, [2]) == 204
    expect outline(anonymous()) == "2 | point 1: 2"
    expect anonymous().get(view).text_at("arguments.items.0.summary") == journey
    expect anonymous().get(supporters).json_at("items") == "[]"

    expect bo.put(own_response, submission("Bo Chan", signed, "confidential")).status() == 200
    expect outline(anonymous()) == "2" and anonymous().get(supporters).status() == 404
  })
}

test "a point outlasts one withdrawal but not the last, and doesn't return" {
  with_topic(al => {
    (ann, bo) = (respondent("Ann", unit_38), respondent("Bo", no_car))
    expect add_point(al, journey, [1, 2]).status() == 201
    expect ann.delete(own_response).status() == 204
    expect outline(anonymous()) == "1 | point 1: 1 Bo"
    expect bo.delete(own_response).status() == 204
    expect not is_stored(journey)
    _ = respondent("Cy", unit_38)
    again = al.get("/consultations/1/paragraphs")
    expect again.json_at("items.0.topics") == "[]" and again.json_at("items.0.points") == "[]"
  })
}

// ## Examples

// The reader has to be shown the point.
fn example_for(reader: TestClient, point: Int = 1, path: Str = view) -> Example? {
  arguments = json.decode<List<Shown>>(reader.get(path).json_at("arguments.items"))
  argument = arguments.first_where(each => each.point == some(point)) else panic("it isn't shown")
  argument.example
}

fn quoting(paragraph: Int, text: Text, name: Text?) -> Example? {
  Example { paragraph, text, name }
}

test "a point's example is its most sent paragraph, which still isn't an argument" {
  with_topic(al => {
    _ = (respondent("Ann", unit_38), respondent("Bo", no_car), respondent("Cy", no_car))
    expect add_point(al, journey, [1, 2]).status() == 201
    for reader in [anonymous(), al] {
      expect outline(reader) == "3 | point 1: 3 Ann Bo Cy"
      expect example_for(reader) == quoting(2, no_car, "Bo")
      expect reader.get("{tag_path(1, 2)}/supporters").status() == 404
    }
  })
}

test "a person counts once toward an example, and a tie goes to the lowest id" {
  with_topic(al => {
    _ = (respondent("Ann", unit_38), respondent("Bo", "{no_car}\n\n{no_car}"))
    expect add_point(al, journey, [2, 1]).status() == 201
    expect example_for(anonymous()) == quoting(1, unit_38, "Ann")
    _ = respondent("Cy", no_car)
    expect example_for(anonymous()) == quoting(2, no_car, "Bo")
  })
}

test "an example is the earliest respondent's first copy, even in a replacement" {
  with_topic(al => {
    (ann, _) = (respondent("Ann", evenings), respondent("Bo", unit_38))
    expect add_point(al, journey, [2]).status() == 201
    expect example_for(anonymous()) == quoting(2, unit_38, "Bo")

    wrapped = "THE NEAREST UNIT\nIS 38 MILES FROM HERE."
    expect ann.put(own_response, submission("Ann Lee", "{wrapped}\n\n{unit_38}")).status() == 200
    expect outline(anonymous()) == "2 | point 1: 2 Ann Lee Bo"
    expect example_for(anonymous()) == quoting(2, wrapped, "Ann Lee")
  })
}

test "examples follow paragraphs as they're gathered and untagged" {
  with_topic(al => {
    for name in ["Ann", "Bo"] { _ = respondent(name, unit_38) }
    _ = (respondent("Cy", no_car), respondent("Di", ward_40))
    expect add_point(al, "P", [1, 3]).status() == 201 and add_point(al, "Q", [4]).status() == 201
    expect example_for(anonymous(), 1) == quoting(1, unit_38, "Ann")
    expect example_for(anonymous(), 2) == quoting(4, ward_40, "Di")

    expect send_gather(al, 2, [1]) == 204
    expect example_for(anonymous(), 1) == quoting(3, no_car, "Cy")
    expect example_for(anonymous(), 2) == quoting(1, unit_38, "Ann")

    expect al.delete(tag_path(1, 1)).status() == 204
    expect example_for(anonymous(), 2) == quoting(4, ward_40, "Di")
  })
}

test "only a point has an example, which outlasts a new summary but not its sender's letter" {
  with_topic(al => {
    (ann, _) = (respondent("Ann", "{unit_38}\n\n{evenings}"), respondent("Bo", unit_38))
    expect al.put(tag_path(1, 2), "").status() == 204
    expect add_point(al, journey, [1]).status() == 201
    expect example_for(anonymous(), path: "{view}?limit=1") == quoting(1, unit_38, "Ann")
    next = anonymous().get("{view}?limit=1").text_at("arguments.next")
    expect anonymous().get("{view}?limit=1&after={next}").json_at("arguments.items")
      == `[{"paragraph":2,"text":"` + evenings + `","supporters":1,"named":{"items":["Ann"]}}]`

    expect send_reword(al, 1, "Too far.") == 204
    expect example_for(anonymous()) == quoting(1, unit_38, "Ann")
    expect ann.put(own_response, submission("Ann", evenings)).status() == 200
    expect example_for(anonymous()) == quoting(1, unit_38, "Bo")
  })
}

test "an unnamed sender's example has nobody's name, and only staff get a confidential one" {
  with_topic(al => {
    con = respondent("Con", "TOO FAR.", "confidential")
    ann = respondent("Ann", "too far.", "anonymous")
    bo = respondent("Bo", "Too \u{202e}far.")
    expect add_point(al, journey, [1]).status() == 201
    expect example_for(al) == quoting(1, "TOO FAR.", none)
    for reader in [anonymous(), con] {
      expect reader.get(view).json_at("arguments.items.0.example")
        == `{"paragraph":1,"text":"too far."}`
    }

    expect ann.delete(own_response).status() == 204
    expect example_for(anonymous()) == quoting(1, "Too far.", "Bo")
    expect bo.put(own_response, submission("Bo", "Too far.", "anonymous")).status() == 200
    expect example_for(anonymous()) == quoting(1, "Too far.", none)
  })
}

test "the public's example passes over a paragraph until it has a copy that they may see" {
  with_topic(al => {
    signed = "It is too far for Ann."
    _ = respondent("Con", "{unit_38}\n\n{signed}", "confidential")
    _ = respondent("Ann", signed, "anonymous")
    expect add_point(al, journey, [1, 2]).status() == 201
    expect example_for(al) == quoting(2, signed, none)
    expect anonymous().get(view).json_at("arguments.items")
      == `[{"point":1,"summary":"` + journey + `","supporters":2,"named":{"items":[]}}]`

    _ = respondent("Bo", unit_38.upper_ascii())
    _ = respondent("Cy", signed, "confidential")
    expect example_for(al) == quoting(2, signed, none)
    expect example_for(anonymous()) == quoting(1, unit_38.upper_ascii(), "Bo")

    // Each paragraph now has one public copy, so the hidden senders decide.
    _ = respondent("Di", signed.upper_ascii())
    expect example_for(anonymous()) == quoting(2, signed.upper_ascii(), "Di")
  })
}

// ## Races and faults

test "an example has its own sender's name while letters are being replaced and withdrawn" {
  with_topic(al => {
    (ann, bo) = (respondent("Ann", "Too far."), respondent("Bo", "TOO FAR."))
    expect add_point(al, journey, [1]).status() == 201
    (withdrawn, replaced, seen) = simulate(only: [], () => {
      tasks.all(
        () => ann.delete(own_response).status(),
        () => bo.put(own_response, submission("Bo", "too far.", "anonymous")).status(),
        () => List.filled_by(4, _ => example_for(anonymous())),
      )
    })

    expect withdrawn == 204 and replaced == 200
    sent = [
      quoting(1, "Too far.", "Ann"),
      quoting(1, "TOO FAR.", "Bo"),
      quoting(1, "too far.", none),
    ]
    expect seen.all(example => sent.has(example))
    expect example_for(anonymous()) == sent[2]
  })
}

test "of two analysts who write the same summary at once, one is refused" {
  with_topic(al => {
    _ = respondent("Ann", "{unit_38}\n\n{no_car}")
    analysts = [al, logged_in("admin")]
    statuses = simulate(only: [], () => {
      tasks.map_index(2, i => add_point(analysts[i], journey, [i + 1]).status())
    })

    expect statuses.sorted() == [201, 409]
    expect listed(al, "untagged=true") == [if statuses[0] == 409 { 1 } else { 2 }]
  })
}

test "a point goes when all of its paragraphs leave at once" {
  with_topic(al => {
    (ann, bo, _) = (respondent("Ann", unit_38), respondent("Bo", no_car), respondent("Cy", ward_40))
    expect add_point(al, journey, [1, 2, 3]).status() == 201
    statuses = simulate(only: [], () => {
      tasks.all(
        () => ann.delete(own_response).status(),
        () => bo.put(own_response, submission("Bo", evenings)).status(),
        () => al.delete(tag_path(1, 3)).status(),
      )
    })

    expect statuses == (204, 200, 204) and not is_stored(journey)
  })
}

test "gathering as a point's last sender withdraws either keeps the point, or tags nothing" {
  with_topic(al => {
    (ann, _) = (respondent("Ann", unit_38), respondent("Bo", no_car))
    expect add_point(al, journey, [1]).status() == 201
    (withdrawn, gathered) = simulate(only: [], () => {
      tasks.all(() => ann.delete(own_response).status(), () => send_gather(al, 1, [2]))
    })

    expect withdrawn == 204 and (gathered == 204 or gathered == 404)
    expect outline(al) == if gathered == 204 { "1 | point 1: 1 Bo" } else { "0" }
  })
}

test "whatever fails, a point is made whole or not at all" {
  set_time_limit(5m)
  with_topic(al => {
    _ = (respondent("Ann", unit_38), respondent("Bo", no_car))
    expect add_point(al, "Too far.", [1]).status() == 201
    made = simulate(() => add_point(al, journey, [1, 2]))
    is_made = is_stored(journey)
    expect is_made or made.end is not :status(201)
    expect is_stored("Too far.") != is_made
    topic = anonymous().get(view)
    expect topic.int_at("arguments.items.size") == 1
    expect topic.int_at("arguments.items.0.supporters") == if is_made { 2 } else { 1 }
  })
}
