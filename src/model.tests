// Runs generated steps on the server and on a plain model, which calls none of the server's code.
import json { Json }
import server/scenarios { Reply, TestClient, anonymous }
import ./scene {
  add_topic, count_of, logged_in, own_response, signed_up, submission, tag_path, with_consultation,
}

with scenarios

// ## What's drawn

type Person = ann | bob | cyd | dee
type Choice = named | anonymous | confidential
type Topic = hours | books

// The first two are equally long, and the essay is longer than both together.
table Point  | text: Str {
  late       | "open the library late on each weekday evening."
  greeting   | "dear minister,"
  early      | "open the library soon on each weekday morning."
  essay      | "a town that has no library has nowhere to sit, to read or to learn that doesn't cost any money."
  just_long  | "this one is just long enough to count it"
  just_short | "this one is a bit too short to count it"
  praise     | "ann is right"
}

expect Point.all.map(point => point.text.size) == [46, 14, 46, 95, 40, 39, 12]

data Sent { first: Point, rest: List<Point>, choice: Choice, is_signed: Bool } where rest.size <= 3

// One of the things that there are when its step is taken, such as a paragraph that was sent.
type Pick = Int where 0 <= it < 12

type Step =
  | submit(Person, Sent)
  | withdraw(Person)
  | tag(Topic, Pick)
  | join(Person, Person)
  | set_apart(Person)

type Steps = List<Step> where it.size <= 10

// ## The model, where a paragraph is its words in lower case

data Entry { person: Person, paragraphs: List<Text>, choice: Choice, group: Int, is_pinned: Bool }

// Each person spaces their words in their own way, and puts their last three paragraphs in
// capitals.
fn Entry.wording(self, at: Int) -> Text {
  spaced = @paragraphs[at].replace(" ", " ".repeat(1 + Int(@person)))
  if at < 2 { spaced } else { spaced.upper_ascii() }
}

fn Entry.text(self) -> Text {
  List.filled_by(@paragraphs.size, at => @wording(at)).join("\r\n\r\n")
}

fn Entry.may_be_quoted(self, paragraph: Str) -> Bool {
  @choice is :named or (@choice is :anonymous and not paragraph.words().has(@person.name))
}

fn distinct(paragraphs: [Text]) -> List<Text> { Set.of(paragraphs).keys() }

fn common(one: [Text], other: [Text]) -> List<Text> { distinct(one).filter(p => other.has(p)) }

fn weight(paragraphs: [Text]) -> Int {
  distinct(paragraphs).filter(p => p.size >= 40).sum(p => p.size)
}

fn are_same(one: [Text], other: [Text]) -> Bool { Set.of(one) == Set.of(other) }

fn are_alike(one: [Text], other: [Text]) -> Bool {
  shared = weight(common(one, other))
  are_same(one, other) or (shared > 0 and 2 * shared >= min(weight(one), weight(other)))
}

fn earliest_wording(senders: [Entry], paragraph: Text) -> Text? {
  sender = try senders.first()
  sender.wording(try sender.paragraphs.find(paragraph))
}

// The entries are in the order that people first responded.
type Model { entries: List<Entry> = [], tags: List<(Topic, Text)> = [], groups_made: Int = 0 }

fn Model.entry(self, person: Person) -> Entry? {
  copy try @entries.first_where(e => e.person == person)
}

fn Model.paragraphs(self) -> List<Text> { distinct(@entries.flat_map(e => copy e.paragraphs)) }
fn Model.members(self, group: Int) -> List<Entry> { @entries.filter(e => e.group == group) }

fn Model.senders(self, paragraph: Text) -> List<Entry> {
  @entries.filter(e => e.paragraphs.has(paragraph))
}

fn Model.shared_text(self, group: Int) -> List<Text> {
  @paragraphs().filter(paragraph => @senders(paragraph).count(e => e.group == group) > 1)
}

fn Model.text_of(self, group: Int) -> List<Text> {
  if @members(group) is [only] { distinct(only.paragraphs) } else { @shared_text(group) }
}

fn Model.new_group(edit self) -> Int {
  @groups_made += 1
  @groups_made
}

fn Model.submit(edit self, person: Person, paragraphs: List<Text>, choice: Choice) {
  at = @entries.find_where(e => e.person == person) else @entries.size
  if at < @entries.size {
    before = @entries.remove(at)
    if are_same(paragraphs, before.paragraphs)
        or (before.is_pinned and are_alike(paragraphs, before.paragraphs)) {
      return @entries.insert(at, Entry { ..before, paragraphs, choice })
    }
  }

  alike = @entries.map(e => e.group).filter(group => are_alike(paragraphs, @text_of(group)))
  best = alike.min_by(group => {
    shared = common(paragraphs, @text_of(group))
    (-weight(shared), -shared.size, @text_of(group).size, group)
  })

  loose = alike.filter(group => @members(group) is [only] and not only.is_pinned)
  group = best else @new_group()
  for edit entry in @entries {
    if loose.has(entry.group) { entry.group = group }
  }

  @entries.insert(at, Entry { person, paragraphs, choice, group, is_pinned: false })
}

// ## Taking a step on both sides

// The server's side. An account goes with its response, so people sign up as they need to.
type Site {
  admin: TestClient,
  clients: Map<Person, TestClient> = Map(),
  ids: Map<Person, Int> = Map(),
}

fn Site.group_of(self, person: Person) -> Int {
  @admin.get("/consultations/1/responses/{@ids[person]}").int_at("group")
}

data Listed is Json { id: Int, text: Text, senders: Int, topics: List<Int> }

fn Site.listed_paragraphs(self) -> List<Listed> {
  json.decode_strict<List<Listed>>(@admin.get("/consultations/1/paragraphs").json_at("items"))
}

fn ids_of(listed: [Listed]) -> Map<Text, Int> {
  Map.of(listed, each => (each.text.lower_ascii().words().list().join(" "), each.id))
}

fn take_step(edit site: Site, edit model: Model, step: Step) {
  match step {
    :submit(person, sent) => {
      is_first = model.entry(person) is none
      if is_first { site.clients[person] = signed_up(person.name) }
      var paragraphs = ([sent.first] + sent.rest).map(point => copy point.text)
      if sent.is_signed { paragraphs.push("yours, {person.name}") }
      model.submit(person, paragraphs, sent.choice)
      text = model.entry(person)?.text() else panic("it was just submitted")
      reply =
        site.clients[person].put(own_response, submission(person.name, text, sent.choice.name))
      expect reply.status() == if is_first { 201 } else { 200 }
      site.ids[person] = reply.int_at("id")
    }
    :withdraw(person) => if model.entry(person) is not none {
      expect site.clients[person].delete(own_response).status() == 204
      model.entries.retain(e => e.person != person)
    }
    :tag(topic, pick) => if not model.entries.is_empty() {
      paragraph = copy model.paragraphs()[pick % model.paragraphs().size]
      id = ids_of(site.listed_paragraphs())[paragraph]
      expect site.admin.put(tag_path(Int(topic) + 1, id), "").status() == 204
      model.tags.push_unique((topic, paragraph))
    }
    :join(one, other) => if (model.entry(one), model.entry(other)) is (some(into), some(from)) {
      body = "\{\"groups\":[{site.group_of(other)}]}"
      status = site.admin.post("/consultations/1/groups/{site.group_of(one)}/join", body).status()
      expect status == if into.group == from.group { 400 } else { 200 }
      if status == 400 { return }
      for edit entry in model.entries {
        if entry.group == from.group { entry.group = into.group }
        if entry.group == into.group { entry.is_pinned = true }
      }
    }
    :set_apart(person) => if model.entry(person) is some(moved) {
      body = "\{\"move\":\{\"responses\":[{site.ids[person]}]}}"
      status =
        site.admin.post("/consultations/1/groups/{site.group_of(person)}/divide", body).status()
      expect status == if model.members(moved.group).size > 1 { 201 } else { 409 }
      if status == 409 { return }
      group = model.new_group()
      for edit entry in model.entries {
        if entry.group == moved.group { entry.is_pinned = true }
        if entry.person == person { entry.group = group }
      }
    }
  }

  model.tags = model.tags.filter(((_, paragraph)) => not model.senders(paragraph).is_empty())
}

// ## Comparing them

// Returns each paragraph's id.
fn check_paragraphs(site: Site, model: Model) -> Map<Text, Int> {
  listed = site.listed_paragraphs()
  ids = ids_of(listed)
  expected = model.paragraphs().map(paragraph => Listed {
    id: ids[paragraph],
    text: earliest_wording(model.senders(paragraph), paragraph) else panic("it has a sender"),
    senders: model.senders(paragraph).size,
    topics: Topic.all.filter(topic => model.tags.has((topic, paragraph))).map(t => Int(t) + 1),
  })

  expect listed == expected.sorted_by(each => (-each.senders, -each.id))
  ids
}

data Addition is Json { paragraph: Int, text: Text }

data Response is Json {
  id: Int,
  group: Int,
  name: Text?,
  publication: Text,
  submitted_at: Moment,
  shared: List<Int>,
  additions: List<Addition>,
  text: Text,
}

data Shared is Json { paragraph: Int, text: Text, senders: Int }

fn check_responses(site: Site, model: Model, ids: Map<Text, Int>) {
  seen = model.entries.map(e => {
    json.decode_strict<Response>(
      site.admin.get("/consultations/1/responses/{site.ids[e.person]}").body
    )
  })

  for i, entry in model.entries {
    expect site.clients[entry.person].get(own_response).text_at("text") == entry.text()
    shared = model.shared_text(entry.group)
    own = List
      .filled_by(entry.paragraphs.size, at => at)
      .filter(at => not shared.has(entry.paragraphs[at]))
    expect seen[i] == Response {
      ..seen[i],
      name: if entry.choice is :named { copy entry.person.name } else { none },
      publication: entry.choice.name,
      shared: entry.paragraphs.filter(p => shared.has(p)).map(p => ids[p]),
      additions: own.map(at => Addition {
        paragraph: ids[entry.paragraphs[at]],
        text: entry.wording(at),
      }),
      text: entry.text(),
    }

    for j, other in model.entries {
      expect (seen[i].group == seen[j].group) == (entry.group == other.group)
    }

    if model.members(entry.group)[0].person == entry.person {
      check_shared_text(
        site.admin.get("/consultations/1/groups/{seen[i].group}/text"),
        model,
        entry.group,
        ids,
      )
    }
  }
}

fn check_shared_text(reply: Reply, model: Model, group: Int, ids: Map<Text, Int>) {
  expected = model.shared_text(group).map(paragraph => {
    senders = model.senders(paragraph).filter(e => e.group == group)
    text = earliest_wording(senders, paragraph) else panic("it has senders")
    Shared { paragraph: ids[paragraph], text, senders: senders.size }
  })

  seen = json.decode_strict<List<Shared>>(reply.json_at("items"))
  expect seen.sorted_by(each => each.paragraph) == expected.sorted_by(each => each.paragraph)
}

data Names is Json { items: List<Text> }
data Argument is Json { paragraph: Int, text: Text, supporters: Int, named: Names }

fn check_topic(site: Site, model: Model, ids: Map<Text, Int>, topic: Topic) {
  tagged = model.paragraphs().filter(paragraph => model.tags.has((topic, paragraph)))
  respondents = model.entries.count(e => e.paragraphs.any(p => tagged.has(p)))
  for is_staff in [false, true] {
    arguments = tagged.filter_map(paragraph => {
      senders = model.senders(paragraph)
      quotable = senders.filter(e => is_staff or e.may_be_quoted(paragraph))
      some(Argument {
        paragraph: ids[paragraph],
        text: try earliest_wording(quotable, paragraph),
        supporters: senders.size,
        named: Names {
          items: senders.filter(e => e.choice is :named).map(e => copy e.person.name),
        },
      })
    })

    path = "/consultations/1/topics/{Int(topic) + 1}"
    view = if is_staff { site.admin.get(path) } else { anonymous().get(path) }
    expect view.int_at("respondents") == respondents
    expect json.decode_strict<List<Argument>>(view.json_at("arguments.items"))
      == arguments.sorted_by(each => (-each.supporters, -each.paragraph))
  }
}

fn check(site: Site, model: Model) {
  ids = check_paragraphs(site, model)
  check_responses(site, model, ids)
  for topic in Topic.all { check_topic(site, model, ids, topic) }
  expect count_of("select count(*) from st_member") == model.entries.size + 1
  expect count_of("select count(*) from paragraph") == model.paragraphs().size
}

test "the server agrees with a plain model" (letters: [Sent; 3], steps: Steps) {
  set_time_limit(5m)
  with_consultation(() => {
    var site = Site { admin: logged_in("admin") }, model = Model {}
    for topic in Topic.all { expect add_topic(site.admin, topic.name).status() == 201 }

    // Start with some responses and tags, so that most steps have something to act on.
    for i, sent in letters {
      take_step(edit site, edit model, :submit(Person.all[i], sent))
    }

    for pick in 0..model.paragraphs().size { take_step(edit site, edit model, :tag(:hours, pick)) }
    check(site, model)

    for step in steps {
      take_step(edit site, edit model, step)
      check(site, model)
    }
  })
}
