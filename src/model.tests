// Runs generated steps on the server and on a plain model, which calls none of the server's code.
import json { Json }
import server/scenarios { Reply, TestClient, anonymous }
import ./scene { count_of, logged_in, new_point, signed_up, submission, with_two_consultations }

with scenarios

// ## What's drawn

// Some of these words are also in the passages below.
table Person | full_name: Str {
  ann        | "Dr Ann A. Smith"
  bob        | "Bob"
  cyd        | "Cyd Long-Town"
  dee        | "Right, Dee"
}

type Choice = named | anonymous | confidential
type Topic = hours | books

// The first two are equally long, and the essay is longer than both together. Only the petition has
// over 100 letters.
table Passage | text: Str {
  late        | "open the library late on each weekday evening."
  greeting    | "dear minister,"
  early       | "open the library soon on each weekday morning."
  essay       | "a town that has no library has nowhere to sit, to read or to learn that doesn't cost any money."
  just_long   | "this one is just long enough to count it"
  just_short  | "this one is a bit too short to count it"
  praise      | "ann is right"
  petition    | "we the people who live here ask the council to keep each branch open and to pay for the staff and the books that each branch needs."
}

expect Passage.all.map(passage => passage.text.size) == [46, 14, 46, 95, 40, 39, 12, 131]

data Sent { first: Passage, rest: List<Passage>, choice: Choice, is_signed: Bool, is_pasted: Bool }
  where rest.size <= 3

// One of the things that there are when its step is taken, such as a paragraph that was sent.
type Pick = Int where 0 <= it < 12

// The last two have the words of passages, which somebody may have sent.
table Summary | text: Str {
  far         | "Too far."
  far_again   | "TOO FAR."
  costly      | "Too costly."
  small       | "Too small."
  greeting    | "Dear Minister,"
  praise      | "Ann is right"
}

// A first Pick chooses among all the points that have been made, including those that have gone.
type PointStep =
  | make(Topic, Summary, [Pick; 2])
  | gather(Pick, [Pick; 2])
  | reword(Pick, Summary)
  | remove(Pick)

type Step =
  | submit(Person, Sent)
  | withdraw(Person)
  | tag(Topic, Pick)
  | untag(Topic, Pick)
  | join(Person, Person)
  | set_apart(Person)
  | divide_by(Person, Pick)
  | replace_topic(Topic)
  | delete_account(Person)
  | point(PointStep)

type Consultation = libraries | buses
type Steps = List<(Consultation, Step)> where it.size <= 12

// ## The model, where a paragraph is its words in lower case

data Entry {
  person: Person,
  paragraphs: List<Text>,
  is_pasted: Bool,
  choice: Choice,
  group: Int,
  is_placed: Bool,
}

// Each person spaces their words in their own way, and puts their last three paragraphs in
// capitals.
fn Entry.wording(self, at: Int) -> Text {
  spaced = @paragraphs[at].replace(" ", " ".repeat(1 + Int(@person)))
  if at < 2 { spaced } else { spaced.upper_ascii() }
}

// A pasted letter loses its blank lines, if it has a line that shows that it wasn't wrapped.
fn Entry.text(self) -> Text {
  gap = if @is_pasted and @paragraphs.has(Passage.petition.text) { "\r\n" } else { "\r\n\r\n" }
  List.filled_by(@paragraphs.size, at => @wording(at)).join(gap)
}

fn words_in(text: Str) -> List<Text> {
  text.lower_ascii().split_in(ascii_set(" ,.'-")).map(word => copy word)
}

fn Entry.may_be_quoted(self, paragraph: Str) -> Bool {
  is_signed = common(words_in(@person.full_name), words_in(paragraph)).any(word => word.size > 1)
  @choice is :named or (@choice is :anonymous and not is_signed)
}

fn distinct(paragraphs: [Text]) -> List<Text> { Set.of(paragraphs).keys() }

fn common(one: [Text], other: [Text]) -> List<Text> { distinct(one).filter(p => other.has(p)) }

// A space beside punctuation isn't counted.
fn weight(paragraphs: [Text]) -> Int {
  distinct(paragraphs).map(p => p.replace(", ", ",").size).filter(size => size >= 40).sum()
}

fn are_same(one: [Text], other: [Text]) -> Bool { Set.of(one) == Set.of(other) }

fn are_alike(one: [Text], other: [Text]) -> Bool {
  shared = weight(common(one, other))
  are_same(one, other) or (shared > 0 and 2 * shared >= min(weight(one), weight(other)))
}

fn earliest_wording(senders: [Entry], paragraph: Text) -> Text? {
  sender = try senders.first()
  sender.wording(try sender.paragraphs.find(paragraph))
}

data Point { id: Int, topic: Topic, summary: Text, paragraphs: List<Text> = [] }

// One consultation. The entries are in the order that people first responded.
type Model {
  entries: List<Entry> = [],
  tags: List<(Topic, Text)> = [],
  groups_made: Int = 0,
  points_made: List<Point> = [],
}

fn Model.entry(self, person: Person) -> Entry? {
  copy try @entries.first_where(e => e.person == person)
}

fn Model.paragraphs(self) -> List<Text> { distinct(@entries.flat_map(e => copy e.paragraphs)) }
fn Model.members(self, group: Int) -> List<Entry> { @entries.filter(e => e.group == group) }

fn Model.senders(self, paragraph: Text) -> List<Entry> {
  @entries.filter(e => e.paragraphs.has(paragraph))
}

fn Model.shared_text(self, group: Int) -> List<Text> {
  @paragraphs().filter(paragraph => @senders(paragraph).count(e => e.group == group) > 1)
}

fn Model.new_group(edit self) -> Int {
  @groups_made += 1
  @groups_made
}

fn Model.submit(edit self, person: Person, paragraphs: List<Text>, sent: Sent) {
  Sent { choice, is_pasted, .. } = sent
  at = @entries.find_where(e => e.person == person) else @entries.size
  if at < @entries.size {
    before = @entries.remove(at)
    if are_same(paragraphs, before.paragraphs)
        or (before.is_placed and are_alike(paragraphs, before.paragraphs)) {
      return @entries.insert(at, Entry { ..before, paragraphs, is_pasted, choice })
    }
  }

  same = @entries.filter(e => are_same(paragraphs, e.paragraphs)).map(e => e.group)
  texts = @entries.map(e => (e.group, @shared_text(e.group)))
    + @entries.map(e => (e.group, distinct(e.paragraphs)))
  alike = texts.filter(((_, text)) => are_alike(paragraphs, text))
  closest = alike.min_by(((group, text)) => {
    shared = common(paragraphs, text)
    (-weight(shared), -shared.size, text.size, group)
  })

  lone = alike
    .map(((group, _)) => group)
    .filter(group => @members(group) is [only] and not only.is_placed)
  group = same.min() else closest.map(((group, _)) => group) else @new_group()
  for edit entry in @entries {
    if lone.has(entry.group) { entry.group = group }
  }

  @entries.insert(at, Entry { person, paragraphs, is_pasted, choice, group, is_placed: false })
}

fn Model.withdraw(edit self, person: Person) { @entries.retain(e => e.person != person) }

fn Model.drop_unsent_tags(edit self) {
  @tags = @tags.filter(((_, paragraph)) => not @senders(paragraph).is_empty())
  for edit point in @points_made {
    point.paragraphs = point.paragraphs.filter(paragraph => @tags.has((point.topic, paragraph)))
  }
}

fn Model.points(self) -> List<Point> {
  @points_made.filter(point => not point.paragraphs.is_empty())
}

fn Model.refuses(self, topic: Topic, summary: Str, own_id: Int?) -> Bool {
  words = summary.lower_ascii()
  others = @points().filter(point => point.topic == topic and some(point.id) != own_id)
  @paragraphs().has(words) or others.any(point => point.summary.lower_ascii() == words)
}

fn Model.gather(edit self, at: Int, paragraphs: [Text]) {
  topic = @points_made[at].topic
  for paragraph in paragraphs {
    @tags.push_unique((topic, paragraph))
    for edit point in @points_made {
      if point.topic == topic { point.paragraphs.retain(other => other != paragraph) }
    }

    @points_made[at].paragraphs.push(paragraph)
  }
}

fn Model.pick(self, pick: Pick) -> Text? {
  if @entries.is_empty() { none } else { copy @paragraphs()[pick % @paragraphs().size] }
}

fn Model.join(edit self, into: Int, from: Int) -> Bool {
  if into == from { return false }
  for edit entry in @entries {
    if entry.group == from { entry.group = into }
    if entry.group == into { entry.is_placed = true }
  }

  true
}

fn Model.divide(edit self, group: Int, moving: [Person]) -> Bool {
  if moving.is_empty() or moving.size == @members(group).size { return false }
  new_group = @new_group()
  for edit entry in @entries {
    if entry.group == group { entry.is_placed = true }
    if moving.has(entry.person) { entry.group = new_group }
  }

  true
}

// ## Taking a step on both sides

// The server's side of one consultation.
type Site {
  admin: TestClient,
  path: Text,
  ids: Map<Person, Int> = Map(),
  topics: Map<Topic, Int> = Map(),
}

fn Site.add_topic(edit self, topic: Topic) {
  @topics[topic] =
    @admin.post("{@path}/topics", json.object().put("name", topic.name).finish()).int_at("id")
}

fn Site.topic_path(self, topic: Topic) -> Text { "{@path}/topics/{@topics[topic]}" }

fn Site.group_of(self, person: Person) -> Int {
  @admin.get("{@path}/responses/{@ids[person]}").int_at("group")
}

fn Site.regroup(self, person: Person, action: Str, body: Str) -> Int {
  @admin.post("{@path}/groups/{@group_of(person)}/{action}", body).status()
}

data Listed is Json { id: Int, text: Text, senders: Int, topics: List<Int>, points: List<Int> }

fn Site.listed_paragraphs(self) -> List<Listed> {
  json.decode_strict<List<Listed>>(@admin.get("{@path}/paragraphs").json_at("items"))
}

fn ids_of(listed: [Listed]) -> Map<Text, Int> {
  Map.of(listed, each => (each.text.lower_ascii().words().list().join(" "), each.id))
}

fn Site.id_of(self, paragraph: Text) -> Int { ids_of(@listed_paragraphs())[paragraph] }

fn Site.point_path(self, point: Point) -> Text { "{@topic_path(point.topic)}/points/{point.id}" }

fn take_point_step(site: Site, edit model: Model, step: PointStep) {
  made = model.points_made.size
  match step {
    :make(topic, summary, picks) => {
      paragraphs = picks.filter_map(pick => model.pick(pick))
      body = new_point(summary.text, paragraphs.map(p => site.id_of(p)))
      reply = site.admin.post("{site.topic_path(topic)}/points", body)
      is_refused = model.refuses(topic, summary.text, none)
      expect reply.status()
        == if paragraphs.is_empty() { 400 } else if is_refused { 409 } else { 201 }
      if reply.status() == 201 {
        model.points_made.push(Point { id: reply.int_at("id"), topic, summary: summary.text })
        model.gather(made, paragraphs)
      }
    }
    :gather(which, picks) => if made > 0 {
      point = model.points_made[which % made]
      paragraphs = picks.filter_map(pick => model.pick(pick))
      body = json.object().put("paragraphs", paragraphs.map(p => site.id_of(p))).finish()
      status = site.admin.post("{site.point_path(point)}/paragraphs", body).status()
      expect status
        == if paragraphs.is_empty() { 400 } else if point.paragraphs.is_empty() { 404 } else { 204 }
      if status == 204 { model.gather(which % made, paragraphs) }
    }
    :reword(which, summary) => if made > 0 {
      point = model.points_made[which % made]
      body = json.object().put("summary", summary.text).finish()
      status = site.admin.put(site.point_path(point), body).status()
      is_refused = model.refuses(point.topic, summary.text, point.id)
      expect status
        == if point.paragraphs.is_empty() { 404 } else if is_refused { 409 } else { 204 }
      if status == 204 { model.points_made[which % made].summary = summary.text }
    }
    :remove(which) => if made > 0 {
      point = model.points_made[which % made]
      expect site.admin.delete(site.point_path(point)).status()
        == if point.paragraphs.is_empty() { 404 } else { 204 }
      model.tags.retain(tag => tag.0 != point.topic or not point.paragraphs.has(tag.1))
    }
  }
}

// An account goes with its last response, so people sign up as they need to.
type World { sites: [Site; 2], models: [Model; 2], clients: Map<Person, TestClient> = Map() }

fn World.has_account(self, person: Person) -> Bool {
  @models.any(model => model.entry(person) is not none)
}

fn World.take_step(edit self, consultation: Consultation, step: Step) {
  if step is :submit(person, _) and not @has_account(person) {
    @clients[person] = signed_up(person.name)
  }

  edit site = @sites[Int(consultation)]
  edit model = @models[Int(consultation)]
  match step {
    :submit(person, sent) => {
      is_first = model.entry(person) is none
      var paragraphs = ([sent.first] + sent.rest).map(passage => copy passage.text)
      if sent.is_signed { paragraphs.push("yours, {person.name}") }
      model.submit(person, paragraphs, sent)
      text = model.entry(person)?.text() else panic("it was just submitted")
      body = submission(person.full_name, text, sent.choice.name)
      placed = model.entries.filter(e => e.is_placed and e.person != person)
      their_groups = placed.map(e => site.group_of(e.person))
      reply = @clients[person].put("{site.path}/response", body)
      expect reply.status() == if is_first { 201 } else { 200 }
      site.ids[person] = reply.int_at("id")

      // Whatever the model says, nobody else that a supervisor placed has moved.
      expect placed.map(e => site.group_of(e.person)) == their_groups
    }
    :withdraw(person) => if @clients.has(person) {
      expect @clients[person].delete("{site.path}/response").status()
        == if model.entry(person) is none { 404 } else { 204 }
      model.withdraw(person)
    }
    :delete_account(person) => if @clients.has(person) {
      expect @clients[person].delete("/account").status() == 204
      for edit answered in @models { answered.withdraw(person) }
    }
    :tag(topic, pick) => if model.pick(pick) is some(paragraph) {
      path = "{site.topic_path(topic)}/arguments/{site.id_of(paragraph)}"
      expect site.admin.put(path, "").status() == 204
      model.tags.push_unique((topic, paragraph))
    }
    :untag(topic, pick) => if model.pick(pick) is some(paragraph) {
      path = "{site.topic_path(topic)}/arguments/{site.id_of(paragraph)}"
      expect site.admin.delete(path).status()
        == if model.tags.has((topic, paragraph)) { 204 } else { 404 }
      model.tags.retain(tag => tag != (topic, paragraph))
    }
    :point(change) => take_point_step(site, edit model, change)
    :replace_topic(topic) => {
      expect site.admin.delete(site.topic_path(topic)).status() == 204
      site.add_topic(topic)
      model.tags.retain(tag => tag.0 != topic)
    }
    :join(one, other) => if (model.entry(one), model.entry(other)) is (some(into), some(from)) {
      status = site.regroup(one, "join", "\{\"groups\":[{site.group_of(other)}]}")
      expect status == if model.join(into.group, from.group) { 200 } else { 400 }
    }
    :set_apart(person) => if model.entry(person) is some(entry) {
      status = site.regroup(person, "divide", "\{\"move\":\{\"responses\":[{site.ids[person]}]}}")
      expect status == if model.divide(entry.group, [person]) { 201 } else { 409 }
    }
    :divide_by(person, pick) => if (model.entry(person), model.pick(pick))
        is (some(entry), some(paragraph)) {
      moving = model.senders(paragraph).filter(e => e.group == entry.group).map(e => e.person)
      status =
        site.regroup(person, "divide", "\{\"move\":\{\"paragraph\":{site.id_of(paragraph)}}}")
      expect status == if model.divide(entry.group, moving) { 201 } else { 409 }
    }
  }

  for edit changed in @models { changed.drop_unsent_tags() }
  for person in Person.all.filter(person => not @has_account(person)) {
    if @clients.swap_remove(person) is some(gone) {
      expect gone.post("/logout", "").status() == 401
    }
  }
}

// ## Comparing them

// Returns each paragraph's id.
fn check_paragraphs(site: Site, model: Model) -> Map<Text, Int> {
  listed = site.listed_paragraphs()
  ids = ids_of(listed)
  expected = model.paragraphs().map(paragraph => Listed {
    id: ids[paragraph],
    text: earliest_wording(model.senders(paragraph), paragraph) else panic("it has a sender"),
    senders: model.senders(paragraph).size,
    topics: Topic.all
      .filter(topic => model.tags.has((topic, paragraph)))
      .map(t => site.topics[t])
      .sorted(),
    points: model.points()
      .filter(point => point.paragraphs.has(paragraph))
      .map(point => point.id)
      .sorted(),
  })

  expect listed == expected.sorted_by(each => (-each.senders, -each.id))
  ids
}

data Addition is Json { paragraph: Int, text: Text }

data Response is Json {
  id: Int,
  group: Int,
  name: Text?,
  publication: Text,
  submitted_at: Moment,
  shared: List<Int>,
  additions: List<Addition>,
  text: Text,
}

data Shared is Json { paragraph: Int, text: Text, senders: Int }

fn check_responses(site: Site, model: Model, ids: Map<Text, Int>) {
  seen = model.entries.map(e => {
    json.decode_strict<Response>(site.admin.get("{site.path}/responses/{site.ids[e.person]}").body)
  })

  for i, entry in model.entries {
    shared = model.shared_text(entry.group)
    own = List
      .filled_by(entry.paragraphs.size, at => at)
      .filter(at => not shared.has(entry.paragraphs[at]))
    expect seen[i] == Response {
      ..seen[i],
      name: if entry.choice is :named { copy entry.person.full_name } else { none },
      publication: entry.choice.name,
      shared: entry.paragraphs.filter(p => shared.has(p)).map(p => ids[p]),
      additions: own.map(at => Addition {
        paragraph: ids[entry.paragraphs[at]],
        text: entry.wording(at),
      }),
      text: entry.text(),
    }

    for j, other in model.entries {
      expect (seen[i].group == seen[j].group) == (entry.group == other.group)
    }

    if model.members(entry.group)[0].person == entry.person {
      check_shared_text(
        site.admin.get("{site.path}/groups/{seen[i].group}/text"),
        model,
        entry.group,
        ids,
      )
    }
  }
}

fn check_shared_text(reply: Reply, model: Model, group: Int, ids: Map<Text, Int>) {
  expected = model.shared_text(group).map(paragraph => {
    senders = model.senders(paragraph).filter(e => e.group == group)
    text = earliest_wording(senders, paragraph) else panic("it has senders")
    Shared { paragraph: ids[paragraph], text, senders: senders.size }
  })

  seen = json.decode_strict<List<Shared>>(reply.json_at("items"))
  expect seen.sorted_by(each => each.paragraph) == expected.sorted_by(each => each.paragraph)
}

data Names is Json { items: List<Text> }
data Example is Json { paragraph: Int, text: Text, name: Text? }

data Argument is Json {
  paragraph: Int? = none,
  text: Text? = none,
  point: Int? = none,
  summary: Text? = none,
  example: Example? = none,
  supporters: Int,
  named: Names,
}

fn names_of(senders: [Entry]) -> Names {
  Names { items: senders.filter(e => e.choice is :named).map(e => copy e.person.full_name) }
}

fn Model.quotable(self, paragraph: Text, is_staff: Bool) -> List<Entry> {
  @senders(paragraph).filter(e => is_staff or e.may_be_quoted(paragraph))
}

fn Model.example_of(self, point: Point, ids: Map<Text, Int>, is_staff: Bool) -> Example? {
  shown = point.paragraphs.filter(p => not @quotable(p, is_staff).is_empty())
  paragraph = try shown.min_by(p => (-@senders(p).size, ids[p]))
  sender = @quotable(paragraph, is_staff)[0]
  Example {
    paragraph: ids[paragraph],
    text: earliest_wording([sender], paragraph) else panic("they sent it"),
    name: if sender.choice is :named { copy sender.person.full_name } else { none },
  }
}

fn Model.argument_of(self, point: Point, ids: Map<Text, Int>, is_staff: Bool) -> Argument? {
  senders = @entries.filter(e => e.paragraphs.any(p => point.paragraphs.has(p)))
  if not is_staff and senders.all(e => e.choice is :confidential) { return none }
  Argument {
    point: point.id,
    summary: point.summary,
    example: @example_of(point, ids, is_staff),
    supporters: senders.size,
    named: names_of(senders),
  }
}

fn check_topic(site: Site, model: Model, ids: Map<Text, Int>, topic: Topic) {
  tagged = model.paragraphs().filter(paragraph => model.tags.has((topic, paragraph)))
  respondents = model.entries.count(e => e.paragraphs.any(p => tagged.has(p)))
  points = model.points().filter(point => point.topic == topic)
  ungathered = tagged.filter(paragraph => not points.any(point => point.paragraphs.has(paragraph)))
  for is_staff in [false, true] {
    var arguments = ungathered.filter_map(paragraph => {
      senders = model.senders(paragraph)
      some(Argument {
        paragraph: ids[paragraph],
        text: try earliest_wording(model.quotable(paragraph, is_staff), paragraph),
        supporters: senders.size,
        named: names_of(senders),
      })
    })

    reader = if is_staff { site.admin } else { anonymous() }
    for point in points {
      supporters = reader.get("{site.point_path(point)}/supporters")
      if model.argument_of(point, ids, is_staff) is some(argument) {
        expect json.decode_strict<Names>(supporters.body) == argument.named
        arguments.push(argument)
      } else {
        expect supporters.status() == 404
      }
    }

    view = reader.get(site.topic_path(topic))
    expect view.int_at("respondents") == respondents
    expect json.decode_strict<List<Argument>>(view.json_at("arguments.items"))
      == arguments.sorted_by(
        each => (
          -each.supporters,
          each.point is none,
          -(each.point else each.paragraph else panic("it has an id")),
        )
      )
  }
}

fn World.check(self) {
  for i, model in @models {
    site = @sites[i]
    ids = check_paragraphs(site, model)
    check_responses(site, model, ids)
    for topic in Topic.all { check_topic(site, model, ids, topic) }
    for entry in model.entries {
      expect @clients[entry.person].get("{site.path}/response").text_at("text") == entry.text()
    }
  }

  expect count_of("select count(*) from st_member") == 1 + Person.all.count(p => @has_account(p))
  expect count_of("select count(*) from paragraph") == @models.sum(model => model.paragraphs().size)
  expect count_of("select count(*) from point") == @models.sum(model => model.points().size)
}

fn World.open() -> World {
  admin = logged_in("admin")
  var world = World {
    sites: [Site { admin, path: "/consultations/1" }, Site { admin, path: "/consultations/2" }],
    models: [Model {}, Model {}],
  }

  for edit site in world.sites {
    for topic in Topic.all { site.add_topic(topic) }
  }

  world
}

test "the server agrees with a plain model" (letters: [Sent; 3], others: [Sent; 2], steps: Steps) {
  set_time_limit(5m)
  with_two_consultations(() => {
    var world = World.open()

    // Start with some responses and tags, so that most steps have something to act on.
    for i, sent in letters { world.take_step(:libraries, :submit(Person.all[i], sent)) }
    for i, sent in others { world.take_step(:buses, :submit(Person.all[i], sent)) }
    for pick in 0..world.models[0].paragraphs().size {
      world.take_step(:libraries, :tag(:hours, pick))
    }

    world.take_step(:buses, :tag(:hours, 0))
    world.check()

    for (consultation, step) in steps {
      world.take_step(consultation, step)
      world.check()
    }
  })
}

type Later = List<(Person, Sent)> where 1 <= it.size <= 4

// The steps above seldom send a letter that's like just one side of a join.
test "letters that follow a join go where the model puts them" (joined: [Sent; 2], later: Later) {
  set_time_limit(5m)
  with_two_consultations(() => {
    var world = World.open()
    for i, sent in joined { world.take_step(:libraries, :submit(Person.all[i], sent)) }
    world.take_step(:libraries, :join(:ann, :bob))
    for (person, sent) in later {
      world.take_step(:libraries, :submit(person, sent))
      world.check()
    }
  })
}

type Rounds = List<(PointStep, Step)> where it.size <= 5

// Few of the first test's steps have a point to act on.
test "points follow the model as letters and tags change" (letters: [Sent; 3], rounds: Rounds) {
  set_time_limit(5m)
  with_two_consultations(() => {
    var world = World.open()
    for i, sent in letters { world.take_step(:libraries, :submit(Person.all[i], sent)) }
    world.take_step(:libraries, :point(:make(:hours, :far, [0, 1])))
    world.take_step(:libraries, :point(:make(:hours, :costly, [2, 2])))
    world.take_step(:libraries, :point(:make(:books, :far, [1, 2])))
    for (change, other) in rounds {
      for step in [Step.point(change), other] {
        world.take_step(:libraries, step)
        world.check()
      }
    }
  })
}
