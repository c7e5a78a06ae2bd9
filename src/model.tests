// Runs generated steps on the server and on a plain model, which calls none of the server's code.
import json
import server/scenarios { TestClient, anonymous }
import ./scene {
  add_topic, count_of, logged_in, own_response, paragraph_on, signed_up, submission, tag_path,
  with_consultation,
}

with scenarios

type Person = ann | bob | cyd | dee
type Point = a | b | c | d | e  // Their paragraphs are equally long.
type Choice = named | anonymous | confidential
type Topic = hours | books
data Sent { first: Point, rest: List<Point>, choice: Choice } where rest.size <= 3

type Step =
  | submit(Person, Sent)
  | withdraw(Person)
  | tag(Topic, Point)
  | join(Person, Person)
  | set_apart(Person)

type Steps = List<Step> where it.size <= 10

// Each person spaces their paragraphs in their own way.
fn wording(person: Person, point: Point) -> Text {
  paragraph_on(point.name).replace(" ", " ".repeat(1 + Int(person)))
}

data Entry { person: Person, points: List<Point>, choice: Choice, group: Int, is_pinned: Bool }

fn Entry.text(self) -> Text {
  @points.map(point => wording(@person, point)).join("\r\n\r\n")
}

type Model { entries: List<Entry> = [], tags: List<(Topic, Point)> = [], groups_made: Int = 0 }

fn Model.entry(self, person: Person) -> Entry? {
  copy try @entries.first_where(e => e.person == person)
}

fn Model.members(self, group: Int) -> List<Entry> { @entries.filter(e => e.group == group) }
fn Model.senders(self, point: Point) -> List<Entry> { @entries.filter(e => e.points.has(point)) }

fn Model.is_shared(self, group: Int, point: Point) -> Bool {
  @members(group).count(e => e.points.has(point)) > 1
}

fn Model.text_of(self, group: Int) -> List<Point> {
  if @members(group) is [only] { return Point.all.filter(point => only.points.has(point)) }
  Point.all.filter(point => @is_shared(group, point))
}

fn common(one: [Point], other: [Point]) -> Int { Point.all.count(p => one.has(p) and other.has(p)) }

fn are_alike(one: [Point], other: [Point]) -> Bool {
  common(one, other) > 0 and 2 * common(one, other) >= min(common(one, one), common(other, other))
}

fn Model.new_group(edit self) -> Int {
  @groups_made += 1
  @groups_made
}

fn Model.submit(edit self, person: Person, points: List<Point>, choice: Choice) {
  before = @entry(person)
  @entries.retain(e => e.person != person)
  if before is some(old_entry) {
    is_same = Point.all.all(p => points.has(p) == old_entry.points.has(p))
    if is_same or (old_entry.is_pinned and are_alike(points, old_entry.points)) {
      return @entries.push(Entry { ..old_entry, points, choice })
    }
  }

  alike = range_of(@groups_made).filter(group => are_alike(points, @text_of(group)))
  best = alike.min_by(group => (-common(points, @text_of(group)), @text_of(group).size, group))
  loose = alike.filter(group => @members(group) is [only] and not only.is_pinned)
  group = best else @new_group()
  for edit entry in @entries {
    if loose.has(entry.group) { entry.group = group }
  }

  @entries.push(Entry { person, points, choice, group, is_pinned: false })
}

fn range_of(last: Int) -> List<Int> { List.filled_by(last, i => i + 1) }

// The server's side. An account goes with its response, so people sign up as they need to.
type Site {
  admin: TestClient,
  clients: Map<Person, TestClient> = Map(),
  ids: Map<Person, Int> = Map(),
}

fn Site.group_of(self, person: Person) -> Int {
  @admin.get("/consultations/1/responses/{@ids[person]}").int_at("group")
}

fn Site.paragraph_of(self, point: Point) -> Int {
  listed = @admin.get("/consultations/1/paragraphs")
  for i in 0..listed.int_at("items.size") {
    if listed.text_at("items.{i}.text").ends_with(" {point.name}.") {
      return listed.int_at("items.{i}.id")
    }
  }

  panic("a paragraph that was sent isn't listed")
}

fn take_step(edit site: Site, edit model: Model, step: Step) {
  match step {
    :submit(person, sent) => {
      is_first = model.entry(person) is none
      if is_first { site.clients[person] = signed_up(person.name) }
      model.submit(person, [sent.first] + sent.rest, sent.choice)
      text = model.entry(person)?.text() else panic("it was just submitted")
      reply =
        site.clients[person].put(own_response, submission(person.name, text, sent.choice.name))
      expect reply.status() == if is_first { 201 } else { 200 }
      site.ids[person] = reply.int_at("id")
    }
    :withdraw(person) => if model.entry(person) is not none {
      expect site.clients[person].delete(own_response).status() == 204
      model.entries.retain(e => e.person != person)
    }
    :tag(topic, point) => if not model.senders(point).is_empty() {
      expect site.admin.put(tag_path(Int(topic) + 1, site.paragraph_of(point)), "").status() == 204
      model.tags.push_unique((topic, point))
    }
    :join(one, other) => if (model.entry(one), model.entry(other)) is (some(into), some(from)) {
      body = "\{\"groups\":[{site.group_of(other)}]}"
      status = site.admin.post("/consultations/1/groups/{site.group_of(one)}/join", body).status()
      expect status == if into.group == from.group { 400 } else { 200 }
      if status == 400 { return }
      for edit entry in model.entries {
        if entry.group == from.group { entry.group = into.group }
        if entry.group == into.group { entry.is_pinned = true }
      }
    }
    :set_apart(person) => if model.entry(person) is some(moved) {
      body = "\{\"move\":\{\"responses\":[{site.ids[person]}]}}"
      status =
        site.admin.post("/consultations/1/groups/{site.group_of(person)}/divide", body).status()
      expect status == if model.members(moved.group).size > 1 { 201 } else { 409 }
      if status == 409 { return }
      group = model.new_group()
      for edit entry in model.entries {
        if entry.group == moved.group { entry.is_pinned = true }
        if entry.person == person { entry.group = group }
      }
    }
  }

  model.tags = model.tags.filter(((_, point)) => not model.senders(point).is_empty())
}

fn check_responses(site: Site, model: Model) {
  seen = model.entries.map(e => site.admin.get("/consultations/1/responses/{site.ids[e.person]}"))
  for i, entry in model.entries {
    expect seen[i].text_at("text") == entry.text()
    expect seen[i].contains(entry.person.name) == (entry.choice is :named)
    own = entry.points.filter(point => not model.is_shared(entry.group, point))
    expect seen[i].int_at("additions.size") == own.size
    for at, point in own {
      expect seen[i].text_at("additions.{at}.text") == wording(entry.person, point)
    }

    for j, other in model.entries {
      expect (seen[i].int_at("group") == seen[j].int_at("group")) == (entry.group == other.group)
    }
  }

  expect count_of("select count(*) from st_member") == model.entries.size + 1
  expect count_of("select count(*) from paragraph")
    == Point.all.count(p => not model.senders(p).is_empty())
}

fn check_public_view(model: Model, topic: Topic) {
  view = anonymous().get("/consultations/1/topics/{Int(topic) + 1}")
  tagged = Point.all.filter(point => model.tags.has((topic, point)))
  expect view.int_at("respondents") == model.entries.count(e => e.points.any(p => tagged.has(p)))

  shown = tagged.filter(point => model.senders(point).any(e => e.choice is not :confidential))
  arguments = json.parse(view.body).at("arguments").at("items").items().list()
  expect arguments.size == shown.size
  for point in shown {
    senders = model.senders(point)
    allowed = senders.filter(e => e.choice is not :confidential).map(e => wording(e.person, point))
    argument = arguments.first_where(each => allowed.has(each.at("text").as_text() else ""))
      else panic("an argument is missing")
    expect argument.at("supporters").int() == senders.size
    named = senders.filter(e => e.choice is :named).map(e => copy e.person.name)
    expect argument.at("named").at("items").decode<List<Text>>().sorted() == named.sorted()
  }
}

test "the server agrees with a plain model" (letters: [Sent; 3], steps: Steps) {
  set_time_limit(5m)
  with_consultation(() => {
    var site = Site { admin: logged_in("admin") }, model = Model {}
    for topic in Topic.all { expect add_topic(site.admin, topic.name).status() == 201 }

    // Start with some responses and tags, so that most steps have something to act on.
    for i, sent in letters {
      take_step(edit site, edit model, :submit(Person.all[i], sent))
      take_step(edit site, edit model, :tag(:hours, sent.first))
    }

    for step in steps {
      take_step(edit site, edit model, step)
      check_responses(site, model)
      for topic in Topic.all { check_public_view(model, topic) }
    }
  })
}
