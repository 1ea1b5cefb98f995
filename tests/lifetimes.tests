// Mixes a person's choices with reorganizations at random, and checks the rules after each step.

import consent { Act, Catalog, Confirmation, Decision, Entry, Problem, Row, Topic }
import ./shop { day, named, said, shop }

// A number picks one of the names that there are at the time.
type Step =
  | accept(u8, u8)
  | refuse(u8, u8)
  | confirm(u8, u8)
  | pause(u8, u8)
  | add(u8, Bool, Bool)
  | add_branch(u8)
  | split(u8)
  | merge(u8, u8)
  | move(u8, u8)

type Steps = List<Step> where it.size <= 20

const channels: List<Text> = ["all", "email", "phone", "sms"]

type World { catalog: Catalog, history: List<Entry> = [], used_names: List<Text>, today: Int = 0 }

fn pick(names: [Text], number: u8) -> Text { names[Int(number) % names.size] }

fn World.rows(self) -> List<Row> { @catalog.topic_overview([], "email", day(0)) }

fn World.topics(self) -> List<Text> { @rows().map(row => row.name) }

// Returns the rows beneath a topic.
fn World.beneath(self, topic: Str) -> List<Row> {
  rows = @rows()
  at = rows.find_where(row => row.name == topic) else panic("no such topic")
  rest = rows[at + 1..]
  rest[..rest.find_where(row => row.depth <= rows[at].depth) else rest.size].list()
}

fn World.leaves(self) -> List<Text> {
  rows = @rows()
  var leaves = List<Text>()
  for at, row in rows {
    if not (rows.get(at + 1) is some(next) and next.depth > row.depth) { leaves.push(row.name) }
  }

  leaves
}

// Asks about today, with some further entries at the end of the history.
fn World.ask(self, topic: Str, channel: Str, more: [Entry] = []) -> Decision {
  @catalog.decide(@history + more, topic, channel, day(@today))
}

fn World.say(edit self, act: Act, topic: u8, channel: u8) {
  @history.push(said(act, pick(@used_names, topic), @today, pick(channels, channel)))
}

fn World.fresh_name(edit self) -> Text {
  name = "topic {@used_names.size}"
  @used_names.push(name)
  name
}

fn World.take_step(edit self, step: Step) {
  @today += 1
  before = copy self
  topics = @topics()
  match step {
    :accept(topic, channel) => @say(:accept, topic, channel)
    :refuse(topic, channel) => @say(:refuse, topic, channel)
    :confirm(topic, channel) => @say(:confirm, topic, channel)
    :pause(topic, channel) => @say(:pause(day(@today + 3)), topic, channel)
    :add(parent, is_on, is_strict) => {
      confirmation: Confirmation = if is_strict { :good_for(24h * 4) } else { :not_needed }
      topic = Topic {
        name: @fresh_name(),
        on_by_default: if is_on { ["all"] } else { [] },
        confirmation,
      }

      @catalog.add_topic(topic, under: pick(topics, parent))
      expect_inherited(before, self, pick(topics, parent), topic.name)
    }
    :add_branch(above) => {
      name = @fresh_name()
      @catalog.add_branch(Topic { name }, above: pick(topics[1..], above))
      for leaf in before.leaves() {
        for channel in channels { expect @ask(leaf, channel) == before.ask(leaf, channel) }
      }
    }
    :split(source) => @split(before, pick(topics[1..], source))
    :merge(one, other) => @merge(before, pick(topics[1..], one), pick(topics[1..], other))
    :move(topic, parent) => @move(before, pick(topics[1..], topic), pick(topics, parent))
  }
}

// A new subtopic is refused wherever a parent that was a leaf was.
fn expect_inherited(before: World, after: World, parent: Str, subtopic: Str) {
  if not before.leaves().has(parent) { return }
  for channel in channels {
    expect (before.ask(parent, channel) is :refused(_))
      == (after.ask(subtopic, channel) is :refused(_))
  }
}

fn World.split(edit self, before: World, source: Str) {
  parts = [@fresh_name(), @fresh_name()]
  beneath = @beneath(source)
  var homes = Map<Text, Text>()
  for at, row in beneath {
    if row.depth == beneath[0].depth { homes[row.name] = parts[at % 2] }
  }

  @catalog.split(source, named([parts[0], parts[1]]), homes)
  for leaf in before.leaves() {
    for heir in if leaf == source { parts.list() } else { [leaf] } {
      for channel in channels { expect @ask(heir, channel) == before.ask(leaf, channel) }
    }
  }
}

fn World.merge(edit self, before: World, one: Str, other: Str) {
  name = "merged on {@today}"
  @catalog.merge([one, other], Topic { name }) catch e {
    expect e is :listed_twice(_) | :not_siblings(_, _) | :leaf_and_branch(_, _)
    return
  }

  @used_names.push(name)
  for channel in channels {
    sources = [before.ask(one, channel), before.ask(other, channel)]
    merged = @ask(name, channel)
    expect sources.has(merged)
    expect merged.is_yes() == sources.all(source => source.is_yes())
    expect (merged is :refused(_)) == sources.any(source => source is :refused(_))
    for leaf in before.leaves() {
      if leaf != one and leaf != other { expect @ask(leaf, channel) == before.ask(leaf, channel) }
    }
  }
}

fn World.move(edit self, before: World, topic: Str, parent: Str) {
  moved = @beneath(topic).map(row => row.name) + [topic]
  @catalog.move(topic, parent, day(@today)) catch e {
    expect e
      == if moved.has(parent) { Problem.beneath_itself(topic) } else { :beneath_a_leaf(parent) }
    expect moved.has(parent) or before.leaves().has(parent)
    return
  }

  for leaf in before.leaves() {
    for channel in channels {
      was = before.ask(leaf, channel)
      now = @ask(leaf, channel)
      if was is :refused(_) { expect now is :refused(_) }
      if not was.is_yes() { expect not now.is_yes() }
      if not moved.has(leaf) { expect now == was }
    }
  }

  // Someone who refused any branch above the topic, just before it arrived, doesn't get it.
  for branch in @topics().filter(name => @beneath(name).any(row => row.name == topic)) {
    history = @history + [said(:refuse, branch, @today)]
    expect @catalog.state(history, topic, "all", day(@today)) == :off
  }
}

// However the tree came about, the person's next choices work as they would in a new one.
fn World.expect_choices_to_work(self) {
  var later = copy self
  later.today += 9
  first = later.today - 1
  second = later.today
  for row in @catalog.topic_overview(@history, "all", day(@today)) {
    expect row.state == @catalog.state(@history, row.name, "all", day(@today))
    no = said(:refuse, row.name, first)
    expect @catalog.state(@history + [no], row.name, "all", day(first)) == :off
    for narrow in @beneath(row.name) {
      choices = [said(:refuse, narrow.name, first), said(:accept, row.name, second)]
      expect later.ask(narrow.name, "email", choices) is :refused(_)
    }
  }

  for leaf in @leaves() {
    choices = [said(:accept, leaf, first, "sms"), said(:confirm, leaf, second, "sms")]
    expect later.ask(leaf, "sms", choices).is_yes()
  }
}

test "no reorganization lifts a refusal, or keeps a later choice from working" (steps: Steps) {
  var world = World { catalog: shop(), used_names: [] }
  world.used_names = world.topics()
  for step in steps { world.take_step(step) }
  world.expect_choices_to_work()
}
