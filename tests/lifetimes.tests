// Mixes a person's choices with reorganizations at random, and checks the rules after each step.

import consent { Act, Catalog, Confirmation, Decision, Entry, Problem, Row, Topic }
import ./samples { day, named, said, shop }

// A number picks one of the names that there are at the time.
pub type Step =
  | accept(u8, u8)
  | refuse(u8, u8)
  | confirm(u8, u8)
  | pause(u8, u8)
  | add(u8, Bool, Bool)
  | add_branch(u8)
  | split(u8)
  | merge(u8, u8)
  | rename(u8)
  | move(u8, u8)
  | drop(u8)

type Steps = List<Step> where it.size <= 20

const channels: List<Text> = ["all", "email", "phone", "sms"]

// A topic's old branches are those that it was moved out of, those that were replaced while it was
// within them, and those of the topics that it replaced or was put beneath. Its old names are those
// of the topics that it replaced, and its sources are those that it replaced by merges alone.
// `fates` says what became of each topic that's gone.
pub type World {
  pub catalog: Catalog,
  pub history: List<Entry> = [],
  pub used_names: List<Text> = [],
  old_branches: Map<Text, Set<Text>> = Map(),
  old_names: Map<Text, Set<Text>> = Map(),
  sources: Map<Text, List<Text>> = Map(),
  emptied: List<Text> = [],
  fates: Map<Text, Text> = Map(),
  pub today: Int = 0,
}

fn World.new(take catalog: Catalog) -> World {
  var world = World { catalog }
  world.used_names = world.topics()
  for name in world.topics() { world.old_branches[name] = Set() }
  world
}

pub fn pick(names: [Text], number: u8) -> Text { names[Int(number) % names.size] }

fn World.rows(self) -> List<Row> { @catalog.topic_overview([], "email", day(0)) }

fn World.topics(self) -> List<Text> { @rows().map(row => row.name) }

// Returns the rows beneath a topic.
fn World.beneath(self, topic: Str) -> List<Row> {
  rows = @rows()
  at = rows.find_where(row => row.name == topic) else panic("no such topic")
  rest = rows[at + 1..]
  rest[..rest.find_where(row => row.depth <= rows[at].depth) else rest.size].list()
}

// Returns the branches that a topic is in.
fn World.above(self, topic: Str) -> List<Text> {
  var path = List<Text>()
  for row in @rows() {
    path.truncate(row.depth)
    if row.name == topic { break }
    path.push(row.name)
  }

  path
}

fn World.leaves(self) -> List<Text> {
  rows = @rows()
  var leaves = List<Text>()
  for at, row in rows {
    if not (rows.get(at + 1) is some(next) and next.depth > row.depth) { leaves.push(row.name) }
  }

  leaves
}

// Returns the names, old and new, of some topics.
fn World.names_of(self, topics: [Text]) -> Set<Text> {
  var names = Set.of(topics)
  for topic in topics { names.add_all(@old_names.get(topic) else Set()) }
  names
}

// Asks about today, with some further entries at the end of the history.
fn World.ask(self, topic: Str, channel: Str, more: [Entry] = []) -> Decision {
  @catalog.decide(@history + more, topic, channel, day(@today))
}

fn World.say(edit self, act: Act, topic: u8, channel: u8) {
  @history.push(said(act, pick(@used_names, topic), @today, pick(channels, channel)))
}

fn World.fresh_name(edit self) -> Text {
  name = "topic {@used_names.size}"
  @used_names.push(name)
  name
}

fn World.take_step(edit self, step: Step) {
  @today += 1
  before = copy self
  topics = @topics()
  match step {
    :accept(topic, channel) => @say(:accept, topic, channel)
    :refuse(topic, channel) => @say(:refuse, topic, channel)
    :confirm(topic, channel) => @say(:confirm, topic, channel)
    :pause(topic, channel) => @say(:pause(day(@today + 3)), topic, channel)
    :add(parent, is_on, is_strict) => {
      confirmation: Confirmation = if is_strict { :good_for(24h * 4) } else { :not_needed }
      topic = Topic {
        name: @fresh_name(),
        on_by_default: if is_on { ["all"] } else { [] },
        confirmation,
      }

      @catalog.add_topic(topic, under: pick(topics, parent))
      @old_branches[topic.name] = @old_branches[pick(topics, parent)]
      expect_inherited(before, self, pick(topics, parent), topic.name)
    }
    :add_branch(above) => {
      name = @fresh_name()
      @catalog.add_branch(Topic { name }, above: pick(topics[1..], above))
      @old_branches[name] = @old_branches[@above(name).last() else panic("it isn't the root")]
      for leaf in before.leaves() {
        for channel in channels { expect @ask(leaf, channel) == before.ask(leaf, channel) }
      }
    }
    :split(source) => @split(before, pick(topics[1..], source))
    :merge(one, other) => @merge(before, [pick(topics[1..], one), pick(topics[1..], other)])
    :rename(source) => @merge(before, [pick(topics[1..], source)])
    :move(topic, parent) => @move(before, pick(topics[1..], topic), pick(topics, parent))
    :drop(topic) => @drop(before, pick(topics[1..], topic))
  }

  if step is :add_branch(_) | :split(_) | :merge(_, _) | :rename(_) | :move(_, _) | :drop(_) {
    expect_nothing_turned_on(before, self)
  }
}

// Someone who had refused each leaf by name gets nothing from a reorganization.
fn expect_nothing_turned_on(before: World, after: World) {
  refusals = before.leaves().map(leaf => said(:refuse, leaf, 0))
  history = refusals + [said(:accept, "all", before.today)]
  expect after.catalog.state(history, "all", "all", day(after.today)) == :off
}

// A new subtopic is refused wherever a parent that was a leaf was.
fn expect_inherited(before: World, after: World, parent: Str, subtopic: Str) {
  if not before.leaves().has(parent) { return }
  for channel in channels {
    expect (before.ask(parent, channel) is :refused(_))
      == (after.ask(subtopic, channel) is :refused(_))
  }
}

fn World.note_heir(edit self, before: World, heir: Str, sources: [Text]) {
  @old_names[heir] = @names_of(sources)
  @old_branches[heir] = Set.of(sources)
  for source in sources {
    @fates[source] = "has been replaced by others"
    @old_branches[heir].add_all(before.old_branches[source])
    for row in before.beneath(source) { @old_branches[row.name].add(source) }
  }
}

fn World.split(edit self, before: World, source: Str) {
  var parts: List<Text> = [@fresh_name(), @fresh_name()]
  beneath = @beneath(source)
  var homes = Map<Text, Text>()
  for at, row in beneath.filter(row => row.depth == beneath[0].depth) {
    homes[row.name] = parts[at % 2]
  }

  // A branch with one subtopic can only be split into one part.
  if homes.size == 1 {
    expect @catalog.split(source, named([parts[0], parts[1]]), homes) fails :empty_part(_)
    parts.truncate(1)
    _ = @used_names.pop()
  }

  @catalog.split(source, parts.map(name => Topic { name }), homes)
  for part in parts { @note_heir(before, part, [source]) }
  for leaf in before.leaves() {
    for heir in if leaf == source { parts } else { [leaf] } {
      for channel in channels { expect @ask(heir, channel) == before.ask(leaf, channel) }
    }
  }
}

fn World.merge(edit self, before: World, sources: [Text]) {
  name = "merged on {@today}"
  @catalog.merge(sources.map(source => source[..]), Topic { name }) catch e {
    expect e is :listed_twice(_) | :not_siblings(_, _) | :leaf_and_branch(_, _)
    return
  }

  @used_names.push(name)
  @note_heir(before, name, sources)
  @sources[name] = sources + sources.flat_map(source => @sources.get(source) else [])
  for channel in channels {
    answers = sources.map(source => before.ask(source, channel))
    merged = @ask(name, channel)
    expect answers.has(merged)
    expect merged.is_yes() == answers.all(answer => answer.is_yes())
    expect (merged is :refused(_)) == answers.any(answer => answer is :refused(_))
    for leaf in before.leaves() {
      if not sources.has(leaf) { expect @ask(leaf, channel) == before.ask(leaf, channel) }
    }
  }
}

fn World.move(edit self, before: World, topic: Str, parent: Str) {
  moved = @beneath(topic).map(row => row.name) + [topic]
  @catalog.move(topic, parent, day(@today)) catch e {
    expect e
      == if moved.has(parent) { Problem.beneath_itself(topic) } else { :beneath_a_leaf(parent) }
    expect moved.has(parent) or before.leaves().has(parent)
    return
  }

  for leaf in before.leaves() {
    for channel in channels {
      was = before.ask(leaf, channel)
      now = @ask(leaf, channel)
      if was is :refused(_) { expect now is :refused(_) }
      if not was.is_yes() { expect not now.is_yes() }
      if not moved.has(leaf) { expect now == was }
    }
  }

  // What's still on is on for the same reason, unless it has come to need a confirmation.
  yeses = @above(topic).map(branch => said(:accept, branch, @today))
  for leaf in before.leaves().filter(leaf => moved.has(leaf)) {
    for yes in yeses {
      now = @ask(leaf, "email", [yes])
      if now is :accepted(_) | :on_by_default { expect now == before.ask(leaf, "email", [yes]) }
    }
  }

  // Accepting a branch that it stays in still lifts a refusal of that or a broader one, by any
  // name, unless the refusal stands against a new subtopic of its new parent.
  var probed = copy before.catalog
  probed.add_topic(Topic { name: "probe" }, under: parent)
  kept = before.above(topic).filter(branch => @above(topic).has(branch))
  then = day(@today + 2)
  for depth, branch in kept {
    for name in @names_of(kept[..=depth]) {
      history = [said(:refuse, name, @today + 1), said(:accept, branch, @today + 2)]
      if [topic, "probe"].all(
        each => probed.decide(history, each, "sms", then) is not :refused(_)
      ) {
        expect @catalog.decide(history, topic, "sms", then) is not :refused(_)
      }
    }
  }

  // Someone who refused any branch above the topic, just before it arrived, doesn't get it.
  for branch in @above(topic) {
    history = @history + [said(:refuse, branch, @today)]
    expect @catalog.state(history, topic, "all", day(@today)) == :off
  }

  if before.above(topic) == @above(topic) { return }  // It was already there.
  for leaf in @leaves().filter(leaf => moved.has(leaf)) {
    @expect_refusals_to_hold(leaf, joined: @above(topic)[kept.size..])
  }

  left = before.above(topic).filter(branch => not @above(topic).has(branch))
  for name in moved {
    @old_branches[name].extend(left)
    @old_branches[name].add_all(before.old_branches[parent])
  }

  @note_emptied(before)
  for branch in left.filter(name => not @topics().has(name)) {
    // Accepting the topic's new branch doesn't lift a refusal of the emptied one.
    history = @history + [said(:refuse, branch, @today + 1), said(:accept, parent, @today + 2)]
    expect @catalog.state(history, topic, "sms", day(@today + 2)) == :off
  }
}

// A refusal of a branch that a topic has just joined, by any name that reaches the topic, stands
// against the acceptances of all that's broader, whenever they were made and by whatever name.
fn World.expect_refusals_to_hold(self, leaf: Str, joined: [Text]) {
  path = @above(leaf) + [leaf]
  for depth, branch in path {
    if not joined.has(branch) { continue }
    above = @names_of(path[..depth])
    for name in @names_of([branch]) {
      // An old name isn't narrower than a branch that has been within it, as in a split's other
      // part.
      if name != branch and path[..depth].any(each => @old_branches[each].has(name)) { continue }
      no = said(:refuse, name, 0)
      if @catalog.decide([no], leaf, "email", day(@today)) != :refused(no) { continue }
      broader = if name == branch { @names_of(path[..=depth]) } else { above }
      yeses = broader.difference(@names_of(path[depth + 1..]))
        .filter(each => each != name)
        .keys()
        .flat_map(each => List.filled_by(@today + 1, on => said(:accept, each, on + 1)))
      expect @catalog.decide(yeses + [no], leaf, "email", day(@today + 1)) == :refused(no)
    }
  }
}

// A name is emptied once no topic that's left has ever had it.
fn World.note_emptied(edit self, before: World) {
  in_use = @names_of(@topics())
  for name in before.topics() {
    if not in_use.has(name) { @fates[name] = "was emptied at {day(@today)}" }
  }

  @emptied = @used_names.filter(name => not in_use.has(name))
}

fn World.drop(edit self, before: World, topic: Str) {
  dropped = @beneath(topic).map(row => row.name) + [topic]
  remaining = @leaves().filter(leaf => not dropped.has(leaf))
  now = day(@today)
  if remaining.is_empty() {
    expect @catalog.drop(topic, now) fails :last_topic(_)
    return
  }

  @catalog.drop(topic, now)
  @note_emptied(before)
  expect @leaves() == remaining
  for name in dropped {
    @fates[name] = "was dropped at {now}"
    expect @catalog.decide(@history, name, "all", now) fails :dropped_topic(_, at) and at == now
  }

  // Every other leaf keeps its answer and its reason, whatever was said up to the drop.
  for leaf in remaining {
    for on in 0..=@today + 5 {
      expect @catalog.decide(@history, leaf, "sms", day(on))
        == before.catalog.decide(@history, leaf, "sms", day(on))
    }

    for name in @used_names {
      for act in [Act.accept, Act.refuse, Act.confirm, Act.pause(now + 24h), Act.resume] {
        more = [said(act, name, @today)]
        expect @ask(leaf, "email", more) == before.ask(leaf, "email", more)
      }
    }
  }
}

// An emptied branch's name turns off just what used to be in it, and never turns anything on.
fn World.expect_old_links_to_work(self) {
  var later = copy self
  later.today += 2
  for leaf in @leaves() {
    was = later.ask(leaf, "email")
    for branch in @emptied {
      no = said(:refuse, branch, @today + 1)
      pause = said(:pause(day(@today + 9)), branch, @today + 1)
      yeses = [Act.accept, Act.confirm, Act.resume].map(act => said(act, branch, later.today))
      expect later.ask(leaf, "email", yeses) == was
      if @old_branches[leaf].has(branch) {
        is_wanted = was.is_yes() or was is :paused(_)
        expect later.ask(leaf, "email", yeses + [no]) == :refused(no)
        expect later.ask(leaf, "email", yeses + [pause])
          == if is_wanted { :paused(pause) } else { was }
        yes = said(:accept, leaf, later.today, "email")
        expect later.ask(leaf, "email", [no, yes]) is not :refused(_)
      } else {
        expect later.ask(leaf, "email", [no, pause]) == was
      }
    }
  }
}

// No name, old or new, turns on a topic that isn't beneath it, or lifts a narrower refusal.
fn World.expect_names_to_keep_their_places(self) {
  var later = copy self
  later.today += 1
  for leaf in @leaves() {
    path = @above(leaf) + [leaf]
    for depth, branch in path {
      within = @names_of(path[depth..])
      others = @used_names.filter(name => not within.has(name))
      yeses = others.map(name => said(:accept, name, later.today))
      no = said(:refuse, branch, 0)
      expect @catalog.decide(yeses + [no], leaf, "email", day(later.today)) == :refused(no)
    }

    above = @names_of(path)
    strangers = @used_names.filter(name => not above.has(name))
    for act in [Act.accept, Act.confirm, Act.resume] {
      entries = strangers.map(name => said(act, name, later.today))
      expect later.ask(leaf, "email", entries) == later.ask(leaf, "email")
    }
  }
}

// However the tree came about, the person's next choices work as they would in a new one.
fn World.expect_choices_to_work(self) {
  var later = copy self
  later.today += 9
  first = later.today - 1
  second = later.today
  for row in @catalog.topic_overview(@history, "all", day(@today)) {
    expect row.state == @catalog.state(@history, row.name, "all", day(@today))
    no = said(:refuse, row.name, first)
    expect @catalog.state(@history + [no], row.name, "all", day(first)) == :off
    for narrow in @beneath(row.name) {
      choices = [said(:refuse, narrow.name, first), said(:accept, row.name, second)]
      expect later.ask(narrow.name, "email", choices) is :refused(_)
    }
  }

  for leaf in @leaves() {
    choices = [said(:accept, leaf, first, "sms"), said(:confirm, leaf, second, "sms")]
    expect later.ask(leaf, "sms", choices).is_yes()
  }
}

test "no reorganization lifts a refusal, or keeps a later choice from working" (steps: Steps) {
  var world = World.new(shop())
  for step in steps { world.take_step(step) }
  world.expect_choices_to_work()
  world.expect_old_links_to_work()
}

// Steps alone seldom empty a branch, so each round also moves a topic into a branch.
pub type Round { step: Step, topic: u8, branch: u8 }
pub type Rounds = List<Round> where it.size <= 12

fn World.move_picked(edit self, topic: u8, under: u8) {
  topics = @topics()
  leaves = @leaves()
  branches = topics.filter(name => not leaves.has(name))
  @today += 1
  @move(copy self, pick(topics[1..], topic), pick(branches, under))
}

pub fn World.after(rounds: [Round]) -> World {
  var catalog = shop()
  for leaf in ["offers", "news", "receipts", "tips"] {
    catalog.add_branch(Topic { name: "all {leaf}" }, above: leaf)
  }

  var world = World.new(catalog)
  for round in rounds {
    world.take_step(round.step)
    world.move_picked(round.topic, round.branch)
  }

  world
}

test "the name of an emptied branch works, however the tree is reorganized" (rounds: Rounds) {
  World.after(rounds).expect_old_links_to_work()
}

// Moves all of a branch's subtopics to the root.
fn World.empty(edit self, branch: Str) {
  beneath = @beneath(branch)
  for row in beneath.filter(row => row.depth == beneath[0].depth) {
    @today += 1
    @move(copy self, row.name, "all")
  }
}

test "every name that an emptied branch has had works" (rounds: Rounds, renamed: u8) {
  var world = World.after(rounds)
  world.take_step(:rename(renamed))
  for name in world.topics().filter(name => world.old_names.has(name)) {
    if world.topics().has(name) { world.empty(name) }
  }

  world.expect_old_links_to_work()
}

test "every name that a dropped topic has had works" (rounds: Rounds, dropped: [u8; 3]) {
  var world = World.after(rounds)
  for topic in dropped { world.take_step(:drop(topic)) }
  world.expect_old_links_to_work()
  world.expect_names_to_keep_their_places()
}

test "each call that needs a topic says what became of it" (rounds: Rounds) {
  world = World.after(rounds)
  var catalog = copy world.catalog
  now = day(world.today)
  new = Topic { name: "new" }
  for name, fate in world.fates {
    words = "the topic {name} {fate}"
    expect catalog.decide([], name, "all", now) fails e and "{e}" == words
    expect catalog.state([], name, "all", now) fails e and "{e}" == words
    expect catalog.channel_overview([], name, now) fails e and "{e}" == words
    expect catalog.add_topic(new, under: name) fails e and "{e}" == words
    expect catalog.add_branch(new, above: name) fails e and "{e}" == words
    expect catalog.split(name, [new]) fails e and "{e}" == words
    expect catalog.merge([name], new) fails e and "{e}" == words
    expect catalog.move(name, under: "all", at: now) fails e and "{e}" == words
    expect catalog.move(world.leaves()[0], under: name, at: now) fails e and "{e}" == words
    expect catalog.drop(name, now) fails e and "{e}" == words
  }
}

type Moves = List<(u8, u8)> where it.size <= 8

// Makes some moves, and ends by emptying a branch that may have been renamed partway through them.
fn after_emptying(moves: Moves, renamed_at: Int?) -> World {
  var world = World.after([]), branch: Text = "account"
  for at, (topic, under) in moves {
    if at == renamed_at {
      world.merge(copy world, [branch])
      branch = "merged on {world.today}"
    }

    // A renamed branch keeps its place, so the same numbers pick the same topics.
    world.move_picked(topic, under)
    if not world.topics().has(branch) { return world }
  }

  world.empty(branch)
  world
}

test "refusing an emptied branch works the same whether or not it was renamed" (moves: Moves) {
  plain = after_emptying(moves, none)
  no = said(:refuse, "account", plain.today + 1)
  then = day(plain.today + 2)
  for at in 0..moves.size {
    renamed = after_emptying(moves, at)
    for name in plain.topics() {
      yes = said(:accept, name, plain.today + 2)
      for leaf in plain.leaves() {
        // An old name already reaches what left after the renaming, and its refusals stay as
        // strong.
        earlier = said(:refuse, "account", plain.today)
        if renamed.catalog.decide([earlier, yes], leaf, "sms", then) is :refused(_) {
          expect renamed.catalog.decide([no, yes], leaf, "sms", then) == :refused(no)
        } else {
          expect renamed.catalog.decide([no, yes], leaf, "sms", then)
            == plain.catalog.decide([no, yes], leaf, "sms", then)
        }
      }
    }
  }
}

test "at one instant a source and its new name never lift each other's refusal" (
  rounds: Rounds,
  last: Step,
) {
  var world = World.after(rounds)
  world.take_step(last)
  leaves = world.leaves()
  then = day(world.today + 1)
  for heir, sources in world.sources {
    for source in sources {
      for on in 0..=world.today + 1 {
        for (refused, accepted) in [(source, heir), (heir, source)] {
          no = said(:refuse, refused, on)
          history = [no, said(:accept, accepted, on)]
          for leaf in leaves {
            if world.catalog.decide([no], leaf, "email", then) == :refused(no) {
              expect world.catalog.decide(history, leaf, "email", then) == :refused(no)
            }
          }
        }
      }
    }
  }
}

test "accepting a renamed topic does what accepting it would have without the renaming" (
  rounds: Rounds,
  picked: u8,
  moves: Moves,
) {
  var plain = World.after(rounds), renamed = copy plain
  old_name = pick(plain.topics()[1..], picked)
  renamed.merge(copy renamed, [old_name])
  new_name = "merged on {renamed.today}"
  for (topic, under) in moves {
    plain.move_picked(topic, under)
    renamed.move_picked(topic, under)
  }

  on = plain.today + 1
  afterward = [said(:refuse, "all", on + 1), said(:accept, "all", on + 2)]
  for at, leaf in plain.leaves() {
    for refused in plain.names_of([old_name]) {
      no = said(:refuse, refused, 0)
      for now in [day(on), day(on + 2)] {
        expect renamed.catalog.state(
          [no, said(:accept, new_name, on)] + afterward,
          renamed.leaves()[at],
          "email",
          now,
        ) == plain.catalog.state([no, said(:accept, old_name, on)] + afterward, leaf, "email", now)
      }
    }
  }
}

test "a name only turns on what's beneath it, however the tree is reorganized" (rounds: Rounds) {
  World.after(rounds).expect_names_to_keep_their_places()
}

test "merging two topics and moving them gives the same answers in either order" (
  rounds: Rounds,
  leaf: u8,
  branch: u8,
) {
  var world = World.after(rounds)
  leaves = world.leaves()
  under = pick(world.topics().filter(name => not leaves.has(name)), branch)
  one = pick(leaves, leaf)
  parent = world.above(one).last() else panic("it isn't the root")
  world.catalog.add_topic(Topic { name: "other", on_by_default: ["all"] }, under: parent)
  today = world.today + 1

  var merged_first = copy world.catalog, moved_first = copy world.catalog
  merged_first.merge([one, "other"], Topic { name: "both" })
  merged_first.move("both", under, day(today))
  for source in [one, "other"] { moved_first.move(source, under, day(today)) }
  moved_first.merge([one, "other"], Topic { name: "both" })

  for name in world.used_names {
    for source in [one, "other"] {
      for (first, second) in [
        (Act.refuse, Act.accept),
        (:pause(day(99)), :resume),
        (:accept, :confirm),
      ] {
        history = world.history + [said(first, name, today - 1), said(second, source, today)]
        expect merged_first.state(history, "both", "email", day(today))
          == moved_first.state(history, "both", "email", day(today))
      }
    }
  }
}
