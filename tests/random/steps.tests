// Takes a world through random choices and reorganizations, and checks each change as it's made.

import consent { Act, Confirmation, Problem, Topic }
import ../samples { day, said, shop }
import ./plumbing { Move, Round, pick }
import ./world { World }

// A number picks one of the names that there are at the time.
pub type Step =
  | accept(u8, u8)
  | refuse(u8, u8)
  | confirm(u8, u8)
  | pause(u8, u8)
  | add(u8, Bool, Bool)
  | add_branch(u8)
  | split(u8)
  | merge(u8, u8)
  | rename(u8)
  | move(u8, u8)
  | drop(u8)

pub type Rounds = List<Round<Step>> where it.size <= 12

const channels: List<Text> = ["all", "email", "phone", "sms"]

// Starts from the shop, with a further branch above each leaf.
pub fn world_after(rounds: [Round<Step>]) -> World {
  var catalog = shop()
  for leaf in ["offers", "news", "receipts", "tips"] {
    catalog.add_branch(Topic { name: "all {leaf}" }, above: leaf)
  }

  var world = World.new(catalog)
  for round in rounds {
    take_step(edit world, round.change)
    move_picked(edit world, round.move)
  }

  world
}

pub fn take_step(edit world: World, step: Step) {
  world.today += 1
  before = copy world
  tree = before.tree
  match step {
    :accept(topic, channel) => say(edit world, :accept, topic, channel)
    :refuse(topic, channel) => say(edit world, :refuse, topic, channel)
    :confirm(topic, channel) => say(edit world, :confirm, topic, channel)
    :pause(topic, channel) => say(edit world, :pause(day(before.today + 3)), topic, channel)
    :add(parent, is_on, is_strict) => add(edit world, pick(tree.names(), parent), is_on, is_strict)
    :add_branch(above) => add_branch(edit world, tree.pick_topic(above))
    :split(source) => split(edit world, tree.pick_topic(source))
    :merge(one, other) => _ = merge(edit world, [tree.pick_topic(one), tree.pick_topic(other)])
    :rename(source) => _ = rename(edit world, tree.pick_topic(source))
    :move(topic, under) => move(edit world, tree.pick_topic(topic), pick(tree.names(), under))
    :drop(topic) => drop(edit world, tree.pick_topic(topic))
  }

  if step is :add_branch(_) | :split(_) | :merge(_, _) | :rename(_) | :move(_, _) | :drop(_) {
    expect_nothing_turned_on(before, world)
  }
}

// Someone who had refused each leaf by name gets nothing from a reorganization.
fn expect_nothing_turned_on(before: World, after: World) {
  refusals = before.tree.leaves().map(leaf => said(:refuse, leaf, 0))
  history = refusals + [said(:accept, "all", before.today)]
  expect after.catalog.state(history, "all", "all", day(after.today)) == :off
}

fn say(edit world: World, act: Act, topic: u8, channel: u8) {
  world.history.push(said(act, pick(world.used_names, topic), world.today, pick(channels, channel)))
}

// A new subtopic is refused wherever a parent that was a leaf was.
fn add(edit world: World, parent: Str, is_on: Bool, is_strict: Bool) {
  before = copy world
  name = world.namer.next()
  confirmation: Confirmation = if is_strict { :good_for(24h * 4) } else { :not_needed }
  world.add_topic(
    Topic { name, on_by_default: if is_on { ["all"] } else { [] }, confirmation },
    parent,
  )
  if not before.tree.is_leaf(parent) { return }
  for channel in channels {
    expect (before.ask(parent, channel) is :refused(_)) == (world.ask(name, channel) is :refused(_))
  }
}

fn add_branch(edit world: World, above: Str) {
  before = copy world
  name = world.namer.next()
  world.add_branch(name, above)
  expect_others_unchanged(before, world, [])
}

// Each leaf keeps its whole answer, unless it's one of those that were changed.
fn expect_others_unchanged(before: World, after: World, changed: [Text]) {
  for leaf in before.tree.leaves().filter(leaf => not changed.has(leaf)) {
    for channel in channels { expect after.ask(leaf, channel) == before.ask(leaf, channel) }
  }
}

fn split(edit world: World, source: Str) {
  before = copy world
  var parts: List<Text> = [world.namer.next(), world.namer.next()]

  // A branch with one subtopic can only be split into one part.
  if before.tree.children(source).size == 1 {
    expect world.split(source, parts) fails :empty_part(_)
    parts.truncate(1)
  }

  world.split(source, parts)
  expect_others_unchanged(before, world, [source])
  if not before.tree.is_leaf(source) { return }
  for part in parts {
    for channel in channels {
      expect world.ask(part, channel) == before.ask(source, channel)
    }
  }
}

// Returns the new name.
pub fn rename(edit world: World, source: Str) -> Text {
  merge(edit world, [source]) else panic("one topic can always be merged")
}

// Returns the new name, unless the sources can't be merged.
fn merge(edit world: World, sources: [Text]) -> Text? {
  before = copy world
  name = world.namer.next()
  world.merge(sources, name) catch e {
    expect e is :listed_twice(_) | :not_siblings(_, _) | :leaf_and_branch(_, _)
    return none
  }

  expect_others_unchanged(before, world, sources)
  for channel in channels {
    answers = sources.map(source => before.ask(source, channel))
    merged = world.ask(name, channel)
    expect answers.has(merged)
    expect merged.is_yes() == answers.all(answer => answer.is_yes())
    expect (merged is :refused(_)) == answers.any(answer => answer is :refused(_))
  }

  name
}

fn drop(edit world: World, topic: Str) {
  before = copy world
  dropped = before.tree.within(topic)
  remaining = before.tree.leaves().filter(leaf => not dropped.has(leaf))
  if remaining.is_empty() {
    expect world.drop(topic) fails :last_topic(_)
    return
  }

  world.drop(topic)
  expect world.tree.leaves() == remaining
  now = day(world.today)
  for name in dropped {
    expect world.catalog.decide(world.history, name, "all", now) fails :dropped_topic(_, at)
      and at == now
  }

  for leaf in remaining { expect_unchanged_by_drop(before, world, leaf) }
}

// A leaf keeps its answer and its reason, whatever was said up to a drop.
fn expect_unchanged_by_drop(before: World, after: World, leaf: Str) {
  for on in 0..=after.today + 5 {
    expect after.catalog.decide(after.history, leaf, "sms", day(on))
      == before.catalog.decide(after.history, leaf, "sms", day(on))
  }

  for name in after.used_names {
    for act in [Act.accept, Act.refuse, Act.confirm, Act.pause(day(after.today + 1)), Act.resume] {
      more = [said(act, name, after.today)]
      expect after.ask(leaf, "email", more) == before.ask(leaf, "email", more)
    }
  }
}

// Moves a topic into a branch, on the next day.
pub fn move_picked(edit world: World, picked: Move) {
  world.today += 1
  move(edit world, world.tree.pick_topic(picked.topic), world.tree.pick_branch(picked.under))
}

// Moves a branch's subtopics to the root, one each day.
pub fn empty(edit world: World, branch: Str) {
  for subtopic in world.tree.children(branch) {
    world.today += 1
    move(edit world, subtopic, "all")
  }
}

fn move(edit world: World, topic: Str, under: Str) {
  before = copy world
  moved = before.tree.within(topic)
  world.move(topic, under) catch e {
    expect e
      == if moved.has(under) { Problem.beneath_itself(topic) } else { :beneath_a_leaf(under) }
    expect moved.has(under) or before.tree.is_leaf(under)
    return
  }

  old_path = before.tree.path(before.tree.parent(topic))
  new_path = world.tree.path(world.tree.parent(topic))
  kept = old_path.filter(branch => new_path.has(branch))
  expect_others_unchanged(before, world, moved)
  for leaf in moved.filter(name => before.tree.is_leaf(name)) {
    expect_no_to_stay(before, world, leaf)
    expect_same_reason(before, world, leaf, new_path)
    expect_refusals_to_hold(world, leaf, joined: new_path[kept.size..])
  }

  expect_kept_branches_to_lift(before, world, topic, under, kept)
  expect_new_branches_to_refuse(world, topic, new_path)
  expect_emptied_branches_to_refuse(world, topic, under, old_path)
}

// A move turns no refusal into another answer, and no no into a yes.
fn expect_no_to_stay(before: World, after: World, leaf: Str) {
  for channel in channels {
    was = before.ask(leaf, channel)
    now = after.ask(leaf, channel)
    if was is :refused(_) { expect now is :refused(_) }
    if not was.is_yes() { expect not now.is_yes() }
  }
}

// What's still on after a move is on for the same reason, unless it has come to need a
// confirmation, even for someone who had just accepted one of its new branches.
fn expect_same_reason(before: World, after: World, leaf: Str, branches: [Text]) {
  for yes in branches.map(branch => said(:accept, branch, after.today)) {
    now = after.ask(leaf, "email", [yes])
    if now is :accepted(_) | :on_by_default { expect now == before.ask(leaf, "email", [yes]) }
  }
}

// A refusal of a branch that a topic has just joined, by any name that reaches the topic, stands
// against the acceptances of all that's broader, whenever they were made and by whatever name.
fn expect_refusals_to_hold(world: World, leaf: Str, joined: [Text]) {
  path = world.tree.path(leaf)
  for depth, branch in path {
    if not joined.has(branch) { continue }
    above = world.names_of(path[..depth])
    for name in world.names_of([branch]) {
      // An old name isn't narrower than a branch that has been within it, as in a split's other
      // part.
      if name != branch and path[..depth].any(each => world.old_branches[each].has(name)) {
        continue
      }

      no = said(:refuse, name, 0)
      if world.catalog.decide([no], leaf, "email", day(world.today)) != :refused(no) { continue }
      broader = if name == branch { world.names_of(path[..=depth]) } else { above }
      yeses = broader.difference(world.names_of(path[depth + 1..]))
        .filter(each => each != name)
        .keys()
        .flat_map(each => List.filled_by(world.today + 1, on => said(:accept, each, on + 1)))
      expect world.catalog.decide(yeses + [no], leaf, "email", day(world.today + 1)) == :refused(no)
    }
  }
}

// Accepting a branch that a moved topic stays in still lifts a refusal of that or a broader one, by
// any name, unless the refusal stands against a new subtopic of its new parent.
fn expect_kept_branches_to_lift(before: World, after: World, topic: Str, under: Str, kept: [Text]) {
  var probed = copy before.catalog
  probed.add_topic(Topic { name: "probe" }, under)
  then = day(after.today + 2)
  for depth, branch in kept {
    for name in after.names_of(kept[..=depth]) {
      history = [said(:refuse, name, after.today + 1), said(:accept, branch, after.today + 2)]
      if [topic, "probe"].all(
        each => probed.decide(history, each, "sms", then) is not :refused(_)
      ) {
        expect after.catalog.decide(history, topic, "sms", then) is not :refused(_)
      }
    }
  }
}

// Someone who refused any branch above a topic, just before it arrived, doesn't get it.
fn expect_new_branches_to_refuse(world: World, topic: Str, branches: [Text]) {
  for branch in branches {
    history = world.history + [said(:refuse, branch, world.today)]
    expect world.catalog.state(history, topic, "all", day(world.today)) == :off
  }
}

// Accepting a topic's new parent doesn't lift a refusal of a branch that its move emptied.
fn expect_emptied_branches_to_refuse(world: World, topic: Str, under: Str, old_path: [Text]) {
  for branch in old_path.filter(name => not world.tree.names().has(name)) {
    later = [said(:refuse, branch, world.today + 1), said(:accept, under, world.today + 2)]
    expect world.catalog.state(world.history + later, topic, "sms", day(world.today + 2)) == :off
  }
}
