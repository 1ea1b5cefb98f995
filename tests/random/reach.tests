// What each name, old or new, turns on and off once a catalog has been reorganized at random.

import consent { Act }
import ../samples { day, said, shop }
import ./steps { Rounds, Step, empty, take_step, world_after }
import ./world { World }

type Steps = List<Step> where it.size <= 20

test "no reorganization lifts a refusal, or keeps a later choice from working" (steps: Steps) {
  var world = World.new(shop())
  for step in steps { take_step(edit world, step) }
  expect_choices_to_work(world)
  expect_old_links_to_work(world)
}

test "the name of an emptied branch works, however the tree is reorganized" (rounds: Rounds) {
  expect_old_links_to_work(world_after(rounds))
}

test "every name that an emptied branch has had works" (rounds: Rounds, renamed: u8) {
  var world = world_after(rounds)
  take_step(edit world, :rename(renamed))
  for name in world.tree.names().filter(name => world.old_names.has(name)) {
    if world.tree.names().has(name) { empty(edit world, name) }
  }

  expect_old_links_to_work(world)
}

test "every name that a dropped topic has had works" (rounds: Rounds, dropped: [u8; 3]) {
  var world = world_after(rounds)
  for topic in dropped { take_step(edit world, :drop(topic)) }
  expect_old_links_to_work(world)
  expect_names_to_keep_their_places(world)
}

test "a name only turns on what's beneath it, however the tree is reorganized" (rounds: Rounds) {
  expect_names_to_keep_their_places(world_after(rounds))
}

// However the tree came about, the person's next choices work as they would in a new one.
fn expect_choices_to_work(world: World) {
  var later = copy world
  later.today += 9
  first = later.today - 1
  second = later.today
  for row in world.catalog.topic_overview(world.history, "all", day(world.today)) {
    expect row.state == world.catalog.state(world.history, row.name, "all", day(world.today))
    no = said(:refuse, row.name, first)
    expect world.catalog.state(world.history + [no], row.name, "all", day(first)) == :off
    for narrow in world.tree.within(row.name)[1..] {
      choices = [said(:refuse, narrow, first), said(:accept, row.name, second)]
      expect later.ask(narrow, "email", choices) is :refused(_)
    }
  }

  for leaf in world.tree.leaves() {
    choices = [said(:accept, leaf, first, "sms"), said(:confirm, leaf, second, "sms")]
    expect later.ask(leaf, "sms", choices).is_yes()
  }
}

// An emptied branch's name turns off just what used to be in it, and never turns anything on.
fn expect_old_links_to_work(world: World) {
  var later = copy world
  later.today += 2
  for leaf in world.tree.leaves() {
    was = later.ask(leaf, "email")
    for branch in world.emptied {
      no = said(:refuse, branch, world.today + 1)
      pause = said(:pause(day(world.today + 9)), branch, world.today + 1)
      yeses = [Act.accept, Act.confirm, Act.resume].map(act => said(act, branch, later.today))
      expect later.ask(leaf, "email", yeses) == was
      if world.old_branches[leaf].has(branch) {
        is_wanted = was.is_yes() or was is :paused(_)
        expect later.ask(leaf, "email", yeses + [no]) == :refused(no)
        expect later.ask(leaf, "email", yeses + [pause])
          == if is_wanted { :paused(pause) } else { was }
        yes = said(:accept, leaf, later.today, "email")
        expect later.ask(leaf, "email", [no, yes]) is not :refused(_)
      } else {
        expect later.ask(leaf, "email", [no, pause]) == was
      }
    }
  }
}

// No name, old or new, turns on a topic that isn't beneath it, or lifts a narrower refusal.
fn expect_names_to_keep_their_places(world: World) {
  var later = copy world
  later.today += 1
  for leaf in world.tree.leaves() {
    path = world.tree.path(leaf)
    for depth, branch in path {
      within = world.names_of(path[depth..])
      others = world.used_names.filter(name => not within.has(name))
      yeses = others.map(name => said(:accept, name, later.today))
      no = said(:refuse, branch, 0)
      expect world.catalog.decide(yeses + [no], leaf, "email", day(later.today)) == :refused(no)
    }

    above = world.names_of(path)
    strangers = world.used_names.filter(name => not above.has(name))
    for act in [Act.accept, Act.confirm, Act.resume] {
      entries = strangers.map(name => said(act, name, later.today))
      expect later.ask(leaf, "email", entries) == later.ask(leaf, "email")
    }
  }
}
