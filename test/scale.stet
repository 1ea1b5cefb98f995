// Asks about a catalog and histories far larger than a real service has, and prints the times.

import consent { Act, Catalog, Entry, Form, Scope, Screen, Topic }
import json

data WrongAnswer { job: Text }

fn minute(number: Int) -> Moment { Moment.epoch() + 1m * number }

fn said(act: Act, topic: Str, at: Int) -> Entry {
  Entry { act, topic, channel: "all", at: minute(at) }
}

fn timed(job: Str, is_right: fn() -> Bool fails consent.Problem) {
  start = Clock.monotonic()
  if not is_right() { fail WrongAnswer { job } }
  Console.print("{job}: {Clock.monotonic() - start}")
}

// It has 100 branches of 100 topics each, and 10 channels.
fn large_catalog() -> Catalog {
  var catalog = Catalog.new()
  for channel in 0..10 { catalog.add_channel("c{channel}") }
  for branch in 0..100 {
    catalog.add_topic(Topic { name: "b{branch}", on_by_default: ["all"] })
    for leaf in 0..100 {
      catalog.add_topic(Topic { name: "t{branch}.{leaf}" }, under: "b{branch}")
    }
  }

  catalog
}

fn time_screens(catalog: Catalog, history: [Entry], now: Moment) {
  timed("a screen of 100,000 boxes", () => catalog.show(history, now).ticked().size == 50_000)
  screen = catalog.show(history, now)
  timed(
    "writing it as JSON and reading it back",
    () => json.try_decode<Screen>(json.encode(screen)) == screen,
  )
  timed(
    "the ticks of each of its topics",
    () => screen.topics.count(topic => screen.ticks(topic.name, "all") == :ticked) == 50 * 101,
  )

  flipped = screen.boxes.filter(box => not box.is_ticked()).map(box => box.scope)
  timed(
    "saving it with every box changed",
    () => catalog.save(history, screen, Form { ticked: flipped }, now + 1m).entries.size == 100_000,
  )

  form = Form {
    ticked: screen.boxes.map(box => box.scope),
    stops: List.filled_by(100, at => Scope { topic: "b{at}", channel: "all" }),
  }

  timed(
    "saving it with 100 stops and every box ticked",
    () => catalog.save(history, screen, form, now + 1m).entries.size == 100_100,
  )
}

fn time_drops(history: [Entry], now: Moment) {
  var catalog = large_catalog()
  timed("dropping 1,000 topics among 10,000", () => {
    for at in 0..1000 { catalog.drop("t{at / 100}.{at % 100}", at: minute(500)) }
    catalog.topic_overview(history, "c0", now).count(row => row.state == :off) == 45 * 101
  })

  catalog = large_catalog()
  for branch in 2..100 { catalog.move("b{branch}", under: "b1", at: minute(500)) }
  timed("dropping a branch of 9,900 topics", () => {
    catalog.drop("b1", at: minute(500))
    catalog.decide(history, "all", "all", now) == :refused(history[0])
  })
}

fn main() {
  var catalog = large_catalog()
  now = minute(1_000_000)

  usual = List.filled_by(100, at => said(if at % 2 == 0 { :refuse } else { :accept }, "b{at}", at))
  timed("100,000 decisions on 100 entries", () => {
    var yeses = 0
    for at in 0..100_000 {
      if catalog.decide(usual, "t{at % 100}.7", "c3", now).is_yes() { yeses += 1 }
    }

    yeses == 50_000
  })

  timed(
    "an overview of 10,000 topics on 10 channels",
    () => catalog.topic_overview(usual, "all", now).count(row => row.state == :off) == 50 * 101,
  )

  time_screens(catalog, usual, now)
  time_drops(usual, now)

  // No acceptance but the last lifts any of the refusals.
  toggled = List.filled_by(100_000, at => if at % 2 == 0 {
    said(:refuse, "t0.0", at)
  } else {
    said(:accept, "all", at)
  }) + [said(:accept, "t0.0", 100_000)]

  timed("a decision on 100,000 entries", () => catalog.decide(toggled, "t0.0", "c0", now).is_yes())

  var name: Text = "t2.0"
  for round in 0..10 {
    catalog.split(name, [Topic { name: "left {round}" }, Topic { name: "right {round}" }])
    name = "whole {round}"
    catalog.merge(["left {round}", "right {round}"], Topic { name })
  }

  timed(
    "a decision on a topic that was split and merged again 10 times",
    () => catalog.decide(usual, name, "c0", now) == :refused(usual[2]),
  )

  catalog.merge([name], Topic { name: "strict", confirmation: :once })
  renewed = List.filled_by(100, at => match at % 3 {
    0 => said(:accept, "strict", at)
    1 => said(:confirm, "strict", at)
    else => said(:refuse, "left 0", at)
  })

  timed(
    "the same, with confirmations that refusals of one part cancel",
    () => catalog.decide(renewed, "strict", "c0", now) == :unconfirmed(renewed[99]),
  )

  timed("gathering 10,000 topics into one branch", () => {
    for branch in 2..100 { catalog.move("b{branch}", under: "b1", at: minute(500)) }
    catalog.merge(["b0", "b1"], Topic { name: "everything" })
    catalog.topic_overview(usual, "c0", now).count(row => row.state == :off) == 50 * 101 - 1
  })

  timed("a tree that's 1,000 deep", () => {
    var parent: Text = "b2"
    for depth in 0..1000 {
      catalog.add_topic(Topic { name: "d{depth}" }, under: parent)
      parent = "d{depth}"
    }

    catalog.decide(usual, parent, "c0", now) == :refused(usual[2])
  })

  catalog = large_catalog()
  timed("moving 100 topics through 50 branches that require confirmation", () => {
    for at in 1..=50 {
      catalog.merge(["b{at}"], Topic { name: "s{at}", confirmation: :once })
      catalog.move("b0", under: "s{at}", at: minute(at))
    }

    catalog.move("b99", under: "b0", at: minute(500))
    catalog.state([], "b99", "all", now) == :off
  })

  catalog = large_catalog()
  timed("emptying 99 branches, one topic at a time", () => {
    for branch in 1..100 {
      for leaf in 0..100 {
        catalog.move("t{branch}.{leaf}", under: "b0", at: minute(500))
      }
    }

    late = List.filled_by(99, at => said(:refuse, "b{at + 1}", 501))
    catalog.topic_overview(late, "c0", now).count(row => row.state == :off) == 99 * 100
  })

  catalog = large_catalog()
  timed("emptying 1,000 branches among 10,000 topics", () => {
    for at in 0..1000 {
      topic = "t{at / 100}.{at % 100}"
      catalog.add_branch(Topic { name: "e{at}" }, above: topic)
      catalog.move(topic, under: "b99", at: minute(500))
    }

    late = [said(:refuse, "e0", 501)]
    catalog.decide(late, "t0.0", "c0", now) == :refused(late[0])
  })

  catalog = large_catalog()
  timed("renaming a branch as each of its 100 topics leaves", () => {
    var branch: Text = "b1"
    for leaf in 0..100 {
      catalog.merge([branch], Topic { name: "n{leaf}" })
      branch = "n{leaf}"
      catalog.move("t1.{leaf}", under: "b0", at: minute(leaf))
    }

    late = [said(:refuse, "n50", 501)]
    catalog.topic_overview(late, "c0", now).count(row => row.state == :off) == 50
  })

  timed("a topic that leaves a branch which requires confirmation, and returns, 50 times", () => {
    catalog.merge(["b2"], Topic { name: "strict", confirmation: :once })
    for at in 100..150 {
      for under in ["b3", "strict"] { catalog.move("t2.0", under, at: minute(at)) }
    }

    history = [said(:accept, "all", 0), said(:confirm, "strict", 501)]
    catalog.decide(history, "t2.0", "c0", now).is_yes()
  })

  timed("a topic that leaves two nested branches, and returns to new names, 40 times", () => {
    var outer: Text = "b4", inner: Text = "b5"
    catalog.move(inner, under: outer, at: minute(200))
    for at in 200..240 {
      catalog.merge([replace(edit outer, "outer {at}")], Topic { name: outer })
      catalog.merge([replace(edit inner, "inner {at}")], Topic { name: inner })
      for under in ["all", inner[..]] { catalog.move("t4.0", under, at: minute(at)) }
    }

    history = [said(:refuse, "b5", 0), said(:accept, "b4", 1)]
    catalog.decide(history, "t4.0", "c0", now) == :refused(history[0])
  })
}
