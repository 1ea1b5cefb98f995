import consent { Catalog, Decision, Entry, Heading, Screen, Topic }
import json
import ./samples { clinic, day, said, scopes, shop }

fn outline(headings: [Heading]) -> Text {
  headings
    .map(each => "{">".repeat(each.depth)}{each.name}{if each.is_leaf { "" } else { ":" }}")
    .join(" ")
}

test "a screen has every box, and those that are paused or unconfirmed are ticked" {
  yes = said(:accept, "health", 1, "email")
  pause = said(:pause(day(9)), "all", 2)
  screen = clinic().show([yes, pause], day(5))
  expect screen.at == day(5)
  expect screen.boxes.map(box => box.scope) == scopes([
    "offers by email", "offers by sms", "news by email", "news by sms", "receipts by email",
    "receipts by sms", "tips by email", "tips by sms", "health by email", "health by sms",
  ])

  expect screen.ticked() == scopes(["receipts by email", "tips by email", "health by email"])
  expect screen.ticks("account", "email") == :ticked
  expect screen.ticks("account", "sms") == :unticked
  expect screen.ticks("account", "all") == :mixed
  expect screen.boxes.filter(box => box.is_ticked()).map(box => box.decision)
    == [Decision.paused(pause), :paused(pause), :unconfirmed(yes)]
}

test "an expired box is ticked, and a refused one isn't" {
  var catalog = clinic()
  catalog.add_topic(Topic { name: "labs", confirmation: :good_for(24h) })
  history = [said(:refuse, "all", 1), said(:accept, "labs", 2, "sms"), said(:confirm, "labs", 3)]
  screen = catalog.show(history, day(5))
  expect screen.ticked() == scopes(["labs by sms"])
  expect screen.boxes.last()?.decision == Decision.expired(history[2])
}

test "a screen has both trees, in the overviews' order" {
  screen = shop().show([], day(5))
  expect outline(screen.topics) == "all: >marketing: >>offers >>news >account: >>receipts >>tips"
  expect outline(screen.channels) == "all: >email >phone: >>sms >>push"
}

test "a root with nothing beneath it is a leaf" {
  expect Catalog.new().show([], day(5)).boxes.map(box => box.scope) == scopes(["all by all"])
}

test "showing fails on a history with an unknown name" {
  expect clinic().show([said(:refuse, "tps", 9)], day(5)) fails :unknown_topic("tps")
  expect clinic().show([said(:refuse, "tips", 1, "fax")], day(5)) fails :unknown_channel("fax")
}

test "a branch of either tree is ticked, unticked or mixed by the boxes beneath it" {
  screen =
    shop().show([said(:accept, "news", 1, "phone"), said(:accept, "tips", 1, "push")], day(5))
  expect screen.ticks("news", "phone") == :ticked
  expect screen.ticks("news", "all") == :mixed
  expect screen.ticks("marketing", "email") == :unticked
  expect screen.ticks("marketing", "phone") == :mixed
  expect screen.ticks("receipts", "phone") == :unticked
  expect screen.ticks("tips", "push") == :ticked
  expect screen.ticks("all", "all") == :mixed
  expect screen.ticks("tps", "all") fails :unknown_topic("tps")
  expect screen.ticks("tips", "fax") fails :unknown_channel("fax")
}

test "a screen reads back from JSON, with its times exact" (at: Moment, until: Moment, id: Text) {
  history = [
    Entry { act: :accept, topic: "health", channel: "all", at, id },
    Entry { act: :confirm, topic: "health", channel: "sms", at },
    Entry { act: :refuse, topic: "offers", channel: "all", at },
    Entry { act: :pause(until), topic: "tips", channel: "all", at },
  ]

  screen = clinic().show(history, at)
  expect json.decode<Screen>(json.encode(screen)) == screen
}

test "a screen whose boxes aren't those of its trees can't be read" {
  text = json.encode(clinic().show([], day(5)))
  (intact, damaged) = each(
    (`"topic":"news"`, `"topic":"tips"`),
    (`"channel":"sms"`, `"channel":"email"`),
    (`"is_leaf":true`, `"is_leaf":false`),
  )

  expect json.decode<Screen>(text.replace(intact, damaged)) fails json.Error { .. }
}
