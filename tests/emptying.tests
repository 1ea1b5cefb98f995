// Entries that name a branch after a move has left it empty, as an old unsubscribe link does.

import consent { Catalog, Decision, Entry, Form, Topic }
import ./samples { clinic, day, named, said, scopes, shop }

// Tips moved into marketing on day 3, and receipts on day 5, which emptied the account.
fn emptied() -> Catalog {
  var catalog = shop()
  catalog.move("tips", under: "marketing", at: day(3))
  catalog.move("receipts", under: "marketing", at: day(5))
  catalog
}

fn ask(history: [Entry], topic: Str, on: Int, channel: Str = "email") -> Decision {
  emptied().decide(history, topic, channel, day(on))
}

test "refusing an emptied branch turns off every topic that was moved out of it" {
  no = said(:refuse, "account", 6)
  topic = each("tips", "receipts")
  expect ask([no], topic, on: 5) == :on_by_default
  expect ask([no], topic, on: 7) == :refused(no)
}

test "refusing an emptied branch reaches what replaced its topics, on the channel that's named" {
  var catalog = emptied()
  catalog.merge(["news", "tips"], Topic { name: "digest" })
  yes = said(:accept, "digest", 6)
  no = said(:refuse, "account", 7, "email")
  expect catalog.decide([yes, no], "digest", "email", day(8)) == :refused(no)
  expect catalog.decide([yes, no], "digest", "sms", day(8)) == :accepted(yes)
}

test "accepting a topic lifts a refusal of its emptied branch, and accepting its new one doesn't" {
  no = said(:refuse, "account", 6)
  yes = said(:accept, "tips", 8)
  history = [no, said(:accept, "marketing", 7), yes]
  expect ask(history, "tips", on: 7) == :refused(no)
  expect ask(history, "news", on: 7).is_yes()
  expect emptied().state(history, "marketing", "email", day(7)) == :mixed
  expect ask(history, "tips", on: 8) == :accepted(yes)
  expect ask(history, "receipts", on: 8) == :refused(no)
}

test "pausing an emptied branch silences its topics, and resuming it doesn't end that" {
  pause = said(:pause(day(9)), "account", 6)
  expect ask([pause], "tips", on: 8) == :paused(pause)
  expect ask([pause], "tips", on: 9) == :on_by_default
  expect ask([pause, said(:resume, "account", 7)], "tips", on: 8) == :paused(pause)
  expect ask([pause, said(:resume, each("tips", "marketing"), 7)], "tips", on: 8) == :on_by_default
}

test "accepting an emptied branch reaches nothing" {
  no = said(:refuse, "account", 6)
  yes = said(:accept, "account", 7)
  expect ask([yes], "tips", on: 8, channel: "sms") == :off_by_default
  expect ask([yes, no], "tips", on: 8) == :refused(no)
}

test "a refusal at the instant that a branch is emptied reaches only what was still in it" {
  no = said(:refuse, "account", 5)
  expect ask([no], "receipts", on: 7) == :refused(no)
  expect ask([no], "tips", on: 7) == :on_by_default
}

test "refusing a branch that still exists doesn't reach a topic that has left" {
  var catalog = shop()
  catalog.move("tips", under: "marketing", at: day(3))
  no = said(:refuse, "account", 6)
  expect catalog.decide([no], "receipts", "email", day(7)) == :refused(no)
  expect catalog.decide([no], "tips", "email", day(7)) == :on_by_default
}

// The account has tips and billing, which has receipts.
fn with_billing() -> Catalog {
  var catalog = shop()
  catalog.add_branch(Topic { name: "billing" }, above: "receipts")
  catalog
}

test "each branch that one move empties reaches its own topics" {
  var catalog = with_billing()
  catalog.move("tips", under: "marketing", at: day(3))
  catalog.split("tips", named(["hints", "guides"]))
  catalog.move("receipts", under: "marketing", at: day(5))
  no_account = said(:refuse, "account", 6)
  no_billing = said(:refuse, "billing", 6)
  expect catalog.decide([no_account], each("receipts", "hints", "guides"), "email", day(7))
    == :refused(no_account)
  expect catalog.decide([no_billing], "receipts", "email", day(7)) == :refused(no_billing)
  expect catalog.decide([no_billing], "hints", "email", day(7)) == :on_by_default
}

test "refusing an emptied branch reaches all that has since been put beneath its topics" {
  var catalog = with_billing()
  var moves: List<(Str, Str)> = [
    ("billing", "all"),
    ("marketing", "billing"),
    ("legal", "marketing"),
  ]
  moves.insert(each(0..=3), ("tips", "all"))
  catalog.add_topic(Topic { name: "legal" })
  for on, (topic, under) in moves { catalog.move(topic, under, day(on)) }
  catalog.add_topic(Topic { name: "refunds" }, under: "billing")

  topic = each("receipts", "refunds", "news", "legal")
  no = said(:refuse, "account", 6)
  yes = said(:accept, "billing", 7)
  expect catalog.decide([no, said(:accept, "all", 7)], topic, "email", day(8)) == :refused(no)
  expect catalog.decide([no, yes], topic, "email", day(8)) == :accepted(yes)
}

test "accepting a moved branch lifts an emptied one's refusal for a subtopic that came back" {
  var catalog = with_billing()
  catalog.move("tips", under: "billing", at: day(1))
  catalog.move("receipts", under: "marketing", at: day(2))
  catalog.move("receipts", under: "billing", at: day(3))
  catalog.move("billing", under: "marketing", at: day(5))
  no = said(:refuse, "account", 6)
  expect catalog.state([no, said(:accept, "marketing", 7)], "billing", "all", day(8)) == :off
  expect catalog.state([no, said(:accept, "billing", 7)], "billing", "all", day(8)) == :on
}

test "a further move doesn't shake off a refusal of an emptied branch, even if it's backdated" {
  var catalog = emptied()
  catalog.move("tips", under: "all", at: day(each(5, 7)))
  no = said(:refuse, "account", 6)
  expect catalog.decide([no], "tips", "email", day(8)) == :refused(no)
}

test "when a moved branch is merged with another, the other's subtopics stay out of reach" {
  var catalog = with_billing()
  catalog.move("billing", under: "all", at: day(3))
  catalog.move("tips", under: "all", at: day(5))
  catalog.merge(["marketing", "billing"], Topic { name: "updates" })
  catalog.add_topic(Topic { name: "events" }, under: "updates")
  yes = said(:accept, "all", 1)
  no = said(:refuse, "account", 6)
  expect catalog.decide([yes, no], each("updates", "receipts", "events"), "email", day(7))
    == :refused(no)
  expect catalog.decide([yes, no], "news", "email", day(7)) == :accepted(yes)
}

// Returns what a question about a topic fails with, in words.
fn complaint(catalog: Catalog, topic: Str) -> Text {
  _ = catalog.decide([], topic, "email", day(7)) catch e { return "{e}" }
  panic("it should have failed")
}

test "a branch that a drop has emptied says so, and when" {
  var catalog = clinic()
  catalog.drop("offers", at: day(4))
  catalog.drop("news", at: day(5))
  expect complaint(catalog, "marketing") == "the topic marketing was emptied at {day(5)}"
  expect catalog.add_topic(Topic { name: "events" }, under: "marketing") fails e
    and "{e}" == complaint(catalog, "marketing")
  expect complaint(catalog, "news") == "the topic news was dropped at {day(5)}"
}

test "a branch that a move has emptied says so, and its old name says that it was replaced" {
  var catalog = clinic()
  catalog.merge(["account"], Topic { name: "service" })
  catalog.move("tips", under: "marketing", at: day(3))
  catalog.move("receipts", under: "marketing", at: day(6))
  expect complaint(catalog, "service") == "the topic service was emptied at {day(6)}"
  expect complaint(catalog, "account") == "the topic account has been replaced by others"
}

test "an emptied branch's name can't be ticked, stopped or used again" {
  var catalog = clinic()
  catalog.move("tips", under: "marketing", at: day(2))
  catalog.move("receipts", under: "marketing", at: day(3))
  screen = catalog.show([], day(5))
  ticking = Form { ticked: scopes(["account by email"]) }
  stopping = Form { ticked: [], stops: scopes(["account by all"]) }
  expect catalog.save([], screen, ticking, day(7)) fails :not_a_box("account", "email")
  expect catalog.save([], screen, stopping, day(7)) fails :unknown_stop("account", "all")
  expect catalog.add_topic(Topic { name: "account" }) fails :name_taken("account")
}
