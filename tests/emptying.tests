// Entries that name a branch after a move has left it empty, as an old unsubscribe link does.

import consent { Catalog, Decision, Entry, Topic }
import ./shop { day, said, shop }

// Tips moved into marketing on day 3, and receipts on day 5, which emptied the account.
fn emptied() -> Catalog {
  var catalog = shop()
  catalog.move("tips", under: "marketing", at: day(3))
  catalog.move("receipts", under: "marketing", at: day(5))
  catalog
}

fn ask(history: [Entry], topic: Str, on: Int, channel: Str = "email") -> Decision {
  emptied().decide(history, topic, channel, day(on))
}

test "refusing an emptied branch turns off every topic that was moved out of it" {
  no = said(:refuse, "account", 6)
  topic = each("tips", "receipts")
  expect ask([no], topic, on: 5) == :on_by_default
  expect ask([no], topic, on: 7) == :refused(no)
}

test "refusing an emptied branch reaches what replaced its topics, on the channel that's named" {
  var catalog = emptied()
  catalog.merge(["news", "tips"], Topic { name: "digest" })
  yes = said(:accept, "digest", 6)
  no = said(:refuse, "account", 7, "email")
  expect catalog.decide([yes, no], "digest", "email", day(8)) == :refused(no)
  expect catalog.decide([yes, no], "digest", "sms", day(8)) == :accepted(yes)
}

test "accepting a topic lifts a refusal of its emptied branch, and accepting its new one doesn't" {
  no = said(:refuse, "account", 6)
  yes = said(:accept, "tips", 8)
  history = [no, said(:accept, "marketing", 7), yes]
  expect ask(history, "tips", on: 7) == :refused(no)
  expect ask(history, "news", on: 7).is_yes()
  expect emptied().state(history, "marketing", "email", day(7)) == :mixed
  expect ask(history, "tips", on: 8) == :accepted(yes)
  expect ask(history, "receipts", on: 8) == :refused(no)
}

test "pausing an emptied branch silences its topics, and resuming it doesn't end that" {
  pause = said(:pause(day(9)), "account", 6)
  expect ask([pause], "tips", on: 8) == :paused(pause)
  expect ask([pause], "tips", on: 9) == :on_by_default
  expect ask([pause, said(:resume, "account", 7)], "tips", on: 8) == :paused(pause)
  expect ask([pause, said(:resume, each("tips", "marketing"), 7)], "tips", on: 8) == :on_by_default
}

test "accepting an emptied branch reaches nothing" {
  no = said(:refuse, "account", 6)
  yes = said(:accept, "account", 7)
  expect ask([yes], "tips", on: 8, channel: "sms") == :off_by_default
  expect ask([yes, no], "tips", on: 8) == :refused(no)
}

test "a refusal at the instant that a branch is emptied reaches only what was still in it" {
  no = said(:refuse, "account", 5)
  expect ask([no], "receipts", on: 7) == :refused(no)
  expect ask([no], "tips", on: 7) == :on_by_default
}

test "refusing a branch that still exists doesn't reach a topic that has left" {
  var catalog = shop()
  catalog.move("tips", under: "marketing", at: day(3))
  no = said(:refuse, "account", 6)
  expect catalog.decide([no], "receipts", "email", day(7)) == :refused(no)
  expect catalog.decide([no], "tips", "email", day(7)) == :on_by_default
}
