// Confirmations in a catalog that has never been reorganized.

import consent { Decision, Entry, Topic }
import ../samples { day, said, shop }
import ./helpers { pharmacy }

fn ask(topic: Str, history: [Entry], on: Int) -> Decision {
  pharmacy().decide(history, topic, "email", day(on))
}

test "a topic that requires confirmation is never on by default" {
  expect ask(each("health", "refills", "trials"), [], 1) == :off_by_default
}

test "an acceptance waits for its confirmation, which expires and can be renewed" {
  yes = said(:accept, each("all", "health", "refills"), 1)
  first = said(:confirm, each("health", "refills"), 2)
  second = said(:confirm, "health", 40)
  history = [yes, first, second]
  expect ask("refills", history, 1) == :unconfirmed(yes)
  expect ask("refills", history, each(2, 31)) == :confirmed(yes, first)
  expect ask("refills", history, each(32, 39)) == :expired(first)
  expect ask("refills", history, 40) == :confirmed(yes, second)
}

test "a confirmation isn't an acceptance, and doesn't back up a later one" {
  yes = said(:accept, "health", 3)
  history = [said(:confirm, "health", 1), yes]
  expect ask("refills", history, 2) == :off_by_default
  expect ask("refills", history, 3) == :unconfirmed(yes)
}

test "accepting again keeps a confirmation, unless a refusal came between" {
  confirmation = said(:confirm, "health", 1)
  again = said(:accept, "health", 3)
  history: List<Entry> = [said(:accept, "health", 1), confirmation, again]
  expect ask("refills", history, 4) == :confirmed(again, confirmation)
  expect ask("refills", history + [said(:refuse, "all", 2)], 4) == :unconfirmed(again)
}

test "an old confirmation link doesn't undo a refusal" {
  no = said(:refuse, "all", 2)
  history = [said(:accept, "health", 1), no, said(:confirm, "health", 3)]
  expect ask("refills", history, 4) == :refused(no)
}

test "a confirmation of a broader topic, or on another channel, doesn't count" {
  yes = said(:accept, "all", 1)
  other = each(said(:confirm, "all", 2), said(:confirm, "health", 2, "sms"))
  expect ask("refills", [yes, other], 3) == :unconfirmed(yes)
}

test "a subtopic's own requirement comes on top of its parent's" {
  yes = said(:accept, "health", 1)
  own = said(:confirm, "trials", 2)
  expect ask("trials", [yes, said(:confirm, "health", 2)], 3) == :unconfirmed(yes)
  expect ask("trials", [yes, own], 3) == :confirmed(yes, own)
  expect ask("trials", [yes, own], 32) == :expired(own)
}

test "a subtopic's missing confirmation is given before its parent's expired one" {
  yes = said(:accept, "health", 1)
  expect ask("trials", [yes, said(:confirm, "health", 2)], 32) == :unconfirmed(yes)
}

test "a confirmation that's needed once never expires" {
  var catalog = shop()
  catalog.add_topic(Topic { name: "partners", confirmation: :once })
  history = [said(:accept, "partners", 1), said(:confirm, "partners", 2)]
  expect catalog.decide(history, "partners", "all", day(1_000_000)).is_yes()
}

test "a confirmation has to be good for some time" {
  var catalog = shop()
  topic = Topic { name: "x", confirmation: :good_for(each(0s, -1s)) }
  expect catalog.add_topic(topic) fails :expires_at_once("x")
}
