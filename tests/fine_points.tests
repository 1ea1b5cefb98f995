// The rules in NOTES.md about confirmations and merges that were once open questions.

import consent { Topic }
import ./samples { day, said, shop }

test "a merge of branches doesn't count as a topic's return" {
  var catalog = shop()
  catalog.add_branch(Topic { name: "health", confirmation: :once }, above: "account")
  catalog.move("tips", under: "marketing", at: day(2))
  catalog.merge(["marketing", "health"], Topic { name: "personal" })
  yes = said(:accept, "all", 1)
  history = [yes, said(:confirm, "personal", 4)]
  expect catalog.decide(history, "receipts", "email", day(5)).is_yes()
  expect catalog.decide(history, "tips", "email", day(5)) == :unconfirmed(yes)
  for under in ["all", "personal"] { catalog.move("tips", under, at: day(3)) }
  expect catalog.decide(history, "tips", "email", day(5)).is_yes()
}

test "merging two subtopics can cost a confirmation of their merged branch" {
  var catalog = shop()
  catalog.merge(["account"], Topic { name: "admin", confirmation: :once })
  history = [
    said(:accept, "admin", 1),
    said(:confirm, "admin", 2),
    said(:refuse, "tips", 3),
    said(:accept, "tips", 4),
    said(:confirm, "tips", 5),
  ]

  expect catalog.decide(history, "admin", "email", day(6)).is_yes()
  catalog.merge(["receipts", "tips"], Topic { name: "help" })
  expect catalog.decide(history, "help", "email", day(6)) is :unconfirmed(_)
}

test "a confirmation counts though another source stood refused at its date" {
  var catalog = shop()
  catalog.add_topic(Topic { name: "health", confirmation: :once }, under: "account")
  catalog.merge(["tips", "health"], Topic { name: "advice" })
  confirmation = said(:confirm, "advice", 3)
  again = said(:accept, "advice", 4)
  history = [said(:accept, "advice", 1), said(:refuse, "tips", each(2, 3)), confirmation, again]
  expect catalog.decide(history, "advice", "email", day(5)) == :confirmed(again, confirmation)
}

test "a confirmation by a name that was retired before the topic came is like that of one source" {
  var catalog = shop()
  catalog.merge(["marketing"], Topic { name: "health", confirmation: :once })
  catalog.split("health", [Topic { name: "care" }], Map.of_pairs([
    ("offers", "care"),
    ("news", "care"),
  ]))
  catalog.add_topic(Topic { name: "legal" })
  catalog.merge(["account"], Topic { name: "admin" })
  catalog.move("legal", under: "admin", at: day(1))
  catalog.move("legal", under: "care", at: day(2))
  name = each("health", "care", "legal")
  history = [
    said(:accept, "legal", 3),
    said(:confirm, name, 4),
    said(:refuse, "account", 5),
    said(:accept, "legal", 6),
  ]

  expect catalog.decide(history, "legal", "email", day(7)).is_yes() == (name == "health")
}

test "so is one of a merged branch that just one source came from" {
  var catalog = shop()
  catalog.merge(["account"], Topic { name: "admin", confirmation: :once })
  catalog.move("tips", under: "marketing", at: day(3))
  catalog.merge(["news", "tips"], Topic { name: "digest" })
  history = [
    said(:accept, "admin", 1),
    said(:confirm, "admin", 2),
    said(:refuse, "news", 4),
    said(:accept, "news", 5),
  ]

  expect catalog.decide(history, "digest", "email", day(6)).is_yes()
}
