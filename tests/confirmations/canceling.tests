// Which refusals cancel a confirmation, where a topic has several sources or has been moved.

import consent { Catalog, Entry, Topic }
import ../samples { clinic, day, named, said, shop }
import ./helpers { with_advice }

// The account has been merged into personal with health, which requires confirmation.
fn with_personal() -> Catalog {
  var catalog = shop()
  catalog.add_topic(Topic { name: "health", confirmation: :once })
  for topic in named(["diet", "refills"]) { catalog.add_topic(topic, under: "health") }
  catalog.merge(["account", "health"], Topic { name: "personal" })
  catalog
}

// Whether someone who accepted a topic, confirmed one name and refused another has to confirm
// again once they've accepted it again.
fn is_canceled(catalog: Catalog, topic: Str, confirmed: Str, refused: Str) -> Bool {
  history: List<Entry> = [said(:accept, topic, 4), said(:confirm, confirmed, 5)]
  expect catalog.decide(history, topic, "email", day(9)).is_yes()
  again = said(:accept, topic, 7)
  answer = catalog.decide(history + [said(:refuse, refused, 6), again], topic, "email", day(9))
  expect answer.is_yes() or answer == :unconfirmed(again)
  not answer.is_yes()
}

test "refusing one source cancels a confirmation of the merged topic, on that channel" {
  catalog = with_advice()
  yes = said(:accept, "advice", 1)
  first = said(:confirm, "advice", 2)
  again = said(:accept, "advice", 4, "sms")
  second = said(:confirm, "advice", 5)
  history = [yes, first, said(:refuse, "tips", 3, "sms"), again, second]
  expect catalog.decide(history, "advice", "email", day(2)) == :confirmed(yes, first)
  expect catalog.decide(history, "advice", "sms", day(2)) == :confirmed(yes, first)
  expect catalog.decide(history, "advice", "sms", day(4)) == :unconfirmed(again)
  expect catalog.decide(history, "advice", "email", day(4)) == :confirmed(yes, first)
  expect catalog.decide(history, "advice", "sms", day(5)) == :confirmed(again, second)
}

test "an earlier confirmation of one source counts when that of the merged topic is canceled" {
  yes = said(:accept, "health", 1)
  confirmation = said(:confirm, "health", 2)
  canceled = said(:confirm, "advice", 3)
  history = [yes, confirmation, canceled, said(:refuse, "tips", 4), said(:accept, "tips", 5)]
  expect with_advice().decide(history, "advice", "email", day(5)) == :confirmed(yes, confirmation)
}

test "a confirmation of one source outlasts a refusal of the other" {
  yes = said(:accept, "health", 1)
  confirmation = said(:confirm, "health", 2)
  history = [yes, confirmation, said(:refuse, "tips", 3), said(:accept, "tips", 4)]
  expect with_advice().decide(history, "advice", "email", day(5)) == :confirmed(yes, confirmation)
}

test "refusing a source cancels confirmations of what replaces a merged topic or goes beneath it" {
  var catalog = with_advice()
  catalog.split("advice", named(["hints", "guides"]))
  catalog.add_topic(Topic { name: "videos" }, under: "guides")
  catalog.add_branch(Topic { name: "media" }, above: "videos")
  expect is_canceled(catalog, "hints", each("advice", "hints"), "tips")
  expect is_canceled(catalog, "videos", each("advice", "guides", "media", "videos"), "tips")
  expect not is_canceled(catalog, each("hints", "videos"), "health", "tips")
  expect not is_canceled(catalog, "hints", "advice", "guides")
}

test "a further merge neither restores a canceled confirmation nor costs one" {
  var catalog = with_advice()
  catalog.merge(["advice", "receipts"], Topic { name: "help" })
  expect is_canceled(catalog, "help", "advice", "tips")
  expect is_canceled(catalog, "help", "help", each("tips", "receipts"))
  expect not is_canceled(catalog, "help", "advice", "receipts")
}

test "refusing one source of a merged branch cancels a confirmation of it just where it reaches" {
  var catalog = with_personal()
  catalog.add_topic(Topic { name: "events" }, under: "personal")
  catalog.move("news", under: "personal", at: day(2))
  topic = each("events", "news")
  expect is_canceled(catalog, topic, each("personal", topic), "account")
  expect not is_canceled(catalog, topic, "health", "account")
  expect not is_canceled(catalog, "diet", each("personal", "diet"), "account")
}

test "a branch's confirmation is canceled by any name that reaches that branch" {
  var catalog = with_personal()
  catalog.move("marketing", under: "personal", at: day(2))
  catalog.merge(["offers", "news"], Topic { name: "digest" })
  expect is_canceled(catalog, "digest", "marketing", "account")
}

test "a moved topic's confirmation is canceled by the old name of a branch that it passed through" {
  var catalog = shop()
  catalog.add_topic(Topic { name: "health", confirmation: :once })
  catalog.add_topic(Topic { name: "diet" }, under: "health")
  catalog.merge(["health"], Topic { name: "wellness" })
  catalog.merge(["account"], Topic { name: "admin" })
  catalog.move("news", under: "admin", at: day(1))
  catalog.move("news", under: "wellness", at: day(2))
  expect is_canceled(catalog, "news", each("news", "wellness"), "account")
}

test "merging two subtopics doesn't cost one of them a confirmation of their branch" {
  var catalog = with_personal()
  catalog.merge(["diet", "refills"], Topic { name: "care" })
  history = [
    said(:accept, "health", 1),
    said(:confirm, "health", 2),
    said(:refuse, "diet", 3),
    said(:accept, "diet", 4),
    said(:confirm, "diet", 5),
  ]

  expect catalog.decide(history, "care", "email", day(4)) is :unconfirmed(_)
  expect catalog.decide(history, "care", "email", day(5)).is_yes()
}

test "merging two subtopics can cost a confirmation of their merged branch" {
  var catalog = shop()
  catalog.merge(["account"], Topic { name: "admin", confirmation: :once })
  history = [
    said(:accept, "admin", 1),
    said(:confirm, "admin", 2),
    said(:refuse, "tips", 3),
    said(:accept, "tips", 4),
    said(:confirm, "tips", 5),
  ]

  expect catalog.decide(history, "admin", "email", day(6)).is_yes()
  catalog.merge(["receipts", "tips"], Topic { name: "help" })
  expect catalog.decide(history, "help", "email", day(6)) is :unconfirmed(_)
}

test "a confirmation counts though another source stood refused at its date" {
  catalog = with_advice()
  confirmation = said(:confirm, "advice", 3)
  again = said(:accept, "advice", 4)
  history = [said(:accept, "advice", 1), said(:refuse, "tips", each(2, 3)), confirmation, again]
  expect catalog.decide(history, "advice", "email", day(5)) == :confirmed(again, confirmation)
}

test "a confirmation by a name that was retired before the topic came is like that of one source" {
  var catalog = shop()
  catalog.merge(["marketing"], Topic { name: "health", confirmation: :once })
  catalog.split("health", [Topic { name: "care" }], Map.of_pairs([
    ("offers", "care"),
    ("news", "care"),
  ]))
  catalog.add_topic(Topic { name: "legal" })
  catalog.merge(["account"], Topic { name: "admin" })
  catalog.move("legal", under: "admin", at: day(1))
  catalog.move("legal", under: "care", at: day(2))
  name = each("health", "care", "legal")
  history = [
    said(:accept, "legal", 3),
    said(:confirm, name, 4),
    said(:refuse, "account", 5),
    said(:accept, "legal", 6),
  ]

  expect catalog.decide(history, "legal", "email", day(7)).is_yes() == (name == "health")
}

test "a confirmation of a merged branch that just one source came from is like that source's own" {
  var catalog = shop()
  catalog.merge(["account"], Topic { name: "admin", confirmation: :once })
  catalog.move("tips", under: "marketing", at: day(3))
  catalog.merge(["news", "tips"], Topic { name: "digest" })
  history = [
    said(:accept, "admin", 1),
    said(:confirm, "admin", 2),
    said(:refuse, "news", 4),
    said(:accept, "news", 5),
  ]

  expect catalog.decide(history, "digest", "email", day(6)).is_yes()
}

test "a withdrawn refusal of a new branch cancels a moved topic's earlier confirmation" {
  var catalog = clinic()
  yes = said(:accept, "health", 1)
  first = said(:confirm, "health", 2)
  again = said(:accept, "marketing", 4)
  history = [yes, first, said(:refuse, "marketing", 3), again, said(:confirm, "health", 8)]
  expect catalog.decide(history, "health", "email", day(7)) == :confirmed(yes, first)
  catalog.move("health", under: "marketing", at: day(5))
  expect catalog.decide(history, "health", "email", day(7)) is :unconfirmed(_)
  expect catalog.decide(history, "health", "email", day(8)) is :confirmed(_, _)
}
