// Entries that name a branch that was split or merged, once all that replaced it has been emptied.

import consent { Catalog, Topic }
import ./samples { day, named, said, shop }

// Tips left the account on day 2. That became admin, which receipts left empty on day 4.
fn renamed_and_emptied() -> Catalog {
  var catalog = shop()
  catalog.move("tips", under: "marketing", at: day(2))
  catalog.merge(["account"], Topic { name: "admin" })
  catalog.move("receipts", under: "marketing", at: day(4))
  catalog
}

test "refusing a renamed branch that's been emptied reaches what left before the renaming" {
  catalog = renamed_and_emptied()
  no = said(:refuse, "account", 6)
  yes = said(:accept, "tips", 8)
  history = [no, said(:accept, "marketing", 7), yes]
  expect catalog.decide(history, each("tips", "receipts"), "email", day(7)) == :refused(no)
  expect catalog.decide(history, "tips", "email", day(8)) == :accepted(yes)
  expect catalog.decide(history, "receipts", "email", day(8)) == :refused(no)
}

test "pausing a renamed branch that's been emptied reaches what left before the renaming" {
  catalog = renamed_and_emptied()
  pause = said(:pause(day(9)), "account", 6)
  expect catalog.decide([pause], "tips", "email", day(8)) == :paused(pause)
  expect catalog.decide([pause], "tips", "email", day(9)) == :on_by_default
}

test "an early refusal, the new name or an acceptance misses what left before a renaming" {
  catalog = renamed_and_emptied()
  no = each(said(:refuse, "account", 4), said(:refuse, "admin", 6))
  expect catalog.decide([no], "tips", "email", day(7)) == :on_by_default
  expect catalog.decide([no], "receipts", "email", day(7)) == :refused(no)
  expect catalog.decide([said(:accept, "account", 6)], "tips", "sms", day(7)) == :off_by_default
}

// Tips left the account on day 2, which was then split into billing and security.
fn split_up() -> Catalog {
  var catalog = shop()
  catalog.add_topic(Topic { name: "alerts" }, under: "account")
  catalog.move("tips", under: "marketing", at: day(2))
  homes = Map<Text, Text>.of_pairs([("receipts", "billing"), ("alerts", "security")])
  catalog.split("account", named(["billing", "security"]), homes)
  catalog
}

test "a split branch is emptied along with the last of its parts" {
  var catalog = split_up()
  early = said(:refuse, "account", 5)
  late = said(:refuse, "account", 7)
  catalog.move("receipts", under: "marketing", at: day(4))
  expect catalog.decide([late], "tips", "email", day(8)) == :on_by_default

  catalog.move("alerts", under: "marketing", at: day(6))
  expect catalog.decide([early], "tips", "email", day(8)) == :on_by_default
  expect catalog.decide([late], "tips", "email", day(8)) == :refused(late)
  no = each(early, late)
  expect catalog.decide([no], each("receipts", "alerts"), "email", day(8)) == :refused(no)
}

test "a branch is emptied along with its last successor, through any number of replacements" {
  var catalog = split_up()
  catalog.merge(["billing", "security"], Topic { name: "admin" })
  catalog.merge(["admin"], Topic { name: "profile" })
  for topic in ["receipts", "alerts"] { catalog.move(topic, under: "marketing", at: day(4)) }
  no = said(:refuse, "account", 6)
  other = said(:refuse, each("billing", "security", "admin", "profile"), 6)
  expect catalog.decide([no], "tips", "email", day(7)) == :refused(no)
  expect catalog.decide([other], "tips", "email", day(7)) == :on_by_default
}

test "a merged branch doesn't reach what was only in the other source" {
  var catalog = shop()
  catalog.add_topic(Topic { name: "billing", on_by_default: ["email"] })
  for topic in named(["invoices", "dunning"]) { catalog.add_topic(topic, under: "billing") }
  for topic in ["tips", "dunning"] { catalog.move(topic, under: "marketing", at: day(2)) }
  catalog.merge(["account", "billing"], Topic { name: "admin" })
  catalog.move("receipts", under: "marketing", at: day(4))
  catalog.move("invoices", under: "marketing", at: day(5))
  no = said(:refuse, "account", 6)
  expect catalog.decide([no], each("tips", "receipts"), "email", day(7)) == :refused(no)
  expect catalog.decide([no], each("invoices", "dunning"), "email", day(7)) == :on_by_default
}

test "an emptied name turns nothing on, even if a move had ranked it above a broader branch" {
  var catalog = shop()
  homes = Map<Text, Text>.of_pairs([("offers", "deals"), ("news", "stories")])
  catalog.split("marketing", named(["deals", "stories"]), homes)
  catalog.add_branch(Topic { name: "blog" }, above: "offers")
  catalog.add_branch(Topic { name: "posts" }, above: "offers")
  catalog.move("stories", under: "deals", at: day(2))
  catalog.merge(["stories", "blog"], Topic { name: "reading" })
  catalog.move("news", under: "posts", at: day(3))
  for topic in ["news", "posts"] { catalog.move(topic, under: "deals", at: day(4)) }
  pause = said(:pause(day(20)), "blog", 5)
  history = [said(:accept, "all", 1), pause, said(:resume, "stories", 6)]
  expect catalog.decide(history, "news", "email", day(7)) == :paused(pause)
}

test "accepting a moved branch lifts an emptied one's refusal for what came back after a renaming" {
  var catalog = shop()
  catalog.add_branch(Topic { name: "billing" }, above: "receipts")
  catalog.move("tips", under: "marketing", at: day(2))
  catalog.merge(["account"], Topic { name: "admin" })
  catalog.move("tips", under: "billing", at: day(3))
  catalog.move("billing", under: "marketing", at: day(5))
  no = said(:refuse, "account", 6)
  expect catalog.state([no, said(:accept, "marketing", 7)], "billing", "all", day(8)) == :off
  expect catalog.state([no, said(:accept, "billing", 7)], "billing", "all", day(8)) == :on
}
