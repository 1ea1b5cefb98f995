// Entries that name a branch by a name that it had before a split or a merge, when topics move.

import consent { Catalog, Topic }
import ./samples { day, named, said, shop }

// The account became admin, and on day 5 tips moved from there to marketing.
fn with_tips_out_of_admin() -> Catalog {
  var catalog = shop()
  catalog.merge(["account"], Topic { name: "admin" })
  catalog.move("tips", under: "marketing", at: day(5))
  catalog
}

test "the old name of a branch that a topic has left can't turn it on" {
  catalog = with_tips_out_of_admin()
  no = said(:refuse, "marketing", each(1, 6))
  pause = said(:pause(day(20)), "marketing", 6)
  yes = said(:accept, "account", 7)
  expect catalog.decide([no, yes], "tips", "email", day(8)) == :refused(no)
  expect catalog.decide([yes], "tips", "sms", day(8)) == :off_by_default
  expect catalog.decide([yes], "receipts", "sms", day(8)) == :accepted(yes)
  expect catalog.decide([pause, said(:resume, "account", 7)], "tips", "email", day(8))
    == :paused(pause)
}

test "the old name of a branch that a topic has left can turn it off, and counts up to the move" {
  catalog = with_tips_out_of_admin()
  no = said(:refuse, "account", each(1, 6))
  pause = said(:pause(day(20)), "account", 6)
  yes = said(:accept, "account", 5)
  expect catalog.decide([no], "tips", "email", day(8)) == :refused(no)
  expect catalog.decide([pause], "tips", "email", day(8)) == :paused(pause)
  expect catalog.decide([yes], "tips", "sms", day(8)) == :accepted(yes)
}

test "accepting a merged branch by an old name leaves a narrower refusal standing" {
  var catalog = shop()
  catalog.add_branch(Topic { name: "reading" }, above: "news")
  catalog.merge(["account", "marketing"], Topic { name: "updates" })
  catalog.move("tips", under: "reading", at: day(5))
  no = said(:refuse, "reading", 1)
  expect catalog.decide([no, said(:accept, "account", 7)], "tips", "email", day(8)) == :refused(no)
}

test "an old name's refusal or pause reaches what's moved beneath a newcomer" {
  var catalog = shop()
  catalog.add_topic(Topic { name: "legal", on_by_default: ["all"] })
  catalog.merge(["account"], Topic { name: "admin" })
  catalog.move("marketing", under: "admin", at: day(2))
  catalog.move("legal", under: "marketing", at: day(3))
  no = said(:refuse, "account", each(1, 4))
  pause = said(:pause(day(20)), "account", each(1, 4))
  expect catalog.decide([no], each("news", "legal"), "email", day(5)) == :refused(no)
  expect catalog.decide([pause], "legal", "email", day(5)) == :paused(pause)
  expect catalog.decide(
    [no, said(:accept, each("account", "admin", "legal"), 5)],
    "legal",
    "email",
    day(5),
  ).is_yes()
}

test "a refusal of a branch that a newcomer's parent has left reaches what's moved beneath it" {
  var catalog = shop()
  catalog.add_topic(Topic { name: "legal", on_by_default: ["all"] })
  catalog.add_branch(Topic { name: "billing" }, above: "receipts")
  catalog.move("billing", under: "all", at: day(2))
  catalog.move("marketing", under: "billing", at: day(3))
  catalog.move("legal", under: "marketing", at: day(4))
  expect catalog.state([said(:refuse, "account", 1)], "billing", "email", day(5)) == :off
}

test "accepting one source of a merged newcomer doesn't lift a refusal by its branch's old name" {
  var catalog = shop()
  catalog.add_topic(Topic { name: "legal", on_by_default: ["all"] })
  catalog.add_topic(Topic { name: "events" })
  catalog.add_topic(Topic { name: "talks" }, under: "events")
  catalog.merge(["account"], Topic { name: "admin" })
  catalog.merge(["marketing", "events"], Topic { name: "outreach" })
  catalog.move("outreach", under: "admin", at: day(3))
  catalog.move("legal", under: "outreach", at: day(4))
  no = said(:refuse, "account", 1)
  yes = said(:accept, each("marketing", "events"), 2)
  expect catalog.decide([no, yes], "legal", "email", day(5)) == :refused(no)
}

test "a move within a merged branch doesn't bring back a refusal that was lifted" {
  var catalog = shop()
  catalog.add_branch(Topic { name: "reading" }, above: "news")
  catalog.merge(["account", "marketing"], Topic { name: "updates" })
  catalog.move("tips", under: "reading", at: day(5))
  yes = said(:accept, "updates", each(2, 6))
  expect catalog.decide([said(:refuse, "account", 1), yes], "tips", "email", day(8))
    == :accepted(yes)
}

test "a refusal of a split branch stands in a part that has moved into another" {
  var catalog = shop()
  homes = Map<Text, Text>.of_pairs([("offers", "deals"), ("news", "stories")])
  catalog.split("marketing", named(["deals", "stories"]), homes)
  catalog.move("stories", under: "deals", at: day(2))
  no = said(:refuse, "marketing", 4)
  history = [no, said(:accept, "deals", 5)]
  expect catalog.decide(history, "offers", "email", day(6)).is_yes()
  expect catalog.decide(history, "stories", "email", day(6)) == :refused(no)
  catalog.move("offers", under: "stories", at: day(3))
  expect catalog.decide(history, "offers", "email", day(6)) == :refused(no)
}

test "an old name stays above its successor, even if the new parent has ranked a broader one lower" {
  var catalog = shop()
  homes = Map<Text, Text>.of_pairs([("offers", "deals"), ("news", "stories")])
  catalog.split("marketing", named(["deals", "stories"]), homes)
  catalog.move("stories", under: "account", at: day(2))
  catalog.merge(["deals", "account"], Topic { name: "updates" })
  catalog.move("offers", under: "stories", at: day(3))
  yes = said(:accept, "updates", 5)
  expect catalog.decide([said(:refuse, "deals", 4), yes], "offers", "email", day(6))
    == :accepted(yes)
}
