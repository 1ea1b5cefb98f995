// Entries that name a branch by a name that it had before a split or a merge, when topics move.

import consent { Catalog, Topic }
import ./shop { day, said, shop }

// The account became admin, and on day 5 tips moved from there to marketing.
fn after_leaving() -> Catalog {
  var catalog = shop()
  catalog.merge(["account"], Topic { name: "admin" })
  catalog.move("tips", under: "marketing", at: day(5))
  catalog
}

test "the old name of a branch that a topic has left can't turn it on" {
  catalog = after_leaving()
  no = said(:refuse, "marketing", each(1, 6))
  pause = said(:pause(day(20)), "marketing", 6)
  yes = said(:accept, "account", 7)
  expect catalog.decide([no, yes], "tips", "email", day(8)) == :refused(no)
  expect catalog.decide([yes], "tips", "sms", day(8)) == :off_by_default
  expect catalog.decide([yes], "receipts", "sms", day(8)) == :accepted(yes)
  expect catalog.decide([pause, said(:resume, "account", 7)], "tips", "email", day(8))
    == :paused(pause)
}

test "it can still turn it off, and what it said up to the move still counts" {
  catalog = after_leaving()
  no = said(:refuse, "account", each(1, 6))
  pause = said(:pause(day(20)), "account", 6)
  yes = said(:accept, "account", 5)
  expect catalog.decide([no], "tips", "email", day(8)) == :refused(no)
  expect catalog.decide([pause], "tips", "email", day(8)) == :paused(pause)
  expect catalog.decide([yes], "tips", "sms", day(8)) == :accepted(yes)
}

test "accepting a merged branch by an old name leaves a narrower refusal standing" {
  var catalog = shop()
  catalog.add_branch(Topic { name: "reading" }, above: "news")
  catalog.merge(["account", "marketing"], Topic { name: "updates" })
  catalog.move("tips", under: "reading", at: day(5))
  no = said(:refuse, "reading", 1)
  expect catalog.decide([no, said(:accept, "account", 7)], "tips", "email", day(8)) == :refused(no)
}
