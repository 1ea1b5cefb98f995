// Today's answers to the open questions in NOTES.md, so that none changes by accident.

import consent { Topic }
import ./shop { day, said, shop }

test "a merged branch's old name isn't emptied along with its successor" {
  var catalog = shop()
  catalog.move("tips", under: "marketing", at: day(2))
  catalog.merge(["account"], Topic { name: "admin" })
  catalog.move("receipts", under: "marketing", at: day(3))
  no = said(:refuse, "account", 4)
  expect catalog.decide([no], "tips", "email", day(5)) == :on_by_default
  expect catalog.decide([no], "receipts", "email", day(5)) == :refused(no)
  expect catalog.decide([said(:accept, "account", 4)], "receipts", "sms", day(5)) == :off_by_default
}

test "a topic that returns to a strict branch isn't confirmed by its new place there" {
  var catalog = shop()
  catalog.add_branch(Topic { name: "health", confirmation: :once }, above: "account")
  catalog.move("tips", under: "marketing", at: day(2))
  catalog.move("tips", under: "account", at: day(3))
  yes = said(:accept, "all", 1)
  history = [yes, said(:confirm, "account", 4)]
  expect catalog.decide(history, "receipts", "email", day(5)).is_yes()
  expect catalog.decide(history, "tips", "email", day(5)) == :unconfirmed(yes)
  expect catalog.decide([yes, said(:confirm, each("health", "tips"), 4)], "tips", "email", day(5))
    .is_yes()
}
