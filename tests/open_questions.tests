// Today's answers to the open questions in NOTES.md, so that none changes by accident.

import consent { Topic }
import ./shop { day, said, shop }

test "a topic that returns to a strict branch isn't confirmed by its new place there" {
  var catalog = shop()
  catalog.add_branch(Topic { name: "health", confirmation: :once }, above: "account")
  catalog.move("tips", under: "marketing", at: day(2))
  catalog.move("tips", under: "account", at: day(3))
  yes = said(:accept, "all", 1)
  history = [yes, said(:confirm, "account", 4)]
  expect catalog.decide(history, "receipts", "email", day(5)).is_yes()
  expect catalog.decide(history, "tips", "email", day(5)) == :unconfirmed(yes)
  expect catalog.decide([yes, said(:confirm, each("health", "tips"), 4)], "tips", "email", day(5))
    .is_yes()
}

test "if that branch has been renamed, only the topic's own name confirms it" {
  var catalog = shop()
  catalog.add_branch(Topic { name: "health", confirmation: :once }, above: "account")
  catalog.merge(["health"], Topic { name: "wellness" })
  catalog.move("tips", under: "marketing", at: day(2))
  catalog.move("tips", under: "account", at: day(3))
  yes = said(:accept, "all", 1)
  other = said(:confirm, each("health", "wellness", "account"), 4)
  expect catalog.decide([yes, other], "tips", "email", day(5)) == :unconfirmed(yes)
  expect catalog.decide([yes, said(:confirm, "tips", 4)], "tips", "email", day(5)).is_yes()
}
