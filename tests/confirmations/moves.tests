// Which confirmations meet a requirement, once a topic or its branch has been moved.

import consent { Catalog, Topic }
import ../samples { clinic, day, named, said, shop }
import ./helpers { is_confirmed_by, pharmacy }

test "a topic needs confirmation in a branch that requires it, and after leaving one" {
  var catalog = shop()
  catalog.add_topic(Topic { name: "health", confirmation: :once })
  catalog.add_topic(Topic { name: "diet", on_by_default: ["all"] }, under: "health")
  catalog.move("tips", under: "health", at: day(2))
  catalog.move("diet", under: "account", at: day(2))
  topic = each("tips", "diet")
  yes = said(:accept, "all", 1)
  expect catalog.decide([], topic, "email", day(3)) == :off_by_default
  expect catalog.decide([yes], topic, "email", day(3)) == :unconfirmed(yes)
  expect catalog.decide([yes, said(:confirm, topic, 3)], topic, "email", day(3)).is_yes()
}

test "confirming a topic's old branch doesn't meet a requirement of its new one" {
  var catalog = pharmacy()
  catalog.move("tips", under: "health", at: day(5))
  yes = said(:accept, "all", 1)
  expect catalog.decide([yes, said(:confirm, "account", 2)], "tips", "email", day(9))
    == :unconfirmed(yes)
  expect is_confirmed_by(catalog, "tips", "tips")
  expect is_confirmed_by(catalog, "tips", "health", on: 6)
}

test "confirming a former name of a topic's old branch doesn't meet a requirement of its new one" {
  var catalog = pharmacy()
  catalog.merge(["account"], Topic { name: "admin" })
  catalog.move("tips", under: "health", at: day(5))
  expect not is_confirmed_by(catalog, "tips", each("account", "admin"), on: each(2, 6))
}

test "confirming a topic's old branch doesn't meet a requirement that came after the topic left" {
  var catalog = shop()
  catalog.move("tips", under: "marketing", at: day(5))
  catalog.add_branch(Topic { name: "partners", confirmation: :once }, each("tips", "marketing"))
  expect not is_confirmed_by(catalog, "tips", "account")
  expect is_confirmed_by(catalog, "tips", "partners")
}

// Diet left health on day 3, before research came above that, and labs left it afterward.
fn with_research(labs_left_on: Int) -> Catalog {
  var catalog = clinic()
  for topic in named(["diet", "sleep", "labs"]) { catalog.add_topic(topic, under: "health") }
  catalog.add_topic(Topic { name: "blood" }, under: "labs")
  catalog.move("diet", under: "all", at: day(3))
  catalog.add_branch(Topic { name: "research", confirmation: :once }, above: "health")
  catalog.move("labs", under: "all", at: day(labs_left_on))
  catalog
}

test "confirming an old branch doesn't meet a requirement that a later one brings from there" {
  var catalog = with_research(labs_left_on: each(5, 3))
  yes = said(:accept, "health", 1)
  first = said(:confirm, "health", 2)
  second = said(:confirm, "diet", 8)
  history = [yes, first, second]
  expect catalog.decide(history, "diet", "email", day(7)) == :confirmed(yes, first)
  catalog.move("diet", under: "labs", at: day(6))
  expect catalog.decide(history, "diet", "email", day(7)) == :unconfirmed(yes)
  expect catalog.decide(history, each("blood", "sleep"), "email", day(7)) == :confirmed(yes, first)
  expect catalog.decide(history, "diet", "email", day(8)) == :confirmed(yes, second)
}

test "a confirmation of an old branch doesn't come to count when a subtopic moves on" {
  var catalog = pharmacy()
  catalog.add_branch(Topic { name: "billing" }, above: "receipts")
  catalog.move("billing", under: "health", at: day(4))
  catalog.move("receipts", under: "marketing", at: day(5))
  expect not is_confirmed_by(catalog, "receipts", "account")
  expect is_confirmed_by(catalog, "receipts", "billing")
}

test "a confirmation of a branch doesn't cover a topic that's moved into it later" {
  var catalog = pharmacy()
  catalog.move("tips", under: "health", at: day(5))
  expect not is_confirmed_by(catalog, "tips", "health", on: each(2, 5))
}

test "a branch that a topic moved within can confirm it for a later requirement" {
  var catalog = shop()
  catalog.add_branch(Topic { name: "help" }, above: "tips")
  catalog.add_branch(Topic { name: "guides" }, above: "tips")
  catalog.move("tips", under: "help", at: day(5))
  catalog.add_branch(Topic { name: "partners", confirmation: :once }, above: "account")
  expect is_confirmed_by(catalog, "tips", each("account", "help"))
}

test "confirming one source of a merged branch doesn't meet the other's requirement" {
  var catalog = pharmacy()
  catalog.add_branch(Topic { name: "medicine" }, above: "refills")
  catalog.merge(["account", "health"], Topic { name: "personal" })
  catalog.move("tips", under: "medicine", at: day(5))
  expect not is_confirmed_by(catalog, "tips", "account")
  expect not is_confirmed_by(catalog, "tips", each("health", "medicine"))
  expect is_confirmed_by(catalog, "tips", each("personal", "tips"))
  expect is_confirmed_by(catalog, "tips", each("health", "personal", "medicine", "tips"), on: 6)
}

test "a confirmation of an old branch still meets the requirements that were above it" {
  var catalog = pharmacy()
  catalog.add_branch(Topic { name: "medicine" }, above: "refills")
  catalog.move("refills", under: each("health", "account"), at: day(4))
  catalog.move("refills", under: each("health", "marketing"), at: day(5))
  expect is_confirmed_by(catalog, "refills", "medicine")
}

test "a confirmation of an old branch meets a requirement that it got by a move of its own" {
  var catalog = pharmacy()
  catalog.merge(["health"], Topic { name: "wellness" })
  catalog.move("account", under: "wellness", at: day(1))
  catalog.move("tips", under: "wellness", at: day(5))
  expect is_confirmed_by(catalog, "tips", "account")
}

test "a confirmation of what was moved counts in its new branch, even by a former name" {
  var catalog = pharmacy()
  catalog.split("tips", named(["hints"]))
  catalog.move("hints", under: "marketing", at: day(3))
  catalog.move("hints", under: "account", at: day(4))
  catalog.move("account", under: "health", at: day(5))
  expect is_confirmed_by(catalog, "hints", each("account", "tips", "hints"))
}

fn expect_tips_to_need_confirmation(catalog: Catalog) {
  yes = said(:accept, "all", 1)
  expect catalog.decide([], "tips", "email", day(9)) == :off_by_default
  expect catalog.decide([yes], "tips", "email", day(9)) == :unconfirmed(yes)
  expect is_confirmed_by(catalog, "tips", each("marketing", "tips"), on: 6)
}

test "a requirement that a branch inherited holds for what's moved beneath a newcomer to it" {
  var catalog = pharmacy()
  catalog.merge(["health"], Topic { name: "wellness" })
  catalog.move("marketing", under: "wellness", at: day(3))
  catalog.move("tips", under: "marketing", at: day(5))
  expect_tips_to_need_confirmation(catalog)
}

test "a requirement that a moved branch kept holds for what's moved beneath a newcomer to it" {
  var catalog = pharmacy()
  catalog.add_branch(Topic { name: "medicine" }, above: "refills")
  catalog.move("medicine", under: "all", at: day(2))
  catalog.move("marketing", under: "medicine", at: day(3))
  catalog.move("tips", under: "marketing", at: day(5))
  expect_tips_to_need_confirmation(catalog)
}

test "a confirmation from before a move doesn't count just because the branch was renamed" {
  var catalog = pharmacy()
  catalog.merge(["health"], Topic { name: "wellness" })
  catalog.move("tips", under: "wellness", at: day(5))
  name = each("health", "wellness")
  expect not is_confirmed_by(catalog, "tips", name, on: each(2, 5))
  expect is_confirmed_by(catalog, "tips", name, on: 6)
  expect catalog.decide([said(:accept, name, 1), said(:confirm, name, 2)], "tips", "email", day(9))
    == :off_by_default
}

test "a confirmation from before a move doesn't meet a requirement that the new branch brought" {
  var catalog = pharmacy()
  catalog.add_branch(Topic { name: "medicine" }, above: "refills")
  catalog.move("medicine", under: "all", at: day(3))
  catalog.move("tips", under: "medicine", at: day(5))
  expect not is_confirmed_by(catalog, "tips", each("health", "medicine"), on: each(2, 5))
  expect is_confirmed_by(catalog, "tips", "medicine", on: 6)
}

test "a renaming doesn't let in an acceptance from before a topic joined a broader branch" {
  var catalog = pharmacy()
  catalog.add_branch(Topic { name: "care" }, above: "health")
  catalog.merge(["health"], Topic { name: "wellness" })
  catalog.move("tips", under: "care", at: day(3))
  catalog.move("tips", under: "wellness", at: day(5))
  history = [said(:accept, "care", 1), said(:confirm, "tips", 6)]
  expect catalog.decide(history, "tips", "email", day(9)) == :off_by_default
}

test "a branch that can confirm a topic still can once it's been renamed" {
  var catalog = pharmacy()
  catalog.merge(["account", "health"], Topic { name: "personal" })
  catalog.add_branch(Topic { name: "help" }, above: "tips")
  catalog.move("refills", under: "help", at: day(1))
  catalog.move("help", under: "marketing", at: day(3))
  catalog.merge(["help"], Topic { name: "support" })
  expect is_confirmed_by(catalog, "refills", each("help", "support"), on: 4)
}

test "a move within a merged branch doesn't stop that branch from confirming a topic" {
  var catalog = shop()
  catalog.add_topic(Topic { name: "health", confirmation: :once })
  catalog.add_topic(Topic { name: "diet" }, under: "health")
  catalog.merge(["health"], Topic { name: "wellness" })
  catalog.move("account", under: "wellness", at: day(3))
  catalog.move("diet", under: "account", at: day(5))
  on = each(1, 6)
  yes = said(:accept, each("health", "wellness"), on)
  confirmation = said(:confirm, each("health", "wellness"), on)
  expect catalog.decide([yes, confirmation], "diet", "email", day(8))
    == :confirmed(yes, confirmation)
}

test "a topic that has left a dropped branch keeps its choices and its need for confirmation" {
  var catalog = clinic()
  for topic in named(["diet", "labs"]) { catalog.add_topic(topic, under: "health") }
  catalog.move("diet", under: "account", at: day(3))
  catalog.drop("health", at: day(5))
  yes = said(:accept, "health", 1)
  confirmation = said(:confirm, "health", 2)
  expect catalog.decide([yes], "diet", "email", day(8)) == :unconfirmed(yes)
  expect catalog.decide([yes, confirmation], "diet", "email", day(8))
    == :confirmed(yes, confirmation)
}

test "confirming an emptied branch reaches nothing, and refusing it cancels a confirmation" {
  var catalog = shop()
  catalog.add_branch(Topic { name: "health", confirmation: :once }, above: "tips")
  catalog.move("tips", under: "marketing", at: day(3))
  yes = said(:accept, "tips", 4)
  again = said(:accept, "tips", 7)
  expect catalog.decide([yes, said(:confirm, "health", 5)], "tips", "email", day(8))
    == :unconfirmed(yes)
  history = [yes, said(:confirm, "tips", 5), said(:refuse, "health", 6), again]
  expect catalog.decide(history, "tips", "email", day(8)) == :unconfirmed(again)
}
