// Confirming a topic that has left a branch which requires it, and has come back.

import consent { Catalog, Entry, Topic }
import ../samples { clinic, day, named, said, shop }
import ./helpers { is_confirmed_by }

// The account is beneath health, which requires confirmation. Tips left for marketing on day 2.
fn with_tips_away() -> Catalog {
  var catalog = shop()
  catalog.add_branch(Topic { name: "health", confirmation: :once }, above: "account")
  catalog.move("tips", under: "marketing", at: day(2))
  catalog
}

// Health is called wellness, and tips came back to the account on day 3.
fn with_tips_back() -> Catalog {
  var catalog = shop()
  catalog.add_branch(Topic { name: "health", confirmation: :once }, above: "account")
  catalog.merge(["health"], Topic { name: "wellness" })
  catalog.move("tips", under: "marketing", at: day(2))
  catalog.move("tips", under: "account", at: day(3))
  catalog
}

test "a topic that comes back is confirmed along with its branch" {
  var catalog = with_tips_away()
  catalog.move("tips", under: "account", at: day(3))
  expect is_confirmed_by(catalog, "tips", each("health", "account", "tips"), on: 4)
  expect not is_confirmed_by(catalog, "tips", each("all", "marketing"), on: each(3, 4))
}

test "a topic that comes back to a renamed branch is confirmed by today's name" {
  catalog = with_tips_back()
  expect is_confirmed_by(catalog, "tips", each("wellness", "account", "tips"), on: 4)
  expect not is_confirmed_by(catalog, "tips", "health", on: 4)
}

test "a confirmation from before a topic left counts, and one from while it was away doesn't" {
  catalog = with_tips_back()
  expect is_confirmed_by(catalog, "tips", each("health", "wellness", "account"), on: 2)
  expect not is_confirmed_by(catalog, "tips", each("wellness", "account"), on: 3)
  history = [said(:accept, "all", 1), said(:confirm, "account", 3)]
  expect catalog.decide(history, "receipts", "email", day(5)).is_yes()
}

test "a topic can come back beneath any branch that replaced the one that it left" {
  var catalog = with_tips_away()
  catalog.add_topic(Topic { name: "legal" })
  catalog.add_topic(Topic { name: "terms" }, under: "legal")
  catalog.add_branch(Topic { name: "contracts" }, above: "terms")
  catalog.split("health", named(["care"]), Map.of_pairs([("account", "care")]))
  catalog.merge(["care", "legal"], Topic { name: "personal" })
  under = each("account", "contracts")
  catalog.move("tips", under, at: day(3))
  expect is_confirmed_by(catalog, "tips", each("personal", under), on: 4)
}

test "a branch that brings a topic back confirms it, from then on" {
  var catalog = with_tips_away()
  catalog.move("marketing", under: "account", at: day(4))
  expect is_confirmed_by(catalog, "tips", each("health", "account", "marketing"), on: 5)
  expect not is_confirmed_by(
    catalog,
    "tips",
    each("health", "account", "marketing"),
    on: each(3, 4),
  )
}

test "names that later come between a topic and its requirement confirm it after its return" {
  var catalog = with_tips_back()
  catalog.merge(["wellness"], Topic { name: "care" })
  catalog.add_branch(Topic { name: "personal" }, above: "account")
  name = each("wellness", "care", "personal")
  expect is_confirmed_by(catalog, "tips", name, on: 4)
  expect not is_confirmed_by(catalog, "tips", name, on: 3)
}

test "a confirmation that follows a topic's return outlasts further moves" {
  var catalog = with_tips_back()
  catalog.add_branch(Topic { name: "billing" }, above: "receipts")
  catalog.move("account", under: each("wellness", "all"), at: day(5))
  catalog.move("tips", under: each("billing", "marketing"), at: day(6))
  expect is_confirmed_by(catalog, "tips", each("wellness", "account"), on: 4)
}

test "a branch that a topic was in between two returns doesn't confirm it" {
  var catalog = with_tips_back()
  catalog.move("tips", under: "marketing", at: day(4))
  catalog.move("tips", under: "account", at: day(6))
  expect not is_confirmed_by(catalog, "tips", each("marketing", "account", "wellness"), on: 5)
  expect is_confirmed_by(catalog, "tips", each("account", "wellness"), on: each(4, 7))
}

test "a newcomer's old branch doesn't confirm it when it joins a branch that has come back" {
  var catalog = shop()
  catalog.add_branch(Topic { name: "deals" }, above: "offers")
  catalog.add_branch(Topic { name: "health", confirmation: :once }, above: "marketing")
  catalog.merge(["health"], Topic { name: "wellness" })
  catalog.move("deals", under: "all", at: day(2))
  catalog.move("deals", under: "marketing", at: day(3))
  catalog.move("tips", under: "deals", at: day(5))
  expect not is_confirmed_by(catalog, "tips", each("account", "marketing", "wellness"), on: 4)
  expect is_confirmed_by(catalog, "tips", each("deals", "marketing", "wellness"), on: 6)
}

test "a confirmation after a return meets just its own requirement, until expiry or a refusal" {
  var catalog = shop()
  catalog.add_branch(Topic { name: "trials", confirmation: :once }, above: "account")
  catalog.add_branch(Topic { name: "health", confirmation: :good_for(48h) }, above: "trials")
  catalog.move("tips", under: "marketing", at: day(2))
  catalog.move("tips", under: "account", at: day(3))
  yes = said(:accept, "all", 1)
  confirmation = said(:confirm, "account", 4)
  again = said(:accept, "tips", 5)
  history: List<Entry> = [yes, confirmation]
  expect catalog.decide([yes, said(:confirm, "health", 4)], "tips", "email", day(5))
    == :unconfirmed(yes)
  expect catalog.decide(history, "tips", "email", day(5)) == :confirmed(yes, confirmation)
  expect catalog.decide(history, "tips", "email", day(6)) == :expired(confirmation)
  expect catalog.decide(history + [said(:refuse, "account", 5), again], "tips", "email", day(5))
    == :unconfirmed(again)
}

test "coming back to a branch lets its old confirmation meet a requirement that came meanwhile" {
  var catalog = clinic()
  for topic in named(["diet", "sleep"]) { catalog.add_topic(topic, under: "health") }
  catalog.move("diet", under: "all", at: day(3))
  catalog.add_branch(Topic { name: "research", confirmation: :once }, above: "health")
  var beside = copy catalog
  catalog.move("diet", under: "health", at: day(5))
  beside.move("diet", under: "research", at: day(5))
  yes = said(:accept, "health", 1)
  confirmation = said(:confirm, "health", 2)
  expect catalog.decide([yes, confirmation], "diet", "email", day(7))
    == :confirmed(yes, confirmation)
  expect beside.decide([yes, confirmation], "diet", "email", day(7)) == :unconfirmed(yes)
}

test "a merge of branches doesn't count as a topic's return" {
  var catalog = shop()
  catalog.add_branch(Topic { name: "health", confirmation: :once }, above: "account")
  catalog.move("tips", under: "marketing", at: day(2))
  catalog.merge(["marketing", "health"], Topic { name: "personal" })
  yes = said(:accept, "all", 1)
  history = [yes, said(:confirm, "personal", 4)]
  expect catalog.decide(history, "receipts", "email", day(5)).is_yes()
  expect catalog.decide(history, "tips", "email", day(5)) == :unconfirmed(yes)
  for under in ["all", "personal"] { catalog.move("tips", under, at: day(3)) }
  expect catalog.decide(history, "tips", "email", day(5)).is_yes()
}
