// Which acceptances are exceptions to a refusal of a branch that a topic joins.

import consent { Catalog, Decision, Entry, Topic }
import ./samples { clinic, day, named, said }

fn with_deals() -> Catalog {
  var catalog = clinic()
  catalog.add_branch(Topic { name: "deals" }, above: "offers")
  catalog
}

fn news(catalog: Catalog, history: [Entry], on: Int = 7) -> Decision {
  catalog.decide(history, "news", "email", day(on))
}

test "accepting a branch is no exception to a refusal within it, for a topic that has come back" {
  var catalog = with_deals()
  no = said(:refuse, "deals", 1)
  yes = said(:accept, "marketing", 2)
  catalog.move("news", under: "account", at: day(3))
  if each(true, false) {
    catalog.move("news", under: "marketing", at: day(4))
    expect news(catalog, [no, yes]) == :accepted(yes)
  }

  catalog.move("news", under: "deals", at: day(5))
  again = said(:accept, "news", 8)
  expect news(catalog, [no, yes, again]) == :refused(no)
  expect news(catalog, [no, yes, again], on: 8) == :accepted(again)
}

test "accepting a branch is no exception to a refusal within it, whenever either was renamed" {
  var catalog = with_deals(), deals: Text = "deals", marketing: Text = "marketing"
  renamed_on = each(3, 5, 6)
  for on in [3, 5, 6] {
    if on == renamed_on {
      catalog.merge([replace(edit deals, "bargains")], Topic { name: deals })
      catalog.merge([replace(edit marketing, "promotions")], Topic { name: marketing })
    }

    catalog.move("news", under: if on == 3 { "account" } else { deals }, at: day(on))
  }

  no = said(:refuse, each("deals", "bargains"), 1)
  expect news(catalog, [no, said(:accept, each("marketing", "promotions"), 2)]) == :refused(no)
}

test "accepting a split branch is no exception for a topic that goes from one part to another" {
  var catalog = with_deals()
  homes = Map<Text, Text>.of_pairs([("deals", "sales"), ("news", "letters")])
  catalog.split("marketing", named(["sales", "letters"]), homes)
  catalog.move("news", under: "deals", at: day(5))
  no = said(:refuse, each("sales", "deals"), 1)
  expect news(catalog, [no, said(:accept, "marketing", 2)]) == :refused(no)
}

test "accepting a branch is no exception for a topic that joins one which has come back to it" {
  var catalog = with_deals()
  catalog.add_branch(Topic { name: "letters" }, above: "news")
  catalog.move("letters", under: "account", at: day(3))
  catalog.move("letters", under: "deals", at: day(4))
  catalog.move("tips", under: "letters", at: day(5))
  no = said(:refuse, "deals", 1)
  expect catalog.decide([no, said(:accept, "marketing", 2)], "tips", "email", day(7))
    == :refused(no)
}

test "an acceptance of a branch that the topic was in meanwhile is still an exception" {
  var catalog = with_deals()
  catalog.move("news", under: "account", at: day(3))
  catalog.move("news", under: "deals", at: day(5))
  yes = said(:accept, "account", 4)
  expect news(catalog, [said(:refuse, "deals", 1), yes]) == :accepted(yes)
}

test "coming back to a branch keeps its exception to a refusal of one that used to be above it" {
  var catalog = with_deals()
  catalog.add_branch(Topic { name: "extras" }, above: "marketing")
  catalog.add_topic(Topic { name: "events" }, under: "extras")
  catalog.move("news", under: "account", at: day(3))
  catalog.move("marketing", under: "all", at: day(4))
  catalog.move("news", under: "deals", at: day(5))
  yes = said(:accept, "marketing", 2)
  expect news(catalog, [said(:refuse, "extras", 1), yes]) == :accepted(yes)
}

test "an acceptance lifts a refusal once the accepted branch has become the narrower" {
  var catalog = with_deals()
  catalog.add_topic(Topic { name: "events" }, under: "marketing")
  catalog.move("news", under: "account", at: day(3))
  catalog.move("news", under: "deals", at: day(4))
  catalog.move("deals", under: "all", at: day(5))
  catalog.move("marketing", under: "deals", at: day(5))
  catalog.move("news", under: "marketing", at: day(5))
  yes = said(:accept, "marketing", 6)
  expect news(catalog, [said(:refuse, "deals", 1), yes]) == :accepted(yes)
}

test "an exception lasts when the refused branch is moved into the accepted one" {
  var catalog = with_deals()
  catalog.add_topic(Topic { name: "events" }, under: "marketing")
  catalog.move("deals", under: "all", at: day(0))
  no = said(:refuse, "deals", 1)
  yes = said(:accept, "marketing", 2)
  catalog.move("news", under: "deals", at: day(3))
  expect news(catalog, [no, yes]) == :accepted(yes)
  catalog.move("deals", under: "marketing", at: day(4))
  expect news(catalog, [no, yes]) == :accepted(yes)
  expect catalog.decide([no, yes], "offers", "email", day(7)) == :refused(no)
}
