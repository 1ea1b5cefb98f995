// How an acceptance by a merged or renamed topic's new name bears on a refusal by an old one.

import consent { Catalog, Decision, Entry, Topic }
import ./samples { clinic, day, named, said }

fn after_merging(sources: [Str], into: Str) -> Catalog {
  var catalog = clinic()
  catalog.merge(sources, Topic { name: into })
  catalog
}

fn ask(catalog: Catalog, history: [Entry], topic: Str, channel: Str = "email") -> Decision {
  catalog.decide(history, topic, channel, day(7))
}

// Everything is turned off on day 4, and on again on day 5.
fn off_and_on() -> List<Entry> { [said(:refuse, "all", 4), said(:accept, "all", 5)] }

test "at the same instant a refusal of a source wins, unless the channel is narrower" {
  sources: List<Str> = if each(true, false) { ["receipts", "tips"] } else { ["tips"] }
  catalog = after_merging(sources, "advice")
  no = said(:refuse, "tips", 2)
  by_email = said(:accept, "advice", 2, "email")
  expect ask(catalog, [no, said(:accept, "advice", 2)], "advice") == :refused(no)
  expect ask(catalog, [no, by_email], "advice") == :accepted(by_email)
  expect ask(catalog, [no, by_email], "advice", "sms") == :refused(no)
}

test "a refusal of a branch wins a tie with its new name, but not with a subtopic" {
  catalog = after_merging(["marketing"], "promotions")
  no = said(:refuse, "marketing", 2)
  history = [no, said(:accept, "promotions", 2), said(:accept, "offers", 2)]
  expect ask(catalog, history, "offers").is_yes()
  expect ask(catalog, history, "news") == :refused(no)
}

test "a later acceptance of a new name withdraws a refusal of the old one for good" {
  sources: List<Str> = if each(true, false) { ["offers", "news"] } else { ["news"] }
  history = [said(:refuse, "news", 1), said(:accept, "digest", 3)] + off_and_on()
  expect ask(after_merging(sources, "digest"), history, "digest") == :accepted(off_and_on()[1])
}

test "accepting a branch's new name withdraws a refusal for good, through any number of merges" {
  var catalog = after_merging(["marketing"], "promotions")
  if each(false, true) {
    catalog.merge(["promotions", "account"], Topic { name: "updates" })
  }

  name = catalog.topic_overview([], "all", day(0))[1].name
  history = [said(:refuse, "marketing", 1), said(:accept, name, 3)] + off_and_on()
  expect ask(catalog, history, "news") == :accepted(off_and_on()[1])
}

test "a part of a split stays narrower than its source, even once it's renamed" {
  var catalog = clinic(), daily: Text = "daily"
  catalog.split("news", named(["daily", "weekly"]))
  if each(false, true) {
    catalog.merge([replace(edit daily, "morning")], Topic { name: daily })
  }

  no = said(:refuse, "news", 1)
  history = [no, said(:accept, daily, 1)]
  expect ask(catalog, history, daily).is_yes()
  expect ask(catalog, history, "weekly") == :refused(no)
  expect ask(catalog, history + off_and_on(), daily) == :refused(no)
}

test "an acceptance by an old name doesn't lift a refusal by the new one" {
  no = said(:refuse, "advice", 1)
  expect ask(after_merging(["tips"], "advice"), [no, said(:accept, "tips", 2)], "advice")
    == :refused(no)
}

test "a branch's new name withdraws a refusal of the old for a topic once that has come back" {
  var catalog = clinic(), account: Text = "account"
  renamed_on = each(2, 4, 5)
  for on in [2, 4, 5] {
    if on == renamed_on {
      catalog.merge([replace(edit account, "admin")], Topic { name: account })
    }

    catalog.move("tips", under: if on == 2 { "marketing" } else { account }, at: day(on))
  }

  no = said(:refuse, "account", 1)
  yes = said(:accept, "admin", 5)
  expect ask(catalog, [no, yes], "tips") == :accepted(yes)
  expect ask(catalog, [no, said(:accept, "admin", 3)], "tips") == :refused(no)
}

test "a merged branch withdraws no refusal of a source that a topic left, until it's moved back" {
  var catalog = clinic()
  catalog.move("tips", under: "marketing", at: day(3))
  catalog.merge(["account", "marketing"], Topic { name: "personal" })
  catalog.merge(["personal"], Topic { name: "yours" })
  no = said(:refuse, "account", 1)
  early = said(:accept, each("personal", "yours"), 4)
  late = said(:accept, "yours", 6)
  expect ask(catalog, [no, early], "receipts") == :accepted(early)
  expect ask(catalog, [no, early, late], "tips") == :refused(no)
  for under in ["all", "yours"] { catalog.move("tips", under, at: day(5)) }
  expect ask(catalog, [no, early], "tips") == :refused(no)
  expect ask(catalog, [no, early, late], "tips") == :accepted(late)
}

test "a merged branch withdraws no refusal of a source for what's moved beneath a topic that left" {
  var catalog = clinic()
  catalog.add_branch(Topic { name: "help" }, above: "tips")
  catalog.move("help", under: "marketing", at: day(3))
  catalog.merge(["account", "marketing"], Topic { name: "personal" })
  catalog.move("news", under: "help", at: day(4))
  no = said(:refuse, "account", 1)
  expect ask(catalog, [no, said(:accept, "personal", 5)], each("tips", "news")) == :refused(no)
}
