// The two wrong answers that README.md lists under Limits, each with its way round.

import consent { Catalog, Topic }
import ./samples { clinic, day, named, said }

test "two moves at one instant can lose an acceptance, and moves 1 ms apart don't" {
  var catalog = clinic()
  catalog.add_branch(Topic { name: "deals" }, above: "offers")
  catalog.add_topic(Topic { name: "events" }, under: "marketing")
  catalog.move("deals", under: "all", at: day(5))
  var apart = copy catalog
  catalog.move("news", under: "deals", at: day(5))
  apart.move("news", under: "deals", at: day(5) + 1ms)
  no = said(:refuse, "deals", 1)
  yes = said(:accept, "marketing", 2)
  again = said(:accept, "news", 8)
  expect catalog.decide([no, yes, again], "news", "email", day(7)) == :refused(no)
  expect catalog.decide([no, yes, again], "news", "email", day(8)) == :accepted(again)
  expect apart.decide([no, yes], "news", "email", day(7)) == :accepted(yes)
}

// Marketing has been split into deals and letters, and research is above letters.
fn with_parts(research: Topic) -> Catalog {
  var catalog = clinic()
  homes = Map<Text, Text>.of_pairs([("offers", "deals"), ("news", "letters")])
  catalog.split("marketing", named(["deals", "letters"]), homes)
  catalog.add_branch(research, above: "letters")
  catalog
}

test "moving one part of a split beneath the other can lose a confirmation, until it's made again" {
  var catalog = with_parts(Topic { name: "research", confirmation: :once })
  yes = said(:accept, "marketing", 1)
  first = said(:confirm, "marketing", 2)
  second = said(:confirm, "news", 8)
  history = [yes, first, second]
  var elsewhere = copy catalog
  catalog.move("research", under: "deals", at: day(5))
  elsewhere.move("research", under: "account", at: day(5))
  expect catalog.decide(history, "news", "email", day(7)) == :unconfirmed(yes)
  expect catalog.decide(history, "news", "email", day(8)) == :confirmed(yes, second)
  expect elsewhere.decide(history, "news", "email", day(7)) == :confirmed(yes, first)
}

test "moving one part of a split beneath the other can lose an acceptance, until it's made again" {
  var catalog = with_parts(Topic { name: "research" })
  no = said(:refuse, "research", 1)
  yes = said(:accept, "marketing", 2)
  again = said(:accept, "news", 8)
  history = [no, yes, again]
  expect catalog.decide(history, "news", "email", day(7)) == :accepted(yes)
  catalog.move("research", under: "deals", at: day(5))
  expect catalog.decide(history, "news", "email", day(7)) == :refused(no)
  expect catalog.decide(history, "news", "email", day(8)) == :accepted(again)
}

test "the parts of a split keep a confirmation if they're merged, or put side by side" {
  var catalog = with_parts(Topic { name: "research", confirmation: :once })
  if each(true, false) {
    catalog.merge(["deals", "research"], Topic { name: "updates" })
  } else {
    catalog.add_branch(Topic { name: "updates" }, above: "deals")
    catalog.move("research", under: "updates", at: day(5))
  }

  yes = said(:accept, "marketing", 1)
  confirmation = said(:confirm, "marketing", 2)
  expect catalog.decide([yes, confirmation], "news", "email", day(7))
    == :confirmed(yes, confirmation)
}
