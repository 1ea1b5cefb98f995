// The surprises that README.md warns of, each with its way round.

import consent { Catalog, Form, Topic }
import ./samples { clinic, day, named, said, scopes, topic_names }

test "a stop accepts again each box beneath it that the page leaves ticked" {
  screen = clinic().show([], day(5))
  stops = scopes(["all by all"])
  no = said(:refuse, "all", 7)
  expect clinic().save([], screen, Form { ticked: screen.ticked(), stops }, day(7)).entries
    == [no, said(:accept, "receipts", 7, "email"), said(:accept, "tips", 7, "email")]
  expect clinic().save([], screen, Form { ticked: [], stops }, day(7)).entries == [no]
}

test "a requirement that's given to a part of a split is a new one" {
  var catalog = clinic()
  catalog.split("health", [Topic { name: "diet", confirmation: :once }, Topic { name: "labs" }])
  yes = said(:accept, "health", 1)
  confirmation = said(:confirm, "health", 2)
  expect catalog.decide([yes, confirmation], "labs", "email", day(7))
    == :confirmed(yes, confirmation)
  expect catalog.decide([yes, confirmation], "diet", "email", day(7)) == :unconfirmed(yes)
}

test "a requirement that's given to a renamed topic is a new one, and one that's left out is kept" {
  var repeated = clinic(), left_out = clinic()
  repeated.merge(["health"], Topic { name: "wellness", confirmation: :once })
  left_out.merge(["health"], Topic { name: "wellness" })
  yes = said(:accept, "health", 1)
  first = said(:confirm, "health", 2)
  second = said(:confirm, "wellness", 8)
  history = [yes, first, second]
  expect repeated.decide(history, "wellness", "email", day(7)) == :unconfirmed(yes)
  expect repeated.decide(history, "wellness", "email", day(8)) == :confirmed(yes, second)
  expect left_out.decide(history, "wellness", "email", day(7)) == :confirmed(yes, first)
}

test "a drop that's dated ahead blocks every move and drop before its date" {
  var catalog = clinic()
  catalog.drop("news", at: day(30))
  expect catalog.move("tips", under: "marketing", at: day(6)) fails :out_of_order(day(30))
  expect catalog.drop("health", at: day(6)) fails :out_of_order(day(30))
}

test "a backdated drop that empties a branch lets a refusal since then reach what had left it" {
  var catalog = clinic()
  catalog.move("tips", under: "marketing", at: day(3))
  yes = said(:accept, "tips", 4)
  no = said(:refuse, "account", 7)
  expect catalog.decide([yes, no], "tips", "email", day(8)) == :accepted(yes)
  var dated_today = copy catalog
  catalog.drop("receipts", at: day(5))
  dated_today.drop("receipts", at: day(8))
  expect catalog.decide([yes, no], "tips", "email", day(8)) == :refused(no)
  expect dated_today.decide([yes, no], "tips", "email", day(8)) == :accepted(yes)
}

test "dropping a topic's only subtopic retires that topic" {
  var catalog = clinic()
  catalog.add_topic(Topic { name: "beta" }, under: "tips")
  catalog.drop("beta", at: day(5))
  expect catalog.decide([], "tips", "email", day(7)) fails :emptied_topic("tips", day(5))
  expect topic_names(catalog) == "all >marketing >>offers >>news >account >>receipts >health"
  expect catalog.add_topic(Topic { name: "tips" }) fails :name_taken("tips")
}

fn with_tips_in_marketing() -> Catalog {
  var catalog = clinic()
  catalog.move("tips", under: "marketing", at: day(3))
  catalog
}

test "a resume of the old branch before a move ends an earlier pause of the new one" {
  catalog = with_tips_in_marketing()
  pause = said(:pause(day(30)), "marketing", 1)
  expect catalog.decide([pause, said(:resume, "account", 2)], "tips", "email", day(7))
    == :on_by_default
  expect catalog.decide([pause], "tips", "email", day(7)) == :paused(pause)
}

test "a resume of the old branch after a move leaves the topic paused, and one of the topic doesn't" {
  catalog = with_tips_in_marketing()
  pause = said(:pause(day(30)), "account", 1)
  history = [pause, said(:resume, "account", 4), said(:resume, "tips", 8)]
  expect catalog.decide(history, "receipts", "email", day(7)) == :on_by_default
  expect catalog.decide(history, "tips", "email", day(7)) == :paused(pause)
  expect catalog.decide(history, "tips", "email", day(8)) == :on_by_default
}

test "a withdrawn refusal of a new branch cancels a moved topic's earlier confirmation" {
  var catalog = clinic()
  yes = said(:accept, "health", 1)
  first = said(:confirm, "health", 2)
  again = said(:accept, "marketing", 4)
  history = [yes, first, said(:refuse, "marketing", 3), again, said(:confirm, "health", 8)]
  expect catalog.decide(history, "health", "email", day(7)) == :confirmed(yes, first)
  catalog.move("health", under: "marketing", at: day(5))
  expect catalog.decide(history, "health", "email", day(7)) is :unconfirmed(_)
  expect catalog.decide(history, "health", "email", day(8)) is :confirmed(_, _)
}

// The rest are known wrong answers, which the owner has chosen to keep.

test "two moves at one instant can lose an acceptance, and moves 1 ms apart don't" {
  var catalog = clinic()
  catalog.add_branch(Topic { name: "deals" }, above: "offers")
  catalog.add_topic(Topic { name: "events" }, under: "marketing")
  catalog.move("deals", under: "all", at: day(5))
  var apart = copy catalog
  catalog.move("news", under: "deals", at: day(5))
  apart.move("news", under: "deals", at: day(5) + 1ms)
  no = said(:refuse, "deals", 1)
  yes = said(:accept, "marketing", 2)
  again = said(:accept, "news", 8)
  expect catalog.decide([no, yes, again], "news", "email", day(7)) == :refused(no)
  expect catalog.decide([no, yes, again], "news", "email", day(8)) == :accepted(again)
  expect apart.decide([no, yes], "news", "email", day(7)) == :accepted(yes)
}

// Marketing has been split into deals and letters, and research is above letters.
fn with_parts(research: Topic) -> Catalog {
  var catalog = clinic()
  homes = Map<Text, Text>.of_pairs([("offers", "deals"), ("news", "letters")])
  catalog.split("marketing", named(["deals", "letters"]), homes)
  catalog.add_branch(research, above: "letters")
  catalog
}

test "moving one part of a split beneath the other can lose a confirmation, until it's made again" {
  var catalog = with_parts(Topic { name: "research", confirmation: :once })
  yes = said(:accept, "marketing", 1)
  first = said(:confirm, "marketing", 2)
  second = said(:confirm, "news", 8)
  history = [yes, first, second]
  var elsewhere = copy catalog
  catalog.move("research", under: "deals", at: day(5))
  elsewhere.move("research", under: "account", at: day(5))
  expect catalog.decide(history, "news", "email", day(7)) == :unconfirmed(yes)
  expect catalog.decide(history, "news", "email", day(8)) == :confirmed(yes, second)
  expect elsewhere.decide(history, "news", "email", day(7)) == :confirmed(yes, first)
}

test "moving one part of a split beneath the other can lose an acceptance, until it's made again" {
  var catalog = with_parts(Topic { name: "research" })
  no = said(:refuse, "research", 1)
  yes = said(:accept, "marketing", 2)
  again = said(:accept, "news", 8)
  history = [no, yes, again]
  expect catalog.decide(history, "news", "email", day(7)) == :accepted(yes)
  catalog.move("research", under: "deals", at: day(5))
  expect catalog.decide(history, "news", "email", day(7)) == :refused(no)
  expect catalog.decide(history, "news", "email", day(8)) == :accepted(again)
}
