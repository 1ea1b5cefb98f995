// Dropping topics. Unless a test says otherwise, a drop is dated day 5.

import consent { Catalog, Form, Problem, Save, Topic }
import ./samples { clinic, day, named, said, scopes, topic_names }

fn without(topics: [Str]) -> Catalog {
  var catalog = clinic()
  for topic in topics { catalog.drop(topic, at: day(5)) }
  catalog
}

test "a branch goes by the topics that remain, at any time" {
  yes = said(:accept, "marketing", 1)
  history = [yes, said(:refuse, "news", 2)]
  expect clinic().state(history, "marketing", "email", day(3)) == :mixed
  catalog = without(["news"])
  now = day(each(3, 6))
  expect catalog.state(history, "marketing", "email", now) == :on
  expect catalog.decide(history, "marketing", "email", now) == :accepted(yes)
  expect catalog.topic_overview(history, "email", now).map(row => row.name)
    == ["all", "marketing", "offers", "account", "receipts", "tips", "health"]
}

test "a question about a dropped topic says when it was dropped" {
  catalog = without(["news"])
  now = day(each(3, 6))
  expect catalog.decide([], "news", "email", now) fails :dropped_topic("news", day(5))
  expect catalog.state([], "news", "email", now) fails :dropped_topic("news", day(5))
  expect catalog.channel_overview([], "news", now) fails :dropped_topic("news", day(5))
}

test "a dropped name can't be used again" {
  var catalog = without(["news"])
  news = Topic { name: "news" }
  expect catalog.add_topic(news) fails :name_taken("news")
  expect catalog.add_branch(news, above: "tips") fails :name_taken("news")
  expect catalog.split("tips", [news]) fails :name_taken("news")
  expect catalog.merge(["tips"], news) fails :name_taken("news")
}

test "a dropped topic can't be reorganized" {
  var catalog = without(["news"])
  digest = Topic { name: "digest" }
  expect catalog.merge(["offers", "news"], digest) fails :dropped_topic("news", day(5))
  expect catalog.split("news", [digest]) fails :dropped_topic("news", day(5))
  expect catalog.add_topic(digest, under: "news") fails :dropped_topic("news", day(5))
  expect catalog.add_branch(digest, above: "news") fails :dropped_topic("news", day(5))
  expect catalog.move("news", under: "account", at: day(6)) fails :dropped_topic("news", day(5))
  expect catalog.move("tips", under: "news", at: day(6)) fails :dropped_topic("news", day(5))
}

test "entries of any date may name a dropped topic" {
  catalog = without(["news"])
  history = [said(:accept, "marketing", 1), said(:refuse, "news", each(2, 5, 6))]
  for entry in history { catalog.check_entry(entry) }
  expect catalog.decide(history, "offers", "email", day(7)) == :accepted(history[0])
}

test "a branch is dropped with all that's beneath it" {
  catalog = without(["marketing"])
  no = said(:refuse, "all", 1)
  history = [no, said(:accept, "offers", 2)]
  expect topic_names(catalog) == "all >account >>receipts >>tips >health"
  for name in ["marketing", "offers", "news"] {
    expect catalog.decide(history, name, "email", day(7)) fails :dropped_topic(dropped, at)
      and dropped == name
      and at == day(5)
  }

  expect catalog.decide(history, "receipts", "email", day(7)) == :refused(no)
  expect catalog.decide(history + [said(:accept, "marketing", 6)], "receipts", "email", day(7))
    == :refused(no)
}

test "dropping one part of a split leaves the source's name to the other" {
  var catalog = clinic()
  catalog.split("tips", named(["hints", "guides"]))
  catalog.drop("hints", at: day(5))
  no = said(:refuse, "tips", each(1, 6))
  yes = said(:accept, "tips", 6)
  expect catalog.decide([no], "guides", "email", day(7)) == :refused(no)
  expect catalog.decide([yes], "guides", "sms", day(7)) == :accepted(yes)
  expect catalog.decide([said(:refuse, "hints", 1)], "guides", "email", day(7)) == :on_by_default
}

test "a screen that had a dropped topic can't be saved, and a new one doesn't have it" {
  earlier = clinic().show([], day(4))
  catalog = without(["news"])
  expect catalog.save([], earlier, Form { ticked: earlier.ticked() }, day(6)) fails :trees_changed

  screen = catalog.show([], day(each(3, 6)))
  expect screen.boxes.size == 8
  expect not screen.topics.any(heading => heading.name == "news")
  ticked = screen.ticked()
  expect catalog.save([], screen, Form { ticked }, day(7)) == Save {}
  expect catalog.save(
    [],
    screen,
    Form { ticked: ticked + scopes(["news by email"]) },
    day(7),
  ) fails :not_a_box("news", "email")
  expect catalog.save(
    [],
    screen,
    Form { ticked, stops: scopes(["news by all"]) },
    day(7),
  ) fails :unknown_stop("news", "all")
}

test "the root can't be dropped, and nor can a name that's unknown, retired or dropped" {
  var catalog = without(["news"])
  catalog.merge(["tips"], Topic { name: "hints" })
  names = topic_names(catalog)
  expect catalog.drop("all", at: day(9)) fails :is_root
  expect catalog.drop("nonsense", at: day(9)) fails :unknown_topic("nonsense")
  expect catalog.drop("tips", at: day(9)) fails :retired_topic("tips")
  expect catalog.drop("news", at: day(9)) fails :dropped_topic("news", day(5))
  expect topic_names(catalog) == names

  // None of those counts as the last drop.
  catalog.drop("health", at: day(5))
}

test "drops and moves go in one order of dates" {
  var catalog = without(["news"])
  expect catalog.move("tips", under: "marketing", at: day(4)) fails :out_of_order(day(5))
  expect catalog.drop("health", at: day(4)) fails :out_of_order(day(5))
  catalog.move("tips", under: "marketing", at: day(6))
  expect catalog.move("tips", under: "account", at: day(5)) fails :before_last_move(day(6))
  expect catalog.drop("health", at: day(5)) fails :out_of_order(day(6))
  expect topic_names(catalog) == "all >marketing >>offers >>tips >account >>receipts >health"
  catalog.drop("health", at: day(6))
  catalog.move("tips", under: "account", at: day(6))
  expect topic_names(catalog) == "all >marketing >>offers >account >>receipts >>tips"
}

test "a move is out of order if a drop has the last date, whichever came first on that date" {
  var catalog = clinic()
  changes = each(["drop", "move"], ["move", "drop"])
  for change in changes {
    if change == "drop" {
      catalog.drop("news", at: day(5))
    } else {
      catalog.move("tips", under: "marketing", at: day(5))
    }
  }

  expect catalog.move("health", under: "account", at: day(4)) fails :out_of_order(day(5))
}

test "each branch that a drop leaves empty is retired, and doesn't become a leaf that's on" {
  var catalog = without(["tips"])
  catalog.add_branch(Topic { name: "billing" }, above: "receipts")
  catalog.drop("receipts", at: day(5))
  history = [said(:refuse, "receipts", 1), said(:refuse, "tips", 1)]
  expect topic_names(catalog) == "all >marketing >>offers >>news >health"
  expect catalog.decide(history, "account", "email", day(7)) fails :emptied_topic("account", day(5))
  expect catalog.decide(history, "billing", "email", day(7)) fails :emptied_topic("billing", day(5))
  expect catalog.state(history, "all", "all", day(7)) == :off
}

test "the last topic can't be dropped" {
  var catalog = without(["marketing", "health", "tips"])
  expect catalog.drop("account", at: day(9)) fails :last_topic("account")
  expect catalog.drop("receipts", at: day(9)) fails :last_topic("receipts")
  expect topic_names(catalog) == "all >account >>receipts"
  catalog.add_topic(Topic { name: "events" })
  catalog.drop("account", at: day(5))
  expect topic_names(catalog) == "all >events"
}

test "a drop's problems say why" {
  expect "{Problem.dropped_topic("news", day(5))}"
    == "the topic news was dropped at 1970-01-06T00:00:00.000Z"
  expect "{Problem.last_topic("news")}" == "news can't be dropped, since no topic would be left"
  expect "{Problem.out_of_order(day(5))}"
    == "a move or a drop can't be dated before the last of either, at 1970-01-06T00:00:00.000Z"
}

// Tips moved from the account into marketing on day 3.
fn after_tips_left() -> Catalog {
  var catalog = clinic()
  catalog.move("tips", under: "marketing", at: day(3))
  catalog
}

test "a branch that's dropped, or emptied by a drop, turns off what had left it" {
  var catalog = after_tips_left()
  catalog.drop(each("account", "receipts"), at: day(5))
  no = said(:refuse, "account", each(2, 6))
  pause = said(:pause(day(9)), "account", 6)
  yes = said(:accept, "tips", 7)
  expect catalog.decide([no, said(:accept, "account", 7)], "tips", "email", day(8)) == :refused(no)
  expect catalog.decide([no, yes], "tips", "email", day(8)) == :accepted(yes)
  expect catalog.decide([pause], "tips", "email", day(8)) == :paused(pause)
  expect catalog.decide([said(:accept, "account", 6)], "tips", "sms", day(8)) == :off_by_default
}

test "a refusal that's dated up to the drop gains no reach" {
  var catalog = after_tips_left()
  catalog.drop(each("account", "receipts"), at: day(5))
  expect catalog.decide([said(:refuse, "account", each(4, 5))], "tips", "email", day(8))
    == :on_by_default
}

test "a split branch is emptied once each part has been dropped or emptied, in either order" {
  var catalog = after_tips_left()
  catalog.add_topic(Topic { name: "alerts" }, under: "account")
  homes = Map<Text, Text>.of_pairs([("receipts", "billing"), ("alerts", "security")])
  catalog.split("account", named(["billing", "security"]), homes)
  no = said(:refuse, "account", 7)
  drop_on = each(5, 6)
  for on in [5, 6] {
    expect catalog.decide([no], "tips", "email", day(8)) == :on_by_default
    if on == drop_on {
      catalog.drop("billing", at: day(on))
    } else {
      catalog.move("alerts", under: "all", at: day(on))
    }
  }

  expect catalog.decide([no], "tips", "email", day(8)) == :refused(no)
  expect catalog.decide([said(:refuse, "account", 6)], "tips", "email", day(8)) == :on_by_default
}

test "a drop that's dated ahead blocks every move and drop before its date" {
  var catalog = clinic()
  catalog.drop("news", at: day(30))
  expect catalog.move("tips", under: "marketing", at: day(6)) fails :out_of_order(day(30))
  expect catalog.drop("health", at: day(6)) fails :out_of_order(day(30))
}

test "a backdated drop that empties a branch lets a refusal since then reach what had left it" {
  var catalog = after_tips_left()
  yes = said(:accept, "tips", 4)
  no = said(:refuse, "account", 7)
  expect catalog.decide([yes, no], "tips", "email", day(8)) == :accepted(yes)
  var dated_today = copy catalog
  catalog.drop("receipts", at: day(5))
  dated_today.drop("receipts", at: day(8))
  expect catalog.decide([yes, no], "tips", "email", day(8)) == :refused(no)
  expect dated_today.decide([yes, no], "tips", "email", day(8)) == :accepted(yes)
}

test "dropping a topic's only subtopic retires that topic" {
  var catalog = clinic()
  catalog.add_topic(Topic { name: "beta" }, under: "tips")
  catalog.drop("beta", at: day(5))
  expect catalog.decide([], "tips", "email", day(7)) fails :emptied_topic("tips", day(5))
  expect topic_names(catalog) == "all >marketing >>offers >>news >account >>receipts >health"
  expect catalog.add_topic(Topic { name: "tips" }) fails :name_taken("tips")
}
