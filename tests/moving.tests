import consent { Decision, Entry, Topic }
import ./samples { day, said, shop, topic_names }

// Asks about tips, which moved from the account to marketing on day 5.
fn tips(history: [Entry], channel: Str = "email") -> Decision {
  var catalog = shop()
  catalog.move("tips", under: "marketing", at: day(5))
  catalog.decide(history, "tips", channel, day(9))
}

test "a moved topic keeps its default, and the choices about its old branch" {
  no = said(:refuse, "account", each(1, 5))
  yes = said(:accept, "account", 2)
  expect tips([]) == :on_by_default and tips([], "sms") == :off_by_default
  expect tips([no]) == :refused(no)
  expect tips([said(:refuse, "all", 1), yes]) == :accepted(yes)
}

test "later choices about a moved topic's old branch don't reach it, and those about the new do" {
  yes = said(:accept, "marketing", 6)
  expect tips([said(:refuse, "account", 6)]) == :on_by_default
  expect tips([said(:accept, "account", 6)], "sms") == :off_by_default
  expect tips([said(:refuse, "all", 1), yes], "sms") == :accepted(yes)
}

test "accepting the new branch doesn't lift a refusal of the old, but accepting the topic does" {
  no = said(:refuse, "account", 1)
  yes = said(:accept, "tips", 7)
  expect tips([no, said(:accept, "marketing", each(2, 6))]) == :refused(no)
  expect tips([no, yes]) == :accepted(yes)
}

test "a refusal outlasts a move, whatever else the person says afterward" {
  no = said(:refuse, each("all", "account", "tips"), 1)
  later = each(said(:accept, "account", 6), said(:accept, "news", 6), said(:confirm, "tips", 6))
  expect tips([no, later]) == :refused(no)
}

test "an earlier acceptance of the new branch doesn't turn a moved topic on" {
  no = said(:refuse, "all", 1)
  yes = said(:accept, "marketing", 2)
  expect tips([no, yes]) == :refused(no)
  expect tips([yes], "sms") == :off_by_default
}

test "an earlier refusal or pause of the new branch holds, unless it was lifted" {
  no = said(:refuse, "marketing", 1)
  pause = said(:pause(day(20)), "marketing", 1)
  expect tips([no]) == :refused(no)
  expect tips([pause]) == :paused(pause)
  expect tips([no, said(:accept, each("marketing", "tips"), 2)]).is_yes()
}

test "accepting the old branch before the move makes an exception to a refusal of the new one" {
  no = said(:refuse, "marketing", 1)
  yes = said(:accept, "account", each(2, 5))
  expect tips([no, yes]) == :accepted(yes)
  expect tips([no, said(:accept, "account", each(0, 6))]) == :refused(no)
}

test "a topic that moves back answers to its old branch again" {
  var catalog = shop()
  catalog.move("tips", under: "marketing", at: day(2))
  catalog.move("tips", under: "account", at: day(4))
  yes = said(:accept, "account", 5)
  history = [said(:refuse, "account", each(1, 3)), yes]
  expect catalog.decide(history, "tips", "email", day(4)) is :refused(_)
  expect catalog.decide(history, "tips", "email", day(5)) == :accepted(yes)
}

test "topics from different branches are merged by moving one first" {
  var catalog = shop()
  catalog.move("tips", under: "marketing", at: day(5))
  catalog.merge(["news", "tips"], Topic { name: "digest" })
  no = said(:refuse, "account", 1)
  expect catalog.decide([no, said(:accept, "marketing", 2)], "digest", "email", day(6))
    == :refused(no)
}

test "a branch moves with its subtopics, and one that's left empty is retired" {
  var catalog = shop()
  catalog.move("account", under: "marketing", at: day(2))
  no = said(:refuse, "marketing", 1)
  expect catalog.decide([no], "receipts", "email", day(3)) == :refused(no)
  catalog.move("tips", under: "all", at: day(2))
  catalog.move("receipts", under: "marketing", at: day(2))
  expect topic_names(catalog) == "all >marketing >>offers >>news >>receipts >tips"
  expect catalog.decide([], "account", "email", day(3)) fails :emptied_topic("account", day(2))
}

// This once made the leaf a branch with nothing refused beneath it, so that it got a yes.
test "nothing can be moved into a leaf" {
  var catalog = shop()
  expect catalog.move("account", under: "offers", at: day(3)) fails :beneath_a_leaf("offers")
}

test "a new branch is added above one topic, and others are moved into it" {
  var catalog = shop()
  catalog.add_branch(Topic { name: "reading" }, above: "news")
  catalog.move("tips", under: "reading", at: day(3))
  expect topic_names(catalog)
    == "all >marketing >>offers >>reading >>>news >>>tips >account >>receipts"
  yes = said(:accept, "account", 2)
  no = said(:refuse, "reading", 4)
  history = [said(:refuse, "all", 1), yes, no]
  expect catalog.decide(history, "tips", "sms", day(3)) == :accepted(yes)
  expect catalog.decide(history, "tips", "sms", day(4)) == :refused(no)
  expect catalog.add_branch(Topic { name: "x" }, above: "all") fails :is_root
  expect catalog.add_branch(Topic { name: "tips" }, above: "news") fails :name_taken("tips")
}

test "branches that keep changing places stay quick to ask about" {
  var catalog = shop()
  for round in 1..=40 {
    (inner, outer) = if round % 2 == 0 {
      ("account", "marketing")
    } else {
      ("marketing", "account")
    }

    catalog.move(inner, under: outer, at: day(round))
    catalog.move(inner, under: "all", at: day(round))
  }

  no = said(:refuse, "account", 0)
  expect catalog.decide([no], each("tips", "news"), "email", day(50)) == :refused(no)
}

test "branches that keep changing places and names stay quick to ask about" {
  var catalog = shop(), inner: Text = "account", outer: Text = "marketing"
  for round in 1..=30 {
    name = "name {round}"
    catalog.merge([outer], Topic { name })
    catalog.move(inner, under: name, at: day(round))
    catalog.move(inner, under: "all", at: day(round))
    outer = replace(edit inner, name)
  }

  no = said(:refuse, each("account", "marketing"), 0)
  expect catalog.decide([no], each("tips", "news"), "email", day(50)) == :refused(no)
}

test "a move to the branch that a topic is already in changes nothing" {
  var catalog = shop()
  catalog.move("tips", under: "account", at: day(5))
  expect catalog == shop()
}

test "a bad move changes nothing" {
  var catalog = shop()
  catalog.move("tips", under: "marketing", at: day(5))
  before = copy catalog
  expect catalog.move("all", "news", day(6)) fails :is_root
  expect catalog.move("news", "x", day(6)) fails :unknown_topic("x")
  expect catalog.move("marketing", each("marketing", "news"), day(6)) fails :beneath_itself(
    "marketing"
  )
  expect catalog.move("news", "account", day(4)) fails :before_last_move(day(5))
  expect catalog == before
}

test "a yes doesn't cite an earlier acceptance of the new branch, which didn't turn it on" {
  other = said(:accept, "marketing", 3)
  yes = said(:accept, "account", 2)
  expect tips([other]) == :on_by_default
  expect tips([yes, other], "sms") == :accepted(yes)

  var catalog = shop()
  catalog.add_branch(Topic { name: "partners", confirmation: :once }, above: "offers")
  catalog.move("tips", under: "partners", at: day(5))
  confirmation = said(:confirm, "tips", 6)
  expect catalog.decide([yes, other, confirmation], "tips", "sms", day(9))
    == :confirmed(yes, confirmation)
}
