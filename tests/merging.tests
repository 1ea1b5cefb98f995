import consent { Catalog, Decision, Entry, Problem, Topic }
import ./samples { day, named, said, shop, topic_names }

// Asks about the digest, into which offers and news have been merged.
fn digest(history: [Entry], channel: Str = "email") -> Decision {
  var catalog = shop()
  catalog.merge(["offers", "news"], Topic { name: "digest" })
  catalog.decide(history, "digest", channel, day(9))
}

test "a merged topic is on only where both sources were" {
  offers = said(:accept, "offers", 1)
  news = said(:accept, "news", 2, "email")
  expect digest([offers]) == :off_by_default
  expect digest([offers, news]) == :accepted(news)
  expect digest([offers, news], "sms") == :off_by_default
}

test "a refusal of one source stands, even against a later acceptance of the other" {
  no = said(:refuse, "offers", 1)
  expect digest([no, said(:accept, each("news", "marketing", "all"), 2)]) == :refused(no)
}

test "an exception for one source doesn't spread to the other" {
  no = said(:refuse, "all", 1)
  expect digest([no, said(:accept, "news", 2)]) == :refused(no)
}

test "accepting the merged topic lifts the refusals of its sources" {
  yes = said(:accept, "digest", 2)
  expect digest([said(:refuse, "offers", 1), said(:refuse, "news", 1), yes]) == :accepted(yes)
}

test "a pause of one source holds for the merged topic" {
  pause = said(:pause(day(20)), "news", 2)
  expect digest([said(:accept, "all", 1), pause]) == :paused(pause)
}

test "splitting a merged topic again doesn't shake off a refusal" {
  var catalog = shop()
  catalog.merge(["receipts", "tips"], Topic { name: "help" })
  catalog.split("help", named(["bills", "hints"]))
  no = said(:refuse, "tips", 1)
  expect catalog.decide([no], each("bills", "hints"), "email", day(2)) == :refused(no)
}

test "merged branches keep their subtopics' answers, and a new subtopic needs both" {
  var catalog = shop()
  catalog.merge(["marketing", "account"], Topic { name: "updates" })
  catalog.add_topic(Topic { name: "events", on_by_default: ["all"] }, under: "updates")
  expect topic_names(catalog) == "all >updates >>offers >>news >>receipts >>tips >>events"
  no = said(:refuse, "marketing", 1)
  expect catalog.decide([no], each("offers", "events"), "email", day(2)) == :refused(no)
  expect catalog.decide([no], "tips", "email", day(2)) == :on_by_default
  expect catalog.state([no, said(:accept, "updates", 2)], "updates", "all", day(2)) == :on
}

test "a bad merge changes nothing" {
  var catalog = shop()
  catalog.add_topic(Topic { name: "legal" })
  before: Catalog = catalog
  into = Topic { name: "x" }
  expect catalog.merge([], into) fails :no_topics
  expect catalog.merge(["all"], into) fails :is_root
  expect catalog.merge(["news", "y"], into) fails :unknown_topic("y")
  expect catalog.merge(["news", "news"], into) fails :listed_twice("news")
  expect catalog.merge(["news", "tips"], into) fails :not_siblings("news", "tips")
  expect catalog.merge(["legal", "account"], into) fails :leaf_and_branch("legal", "account")
  expect catalog.merge(["news", "offers"], Topic { name: "news" }) fails :name_taken("news")
  expect catalog == before
}

// Receipts and tips are merged into help, in either order, which moves on day 5.
fn help_moved(under: Str) -> Catalog {
  var catalog = shop()
  catalog.add_topic(Topic { name: "health", confirmation: :once })
  catalog.add_topic(Topic { name: "diet" }, under: "health")
  catalog.merge(["health"], Topic { name: "wellness" })
  catalog.merge(each(["receipts", "tips"], ["tips", "receipts"]), Topic { name: "help" })
  catalog.move("help", under, at: day(5))
  catalog
}

test "an exception for one source doesn't spread to the other when the merged topic moves" {
  catalog = help_moved("marketing")
  no = said(:refuse, "marketing", 1)
  pause = said(:pause(day(20)), "marketing", 1)
  history = [no, said(:accept, "tips", 2), said(:accept, "receipts", 7)]
  expect catalog.decide(history, "help", "email", day(6)) == :refused(no)
  expect catalog.decide(history, "help", "email", day(7)).is_yes()
  expect catalog.decide([pause, said(:resume, "tips", 2)], "help", "email", day(6))
    == :paused(pause)
}

test "a confirmation of one source doesn't spread to the other when the merged topic moves" {
  catalog = help_moved("wellness")
  yes = said(:accept, "all", 1)
  history = [yes, said(:confirm, "tips", 2), said(:confirm, "receipts", 7)]
  expect catalog.decide(history, "help", "email", day(6)) == :unconfirmed(yes)
  expect catalog.decide(history, "help", "email", day(7)).is_yes()
}

test "a merge's problems say why" {
  expect "{Problem.listed_twice("news")}" == "the topic news is listed twice"
  expect "{Problem.not_siblings("news", "tips")}"
    == "news and tips have to be moved to one branch to be merged"
  expect "{Problem.leaf_and_branch("legal", "account")}"
    == "legal and account can't be merged, as only one has subtopics"
}
