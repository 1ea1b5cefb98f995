import consent { Catalog, Decision, Entry, Topic }
import ./samples { clinic, day, named, said, shop }

// Health needs a confirmation every 30 days. Both it and its subtopics claim to be on by default.
fn pharmacy() -> Catalog {
  var catalog = shop()
  catalog.add_topic(Topic {
    name: "health",
    on_by_default: ["all"],
    confirmation: :good_for(24h * 30),
  })

  catalog.add_topic(Topic { name: "refills", on_by_default: ["all"] }, under: "health")
  catalog.add_topic(Topic { name: "trials", confirmation: :once }, under: "health")
  catalog
}

fn ask(topic: Str, history: [Entry], on: Int) -> Decision {
  pharmacy().decide(history, topic, "email", day(on))
}

test "a topic that requires confirmation is never on by default" {
  expect ask(each("health", "refills", "trials"), [], 1) == :off_by_default
}

test "an acceptance waits for its confirmation, which expires and can be renewed" {
  yes = said(:accept, each("all", "health", "refills"), 1)
  first = said(:confirm, each("health", "refills"), 2)
  second = said(:confirm, "health", 40)
  history = [yes, first, second]
  expect ask("refills", history, 1) == :unconfirmed(yes)
  expect ask("refills", history, each(2, 31)) == :confirmed(yes, first)
  expect ask("refills", history, each(32, 39)) == :expired(first)
  expect ask("refills", history, 40) == :confirmed(yes, second)
}

test "a confirmation isn't an acceptance, and doesn't back up a later one" {
  yes = said(:accept, "health", 3)
  history = [said(:confirm, "health", 1), yes]
  expect ask("refills", history, 2) == :off_by_default
  expect ask("refills", history, 3) == :unconfirmed(yes)
}

test "accepting again keeps a confirmation, unless a refusal came between" {
  confirmation = said(:confirm, "health", 1)
  again = said(:accept, "health", 3)
  history: List<Entry> = [said(:accept, "health", 1), confirmation, again]
  expect ask("refills", history, 4) == :confirmed(again, confirmation)
  expect ask("refills", history + [said(:refuse, "all", 2)], 4) == :unconfirmed(again)
}

test "an old confirmation link doesn't undo a refusal" {
  no = said(:refuse, "all", 2)
  history = [said(:accept, "health", 1), no, said(:confirm, "health", 3)]
  expect ask("refills", history, 4) == :refused(no)
}

test "a confirmation of a broader topic, or on another channel, doesn't count" {
  yes = said(:accept, "all", 1)
  other = each(said(:confirm, "all", 2), said(:confirm, "health", 2, "sms"))
  expect ask("refills", [yes, other], 3) == :unconfirmed(yes)
}

test "a subtopic's own requirement comes on top of its parent's" {
  yes = said(:accept, "health", 1)
  own = said(:confirm, "trials", 2)
  expect ask("trials", [yes, said(:confirm, "health", 2)], 3) == :unconfirmed(yes)
  expect ask("trials", [yes, own], 3) == :confirmed(yes, own)
  expect ask("trials", [yes, own], 32) == :expired(own)
}

test "a subtopic's missing confirmation is given before its parent's expired one" {
  yes = said(:accept, "health", 1)
  expect ask("trials", [yes, said(:confirm, "health", 2)], 32) == :unconfirmed(yes)
}

test "a confirmation that's needed once never expires" {
  var catalog = shop()
  catalog.add_topic(Topic { name: "partners", confirmation: :once })
  history = [said(:accept, "partners", 1), said(:confirm, "partners", 2)]
  expect catalog.decide(history, "partners", "all", day(1_000_000)).is_yes()
}

test "a confirmation has to be good for some time" {
  var catalog = shop()
  topic = Topic { name: "x", confirmation: :good_for(each(0s, -1s)) }
  expect catalog.add_topic(topic) fails :expires_at_once("x")
}

// Whether someone who accepted everything gets a topic by confirming another on a given day.
fn is_confirmed_by(catalog: Catalog, topic: Str, confirmed: Str, on: Int = 2) -> Bool {
  history = [said(:accept, "all", 1), said(:confirm, confirmed, on)]
  catalog.decide(history, topic, "email", day(9)) is :confirmed(_, _)
}

test "confirming a topic's old branch doesn't meet a requirement of its new one" {
  var catalog = pharmacy()
  catalog.move("tips", under: "health", at: day(5))
  yes = said(:accept, "all", 1)
  expect catalog.decide([yes, said(:confirm, "account", 2)], "tips", "email", day(9))
    == :unconfirmed(yes)
  expect is_confirmed_by(catalog, "tips", "tips")
  expect is_confirmed_by(catalog, "tips", "health", on: 6)
}

test "nor does confirming a former name of the old branch" {
  var catalog = pharmacy()
  catalog.merge(["account"], Topic { name: "admin" })
  catalog.move("tips", under: "health", at: day(5))
  expect not is_confirmed_by(catalog, "tips", each("account", "admin"), on: each(2, 6))
}

test "nor does it meet a requirement that came after the topic left" {
  var catalog = shop()
  catalog.move("tips", under: "marketing", at: day(5))
  catalog.add_branch(Topic { name: "partners", confirmation: :once }, each("tips", "marketing"))
  expect not is_confirmed_by(catalog, "tips", "account")
  expect is_confirmed_by(catalog, "tips", "partners")
}

// Diet left health on day 3, before research came above that, and labs left it afterward.
fn with_research(labs_left_on: Int) -> Catalog {
  var catalog = clinic()
  for topic in named(["diet", "sleep", "labs"]) { catalog.add_topic(topic, under: "health") }
  catalog.add_topic(Topic { name: "blood" }, under: "labs")
  catalog.move("diet", under: "all", at: day(3))
  catalog.add_branch(Topic { name: "research", confirmation: :once }, above: "health")
  catalog.move("labs", under: "all", at: day(labs_left_on))
  catalog
}

test "nor one that a later branch brings from there, even if that left on the same day" {
  var catalog = with_research(labs_left_on: each(5, 3))
  yes = said(:accept, "health", 1)
  first = said(:confirm, "health", 2)
  second = said(:confirm, "diet", 8)
  history = [yes, first, second]
  expect catalog.decide(history, "diet", "email", day(7)) == :confirmed(yes, first)
  catalog.move("diet", under: "labs", at: day(6))
  expect catalog.decide(history, "diet", "email", day(7)) == :unconfirmed(yes)
  expect catalog.decide(history, each("blood", "sleep"), "email", day(7)) == :confirmed(yes, first)
  expect catalog.decide(history, "diet", "email", day(8)) == :confirmed(yes, second)
}

test "nor does it come to count when a subtopic moves on" {
  var catalog = pharmacy()
  catalog.add_branch(Topic { name: "billing" }, above: "receipts")
  catalog.move("billing", under: "health", at: day(4))
  catalog.move("receipts", under: "marketing", at: day(5))
  expect not is_confirmed_by(catalog, "receipts", "account")
  expect is_confirmed_by(catalog, "receipts", "billing")
}

test "a confirmation of a branch doesn't cover a topic that's moved into it later" {
  var catalog = pharmacy()
  catalog.move("tips", under: "health", at: day(5))
  expect not is_confirmed_by(catalog, "tips", "health", on: each(2, 5))
}

test "a branch that a topic moved within can confirm it for a later requirement" {
  var catalog = shop()
  catalog.add_branch(Topic { name: "help" }, above: "tips")
  catalog.add_branch(Topic { name: "guides" }, above: "tips")
  catalog.move("tips", under: "help", at: day(5))
  catalog.add_branch(Topic { name: "partners", confirmation: :once }, above: "account")
  expect is_confirmed_by(catalog, "tips", each("account", "help"))
}

test "confirming one source of a merged branch doesn't meet the other's requirement" {
  var catalog = pharmacy()
  catalog.add_branch(Topic { name: "medicine" }, above: "refills")
  catalog.merge(["account", "health"], Topic { name: "personal" })
  catalog.move("tips", under: "medicine", at: day(5))
  expect not is_confirmed_by(catalog, "tips", "account")
  expect not is_confirmed_by(catalog, "tips", each("health", "medicine"))
  expect is_confirmed_by(catalog, "tips", each("personal", "tips"))
  expect is_confirmed_by(catalog, "tips", each("health", "personal", "medicine", "tips"), on: 6)
}

test "a confirmation of an old branch still meets the requirements that were above it" {
  var catalog = pharmacy()
  catalog.add_branch(Topic { name: "medicine" }, above: "refills")
  catalog.move("refills", under: each("health", "account"), at: day(4))
  catalog.move("refills", under: each("health", "marketing"), at: day(5))
  expect is_confirmed_by(catalog, "refills", "medicine")
}

test "it does so even if the old branch got its requirement by a move of its own" {
  var catalog = pharmacy()
  catalog.merge(["health"], Topic { name: "wellness" })
  catalog.move("account", under: "wellness", at: day(1))
  catalog.move("tips", under: "wellness", at: day(5))
  expect is_confirmed_by(catalog, "tips", "account")
}

test "a confirmation of what was moved counts in its new branch, even by a former name" {
  var catalog = pharmacy()
  catalog.split("tips", named(["hints"]))
  catalog.move("hints", under: "marketing", at: day(3))
  catalog.move("hints", under: "account", at: day(4))
  catalog.move("account", under: "health", at: day(5))
  expect is_confirmed_by(catalog, "hints", each("account", "tips", "hints"))
}

fn expect_tips_to_need_confirmation(catalog: Catalog) {
  yes = said(:accept, "all", 1)
  expect catalog.decide([], "tips", "email", day(9)) == :off_by_default
  expect catalog.decide([yes], "tips", "email", day(9)) == :unconfirmed(yes)
  expect is_confirmed_by(catalog, "tips", each("marketing", "tips"), on: 6)
}

test "a requirement that a branch inherited holds for what's moved beneath a newcomer to it" {
  var catalog = pharmacy()
  catalog.merge(["health"], Topic { name: "wellness" })
  catalog.move("marketing", under: "wellness", at: day(3))
  catalog.move("tips", under: "marketing", at: day(5))
  expect_tips_to_need_confirmation(catalog)
}

test "so does a requirement that the branch kept when it moved" {
  var catalog = pharmacy()
  catalog.add_branch(Topic { name: "medicine" }, above: "refills")
  catalog.move("medicine", under: "all", at: day(2))
  catalog.move("marketing", under: "medicine", at: day(3))
  catalog.move("tips", under: "marketing", at: day(5))
  expect_tips_to_need_confirmation(catalog)
}

test "a confirmation from before a move doesn't count just because the branch was renamed" {
  var catalog = pharmacy()
  catalog.merge(["health"], Topic { name: "wellness" })
  catalog.move("tips", under: "wellness", at: day(5))
  name = each("health", "wellness")
  expect not is_confirmed_by(catalog, "tips", name, on: each(2, 5))
  expect is_confirmed_by(catalog, "tips", name, on: 6)
  expect catalog.decide([said(:accept, name, 1), said(:confirm, name, 2)], "tips", "email", day(9))
    == :off_by_default
}

test "nor because the branch brought its requirement from elsewhere" {
  var catalog = pharmacy()
  catalog.add_branch(Topic { name: "medicine" }, above: "refills")
  catalog.move("medicine", under: "all", at: day(3))
  catalog.move("tips", under: "medicine", at: day(5))
  expect not is_confirmed_by(catalog, "tips", each("health", "medicine"), on: each(2, 5))
  expect is_confirmed_by(catalog, "tips", "medicine", on: 6)
}

test "nor does a renaming let in an acceptance from before the topic joined a broader branch" {
  var catalog = pharmacy()
  catalog.add_branch(Topic { name: "care" }, above: "health")
  catalog.merge(["health"], Topic { name: "wellness" })
  catalog.move("tips", under: "care", at: day(3))
  catalog.move("tips", under: "wellness", at: day(5))
  history = [said(:accept, "care", 1), said(:confirm, "tips", 6)]
  expect catalog.decide(history, "tips", "email", day(9)) == :off_by_default
}

test "a branch that can confirm a topic still can once it's been renamed" {
  var catalog = pharmacy()
  catalog.merge(["account", "health"], Topic { name: "personal" })
  catalog.add_branch(Topic { name: "help" }, above: "tips")
  catalog.move("refills", under: "help", at: day(1))
  catalog.move("help", under: "marketing", at: day(3))
  catalog.merge(["help"], Topic { name: "support" })
  expect is_confirmed_by(catalog, "refills", each("help", "support"), on: 4)
}
