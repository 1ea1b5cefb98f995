import consent { Entry, Topic }
import json
import ./samples { day, said, shop }

test "someone turns off everything, turns one topic back on, and then a topic is added" {
  var catalog = shop()
  off = said(:refuse, "all", 1)
  on = said(:accept, "news", 2)
  catalog.add_topic(Topic { name: "events", on_by_default: ["all"] }, under: "marketing")
  expect catalog.decide([off, on], "news", "email", day(3)) == :accepted(on)
  expect catalog.decide([off, on], "receipts", "email", day(3)) == :refused(off)
  expect catalog.decide([off, on], "events", "email", day(3)) == :refused(off)
  expect catalog.decide([], "events", "email", day(3)) == :on_by_default
}

test "a channel that's added later falls under earlier choices" {
  var catalog = shop()
  catalog.add_channel("calls", under: "phone")
  no = said(:refuse, "all", 1, "phone")
  expect catalog.decide([no, said(:accept, "all", 2)], "tips", "calls", day(3)) == :refused(no)
}

test "the nearest topic that has a default decides" {
  var catalog = shop()
  catalog.add_topic(Topic { name: "alerts", on_by_default: ["phone"] }, under: "account")
  catalog.add_topic(Topic { name: "surveys", on_by_default: [] }, under: "account")
  expect catalog.decide([], "receipts", "email", day(0)) == :on_by_default
  expect catalog.decide([], "receipts", "sms", day(0)) == :off_by_default
  expect catalog.decide([], "alerts", "sms", day(0)) == :on_by_default
  expect catalog.decide([], each("alerts", "surveys", "offers"), "email", day(0)) == :off_by_default
}

test "a branch gets a yes only if everything beneath it does" {
  yes = said(:accept, "marketing", 1)
  no = said(:refuse, "news", 2, "sms")
  expect shop().decide([yes, no], "marketing", "email", day(3)) == :accepted(yes)
  expect shop().decide([yes, no], "marketing", "phone", day(3)) == :refused(no)
  expect shop().decide([yes], "all", "all", day(3)) == :off_by_default
}

test "a decision says yes or no, and cites the entry with its id" {
  no = Entry { ..said(:refuse, "tips", 1), id: "row 7" }
  refused = shop().decide([no], "tips", "email", day(1))
  expect not refused.is_yes() and refused.cited()?.id == "row 7"
  by_default = shop().decide([no], "receipts", "email", day(1))
  expect by_default.is_yes() and by_default.cited() is none
}

test "of entries that differ only in their ids, the order of the history doesn't pick one" {
  one = Entry { ..said(each(:accept, :refuse, :pause(day(5))), "tips", 1), id: "row 7" }
  other = Entry { ..one, id: "row 8" }
  expect shop().decide(each([one, other], [other, one]), "tips", "email", day(2)).cited() == other
}

test "a branch cites the latest entry that its leaves do, and an acceptance before a default" {
  (first, second) = each(("tips", "receipts"), ("receipts", "tips"))
  early = said(each(:accept, :refuse, :pause(day(5))), first, 1)
  late = said(early.act, second, 2)
  expect shop().decide([early], "account", "email", day(3)).cited() == early
  expect shop().decide([early, late], "account", "email", day(3)).cited() == late
}

test "a new branch's default applies to the subtopics that have none of their own" {
  var catalog = shop()
  catalog.add_topic(Topic { name: "surveys", on_by_default: [] }, under: "marketing")
  branch = Topic { name: "reading", on_by_default: ["sms"] }
  if each(true, false) {
    catalog.merge(["marketing"], branch)
  } else {
    catalog.add_branch(branch, above: "marketing")
  }

  expect catalog.decide([], "news", "sms", day(0)) == :on_by_default
  expect catalog.decide([], "news", "email", day(0)) == :off_by_default
  expect catalog.decide([], "surveys", "sms", day(0)) == :off_by_default
}

test "a misspelled name fails, in a question or anywhere in a history" {
  expect shop().decide([], "tps", "email", day(1)) fails :unknown_topic("tps")
  expect shop().decide([], "tips", "fax", day(1)) fails :unknown_channel("fax")
  expect shop().decide([said(:refuse, "tps", 9)], "tips", "email", day(1)) fails :unknown_topic(
    "tps"
  )
  expect shop().check_entry(said(:refuse, "tips", 1, "fax")) fails :unknown_channel("fax")
}

test "a bad addition changes nothing" {
  var catalog = shop()
  expect catalog.add_topic(Topic { name: "news" }) fails :name_taken("news")
  expect catalog.add_topic(Topic { name: "x" }, under: "email") fails :unknown_topic("email")
  expect catalog.add_topic(Topic { name: "x", on_by_default: ["fax"] }) fails :unknown_channel(
    "fax"
  )
  expect catalog.add_channel("all") fails :name_taken("all")
  expect catalog.add_channel("x", under: "news") fails :unknown_channel("news")
  expect catalog == shop()
}

test "a history reads back from JSON" (history: List<Entry>) {
  expect json.decode<List<Entry>>(json.encode(history)) == history
}

test "an entry's JSON stays as callers have stored it" {
  refusal = `{"act":"refuse","topic":"tips","channel":"all","at":"1970-01-02T00:00:00Z"}`
  pause = `{"act":{"pause":"1970-01-06T00:00:00Z"},"topic":"tips","channel":"all","at":"1970-01-02T00:00:00Z"}`
  expect json.decode<Entry>(refusal) == said(:refuse, "tips", 1)
  expect json.decode<Entry>(pause) == said(:pause(day(5)), "tips", 1)
}
