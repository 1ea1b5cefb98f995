import consent { Catalog, Topic }
import ./samples { day, named, said, shop, topic_names }

fn with_offers_split() -> Catalog {
  var catalog = shop()
  catalog.split("offers", named(["sales", "coupons"]))
  catalog
}

test "the parts take their source's place and its choices" {
  catalog = with_offers_split()
  expect topic_names(catalog)
    == "all >marketing >>sales >>coupons >>news >account >>receipts >>tips"
  yes = said(:accept, "offers", 1)
  no = said(:refuse, "offers", 2, "sms")
  part = each("sales", "coupons")
  expect catalog.decide([yes, no], part, "email", day(3)) == :accepted(yes)
  expect catalog.decide([yes, no, said(:accept, "all", 3)], part, "sms", day(3)) == :refused(no)
}

test "one part can be turned back on by itself" {
  no = said(:refuse, "offers", 1)
  yes = said(:accept, "sales", 2)
  expect with_offers_split().decide([no, yes], "sales", "sms", day(3)) == :accepted(yes)
  expect with_offers_split().decide([no, yes], "coupons", "sms", day(3)) == :refused(no)
}

test "an unsubscribe link that still names the source turns off every part" {
  late = said(:refuse, "offers", 2)
  history = [said(:accept, "sales", 1), late]
  expect with_offers_split().decide(history, each("sales", "coupons"), "sms", day(3))
    == :refused(late)
}

test "a part's own settings apply, but can't lift a refusal or drop a confirmation" {
  var catalog = shop()
  catalog.add_topic(Topic { name: "health", confirmation: :once })
  catalog.split("health", [Topic { name: "diet", on_by_default: ["all"] }])
  catalog.split("offers", [Topic { name: "sales", on_by_default: ["all"] }])
  no = said(:refuse, "offers", 1)
  expect catalog.decide([no], "diet", "sms", day(2)) == :off_by_default
  expect catalog.decide([no], "sales", "sms", day(2)) == :refused(no)
  expect catalog.decide([], "sales", "sms", day(2)) == :on_by_default
}

test "a branch is split by sharing out its subtopics" {
  var catalog = shop()
  homes = Map<Text, Text>.of_pairs([("offers", "deals"), ("news", "stories")])
  catalog.split("marketing", named(["deals", "stories"]), homes)
  expect topic_names(catalog) == "all >deals >>offers >stories >>news >account >>receipts >>tips"
  no = said(:refuse, "marketing", 1)
  yes = said(:accept, "stories", 2)
  expect catalog.decide([no, yes], "offers", "sms", day(3)) == :refused(no)
  expect catalog.decide([no, yes], "news", "sms", day(3)) == :accepted(yes)
}

test "a retired topic can't be asked about, and its name can't be used again" {
  var catalog = with_offers_split()
  expect catalog.decide([], "offers", "sms", day(1)) fails :retired_topic("offers")
  expect catalog.add_topic(Topic { name: "offers" }) fails :name_taken("offers")
}

test "a bad split changes nothing" {
  var catalog = shop()
  expect catalog.split("all", named(["x"])) fails :is_root
  expect catalog.split("x", named(["y"])) fails :unknown_topic("x")
  expect catalog.split("news", []) fails :no_topics
  expect catalog.split("news", named(["x", "x"])) fails :name_taken("x")
  expect catalog.split("news", named(["x", "news"])) fails :name_taken("news")
  expect catalog.split("marketing", named(["x"])) fails :no_home("offers")
  elsewhere = Map<Text, Text>.of_pairs([("offers", "x"), ("news", "account")])
  expect catalog.split("marketing", named(["x"]), elsewhere) fails :no_home("news")
  expect catalog.split("tips", named(["x"]), elsewhere) fails :not_a_subtopic("offers")
  expect catalog == shop()
}

test "each part of a branch has to get a subtopic, and a leaf's parts needn't" {
  var catalog = shop()
  var homes = Map<Text, Text>.of_pairs([("receipts", "billing"), ("tips", "billing")])
  parts = named(["billing", "security", "legal"])
  expect catalog.split("account", parts, homes) fails :empty_part("security")
  expect catalog.split("account", parts.reversed(), homes) fails :empty_part("legal")
  expect catalog == shop()

  homes["tips"] = "security"
  catalog.split("account", parts[..2], homes)
  catalog.split("offers", named(["coupons", "sales"]))
  expect topic_names(catalog)
    == "all >marketing >>coupons >>sales >>news >billing >>receipts >security >>tips"
}

test "any other problem with a split comes before an empty part" {
  var catalog = shop()
  var homes = Map<Text, Text>.of_pairs([("receipts", "y")])
  expect catalog.split("account", named(["x", "y"]), homes) fails :no_home("tips")
  homes["tips"] = "y"
  expect catalog.split("account", named(["x", "y", "news"]), homes) fails :name_taken("news")
  homes["news"] = "y"
  expect catalog.split("account", named(["x", "y"]), homes) fails :not_a_subtopic("news")
}
