// Which default a topic has once it has been moved, and the branches above it have changed.

import consent { Catalog, Topic }
import ./samples { clinic, day }

fn on_by_email(name: Str) -> Topic { Topic { name, on_by_default: ["email"] } }

fn is_on(catalog: Catalog, topic: Str, channel: Str = "email") -> Bool {
  answer = catalog.decide([], topic, channel, day(7))
  expect answer is :on_by_default | :off_by_default
  answer.is_yes()
}

fn with_offers_in_account() -> Catalog {
  var catalog = clinic()
  catalog.move("offers", under: "account", at: day(3))
  catalog
}

test "renaming a branch doesn't turn on what was moved into it, and renaming that topic can" {
  var catalog = with_offers_in_account()
  catalog.merge(["account"], on_by_email("service"))
  catalog.add_topic(Topic { name: "alerts" }, under: "service")
  expect not is_on(catalog, "offers")
  expect is_on(catalog, "tips") and is_on(catalog, "alerts")
  catalog.merge(["offers"], on_by_email("coupons"))
  expect is_on(catalog, "coupons")
}

test "splitting a branch doesn't turn on what was moved into it" {
  var catalog = with_offers_in_account()
  parts = ["billing", "help"].map(name => Topic { name, on_by_default: ["all"] })
  homes = Map<Text, Text>.of_pairs([("receipts", "billing"), ("tips", "help"), ("offers", "help")])
  catalog.split("account", parts, homes)
  channel = each("email", "sms")
  expect not is_on(catalog, "offers", channel) and is_on(catalog, "tips", channel)
}

test "a branch that a topic has been in all along can give it a new default" {
  var catalog = clinic()
  catalog.add_branch(on_by_email("deals"), above: "offers")
  catalog.move("news", under: "deals", at: day(3))
  catalog.merge(["deals"], on_by_email("bargains"))
  expect is_on(catalog, "offers") and not is_on(catalog, "news")
  catalog.merge(["marketing"], on_by_email("promotions"))
  expect is_on(catalog, "news")
}

test "a branch that's added above a moved topic or its new branch gives it no default" {
  var catalog = clinic()
  under = each("account", "all")
  catalog.move("offers", under, at: day(3))
  catalog.add_branch(on_by_email("extras"), above: each("offers", "account"))
  expect not is_on(catalog, "offers")
  catalog.merge(["extras"], on_by_email("more"))
  expect not is_on(catalog, "offers")
}

test "a replacement that requires confirmation still turns off what was moved into it" {
  var catalog = clinic()
  catalog.move("tips", under: "marketing", at: day(3))
  catalog.merge(["marketing"], Topic { name: "partners", confirmation: :once })
  expect not is_on(catalog, "tips")
}
