// The catalog that most tests use, and helpers for writing histories.

import consent { Act, Catalog, Entry, Topic }

// Topics: all { marketing { offers, news }, account { receipts, tips } }
// Channels: all { email, phone { sms, push } }
// Marketing is off by default, and the account's topics are on by email.
pub fn shop() -> Catalog {
  var catalog = Catalog.new()
  catalog.add_channel("email")
  catalog.add_channel("phone")
  catalog.add_channel("sms", under: "phone")
  catalog.add_channel("push", under: "phone")
  catalog.add_topic(Topic { name: "marketing" })
  catalog.add_topic(Topic { name: "offers" }, under: "marketing")
  catalog.add_topic(Topic { name: "news" }, under: "marketing")
  catalog.add_topic(Topic { name: "account", on_by_default: ["email"] })
  catalog.add_topic(Topic { name: "receipts" }, under: "account")
  catalog.add_topic(Topic { name: "tips" }, under: "account")
  catalog
}

pub fn named(names: [Str]) -> List<Topic> { names.map(name => Topic { name }) }

pub fn topic_names(catalog: Catalog) -> Text {
  catalog.topic_overview([], "all", day(0))
    .map(row => "{">".repeat(row.depth)}{row.name}")
    .join(" ")
}

pub fn day(number: Int) -> Moment { Moment.epoch() + 24h * number }

pub fn said(act: Act, topic: Str, on: Int, channel: Str = "all") -> Entry {
  Entry { act, topic, channel, at: day(on) }
}
