// The catalogs that most tests start from, and helpers for writing histories and forms.

import consent { Act, Catalog, Entry, Scope, Topic }

// Topics: all { marketing { offers, news }, account { receipts, tips } }
// Channels: all { email }
// Marketing is off by default, and the account's topics are on by email.
fn by_email() -> Catalog {
  var catalog = Catalog.new()
  catalog.add_channel("email")
  catalog.add_topic(Topic { name: "marketing" })
  catalog.add_topic(Topic { name: "offers" }, under: "marketing")
  catalog.add_topic(Topic { name: "news" }, under: "marketing")
  catalog.add_topic(Topic { name: "account", on_by_default: ["email"] })
  catalog.add_topic(Topic { name: "receipts" }, under: "account")
  catalog.add_topic(Topic { name: "tips" }, under: "account")
  catalog
}

// The shop adds a branch of channels: phone { sms, push }.
pub fn shop() -> Catalog {
  var catalog = by_email()
  catalog.add_channel("phone")
  for name in ["sms", "push"] { catalog.add_channel(name, under: "phone") }
  catalog
}

// The clinic adds the channel sms, and the topic health, which requires confirmation once.
pub fn clinic() -> Catalog {
  var catalog = by_email()
  catalog.add_channel("sms")
  catalog.add_topic(Topic { name: "health", confirmation: :once })
  catalog
}

pub fn named(names: [Str]) -> List<Topic> { names.map(name => Topic { name }) }

pub fn topic_names(catalog: Catalog) -> Text {
  catalog.topic_overview([], "all", day(0))
    .map(row => "{">".repeat(row.depth)}{row.name}")
    .join(" ")
}

pub fn day(number: Int) -> Moment { Moment.epoch() + 24h * number }

pub fn said(act: Act, topic: Str, on: Int, channel: Str = "all") -> Entry {
  Entry { act, topic, channel, at: day(on) }
}

// Reads names such as "tips by email".
pub fn scopes(names: [Str]) -> List<Scope> {
  names.map(name => {
    (topic, channel) = name.cut_text(" by ")
    Scope { topic, channel: channel else panic("it needs a channel") }
  })
}
