// The catalog that the tests of settings screens use, and helpers for naming boxes.

import consent { Catalog, Scope, Topic }

// Topics: all { marketing { offers, news }, account { receipts, tips }, health }
// Channels: all { email, sms }
// The account's topics are on by email, and health requires confirmation.
pub fn clinic() -> Catalog {
  var catalog = Catalog.new()
  catalog.add_channel("email")
  catalog.add_channel("sms")
  catalog.add_topic(Topic { name: "marketing" })
  catalog.add_topic(Topic { name: "offers" }, under: "marketing")
  catalog.add_topic(Topic { name: "news" }, under: "marketing")
  catalog.add_topic(Topic { name: "account", on_by_default: ["email"] })
  catalog.add_topic(Topic { name: "receipts" }, under: "account")
  catalog.add_topic(Topic { name: "tips" }, under: "account")
  catalog.add_topic(Topic { name: "health", confirmation: :once })
  catalog
}

// Reads names such as "tips by email".
pub fn scopes(names: [Str]) -> List<Scope> {
  names.map(name => {
    (topic, channel) = name.cut_text(" by ")
    Scope { topic, channel: channel else panic("it needs a channel") }
  })
}
