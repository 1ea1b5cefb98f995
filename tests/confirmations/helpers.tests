// The catalogs and the question that the tests of confirmations share.

import consent { Catalog, Topic }
import ../samples { day, said, shop }

// Health needs a confirmation every 30 days. Both it and its subtopics claim to be on by default.
pub fn pharmacy() -> Catalog {
  var catalog = shop()
  catalog.add_topic(Topic {
    name: "health",
    on_by_default: ["all"],
    confirmation: :good_for(24h * 30),
  })

  catalog.add_topic(Topic { name: "refills", on_by_default: ["all"] }, under: "health")
  catalog.add_topic(Topic { name: "trials", confirmation: :once }, under: "health")
  catalog
}

// Health requires confirmation, and has been merged with tips into advice.
pub fn with_advice(on_by_default: List<Text>? = none) -> Catalog {
  var catalog = shop()
  catalog.add_topic(Topic { name: "health", confirmation: :once }, under: "account")
  catalog.merge(["tips", "health"], Topic { name: "advice", on_by_default })
  catalog
}

// Whether someone who accepted everything gets a topic by confirming a name on a given day.
pub fn is_confirmed_by(catalog: Catalog, topic: Str, confirmed: Str, on: Int = 2) -> Bool {
  yes = said(:accept, "all", 1)
  confirmation = said(:confirm, confirmed, on)
  answer = catalog.decide([yes, confirmation], topic, "email", day(9))
  expect answer == :confirmed(yes, confirmation) or answer == :unconfirmed(yes)
  answer.is_yes()
}
