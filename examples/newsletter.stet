// Follows one subscriber through a year of choices, while the publisher's topics change.

import consent { Act, Catalog, Entry, Topic }
import time

fn date(text: Str) -> Moment {
  (time.Date.parse(text) else panic("bad date")).start_of_day()
}

fn said(act: Act, topic: Str, on: Str) -> Entry {
  Entry { act, topic, channel: consent.all, at: date(on) }
}

fn ask(catalog: Catalog, history: [Entry], topic: Str, on: Str) {
  Console.print("  {topic} on {on}? {catalog.decide(history, topic, "email", date(on))}")
}

fn main() {
  var catalog = Catalog.new()
  catalog.add_channel("email")
  catalog.add_channel("sms")
  catalog.add_topic(Topic { name: "updates", on_by_default: ["email"] })
  catalog.add_topic(Topic { name: "releases" }, under: "updates")
  catalog.add_topic(Topic { name: "tips" }, under: "updates")
  catalog.add_topic(Topic { name: "partners", confirmation: :good_for(24h * 90) })

  Console.print("Ann turns off all updates, and turns releases back on. Then events are added.")
  var ann: List<Entry> = [
    said(:refuse, "updates", "2027-01-10"),
    said(:accept, "releases", "2027-02-01"),
  ]
  catalog.add_topic(Topic { name: "events" }, under: "updates")
  ask(catalog, ann, "releases", "2027-02-02")
  ask(catalog, ann, "events", "2027-02-02")

  Console.print("She accepts partner offers, and confirms a day later.")
  ann.push(said(:accept, "partners", "2027-03-01"))
  ann.push(said(:confirm, "partners", "2027-03-02"))
  for on in ["2027-03-01", "2027-03-02", "2027-06-01"] { ask(catalog, ann, "partners", on) }

  Console.print("She pauses everything for July.")
  ann.push(said(:pause(date("2027-08-01")), consent.all, "2027-07-01"))
  for on in ["2027-07-15", "2027-08-01"] { ask(catalog, ann, "releases", on) }

  Console.print("Releases are split in two, and one part is merged with tips.")
  catalog.split("releases", [Topic { name: "major" }, Topic { name: "minor" }])
  catalog.merge(["minor", "tips"], Topic { name: "digest" })
  for topic in ["major", "digest"] { ask(catalog, ann, topic, "2027-09-01") }

  Console.print("Her settings for email:")
  for row in catalog.topic_overview(ann, "email", date("2027-09-01")) {
    Console.print("{"  ".repeat(row.depth + 1)}{row.name}: {row.state}")
  }
}
