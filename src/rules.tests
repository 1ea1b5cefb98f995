import ./history { Act }
import ./topic { Topic }

fn day(number: Int) -> Moment { Moment.epoch() + 24h * number }

fn said(act: Act, topic: Str, channel: Str, on: Int) -> Entry {
  Entry { act, topic, channel, at: day(on) }
}

// Asks about offers by SMS. They're part of marketing, which is on by default for email alone.
fn offers_by_sms(history: [Entry], on: Int = 99) -> Decision {
  offers = Lineage { links: [] }
    .with_subtopic(Topic { name: "all" })
    .with_subtopic(Topic { name: "marketing", on_by_default: ["email"] })
    .with_subtopic(Topic { name: "offers" })

  path: List<Text> = ["all", "phone", "sms"]
  lineages = [offers]
  confirmed_as_one = Set<Text>()
  decide(
    offers,
    path,
    history,
    day(on),
    Predecessors {},
    Cutoffs.new("offers", lineages, confirmed_as_one, path, history, day(on)),
  )
}

test "choices about other things leave the default" {
  others = [said(:accept, "news", "all", 1), said(:accept, "offers", "email", 2)]
  expect offers_by_sms(others) == :off_by_default
}

test "a choice counts from the instant it's made" {
  yes = said(:accept, "offers", "sms", 5)
  expect offers_by_sms([yes], on: 4) == :off_by_default
  expect offers_by_sms([yes], on: 5) == :accepted(yes)
}

test "a broad refusal cancels an earlier acceptance" {
  no = said(:refuse, each("all", "marketing", "offers"), each("all", "phone", "sms"), 2)
  expect offers_by_sms([said(:accept, "offers", "sms", 1), no]) == :refused(no)
}

test "a later acceptance makes an exception to a broad refusal" {
  yes = said(:accept, each("all", "marketing", "offers"), each("all", "phone", "sms"), 2)
  expect offers_by_sms([yes, said(:refuse, "all", "all", 1)]) == :accepted(yes)
}

test "a broad acceptance leaves a specific refusal standing" {
  no = said(:refuse, "offers", "sms", 1)
  (topic, channel) = each(("all", "all"), ("marketing", "sms"), ("offers", "phone"))
  expect offers_by_sms([no, said(:accept, topic, channel, 2)]) == :refused(no)
}

test "a refusal stands against an acceptance that crosses it" {
  no = said(:refuse, "all", "sms", 1)
  expect offers_by_sms([no, said(:accept, "offers", "all", 2)]) == :refused(no)
}

test "at the same instant, only a narrower acceptance beats a refusal" {
  no = said(:refuse, "marketing", "all", 1)
  exception = said(:accept, "offers", "all", 1)
  expect offers_by_sms([no, said(:accept, "marketing", "all", 1)]) == :refused(no)
  expect offers_by_sms([no, exception]) == :accepted(exception)
}

test "turning everything off and on doesn't restore an exception, or a withdrawn refusal" {
  no = said(:refuse, "marketing", "all", 1)
  off = said(:refuse, "all", "all", 3)
  on = said(:accept, "all", "all", 4)
  expect offers_by_sms([no, said(:accept, "offers", "all", 2), off, on]) == :refused(no)
  expect offers_by_sms([no, said(:accept, "marketing", "all", 2), off, on]) == :accepted(on)
}

test "the acceptance that lifted a refusal is cited, and not a later one that couldn't have" {
  yes = said(:accept, "offers", "all", 2)
  history = [said(:refuse, "offers", "all", 1), yes, said(:accept, "all", "all", 3)]
  expect offers_by_sms(history) == :accepted(yes)
}
