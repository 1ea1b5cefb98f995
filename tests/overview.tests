import consent { Decision, Row }
import ./samples { day, said, shop }

fn outline(rows: [Row]) -> Text {
  rows.map(row => "{">".repeat(row.depth)}{row.name}={row.state}").join(" ")
}

test "a branch is on, off or mixed by its leaves" {
  history = [said(:refuse, "all", 1), said(:accept, "news", 2)]
  expect outline(shop().topic_overview(history, "email", day(3)))
    == "all=mixed >marketing=mixed >>offers=off >>news=on >account=off >>receipts=off >>tips=off"
}

test "a refused branch shows as on once each of its leaves has been accepted" {
  history = [said(:refuse, "marketing", 1), said(:accept, "news", 2), said(:accept, "offers", 3)]
  expect shop().state(history, "marketing", "all", day(1)) == :off
  expect shop().state(history, "marketing", "all", day(2)) == :mixed
  expect shop().state(history, "marketing", "all", day(3)) == :on
}

test "a single topic is mixed if its channels differ" {
  history = [said(:accept, "tips", 1, "push")]
  expect shop().state(history, "tips", "all", day(2)) == :mixed
  expect outline(shop().channel_overview(history, "tips", day(2)))
    == "all=mixed >email=on >phone=mixed >>sms=off >>push=on"
}

test "what's paused shows as off" {
  expect shop().state([said(:pause(day(5)), "all", 1)], "account", "email", day(2)) == :off
}

test "an overview fails on a name that the catalog doesn't know" {
  typo = [said(:refuse, "tps", 1)]
  expect shop().state(typo, "all", "all", day(2)) fails :unknown_topic("tps")
  expect shop().topic_overview(typo, "all", day(2)) fails :unknown_topic("tps")
  expect shop().topic_overview([], "fax", day(2)) fails :unknown_channel("fax")
  expect shop().channel_overview([], "tps", day(2)) fails :unknown_topic("tps")
}

test "a decision explains itself" {
  entry = said(:accept, "news", 1, "sms")
  what = "news by sms at 1970-01-02T00:00:00.000Z"
  expect "{Decision.accepted(entry)}" == "yes: accepted {what}"
  expect "{Decision.confirmed(entry, said(:confirm, "news", 2))}"
    == "yes: accepted {what}, confirmed at 1970-01-03T00:00:00.000Z"
  expect "{Decision.on_by_default}" == "yes: on by default"
  expect "{Decision.refused(entry)}" == "no: refused {what}"
  expect "{Decision.off_by_default}" == "no: off by default"
  expect "{Decision.unconfirmed(entry)}" == "no: accepted {what}, but hasn't confirmed"
  expect "{Decision.expired(entry)}" == "no: confirmed {what}, but that has expired"
  expect "{Decision.paused(entry)}" == "no: paused {what}"
  expect "{Decision.refused(said(:refuse, "all", 1))}"
    == "no: refused everything at 1970-01-02T00:00:00.000Z"
}
