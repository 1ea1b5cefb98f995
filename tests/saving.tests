// Saving a screen. Unless a test says otherwise, it's shown on day 5 and saved on day 7.

import consent { Form, Problem, Save, Screen, Topic }
import json
import ./clinic { clinic, scopes }
import ./shop { day, said }

// Returns a form that's as the screen was shown, but for some changes.
fn changed(screen: Screen, tick: [Str] = [], untick: [Str] = []) -> Form {
  kept = screen.ticked().filter(box => not scopes(untick).has(box))
  Form { ticked: kept + scopes(tick) }
}

test "saving a screen unchanged gives no entries" {
  catalog = clinic()
  history = [said(:accept, "health", 1, "email"), said(:pause(day(9)), "all", 2)]
  screen = catalog.show(history, day(5))
  expect catalog.save(history, screen, changed(screen), day(7)) == Save {}
  expect catalog.decide(history, "tips", "email", day(9)) == :on_by_default
}

test "each changed box gets an entry, in the screen's order" {
  catalog = clinic()
  history = [said(:refuse, "all", 1, "sms")]
  screen = catalog.show(history, day(5))
  form = changed(screen, tick: ["health by email", "offers by sms"], untick: ["tips by email"])
  save = catalog.save(history, screen, form, day(7))
  expect save == Save {
    entries: [
      said(:accept, "offers", 7, "sms"),
      said(:refuse, "tips", 7, "email"),
      said(:accept, "health", 7, "email"),
    ],
  }

  after = history + save.entries
  expect catalog.decide(after, "offers", "sms", day(7)).is_yes()
  expect catalog.decide(after, "news", "sms", day(7)) == :refused(history[0])
  expect catalog.decide(after, "receipts", "email", day(7)) == :on_by_default
  expect catalog.save(history, json.decode<Screen>(json.encode(screen)), form, day(7)) == save
}

test "ticking a merged topic, even twice, gives one acceptance and turns it on" {
  var catalog = clinic()
  history = [said(:refuse, "tips", 1)]
  catalog.merge(["receipts", "tips"], Topic { name: "service" })
  screen = catalog.show(history, day(5))
  expect screen.ticks("service", "email") == :unticked
  form = changed(screen, tick: ["service by email", "service by email"])
  save = catalog.save(history, screen, form, day(7))
  expect save == Save { entries: [said(:accept, "service", 7, "email")] }
  expect catalog.decide(history + save.entries, "service", "email", day(7)).is_yes()
}

test "a save fails on the first of its problems" {
  screen = clinic().show([], day(5))
  var moved = clinic()
  moved.move("tips", under: "marketing", at: day(6))
  fax = [said(:refuse, "tips", 1, "fax")]
  branch = changed(screen, tick: ["marketing by email"])
  expect moved.save(fax, screen, branch, day(each(4, 5))) fails :not_after_screen(_)
  expect moved.save(fax, screen, branch, day(7)) fails :trees_changed
  expect clinic().save(fax, screen, branch, day(7)) fails :not_a_box("marketing", "email")
  expect clinic().save(fax, screen, changed(screen), day(7)) fails :unknown_channel("fax")
}

test "a form can only tick a pair of leaves" {
  var catalog = clinic()
  catalog.merge(["news"], Topic { name: "digest" })
  screen = catalog.show([], day(5))
  name = each("tips by all", "tips by fax", "nonsense by sms", "news by sms")
  expect catalog.save([], screen, changed(screen, tick: [name]), day(7)) fails :not_a_box(_, _)
}

test "any change to either tree fails a save" {
  var catalog = clinic()
  screen = catalog.show([], day(5))
  match each(0..5) {
    0 => catalog.add_channel("push")
    1 => catalog.add_topic(Topic { name: "events" }, under: "marketing")
    2 => catalog.merge(["account"], Topic { name: "admin" })
    3 => catalog.move("health", under: "account", at: day(6))  // Only its depth changes.
    else => for under in ["all", "account"] { catalog.move("receipts", under, at: day(6)) }
  }

  expect catalog.save([], screen, changed(screen), day(7)) fails :trees_changed
}

test "a save's problems say why" {
  expect "{Problem.not_after_screen(day(5))}"
    == "a save has to be dated after its screen, which was shown at 1970-01-06T00:00:00.000Z"
  expect "{Problem.trees_changed}"
    == "the topics or channels have changed since the screen was shown"
  expect "{Problem.not_a_box("marketing", "email")}"
    == "marketing by email is ticked, but isn't a box on the screen"
}
