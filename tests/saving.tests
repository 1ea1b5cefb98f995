// Saving a screen. Unless a test says otherwise, it's shown on day 5 and saved on day 7.

import consent { Entry, Form, Problem, Save, Screen, Topic }
import json
import ./samples { clinic, day, said, scopes }

// Returns a form that's as the screen was shown, but for some changes.
fn changed(screen: Screen, tick: [Str] = [], untick: [Str] = [], stop: [Str] = []) -> Form {
  kept = screen.ticked().filter(box => not scopes(untick).has(box))
  Form { ticked: kept + scopes(tick), stops: scopes(stop) }
}

test "saving a screen unchanged gives no entries" {
  catalog = clinic()
  history = [said(:accept, "health", 1, "email"), said(:pause(day(9)), "all", 2)]
  screen = catalog.show(history, day(5))
  expect catalog.save(history, screen, changed(screen), day(7)) == Save {}
  expect catalog.decide(history, "tips", "email", day(9)) == :on_by_default
}

test "each changed box gets an entry, in the screen's order" {
  catalog = clinic()
  history = [said(:refuse, "all", 1, "sms")]
  screen = catalog.show(history, day(5))
  form = changed(screen, tick: ["health by email", "offers by sms"], untick: ["tips by email"])
  save = catalog.save(history, screen, form, day(7))
  expect save == Save {
    entries: [
      said(:accept, "offers", 7, "sms"),
      said(:refuse, "tips", 7, "email"),
      said(:accept, "health", 7, "email"),
    ],
    to_confirm: scopes(["health by email"]),
  }

  after = history + save.entries
  expect catalog.decide(after, "offers", "sms", day(7)).is_yes()
  expect catalog.decide(after, "news", "sms", day(7)) == :refused(history[0])
  expect catalog.decide(after, "receipts", "email", day(7)) == :on_by_default
  expect catalog.save(history, json.decode<Screen>(json.encode(screen)), form, day(7)) == save
}

test "ticking a merged topic, even twice, gives one acceptance and turns it on" {
  var catalog = clinic()
  history = [said(:refuse, "tips", 1)]
  catalog.merge(["receipts", "tips"], Topic { name: "service" })
  screen = catalog.show(history, day(5))
  expect screen.ticks("service", "email") == :unticked
  form = changed(screen, tick: ["service by email", "service by email"])
  save = catalog.save(history, screen, form, day(7))
  expect save == Save { entries: [said(:accept, "service", 7, "email")] }
  expect catalog.decide(history + save.entries, "service", "email", day(7)).is_yes()
}

test "one form can say nothing but offers, and its stop covers topics that are added later" {
  var catalog = clinic()
  var history: List<Entry> = [said(:accept, "marketing", 1)]
  screen = catalog.show(history, day(5))
  others = ["offers by sms", "news by email", "news by sms"]
  form = changed(screen, untick: others, stop: ["marketing by all"])
  for today in [7, 8] {
    save = catalog.save(history, screen, form, day(today))
    expect save == Save {
      entries: [said(:refuse, "marketing", today), said(:accept, "offers", today, "email")],
    }

    history.extend(save.entries)
    expect catalog.decide(history, "offers", "email", day(today)).is_yes()
  }

  catalog.add_topic(Topic { name: "events", on_by_default: ["all"] }, under: "marketing")
  expect catalog.decide(history, "events", "all", day(8)) == :refused(said(:refuse, "marketing", 8))
}

test "stops come first, once each, and cancel confirmations" {
  catalog = clinic()
  history = [said(:accept, "health", 1), said(:confirm, "health", 2)]
  form = Form {
    ticked: scopes(["health by email"]),
    stops: scopes(["all by sms", "all by all", "all by sms"]),
  }

  save = catalog.save(history, catalog.show(history, day(5)), form, day(7))
  yes = said(:accept, "health", 7, "email")
  expect save == Save {
    entries: [said(:refuse, "all", 7, "sms"), said(:refuse, "all", 7), yes],
    to_confirm: scopes(["health by email"]),
  }

  expect catalog.decide(history + save.entries, "health", "email", day(7)) == :unconfirmed(yes)
}

test "a box that a stop names exactly counts as unticked" {
  var catalog = clinic()
  history = [said(:refuse, "tips", 1)]
  catalog.merge(["receipts", "tips"], Topic { name: "service" })
  screen = catalog.show(history, day(5))
  form = changed(screen, tick: ["offers by sms"], stop: ["offers by sms"])
  expect catalog.save(history, screen, form, day(7))
    == Save { entries: [said(:refuse, "offers", 7, "sms")] }

  ticked = clinic().show([], day(5))
  expect clinic().save([], ticked, changed(ticked, stop: ["tips by email"]), day(7))
    == Save { entries: [said(:refuse, "tips", 7, "email")] }
}

test "an unticked box gets its own refusal if an acceptance of the same instant escapes the stop" {
  catalog = clinic()
  screen = catalog.show([], day(5))
  history = [said(:accept, "tips", 7)]
  save =
    catalog.save(history, screen, Form { ticked: [], stops: scopes(["account by all"]) }, day(7))
  expect save.entries == [said(:refuse, "account", 7), said(:refuse, "tips", 7, "email")]
  expect catalog.state(history + save.entries, "account", "email", day(7)) == :off
}

test "a ticked box stays on if a stop reaches it by a branch that it's about to leave" {
  var catalog = clinic()
  catalog.move("tips", under: "marketing", at: day(9))
  screen = catalog.show([], day(5))
  form = changed(screen, untick: ["receipts by email"], stop: ["account by all"])
  save = catalog.save([], screen, form, day(7))
  expect save.entries == [said(:refuse, "account", 7), said(:accept, "tips", 7, "email")]
  expect catalog.decide(save.entries, "tips", "email", day(each(7, 10))).is_yes()
  expect catalog.save([], screen, form, day(10)).entries == [said(:refuse, "account", 10)]
}

test "what has been refused since the screen was shown is held back" {
  catalog = clinic()
  screen = catalog.show([], day(5))
  tick = ["news by email", "tips by sms"]
  news = said(:accept, "news", 7, "email")
  history = [said(:refuse, "account", each(6, 7))]
  expect catalog.save(history, screen, changed(screen, tick), day(7))
    == Save { entries: [news], held_back: scopes(["tips by sms"]) }
  expect catalog.save(history, screen, changed(screen, tick, stop: ["all by email"]), day(7))
    == Save {
      entries: [said(:refuse, "all", 7, "email"), news],
      held_back: scopes(["receipts by email", "tips by email", "tips by sms"]),
    }
}

test "a refusal holds nothing back if it's dated after the save, or not after the screen" {
  catalog = clinic()
  screen = catalog.show([], day(5))
  form = changed(screen, tick: ["news by email", "tips by sms"])
  expect catalog.save([said(:refuse, "account", each(8, 5, 4))], screen, form, day(7))
    == Save { entries: [said(:accept, "news", 7, "email"), said(:accept, "tips", 7, "sms")] }
}

test "a refusal since the screen holds nothing back if it has been lifted again" {
  catalog = clinic()
  screen = catalog.show([], day(5))
  history = [said(:refuse, "all", 6), said(:accept, "news", 6)]
  expect catalog.save(history, screen, changed(screen, tick: ["news by sms"]), day(7))
    == Save { entries: [said(:accept, "news", 7, "sms")] }
}

test "a box that was shown ticked is held back, whatever has turned it off" {
  var catalog = clinic()
  history = [said(:refuse, "marketing", 1)]
  screen = catalog.show(history, day(5))
  for under in ["marketing", "account"] { catalog.move("tips", under, at: day(6)) }
  form = changed(screen, untick: ["receipts by email"], stop: ["all by all"])
  expect catalog.save(history, screen, form, day(7))
    == Save { entries: [said(:refuse, "all", 7)], held_back: scopes(["tips by email"]) }
}

test "a box that was shown ticked is held back if it has become off by default" {
  var catalog = clinic()
  catalog.add_branch(Topic { name: "care", confirmation: :once }, above: "health")
  screen = catalog.show([], day(5))
  for under in ["care", "account"] { catalog.move("tips", under, at: day(6)) }
  expect catalog.decide([], "tips", "email", day(7)) == :off_by_default
  form = changed(screen, stop: ["tips by all"])
  expect catalog.save([], screen, form, day(7))
    == Save { entries: [said(:refuse, "tips", 7)], held_back: scopes(["tips by email"]) }
}

test "an unsubscribe by a retired name holds back what it reaches" {
  var catalog = clinic()
  catalog.merge(["offers", "news"], Topic { name: "digest" })
  catalog.move("digest", under: "account", at: day(2))
  screen = catalog.show([], day(5))
  history = [said(:refuse, each("news", "marketing"), 6)]
  expect catalog.save(history, screen, changed(screen, tick: ["digest by sms"]), day(7))
    == Save { held_back: scopes(["digest by sms"]) }
}

test "an accepted box is listed for confirmation unless it has one that's still good" {
  var catalog = clinic()
  catalog.add_topic(Topic { name: "labs", confirmation: :good_for(24h) })
  screen = catalog.show([], day(4))
  form = changed(screen, tick: ["labs by sms", "labs by email", "health by sms", "health by email"])
  history = [
    said(:accept, "all", 5),
    said(:confirm, "health", 5, "sms"),
    said(:confirm, "labs", 6, "sms"),
    said(:pause(day(9)), "all", 6),
  ]

  expect catalog.save(history, screen, form, day(7)).to_confirm
    == scopes(["health by email", "labs by email", "labs by sms"])
}

test "a box that's held back isn't listed for confirmation" {
  screen = clinic().show([], day(5))
  form = changed(screen, tick: ["health by sms"])
  expect clinic().save([said(:refuse, "health", 6)], screen, form, day(7))
    == Save { held_back: scopes(["health by sms"]) }
}

test "a save fails on the first of its problems" {
  screen = clinic().show([], day(5))
  var moved = clinic()
  moved.move("tips", under: "marketing", at: day(6))
  fax = [said(:refuse, "tips", 1, "fax")]
  branch = changed(screen, tick: ["marketing by email"], stop: ["nonsense by all"])
  nonsense = changed(screen, stop: ["nonsense by all"])
  expect moved.save(fax, screen, branch, day(each(4, 5))) fails :not_after_screen(_)
  expect moved.save(fax, screen, branch, day(7)) fails :trees_changed
  expect clinic().save(fax, screen, branch, day(7)) fails :not_a_box("marketing", "email")
  expect clinic().save(fax, screen, nonsense, day(7)) fails :unknown_stop("nonsense", "all")
  expect clinic().save(fax, screen, changed(screen), day(7)) fails :unknown_channel("fax")
}

test "a form can only tick a pair of leaves, and stop names that are on the screen" {
  var catalog = clinic()
  catalog.merge(["news"], Topic { name: "digest" })
  screen = catalog.show([], day(5))
  name = each("tips by all", "tips by fax", "nonsense by sms", "news by sms")
  expect catalog.save([], screen, changed(screen, tick: [name]), day(7)) fails :not_a_box(_, _)
  stop = each("tips by fax", "email by tips", "news by all")
  expect catalog.save([], screen, changed(screen, stop: [stop]), day(7)) fails :unknown_stop(_, _)
}

test "any change to either tree fails a save" {
  var catalog = clinic()
  screen = catalog.show([], day(5))
  match each(0..5) {
    0 => catalog.add_channel("push")
    1 => catalog.add_topic(Topic { name: "events" }, under: "marketing")
    2 => catalog.merge(["account"], Topic { name: "admin" })
    3 => catalog.move("health", under: "account", at: day(6))  // Only its depth changes.
    else => for under in ["all", "account"] { catalog.move("receipts", under, at: day(6)) }
  }

  expect catalog.save([], screen, changed(screen), day(7)) fails :trees_changed
}

test "a save's problems say why" {
  expect "{Problem.not_after_screen(day(5))}"
    == "a save has to be dated after its screen, which was shown at 1970-01-06T00:00:00.000Z"
  expect "{Problem.trees_changed}"
    == "the topics or channels have changed since the screen was shown"
  expect "{Problem.not_a_box("marketing", "email")}"
    == "marketing by email is ticked, but isn't a box on the screen"
  expect "{Problem.unknown_stop("nonsense", "all")}"
    == "the stop of nonsense by all has a name that isn't on the screen"
}

test "a stop accepts again each box beneath it that the page leaves ticked" {
  screen = clinic().show([], day(5))
  stops = scopes(["all by all"])
  no = said(:refuse, "all", 7)
  expect clinic().save([], screen, Form { ticked: screen.ticked(), stops }, day(7)).entries
    == [no, said(:accept, "receipts", 7, "email"), said(:accept, "tips", 7, "email")]
  expect clinic().save([], screen, Form { ticked: [], stops }, day(7)).entries == [no]
}
